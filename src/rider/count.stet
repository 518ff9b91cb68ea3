// The count of rides that a rider is known to have finished, whether or not they're recorded.
part of rider

// Keeps a device's word that this many rides are finished, for the rider's other devices too.
pub fn Rider.raise_count(edit self, finished_rides: RideCount) {
  claim @counted_rides == max(old @counted_rides, finished_rides)

  @counted_rides = max(@counted_rides, finished_rides)
}

// Corrects the count of finished rides, since one that's too high would hold the rider up for good.
pub fn Rider.recount(edit self, finished_rides: RideCount) {
  claim @counted_rides == finished_rides

  @counted_rides = finished_rides
}

// Whether an upload whose number was taken could be a ride that's still to be recorded.
pub fn Rider.may_be_missing(self, ride: Ride, today: Date) -> Bool {
  claim result
    == (0 <= today.day_number() - ride.date.day_number() <= 365
      and every number in 1..@rides.size + 1 {
        @rides[number - 1] != ride and @standing(number) != :ridden(ride)
      })

  prove every number, amended in @amendments { @standing(number) == amended }

  ride.date <= today
    and not ride.is_too_old(today)
    and not @rides.has(ride)
    and not @amendments.any((_, amended) => amended == :ridden(ride))
}

pub spec fn differs_only_in_count(before: Rider, after: Rider) -> Bool {
  identical(after, Rider { ..before, counted_rides: after.counted_rides })
}
