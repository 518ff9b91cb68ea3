// Recording a ride, and reading how it now stands.
part of rider

const max_rides = 50_000

// In days. A device that dates a ride any earlier has probably had its clock reset.
const max_ride_age = 365

// Uploading the same ride again changes nothing, so a device that missed its reply can retry, even
// after an amendment, and however old the ride is by then. With `checks_age`, a new ride is refused
// if it's too old.
pub fn Rider.record(
  edit self,
  number: RideNumber,
  ride: Ride,
  today: Date,
  checks_age: Bool = false,
) fails Refusal {
  spec is_too_old = checks_age and today.day_number() - ride.date.day_number() > 365

  claim if fails or number <= old @rides.size { identical(self, old self) }
  claim if succeeds { @rides.size == max(old @rides.size, number) }
  claim if succeeds and number > old @rides.size {
    @rides.get(number - 1) == ride and @standing(number) == :ridden(ride)
  }

  claim if number == old @rides.size + 1 <= max_rides and ride.date <= today and not is_too_old {
    succeeds
  }

  claim if @awaits_ride != old @awaits_ride { (old self).open_workout() == ride.date }

  // A retry is confirmed. A new ride is never dated after today, or past the limit.
  claim if number <= old @rides.size {
    succeeds == (old @rides[number - 1] == ride or (old self).standing(number) == :ridden(ride))
  }

  claim if @rides.size > old @rides.size { ride.date <= today and @rides.size <= 50_000 }

  // These refusals can tell of a ride that's missing, so it matters just when they're given.
  claim if fails and number <= old @rides.size { fails Refusal(:conflict) }
  claim (fails Refusal(:gap)) == (number > old @rides.size + 1)
  claim (fails Refusal(:future)) == (number == old @rides.size + 1 and ride.date > today)
  claim (fails Refusal(:past)) == (number == old @rides.size + 1 and is_too_old)

  // A new ride of the open workout's date closes it.
  claim if @rides.size > old @rides.size and (old self).open_workout() == ride.date {
    not @awaits_ride
  }

  if @rides.get(number - 1) is some(recorded) {
    if recorded != ride and @standing(number) != :ridden(ride) { fail Refusal.conflict }
    return
  }

  if number > @rides.size + 1 { fail Refusal.gap }
  if ride.date > today { fail Refusal.future }
  if checks_age and ride.is_too_old(today) { fail Refusal.past }
  if @rides.size >= max_rides { fail Refusal.full }

  if not @start.replaces(ride) { add_ride(edit @load, edit @load_date, ride) }
  @rides.push(ride)
  if @open_workout() == ride.date { @awaits_ride = false }
}

fn Ride.is_too_old(self, today: Date) -> Bool { time.days_between(@date, today) > max_ride_age }

// Returns none if that ride isn't recorded.
pub fn Rider.standing(self, number: RideNumber) -> Standing? {
  claim (result is none) == (number > @rides.size)
  claim if result is some(found) {
    found == (@amendments.get(number) else :ridden(@rides[number - 1]))
  }

  standing_of(number, try @rides.get(number - 1), @amendments)
}

fn standing_of(number: RideNumber, uploaded: Ride, amendments: Amendments) -> Standing {
  amendments.get(number) else :ridden(uploaded)
}

pub fn Standing.date(self) -> Date? {
  claim match self {
    :ridden(ride) => result == ride.date
    :void => result is none
  }

  if self is :ridden(ride) { ride.date } else { none }
}

pub fn Rider.has_ride_on(self, date: Date) -> Bool {
  claim result == any number in 1..@rides.size + 1 { @standing(number)?.date() == date }

  for index, uploaded in @rides {
    if standing_of(index + 1, uploaded, @amendments).date() == date { return true }
  }

  false
}
