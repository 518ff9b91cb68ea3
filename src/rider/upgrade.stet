// Reads a rider who was saved before rides could be corrected. README.md gives the rules for what
// those records can't settle.
part of rider

// It has the running load, but not the starting load, the date of enrollment or the skips.
type RiderV1 {
  cap: Cap,
  plan: Map<Weekday, DayPlan> = Map(),
  load: Load,
  load_date: Date,
  rides: List<Ride> = [],
  prescriptions: List<Prescription> = [],
  awaits_ride: Bool = false,
  counted_rides: RideCount = 0,
}
  claim every i in 1..@prescriptions.size { @prescriptions[i - 1].date < @prescriptions[i].date }

pub RiderV1 is Bytes

fn upgraded(take saved: RiderV1) -> Rider {
  // All that was saved is kept as it was, including the load.
  claim identical(result.load, old saved.load) and result.load_date == old saved.load_date
  claim result.cap == old saved.cap and identical(result.plan, old saved.plan)
  claim result.rides == old saved.rides and result.counted_rides == old saved.counted_rides
  claim result.prescriptions == old saved.prescriptions
  claim result.awaits_ride == old saved.awaits_ride

  start: Start = :enrolled(saved.load_without_rides(), saved.load_date)
  was_skipped = saved.must_have_skipped()
  Rider {
    cap: saved.cap,
    plan: take saved.plan,
    start,
    load: saved.load,
    load_date: saved.load_date,
    rides: take saved.rides,
    prescriptions: take saved.prescriptions,
    awaits_ride: saved.awaits_ride,
    was_skipped,
    counted_rides: saved.counted_rides,
  }
}

// Only a skip can have closed a workout that has no ride of its date.
fn RiderV1.must_have_skipped(self) -> Bool {
  last = @prescriptions.last() else return false
  last.advice is :workout(_) and not @awaits_ride and not @rides.any(ride => ride.date == last.date)
}

// What's left of the starting load on `load_date`. It isn't wound back to an earlier day, since
// that would magnify its rounding errors without limit.
fn RiderV1.load_without_rides(self) -> Load {
  var from_rides = Load { fitness: 0.0, fatigue: 0.0 }, date = @load_date
  for ride in @rides { add_ride(edit from_rides, edit date, ride) }

  // The two totals were rounded differently, so a starting load of 0 can come out just below that.
  left = @load - from_rides
  Load { fitness: max(left.fitness, 0.0), fatigue: max(left.fatigue, 0.0) }
}
