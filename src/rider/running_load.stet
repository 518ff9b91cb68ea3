// A rider's load: the starting load or the latest baseline, plus each ride that counts, once.
part of rider

// The load on a day, counting the rides recorded so far. It can't be wound back to an earlier day.
pub fn Rider.load_on(self, date: Date) -> Load {
  require date >= @load_date

  claim identical(result, @load.decayed(date.day_number() - @load_date.day_number()))

  @load.decayed(time.days_between(@load_date, date))
}

// The day whose load stands for today's. That's a later one if the clock was set back behind the
// records, since a load can't be wound back.
pub fn Rider.load_date_for(self, today: Date) -> Date { max(today, @load_date) }

// The averages are linear, so a ride from an earlier day adds whatever is left of it by `date`.
fn add_ride(edit total: Load, edit date: Date, ride: Ride) {
  latest = max(date, ride.date)
  added = Load.of_ride(ride.stress).decayed(time.days_between(ride.date, latest))
  total = total.decayed(time.days_between(date, latest)) + added
  date = latest
}

// A correction works the load out afresh, since subtracting a spike would leave its rounding
// errors.
fn load_from(start: Start, rides: [Ride], amendments: Amendments) -> (Load, Date) {
  claim identical(result, with_rides(start.opening(), rides, amendments, start))

  (starting_load, first_date) = start.opening()
  var total = starting_load, date = first_date
  for index, uploaded in rides {
    invariant identical(
      (total, date),
      with_rides(start.opening(), rides[..index], amendments, start),
    )

    if standing_of(index + 1, uploaded, amendments) is :ridden(ride) and not start.replaces(ride) {
      add_ride(edit total, edit date, ride)
    }
  }

  (total, date)
}

// The first day that has a load, and that load before any ride is added.
pub fn Start.opening(self) -> (Load, Date) {
  claim match self {
    :enrolled(starting_load, date) => identical(result, (starting_load, date))
    :baseline(given) => result.1.day_number() == given.date.day_number() + 1
      and identical(result.0.fitness, F64(given.fitness) * (41.0 / 42.0).powi(1))
      and identical(result.0.fatigue, F64(given.fatigue) * (6.0 / 7.0).powi(1))
  }

  match self {
    :enrolled(starting_load, date) => (starting_load, date)
    :baseline(Baseline { date, fitness, fatigue }) => {
      next_day = date.plus_days(1) else panic("a baseline is dated before the day it was set")
      (Load { fitness: F64(fitness), fatigue: F64(fatigue) }.decayed(1), next_day)
    }
  }
}

// A baseline stands for the rides up to its date. A starting load stands for none that's uploaded.
fn Start.replaces(self, ride: Ride) -> Bool { self is :baseline(given) and ride.date <= given.date }

// ## What the claims on the load mean

// What an opening load becomes when these rides are added to it, one at a time, as they now stand,
// leaving out any that are void or that a baseline in `start` replaces. It's the load on the latest
// of their dates and its own. `decayed(0)` changes nothing, but the prover can't see that.
pub spec fn with_rides(
  opening: (Load, Date),
  rides: [Ride],
  amendments: Amendments,
  start: Start,
) -> (Load, Date) {
  uploaded = rides.last() else return opening
  (earlier, date) = with_rides(opening, rides[..rides.size - 1], amendments, start)
  ride = match amendments.get(rides.size) {
    none => uploaded
    some(:ridden(amended)) => amended
    some(:void) => return (earlier, date)
  }

  if start is :baseline(given) and ride.date <= given.date { return (earlier, date) }

  days_later = ride.date.day_number() - date.day_number()
  added = Load.of_ride(ride.stress)
  if days_later > 0 {
    (earlier.decayed(days_later) + added.decayed(0), ride.date)
  } else {
    (earlier.decayed(0) + added.decayed(-days_later), date)
  }
}

// Whether the load is this starting load, plus each ride that counts exactly once.
pub spec fn Rider.has_load_from(self, opening: (Load, Date)) -> Bool {
  identical((@load, @load_date), with_rides(opening, @rides, @amendments, @start))
}

// This says that whichever starting load explained the load still does. That needn't be `start`,
// which is only right to within rounding for a rider who was upgraded.
pub spec fn counts_new_rides(before: Rider, after: Rider) -> Bool {
  every opening: (Load, Date) {
    not before.has_load_from(opening) or after.has_load_from(opening)
  }
}
