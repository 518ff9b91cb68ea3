// One rider's records, and the rules for changing them. Other modules can't write their fields.
import bytes { Bytes }
import time { Date }
import ./load { Cap, Load, Stress }
import ./refusal { Refusal }
import ./session { Planned }

const max_rides = 50_000

// A rider's rides are numbered from 1, so that a repeat and a gap can both be recognized.
pub type RideNumber = Int where it >= 1

pub data Ride { date: Date, stress: Stress }

pub type Weekday = mon | tue | wed | thu | fri | sat | sun

pub type DayPlan = rest | workout(Planned)

pub type Rider {
  pub readonly cap: Cap,
  pub readonly plan: Map<Weekday, DayPlan> = Map(),  // It repeats each week.
  pub readonly load: Load,  // The load on `load_date`, with every recorded ride in it.
  pub readonly load_date: Date,
  pub readonly rides: List<Ride> = [],
}
  // A recorded ride is never changed or removed.
  claim every method {
    @rides.size >= old @rides.size and @rides[..old @rides.size] == old @rides
  }

pub Rider is Bytes

pub fn Rider.new(cap: Cap, starting_load: Load, today: Date) -> Rider {
  Rider { cap, load: starting_load, load_date: today }
}

// The load on a day, counting the rides recorded so far. It can't be wound back to an earlier day.
pub fn Rider.load_on(self, date: Date) -> Load {
  require date >= @load_date

  @load.decayed(time.days_between(@load_date, date))
}

// ## The coach's settings

pub fn Rider.set_cap(edit self, cap: Cap) { @cap = cap }

pub fn Rider.set_plan(edit self, weekday: Weekday, take day_plan: DayPlan) {
  @plan[weekday] = day_plan
}

// ## Rides

// Uploading the same ride again changes nothing, so a device that missed its reply can retry.
pub fn Rider.record(edit self, number: RideNumber, ride: Ride, today: Date) fails Refusal {
  claim if fails or number <= old @rides.size { identical(self, old self) }
  claim if succeeds {
    @rides.get(number - 1) == ride and @rides.size == max(old @rides.size, number)
  }

  claim if number == old @rides.size + 1 <= max_rides and ride.date <= today { succeeds }

  if @rides.get(number - 1) is some(recorded) {
    if recorded != ride { fail Refusal.conflict }
    return
  }

  if number > @rides.size + 1 { fail Refusal.gap }
  if ride.date > today { fail Refusal.future }
  if @rides.size >= max_rides { fail Refusal.full }

  // The averages are linear, so a ride from an earlier day adds whatever is left of it by now.
  latest = max(@load_date, ride.date)
  @load = @load_on(latest) + Load.of_ride(ride.stress).decayed(time.days_between(ride.date, latest))
  @load_date = latest
  @rides.push(ride)
}
