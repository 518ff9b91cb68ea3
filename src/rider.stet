// One rider's records, and the rules for changing them. Other modules can't write their fields.
// This file has the types and the coach's settings, and each other job has a part in rider/.
must only panic explicitly

part rider/running_load
part rider/rides
part rider/count
part rider/corrections
part rider/open_workout
part rider/prescriptions
part rider/upgrade

import bytes { Bytes }
import time { Date }
import ./load { Cap, Load, Stress }
import ./refusal { Refusal }
import ./session { Planned, Session }

// A rider's rides are numbered from 1, so that a repeat and a gap can both be recognized.
pub type RideNumber = Int where it >= 1

// A refused upload's number can become a count, so this has room for any RideNumber.
pub type RideCount = Int where it >= 0

pub data Ride { date: Date, stress: Stress }

// A recorded ride as it now stands. A void one never happened, so it has no date.
pub type Standing = ridden(Ride) | void

pub type Amendments = Map<RideNumber, Standing>

// A rider's load at the end of a date, in whole points.
pub data Baseline { date: Date, fitness: Stress, fatigue: Stress }

// The load that a rider's rides are added to.
pub type Start = enrolled(load: Load, date: Date) | baseline(Baseline)

pub type Weekday = mon | tue | wed | thu | fri | sat | sun

pub type DayPlan = rest | workout(Planned)

pub type Advice =
  | workout(Session)
  | planned_rest
  | capped_rest  // No session of the minimum length fits under the cap.

pub data Prescription { date: Date, advice: Advice }

// What a device has to wait for.
pub type Obstacle =
  | ride(RideNumber)  // This finished ride hasn't been uploaded.
  | workout(Date)     // An earlier day's workout has been neither uploaded nor skipped.
  | plan              // The coach has planned nothing for today's weekday.
  | tomorrow          // Today has had its prescription, and that can't be sent again.

pub type Answer = prescribed(Prescription) | wait(Obstacle)

pub type Rider {
  pub readonly cap: Cap,
  pub readonly plan: Map<Weekday, DayPlan> = Map(),  // It repeats each week.
  pub readonly start: Start,
  pub readonly load: Load,  // The load on `load_date`, with every ride that counts in it.
  pub readonly load_date: Date,
  pub readonly rides: List<Ride> = [],          // As they were first uploaded.
  pub readonly amendments: Amendments = Map(),  // The latest, for each ride that has had one.
  pub readonly prescriptions: List<Prescription> = [],
  pub readonly awaits_ride: Bool = false,  // The last prescription is a workout that's still open.
  pub readonly was_skipped: Bool = false,  // The last prescription has been skipped, open or not.
  pub readonly counted_rides: RideCount = 0,  // How many rides the rider is known to have finished.
}
  // **One a day.** Each prescription is for a later date than the one before it.
  claim every i in 1..@prescriptions.size { @prescriptions[i - 1].date < @prescriptions[i].date }

  // Only a recorded ride can have an amendment.
  claim every number, _ in @amendments { number <= @rides.size }

  // Only `next` prescribes, and only a ride, an amendment or a skip changes what's open.
  claim every method except [next] { @prescriptions == old @prescriptions }
  claim every method except [next, record, amend, skip] { @awaits_ride == old @awaits_ride }
  claim every method except [next, skip] { @was_skipped == old @was_skipped }

  // Only a device's word or a recount changes the count of finished rides.
  claim every method except [next, raise_count, recount] { @counted_rides == old @counted_rides }

  // Only the coach's settings change the cap and the plan.
  claim every method except [set_cap] { @cap == old @cap }
  claim every method except [set_plan] { identical(@plan, old @plan) }

  // Only a baseline replaces the starting load.
  claim every method except [set_baseline] { identical(@start, old @start) }

  // A first upload is never changed or removed, and only `amend` changes how a ride stands.
  claim every method except [amend] { identical(@amendments, old @amendments) }
  claim every method {
    @rides.size >= old @rides.size and @rides[..old @rides.size] == old @rides
  }

  // **Each ride counts once.** Nothing but a new ride or a correction changes the load.
  claim every method except [amend, set_baseline] { counts_new_rides(old self, self) }

pub Rider is Bytes {
  is_saved = true
  version = 2
  fn upgrade(take old: RiderV1) -> Rider { upgraded(old) }
}

pub fn Rider.new(cap: Cap, starting_load: Load, today: Date) -> Rider {
  claim identical(result.load, starting_load) and result.load_date == today
  claim identical(result.start, :enrolled(starting_load, today))
  claim result.cap == cap and result.plan.is_empty()
  claim result.rides.is_empty() and result.prescriptions.is_empty() and not result.awaits_ride
  claim result.amendments.is_empty()
  claim result.counted_rides == 0 and not result.was_skipped

  Rider { cap, start: :enrolled(starting_load, today), load: starting_load, load_date: today }
}

// ## The coach's settings

pub fn Rider.set_cap(edit self, cap: Cap) {
  claim @cap == cap

  @cap = cap
}

pub fn Rider.set_plan(edit self, weekday: Weekday, take day_plan: DayPlan) {
  // That weekday gets the plan, and the others keep theirs.
  claim @plan.get(weekday) == old day_plan
  claim every other: Weekday {
    other == weekday or @plan.get(other) == (old @plan).get(other)
  }

  @plan[weekday] = day_plan
}
