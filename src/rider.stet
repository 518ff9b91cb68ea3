// One rider's records, and the rules for changing them. Other modules can't write their fields.
must only panic explicitly

part rider/running_load
part rider/rides
part rider/count
part rider/corrections
part rider/open_workout
part rider/upgrade

import bytes { Bytes }
import time { Date }
import ./load { Cap, Load, Stress }
import ./refusal { Refusal }
import ./session { Planned, Session }

// A rider's rides are numbered from 1, so that a repeat and a gap can both be recognized.
pub type RideNumber = Int where it >= 1

// A refused upload's number can become a count, so this has room for any RideNumber.
pub type RideCount = Int where it >= 0

pub data Ride { date: Date, stress: Stress }

// A recorded ride as it now stands. A void one never happened, so it has no date.
pub type Standing = ridden(Ride) | void

pub type Amendments = Map<RideNumber, Standing>

// A rider's load at the end of a date, in whole points.
pub data Baseline { date: Date, fitness: Stress, fatigue: Stress }

// The load that a rider's rides are added to.
pub type Start = enrolled(load: Load, date: Date) | baseline(Baseline)

pub type Weekday = mon | tue | wed | thu | fri | sat | sun

pub type DayPlan = rest | workout(Planned)

pub type Advice =
  | workout(Session)
  | planned_rest
  | capped_rest  // No session of the minimum length fits under the cap.

pub data Prescription { date: Date, advice: Advice }

// What a device has to wait for.
pub type Obstacle =
  | ride(RideNumber)  // This finished ride hasn't been uploaded.
  | workout(Date)     // An earlier day's workout has been neither uploaded nor skipped.
  | plan              // The coach has planned nothing for today's weekday.
  | tomorrow          // Today has had its prescription, and that can't be sent again.

pub type Answer = prescribed(Prescription) | wait(Obstacle)

pub type Rider {
  pub readonly cap: Cap,
  pub readonly plan: Map<Weekday, DayPlan> = Map(),  // It repeats each week.
  pub readonly start: Start,
  pub readonly load: Load,  // The load on `load_date`, with every ride that counts in it.
  pub readonly load_date: Date,
  pub readonly rides: List<Ride> = [],          // As they were first uploaded.
  pub readonly amendments: Amendments = Map(),  // The latest, for each ride that has had one.
  pub readonly prescriptions: List<Prescription> = [],
  pub readonly awaits_ride: Bool = false,  // The last prescription is a workout that's still open.
  pub readonly was_skipped: Bool = false,  // The last prescription has been skipped, open or not.
  pub readonly counted_rides: RideCount = 0,  // How many rides the rider is known to have finished.
}
  // **One a day.** Each prescription is for a later date than the one before it.
  claim every i in 1..@prescriptions.size { @prescriptions[i - 1].date < @prescriptions[i].date }

  // Only a recorded ride can have an amendment.
  claim every number, _ in @amendments { number <= @rides.size }

  // Only `next` prescribes, and only a ride, an amendment or a skip changes what's open.
  claim every method except [next] { @prescriptions == old @prescriptions }
  claim every method except [next, record, amend, skip] { @awaits_ride == old @awaits_ride }
  claim every method except [next, skip] { @was_skipped == old @was_skipped }

  // Only a device's word or a recount changes the count of finished rides.
  claim every method except [next, raise_count, recount] { @counted_rides == old @counted_rides }

  // Only the coach's settings change the cap and the plan.
  claim every method except [set_cap] { @cap == old @cap }
  claim every method except [set_plan] { identical(@plan, old @plan) }

  // Only a baseline replaces the starting load.
  claim every method except [set_baseline] { identical(@start, old @start) }

  // A first upload is never changed or removed, and only `amend` changes how a ride stands.
  claim every method except [amend] { identical(@amendments, old @amendments) }
  claim every method {
    @rides.size >= old @rides.size and @rides[..old @rides.size] == old @rides
  }

  // **Each ride counts once.** Nothing but a new ride or a correction changes the load.
  claim every method except [amend, set_baseline] { counts_new_rides(old self, self) }

pub Rider is Bytes {
  is_saved = true
  version = 2
  fn upgrade(take old: RiderV1) -> Rider { upgraded(old) }
}

pub fn Rider.new(cap: Cap, starting_load: Load, today: Date) -> Rider {
  claim identical(result.load, starting_load) and result.load_date == today
  claim identical(result.start, :enrolled(starting_load, today))
  claim result.cap == cap and result.plan.is_empty()
  claim result.rides.is_empty() and result.prescriptions.is_empty() and not result.awaits_ride
  claim result.amendments.is_empty()
  claim result.counted_rides == 0 and not result.was_skipped

  Rider { cap, start: :enrolled(starting_load, today), load: starting_load, load_date: today }
}

// ## The coach's settings

pub fn Rider.set_cap(edit self, cap: Cap) {
  claim @cap == cap

  @cap = cap
}

pub fn Rider.set_plan(edit self, weekday: Weekday, take day_plan: DayPlan) {
  // That weekday gets the plan, and the others keep theirs.
  claim @plan.get(weekday) == old day_plan
  claim every other: Weekday {
    other == weekday or @plan.get(other) == (old @plan).get(other)
  }

  @plan[weekday] = day_plan
}

// ## Prescriptions

pub fn Rider.prescription_on(self, date: Date) -> Prescription? {
  claim if result is some(found) { found.date == date and @prescriptions.has(found) }

  // No date has two prescriptions, since each one for that date is the one that's found.
  claim every given in @prescriptions { given.date != date or result == given }

  @prescriptions.last_where(prescription => prescription.date == date)
}

// Answers a device that has finished this many rides. It records that count, since the rider's
// other devices may not know of those rides, and the prescription if it's new.
pub fn Rider.next(edit self, today: Date, finished_rides: RideCount) -> Answer {
  // The device gets the answer that `preview_next` has claims about, and nothing else is recorded.
  claim result == (old self).preview_next(today, finished_rides)
  claim @counted_rides == max(old @counted_rides, finished_rides)
  claim if result is :prescribed(prescription) and (old self).is_new(prescription) {
    @prescriptions == old @prescriptions + [prescription]
      and @awaits_ride == (prescription.advice is :workout(_))
      and not @was_skipped
  } else {
    differs_only_in_count(old self, self)
  }

  // Whatever is sent is on record, so a day can't have two different ones.
  claim if result is :prescribed(prescription) { @prescriptions.last() == prescription }

  answer = @preview_next(today, finished_rides)
  @raise_count(finished_rides)
  if answer is :prescribed(prescription) and @is_new(prescription) {
    @prescriptions.push(prescription)
    @awaits_ride = prescription.advice is :workout(_)
    @was_skipped = false
  }

  answer
}

pub fn Rider.is_new(self, prescription: Prescription) -> Bool {
  claim result
    == (@prescriptions.is_empty() or @prescriptions[@prescriptions.size - 1] != prescription)

  @prescriptions.last() != prescription
}

// What `next` would answer, without recording anything.
pub fn Rider.preview_next(self, today: Date, finished_rides: RideCount) -> Answer {
  spec has_counted_rides = @rides.size >= finished_rides and @rides.size >= @counted_rides

  // **Every earlier ride first.** None that this device or another has counted is missing, and no
  // earlier day's workout is still open.
  claim if result is :prescribed(prescription) {
    prescription.date == today
      and has_counted_rides
      and (not @awaits_ride or @prescriptions.is_empty() or @prescriptions.last()?.date == today)
  }

  // **Within the cap.** That goes for a workout that's sent again too, by today's load and cap.
  claim if result is :prescribed(Prescription { advice: :workout(sent), .. }) {
    today >= @load_date and @load_on(today).has_room_for(sent.stress(), @cap)
  }

  // A new prescription is what the day's plan calls for.
  claim if result is :prescribed(prescription) and @is_new(prescription) {
    today >= @load_date
      and @plan.get(weekday_of(today)) is some(day_plan)
      and prescription.advice == advise(day_plan, @load_on(today), @cap)
  }

  // When nothing is outstanding, a new day that has a plan gets its prescription without a wait.
  claim if has_counted_rides
      and not @awaits_ride
      and today >= @load_date
      and (@prescriptions.is_empty() or @prescriptions[@prescriptions.size - 1].date < today)
      and @plan.get(weekday_of(today)) is not none {
    result is :prescribed(_)
  }

  // A device that lost its reply gets it again, unless it's a workout that's closed or doesn't fit.
  claim if has_counted_rides
      and today >= @load_date
      and @prescriptions.last() is some(last)
      and last.date == today {
    if last.advice is :workout(sent)
        and not (@awaits_ride and @load_on(today).has_room_for(sent.stress(), @cap)) {
      result is :wait(:tomorrow)
    } else {
      result == :prescribed(last)
    }
  }

  if @rides.size < max(@counted_rides, finished_rides) { return :wait(:ride(@rides.size + 1)) }
  if @open_workout() is some(date) and date < today { return :wait(:workout(date)) }
  if today < @load_date { return :wait(:tomorrow) }  // The clock was set back.

  if @prescriptions.last() is some(last) and last.date >= today {
    return if last.date == today and @can_repeat(last) {
      :prescribed(last)
    } else {
      :wait(:tomorrow)
    }
  }

  day_plan = @plan.get(weekday_of(today)) else return :wait(:plan)
  :prescribed(Prescription { date: today, advice: advise(day_plan, @load_on(today), @cap) })
}

// A device may have lost its reply, so it can have today's prescription again. But a workout may
// since have been ridden, or been made unsafe by a late ride or a lower cap.
fn Rider.can_repeat(self, prescription: Prescription) -> Bool {
  match prescription.advice {
    :workout(sent) => @awaits_ride and @still_fits(sent, prescription.date)
    :planned_rest | :capped_rest => true
  }
}

// Whether a prescription is today's open workout, and no longer fits.
pub fn Rider.is_over_cap(self, prescription: Prescription, today: Date) -> Bool {
  // A coach isn't warned off a workout that a device would be sent, and is warned off an open one
  // that's being withheld from it.
  claim if @prescriptions.last() == prescription
      and @preview_next(today, 0) == :prescribed(prescription) {
    not result
  }

  claim if @prescriptions.last() == prescription
      and @open_workout() == today
      and today >= @load_date
      and @preview_next(today, 0) is :wait(:tomorrow) {
    result
  }

  prescription.date == today
    and @open_workout() == today
    and prescription.advice is :workout(sent)
    and not @still_fits(sent, today)
}

// Whether a workout that was sent today is within the cap, by the load that a status now shows.
fn Rider.still_fits(self, sent: Session, today: Date) -> Bool {
  @load_on(@load_date_for(today)).has_room_for(sent.stress(), @cap)
}

fn advise(day_plan: DayPlan, today_load: Load, cap: Cap) -> Advice {
  claim (result is :planned_rest) == (day_plan is :rest)
  claim if day_plan is :workout(planned) {
    if planned.sized_for(today_load, cap) is some(sized) {
      result == :workout(sized)
    } else {
      result is :capped_rest
    }
  }

  :workout(planned) = day_plan else return :planned_rest
  :workout(planned.sized_for(today_load, cap) else return :capped_rest)
}

fn weekday_of(date: Date) -> Weekday {
  // **Each day's own plan.** January 1, 1970 was a Thursday, and the week has repeated ever since.
  claim date.day_number().floor_mod(7) == match result {
    :thu => 0
    :fri => 1
    :sat => 2
    :sun => 3
    :mon => 4
    :tue => 5
    :wed => 6
  }

  Weekday.all[date.weekday() - 1]
}
