// The saved state: every rider, with the commands that change one and the queries that read one.
// A restart runs the logged commands again, so each carries the date on which it was given.
// A panic here would end the whole server, and end it again at each restart.
must only panic explicitly

part team_spec

import bytes { Bytes }
import time { Date }
import server/state_machine
import ./load { Cap, Load }
import ./refusal { Refusal }
import ./rider {
  Answer, Baseline, DayPlan, Prescription, Ride, RideCount, RideNumber, Rider, Standing, Weekday,
}

const max_riders = 1_000
const rides_per_page = 100

pub shared port Engine = state_machine.Machine<Team, Command, Query, Reply, Refusal, Outcome>

pub type Name = Text where 1 <= it.size <= 64

pub type Team { pub readonly riders: Map<Name, Rider> = Map() }
pub Team is Bytes { is_saved = true }

pub type Change =
  | enroll(cap: Cap, starting_load: Load)
  | set_cap(Cap)
  | set_plan(Weekday, DayPlan)
  | record(RideNumber, Ride)
  | skip(Date)
  | next(finished_rides: RideCount)
  | recount(finished_rides: RideCount)
  | amend(RideNumber, Standing)
  | set_baseline(Baseline)
  | malformed_upload(RideNumber)  // Only its number could be read, so it's always refused.

pub data Command {
  rider: Name,
  today: Date,
  change: Change,
  is_from_rider: Bool = false,  // The earliest builds didn't log this, and counted no refusal.

  // Whether a rider's own upload gets `past` if it's too old, and counts if it's a conflict. This
  // is false only in the log of a build that did neither, whose commands have to run as they did.
  checks_age_and_conflicts: Bool = false,
}

pub Command is Bytes { checks_age_and_conflicts as "is_strict" }

// A command that's given now, and so runs by all of this build's rules.
pub fn Command.new(name: Name, today: Date, take change: Change, is_from_rider: Bool) -> Command {
  Command { rider: name, today, change, is_from_rider, checks_age_and_conflicts: true }
}

pub type Question =
  | status
  | baseline
  | plan(Weekday)
  | rides(first: RideNumber)
  | prescription(Date)
  | preview_next(finished_rides: RideCount)

pub data Query { rider: Name, today: Date, question: Question }

pub data Status { date: Date, load: Load, cap: Cap, ride_count: RideCount }

pub data ListedRide { uploaded: Ride, standing: Standing }

pub type Reply =
  | ok
  | status(Status)
  | baseline(Baseline)
  | plan(DayPlan)
  | rides(first_index: Size, page: List<ListedRide>)
  | prescription(Prescription, is_over_cap: Bool)
  | next(Answer)

// The engine's queries can't fail, so a refusal comes back as a value.
pub type Outcome = answered(Reply) | refused(Refusal)

pub fn new() -> Team { Team {} }

// The engine rolls nothing back, and saves a refused command like any other. So whatever is edited
// before a refusal is kept.
pub fn Team.execute(edit self, command: Command) -> Reply fails Refusal {
  // team_spec.stet defines the terms of these claims, under the same headings.
  spec found = (old @riders).get(command.rider)

  // **Accepted just when it's valid.** A new name is enrolled while there's room, and nothing else
  // can be done for it.
  claim succeeds == match found {
    some(before) => is_valid(command, before)
    none => command.change is :enroll(_, _) and old @riders.size < 1_000
  }

  // **An accepted command does what it says.**
  claim if succeeds and found is some(before) {
    @riders.get(command.rider) is some(after) and carries_out(command, before, after, result)
  }

  // **A newcomer** has the cap and the load that the coach gave, and nothing else.
  claim if succeeds and command.change is :enroll(cap, starting_load) {
    @riders.get(command.rider) is some(after)
      and is_newcomer(after, cap, starting_load, command.today)
  }

  // **A refusal changes nothing,** unless it raises the rider's count of finished rides.
  claim if fails {
    identical(self, old self)
      or (found is some(before)
        and @riders.get(command.rider) is some(after)
        and after.counted_rides > before.counted_rides
        and rider.differs_only_in_count(before, after))
  }

  // **An upload is refused for the right reason,** since that decides what it counts.
  claim if (fails Refusal(reason))
      and found is some(before)
      and command.change is :record(number, ride) {
    reason == upload_refusal(command, number, ride, before)
  }

  // **The count of finished rides** is the highest that a device has told of, by asking or by a
  // refused upload, until it's corrected.
  claim if found is some(before) {
    @riders.get(command.rider) is some(after)
      and if fails Refusal(reason) {
        after.counted_rides == count_after_refusal(command, reason, before)
      } else {
        after.counted_rides == count_after_change(command.change, before)
      }
  }

  // **No history is lost,** as it would be if a rider were enrolled a second time.
  claim every name, before in old @riders {
    @riders.get(name) is some(after) and keeps_history(before, after)
  }

  // **No history is made up or rewritten.**
  claim if succeeds and found is some(before) {
    @riders.get(command.rider) is some(after)
      and adds_nothing_else(command.change, before, after)
      and corrects_nothing_else(command.change, before, after)
  }

  // **Each ride counts once.** A rider's load is always the one that they were enrolled with, or
  // their latest baseline, plus each ride as it now stands.
  claim every name, before in old @riders {
    @riders.get(name) is some(after)
      and if succeeds
          and name == command.rider
          and command.change is :amend(_, _) | :set_baseline(_) {
            after.has_load_from(after.start.opening())
          } else {
            rider.counts_new_rides(before, after)
          }
  }

  // **A workout is open** until it's ridden or skipped.
  claim if succeeds and found is some(before) {
    @riders.get(command.rider) is some(after)
      and tracks_open_workout(command.change, before, after)
      and tracks_skip(command.change, before, after)
  }

  // **A cap or a plan changes only when it's set.**
  claim every name, before in old @riders {
    @riders.get(name) is some(after) and keeps_other_settings(command.change, before, after)
  }

  // **One rider at a time.** No other rider is changed, added or removed.
  claim every other: Name {
    other == command.rider or identical(@riders.get(other), (old @riders).get(other))
  }

  @apply(command) catch reason {
    if edit @riders.get(command.rider) is some(subject)
        and command.rides_told_of(reason, subject) is some(finished_rides) {
      subject.raise_count(finished_rides)
    }

    fail reason
  }
}

// It changes nothing if it fails.
fn Team.apply(edit self, command: Command) -> Reply fails Refusal {
  Command { rider: name, today, change, is_from_rider, checks_age_and_conflicts } = command
  match change {
    :enroll(cap, starting_load) => @enroll(name, Rider.new(cap, starting_load, today))
    :set_cap(cap) => @rider_named(name).set_cap(cap)
    :set_plan(weekday, day_plan) => @rider_named(name).set_plan(weekday, day_plan)
    :record(number, ride) => {
      checks_age = is_from_rider and checks_age_and_conflicts
      @rider_named(name).record(number, ride, today, checks_age)
    }
    :malformed_upload(_) => fail Refusal.bad
    :amend(number, amended) => @rider_named(name).amend(number, amended, today)
    :set_baseline(baseline) => @rider_named(name).set_baseline(baseline, today)
    :skip(date) => @rider_named(name).skip(date)
    :recount(finished_rides) => @rider_named(name).recount(finished_rides)
    :next(finished_rides) => return :next(@rider_named(name).next(today, finished_rides))
  }

  :ok
}

// A rider's own refused upload shows that they've finished a ride, which their next workout has to
// wait for. Returns how many rides that makes, or none if this refusal shows nothing.
fn Command.rides_told_of(self, reason: Refusal, subject: Rider) -> RideCount? {
  // A coach types by hand, so a refusal is more likely a typo than a ride.
  if not @is_from_rider { return none }

  match (@change, reason) {
    (:malformed_upload(number), _) | (:record(number, _), :gap | :future | :past) => number
    (:record(_, ride), :conflict) => {
      is_another_ride = @checks_age_and_conflicts and subject.may_be_missing(ride, @today)
      if is_another_ride { subject.rides.size + 1 } else { none }  // It needs the next number.
    }
    else => none
  }
}

pub fn Team.look_up(self, query: Query) -> Outcome {
  // A device is only held while its request would have to wait.
  claim if query.question is :preview_next(finished_rides)
      and @riders.get(query.rider) is some(subject) {
    result is :answered(:next(preview))
      and preview == subject.preview_next(query.today, finished_rides)
  }

  // A prescription is shown as it was made, and marked just when it's today's workout, is still
  // open, and doesn't fit.
  claim if query.question is :prescription(date)
      and @riders.get(query.rider) is some(subject)
      and subject.prescription_on(date) is some(given) {
    result is :answered(:prescription(shown, is_over_cap))
      and shown == given
      and is_over_cap
        == (date == query.today
          and subject.open_workout() == date
          and given.advice is :workout(sent)
          and not subject.load_on(max(date, subject.load_date))
            .has_room_for(sent.stress(), subject.cap))
  }

  :answered(@reply_to(query) catch reason { return :refused(reason) })
}

fn Team.reply_to(self, query: Query) -> Reply fails Refusal {
  subject = @rider_named(query.rider)
  match query.question {
    :status => {
      date = subject.load_date_for(query.today)
      :status(Status {
        date,
        load: subject.load_on(date),
        cap: subject.cap,
        ride_count: subject.rides.size,
      })
    }
    :baseline => {
      :baseline(given) = subject.start else fail Refusal.missing
      :baseline(given)
    }
    :plan(weekday) => :plan(subject.plan.get(weekday) else fail Refusal.missing)
    :rides(first) => {
      first_index = min(first - 1, subject.rides.size)
      :rides(first_index, page_of_rides(subject, first_index))
    }
    :prescription(date) => {
      given = subject.prescription_on(date) else fail Refusal.missing
      :prescription(given, subject.is_over_cap(given, query.today))
    }
    :preview_next(finished_rides) => :next(subject.preview_next(query.today, finished_rides))
  }
}

fn page_of_rides(subject: Rider, first_index: Size) -> List<ListedRide> {
  proved require first_index <= subject.rides.size

  var page = List<ListedRide>()
  for index, uploaded in subject.rides[first_index..].first_items(rides_per_page) {
    standing = subject.standing(first_index + index + 1) else panic("that ride is recorded")
    page.push(ListedRide { uploaded, standing })
  }

  page
}

fn Team.rider_named(self, name: Name) -> edit Rider fails Refusal {
  @riders.get(name) else fail Refusal.missing
}

fn Team.enroll(edit self, name: Name, take newcomer: Rider) {
  if @riders.has(name) { fail Refusal.exists }
  if @riders.size >= max_riders { fail Refusal.full }
  @riders[name] = newcomer
}
