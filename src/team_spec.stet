// The terms that the claims of `Team.execute` use, under those claims' headings and in their order.
// They're written from the rules, so don't share them with the code that they check.
part of team

// ## Accepted just when it's valid

// For a rider who is enrolled.
spec fn is_valid(command: Command, subject: Rider) -> Bool {
  match command.change {
    :enroll(_, _) | :malformed_upload(_) => false
    :set_cap(_) | :set_plan(_, _) | :next(_) | :recount(_) => true
    :record(number, ride) => subject.rides.get(number - 1) == ride
      or subject.standing(number) == :ridden(ride)
      or (number == subject.rides.size + 1 <= 50_000
        and ride.date <= command.today
        and not is_too_old(command, ride))
    :amend(number, amended) =>
      number <= subject.rides.size and not (amended is :ridden(ride) and ride.date > command.today)
    :set_baseline(baseline) => baseline.date < command.today
    :skip(date) =>
      subject.prescriptions.any(given => given.date == date and given.advice is :workout(_))
  }
}

spec fn is_too_old(command: Command, ride: Ride) -> Bool {
  command.is_from_rider
    and command.checks_age_and_conflicts
    and command.today.day_number() - ride.date.day_number() > 365
}

// ## An accepted command does what it says

spec fn carries_out(command: Command, before: Rider, after: Rider, reply: Reply) -> Bool {
  match command.change {
    :enroll(_, _) | :malformed_upload(_) => false
    :set_cap(cap) => after.cap == cap
    :set_plan(weekday, day_plan) => after.plan.get(weekday) == day_plan
    :record(number, ride) => if number <= before.rides.size {
      identical(after, before)
    } else {
      after.rides.get(number - 1) == ride and after.standing(number) == :ridden(ride)
    }
    :amend(number, amended) => after.standing(number) == amended
    :set_baseline(baseline) => identical(after.start, :baseline(baseline))
    :skip(date) => after.open_workout() != date
    :recount(_) => rider.differs_only_in_count(before, after)
    :next(finished_rides) => reply is :next(answer)
      and answer == before.preview_next(command.today, finished_rides)
      and if answer is :prescribed(sent) {
        after.prescriptions.last() == sent
      } else {
        rider.differs_only_in_count(before, after)
      }
  }
}

// ## A newcomer

spec fn is_newcomer(subject: Rider, cap: Cap, starting_load: Load, today: Date) -> Bool {
  subject.cap == cap
    and identical(subject.start, :enrolled(starting_load, today))
    and subject.has_load_from((starting_load, today))
    and subject.plan.is_empty()
    and subject.rides.is_empty()
    and subject.prescriptions.is_empty()
    and subject.counted_rides == 0
}

// ## An upload is refused for the right reason

spec fn upload_refusal(
  command: Command,
  number: RideNumber,
  ride: Ride,
  subject: Rider,
) -> Refusal {
  if number <= subject.rides.size { return :conflict }
  if number > subject.rides.size + 1 { return :gap }
  if ride.date > command.today { return :future }
  if is_too_old(command, ride) { :past } else { :full }
}

// ## The count of finished rides

spec fn count_after_change(change: Change, before: Rider) -> Int {
  match change {
    :next(finished_rides) => max(before.counted_rides, finished_rides)
    :recount(finished_rides) => finished_rides
    else => before.counted_rides
  }
}

spec fn count_after_refusal(command: Command, reason: Refusal, before: Rider) -> Int {
  if not command.is_from_rider { return before.counted_rides }

  told_of = match command.change {
    :malformed_upload(number) => number
    :record(number, _) if reason is :gap | :future | :past => number
    :record(_, ride)
      if reason is :conflict
        and command.checks_age_and_conflicts
        and before.may_be_missing(ride, command.today) => before.rides.size + 1
    else => return before.counted_rides
  }

  max(before.counted_rides, told_of)
}

// ## No history is lost

spec fn keeps_history(before: Rider, after: Rider) -> Bool {
  after.rides.size >= before.rides.size
    and after.rides[..before.rides.size] == before.rides
    and after.prescriptions.size >= before.prescriptions.size
    and after.prescriptions[..before.prescriptions.size] == before.prescriptions
}

// ## No history is made up or rewritten

// Only an upload adds a ride, and only asking adds a prescription. Neither adds more than one.
spec fn adds_nothing_else(change: Change, before: Rider, after: Rider) -> Bool {
  ride_count = if change is :record(number, _) {
    max(before.rides.size, number)
  } else {
    before.rides.size
  }

  most_prescriptions = before.prescriptions.size + if change is :next(_) { 1 } else { 0 }
  after.rides.size == ride_count and after.prescriptions.size <= most_prescriptions
}

// A ride stands as it did unless it's the one that's amended, and only a baseline changes the
// start.
spec fn corrects_nothing_else(change: Change, before: Rider, after: Rider) -> Bool {
  (identical(after.start, before.start) or change is :set_baseline(_))
    and every number: RideNumber {
      after.amendments.get(number) == before.amendments.get(number)
        or (change is :amend(amended, _) and amended == number)
    }
}

// ## A workout is open

// A workout is open from when it's prescribed until a ride of its date is uploaded, or it's
// skipped. An amendment can close it too, or open it again.
spec fn tracks_open_workout(change: Change, before: Rider, after: Rider) -> Bool {
  if after.prescriptions.size > before.prescriptions.size {
    return after.awaits_ride == (after.prescriptions.last()?.advice is some(:workout(_)))
  }

  if change is :amend(number, _) { return rider.amends_open_workout(before, after, number) }

  is_closed = match change {
    :record(_, ride) => after.rides.size > before.rides.size and before.open_workout() == ride.date
    :skip(date) => before.open_workout() == date
    else => false
  }

  after.awaits_ride == (before.awaits_ride and not is_closed)
}

// A skip of the latest prescription is remembered until there's a new one.
spec fn tracks_skip(change: Change, before: Rider, after: Rider) -> Bool {
  if after.prescriptions.size > before.prescriptions.size { return not after.was_skipped }

  is_skipped = change is :skip(date) and before.prescriptions.last()?.date == date
  after.was_skipped == (before.was_skipped or is_skipped)
}

// ## A cap or a plan changes only when it's set

spec fn keeps_other_settings(change: Change, before: Rider, after: Rider) -> Bool {
  (after.cap == before.cap or change is :set_cap(_)) and every weekday: Weekday {
    after.plan.get(weekday) == before.plan.get(weekday)
      or (change is :set_plan(changed, _) and changed == weekday)
  }
}
