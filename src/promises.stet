// What's promised to a rider, in terms of who may send a request and what the team does with it.
// Nothing calls these functions. They're here to be proved, for every team and every request.
import time { Date }
import ./access
import ./protocol { Action, Request }
import ./rider { Ride, Rider }
import ./team { Command, Name, Outcome, Query, Team }

// Handles a rider's request as talk.stet does, without the engine in between.
fn serve_rider(edit state: Team, sender: Name, request: Request, today: Date) -> Outcome {
  if access.refusal_for(:rider(sender), request) is some(reason) { return :refused(reason) }

  match request.action {
    :change(change) => {
      command = Command {
        rider: request.rider,
        today,
        change,
        is_from_rider: true,
        checks_age_and_conflicts: true,
      }

      :answered(state.execute(command) catch reason { return :refused(reason) })
    }
    :ask(question) => state.look_up(Query { rider: request.rider, today, question })
  }
}

// Whatever a rider sends, nobody is enrolled, no cap or plan changes, not even the sender's own,
// and nothing at all changes for anybody else.
pub fn rider_changes_no_settings(
  edit state: Team,
  sender: Name,
  request: Request,
  today: Date,
) -> ProofOnly<Bool> fails nothing {
  claim result

  spec earlier = state.riders
  _ = serve_rider(edit state, sender, request, today)
  proof_only(
    every name: Name {
      match earlier.get(name) {
        none => not state.riders.has(name)
        some(before) => state.riders.get(name) is some(after)
          and after.cap == before.cap
          and after.plan == before.plan
          and (name == sender or identical(after, before))
      }
    }
  )
}

// Whatever a rider sends, even a first upload again, nobody's starting load or baseline
// changes, and every ride that was recorded stands as it did.
pub fn rider_corrects_nothing(
  edit state: Team,
  sender: Name,
  request: Request,
  today: Date,
) -> ProofOnly<Bool> fails nothing {
  claim result

  spec earlier = state.riders
  _ = serve_rider(edit state, sender, request, today)
  proof_only(
    every name,
    before in earlier {
      state.riders.get(name) is some(after)
        and identical(after.start, before.start)
        and every number in 1..before.rides.size + 1 {
          after.standing(number) == before.standing(number)
        }
    },
  )
}

// Take two teams that have the same records for the sender, or none, and differ in any other way.
// The sender gets the same reply or refusal from both, and still has the same records in both, so
// no later request can tell them apart either.
pub fn rider_learns_nothing_of_others(
  edit one: Team,
  edit another: Team,
  sender: Name,
  request: Request,
  today: Date,
) -> ProofOnly<Bool> fails nothing {
  claim result

  spec began_alike = identical(one.riders.get(sender), another.riders.get(sender))
  from_one = serve_rider(edit one, sender, request, today)
  from_another = serve_rider(edit another, sender, request, today)
  proof_only(
    if began_alike {
      identical(from_one, from_another)
        and identical(one.riders.get(sender), another.riders.get(sender))
    }
  )
}

// Whatever a rider sends, it records no ride that's dated after today, or over 365 days before.
pub fn rider_records_only_recent_rides(
  edit state: Team,
  sender: Name,
  request: Request,
  today: Date,
) -> ProofOnly<Bool> fails nothing {
  claim result

  spec earlier = state.riders
  _ = serve_rider(edit state, sender, request, today)
  proof_only(
    if earlier.get(sender) is some(before) and state.riders.get(sender) is some(after) {
      every index in before.rides.size..after.rides.size {
        0 <= today.day_number() - after.rides[index].date.day_number() <= 365
      }
    }
  )
}

// The last ride that a device has told the server of, going by what it sent and by the records that
// it found. The reason for a refusal makes no difference, unless there's no room for the ride.
fn ride_told_of(action: Action, outcome: Outcome, subject: Rider, today: Date) -> Int? {
  match action {
    :change(:next(finished_rides)) => finished_rides
    :change(:malformed_upload(number)) => number
    :change(:record(_, _)) if outcome is :refused(:full) => none
    :change(:record(number, _)) if number > subject.rides.size => number
    :change(:record(_, ride)) if is_unheard_of(ride, subject, today) => subject.rides.size + 1
    else => none
  }
}

// It could have been ridden in the last year, and it's like no ride that's recorded.
fn is_unheard_of(ride: Ride, subject: Rider, today: Date) -> Bool {
  0 <= today.day_number() - ride.date.day_number() <= 365
    and every number in 1..subject.rides.size + 1 {
      subject.rides[number - 1] != ride and subject.standing(number) != :ridden(ride)
    }
}

// Once a device has told the server of a ride, no request gets a prescription until that ride is
// recorded, whatever it counts itself, and whatever commands have come in between. Only a RECOUNT
// of that rider, to a lower number, lifts this.
pub fn counted_rides_come_first(
  edit state: Team,
  sender: Name,
  first: Request,
  today: Date,
  between: [Command],
  later: Command,
) -> ProofOnly<Bool> fails nothing {
  claim result

  if first.rider != sender { return proof_only(true) }

  found = state.riders.get(sender) else return proof_only(true)
  outcome = serve_rider(edit state, sender, first, today)
  counted = ride_told_of(first.action, outcome, found, today) else return proof_only(true)
  prove if first.action is :change(:record(_, ride)) {
    is_unheard_of(ride, found, today) == found.may_be_missing(ride, today)
  }

  for command in between {
    invariant state.riders.get(sender) is some(subject)
      and max(subject.counted_rides, subject.rides.size) >= counted

    if command.rider == sender and command.change is :recount(number) and number < counted {
      return proof_only(true)
    }

    _ = state.execute(command) catch _ {}
  }

  reply = state.execute(later) catch _ { return proof_only(true) }
  proof_only(
    if later.rider == sender and reply is :next(:prescribed(_)) {
      state.riders.get(sender) is some(subject) and subject.rides.size >= counted
    }
  )
}
