// Turns a line into a request, and a reply into text. README.md describes the protocol.
must only panic explicitly

import time { Date }
import ./load { Cap, Load, Ratio, Stress }
import ./refusal { Refusal }
import ./rider { Baseline, Obstacle, Prescription, Ride, RideCount, RideNumber, Weekday }
import ./session { Intensity, Planned, PositiveSeconds, Repeats, Seconds, Session }
import ./team { Change, ListedRide, Name, Question, Reply }

pub type Login = coach(token: Text) | rider(token: Text)

pub type Action = change(Change) | ask(Question)

pub data Request { rider: Name, action: Action }

pub fn parse_login(line: [u8]) -> Login? {
  match (try line.utf8()).words().list() {
    ["LOGIN", "coach", token] => :coach(token)
    ["LOGIN", "rider", token] => :rider(token)
    else => none
  }
}

pub fn parse_request(line: [u8]) -> Request fails Refusal {
  words = (line.utf8() else fail Refusal.unknown).words().list()
  verb = words.first() else fail Refusal.unknown
  arguments = words[min(2, words.size)..]
  action: Action? = match verb {
    "ENROLL" => parse_enroll(arguments)
    "CAP" => parse_set_cap(arguments)
    "PLAN" => parse_plan(arguments)
    "RIDE" => parse_ride(arguments)
    "AMEND" => parse_amend(arguments)
    "BASELINE" => parse_baseline(arguments)
    "SKIP" => parse_skip(arguments)
    "NEXT" => parse_next(arguments)
    "RECOUNT" => parse_recount(arguments)
    "RIDES" => parse_rides(arguments)
    "PRESCRIBED" => parse_prescribed(arguments)
    "STATUS" => if arguments.is_empty() { :ask(:status) } else { none }
    else => fail Refusal.unknown
  }

  rider = Name.of(words.get(1) else fail Refusal.bad) else fail Refusal.bad
  Request { rider, action: action else fail Refusal.bad }
}

fn parse_enroll(arguments: [Str]) -> Action? {
  [cap, fitness, fatigue] = arguments else return none
  starting_load = Load {
    fitness: F64(try parse_stress(fitness)),
    fatigue: F64(try parse_stress(fatigue)),
  }

  :change(:enroll(try parse_cap(cap), starting_load))
}

fn parse_set_cap(arguments: [Str]) -> Action? {
  [cap] = arguments else return none
  :change(:set_cap(try parse_cap(cap)))
}

fn parse_plan(arguments: [Str]) -> Action? {
  weekday = try Weekday.from_name(try arguments.first())
  match arguments[1..] {
    [] => :ask(:plan(weekday))
    ["rest"] => :change(:set_plan(weekday, :rest))
    else => :change(:set_plan(weekday, :workout(try parse_planned(arguments[1..]))))
  }
}

fn parse_planned(words: [Str]) -> Planned? {
  [warm_up, repeats, work, intensity, recovery, cool_down, minimum, ..] = words else return none
  step: PositiveSeconds? = match words[7..] {
    [] => none
    ["step", seconds] => try PositiveSeconds.of(try seconds.parse_digits(10))
    else => return none
  }

  requested = Session {
    warm_up: try Seconds.of(try warm_up.parse_digits(10)),
    repeats: try Repeats.of(try repeats.parse_digits(10)),
    work: try PositiveSeconds.of(try work.parse_digits(10)),
    intensity: try Intensity.of(try intensity.parse_digits(10)),
    recovery: try Seconds.of(try recovery.parse_digits(10)),
    cool_down: try Seconds.of(try cool_down.parse_digits(10)),
  }

  Planned.checked(requested, try PositiveSeconds.of(try minimum.parse_digits(10)), step)
}

fn parse_ride(arguments: [Str]) -> Action? {
  number = try parse_ride_number(try arguments.first())
  if arguments is [_, date, stress] and parse_figures(date, stress) is some(ride) {
    :change(:record(number, ride))
  } else {
    :change(:malformed_upload(number))
  }
}

fn parse_amend(arguments: [Str]) -> Action? {
  number = try parse_ride_number(try arguments.first())
  match arguments[1..] {
    ["void"] => :change(:amend(number, :void))
    [date, stress] => :change(:amend(number, :ridden(try parse_figures(date, stress))))
    else => none
  }
}

fn parse_baseline(arguments: [Str]) -> Action? {
  if arguments.is_empty() { return :ask(:baseline) }

  [date, fitness, fatigue] = arguments else return none
  :change(:set_baseline(Baseline {
    date: try Date.parse(date),
    fitness: try parse_stress(fitness),
    fatigue: try parse_stress(fatigue),
  }))
}

fn parse_skip(arguments: [Str]) -> Action? {
  [date] = arguments else return none
  :change(:skip(try Date.parse(date)))
}

fn parse_next(arguments: [Str]) -> Action? {
  [finished_rides] = arguments else return none
  :change(:next(try parse_ride_count(finished_rides)))
}

fn parse_recount(arguments: [Str]) -> Action? {
  [finished_rides] = arguments else return none
  :change(:recount(try parse_ride_count(finished_rides)))
}

fn parse_rides(arguments: [Str]) -> Action? {
  [first] = arguments else return none
  :ask(:rides(try parse_ride_number(first)))
}

fn parse_prescribed(arguments: [Str]) -> Action? {
  [date] = arguments else return none
  :ask(:prescription(try Date.parse(date)))
}

fn parse_figures(date: Str, stress: Str) -> Ride? {
  Ride { date: try Date.parse(date), stress: try parse_stress(stress) }
}

fn parse_ride_number(word: Str) -> RideNumber? { RideNumber.of(try word.parse_digits(10)) }

// A request's own count stops at 2^56, though a refused upload's number can raise one past that.
fn parse_ride_count(word: Str) -> RideCount? { try Size.of(try word.parse_digits(10)) }

fn parse_cap(word: Str) -> Cap? { Cap.of(try Ratio.read(word)) }

fn parse_stress(word: Str) -> Stress? { Stress.of(try word.parse_digits(10)) }

pub fn format_reply(reply: Reply) -> Text {
  match reply {
    :ok => "OK"
    :status(status) => {
      averages =
        "fitness={status.load.fitness.to_fixed(2)} fatigue={status.load.fatigue.to_fixed(2)}"
      "STATUS {status.date} {averages} cap={status.cap} rides={status.ride_count}"
    }
    :baseline(given) => "BASELINE {given.date} {given.fitness} {given.fatigue}"
    :plan(:rest) => "PLAN rest"
    :plan(:workout(planned)) => "PLAN {format_planned(planned)}"
    :rides(first_index, page) => {
      var listing = "RIDES {page.size}"
      for index, listed in page {
        listing.add("\n{first_index + index + 1} {format_ride(listed)}")
      }

      listing
    }
    :prescription(prescription, false) => "PRESCRIBED {format_prescription(prescription)}"
    :prescription(prescription, true) => "PRESCRIBED {format_prescription(prescription)} over"
    :next(:prescribed(prescription)) => format_prescription(prescription)
    :next(:wait(obstacle)) => format_obstacle(obstacle)
  }
}

fn format_planned(planned: Planned) -> Text {
  words = "{format_session(planned.session)} {planned.minimum}"
  if planned.step is some(seconds) { "{words} step {seconds}" } else { words }
}

fn format_ride(listed: ListedRide) -> Text {
  uploaded = "{listed.uploaded.date} {listed.uploaded.stress}"
  match listed.standing {
    :ridden(ride) if ride == listed.uploaded => uploaded
    :ridden(ride) => "{ride.date} {ride.stress} was {uploaded}"
    :void => "void was {uploaded}"
  }
}

fn format_prescription(prescription: Prescription) -> Text {
  match prescription.advice {
    :workout(sent) => "WORKOUT {prescription.date} {format_session(sent)} {sent.stress()}"
    :planned_rest => "REST {prescription.date} planned"
    :capped_rest => "REST {prescription.date} cap"
  }
}

fn format_obstacle(obstacle: Obstacle) -> Text {
  match obstacle {
    :ride(number) => "WAIT ride {number}"
    :workout(date) => "WAIT workout {date}"
    :plan => "WAIT plan"
    :tomorrow => "WAIT tomorrow"
  }
}

fn format_session(shown: Session) -> Text {
  Session { warm_up, repeats, work, intensity, recovery, cool_down } = shown
  "{warm_up} {repeats} {work} {intensity} {recovery} {cool_down}"
}
