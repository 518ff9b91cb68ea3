// Turns a line into a request, and a reply into text. README.md describes the protocol.
import time { Date }
import ./load { Cap, Load, Ratio, Stress }
import ./refusal { Refusal }
import ./rider { Ride, RideNumber }
import ./team { Change, Name, Question, Reply }

pub type Login = coach(token: Text) | rider(token: Text)

pub type Action = change(Change) | ask(Question)

pub data Request { rider: Name, action: Action }

pub fn parse_login(line: [u8]) -> Login? {
  match (try line.utf8()).words().list() {
    ["LOGIN", "coach", token] => :coach(token)
    ["LOGIN", "rider", token] => :rider(token)
    else => none
  }
}

pub fn parse_request(line: [u8]) -> Request fails Refusal {
  words = (line.utf8() else fail Refusal.unknown).words().list()
  verb = words.first() else fail Refusal.unknown
  arguments = words[min(2, words.size)..]
  action: Action? = match verb {
    "ENROLL" => parse_enroll(arguments)
    "RIDE" => parse_ride(arguments)
    "STATUS" => if arguments.is_empty() { :ask(:status) } else { none }
    else => fail Refusal.unknown
  }

  rider = Name.of(words.get(1) else fail Refusal.bad) else fail Refusal.bad
  Request { rider, action: action else fail Refusal.bad }
}

fn parse_enroll(arguments: [Str]) -> Action? {
  [cap, fitness, fatigue] = arguments else return none
  starting_load = Load {
    fitness: F64(try parse_stress(fitness)),
    fatigue: F64(try parse_stress(fatigue)),
  }

  :change(:enroll(try parse_cap(cap), starting_load))
}

fn parse_ride(arguments: [Str]) -> Action? {
  [number, date, stress] = arguments else return none
  ride = Ride { date: try Date.parse(date), stress: try parse_stress(stress) }
  :change(:record(try RideNumber.of(try number.parse_digits(10)), ride))
}

fn parse_cap(word: Str) -> Cap? { Cap.of(try Ratio.read(word)) }

fn parse_stress(word: Str) -> Stress? { Stress.of(try word.parse_digits(10)) }

pub fn format_reply(reply: Reply) -> Text {
  match reply {
    :ok => "OK"
    :status(status) => {
      averages =
        "fitness={status.load.fitness.to_fixed(2)} fatigue={status.load.fatigue.to_fixed(2)}"
      "STATUS {status.date} {averages} cap={status.cap} rides={status.ride_count}"
    }
  }
}
