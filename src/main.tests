// What the scenes in src/scenes/ share. A scene is a test that runs the real main on a simulated
// network, disk and clock.
import codec
import time
import server/scenarios {
  close, day, kill, move_clock, power_loss, send_sigterm, start, write_bytes,
}

with scenarios

const settings: List<Str> = [
  "--listen",
  "127.0.0.1:8090",
  "COACH_TOKENS=coach:the-secret-token-of-coach",
  "RIDER_TOKENS=ann:the-secret-token-of-ann,bob:the-secret-token-of-bob",
]

// ## The usual plan, and the workouts that come of it

pub const intervals_plan = "600 5 240 110 180 600 2400"

// On the day that she's enrolled, Ann has room for 50 of the planned 54 points.
pub const monday_workout = "WORKOUT 2027-01-04 600 5 218 110 180 600 50"
pub const thursday_workout = "WORKOUT 2027-01-07 600 5 218 110 180 600 50"

// A day later, she has room for them all.
pub const tuesday_workout = "WORKOUT 2027-01-05 600 5 240 110 180 600 54"
pub const friday_workout = "WORKOUT 2027-01-08 600 5 240 110 180 600 54"

// Thursday's, if she has uploaded a ride of 10 points from Wednesday.
pub const lighter_workout = "WORKOUT 2027-01-07 600 5 164 110 180 600 41"

// ## Beginning a scene

// What the server holds when a scene begins. Each rider is enrolled at 42 and 49 with a cap of 1.3,
// and one who is planned has `intervals_plan` for that day and the next. "Both" are Ann and Bob.
pub type Records = empty | ann_enrolled | ann_planned | both_planned

// It's 06:00 UTC on 2027-01-04.
pub fn on_monday(records: Records, signed_in: [Str] = [], scene: fn()) {
  scenarios.run(main, settings: settings, () => {
    set_clock("2027-01-04T06:00:00Z")
    set_up(records, ["mon", "tue"], signed_in)
    scene()
  })
}

// It's 06:00 UTC on 2027-01-05. Ann got Monday's workout, and has neither uploaded nor skipped it.
pub fn on_tuesday_with_monday_open(signed_in: [Str], scene: fn()) {
  on_monday(:ann_planned, signed_in: ["ann-monday"], () => {
    expect send("ann-monday", "NEXT ann 0") == monday_workout
    close("ann-monday")
    move_clock(day)
    for connection in signed_in { sign_in(connection) }
    scene()
  })
}

// It's 06:00 UTC on 2027-01-07.
pub fn on_thursday(records: Records, signed_in: [Str] = [], scene: fn()) {
  scenarios.run(main, settings: settings, () => {
    set_clock("2027-01-07T06:00:00Z")
    set_up(records, ["thu", "fri"], signed_in)
    scene()
  })
}

// It's the same Thursday morning, but the server isn't running, and the disk has only these files.
pub fn on_thursday_before_start(files: [(Str, [u8])] = [], scene: fn()) {
  scenarios.run(main, autostart: false, settings, files, () => {
    set_clock("2027-01-07T06:00:00Z")
    scene()
  })
}

// It's the same Thursday morning, and the server has started from an earlier build's snapshot.
pub fn on_thursday_from(base64_lines: [Str], signed_in: [Str] = [], scene: fn()) {
  snapshot = codec.from_base64(base64_lines.join("")) else panic("that's base64")
  emptied = "\n{"-".repeat(62)}\n"
  files: List<(Str, [u8])> = [
    ("data/state_machine.0", emptied.bytes),
    ("data/state_machine.1", snapshot),
  ]
  on_thursday_before_start(files, () => {
    start_up(signed_in)
    scene()
  })
}

fn set_up(records: Records, planned_days: [Str], signed_in: [Str]) {
  names: List<Str> = match records {
    :empty => []
    :ann_enrolled | :ann_planned => ["ann"]
    :both_planned => ["ann", "bob"]
  }

  for name in names {
    sign_in("coach-setup")
    send_all("coach-setup", ["ENROLL {name} 1.3 42 49"])
    if records is :ann_planned | :both_planned {
      for weekday in planned_days {
        send_all("coach-setup", ["PLAN {name} {weekday} {intervals_plan}"])
      }
    }

    close("coach-setup")
  }

  for connection in signed_in { sign_in(connection) }
}

pub fn set_clock(timestamp: Str) {
  move_clock((time.parse(timestamp) else panic("that's a timestamp")) - Clock.now())
}

// ## Talking to the server

// Opens a connection, as the person whose name it begins with: "ann-2" is one of Ann's.
pub fn sign_in(connection: Str) {
  (name, _) = connection.cut('-')
  role = if name == "coach" { "coach" } else { "rider" }
  expect send(connection, "LOGIN {role} the-secret-token-of-{name}") == "OK"
}

// Sends a request on the named connection, which stays open. Returns the reply, which is empty if
// there wasn't one.
pub fn send(connection: Str, request: Str) -> Text {
  write_bytes(connection, "{request}\n", 10s).bytes().utf8_lossy().trim_end()
}

// Sends each request in turn, and expects OK.
pub fn send_all(connection: Str, requests: [Str]) {
  for request in requests { expect send(connection, request) == "OK" }
}

// Returns what has arrived on a connection, or arrives within half a second.
pub fn receive(connection: Str) -> Text {
  write_bytes(connection, "", 500ms).bytes().utf8_lossy().trim_end()
}

pub fn ann_status(date: Str, load: Str, ride_count: Int) -> Text {
  "STATUS {date} {load} cap=1.30 rides={ride_count}"
}

// All that a coach can read about a rider on the first Monday.
pub fn records_of(name: Str) -> List<Text> {
  ["STATUS {name}", "PLAN {name} mon", "RIDES {name} 1", "PRESCRIBED {name} 2027-01-04"].map(
    request => send("coach", request)
  )
}

// ## Stopping and starting it

// A clean stop leaves a snapshot, and the others leave logged commands to run again.
pub type Ending = stopped | killed | power_lost

pub fn stop(ending: Ending) {
  match ending {
    :stopped => send_sigterm()
    :killed => kill()
    :power_lost => power_loss()
  }
}

// Starts a server that isn't running, and signs in these connections afresh. `zone` is for this
// start only, but `variables` apply to later ones too.
pub fn start_up(signed_in: [Str] = [], zone: Str? = none, variables: [Text] = []) {
  for connection in signed_in {
    // The last run may have had a connection of this name. Once it's found dead, it can be closed.
    _ = write_bytes(connection, "", 1ms)
    close(connection)
  }

  var arguments: List<Text> = ["--listen", "127.0.0.1:8090"]
  if zone is some(name) { arguments += ["--zone", name] }
  start(arguments + variables)
  for connection in signed_in { sign_in(connection) }
}

pub fn restart(ending: Ending, signed_in: [Str] = [], zone: Str? = none, variables: [Text] = []) {
  stop(ending)
  start_up(signed_in, zone, variables)
}

// ## Finding its time zone

// At 10:30 UTC on the 7th, each of these has a date of its own.
pub table Region | zone_name: Str       | date: Str {
  west           | "Pacific/Pago_Pago"  | "2027-01-06"
  greenwich      | "UTC"                | "2027-01-07"
  east           | "Pacific/Kiritimati" | "2027-01-08"
}

// Finds the server's date by enrolling a rider, so each call needs a number of its own.
pub fn team_date(number: Int) -> Text {
  coach = "coach-{number}"
  sign_in(coach)
  send_all(coach, ["ENROLL rider-{number} 1.3 42 49"])
  send(coach, "STATUS rider-{number}").words().get(1) else panic("a status has a date")
}
