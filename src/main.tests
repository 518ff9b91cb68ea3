// What the scenes in src/scenes/ share. A scene is a test that runs the real main on a simulated
// network, disk and clock.
import codec
import tasks
import time
import server/scenarios {
  checkpoint, close, day, kill, move_clock, power_loss, send_sigterm, set_disk_fault, start,
  start_build, wait, write_bytes,
}

with scenarios

const settings: List<Str> = [
  "--listen",
  "127.0.0.1:8090",
  "COACH_TOKENS=coach:the-secret-token-of-coach",
  "RIDER_TOKENS=ann:the-secret-token-of-ann,bob:the-secret-token-of-bob",
]

// ## The usual plan, and the workouts that come of it

pub const intervals_plan = "600 5 240 110 180 600 2400"

// On the day that she's enrolled, Ann has room for 50 of the planned 54 points.
pub const monday_workout = "WORKOUT 2027-01-04 600 5 218 110 180 600 50"
pub const thursday_workout = "WORKOUT 2027-01-07 600 5 218 110 180 600 50"

// A day later, she has room for them all.
pub const tuesday_workout = "WORKOUT 2027-01-05 600 5 240 110 180 600 54"
pub const friday_workout = "WORKOUT 2027-01-08 600 5 240 110 180 600 54"

// Thursday's, if she has uploaded a ride of 10 points from Wednesday.
pub const lighter_workout = "WORKOUT 2027-01-07 600 5 164 110 180 600 41"

// ## Beginning a scene

// What the server holds when a scene begins. Each rider is enrolled at 42 and 49 with a cap of 1.3,
// and one who is planned has `intervals_plan` for that day and the next. "Both" are Ann and Bob.
pub type Records = empty | ann_enrolled | ann_planned | both_planned

// It's 06:00 UTC on 2027-01-04.
pub fn on_monday(records: Records, signed_in: [Str] = [], scene: fn()) {
  scenarios.run(main, settings: settings, () => {
    set_clock("2027-01-04T06:00:00Z")
    set_up(records, ["mon", "tue"], signed_in)
    scene()
  })
}

// It's 06:00 UTC on 2027-01-05. Ann got Monday's workout, and has neither uploaded nor skipped it.
pub fn on_tuesday_with_monday_open(signed_in: [Str], scene: fn()) {
  on_monday(:ann_planned, signed_in: ["ann-monday"], () => {
    expect send("ann-monday", "NEXT ann 0") == monday_workout
    close("ann-monday")
    move_clock(day)
    for connection in signed_in { sign_in(connection) }
    scene()
  })
}

// It's 06:00 UTC on 2027-01-07.
pub fn on_thursday(records: Records, signed_in: [Str] = [], scene: fn()) {
  scenarios.run(main, settings: settings, () => {
    set_clock("2027-01-07T06:00:00Z")
    set_up(records, ["thu", "fri"], signed_in)
    scene()
  })
}

// It's the same Thursday morning, but the server isn't running, and the disk has only these files.
pub fn on_thursday_before_start(files: [(Str, [u8])] = [], scene: fn()) {
  scenarios.run(main, autostart: false, settings, files, () => {
    set_clock("2027-01-07T06:00:00Z")
    scene()
  })
}

// It's the same Thursday morning, and the server has started from an earlier build's snapshot.
pub fn on_thursday_from(base64_lines: [Str], signed_in: [Str] = [], scene: fn()) {
  snapshot = codec.from_base64(base64_lines.join("")) else panic("that's base64")
  emptied = "\n{"-".repeat(62)}\n"
  files: List<(Str, [u8])> = [
    ("data/state_machine.0", emptied.bytes),
    ("data/state_machine.1", snapshot),
  ]
  on_thursday_before_start(files, () => {
    start_up(signed_in)
    scene()
  })
}

fn set_up(records: Records, planned_days: [Str], signed_in: [Str]) {
  names: List<Str> = match records {
    :empty => []
    :ann_enrolled | :ann_planned => ["ann"]
    :both_planned => ["ann", "bob"]
  }

  for name in names {
    sign_in("coach-setup")
    send_all("coach-setup", ["ENROLL {name} 1.3 42 49"])
    if records is :ann_planned | :both_planned {
      for weekday in planned_days {
        send_all("coach-setup", ["PLAN {name} {weekday} {intervals_plan}"])
      }
    }

    close("coach-setup")
  }

  for connection in signed_in { sign_in(connection) }
}

pub fn set_clock(timestamp: Str) {
  move_clock((time.parse(timestamp) else panic("that's a timestamp")) - Clock.now())
}

// ## Talking to the server

// Opens a connection, as the person whose name it begins with: "ann-2" is one of Ann's.
pub fn sign_in(connection: Str) {
  (name, _) = connection.cut('-')
  role = if name == "coach" { "coach" } else { "rider" }
  expect send(connection, "LOGIN {role} the-secret-token-of-{name}") == "OK"
}

// Sends a request on the named connection, which stays open. Returns the reply, which is empty if
// there wasn't one.
pub fn send(connection: Str, request: Str) -> Text {
  write_bytes(connection, "{request}\n", 10s).bytes().utf8_lossy().trim_end()
}

// Sends each request in turn, and expects OK.
pub fn send_all(connection: Str, requests: [Str]) {
  for request in requests { expect send(connection, request) == "OK" }
}

// Returns what has arrived on a connection, or arrives within half a second.
pub fn receive(connection: Str) -> Text {
  write_bytes(connection, "", 500ms).bytes().utf8_lossy().trim_end()
}

pub fn ann_status(date: Str, load: Str, ride_count: Int) -> Text {
  "STATUS {date} {load} cap=1.30 rides={ride_count}"
}

// All that a coach can read about a rider on the first Monday.
pub fn records_of(name: Str) -> List<Text> {
  ["STATUS {name}", "PLAN {name} mon", "RIDES {name} 1", "PRESCRIBED {name} 2027-01-04"].map(
    request => send("coach", request)
  )
}

// ## Stopping and starting it

// A clean stop leaves a snapshot, and the others leave logged commands to run again.
pub type Ending = stopped | killed | power_lost

pub fn stop(ending: Ending) {
  match ending {
    :stopped => send_sigterm()
    :killed => kill()
    :power_lost => power_loss()
  }
}

// Starts a server that isn't running, and signs in these connections afresh. `zone` is for this
// start only, but `variables` apply to later ones too.
pub fn start_up(signed_in: [Str] = [], zone: Str? = none, variables: [Text] = []) {
  for connection in signed_in {
    // The last run may have had a connection of this name. Once it's found dead, it can be closed.
    _ = write_bytes(connection, "", 1ms)
    close(connection)
  }

  var arguments: List<Text> = ["--listen", "127.0.0.1:8090"]
  if zone is some(name) { arguments += ["--zone", name] }
  start(arguments + variables)
  for connection in signed_in { sign_in(connection) }
}

pub fn restart(ending: Ending, signed_in: [Str] = [], zone: Str? = none, variables: [Text] = []) {
  stop(ending)
  start_up(signed_in, zone, variables)
}

// ## Finding its time zone

// At 10:30 UTC on the 7th, each of these has a date of its own.
pub table Region | zone_name: Str       | date: Str {
  west           | "Pacific/Pago_Pago"  | "2027-01-06"
  greenwich      | "UTC"                | "2027-01-07"
  east           | "Pacific/Kiritimati" | "2027-01-08"
}

// Finds the server's date by enrolling a rider, so each call needs a number of its own.
pub fn team_date(number: Int) -> Text {
  coach = "coach-{number}"
  sign_in(coach)
  send_all(coach, ["ENROLL rider-{number} 1.3 42 49"])
  send(coach, "STATUS rider-{number}").words().get(1) else panic("a status has a date")
}

// ## Scenes

test "the server won't start with a time zone that it doesn't know" {
  on_thursday_before_start(() => {
    since = checkpoint()
    start_up(zone: "Europe/Atlantis")
    expect since.exit_codes() == [2]
  })
}

test "the day is the one in the team's time zone" {
  on_monday(:ann_planned, () => {
    restart(:stopped, zone: "Pacific/Auckland")
    set_clock("2027-01-04T11:30:00Z")
    sign_in("ann")
    expect send("ann", "NEXT ann 0") == "WORKOUT 2027-01-05 600 5 240 110 180 600 54"
  })
}

test "a ride's date is in the future until the team's midnight, in summer time too" {
  on_monday(:ann_enrolled, () => {
    restart(:stopped, zone: "Europe/Paris")
    set_clock("2027-07-01T21:59:30Z")
    sign_in("ann")
    expect send("ann", "RIDE ann 1 2027-07-02 50") == "ERR future"
    wait(30s)
    send_all("ann", ["RIDE ann 1 2027-07-02 50"])
  })
}

// ## Data from before rides could be corrected

// That build wrote this snapshot on Thursday, 2027-01-07. Bob was enrolled at 0 and 0, and has
// rides of 100,000 on the 1st and 77 on the 6th. Ann and Cy were enrolled at 42 and 49, and got
// Thursday's workout. Ann rode it for 50, while Cy skipped it and uploaded a ride of 20 on the 5th.
const snapshot_before_corrections: List<Str> = [
  "CgoKCgoKCgoKCgoKCgoKCgoKCgoKCgoKCgoKCgoKCgoKCgoKCgoKCgoKCgoKCjI2MjE2MDMxMTYgIzIgNDQ5Cgo4",
  "Njk4MzQzMDkgMCBTgSu2ZkNib2KIp0XPVwBZb2/ZcHyc7r+B0KICKwj3ZhlTURqghgEZWFEYTRiCGVlRAGAAgn0C",
  "B5jiPTZKEXEcoEDipIiv3rQqtkBgQ2FuboinRc9XAFlvb9lwfJzuv4HQoQIrCPdmGVlRGDIYghlZUQBiwOI8wX5B",
  "gqiPdrGGaWD4iavhaeoR7en8GG4Y8Bi0GVgCBRlYAhlgCQCCfQIHmOKGYRiGYZhFQOIlSZIkSRJMQKECKwj63BlZ",
  "UcF+QYZpYPiJq+Fp6hHt6fwYbhjaGLQZWAIFGVgCQmN5iKdFz1cAWW9v2XB8nO6/gdChAisI92YZV1EUGIIZWVEA",
  "YsDiPMF+QYKoj3axhmlg+Imr4WnqEe3p/BhuGPAYtBlYAgUZWAIZYAkAgn0CB5jicjjenRU6RUDi+jfTI7CMSUCh",
  "AisI+twZWVHBfkGGaWD4iavhaeoR7en8GG4Y2hi0GVgCBRlYAgoKMjE4NDIxMzQ5NiAxIAo=",
]

test "old data opens with the same loads, and keeps them once it's saved again" {
  on_thursday_from(snapshot_before_corrections, signed_in: ["coach", "ann"], () => {
    for _ in 0..2 {
      for (name, figures) in [
        ("ann", "fitness=43.19 fatigue=56.14 cap=1.30 rides=1"),
        ("bob", "fitness=2062.22 fatigue=5674.71 cap=1.30 rides=2"),
        ("cy", "fitness=42.45 fatigue=51.10 cap=1.30 rides=1"),
      ] {
        expect send("coach", "STATUS {name}") == "STATUS 2027-01-07 {figures}"
      }

      expect send("coach", "PRESCRIBED ann 2027-01-07") == "PRESCRIBED {thursday_workout}"
      send_all("coach", ["CAP ann 1.3"])
      restart(:stopped, signed_in: ["coach"])
    }
  })
}

test "a spike in old data can be voided, and leaves no negative load" {
  on_thursday_from(snapshot_before_corrections, signed_in: ["coach"], () => {
    send_all("coach", ["AMEND bob 1 void"])
    expect send("coach", "STATUS bob").contains(" fitness=1.79 fatigue=9.43 ")
    send_all("coach", ["AMEND bob 2 void"])
    expect send("coach", "STATUS bob")
      == "STATUS 2027-01-07 fitness=0.00 fatigue=0.00 cap=1.30 rides=2"
  })
}

test "in old data, a workout that was ridden can be opened again, and one that was skipped can't" {
  on_thursday_from(snapshot_before_corrections, signed_in: ["coach", "ann"], () => {
    send_all("coach", ["AMEND ann 1 void", "AMEND cy 1 2027-01-07 20", "AMEND cy 1 void"])
    expect send("ann", "NEXT ann 1") == thursday_workout

    restart(:stopped, signed_in: ["cy"], variables: ["RIDER_TOKENS=cy:the-secret-token-of-cy"])
    expect send("cy", "STATUS cy").contains(" fitness=42.00 fatigue=49.00 ")
    expect send("cy", "NEXT cy 1") == "WAIT tomorrow"
  })
}

test "in old data, a ride and an enrollment that are ahead of the clock can be put right" {
  on_thursday_from(snapshot_before_corrections, signed_in: ["coach"], () => {
    set_clock("2027-01-05T06:00:00Z")
    send_all("coach", ["AMEND bob 2 void"])
    expect send("coach", "STATUS bob").starts_with("STATUS 2027-01-07 ")  // He was enrolled then.
    send_all("coach", ["BASELINE bob 2027-01-04 42 49"])
    expect send("coach", "STATUS bob")
      == "STATUS 2027-01-05 fitness=41.00 fatigue=42.00 cap=1.30 rides=2"
  })
}

// ## Steps

// The last build without steps wrote this on Thursday, 2027-01-07. Ann was enrolled at 42 and 49,
// and given that day's plan.
const snapshot_before_steps: List<Str> = [
  "CgoKCgoKCgoKCgoKCgoKCgoKCgoKCgoKCgoKCgoKCgoKCgoKCgoKCgoKCgoKCjE1NTE2NTc1NDIgIzIgMjMzCgoy",
  "Mjk0NDk2MzcyIDAgU4ErtmJDYW5ujAAAp0XPVwBZ9GFvb9lwBYd8nDav7r+B0AJgGIIZWVHCj92CfQIHmOIAAAAA",
  "AABFQOIAAAAAAIBIQBlZUQBiwOI8wX5BgqiPdrGGaWD4iavhaeoR7en8GG4Y8Bi0GVgCBRlYAhlgCWAAAIJ9AgeY",
  "4gAAAAAAAEVA4gAAAAAAgEhAYAoKMjE4NDIxMzQ5NiAxIAo=",
]

test "a plan from before steps opens with none, and is sized as it was" {
  on_thursday_from(snapshot_before_steps, signed_in: ["ann"], () => {
    expect send("ann", "PLAN ann thu") == "PLAN {intervals_plan}"
    expect send("ann", "NEXT ann 0") == thursday_workout
  })
}

test "a plan from before corrections has no step either" {
  on_thursday_from(snapshot_before_corrections, signed_in: ["ann"], () => {
    expect send("ann", "PLAN ann thu") == "PLAN {intervals_plan}"
  })
}

// ## Rides that are dated too early

// The last build without `past` wrote these on Thursday, 2027-01-07. Ann was enrolled at 42 and 49,
// given that day's plan, and sent "RIDE ann 1 1970-01-01 200". A clean stop then left the snapshot.
const snapshot_before_past: List<Str> = [
  "CgoKCgoKCgoKCgoKCgoKCgoKCgoKCgoKCgoKCgoKCgoKCgoKCgoKCgoKCgoKCjQwNzQ0ODk4MzIgIzIgMjQ0Cgo0",
  "MjUxOTExODI3IDAgU4ErtmJDYW5ujAAAp0XPVwBZ9GFvb9lwBYd8nDav7r+B0AKhAisI92YAGMgYghlZUcKP3YJ9",
  "AgeY4gAAAAAAAEVA4gAAAAAAgEhAGVlRAGLA4jzBfkGDqI92sUvdhmlg+Imr4WnqEe3p/BhuGPAYtBlYAgUZWAIZ",
  "YAngYAAAgn0CB5jiAAAAAAAARUDiAAAAAACASEBgCgoyMTg0MjEzNDk2IDEgCg==",
]

// In this run she went on to get a conflict for "RIDE ann 1 2027-01-06 200", and then her workout,
// and the server was killed.
const log_before_past: List<Str> = [
  "CjIxODQyMTM0OTYgMSAKCjE1MTcyNzc4MzMgMTUgU4ErtmAKCjUzNjQ1ODk1OCAzNiBUYnVpbGT2IRCnxALu1AoK",
  "MjM4MDI0NzYxMyAzNiBDhL0wVEqLXSBzGVlRQ2FubgDCY84YgoJ9AgeY4gAAAAAAAEVA4gAAAAAAgEhACgozOTgz",
  "MjUwMzE5IDEyNyBDhL0wVEqLXSBzGVlRQ2FubgDCklrA4jzBfkGDqI92sUvdhmlg+Imr4WnqEe3p/BhuGPAYtBlY",
  "AgUZWAIZYAngCgo3MTkxMjg2NjggMjA4IEOEvTBUSotdIHMZWVFDYW5uAcL8AQGCKwj3ZgAYyAoKMTQ0ODczMDg5",
  "NCAyNTQgRoS9MFRKi10gcxlZUUNhbm4BwvwBAYIrCPdmGVhRGMgKCjMyNDQwNTQyMjAgMzAzIEOEvTBUSotdIHMZ",
  "WVFDYW5uAcFe0QEK",
]

test "a ride from 1970 that an earlier build confirmed is kept, and can be repeated" {
  on_thursday_from(snapshot_before_past, signed_in: ["ann"], () => {
    expect send("ann", "RIDES ann 1") == "RIDES 1\n1 1970-01-01 200"
    send_all("ann", ["RIDE ann 1 1970-01-01 200"])
    expect send("ann", "NEXT ann 1") == thursday_workout
  })
}

test "an earlier build's logged uploads run as they did, so its ride and its workout are kept" {
  log = codec.from_base64(log_before_past.join("")) else panic("that's base64")
  files: List<(Str, [u8])> = [("data/state_machine.0", log), ("data/state_machine.1", [])]
  on_thursday_before_start(files, () => {
    since = checkpoint()
    start_up()
    expect since.exit_codes() == [2] and since.was_logged("DATA_NEW_RULES")

    start_up(signed_in: ["ann"], variables: ["DATA_NEW_RULES=1"])
    expect send("ann", "RIDES ann 1") == "RIDES 1\n1 1970-01-01 200"
    expect send("ann", "PRESCRIBED ann 2027-01-07") == "PRESCRIBED {thursday_workout}"
    expect send("ann", "NEXT ann 1") == thursday_workout
  })
}

// ## The team's time zone

// Returns the point just before the start, from which its exit code and its log can be read.
fn watch_start(zone: Str?) -> scenarios.Checkpoint {
  since = checkpoint()
  start_up(zone: zone)
  since
}

test "a start without --zone keeps the team's calendar, and one with another says so" {
  on_thursday_before_start(() => {
    set_clock("2027-01-07T15:30:00Z")
    start_up(signed_in: ["coach", "ann"], zone: "Pacific/Auckland")
    send_all("coach", ["ENROLL ann 1.3 42 49", "PLAN ann fri {intervals_plan}"])
    workout = "WORKOUT 2027-01-08 600 5 218 110 180 600 50"
    expect send("ann", "NEXT ann 0") == workout

    stop(:killed)
    expect watch_start("Mars/Olympus").exit_codes() == [2]
    start_up(signed_in: ["ann"])
    expect send("ann", "NEXT ann 0") == workout
    send_all("ann", ["RIDE ann 1 2027-01-08 50"])

    stop(:stopped)
    logged = watch_start("UTC").log_lines()
    expect logged.any(line => line.contains("Pacific/Auckland") and line.contains("UTC"))
    restart(:stopped, signed_in: ["ann"])
    expect send("ann", "RIDE ann 2 2027-01-08 5") == "ERR future"
  })
}

type ZoneOption = left_out | named(Region) | unknown
type Runs = List<(ZoneOption, Ending)> where it.size <= 6

test "the team's time zone changes just when a start names another, which is reported" (
  runs: Runs,
) {
  on_thursday_before_start(() => {
    set_clock("2027-01-07T10:30:00Z")
    var current: Region? = none
    for index, (option, ending) in runs + [(ZoneOption.left_out, Ending.stopped)] {
      if option is :unknown {
        expect watch_start("Mars/Olympus").exit_codes() == [2]
        continue
      }

      named: Region? = if option is :named(region) { region } else { none }
      expected = named else current else Region.greenwich
      logged = watch_start(named?.zone_name).log_lines()
      expect team_date(index) == expected.date

      reports = logged.filter(line => line.contains(expected.zone_name))
      if current is some(previous) and previous != expected {
        expect reports.size == 1 and reports[0].contains(previous.zone_name)
      } else {
        expect reports.is_empty()
      }

      current = expected
      stop(ending)
    }
  })
}

test "whatever fails as the zone is changed, one that was served is kept" {
  on_thursday(:empty, () => {
    set_clock("2027-01-07T10:30:00Z")
    restart(:stopped, zone: Region.west.zone_name)
    stop(:stopped)
    simulate(() => start_up(zone: Region.east.zone_name))
    sign_in("coach")

    restart(:power_lost)
    expect team_date(1) == Region.east.date
  })
}

test "on a full disk, the server starts in its saved zone, but not in one that it can't save" {
  on_monday(:ann_enrolled, () => {
    set_clock("2027-01-07T10:30:00Z")
    restart(:stopped, zone: Region.east.zone_name)
    stop(:stopped)
    set_disk_fault(:full)
    refused = watch_start(Region.west.zone_name)
    expect refused.exit_codes() == [1] and not refused.output().contains("listening")

    start_up(signed_in: ["ann"], zone: each(none, some(Region.east.zone_name)))
    expect send("ann", "STATUS ann").starts_with("STATUS {Region.east.date} ")
  })
}

test "a saved zone that's damaged stops a start, until one is named" {
  on_thursday(:empty, () => {
    set_clock("2027-01-07T10:30:00Z")
    stop(:stopped)
    damaged: List<u8> = each([], concat(["Pacific/Ki"]), [0xff])
    scenarios.write_file("data/zone", damaged)
    expect watch_start(none).exit_codes() == [4]

    start_up(zone: Region.east.zone_name)
    expect team_date(1) == Region.east.date
  })
}

test "data that has no saved zone opens in UTC, or in the zone that's named" {
  region = each(Region.greenwich, :east)
  on_thursday_from(snapshot_before_past, () => {
    set_clock("2027-01-07T10:30:00Z")
    expect team_date(1) == Region.greenwich.date

    stop(:stopped)
    scenarios.remove_file("data/zone")
    start_up(zone: region.zone_name)
    restart(:stopped)
    expect team_date(2) == region.date
  })
}
