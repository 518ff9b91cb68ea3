// Data that earlier builds really wrote still opens. The oldest comes first.
import codec
import server/scenarios { checkpoint }
import ../main {
  Region, ann_status, intervals_plan, on_thursday_before_start, on_thursday_from, restart, send,
  send_all, set_clock, start_up, stop, team_date, thursday_workout,
}

with scenarios

// ## Before corrections

// That build wrote this snapshot on Thursday, 2027-01-07. Bob was enrolled at 0 and 0, and has
// rides of 100,000 on the 1st and 77 on the 6th. Ann and Cy were enrolled at 42 and 49, and got
// Thursday's workout. Ann rode it for 50, while Cy skipped it and uploaded a ride of 20 on the 5th.
const snapshot_before_corrections: List<Str> = [
  "CgoKCgoKCgoKCgoKCgoKCgoKCgoKCgoKCgoKCgoKCgoKCgoKCgoKCgoKCgoKCjI2MjE2MDMxMTYgIzIgNDQ5Cgo4",
  "Njk4MzQzMDkgMCBTgSu2ZkNib2KIp0XPVwBZb2/ZcHyc7r+B0KICKwj3ZhlTURqghgEZWFEYTRiCGVlRAGAAgn0C",
  "B5jiPTZKEXEcoEDipIiv3rQqtkBgQ2FuboinRc9XAFlvb9lwfJzuv4HQoQIrCPdmGVlRGDIYghlZUQBiwOI8wX5B",
  "gqiPdrGGaWD4iavhaeoR7en8GG4Y8Bi0GVgCBRlYAhlgCQCCfQIHmOKGYRiGYZhFQOIlSZIkSRJMQKECKwj63BlZ",
  "UcF+QYZpYPiJq+Fp6hHt6fwYbhjaGLQZWAIFGVgCQmN5iKdFz1cAWW9v2XB8nO6/gdChAisI92YZV1EUGIIZWVEA",
  "YsDiPMF+QYKoj3axhmlg+Imr4WnqEe3p/BhuGPAYtBlYAgUZWAIZYAkAgn0CB5jicjjenRU6RUDi+jfTI7CMSUCh",
  "AisI+twZWVHBfkGGaWD4iavhaeoR7en8GG4Y2hi0GVgCBRlYAgoKMjE4NDIxMzQ5NiAxIAo=",
]

test "data from before corrections opens with the same loads, and keeps them once it's saved" {
  on_thursday_from(snapshot_before_corrections, signed_in: ["coach"], () => {
    for _ in 0..2 {
      for (name, figures) in [
        ("ann", "fitness=43.19 fatigue=56.14 cap=1.30 rides=1"),
        ("bob", "fitness=2062.22 fatigue=5674.71 cap=1.30 rides=2"),
        ("cy", "fitness=42.45 fatigue=51.10 cap=1.30 rides=1"),
      ] {
        expect send("coach", "STATUS {name}") == "STATUS 2027-01-07 {figures}"
      }

      expect send("coach", "PRESCRIBED ann 2027-01-07") == "PRESCRIBED {thursday_workout}"
      send_all("coach", ["CAP ann 1.3"])
      restart(:stopped, signed_in: ["coach"])
    }
  })
}

test "a spike from before corrections can be voided, and leaves no negative load" {
  on_thursday_from(snapshot_before_corrections, signed_in: ["coach"], () => {
    send_all("coach", ["AMEND bob 1 void"])
    expect send("coach", "STATUS bob").contains(" fitness=1.79 fatigue=9.43 ")
    send_all("coach", ["AMEND bob 2 void"])
    expect send("coach", "STATUS bob")
      == "STATUS 2027-01-07 fitness=0.00 fatigue=0.00 cap=1.30 rides=2"
  })
}

test "a ridden workout from before corrections can be opened again, and a skipped one can't" {
  on_thursday_from(snapshot_before_corrections, signed_in: ["coach", "ann"], () => {
    send_all("coach", ["AMEND ann 1 void", "AMEND cy 1 2027-01-07 20", "AMEND cy 1 void"])
    expect send("ann", "NEXT ann 1") == thursday_workout

    restart(:stopped, signed_in: ["cy"], variables: ["RIDER_TOKENS=cy:the-secret-token-of-cy"])
    expect send("cy", "STATUS cy").contains(" fitness=42.00 fatigue=49.00 ")
    expect send("cy", "NEXT cy 1") == "WAIT tomorrow"
  })
}

test "a ride and an enrollment from before corrections can be put right if the clock is behind" {
  on_thursday_from(snapshot_before_corrections, signed_in: ["coach"], () => {
    set_clock("2027-01-05T06:00:00Z")
    send_all("coach", ["AMEND bob 2 void"])
    expect send("coach", "STATUS bob").starts_with("STATUS 2027-01-07 ")  // He was enrolled then.
    send_all("coach", ["BASELINE bob 2027-01-04 42 49"])
    expect send("coach", "STATUS bob")
      == "STATUS 2027-01-05 fitness=41.00 fatigue=42.00 cap=1.30 rides=2"
  })
}

test "a plan from before corrections has no step either" {
  on_thursday_from(snapshot_before_corrections, signed_in: ["ann"], () => {
    expect send("ann", "PLAN ann thu") == "PLAN {intervals_plan}"
  })
}

// ## Before steps

// The last build without steps wrote this on Thursday, 2027-01-07. Ann was enrolled at 42 and 49,
// and given that day's plan.
const snapshot_before_steps: List<Str> = [
  "CgoKCgoKCgoKCgoKCgoKCgoKCgoKCgoKCgoKCgoKCgoKCgoKCgoKCgoKCgoKCjE1NTE2NTc1NDIgIzIgMjMzCgoy",
  "Mjk0NDk2MzcyIDAgU4ErtmJDYW5ujAAAp0XPVwBZ9GFvb9lwBYd8nDav7r+B0AJgGIIZWVHCj92CfQIHmOIAAAAA",
  "AABFQOIAAAAAAIBIQBlZUQBiwOI8wX5BgqiPdrGGaWD4iavhaeoR7en8GG4Y8Bi0GVgCBRlYAhlgCWAAAIJ9AgeY",
  "4gAAAAAAAEVA4gAAAAAAgEhAYAoKMjE4NDIxMzQ5NiAxIAo=",
]

test "a plan from before steps opens with none, and is sized as it was" {
  on_thursday_from(snapshot_before_steps, signed_in: ["ann"], () => {
    expect send("ann", "PLAN ann thu") == "PLAN {intervals_plan}"
    expect send("ann", "NEXT ann 0") == thursday_workout
  })
}

// ## Before ERR past and the saved time zone

// The last build without `past` wrote these on Thursday, 2027-01-07. Ann was enrolled at 42 and 49,
// given that day's plan, and sent "RIDE ann 1 1970-01-01 200". A clean stop then left the snapshot.
const snapshot_before_past: List<Str> = [
  "CgoKCgoKCgoKCgoKCgoKCgoKCgoKCgoKCgoKCgoKCgoKCgoKCgoKCgoKCgoKCjQwNzQ0ODk4MzIgIzIgMjQ0Cgo0",
  "MjUxOTExODI3IDAgU4ErtmJDYW5ujAAAp0XPVwBZ9GFvb9lwBYd8nDav7r+B0AKhAisI92YAGMgYghlZUcKP3YJ9",
  "AgeY4gAAAAAAAEVA4gAAAAAAgEhAGVlRAGLA4jzBfkGDqI92sUvdhmlg+Imr4WnqEe3p/BhuGPAYtBlYAgUZWAIZ",
  "YAngYAAAgn0CB5jiAAAAAAAARUDiAAAAAACASEBgCgoyMTg0MjEzNDk2IDEgCg==",
]

// In this run she went on to get a conflict for "RIDE ann 1 2027-01-06 200", and then her workout,
// and the server was killed.
const log_before_past: List<Str> = [
  "CjIxODQyMTM0OTYgMSAKCjE1MTcyNzc4MzMgMTUgU4ErtmAKCjUzNjQ1ODk1OCAzNiBUYnVpbGT2IRCnxALu1AoK",
  "MjM4MDI0NzYxMyAzNiBDhL0wVEqLXSBzGVlRQ2FubgDCY84YgoJ9AgeY4gAAAAAAAEVA4gAAAAAAgEhACgozOTgz",
  "MjUwMzE5IDEyNyBDhL0wVEqLXSBzGVlRQ2FubgDCklrA4jzBfkGDqI92sUvdhmlg+Imr4WnqEe3p/BhuGPAYtBlY",
  "AgUZWAIZYAngCgo3MTkxMjg2NjggMjA4IEOEvTBUSotdIHMZWVFDYW5uAcL8AQGCKwj3ZgAYyAoKMTQ0ODczMDg5",
  "NCAyNTQgRoS9MFRKi10gcxlZUUNhbm4BwvwBAYIrCPdmGVhRGMgKCjMyNDQwNTQyMjAgMzAzIEOEvTBUSotdIHMZ",
  "WVFDYW5uAcFe0QEK",
]

test "a ride from 1970 that an earlier build confirmed is kept, and can be repeated" {
  on_thursday_from(snapshot_before_past, signed_in: ["ann"], () => {
    expect send("ann", "RIDES ann 1") == "RIDES 1\n1 1970-01-01 200"
    send_all("ann", ["RIDE ann 1 1970-01-01 200"])
    expect send("ann", "NEXT ann 1") == thursday_workout
  })
}

test "an earlier build's logged uploads run as they did, so its ride and its workout are kept" {
  log = codec.from_base64(log_before_past.join("")) else panic("that's base64")
  files: List<(Str, [u8])> = [("data/state_machine.0", log), ("data/state_machine.1", [])]
  on_thursday_before_start(files, () => {
    since = checkpoint()
    start_up()
    expect since.exit_codes() == [2] and since.was_logged("DATA_NEW_RULES")

    start_up(signed_in: ["ann"], variables: ["DATA_NEW_RULES=1"])
    expect send("ann", "RIDES ann 1") == "RIDES 1\n1 1970-01-01 200"
    expect send("ann", "PRESCRIBED ann 2027-01-07") == "PRESCRIBED {thursday_workout}"
    expect send("ann", "NEXT ann 1") == thursday_workout
  })
}

test "data that has no saved zone opens in UTC, or in the zone that's named" {
  region = each(Region.greenwich, :east)
  on_thursday_from(snapshot_before_past, () => {
    set_clock("2027-01-07T10:30:00Z")
    expect team_date(1) == Region.greenwich.date

    stop(:stopped)
    scenarios.remove_file("data/zone")
    start_up(zone: region.zone_name)
    restart(:stopped)
    expect team_date(2) == region.date
  })
}

// ## Before the code was tidied

// The first build with `past` wrote these on Thursday, 2027-01-07. Ann was enrolled at 42 and 49
// and planned for Thursday and Friday. Then she or the coach sent these lines, and a clean stop
// left the snapshot:
//   NEXT ann 0
//   RIDE ann 1 2027-01-07 50
//   SKIP ann 2027-01-07
//   PLAN ann fri 600 5 240 110 180 600 2400 step 30
//   BASELINE ann 2027-01-06 42 49
//   AMEND ann 1 2027-01-07 40
//   RIDE ann 2 1970-01-01 60, which was hers, and got ERR past
//   RECOUNT ann 1
//   RIDE ann 1 2027-01-07 60, which was hers, and got ERR conflict
const snapshot_before_tidying: List<Str> = [
  "CgoKCgoKCgoKCgoKCgoKCgoKCgoKCgoKCgoKCgoKCgoKCgoKCgoKCgoKCgoKCjIxNzI0NzE0MTUgIzIgMzI5Cgox",
  "ODc4NjMwNDYxIDAgU4ErtmJDYW5ujAAAp0XPVwBZ9GFvb9lwBYd8nDav7r+B0AKhAisI92YZWVEYMhiCGVlRwbp1",
  "g30CKwgHmBgqGVhRGDEAZMDiPMF+QYOoj3axS92GaWD4iavhaeoR7en8GG4Y8Bi0GVgCBRlYAhlgCeDAnxLBfkGD",
  "qI92sUvdhmlg+Imr4WnqEe3p/BhuGPAYtBlYAgUZWAIZYAkYHmIBweXKgisI92YZWVEYKAIBgn0CB5jinud5nuf5",
  "REDit23btm3bR0ChAisI+twZWVHBfkGGaWD4iavhaeoR7en8GG4Y2hi0GVgCBRlYAgoKMjE4NDIxMzQ5NiAxIAo=",
]

// In this run the server was killed instead.
const log_before_tidying: List<Str> = [
  "CjIxODQyMTM0OTYgMSAKCjE1MTcyNzc4MzMgMTUgU4ErtmAKCjE2NTM1NzgzMTkgMzYgVGJ1aWxk7+3o08qWt6wK",
  "CjIyMTc5MzA5NTMgMzYgQ4W9MFRKi10gc/LAGVlRQ2FubgDCY84YgoJ9AgeY4gAAAAAAAEVA4gAAAAAAgEhAAQoK",
  "MTg2NzA1MjI1NSAxMzEgQ4W9MFRKi10gc/LAGVlRQ2FubgDCklrA4jzBfkGDqI92sUvdhmlg+Imr4WnqEe3p/Bhu",
  "GPAYtBlYAgUZWAIZYAngAQoKOTcyNjg5ODI5IDIxNSBDhb0wVEqLXSBz8sAZWVFDYW5uAMKSWsCfEsF+QYOoj3ax",
  "S92GaWD4iavhaeoR7en8GG4Y8Bi0GVgCBRlYAhlgCeABCgozNTc0MTUxNjIgMjk4IEOFvTBUSotdIHPywBlZUUNh",
  "bm4BwV7RAAEKCjI0MzUwNjcyMzEgMzM5IEOFvTBUSotdIHPywBlZUUNhbm4BwvwBAYIrCPdmGVlRGDIBCgoxODMw",
  "NTAwMDk3IDM5MSBDhb0wVEqLXSBz8sAZWVFDYW5uAcGpOhlZUQEKCjI4NjY1NjgzNTQgNDM1IEOFvTBUSotdIHPy",
  "wBlZUUNhbm4AwpJawJ8SwX5Bg6iPdrFL3YZpYPiJq+Fp6hHt6fwYbhjwGLQZWAIFGVgCGWAJGB4BCgoyNjQ2MjI0",
  "NDggNTIwIEOFvTBUSotdIHPywBlZUUNhbm4AwUQ7g30CKwgHmBgqGVhRGDEBCgozNzI1NzI2MjQ2IDU3NCBDhb0w",
  "VEqLXSBz8sAZWVFDYW5uAMImLgHB5cqCKwj3ZhlZURgoAQoKNDczMDI0MjUzIDYyOSBGhb0wVEqLXSBz8sAZWVFD",
  "YW5uAcL8AQKCKwj3ZgAYPAEKCjMzNDAwNTc1MjggNjc4IEOFvTBUSotdIHPywBlZUUNhbm4BwdBUAQEKCjUxMzc2",
  "MzUyNyA3MjAgRoW9MFRKi10gc/LAGVlRQ2FubgHC/AEBgisI92YZWVEYPAEK",
]

fn expect_records_from_before_tidying() {
  expect send("ann", "PLAN ann fri") == "PLAN {intervals_plan} step 30"
  expect send("ann", "RIDES ann 1") == "RIDES 1\n1 2027-01-07 40 was 2027-01-07 50"
  expect send("ann", "STATUS ann") == ann_status("2027-01-07", "fitness=41.95 fatigue=47.71", 1)
  expect send("ann", "NEXT ann 1") == "WAIT ride 2"

  // The skip is kept too, so voiding the ride doesn't open the workout again.
  send_all("coach", ["AMEND ann 1 void", "RECOUNT ann 1"])
  expect send("ann-phone", "NEXT ann 1") == "WAIT tomorrow"
}

test "a snapshot keeps its step, its corrections, its skip and its count" {
  on_thursday_from(snapshot_before_tidying, signed_in: ["coach", "ann", "ann-phone"], () => {
    expect_records_from_before_tidying()
  })
}

test "a log's refused uploads are refused and counted as they were" {
  log = codec.from_base64(log_before_tidying.join("")) else panic("that's base64")
  files: List<(Str, [u8])> = [
    ("data/state_machine.0", log),
    ("data/state_machine.1", []),
    ("data/zone", "UTC"),
  ]
  on_thursday_before_start(files, () => {
    start_up(signed_in: ["coach", "ann", "ann-phone"], variables: ["DATA_NEW_RULES=1"])
    expect_records_from_before_tidying()
  })
}
