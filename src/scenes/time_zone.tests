// The team's time zone: which day it makes today, and how it's saved.
import server/scenarios { checkpoint, set_disk_fault, wait }
import ../main {
  Ending, Region, ann_status, intervals_plan, on_monday, on_thursday, on_thursday_before_start,
  restart, send, send_all, set_clock, sign_in, start_up, stop, team_date,
}

with scenarios

// ## Which day it is

test "the day is the one in the team's time zone" {
  on_monday(:ann_planned, () => {
    restart(:stopped, zone: "Pacific/Auckland")
    set_clock("2027-01-04T11:30:00Z")
    sign_in("ann")
    expect send("ann", "NEXT ann 0") == "WORKOUT 2027-01-05 600 5 240 110 180 600 54"
  })
}

test "a ride's date is in the future until the team's midnight, in summer time too" {
  on_monday(:ann_enrolled, () => {
    restart(:stopped, zone: "Europe/Paris")
    set_clock("2027-07-01T21:59:30Z")
    sign_in("ann")
    expect send("ann", "RIDE ann 1 2027-07-02 50") == "ERR future"
    wait(30s)
    send_all("ann", ["RIDE ann 1 2027-07-02 50"])
  })
}

// ## Saving the zone

// Returns the point just before the start, from which its exit code and its log can be read.
fn watch_start(zone: Str?) -> scenarios.Checkpoint {
  since = checkpoint()
  start_up(zone: zone)
  since
}

test "the server won't start with a time zone that it doesn't know" {
  on_thursday_before_start(() => {
    since = checkpoint()
    start_up(zone: "Europe/Atlantis")
    expect since.exit_codes() == [2]
  })
}

test "a start without --zone keeps the team's calendar, and one with another says so" {
  on_thursday_before_start(() => {
    set_clock("2027-01-07T15:30:00Z")
    start_up(signed_in: ["coach", "ann"], zone: "Pacific/Auckland")
    send_all("coach", ["ENROLL ann 1.3 42 49", "PLAN ann fri {intervals_plan}"])
    workout = "WORKOUT 2027-01-08 600 5 218 110 180 600 50"
    expect send("ann", "NEXT ann 0") == workout

    stop(:killed)
    expect watch_start("Mars/Olympus").exit_codes() == [2]
    start_up(signed_in: ["ann"])
    expect send("ann", "NEXT ann 0") == workout
    send_all("ann", ["RIDE ann 1 2027-01-08 50"])

    stop(:stopped)
    logged = watch_start("UTC").log_lines()
    expect logged.any(line => line.contains("Pacific/Auckland") and line.contains("UTC"))
    restart(:stopped, signed_in: ["ann"])
    expect send("ann", "RIDE ann 2 2027-01-08 5") == "ERR future"
  })
}

type ZoneOption = left_out | named(Region) | unknown
type Runs = List<(ZoneOption, Ending)> where it.size <= 6

test "the team's time zone changes just when a start names another, which is reported" (
  runs: Runs,
) {
  on_thursday_before_start(() => {
    set_clock("2027-01-07T10:30:00Z")
    var current: Region? = none
    for index, (option, ending) in runs + [(ZoneOption.left_out, Ending.stopped)] {
      if option is :unknown {
        expect watch_start("Mars/Olympus").exit_codes() == [2]
        continue
      }

      named: Region? = if option is :named(region) { region } else { none }
      expected = named else current else Region.greenwich
      logged = watch_start(named?.zone_name).log_lines()
      expect team_date(index) == expected.date

      reports = logged.filter(line => line.contains(expected.zone_name))
      if current is some(previous) and previous != expected {
        expect reports.size == 1 and reports[0].contains(previous.zone_name)
      } else {
        expect reports.is_empty()
      }

      current = expected
      stop(ending)
    }
  })
}

test "whatever fails as the zone is changed, one that was served is kept" {
  on_thursday(:empty, () => {
    set_clock("2027-01-07T10:30:00Z")
    restart(:stopped, zone: Region.west.zone_name)
    stop(:stopped)
    simulate(() => start_up(zone: Region.east.zone_name))
    sign_in("coach")

    restart(:power_lost)
    expect team_date(1) == Region.east.date
  })
}

test "on a full disk, the server starts in its saved zone, but not in one that it can't save" {
  on_monday(:ann_enrolled, () => {
    set_clock("2027-01-07T10:30:00Z")
    restart(:stopped, zone: Region.east.zone_name)
    stop(:stopped)
    set_disk_fault(:full)
    refused = watch_start(Region.west.zone_name)
    expect refused.exit_codes() == [1] and not refused.output().contains("listening")

    start_up(signed_in: ["ann"], zone: each(none, some(Region.east.zone_name)))
    expect send("ann", "STATUS ann").starts_with("STATUS {Region.east.date} ")
  })
}

test "a saved zone that's damaged stops a start, until one is named" {
  on_thursday(:empty, () => {
    set_clock("2027-01-07T10:30:00Z")
    stop(:stopped)
    damaged: List<u8> = each([], concat(["Pacific/Ki"]), [0xff])
    scenarios.write_file("data/zone", damaged)
    expect watch_start(none).exit_codes() == [4]

    start_up(zone: Region.east.zone_name)
    expect team_date(1) == Region.east.date
  })
}

test "a saved zone that was rewritten by hand may end with a newline" {
  on_thursday(:ann_planned, () => {
    set_clock("2027-01-07T15:30:00Z")
    stop(:stopped)
    scenarios.write_file("data/zone", "Pacific/Kiritimati\n")
    start_up(signed_in: ["ann"])
    expect send("ann", "STATUS ann") == ann_status("2027-01-08", "fitness=41.00 fatigue=42.00", 0)
  })
}
