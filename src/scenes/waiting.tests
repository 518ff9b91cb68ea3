// What a device waits for, and what wakes it. refused_uploads.tests has the other ways to count a
// ride.
import tasks
import server/scenarios { checkpoint, close, day, move_clock, wait, write_bytes }
import ../main {
  ann_status, lighter_workout, monday_workout, on_monday, on_thursday, on_tuesday_with_monday_open,
  receive, restart, send, send_all, set_clock, sign_in, start_up, stop, thursday_workout,
  tuesday_workout,
}

with scenarios

// ## For an open workout

test "a device waits until yesterday's ride arrives, and its workout counts that ride" {
  on_tuesday_with_monday_open(signed_in: ["ann"], () => {
    expect send("ann", "NEXT ann 0") == "WAIT workout 2027-01-04"
    expect receive("ann") == ""

    sign_in("ann-phone")
    send_all("ann-phone", ["RIDE ann 1 2027-01-04 200"])
    expect receive("ann") == "REST 2027-01-05 cap"
  })
}

test "a skip wakes the device that's waiting for that workout" {
  on_tuesday_with_monday_open(signed_in: ["coach", "ann"], () => {
    expect send("ann", "NEXT ann 0") == "WAIT workout 2027-01-04"
    send_all("coach", ["SKIP ann 2027-01-04"])
    expect receive("ann") == tuesday_workout
  })
}

test "an upload that races with waiting devices wakes them all at once" {
  on_tuesday_with_monday_open(signed_in: ["coach"], () => {
    for i in 0..3 { sign_in("ann-{i}") }
    expect send("ann-0", "NEXT ann 1") == "WAIT ride 1"

    transcripts = simulate(only: [], () => tasks.map_index(3, i => {
      first = if i == 0 {
        send("coach", "RIDE ann 1 2027-01-04 50")
      } else {
        send("ann-{i}", "NEXT ann 1")
      }

      "{first}\n{receive("ann-{i}")}"
    }))

    for transcript in transcripts { expect transcript.trim_end().ends_with(tuesday_workout) }
  })
}

// ## For rides that a device counted

test "a device waits for each ride that it counted" {
  on_monday(:ann_planned, signed_in: ["coach", "ann"], () => {
    expect send("ann", "NEXT ann 2") == "WAIT ride 1"
    send_all("coach", ["RIDE ann 1 2027-01-04 0"])
    expect receive("ann") == "WAIT ride 2"
    send_all("coach", ["RIDE ann 2 2027-01-04 0"])
    expect receive("ann") == monday_workout
  })
}

test "a ride that one device counted holds up the rider's other device too" {
  on_monday(:ann_planned, signed_in: ["coach", "ann"], () => {
    expect send("ann", "NEXT ann 1") == "WAIT ride 1"
    sign_in("ann-trainer")
    expect send("ann-trainer", "NEXT ann 0") == "WAIT ride 1"

    send_all("coach", ["RIDE ann 1 2027-01-03 200"])
    for device in ["ann", "ann-trainer"] { expect receive(device) == "REST 2027-01-04 cap" }
  })
}

test "whatever fails, a count that a device was told to wait for is kept" {
  on_monday(:ann_planned, signed_in: ["ann"], () => {
    reply = simulate(() => send("ann", "NEXT ann 1"))

    restart(:power_lost, signed_in: ["ann-trainer"])
    answer = send("ann-trainer", "NEXT ann 0")
    expect answer == "WAIT ride 1" or (answer == monday_workout and reply != "WAIT ride 1")
  })
}

test "when two devices with different counts ask at once, the higher count is kept" {
  on_monday(:ann_planned, signed_in: ["coach", "ann"], () => {
    for i in 0..2 { sign_in("ann-{i}") }
    replies = simulate(only: [], () => tasks.map_index(2, i => send("ann-{i}", "NEXT ann {i}")))

    expect replies[1] == "WAIT ride 1"
    prescribed = send("coach", "PRESCRIBED ann 2027-01-04")
    expect (replies[0] == "WAIT ride 1" and prescribed == "ERR missing")
      or (replies[0] == monday_workout and prescribed == "PRESCRIBED {monday_workout}")
    expect send("ann", "NEXT ann 0") == "WAIT ride 1"
  })
}

test "a wrong count can be corrected, even while the device that gave it still waits" {
  on_monday(:ann_planned, signed_in: ["coach", "ann", "ann-faulty", "ann-phone"], () => {
    expect send("ann-faulty", "NEXT ann 999999") == "WAIT ride 1"
    expect send("ann", "NEXT ann 0") == "WAIT ride 1"

    send_all(each("coach", "ann-phone"), ["RECOUNT ann 0"])
    expect receive("ann") == monday_workout
    expect receive("ann-faulty") == "WAIT ride 1"

    restart(:power_lost, signed_in: ["ann"])
    expect send("ann", "NEXT ann 0") == monday_workout
  })
}

test "a recount that's repeated erases a ride that was counted in between" {
  on_thursday(:ann_planned, signed_in: ["ann", "ann-phone"], () => {
    send_all("ann", ["RECOUNT ann 0"])
    expect send("ann-phone", "NEXT ann 1") == "WAIT ride 1"
    close("ann-phone")

    send_all("ann", ["RECOUNT ann 0"])
    expect send("ann", "NEXT ann 0") == thursday_workout
  })
}

test "requests that are sent behind a waiting one run after it, in order" {
  on_thursday(:ann_planned, signed_in: ["coach", "ann"], () => {
    expect send("ann", "NEXT ann 1\nRIDE ann 1 2027-01-06 10\nSTATUS ann") == "WAIT ride 1"
    expect send("coach", "RIDES ann 1") == "RIDES 0"

    send_all("coach", ["RIDE ann 1 2027-01-06 10"])
    status = ann_status("2027-01-07", "fitness=42.23 fatigue=50.22", 1)
    expect receive("ann") == "{lighter_workout}\nOK\n{status}"
  })
}

// ## For a plan, or for tomorrow

test "a device waits until the coach has planned the day" {
  on_monday(:ann_enrolled, signed_in: ["coach", "ann"], () => {
    expect send("ann", "NEXT ann 0") == "WAIT plan"
    send_all("coach", ["PLAN ann mon rest"])
    expect receive("ann") == "REST 2027-01-04 planned"
  })
}

test "a higher cap wakes the device whose workout had stopped fitting" {
  on_monday(:ann_planned, signed_in: ["coach", "ann"], () => {
    expect send("ann", "NEXT ann 0") == monday_workout
    send_all("coach", ["CAP ann 1.2"])
    expect send("ann", "NEXT ann 0") == "WAIT tomorrow"
    send_all("coach", ["CAP ann 2"])
    expect receive("ann") == monday_workout
  })
}

test "once today's workout is done, a device waits for tomorrow's, and is told so each minute" {
  on_monday(:ann_planned, signed_in: ["ann"], () => {
    set_clock("2027-01-04T23:57:30Z")
    expect send("ann", "NEXT ann 0") == monday_workout
    send_all("ann", ["RIDE ann 1 2027-01-04 50"])
    expect send("ann", "NEXT ann 1") == "WAIT tomorrow"

    wait(185s)
    expect receive("ann") == "WAIT tomorrow\nWAIT tomorrow\n{tuesday_workout}"
    send_all("ann", ["SKIP ann 2027-01-05"])
  })
}

test "a device waits while the clock is behind its rider's records" {
  on_monday(:ann_planned, signed_in: ["ann"], () => {
    move_clock(day * -6)  // It's the Tuesday before Ann was enrolled.
    expect send("ann", "NEXT ann 0") == "WAIT tomorrow"
    move_clock(day * 6)
    wait(1m)
    expect receive("ann") == monday_workout
  })
}

// ## A wait that ends early

test "a device that hangs up while it waits doesn't use up the day's prescription" {
  on_tuesday_with_monday_open(signed_in: ["coach", "ann"], () => {
    expect send("ann", "NEXT ann 0") == "WAIT workout 2027-01-04"
    close("ann")
    send_all("coach", ["SKIP ann 2027-01-04", "PLAN ann tue rest"])

    sign_in("ann")
    expect send("ann", "NEXT ann 0") == "REST 2027-01-05 planned"
  })
}

test "a shutdown ends a wait, and the workout is still open after the restart" {
  on_tuesday_with_monday_open(signed_in: ["ann"], () => {
    expect send("ann", "NEXT ann 0") == "WAIT workout 2027-01-04"
    since = checkpoint()
    stop(:stopped)
    elapsed_ms = checkpoint().at - since.at
    expect since.exit_codes() == [0] and elapsed_ms < 1000
    expect write_bytes("ann", "", 1s).is_closed()

    start_up(signed_in: ["ann"])
    expect send("ann", "NEXT ann 0") == "WAIT workout 2027-01-04"
  })
}
