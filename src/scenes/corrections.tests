// A coach amends or voids a ride, or sets a baseline.
import tasks
import server/scenarios { day, move_clock, wait }
import ../main {
  Ending, ann_status, friday_workout, on_monday, on_thursday, receive, restart, send, send_all,
  set_clock, start_up, stop, thursday_workout,
}

with scenarios

// ## Amendments

test "an amendment outlasts a restart, and uploading the ride again doesn't undo it" {
  on_thursday(:ann_planned, signed_in: ["coach", "ann"], () => {
    send_all("ann", ["RIDE ann 1 2027-01-06 1000"])
    expect send("ann", "STATUS ann").contains(" fitness=65.24 fatigue=171.45 ")
    for stress in [500, 10, 10] { send_all("coach", ["AMEND ann 1 2027-01-06 {stress}"]) }

    restart(each(Ending.killed, :stopped), signed_in: ["coach", "ann", "ann-trainer"])
    send_all("ann", ["RIDE ann 1 2027-01-06 1000", "RIDE ann 1 2027-01-06 10"])
    expect send("ann", "RIDE ann 1 2027-01-06 500") == "ERR conflict"
    expect send("ann", "STATUS ann") == ann_status("2027-01-07", "fitness=42.23 fatigue=50.22", 1)
    expect send("ann", "RIDES ann 1") == "RIDES 1\n1 2027-01-06 10 was 2027-01-06 1000"

    // The figures of the amendment that was replaced aren't kept, so they passed for another ride.
    expect send("ann-trainer", "NEXT ann 1") == "WAIT ride 2"
    send_all("coach", ["RECOUNT ann 1"])
    expect send("ann", "NEXT ann 1") == "WORKOUT 2027-01-07 600 5 164 110 180 600 41"
  })
}

test "a void ride adds no load, still counts as recorded, and can be brought back" {
  on_thursday(:ann_planned, signed_in: ["coach", "ann"], () => {
    send_all("ann", ["RIDE ann 1 2027-01-05 20", "RIDE ann 2 2027-01-05 20"])
    send_all("coach", ["AMEND ann 2 void"])
    send_all("ann", ["RIDE ann 2 2027-01-05 20"])
    expect send("ann", "STATUS ann") == ann_status("2027-01-07", "fitness=42.45 fatigue=51.10", 2)
    expect send("ann", "RIDES ann 1") == "RIDES 2\n1 2027-01-05 20\n2 void was 2027-01-05 20"
    expect send("ann", "RIDES ann 2") == "RIDES 1\n2 void was 2027-01-05 20"
    expect send("ann", "NEXT ann 2") == "WORKOUT 2027-01-07 600 5 134 110 180 600 36"

    send_all("coach", ["AMEND ann 2 2027-01-05 20"])
    expect send("ann", "RIDES ann 2") == "RIDES 1\n2 2027-01-05 20"
    expect send("ann", "STATUS ann").contains(" fitness=42.91 fatigue=53.20 ")
  })
}

test "an amendment wakes the device whose workout fits again" {
  on_thursday(:ann_planned, signed_in: ["coach", "ann"], () => {
    expect send("ann", "NEXT ann 0") == thursday_workout
    send_all("ann", ["RIDE ann 1 2027-01-06 90"])
    expect send("ann", "NEXT ann 1") == "WAIT tomorrow"
    send_all("coach", ["AMEND ann 1 void"])
    expect receive("ann") == thursday_workout
  })
}

test "an amendment doesn't replace a rest day" {
  on_thursday(:ann_planned, signed_in: ["coach", "ann"], () => {
    send_all("ann", ["RIDE ann 1 2027-01-06 1000"])
    expect send("ann", "NEXT ann 1") == "REST 2027-01-07 cap"
    send_all("coach", ["AMEND ann 1 void"])
    expect send("ann", "NEXT ann 1") == "REST 2027-01-07 cap"
    move_clock(day)
    expect send("ann", "NEXT ann 1") == friday_workout
  })
}

test "a ride that was uploaded under a clock that was far ahead can be put right" {
  on_thursday(:ann_planned, signed_in: ["coach", "ann", "ann-phone"], () => {
    set_clock("2037-01-07T06:00:00Z")
    send_all("ann", ["RIDE ann 1 2037-01-07 0"])
    stop(:stopped)
    set_clock("2027-01-07T06:00:00Z")
    start_up(signed_in: ["coach", "ann"])
    expect send("ann", "NEXT ann 1") == "WAIT tomorrow"

    send_all("coach", [each("AMEND ann 1 void", "AMEND ann 1 2027-01-06 0")])
    expect receive("ann") == thursday_workout
    expect send("ann", "STATUS ann") == ann_status("2027-01-07", "fitness=42.00 fatigue=49.00", 1)
  })
}

// ## Opening and closing a workout

test "moving a ride onto the open workout's date closes it" {
  on_thursday(:ann_planned, signed_in: ["coach", "ann"], () => {
    expect send("ann", "NEXT ann 0") == thursday_workout
    move_clock(day)
    send_all("ann", ["RIDE ann 1 2027-01-01 50"])
    expect send("ann", "NEXT ann 1") == "WAIT workout 2027-01-07"

    send_all("coach", ["AMEND ann 1 2027-01-07 50"])
    expect receive("ann") == friday_workout
    expect send("ann", "STATUS ann") == ann_status("2027-01-08", "fitness=42.16 fatigue=48.12", 1)
  })
}

test "voiding a workout's only ride opens it again" {
  on_thursday(:ann_planned, signed_in: ["coach", "ann"], () => {
    expect send("ann", "NEXT ann 0") == thursday_workout
    send_all("ann", ["RIDE ann 1 2027-01-07 50"])
    expect send("ann", "NEXT ann 1") == "WAIT tomorrow"

    send_all("coach", ["AMEND ann 1 void"])
    expect receive("ann") == thursday_workout
    move_clock(day)
    expect send("ann", "NEXT ann 1") == "WAIT workout 2027-01-07"
  })
}

test "a workout that was skipped after its ride stays closed when that ride is voided" {
  on_thursday(:ann_planned, signed_in: ["coach", "ann"], () => {
    expect send("ann", "NEXT ann 0") == thursday_workout
    send_all("ann", ["RIDE ann 1 2027-01-07 50", "SKIP ann 2027-01-07"])
    if each(false, true) { restart(:stopped, signed_in: ["coach", "ann"]) }

    expect send("ann", "NEXT ann 1") == "WAIT tomorrow"
    send_all("coach", ["AMEND ann 1 void"])
    expect receive("ann") == "WAIT tomorrow"
    move_clock(day)
    wait(1m)
    expect receive("ann") == friday_workout
  })
}

// ## Baselines

test "a baseline replaces the rides up to its date, and an earlier one brings them back" {
  on_thursday(:ann_planned, signed_in: ["coach", "ann"], () => {
    send_all("ann", ["RIDE ann 1 2027-01-04 80", "RIDE ann 2 2027-01-06 70"])
    send_all("coach", ["BASELINE ann 2027-01-05 60 50"])
    expect send("ann", "STATUS ann") == ann_status("2027-01-07", "fitness=58.80 fatigue=45.31", 2)
    send_all("ann", ["RIDE ann 3 2027-01-05 200"])
    expect send("ann", "STATUS ann") == ann_status("2027-01-07", "fitness=58.80 fatigue=45.31", 3)
    send_all("coach", ["AMEND ann 3 2027-01-06 200"])
    expect send("ann", "STATUS ann").contains(" fitness=63.45 fatigue=69.80 ")

    send_all("coach", ["BASELINE ann 2027-01-03 60 50"])
    restart(each(Ending.stopped, :power_lost), signed_in: ["ann"])
    expect send("ann", "STATUS ann").contains(" fitness=62.53 fatigue=67.25 ")
    expect send("ann", "BASELINE ann") == "BASELINE 2027-01-03 60 50"
  })
}

test "a workout is sent again just while it fits the baseline, which wakes the device" {
  on_thursday(:ann_planned, signed_in: ["coach", "ann"], () => {
    expect send("ann", "NEXT ann 0") == thursday_workout
    send_all("coach", ["BASELINE ann 2027-01-06 42 90"])
    expect send("ann", "NEXT ann 0") == "WAIT tomorrow"
    send_all("coach", ["BASELINE ann 2027-01-06 90 10"])
    expect receive("ann") == thursday_workout
  })
}

test "the day after a baseline takes the place of an enrollment under a wrong clock" {
  on_thursday(:ann_planned, signed_in: ["coach", "ann"], () => {
    set_clock("2026-12-31T06:00:00Z")  // It's the Thursday before Ann was enrolled.
    expect send("ann", "NEXT ann 0") == "WAIT tomorrow"
    send_all("coach", ["BASELINE ann 2026-12-30 84 49"])
    expect receive("ann") == "WORKOUT 2026-12-31 600 5 240 110 180 600 54"

    move_clock(day * -1)
    expect send("ann", "STATUS ann") == ann_status("2026-12-31", "fitness=82.00 fatigue=42.00", 0)
  })
}

// ## Either kind

test "a refused correction changes nothing, and holds nobody up" {
  on_thursday(:both_planned, signed_in: ["coach", "ann", "bob"], () => {
    send_all("ann", ["RIDE ann 1 2027-01-06 0"])
    for (connection, request, reply) in [
      ("ann", "AMEND ann 1 void", "ERR denied"),
      ("ann", "BASELINE ann 2027-01-06 90 10", "ERR denied"),
      ("bob", "BASELINE ann", "ERR denied"),
      ("ann", "BASELINE ann", "ERR missing"),
      ("coach", "AMEND ann 2 2027-01-08 5", "ERR missing"),
      ("coach", "AMEND cat 1 void", "ERR missing"),
      ("coach", "AMEND ann 1 2027-01-08 5", "ERR future"),
      ("coach", "BASELINE ann 2027-01-07 60 50", "ERR future"),
      ("coach", "BASELINE cat 2027-01-06 60 50", "ERR missing"),
      ("coach", "AMEND ann 0 void", "ERR bad"),
      ("coach", "AMEND ann 1 2027-01-06 100001", "ERR bad"),
    ] {
      expect send(connection, request) == reply
    }

    expect send("ann", "RIDES ann 1") == "RIDES 1\n1 2027-01-06 0"
    expect send("ann", "NEXT ann 1") == thursday_workout
  })
}

test "a correction leaves the count of finished rides alone" {
  on_thursday(:ann_planned, signed_in: ["coach", "ann", "ann-phone"], () => {
    send_all("ann", ["RIDE ann 1 2027-01-06 0"])
    expect send("ann-phone", "RIDE ann 3 2027-01-06 0") == "ERR gap"
    send_all("coach", ["AMEND ann 1 void", "BASELINE ann 2027-01-06 60 50"])
    expect send("ann", "NEXT ann 0") == "WAIT ride 2"
  })
}

test "whatever fails, a confirmed correction is kept, and repeating it changes nothing" {
  on_monday(:ann_enrolled, signed_in: ["coach", "ann"], () => {
    send_all("ann", ["RIDE ann 1 2027-01-03 9500"])
    (request, load) = each(
      ("AMEND ann 1 2027-01-04 84", "fitness=44.00 fatigue=61.00"),
      ("BASELINE ann 2027-01-03 42 49", "fitness=41.00 fatigue=42.00"),
    )
    reply = simulate(() => send("coach", request))

    restart(:power_lost, signed_in: ["coach"])
    corrected = ann_status("2027-01-04", load, 1)
    if reply == "OK" { expect send("coach", "STATUS ann") == corrected }
    send_all("coach", [request])
    expect send("coach", "STATUS ann") == corrected
  })
}

test "corrections that race with uploads all take effect, in any order" {
  on_thursday(:ann_planned, signed_in: ["coach", "ann", "ann-phone", "coach-2"], () => {
    send_all("ann", ["RIDE ann 1 2027-01-06 9500"])
    requests = [
      ("coach", "AMEND ann 1 2027-01-06 70"),
      ("coach-2", "BASELINE ann 2027-01-05 60 50"),
      ("ann", "RIDE ann 1 2027-01-06 9500"),
      ("ann-phone", "RIDE ann 2 2027-01-04 80"),
    ]
    replies = simulate(only: [], () => tasks.map(requests, ((from, line)) => send(from, line)))
    expect replies == ["OK", "OK", "OK", "OK"]
    expect send("ann", "STATUS ann") == ann_status("2027-01-07", "fitness=58.80 fatigue=45.31", 2)
  })
}
