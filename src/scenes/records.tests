// Enrolling a rider, uploading rides, setting a plan and a cap, and keeping all of that.
import server/scenarios { close, day, move_clock, set_disk_fault, start_build, write_bytes }
import ../main {
  Ending, monday_workout, on_monday, records_of, restart, send, send_all, sign_in, stop,
}

with scenarios

// ## Riders, rides and settings

test "a rider is enrolled once, and stays enrolled through a power failure" {
  on_monday(:ann_enrolled, signed_in: ["coach"], () => {
    expect send("coach", "ENROLL ann 1.5 60 60") == "ERR exists"

    restart(:power_lost, signed_in: ["coach"])
    expect send("coach", "ENROLL ann 1.5 60 60") == "ERR exists"
  })
}

test "a ride raises both averages, which then decay" {
  on_monday(:ann_enrolled, signed_in: ["ann"], () => {
    send_all("ann", ["RIDE ann 1 2027-01-04 84"])
    expect send("ann", "STATUS ann")
      == "STATUS 2027-01-04 fitness=44.00 fatigue=61.00 cap=1.30 rides=1"

    move_clock(day)
    expect send("ann", "STATUS ann")
      == "STATUS 2027-01-05 fitness=42.95 fatigue=52.29 cap=1.30 rides=1"

    move_clock(day * -5)
    expect send("ann", "STATUS ann")
      == "STATUS 2027-01-04 fitness=44.00 fatigue=61.00 cap=1.30 rides=1"
  })
}

test "a coach sets a plan and a cap, which the rider can read" {
  on_monday(:ann_enrolled, signed_in: ["coach", "ann"], () => {
    expect send("ann", "PLAN ann mon") == "ERR missing"
    send_all("coach", ["PLAN ann mon 600 5 240 110 180 300 2400", "PLAN ann tue rest"])
    send_all("coach", ["CAP ann 1.45"])

    expect send("ann", "PLAN ann mon") == "PLAN 600 5 240 110 180 300 2400"
    expect send("ann", "PLAN ann tue") == "PLAN rest"
    expect send("ann", "STATUS ann").contains("cap=1.45")
    expect send("coach", "CAP bob 1.45") == "ERR missing"
  })
}

// ## Restarts and failures

test "rides and prescriptions can be read back after any kind of restart" {
  on_monday(:ann_planned, signed_in: ["ann"], () => {
    expect send("ann", "NEXT ann 0") == monday_workout
    send_all("ann", ["RIDE ann 1 2027-01-04 48", "RIDE ann 2 2026-12-31 90"])
    status = send("ann", "STATUS ann")

    restart(each(Ending.stopped, :power_lost), signed_in: ["coach"])
    expect send("coach", "STATUS ann") == status
    expect send("coach", "RIDES ann 1") == "RIDES 2\n1 2027-01-04 48\n2 2026-12-31 90"
    expect send("coach", "RIDES ann 2") == "RIDES 1\n2 2026-12-31 90"
    expect send("coach", "RIDES ann 9223372036854775807") == "RIDES 0"
    expect send("coach", "PRESCRIBED ann 2027-01-04") == "PRESCRIBED {monday_workout}"
    expect send("coach", "PRESCRIBED ann 2027-01-03") == "ERR missing"
  })
}

test "after a clean stop, a new build has the same records" {
  on_monday(:ann_planned, signed_in: ["coach", "ann"], () => {
    expect send("ann", "NEXT ann 0") == monday_workout
    send_all("ann", ["RIDE ann 1 2027-01-04 48"])
    before = records_of("ann")

    stop(:stopped)
    close("coach")
    start_build(1, [])
    sign_in("coach")
    expect records_of("ann") == before
  })
}

test "whatever fails, a confirmed ride is kept, and a retry doesn't count it twice" {
  on_monday(:ann_enrolled, signed_in: ["ann"], () => {
    reply = simulate(() => send("ann", "RIDE ann 1 2027-01-04 84"))

    sign_in("ann-again")
    recorded = "STATUS 2027-01-04 fitness=44.00 fatigue=61.00 cap=1.30 rides=1"
    if reply == "OK" { expect send("ann-again", "STATUS ann") == recorded }
    send_all("ann-again", ["RIDE ann 1 2027-01-04 84"])

    restart(:power_lost, signed_in: ["ann"])
    expect send("ann", "STATUS ann") == recorded
  })
}

test "whatever fails, a lower cap that was confirmed holds" {
  on_monday(:ann_planned, signed_in: ["coach"], () => {
    reply = simulate(() => send("coach", "CAP ann 1.1"))

    restart(:power_lost, signed_in: ["ann"])
    answer = send("ann", "NEXT ann 0")
    expect answer == "REST 2027-01-04 cap" or (answer == monday_workout and reply != "OK")
  })
}

test "nothing is confirmed or prescribed while the disk is full" {
  on_monday(:ann_planned, signed_in: ["ann"], () => {
    set_disk_fault(:full)
    request = each(
      "NEXT ann 0",
      "NEXT ann 1",
      "RIDE ann 1 2027-01-04 84",
      "RIDE ann 2 2027-01-04 84",
      "RIDE ann 1 2027-01-05 84",
      "RIDE ann 1 2027-01-04 84.5",
    )
    reply = write_bytes("ann", "{request}\n", 10s)
    expect reply.bytes() == "ERR down\n" and reply.is_closed()

    set_disk_fault(:ok)
    restart(:power_lost, signed_in: ["ann"])
    expect send("ann", "RIDES ann 1") == "RIDES 0"
    expect send("ann", "PRESCRIBED ann 2027-01-04") == "ERR missing"
    expect send("ann", "NEXT ann 0") == monday_workout
  })
}
