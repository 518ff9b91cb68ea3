// Which prescription a day gets, and what becomes of a workout that stops fitting.
import tasks
import server/scenarios { day, move_clock }
import ../main {
  monday_workout, on_monday, on_thursday, send, send_all, sign_in, thursday_workout,
  tuesday_workout,
}

with scenarios

// ## One a day

test "each weekday gets its own plan, week after week" {
  on_monday(:ann_enrolled, signed_in: ["coach", "ann"], () => {
    // Each day's plan is a minute longer than the day before's, and they're all light enough to
    // fit.
    weekdays = ["mon", "tue", "wed", "thu", "fri", "sat", "sun"]
    sessions = List.filled_by(7, index => "0 1 {60 * (index + 1)} 20 0 0")
    for index, weekday in weekdays {
      send_all("coach", ["PLAN ann {weekday} {sessions[index]} 1"])
    }

    for number in 0..14 {
      index = number % 7
      date = "2027-01-{(4 + number).zero_pad(2)}"
      expect send("ann", "PLAN ann {weekdays[index]}") == "PLAN {sessions[index]} 1"
      expect send("ann", "NEXT ann 0") == "WORKOUT {date} {sessions[index]} 1"
      send_all("ann", ["SKIP ann {date}"])
      move_clock(day)
    }
  })
}

test "a day on which no device asks has no prescription, and leaves nothing open" {
  on_monday(:ann_planned, signed_in: ["ann"], () => {
    move_clock(day)
    expect send("ann", "NEXT ann 0") == tuesday_workout
    expect send("ann", "PRESCRIBED ann 2027-01-04") == "ERR missing"
  })
}

test "two devices that ask at once get the same workout, and a coach can't ask" {
  on_monday(:ann_planned, signed_in: ["coach"], () => {
    expect send("coach", "NEXT ann 0") == "ERR denied"
    for i in 0..2 { sign_in("ann-{i}") }
    replies = simulate(only: [], () => tasks.map_index(2, i => send("ann-{i}", "NEXT ann 0")))
    expect replies == [monday_workout, monday_workout]
  })
}

test "two devices that race with a change of plan get the same prescription" {
  on_monday(:ann_planned, signed_in: ["coach"], () => {
    for i in 0..2 { sign_in("ann-{i}") }
    replies = simulate(only: [], () => tasks.map_index(3, i => {
      if i == 1 { send("coach", "PLAN ann mon rest") } else { send("ann-{i / 2}", "NEXT ann 0") }
    }))

    expect replies[0] == monday_workout or replies[0] == "REST 2027-01-04 planned"
    expect replies[1] == "OK" and replies[2] == replies[0]
    expect send("coach", "PRESCRIBED ann 2027-01-04") == "PRESCRIBED {replies[0]}"
  })
}

test "whatever fails, a workout that was sent is the day's only one" {
  on_monday(:ann_planned, signed_in: ["ann"], () => {
    reply = simulate(() => send("ann", "NEXT ann 0"))

    for connection in ["coach-again", "ann-again"] { sign_in(connection) }
    send_all("coach-again", ["PLAN ann mon rest"])
    second = send("ann-again", "NEXT ann 0")
    expect second == monday_workout
      or (second == "REST 2027-01-04 planned" and reply != monday_workout)
  })
}

// ## A workout that's over the cap

fn expect_prescribed(workout: Str, ending: Str) {
  date = workout.words().get(1) else panic("a workout has a date")
  for connection in ["ann", "coach"] {
    expect send(connection, "PRESCRIBED ann {date}") == "PRESCRIBED {workout}{ending}"
  }
}

test "a workout that no longer fits isn't sent again, but stays open and on record" {
  on_monday(:ann_planned, signed_in: ["coach", "ann"], () => {
    expect send("ann", "NEXT ann 0") == monday_workout
    send_all("coach", [each("CAP ann 1.29", "RIDE ann 1 2027-01-03 10")])
    expect send("ann", "NEXT ann 0") == "WAIT tomorrow"
    expect send("coach", "PRESCRIBED ann 2027-01-04") == "PRESCRIBED {monday_workout} over"

    move_clock(day)
    expect send("coach", "PRESCRIBED ann 2027-01-04") == "PRESCRIBED {monday_workout}"
    sign_in("ann-2")
    expect send("ann-2", "NEXT ann 0") == "WAIT workout 2027-01-04"
  })
}

test "today's open workout is shown as over while it doesn't fit" {
  on_thursday(:ann_planned, signed_in: ["coach", "ann", "ann-phone"], () => {
    expect send("ann", "NEXT ann 0") == thursday_workout
    expect_prescribed(thursday_workout, "")
    for (connection, request, ending) in [
      ("ann", "RIDE ann 1 2027-01-06 200", " over"),
      ("coach", "CAP ann 2", ""),
      ("coach", "CAP ann 1.3", " over"),
      ("ann", "SKIP ann 2027-01-07", ""),
    ] {
      send_all(connection, [request])
      expect_prescribed(thursday_workout, ending)
    }
  })
}

test "when the clock is set back behind a ride, a workout is judged by the load that STATUS shows" {
  on_thursday(:ann_planned, signed_in: ["coach", "ann", "ann-phone"], () => {
    (stress, ending) = each((200, " over"), (1, ""))
    expect send("ann", "NEXT ann 0") == thursday_workout
    move_clock(day)
    send_all("ann", ["RIDE ann 1 2027-01-08 {stress}"])
    move_clock(day * -1)
    expect_prescribed(thursday_workout, ending)
  })
}
