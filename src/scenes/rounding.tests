// A plan's step, which rounds shortened intervals down.
import tasks
import server/scenarios
import ../main { Ending, intervals_plan, on_thursday, restart, send, send_all, thursday_workout }

with scenarios

const rounded_workout = "WORKOUT 2027-01-07 600 5 210 110 180 600 49"

// ## Setting a step

test "a step belongs to one weekday's plan, and a new plan replaces or removes it" {
  on_thursday(:ann_planned, signed_in: ["coach", "ann"], () => {
    for ending in [" step 30", " step 1", ""] {
      send_all("coach", ["PLAN ann thu {intervals_plan}{ending}"])
      restart(each(Ending.killed, :stopped), signed_in: ["coach", "ann"])
      expect send("ann", "PLAN ann thu") == "PLAN {intervals_plan}{ending}"
      expect send("ann", "PLAN ann fri") == "PLAN {intervals_plan}"
    }

    expect send("ann", "NEXT ann 0") == thursday_workout
  })
}

test "a step that's malformed, too long or a rider's own leaves the plan as it was" {
  on_thursday(:ann_planned, signed_in: ["coach", "ann"], () => {
    send_all("coach", ["PLAN ann thu {intervals_plan} step 240"])
    for ending in ["step 0", "step 241", "step", "30", "step 30 30"] {
      expect send("coach", "PLAN ann thu {intervals_plan} {ending}") == "ERR bad"
    }

    expect send("coach", "PLAN ann thu rest step 30") == "ERR bad"
    expect send("ann", "PLAN ann thu {intervals_plan} step 30") == "ERR denied"
    expect send("ann", "PLAN ann thu") == "PLAN {intervals_plan} step 240"
  })
}

test "a rounded workout follows a restart, and outlasts the step's removal" {
  on_thursday(:ann_planned, signed_in: ["coach", "ann"], () => {
    send_all("coach", ["PLAN ann thu {intervals_plan} step 30"])
    restart(:killed, signed_in: ["coach", "ann"])
    expect send("ann", "NEXT ann 0") == rounded_workout

    send_all("coach", ["PLAN ann thu {intervals_plan}"])
    expect send("ann", "NEXT ann 0") == rounded_workout
    expect send("ann", "PRESCRIBED ann 2027-01-07") == "PRESCRIBED {rounded_workout}"
  })
}

test "a step doesn't round a prescription that was already made" {
  on_thursday(:ann_planned, signed_in: ["coach", "ann"], () => {
    expect send("ann", "NEXT ann 0") == thursday_workout
    send_all("coach", ["PLAN ann thu {intervals_plan} step 30"])
    expect send("ann", "NEXT ann 0") == thursday_workout
  })
}

// ## The rounded length

test "a length that's already a multiple is kept, and one that isn't is rounded down" {
  on_thursday(:ann_planned, signed_in: ["coach", "ann"], () => {
    (step, work) = each((1, 218), (2, 218), (4, 216))
    send_all("coach", ["PLAN ann thu {intervals_plan} step {step}"])
    expect send("ann", "NEXT ann 0") == "WORKOUT 2027-01-07 600 5 {work} 110 180 600 50"
  })
}

test "a long block is rounded, and a session that fits whole isn't" {
  on_thursday(:empty, signed_in: ["coach", "bob"], () => {
    (load, plan, sent) = each(
      ("45 45", "900 1 10800 72 0 600 3600 step 300", "900 1 7500 72 0 600 119"),
      ("45 45", "900 1 10800 72 0 600 3600", "900 1 7609 72 0 600 120"),
      ("60 50", "600 5 250 110 180 600 2400 step 60", "600 5 250 110 180 600 56"),
    )
    send_all("coach", ["ENROLL bob 1.3 {load}", "PLAN bob thu {plan}"])
    expect send("bob", "NEXT bob 0") == "WORKOUT 2027-01-07 {sent}"
  })
}

test "a rounded workout counts the last ride, which can still call for a rest" {
  on_thursday(:ann_planned, signed_in: ["coach", "ann"], () => {
    (stress, reply) =
      each((10, "WORKOUT 2027-01-07 600 5 160 110 180 600 41"), (1_000, "REST 2027-01-07 cap"))
    send_all("coach", ["PLAN ann thu {intervals_plan} step 20"])
    send_all("ann", ["RIDE ann 1 2027-01-06 {stress}"])
    expect send("ann", "NEXT ann 1") == reply
  })
}

test "a rounded workout is sent again, and isn't over, for as long as its own length fits" {
  on_thursday(:ann_planned, signed_in: ["coach", "ann"], () => {
    workout = "WORKOUT 2027-01-07 600 5 180 110 180 600 44"
    send_all("coach", ["PLAN ann thu {intervals_plan} step 60"])
    expect send("ann", "NEXT ann 0") == workout

    send_all("ann", ["RIDE ann 1 2027-01-06 7"])
    expect send("ann", "NEXT ann 1") == workout
    expect send("ann", "PRESCRIBED ann 2027-01-07") == "PRESCRIBED {workout}"

    send_all("coach", ["AMEND ann 1 2027-01-06 8"])
    expect send("ann", "PRESCRIBED ann 2027-01-07") == "PRESCRIBED {workout} over"
    expect send("ann", "NEXT ann 1") == "WAIT tomorrow"
  })
}

// ## Failures and races

test "whatever fails, a step that was confirmed is kept, and the workout follows the plan" {
  on_thursday(:ann_planned, signed_in: ["coach"], () => {
    reply = simulate(() => send("coach", "PLAN ann thu {intervals_plan} step 30"))

    restart(:power_lost, signed_in: ["ann"])
    seen = (send("ann", "PLAN ann thu"), send("ann", "NEXT ann 0"))
    expect seen == ("PLAN {intervals_plan} step 30", rounded_workout)
      or (seen == ("PLAN {intervals_plan}", thursday_workout) and reply != "OK")
  })
}

test "two devices that race with a new step get the same workout" {
  on_thursday(:ann_planned, signed_in: ["coach", "ann", "ann-phone"], () => {
    requests: List<(Str, Text)> = [
      ("ann", "NEXT ann 0"),
      ("coach", "PLAN ann thu {intervals_plan} step 30"),
      ("ann-phone", "NEXT ann 0"),
    ]
    replies = simulate(only: [], () => tasks.map(requests, ((from, line)) => send(from, line)))
    expect replies[0] == thursday_workout or replies[0] == rounded_workout
    expect replies[1] == "OK" and replies[2] == replies[0]
  })
}
