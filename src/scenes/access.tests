// Who may sign in, what each caller may do, and that riders are kept apart.
import server/scenarios { checkpoint, write_bytes }
import ../main {
  intervals_plan, monday_workout, on_monday, on_thursday_before_start, receive, records_of, send,
  send_all, start_up,
}

with scenarios

// ## Signing in

test "a client that doesn't begin with a valid token is turned away" {
  on_monday(:empty, () => {
    first_line = each(
      "STATUS ann",
      "LOGIN rider guess",
      "LOGIN coach the-secret-token-of-ann",
      "LOGIN rider the-secret-token-of-coach",
      "LOGIN coach",
    )
    reply = write_bytes("stranger", "{first_line}\nSTATUS ann\n", 1s)
    expect reply.bytes() == "ERR token\n"
    expect reply.is_closed()
  })
}

test "the server won't start if a rider has a coach's token" {
  on_thursday_before_start(() => {
    since = checkpoint()
    start_up(variables: ["RIDER_TOKENS=ann:the-secret-token-of-coach"])
    expect since.exit_codes() == [2] and since.was_logged("have the same token")
  })
}

// ## Who may do what

test "a rider can't act as a coach, or as another rider" {
  on_monday(:ann_enrolled, signed_in: ["bob"], () => {
    for request in [
      "ENROLL bob 9 50 50",
      "CAP bob 9",
      "PLAN bob mon rest",
      "STATUS ann",
      "RIDE ann 1 2027-01-04 84",
    ] {
      expect send("bob", request) == "ERR denied"
    }

    expect send("bob", "STATUS bob") == "ERR missing"
  })
}

test "a rider's own requests leave their cap and their plan alone" {
  on_monday(:ann_planned, signed_in: ["ann"], () => {
    for (request, reply) in [
      ("CAP ann 9", "ERR denied"),
      ("PLAN ann mon rest", "ERR denied"),
      ("ENROLL ann 9 50 50", "ERR denied"),
      ("NEXT ann 0", monday_workout),
      ("SKIP ann 2027-01-04", "OK"),
      ("RIDE ann 1 2027-01-04 84", "OK"),
    ] {
      expect send("ann", request) == reply
      expect send("ann", "STATUS ann").contains(" cap=1.30 ")
      expect send("ann", "PLAN ann mon") == "PLAN {intervals_plan}"
      expect send("ann", "PLAN ann wed") == "ERR missing"
    }
  })
}

// ## Several riders

test "nothing that's done for Ann changes Bob's records, or closes his workout" {
  on_monday(:ann_planned, signed_in: ["coach", "ann", "bob"], () => {
    send_all("coach", ["ENROLL bob 1.6 70 60", "PLAN bob mon 0 1 3600 100 0 0 1800"])
    bob_workout = "WORKOUT 2027-01-04 0 1 3600 100 0 0 100"
    expect send("bob", "NEXT bob 0") == bob_workout
    before = records_of("bob")

    for (connection, request, reply) in [
      ("ann", "NEXT ann 0", monday_workout),
      ("ann", "SKIP ann 2027-01-04", "OK"),
      ("ann", "RIDE ann 1 2027-01-04 84", "OK"),
      ("ann", "RECOUNT ann 5", "OK"),
      ("coach", "CAP ann 1.1", "OK"),
      ("coach", "AMEND ann 1 void", "OK"),
      ("coach", "BASELINE ann 2027-01-03 60 50", "OK"),
      ("coach", "PLAN ann mon rest", "OK"),
      ("coach", "ENROLL cy 2 10 10", "OK"),
    ] {
      expect send(connection, request) == reply
      expect records_of("bob") == before
      expect send("bob", "NEXT bob 0") == bob_workout
    }
  })
}

test "Bob gets the same replies whether or not Ann is enrolled, and whatever she has done" {
  on_monday(:empty, signed_in: ["coach", "ann", "bob"], () => {
    history = [
      ("coach", "ENROLL ann 1.3 42 49"),
      ("coach", "PLAN ann mon {intervals_plan}"),
      ("ann", "NEXT ann 0"),
      ("ann", "RIDE ann 1 2027-01-04 84"),
    ]
    for (connection, request) in history[..each(0..=4)] {
      expect not send(connection, request).starts_with("ERR")
    }

    for request in [
      "ENROLL ann 9 50 50",
      "CAP ann 9",
      "PLAN ann mon rest",
      "PLAN ann mon",
      "NEXT ann 0",
      "RIDE ann 1 2027-01-04 84",
      "RIDE ann 2 2027-01-04 84",
      "SKIP ann 2027-01-04",
      "RECOUNT ann 0",
      "AMEND ann 1 void",
      "BASELINE ann 2027-01-03 60 50",
      "BASELINE ann",
      "STATUS ann",
      "RIDES ann 1",
      "PRESCRIBED ann 2027-01-04",
    ] {
      expect send("bob", request) == "ERR denied"
    }

    expect send("bob", "STATUS bob") == "ERR missing"
    send_all("coach", ["ENROLL bob 1.6 70 60"])
    for (request, reply) in [
      ("STATUS bob", "STATUS 2027-01-04 fitness=70.00 fatigue=60.00 cap=1.60 rides=0"),
      ("PLAN bob mon", "ERR missing"),
      ("RIDES bob 1", "RIDES 0"),
      ("PRESCRIBED bob 2027-01-04", "ERR missing"),
      ("SKIP bob 2027-01-04", "ERR missing"),
      ("RIDE bob 2 2027-01-04 5", "ERR gap"),
      ("RIDE bob 1 2027-01-04 5", "OK"),
      ("RIDE bob 2 2027-01-04 5", "OK"),
      ("NEXT bob 1", "WAIT plan"),
    ] {
      expect send("bob", request) == reply
    }

    // Nor does a change to Ann's records wake his device, which would repeat what it waits for.
    _ = send("coach", "CAP ann 1.4")
    expect receive("bob") == ""
  })
}
