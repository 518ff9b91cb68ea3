// These tests run the real main on a simulated network, disk and clock.
import tasks
import time
import server/scenarios {
  checkpoint, day, move_clock, power_loss, send_sigterm, start, write_bytes,
}

with scenarios

fn set_clock(timestamp: Str) {
  move_clock((time.parse(timestamp) else panic("that's a timestamp")) - Clock.now())
}

// The scenario begins on a Monday morning.
fn with_server(scenario: fn()) {
  scenarios.run(main, settings: ["--listen", "127.0.0.1:8090"], () => {
    set_clock("2027-01-04T06:00:00Z")
    scenario()
  })
}

// Sends a request on the named connection, which stays open. Returns the reply, which is empty if
// there wasn't one.
fn send(connection: Str, request: Str) -> Text {
  write_bytes(connection, "{request}\n", 10s).bytes().utf8_lossy().trim_end()
}

test "a rider is enrolled once, and stays enrolled through a power failure" {
  with_server(() => {
    expect send("before", "ENROLL ann 1.3 50 50") == "OK"
    expect send("before", "ENROLL ann 1.5 60 60") == "ERR exists"

    power_loss()
    start([])
    expect send("after", "ENROLL ann 1.5 60 60") == "ERR exists"
  })
}

test "a line that isn't a command closes the connection, and a bad argument doesn't" {
  with_server(() => {
    reply = write_bytes("stranger", "ENROLL ann 0 50 50\nHELLO\nENROLL ann 1.3 50 50\n", 1s)
    expect reply.bytes() == "ERR bad\nERR unknown\n"
    expect reply.is_closed()
    expect send("coach", "ENROLL ann 1.3 50 50") == "OK"
  })
}

test "a shutdown doesn't wait for an idle client" {
  with_server(() => {
    expect send("coach", "ENROLL ann 1.3 50 50") == "OK"
    since = checkpoint()
    send_sigterm()
    expect since.exit_codes() == [0]
    elapsed_ms = checkpoint().at - since.at
    expect elapsed_ms < 1000
  })
}

test "a ride raises both averages, which then decay" {
  with_server(() => {
    expect send("ann", "STATUS ann") == "ERR missing"
    expect send("coach", "ENROLL ann 1.3 42 49") == "OK"
    expect send("ann", "RIDE ann 1 2027-01-04 84") == "OK"
    expect send("ann", "STATUS ann")
      == "STATUS 2027-01-04 fitness=44.00 fatigue=61.00 cap=1.30 rides=1"

    move_clock(day)
    expect send("ann", "STATUS ann")
      == "STATUS 2027-01-05 fitness=42.95 fatigue=52.29 cap=1.30 rides=1"

    move_clock(day * -5)
    expect send("ann", "STATUS ann")
      == "STATUS 2027-01-04 fitness=44.00 fatigue=61.00 cap=1.30 rides=1"
  })
}

test "when two different rides are uploaded under one number at once, only one is recorded" {
  with_server(() => {
    expect send("coach", "ENROLL ann 1.3 42 49") == "OK"
    replies = simulate(
      only: [],
      () => tasks.map_index(2, i => send("ann-{i}", "RIDE ann 1 2027-01-04 {i}")),
    )
    expect replies.sorted() == ["ERR conflict", "OK"]
  })
}

test "whatever fails, a confirmed ride is kept, and a retry doesn't count it twice" {
  with_server(() => {
    expect send("coach", "ENROLL ann 1.3 42 49") == "OK"
    reply = simulate(() => send("ann", "RIDE ann 1 2027-01-04 84"))

    recorded = "STATUS 2027-01-04 fitness=44.00 fatigue=61.00 cap=1.30 rides=1"
    if reply == "OK" { expect send("ann-again", "STATUS ann") == recorded }
    expect send("ann-again", "RIDE ann 1 2027-01-04 84") == "OK"

    power_loss()
    start([])
    expect send("ann-later", "STATUS ann") == recorded
  })
}
