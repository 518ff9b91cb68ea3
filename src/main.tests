// These tests run the real main on a simulated network, disk and clock.
import server/scenarios { checkpoint, power_loss, send_sigterm, start, write_bytes }

with scenarios

fn with_server(scenario: fn()) {
  scenarios.run(main, settings: ["--listen", "127.0.0.1:8090"], scenario)
}

// Sends a request on the named connection, which stays open. Returns the reply, which is empty if
// there wasn't one.
fn send(connection: Str, request: Str) -> Text {
  write_bytes(connection, "{request}\n", 10s).bytes().utf8_lossy().trim_end()
}

test "a rider is enrolled once, and stays enrolled through a power failure" {
  with_server(() => {
    expect send("before", "ENROLL ann 1.3 50 50") == "OK"
    expect send("before", "ENROLL ann 1.5 60 60") == "ERR exists"

    power_loss()
    start([])
    expect send("after", "ENROLL ann 1.5 60 60") == "ERR exists"
  })
}

test "a line that isn't a command closes the connection, and a bad argument doesn't" {
  with_server(() => {
    reply = write_bytes("stranger", "ENROLL ann 0 50 50\nHELLO\nENROLL ann 1.3 50 50\n", 1s)
    expect reply.bytes() == "ERR bad\nERR unknown\n"
    expect reply.is_closed()
    expect send("coach", "ENROLL ann 1.3 50 50") == "OK"
  })
}

test "a shutdown doesn't wait for an idle client" {
  with_server(() => {
    expect send("coach", "ENROLL ann 1.3 50 50") == "OK"
    since = checkpoint()
    send_sigterm()
    expect since.exit_codes() == [0]
    elapsed_ms = checkpoint().at - since.at
    expect elapsed_ms < 1000
  })
}
