// The lines that a connection takes, when it's closed, and how many a rider may have.
import tasks
import server/scenarios { checkpoint, close, set_disk_fault, wait, write_bytes }
import ../main {
  on_monday, on_thursday, receive, restart, send, send_all, sign_in, stop, thursday_workout,
}

with scenarios

// ## Lines and silence

test "a line that isn't a command closes the connection, and a bad argument doesn't" {
  on_monday(:empty, signed_in: ["coach", "coach-2"], () => {
    reply = write_bytes("coach-2", "ENROLL ann 0 50 50\nHELLO\nENROLL ann 1.3 50 50\n", 1s)
    expect reply.bytes() == "ERR bad\nERR unknown\n"
    expect reply.is_closed()
    send_all("coach", ["ENROLL ann 1.3 50 50"])
  })
}

test "a line may have extra spaces, a tab, a carriage return and leading zeros" {
  on_thursday(:ann_planned, signed_in: ["ann"], () => {
    expect send("ann", "  NEXT\tann 0\r") == thursday_workout
    send_all("ann", ["RIDE ann 01 2027-01-07 007"])
    expect send("ann", "RIDES ann 1") == "RIDES 1\n1 2027-01-07 7"
  })
}

test "a command in lower case, or a second login, closes the connection" {
  on_thursday(:ann_planned, signed_in: ["ann"], () => {
    line = each("status ann", ann_login, "LOGIN coach the-secret-token-of-coach")
    reply = write_bytes("ann", "{line}\n", 1s)
    expect reply.bytes() == "ERR unknown\n" and reply.is_closed()
  })
}

test "no part of a line that's over 512 bytes runs as a command" {
  on_monday(:ann_enrolled, signed_in: ["coach", "ann"], () => {
    send_all("coach", ["CAP ann 1.4".pad_end(512)])
    reply = write_bytes("coach", "{"CAP ann 1.5".pad_end(513)}\nCAP ann 1.6\n", 1s)
    expect reply.bytes() == "ERR long\n" and reply.is_closed()
    expect send("ann", "STATUS ann").contains(" cap=1.40 ")
  })
}

test "a connection that isn't waiting is closed after a minute of silence" {
  on_monday(:ann_enrolled, signed_in: ["ann"], () => {
    wait(55s)
    expect not write_bytes("ann", "", 1s).is_closed()
    wait(5s)
    expect write_bytes("ann", "", 1s).is_closed()
  })
}

test "a shutdown doesn't wait for an idle client" {
  on_monday(:ann_enrolled, signed_in: ["coach", "ann"], () => {
    since = checkpoint()
    stop(:stopped)
    expect since.exit_codes() == [0]
    elapsed_ms = checkpoint().at - since.at
    expect elapsed_ms < 1000
  })
}

// ## A rider's 16 places

const ann_login = "LOGIN rider the-secret-token-of-ann"

// The request that follows the login would show if it ran.
fn expect_no_place_for_ann() {
  reply = write_bytes("ann-extra", "{ann_login}\nSTATUS ann\n", 1s)
  expect reply.bytes() == "ERR busy\n" and reply.is_closed()
  close("ann-extra")
}

fn sign_in_and_wait(device: Str) {
  sign_in(device)
  expect send(device, "NEXT ann 1") == "WAIT ride 1"
}

test "a rider's 17th connection is refused, and the 16 and everyone else are served" {
  on_thursday(:both_planned, signed_in: ["coach"], () => {
    for i in 0..16 { sign_in_and_wait("ann-{i}") }
    expect_no_place_for_ann()

    sign_in("bob")
    expect send("bob", "NEXT bob 0") == thursday_workout
    _ = tasks.map_index(20, i => sign_in("coach-{i}"))
    send_all("coach", ["RIDE ann 1 2027-01-07 0"])
    for i in 0..16 { expect receive("ann-{i}") == thursday_workout }
  })
}

test "a place is free again after a hang-up, a wrong line or a minute of silence" {
  on_thursday(:ann_planned, () => {
    for i in 0..13 { sign_in_and_wait("ann-{i}") }
    for device in ["ann-unknown", "ann-long", "ann-silent"] { sign_in(device) }

    close("ann-12")
    expect send("ann-unknown", "HELLO") == "ERR unknown"
    expect send("ann-long", "x".repeat(513)) == "ERR long"
    wait(1m)
    expect write_bytes("ann-silent", "", 1s).is_closed()

    for i in 0..4 { sign_in("ann-new-{i}") }
    expect_no_place_for_ann()
    for i in 0..12 { expect receive("ann-{i}") == "WAIT ride 1" }
  })
}

test "a place is free again after a failed save, or a line that's never finished" {
  on_thursday(:ann_planned, () => {
    for i in 0..16 { sign_in("ann-{i}") }
    match each("full disk", "stalled line", "cut-off line") {
      "full disk" => {
        set_disk_fault(:full)
        expect send("ann-0", "RECOUNT ann 0") == "ERR down"
      }
      "stalled line" => expect write_bytes("ann-0", "STATUS", 40s).is_closed()
      else => {
        _ = write_bytes("ann-0", "STATUS", 1s)
        close("ann-0")
      }
    }

    sign_in("ann-new")
    expect_no_place_for_ann()
  })
}

test "of 40 logins at once, just 16 are accepted, and as many again once they've ended" {
  on_thursday(:ann_planned, () => {
    replies = simulate(only: [], () => tasks.map_index(40, i => send("ann-{i}", ann_login)))
    expect replies.count(reply => reply == "OK") == 16
    expect replies.count(reply => reply == "ERR busy") == 24

    for i in 0..40 { close("ann-{i}") }
    for i in 0..16 { sign_in("ann-{i}") }
    expect_no_place_for_ann()
  })
}

test "a rider who isn't enrolled has the limit, and a coach of the same name doesn't" {
  on_monday(:empty, () => {
    restart(:stopped, variables: ["COACH_TOKENS=ann:the-secret-token-of-coach"])
    for i in 0..17 { sign_in("coach-{i}") }
    for i in 0..16 { sign_in("ann-{i}") }
    expect_no_place_for_ann()
    sign_in("coach-last")
  })
}

test "a rider who has two tokens has 16 connections in all" {
  on_monday(:empty, () => {
    tokens = "RIDER_TOKENS=ann:the-secret-token-of-ann,ann:the-secret-token-of-phone"
    restart(:stopped, variables: [tokens])
    for i in 0..16 { sign_in("phone-{i}") }
    expect_no_place_for_ann()
  })
}

// ## Generated logins and endings

type Owner = ann | bob
type Sequel = stays | waits | hangs_up | hangs_up_waiting | sends_unknown | sends_long
type Visit = log_in(Owner, Sequel) | hang_up_oldest(Owner) | silence
type Visits = List<Visit> where it.size <= 8

data Device { name: Text, owner: Owner, is_waiting: Bool }

// Tries a login, and keeps `connected` as the signed-in connections that haven't ended.
fn log_in(edit connected: List<Device>, name: Str, owner: Owner, sequel: Sequel) {
  reply = write_bytes(name, "LOGIN rider the-secret-token-of-{owner.name}\n", 1s)
  if connected.count(device => device.owner == owner) == 16 {
    expect reply.bytes() == "ERR busy\n" and reply.is_closed()
    return
  }

  expect reply.bytes() == "OK\n"
  match sequel {
    :stays | :hangs_up => {}
    :waits | :hangs_up_waiting => expect send(name, "NEXT {owner.name} 1") == "WAIT ride 1"
    :sends_unknown => expect send(name, "HELLO") == "ERR unknown"
    :sends_long => expect send(name, "x".repeat(513)) == "ERR long"
  }

  if sequel is :hangs_up | :hangs_up_waiting { close(name) }
  if sequel is :stays | :waits {
    connected.push(Device { name, owner, is_waiting: sequel is :waits })
  }
}

test "a rider's login is refused just when they have 16 connections that haven't ended" (
  visits: Visits,
) {
  on_thursday(:both_planned, () => {
    var connected = List<Device>()
    for owner in Owner.all {
      for i in 0..14 {
        log_in(edit connected, "first-{owner.name}-{i}", owner, :waits)
      }
    }

    for index, visit in visits {
      match visit {
        :log_in(owner, sequel) => log_in(edit connected, "visit-{index}", owner, sequel)
        :hang_up_oldest(owner) => {
          oldest = connected.find_where(device => device.owner == owner) else panic("14 began")
          close(connected.remove(oldest).name)
        }
        :silence => {
          wait(61s)
          connected.retain(device => device.is_waiting)
        }
      }
    }

    // Each rider ends by using up their places, and trying for one more.
    for owner in Owner.all {
      for i in connected.count(device => device.owner == owner)..=16 {
        log_in(edit connected, "last-{owner.name}-{i}", owner, :stays)
      }
    }
  })
}
