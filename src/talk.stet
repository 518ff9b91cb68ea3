// Handles one connection. A reply is sent only once what it reports is safely on disk.
import error
import net
import time { Date }
import zone { Zone }
import server/listener
import server/state_machine
import ./access { Caller, Tokens }
import ./calendar
import ./lobby { Lobby }
import ./places { Place, Places }
import ./protocol { Request }
import ./refusal { Refusal }
import ./rider { RideCount }
import ./team { Command, Engine, Name, Outcome, Query, Reply, Team }

const max_line_size = 512

pub const options: listener.Options = listener.Options {
  request_read_timeout: 30s,
  shutdown_timeout: 4s,
  files_per_connection: 0,
}

pub fn handle_connection(edit connection: listener.Connection, tokens: Tokens, team_zone: Zone) {
  // Every request is judged as coming from whoever signed in on this connection.
  claim before respond(_, sender, _, _) {
    last access.sign_in(_, _, _) returned signed_in and signed_in == sender
  }

  // A rider is served only while this connection holds one of their places.
  claim before respond(_, sender, _, _) {
    if sender is :rider(name) {
      Places.reserve(name) returned some(_) and Places.release never called
    }
  }

  // A coach takes no place, and a rider takes one at most, which is freed at the end.
  claim before Places.reserve(holder) {
    last access.sign_in(_, _, _) returned :rider(name) and name == holder
  }

  claim Places.reserve.calls.size <= 1
  claim after Places.reserve(_) returned some(_) { Places.release called }

  connection.mark_idle()
  login = protocol.parse_login(connection.read_line(max_line_size))
    else return connection.send("ERR token\n")
  caller = access.sign_in(connection.socket, login, tokens) catch reason {
    return connection.send("ERR {reason.name}\n")
  }

  // The place is held until this function ends.
  _place: Place? = match caller {
    :coach => none
    :rider(name) => Places.reserve(name) else return connection.send("ERR busy\n")
  }

  connection.send("OK\n")
  serve_requests(edit connection, caller, team_zone)
}

fn serve_requests(edit connection: listener.Connection, caller: Caller, team_zone: Zone) {
  loop {
    connection.mark_idle()  // A shutdown doesn't wait for a connection that is between requests.
    line = connection.read_line(max_line_size)
    reply = respond(edit connection, caller, protocol.parse_request(line), team_zone) catch e {
      match e {
        // The client may be speaking another protocol, so its later lines mustn't run as commands.
        Refusal(:unknown) => return connection.send("ERR unknown\n")
        Refusal(reason) => connection.send("ERR {reason.name}\n")
        listener.EndReason(reason) => fail reason
        error.Error(failure) => {
          Log.line("can't serve a request: {failure}")
          return connection.send("ERR down\n")
        }
      }

      continue
    }

    connection.send("{protocol.format_reply(reply)}\n")
  }
}

fn respond(
  edit connection: listener.Connection,
  caller: Caller,
  request: Request,
  team_zone: Zone,
) -> Reply {
  spec is_allowed = access.refusal_for(caller, request) is none

  // Nothing is read or changed for a caller who isn't allowed.
  claim if not is_allowed {
    state_machine.execute never called and state_machine.look_up never called
  }

  // The refusal depends only on the line, so it doesn't even show whether that rider is enrolled.
  claim if not is_allowed {
    if request.action is :change(:malformed_upload(_)) {
      fails Refusal(:bad)
    } else {
      fails Refusal(:denied)
    }
  }

  // The engine gets the request that was allowed, and no other.
  claim before state_machine.execute<Team, Command, Query, Reply>(_, command) {
    command.rider == request.rider
      and identical(request.action, :change(command.change))
      and command.is_from_rider == (caller is :rider(_))
      and command.checks_age_and_conflicts
  }

  claim before state_machine.look_up<Team, Command, Query, Reply, Refusal, Outcome>(_, query) {
    query.rider == request.rider
  }

  // A change is confirmed, and a prescription is sent, only as the engine's answer to the command,
  // which it gives once that's on the disk. A preview isn't enough.
  claim if succeeds and request.action is :change(_) {
    last state_machine.execute<Team, Command, Query, Reply>(_, _) returned saved
      and identical(saved, result)
  }

  // An allowed upload isn't refused before it reaches the engine, which may have to count it.
  claim if is_allowed and request.action is :change(:record(_, _) | :malformed_upload(_)) {
    state_machine.execute called
  }

  // Any change but a prescription may be what a device is waiting for, so it's announced.
  claim if succeeds and request.action is :change(change) and change is not :next(_) {
    any Lobby.announce_change(announced) returned _ { announced == request.rider }
  }

  // A device that was woken any sooner could ask too early, and go back to waiting.
  claim before Lobby.announce_change(_) { state_machine.execute returned _ }

  if access.refusal_for(caller, request) is some(reason) { fail reason }

  Request { rider, action } = request
  match action {
    :change(:next(finished_rides)) =>
      wait_for_prescription(edit connection, rider, finished_rides, team_zone)
    :change(change) => {
      command =
        Command(rider, calendar.today_in(team_zone), change, is_from_rider: caller is :rider(_))
      reply = state_machine.execute(Engine, command)
      Lobby.announce_change(rider)
      reply
    }
    :ask(question) => look_up(Query { rider, today: calendar.today_in(team_zone), question })
  }
}

// Meanwhile it tells the device what it's waiting for, which also finds a connection that has died.
fn wait_for_prescription(
  edit connection: listener.Connection,
  rider: Name,
  finished_rides: RideCount,
  team_zone: Zone,
) -> Reply {
  // Each try has a count read before it, and that's the one it waits on, so no change is missed.
  claim before try_next(_, _, _, _) { lobby.changes_so_far.calls.size == try_next.calls.size + 1 }
  claim before lobby.wait_for_change(_, awaited, count) {
    lobby.changes_so_far.calls.size == try_next.calls.size
      and last lobby.changes_so_far(counted) returned seen
      and seen == count
      and counted == rider
      and awaited == rider
  }

  // A device is told to wait only once its count of rides is saved.
  claim before listener.Connection.send(_, _) {
    any state_machine.execute<Team, Command, Query, Reply>(_, command) returned _ {
      command.rider == rider and command.change is :next(saved) and saved == finished_rides
    }
  }

  var is_retry = false
  loop {
    seen_count = lobby.changes_so_far(rider)
    reply = try_next(rider, finished_rides, calendar.today_in(team_zone), is_retry)
    if reply is not :next(:wait(_)) { return reply }

    is_retry = true
    connection.send("{protocol.format_reply(reply)}\n")
    connection.flush()
    connection.mark_idle()
    lobby.wait_for_change(edit connection, rider, seen_count)
  }
}

// The first try is always a command, which saves the device's count of rides. Every command is
// logged, so a retry begins with a query, and waiting writes nothing more to the disk. The command
// decides afresh, since the records may have changed in between.
fn try_next(rider: Name, finished_rides: RideCount, today: Date, is_retry: Bool) -> Reply {
  if is_retry {
    preview = look_up(Query { rider, today, question: :preview_next(finished_rides) })
    if preview is :next(:wait(_)) { return preview }
  }

  state_machine.execute(Engine, Command(rider, today, :next(finished_rides), is_from_rider: true))
}

fn look_up(query: Query) -> Reply {
  match state_machine.look_up(Engine, query) {
    :answered(reply) => reply
    :refused(reason) => fail reason
  }
}

// The listener calls this whenever a connection ends, unless handle_connection returned normally.
pub fn send_goodbye(socket: net.Conn, reason: listener.EndReason) {
  // A client that finds the server full is told so, once, and nothing here can pass for an "OK".
  claim if reason is :full { Net.write.calls.size == 1 }
  claim before Net.write(_, line) {
    (reason is :full and line == "ERR busy\n") or (reason is :too_long and line == "ERR long\n")
  }

  match reason {
    :full => _ = Net.write(socket, "ERR busy\n")
    :too_long => _ = Net.write(socket, "ERR long\n")
    :draining | :idle | :stopped(_) | :closed | :aborted => {}
  }
}
