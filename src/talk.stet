// Handles one connection. A reply is sent only once what it reports is safely on disk.
import error
import net
import zone { Zone }
import server/listener
import server/state_machine
import ./access { Caller, Tokens }
import ./protocol { Request }
import ./refusal { Refusal }
import ./team { Command, Engine, Query, Reply }

const max_line_size = 512

pub const options: listener.Options = listener.Options {
  request_read_timeout: 30s,
  shutdown_timeout: 4s,
  files_per_connection: 0,
}

pub fn handle_connection(edit connection: listener.Connection, tokens: Tokens, team_zone: Zone) {
  connection.mark_idle()
  login = protocol.parse_login(connection.read_line(max_line_size))
    else return connection.send("ERR token\n")
  caller = access.sign_in(connection.socket, login, tokens) catch reason {
    return connection.send("ERR {reason.name}\n")
  }

  connection.send("OK\n")
  serve_requests(edit connection, caller, team_zone)
}

fn serve_requests(edit connection: listener.Connection, caller: Caller, team_zone: Zone) {
  loop {
    connection.mark_idle()  // A shutdown doesn't wait for a connection that is between requests.
    line = connection.read_line(max_line_size)
    reply = respond(caller, protocol.parse_request(line), team_zone) catch e {
      match e {
        // The client may be speaking another protocol, so its later lines mustn't run as commands.
        Refusal(:unknown) => return connection.send("ERR unknown\n")
        Refusal(reason) => connection.send("ERR {reason.name}\n")
        error.Error(failure) => {
          Log.line("can't serve a request: {failure}")
          return connection.send("ERR down\n")
        }
      }

      continue
    }

    connection.send("{protocol.format_reply(reply)}\n")
  }
}

fn respond(caller: Caller, request: Request, team_zone: Zone) -> Reply {
  if not access.is_allowed(caller, request) { fail Refusal.denied }

  today = team_zone.to_local(Clock.now()).date
  match request.action {
    :change(change) =>
      state_machine.execute(Engine, Command { rider: request.rider, today, change })
    :ask(question) => look_up(Query { rider: request.rider, today, question })
  }
}

fn look_up(query: Query) -> Reply {
  match state_machine.look_up(Engine, query) {
    :answered(reply) => reply
    :refused(reason) => fail reason
  }
}

// The listener calls this whenever a connection ends, unless handle_connection returned normally.
pub fn send_goodbye(socket: net.Conn, reason: listener.EndReason) {
  match reason {
    :full => _ = Net.write(socket, "ERR busy\n")
    :too_long => _ = Net.write(socket, "ERR long\n")
    :draining | :idle | :stopped(_) | :closed | :aborted => {}
  }
}
