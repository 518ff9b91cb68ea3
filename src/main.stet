// workouts --listen HOST:PORT [--data DIR] [--zone NAME]
//
// Prescribes each cyclist's daily workout over TCP. README.md describes the protocol.
// COACH_TOKENS and RIDER_TOKENS each hold name:token pairs, with commas between them.
import cli
import io
import net
import system
import tasks
import tzdata
import zone { Zone }
import server/listener
import server/state_machine
import ./access { Tokens }
import ./calendar
import ./lobby { Lobby }
import ./places { Places }
import ./promises
import ./talk
import ./team { Engine, Team }

data Options is cli.Cli {
  listen: net.Address,  // where devices and coaches connect
  data: cli.File?,      // the folder that holds the records (data by default)
  zone: Text?,          // the team's time zone, such as Europe/Paris (the saved one by default)
}

// The records can only be reached through the function that checks who's asking.
claim never uses state_machine.execute except [talk.respond]
claim never uses state_machine.look_up except [talk.respond]
claim never uses state_machine.call_all except [talk.respond]
claim never uses talk.respond except [talk.handle_connection]

// Only a connection takes or frees a rider's place.
claim never uses Places except [talk.handle_connection]

fn run_listener(address: net.Address, tokens: Tokens, team_zone: Zone) {
  has_listened = listener.serve(
    address.host,
    address.port,
    talk.options,
    port => Console.line("listening on {address.line_with_port(port)}"),
    connection => talk.handle_connection(edit connection, tokens, team_zone),
    talk.send_goodbye,
  )
  if not has_listened { tasks.quit(1) }
}

fn main() {
  system.private_file_modes()  // so that this machine's other users can't read what it saves
  options = cli.read<Options>("workouts")
  if options.zone is some(name) and tzdata.load(name) is none {
    fail cli.invalid("workouts", "--zone isn't a time zone")
  }

  tokens = access.tokens_from_env()
  folder: Path = options.data?.path() else "data"
  with Engine = state_machine.new(), Lobby = lobby.new(), Places = places.new() {
    state_machine.run(
      Engine,
      folder,
      team.new,
      execute: Team.execute,
      look_up: Team.look_up,
      serve: () => {
        team_zone = calendar.open(folder, options.zone) catch io.Error(e) { fail e.error() }
        run_listener(options.listen, tokens, team_zone)
      },
    )
  }
}
