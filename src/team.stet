// The saved state: every rider, with the commands that change one and the queries that read one.
// A restart runs the logged commands again, so each carries the date on which it was given.
import bytes { Bytes }
import time { Date }
import server/state_machine
import ./load { Cap, Load }
import ./refusal { Refusal }
import ./rider { Rider }

const max_riders = 1_000

pub shared port Engine = state_machine.Machine<Team, Command, Query, Reply, Refusal, Reply>

pub type Name = Text where 1 <= it.size <= 64

pub type Team { riders: Map<Name, Rider> = Map() }
pub Team is Bytes

pub type Change = enroll(cap: Cap, starting_load: Load)

pub data Command { rider: Name, today: Date, change: Change }
pub Command is Bytes

pub data Query {}

pub type Reply = ok

pub fn new() -> Team { Team {} }

// The engine rolls nothing back, so a command has to refuse before it edits.
pub fn Team.execute(edit self, command: Command) -> Reply fails Refusal {
  claim if fails { identical(self, old self) }

  Command { rider: name, today, change } = command
  match change {
    :enroll(cap, starting_load) => @enroll(name, Rider.new(cap, starting_load, today))
  }

  :ok
}

pub fn Team.look_up(self, _query: Query) -> Reply { :ok }

fn Team.enroll(edit self, name: Name, take newcomer: Rider) {
  if @riders.has(name) { fail Refusal.exists }
  if @riders.size >= max_riders { fail Refusal.full }
  @riders[name] = newcomer
}
