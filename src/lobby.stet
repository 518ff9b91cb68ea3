// Where devices wait for their rider's records to change. Nothing here is saved, and nothing here
// decides: a device that's woken asks the engine again.
import server/listener
import server/waiters

// A waiting device also asks again this often, which is how it notices a new day.
const recheck_interval = 1m

// A change isn't used up by the device that sees it, so it can serve any number of them.
const everyone: Size = 1 << 32

pub shared port Lobby = Room { change_count, announce_change, answer_waiter }

pub type Room {
  change_counts: Map<Text, Int> = Map(),
  waiting: waiters.Waiters = waiters.Waiters.new(),
}

pub fn new() -> Room { Room {} }

// All who wait at one key have to want the same thing, so each change has a key of its own.
fn key_after(rider: Str, change_count: Int) -> Text { "{rider} {change_count}" }

pub fn Room.change_count(self, rider: Str) -> Int { @change_counts.get(rider) else 0 }

pub fn Room.announce_change(edit self, rider: Str) {
  key = key_after(rider, @change_count(rider))
  @change_counts.increment(rider)
  @waiting.wake(key, everyone)
}

pub fn Room.answer_waiter(
  edit self,
  rider: Str,
  seen_count: Int,
  query: waiters.Query,
) -> waiters.Reply {
  available: Size = if @change_count(rider) > seen_count { everyone } else { 0 }
  @waiting.answer(query, _ => available)
}

// The count to pass to `wait_for_change`.
pub fn changes_so_far(rider: Str) -> Int { Lobby.change_count(rider) }

// Returns when it's worth asking again. Read `seen_count` before asking the engine, or a change
// that comes just after its answer would be missed.
pub fn wait_for_change(edit connection: listener.Connection, rider: Str, seen_count: Int) {
  key = key_after(rider, seen_count)
  _ = waiters.wait_in_queue(
    edit connection,
    [key],
    recheck_interval,
    waiters.WaitOptions { read_ahead_bytes: 1_024 },
    query => Lobby.answer_waiter(rider, seen_count, query),
    _ => some(true),
  )

  if listener.is_stopping() { fail listener.EndReason.draining }
}
