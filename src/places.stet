// Limits each rider's signed-in connections, so that one rider can't fill the server. Nothing here
// is saved. A panic here would end the whole server.
must only panic explicitly

const max_per_rider = 16

pub shared port Places = Register { reserve, release }

// A connection's task owns this, so the place is freed however that task ends.
pub unique type Place { rider: Text, id: Int } cleanup Places.release(rider, id)

pub type Register { held: Map<Text, Set<Int>> = Map(), next_id: Int = 0 }
  // **At most 16.**
  claim every _, ids in @held { ids.size <= 16 }

  // A new place never gets the id of one that's held.
  claim every _, ids in @held {
    every id in ids { id < @next_id }
  }

pub fn new() -> Register { Register {} }

pub fn Register.reserve(edit self, rider: Str) -> Place? {
  // A rider is refused just when they already hold 16.
  claim (result is none) == ((old self).count_for(rider) == 16)
  claim if result is some(place) {
    place.rider == rider
      and @holds(rider, place.id)
      and not (old self).holds(rider, place.id)
      and @count_for(rider) == (old self).count_for(rider) + 1
  } else {
    @count_for(rider) == (old self).count_for(rider)
  }

  claim every other: Text {
    other == rider or identical(@held.get(other), (old @held).get(other))
  }

  edit ids = @held.get_or_insert(rider, Set())
  if ids.size >= max_per_rider { return none }

  id = @next_id
  @next_id += 1
  ids.add(id)
  Place { rider, id }
}

// A cleanup may run twice. So this goes by the id, and a repeat frees no other connection's place.
pub fn Register.release(edit self, rider: Str, id: Int) {
  claim not @holds(rider, id)
  claim @count_for(rider)
    == (old self).count_for(rider) - if (old self).holds(rider, id) { 1 } else { 0 }
  claim every other: Text {
    other == rider or identical(@held.get(other), (old @held).get(other))
  }

  if edit @held.get(rider) is some(ids) { ids.swap_remove(id) }
}

spec fn Register.count_for(self, rider: Str) -> Int { @held.get(rider)?.size else 0 }

spec fn Register.holds(self, rider: Str, id: Int) -> Bool {
  @held.get(rider) is some(ids) and ids.has(id)
}
