// The state that all connections share, and its rules. A change runs on a draft, so if it fails or
// panics, the state stays as it was and the other connections carry on.
import shared_state { SharedState, Table, Visitor }
import ./arena { Arena, Name, Placement }
import ./protocol { Version }
import ./refusal { Refusal }
import ./region { Region }

const max_maps = 1024

pub shared port Shared = SharedState<State>

// One version of a map. It never changes, so whatever is worked out from it belongs together.
pub data Snapshot { version: Version, arena: Frozen<Arena> }

pub type State { maps: Table<Name, Snapshot> = Table(), last_version: Version = 0 }

fn State.visit_tables(edit self, edit visitor: Visitor) { @maps.visit(edit visitor) }

pub fn new() -> SharedState<State> { shared_state.new(State {}, State.visit_tables) }

pub fn State.map_names(self) -> List<Name> { @maps.keys().sorted() }

// Returns a map's current version, which has to be the expected one if there's any.
pub fn State.snapshot(self, name: Name, expected: Version?) -> Snapshot fails Refusal {
  claim if succeeds { expected is none or expected == result.version }

  current = @maps.get(name) else fail Refusal(:no_such_map, "no map is named {name}")
  if expected is some(version) and version != current.version {
    fail Refusal(:stale_version, "the map is now at version {current.version}")
  }

  current
}

// A map's version after a change, and where it differs from the one before.
pub data Revision { version: Version, changed: Region? }

// Makes `arena` the current version of the named map. If nothing differs, the version stays.
pub fn State.store(edit self, name: Name, arena: Frozen<Arena>) -> Revision fails Refusal {
  changed = match @maps.get(name) {
    some(current) => region.changed(current.arena.value, arena.value)
      else return Revision { version: current.version, changed: none }
    none if @maps.size() >= max_maps =>
      fail Refusal(:full, "the server already has {max_maps} maps")
    none => region.whole(arena.grid)
  }

  @last_version += 1
  @maps.put(name, Snapshot { version: @last_version, arena })
  Revision { version: @last_version, changed }
}

pub fn State.place(edit self, name: Name, expected: Version?, tiles: [Placement]) -> Revision
    fails Refusal {
  @store(name, Frozen.of(@snapshot(name, expected).arena.edited(tiles)))
}

pub fn State.delete(edit self, name: Name, expected: Version?) fails Refusal {
  _ = @snapshot(name, expected)
  @maps.remove(name)
}
