// The state that all connections share, and its rules. A change runs on a draft, so if it fails or
// panics, the state stays as it was and the other connections carry on.
import shared_state { SharedState, Table, Visitor }
import ./arena { Arena, Name }
import ./protocol { Version }
import ./refusal { Refusal }

const max_maps = 1024

pub shared port Shared = SharedState<State>

// One version of a map. It never changes, so whatever is worked out from it belongs together.
pub data Snapshot { version: Version, arena: Frozen<Arena> }

pub type State { maps: Table<Name, Snapshot> = Table(), last_version: Version = 0 }

fn State.visit_tables(edit self, edit visitor: Visitor) { @maps.visit(edit visitor) }

pub fn new() -> SharedState<State> { shared_state.new(State {}, State.visit_tables) }

// Makes `arena` the current version of the named map.
pub fn State.store(edit self, name: Name, arena: Frozen<Arena>) -> Version fails Refusal {
  if @maps.size() >= max_maps and not @maps.has(name) {
    fail Refusal(:full, "the server already has {max_maps} maps")
  }

  @last_version += 1
  @maps.put(name, Snapshot { version: @last_version, arena })
  @last_version
}
