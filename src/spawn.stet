// How soon each team is exposed in its own starting area.
import format { Flat }
import ./exposure { Exposure, Watcher }
import ./favor { Edge }
import ./grid { Cell, Team }
import ./movement { Ticks }

// The first of a team's starting cells to be exposed.
pub data Overlook { at: Cell, tick: Ticks, watcher: Watcher }

// A team that's never exposed in its starting area has no overlook.
pub data Spawn { edge: Flat<Edge>, a: Overlook?, b: Overlook? }

pub fn Spawn.new(exposure: Exposure) -> Spawn {
  (a, b) = (first_overlook(exposure, :a), first_overlook(exposure, :b))

  // The better side is the one that exposes the other sooner.
  Spawn { edge: Flat(favor.by_fewer_ticks(b?.tick, a?.tick)), a, b }
}

fn first_overlook(exposure: Exposure, team: Team) -> Overlook? {
  grid = exposure.grid()
  starts = grid.cells().filter(cell => grid.get(cell) == team.start)
  exposed = starts.filter_map(cell => (cell, try exposure.threat(team, cell)))
  (at, threat) = try exposed.min_by(
    ((cell, threat)) => (threat.ticks, cell.distance_squared(threat.at), cell.y, cell.x)
  )

  Overlook { at, tick: threat.ticks, watcher: try exposure.watcher(team, at) }
}
