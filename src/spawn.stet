// How soon each team is exposed in its own starting area.
import format { Flat }
import ./exposure { Exposure, Watcher, is_exposed }
import ./favor { Edge }
import ./grid { Cell, Grid, Team }
import ./movement { Ticks }
import ./threats { Threat }

// The first of a team's starting cells to be exposed.
pub data Overlook { at: Cell, tick: Ticks, watcher: Watcher }

// Whether `found` is a starting cell that's exposed at its tick, with none exposed sooner, or is
// none because no starting cell ever is.
pub spec fn is_earliest(found: Overlook?, grid: Grid, team: Team) -> Bool {
  (if found is some(first) {
    grid.get(first.at) == team.start
      and first.watcher.is_true_of(grid, team, first.at)
      and first.tick == first.watcher.route.value.ticks
  } else {
    true
  })
    and every cell: Cell {
      every tick: Ticks {
        if grid.get(cell) == team.start and is_exposed(grid, team, cell, tick) {
          found is some(first) and first.tick <= tick
        }
      }
    }
}

// A team that's never exposed in its starting area has no overlook.
pub data Spawn { edge: Flat<Edge>, a: Overlook?, b: Overlook? }

pub spec fn Spawn.is_true_of(self, grid: Grid) -> Bool {
  is_earliest(@a, grid, :a)
    and is_earliest(@b, grid, :b)
    and @edge.value.goes_to_fewer(@b?.tick, @a?.tick)
}

pub fn Spawn.new(exposure: Exposure) -> Spawn {
  claim result.is_true_of(exposure.grid())

  (a, b) = (first_overlook(exposure, :a), first_overlook(exposure, :b))

  // The better side is the one that exposes the other sooner.
  Spawn { edge: Flat(favor.by_fewer_ticks(b?.tick, a?.tick)), a, b }
}

fn first_overlook(exposure: Exposure, team: Team) -> Overlook? {
  claim is_earliest(result, exposure.grid(), team)

  starts = exposure.grid().starts(team)
  at = try starts.min_by(cell => rank(cell, exposure.threat(team, cell)))
  watcher = try exposure.watcher(team, at)
  Overlook { at, tick: watcher.route.value.ticks, watcher }
}

// Cells that are never exposed come last.
fn rank(cell: Cell, found: Threat?) -> (Bool, Ticks, Int, Int, Int) {
  threat = found else return (true, 0, 0, 0, 0)
  (false, threat.ticks, cell.distance_squared(threat.at), cell.y, cell.x)
}
