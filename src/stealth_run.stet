// A route, and the steps of it that are exposed.
import format { Flat }
import ./exposure { Exposure, Watcher, is_exposed }
import ./grid { Cell, Grid, Team }
import ./movement { Route, Ticks, path_ticks, step_ticks }

// Whether a runner who leaves at tick 0, and never waits, is exposed as this path ends.
spec fn ends_exposed(grid: Grid, team: Team, path: [Cell]) -> Bool {
  path.last() is some(end)
    and path_ticks(grid, path) is some(tick)
    and is_exposed(grid, team, end, tick)
}

// The time that a path's exposed steps take.
pub spec fn exposed_ticks(grid: Grid, team: Team, path: [Cell]) -> Int {
  if path.size <= 1 { return 0 }
  last = path.size - 1
  step = step_ticks(grid, path[last - 1], path[last]) else 0
  exposed_ticks(grid, team, path[..last]) + if ends_exposed(grid, team, path) { step } else { 0 }
}

// The cells that a path's exposed steps end on.
spec fn exposed_cells(grid: Grid, team: Team, path: [Cell]) -> [Cell] {
  if path.size <= 1 { return [] }
  last = path.size - 1
  earlier = exposed_cells(grid, team, path[..last])
  if ends_exposed(grid, team, path) { earlier + [path[last]] } else { earlier }
}

// The watcher is that of the first exposed step.
pub data StealthRun {
  route: Flat<Route>,
  exposed: Ticks,
  exposed_at: List<Cell>,
  watcher: Watcher?,
}

pub spec fn StealthRun.is_true_of(self, grid: Grid, team: Team) -> Bool {
  @exposed == exposed_ticks(grid, team, @route.value.path)
    and @exposed_at == exposed_cells(grid, team, @route.value.path)
    and match @exposed_at.first() {
      some(first) => @watcher is some(watcher) and watcher.is_true_of(grid, team, first)
      none => @watcher is none
    }
}

pub fn StealthRun.along(exposure: Exposure, team: Team, route: Route) -> StealthRun {
  require route.path.size > 0

  claim result.route.value == route and result.is_true_of(exposure.grid(), team)

  grid = exposure.grid()
  path = route.path
  var ticks = 0, exposed = 0, exposed_at = List<Cell>()
  for at in 1..path.size {
    invariant path_ticks(grid, path[..at]) == ticks
    invariant exposed == exposed_ticks(grid, team, path[..at])
    invariant exposed_at == exposed_cells(grid, team, path[..at])

    step = step_ticks(grid, path[at - 1], path[at]) else panic("a step isn't legal")
    ticks += step
    if exposure.exposes(team, path[at], ticks) {
      exposed += step
      exposed_at.push(path[at])
    }
  }

  watcher = if exposed_at.first() is some(first) { exposure.watcher(team, first) } else { none }
  StealthRun { route: Flat(route), exposed, exposed_at, watcher }
}
