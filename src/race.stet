// Both teams leave their starting areas at tick 0, and spread over the grid in order of time.
import bitset { BitSet }
import graph
import ./grid { Cell, Grid, Team }
import ./movement { Route, Ticks, step_ticks }
import ./sight { Span }

// A team's earliest arrival at a cell.
pub data Runner { team: Team, cell: Cell, ticks: Ticks }

// The search has a node for each team at each cell. `discovered` has those with a path, so that
// empty ground can be skipped quickly.
pub type Race { pub readonly grid: Grid, search: graph.Search, discovered: BitSet }

fn node(grid: Grid, team: Team, cell: Cell) -> Size {
  Int(team) * grid.cell_count() + grid.index_of(cell)
}

fn cell_of(grid: Grid, index: Size) -> Cell { grid.cell_at(index % grid.cell_count()) }

pub fn Race.at_start(grid: Grid) -> Race {
  claim identical(result.grid, grid)

  starts = Team.all.flat_map(team => {
    grid.cells().filter(cell => grid.get(cell) == team.start).map(cell => node(grid, team, cell))
  })

  var search = graph.Search.new(Team.all.size * grid.cell_count())

  // allow(slow-guard): the starts are checked once for each race.
  search.start(starts.map(start => graph.Step { to: start, cost: 0 }))
  Race { grid, search, discovered: BitSet.of(starts) }
}

// Returns the race after both teams have gone everywhere that they can.
pub fn Race.finished(grid: Grid) -> Race {
  claim identical(result.grid, grid)

  var race = Race.at_start(grid)
  while race.next_runner() is some(runner) { race.run_on(runner) }
  race
}

// Returns the next arrival. That runner goes no further unless it's passed straight to `run_on`.
pub fn Race.next_runner(edit self) -> Runner? {
  (index, ticks) = try @search.next()
  Runner { team: Team.all[index / @grid.cell_count()], cell: cell_of(@grid, index), ticks }
}

pub fn Race.run_on(edit self, runner: Runner) {
  @grid.each_neighbor(runner.cell, neighbor => {
    if step_ticks(@grid, runner.cell, neighbor) is some(ticks) {
      to = node(@grid, runner.team, neighbor)
      if @search.relax(graph.Step { to, cost: u32(ticks) }) { @discovered.add(to) }
    }
  })
}

// Returns the team's earliest known arrival at a cell.
pub fn Race.ticks(self, team: Team, cell: Cell) -> Ticks? {
  @search.paths.cost(node(@grid, team, cell))
}

// Visits each cell of a span that the team has reached by `now`, which is the latest runner's tick.
// That includes the arrivals at that tick which `next_runner` has yet to return.
pub fn Race.each_runner_in(self, team: Team, span: Span, now: Ticks, visit: fn(Runner)) {
  row_start = node(@grid, team, Cell(0, span.y))
  @discovered.each_in(row_start + span.first, row_start + span.last + 1, index => {
    cell = Cell(index - row_start, span.y)
    if @ticks(team, cell) is some(ticks) and ticks <= now { visit(Runner { team, cell, ticks }) }
  })
}

// Returns the route of the team's earliest known arrival at a cell. The search isn't trusted: the
// path that it proposes is walked again, and the time comes from that walk.
pub fn Race.route(self, team: Team, goal: Cell) -> Route? {
  claim if result is some(route) { route.is_legal(@grid, team, goal) }

  found = try @search.paths.path(node(@grid, team, goal))
  path = found.nodes.map(index => cell_of(@grid, index))
  route = movement.walk(@grid, team, path, goal) else panic("the search took an illegal step")
  if route.ticks != found.cost { panic("the search mistimed a path") }
  route
}
