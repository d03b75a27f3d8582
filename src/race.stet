// How soon each team can be at each cell, if both leave their starting areas at tick 0.
import graph
import ./grid { Cell, Grid, Team }
import ./movement { Route, Ticks, step_ticks }

pub type Race { pub readonly grid: Grid, paths: List<graph.ShortestPaths> }

pub fn Race.new(grid: Grid) -> Race {
  Race { grid, paths: Team.all.map(team => fastest_paths(grid, team)) }
}

fn fastest_paths(grid: Grid, team: Team) -> graph.ShortestPaths {
  var search = graph.Search.new(grid.cell_count())
  starts = grid.cells().filter(cell => grid.get(cell) == team.start)

  // allow(slow-guard): the starts are checked once for each search.
  search.start(starts.map(cell => graph.Step { to: grid.index_of(cell), cost: 0 }))
  while search.next() is some((index, _)) {
    from = grid.cell_at(index)
    grid.each_neighbor(from, to => {
      if step_ticks(grid, from, to) is some(ticks) {
        _ = search.relax(graph.Step { to: grid.index_of(to), cost: u32(ticks) })
      }
    })
  }

  search.paths
}

// Returns the team's earliest arrival at a cell, or none if it can't get there.
pub fn Race.ticks(self, team: Team, cell: Cell) -> Ticks? {
  @paths[Int(team)].cost(@grid.index_of(cell))
}

// Returns one of the team's fastest routes to a cell. The search isn't trusted: the path that it
// proposes is walked again, and the time comes from that walk.
pub fn Race.route(self, team: Team, goal: Cell) -> Route? {
  claim if result is some(route) { route.is_legal(@grid, team, goal) }

  found = try @paths[Int(team)].path(@grid.index_of(goal))
  path = found.nodes.map(index => @grid.cell_at(index))
  route = movement.walk(@grid, team, path, goal) else panic("the search took an illegal step")
  if route.ticks != found.cost { panic("the search mistimed a path") }
  route
}
