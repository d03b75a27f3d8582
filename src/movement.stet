// The steps that a player may take, and how long they take.
import ./grid { Cell, Grid, Team, Tile }

const straight_ticks = 10
const diagonal_ticks = 14
const climb_ticks = 20

pub type Ticks = Int

// Whether a player may enter or leave a tile by a straight step of `dx` columns and `dy` rows.
fn allows(tile: Tile, dx: Int, dy: Int) -> Bool {
  match tile {
    :floor | :smoke | :start_a | :start_b | :low_cover => true
    :wall => false
    :drop_north => dy == -1
    :drop_south => dy == 1
    :drop_west => dx == -1
    :drop_east => dx == 1
  }
}

fn is_flat(grid: Grid, cell: Cell) -> Bool {
  grid.get(cell) is some(:floor | :smoke | :start_a | :start_b)
}

spec fn drop_toward(from: Cell, to: Cell) -> Tile {
  if to.y < from.y { return :drop_north }
  if to.y > from.y { return :drop_south }
  if to.x < from.x { :drop_west } else { :drop_east }
}

// Returns how long a step takes, or none if it isn't legal.
pub fn step_ticks(grid: Grid, from: Cell, to: Cell) -> Ticks? {
  // A step takes time, and never jumps, leaves the map, enters a wall or cuts a wall's corner.
  claim if result is some(ticks) {
    ticks > 0
      and (to.x - from.x).abs() <= 1
      and (to.y - from.y).abs() <= 1
      and grid.has(to)
      and every cell in [from, to, Cell(from.x, to.y), Cell(to.x, from.y)] {
        not grid.is_wall(cell)
      }
  }

  // Nobody gets onto or off a drop except by going the way that it points.
  claim if result is not none {
    every cell in [from, to] {
      match grid.get(cell) {
        some(:drop_north) => to.x == from.x and to.y < from.y
        some(:drop_south) => to.x == from.x and to.y > from.y
        some(:drop_west) => to.y == from.y and to.x < from.x
        some(:drop_east) => to.y == from.y and to.x > from.x
        else => true
      }
    }
  }

  // A straight step is open wherever there's no wall, and no drop that points another way.
  claim if (to.x - from.x).abs() + (to.y - from.y).abs() == 1 and every cell in [from, to] {
    grid.get(cell) is some(:floor | :smoke | :start_a | :start_b | :low_cover)
      or grid.get(cell) == drop_toward(from, to)
  } {
    result == if grid.get(to) == :low_cover { 30 } else { 10 }
  }

  // A diagonal one needs floor all around the corner that it crosses.
  claim if (to.x - from.x).abs() == 1 and (to.y - from.y).abs() == 1 {
    spec is_open = every cell in [from, to, Cell(from.x, to.y), Cell(to.x, from.y)] {
      grid.get(cell) is some(:floor | :smoke | :start_a | :start_b)
    }

    result == if is_open { some(14) } else { none }
  }

  (dx, dy) = (to.x - from.x, to.y - from.y)
  (left, entered) = (try grid.get(from), try grid.get(to))
  if dx.abs() == 1 and dy.abs() == 1 {
    square = [from, to, Cell(from.x, to.y), Cell(to.x, from.y)]
    if square.all(cell => is_flat(grid, cell)) { diagonal_ticks } else { none }
  } else if dx.abs() + dy.abs() == 1 and allows(left, dx, dy) and allows(entered, dx, dy) {
    if entered is :low_cover { straight_ticks + climb_ticks } else { straight_ticks }
  } else {
    none
  }
}

// An arrival time, and the cells that a player runs through to make it.
pub data Route { ticks: Ticks, path: List<Cell> }

// The time that a path takes, or none if one of its steps isn't legal.
pub spec fn path_ticks(grid: Grid, path: [Cell]) -> Int? {
  if path.size <= 1 { return 0 }
  last = path.size - 1
  (try path_ticks(grid, path[..last])) + (try step_ticks(grid, path[last - 1], path[last]))
}

// Whether the route leads from the team's starting area to `goal` in exactly its ticks.
pub spec fn Route.is_legal(self, grid: Grid, team: Team, goal: Cell) -> Bool {
  @path.size > 0
    and grid.get(@path[0]) == team.start
    and @path[@path.size - 1] == goal
    and path_ticks(grid, @path) == @ticks
}

// Whether some legal route of the team gets to `goal` in exactly this time.
pub spec fn can_arrive(grid: Grid, team: Team, goal: Cell, ticks: Int) -> Bool {
  opaque
  any route: Route { route.is_legal(grid, team, goal) and route.ticks == ticks }
}

pub proof fn arrives_at_once(grid: Grid, team: Team, start: Cell) {
  require grid.get(start) == team.start

  claim can_arrive(grid, team, start, 0)

  prove Route { ticks: 0, path: [start] }.is_legal(grid, team, start)
}

pub proof fn arrives_a_step_later(grid: Grid, team: Team, from: Cell, to: Cell, ticks: i32) {
  require can_arrive(grid, team, from, ticks)

  claim if step_ticks(grid, from, to) is some(step) {
    can_arrive(grid, team, to, Int(ticks) + step)
  }

  if step_ticks(grid, from, to) is some(step) {
    prove every route: Route {
      if route.is_legal(grid, team, from) and route.ticks == ticks {
        can_arrive(grid, team, to, Int(ticks) + step)
      }
    } by {
      steps_take_time(grid, route.path)
      spec path = route.path + [to]
      prove Route { ticks: Int(ticks) + step, path }.is_legal(grid, team, to)
    }
  }
}

pub proof fn steps_take_time(grid: Grid, path: [Cell]) {
  claim if path_ticks(grid, path) is some(ticks) { 0 <= ticks and path.size <= ticks + 1 }

  if path.size > 1 { steps_take_time(grid, path[..path.size - 1]) }
}

// Whether the second grid is the first, with any amount of its floor turned into smoke.
pub spec fn adds_only_smoke(before: Grid, after: Grid) -> Bool {
  every cell: Cell {
    after.get(cell) == before.get(cell)
      or (before.get(cell) == :floor and after.get(cell) == :smoke)
  }
}

pub proof fn smoke_slows_no_path(before: Grid, after: Grid, path: [Cell]) {
  require adds_only_smoke(before, after)

  claim path_ticks(after, path) == path_ticks(before, path)

  if path.size > 1 { smoke_slows_no_path(before, after, path[..path.size - 1]) }
}

// Whether `found` is a legal route that no other beats, or is none because no route is legal.
pub spec fn is_fastest(found: Route?, grid: Grid, team: Team, goal: Cell) -> Bool {
  (if found is some(route) { route.is_legal(grid, team, goal) } else { true })
    and every other: Route {
      if other.is_legal(grid, team, goal) { found is some(route) and route.ticks <= other.ticks }
    }
}

// Whether neither team has a legal route to `goal`.
pub spec fn is_unreachable(grid: Grid, goal: Cell) -> Bool {
  every route: Route {
    not route.is_legal(grid, :a, goal) and not route.is_legal(grid, :b, goal)
  }
}

// Walks a path and times it. Returns none unless it leads from the team's starting area to `goal`.
pub fn walk(grid: Grid, team: Team, path: [Cell], goal: Cell) -> Route? {
  claim if result is some(route) { route.is_legal(grid, team, goal) }

  if grid.get(try path.first()) != team.start or path.last() != goal { return none }
  var ticks = 0
  for at in 1..path.size {
    // The part that has been walked is legal, and takes `ticks`.
    invariant path_ticks(grid, path[..at]) == ticks

    ticks += try step_ticks(grid, path[at - 1], path[at])
  }

  Route { ticks, path: copy path }
}
