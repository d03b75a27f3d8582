// What it means for an arena to be the same for both teams. Only proofs use this.
import ./cover { protects }
import ./grid { Cell, Grid, Team, Tile }
import ./movement { Route, path_ticks, step_ticks }
import ./sight { can_see, is_clear, line_touches }

// A mirror image or a half turn. The diagonals are those of a square map.
pub type Symmetry = east_west | north_south | half_turn | falling_diagonal | rising_diagonal

pub spec fn Symmetry.cell(self, grid: Grid, cell: Cell) -> Cell {
  if not grid.has(cell) { return cell }
  (x, y) = (grid.width - 1 - cell.x, grid.height - 1 - cell.y)
  match self {
    :east_west => Cell(x, cell.y)
    :north_south => Cell(cell.x, y)
    :half_turn => Cell(x, y)
    :falling_diagonal => Cell(cell.y, cell.x)
    :rising_diagonal => Cell(y, x)
  }
}

spec fn Symmetry.tile(self, tile: Tile) -> Tile {
  (north, south, west, east) = (Tile.drop_north, Tile.drop_south, Tile.drop_west, Tile.drop_east)
  drops = match self {
    :east_west => (north, south, east, west)
    :north_south => (south, north, west, east)
    :half_turn => (south, north, east, west)
    :falling_diagonal => (west, east, north, south)
    :rising_diagonal => (east, west, south, north)
  }

  match tile {
    :floor | :wall | :low_cover | :smoke => tile
    :start_a => :start_b
    :start_b => :start_a
    :drop_north => drops.0
    :drop_south => drops.1
    :drop_west => drops.2
    :drop_east => drops.3
  }
}

// Whether the symmetry swaps the teams, and leaves the rest of the grid as it is.
pub spec fn Symmetry.fits(self, grid: Grid) -> Bool {
  (grid.width == grid.height or self is :east_west | :north_south | :half_turn)
    and every cell: Cell {
      if grid.get(cell) is some(tile) { grid.get(@cell(grid, cell)) == @tile(tile) }
    }
}

// Whatever one team can run, the other can run the image of, in the same time.
pub proof fn route_has_an_image(
  symmetry: Symmetry,
  grid: Grid,
  team: Team,
  goal: Cell,
  route: Route,
) {
  require symmetry.fits(grid), route.is_legal(grid, team, goal)

  claim any image: Route {
    image.is_legal(grid, team.opponent(), symmetry.cell(grid, goal)) and image.ticks == route.ticks
  }

  spec path = route.path.map(cell => symmetry.cell(grid, cell))
  paths_take_as_long(symmetry, grid, route.path, path)
  prove Route { ticks: route.ticks, path }.is_legal(
    grid,
    team.opponent(),
    symmetry.cell(grid, goal),
  )
}

pub proof fn paths_take_as_long(symmetry: Symmetry, grid: Grid, path: [Cell], image: [Cell]) {
  require symmetry.fits(grid), image.size == path.size
  require every at, cell in path { image[at] == symmetry.cell(grid, cell) }

  claim if path_ticks(grid, path) is some(ticks) { path_ticks(grid, image) == ticks }

  spec last = path.size - 1
  if last > 0 {
    paths_take_as_long(symmetry, grid, path[..last], image[..last])
    steps_take_as_long(symmetry, grid, path[last - 1], path[last])
  }
}

proof fn steps_take_as_long(symmetry: Symmetry, grid: Grid, from: Cell, to: Cell) {
  require symmetry.fits(grid)

  claim if step_ticks(grid, from, to) is some(ticks) {
    step_ticks(grid, symmetry.cell(grid, from), symmetry.cell(grid, to)) == ticks
  } by {
    cases symmetry
  }
}

pub proof fn images_pair_up(symmetry: Symmetry, grid: Grid, cell: Cell) {
  require symmetry.fits(grid)

  spec image = symmetry.cell(grid, cell)
  claim symmetry.cell(grid, image) == cell and grid.has(image) == grid.has(cell)
}

proof fn lines_touch_alike(symmetry: Symmetry, grid: Grid, from: Cell, to: Cell, cell: Cell) {
  require symmetry.fits(grid), grid.has(from), grid.has(to), grid.has(cell)

  claim line_touches(from, to, cell) == line_touches(
    symmetry.cell(grid, from),
    symmetry.cell(grid, to),
    symmetry.cell(grid, cell),
  ) by {
    cases symmetry
  }
}

pub proof fn sight_has_an_image(symmetry: Symmetry, grid: Grid, from: Cell, to: Cell) {
  require symmetry.fits(grid), can_see(grid, from, to)

  spec from_image = symmetry.cell(grid, from)
  spec to_image = symmetry.cell(grid, to)
  claim can_see(grid, from_image, to_image)

  prove every cell: Cell {
    if is_clear(grid, from, to) and grid.blocks_sight(cell) {
      not line_touches(from_image, to_image, cell)
    }
  } by {
    lines_touch_alike(symmetry, grid, from, to, symmetry.cell(grid, cell))
  }
}

pub proof fn cover_has_an_image(symmetry: Symmetry, grid: Grid, player: Cell, threat: Cell) {
  require symmetry.fits(grid), grid.has(player), grid.has(threat)

  claim protects(grid, player, threat)
      == protects(grid, symmetry.cell(grid, player), symmetry.cell(grid, threat)) by {
    cases symmetry
  }

  spec x = player.x + (threat.x - player.x).sign()
  spec y = player.y + (threat.y - player.y).sign()
  prove every cell in [player, Cell(x, player.y), Cell(player.x, y), Cell(x, y)] {
    (grid.get(cell) == :low_cover) == (grid.get(symmetry.cell(grid, cell)) == :low_cover)
  }

  lines_touch_alike(symmetry, grid, player, threat, Cell(x, player.y))
  lines_touch_alike(symmetry, grid, player, threat, Cell(player.x, y))
  lines_touch_alike(symmetry, grid, player, threat, Cell(x, y))
}
