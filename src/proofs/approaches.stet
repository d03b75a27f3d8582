// Why a symmetric map exposes both teams alike: each watcher and each route has an image.
part of approaches

proof fn exposure_has_an_image(symmetry: Symmetry, grid: Grid, team: Team, cell: Cell, tick: Int) {
  require symmetry.fits(grid)

  spec image = symmetry.cell(grid, cell)
  claim if is_exposed(grid, team, cell, tick) { is_exposed(grid, team.opponent(), image, tick) }

  prove every from: Cell {
    every route: Route {
      if threatens(grid, from, cell)
          and route.is_legal(grid, team.opponent(), from)
          and route.ticks <= tick {
        is_exposed(grid, team.opponent(), image, tick)
      }
    }
  } by {
    sight_has_an_image(symmetry, grid, cell, from)
    cover_has_an_image(symmetry, grid, cell, from)
    prove threatens(grid, symmetry.cell(grid, from), image)
    route_has_an_image(symmetry, grid, team.opponent(), from, route)
  }
}

proof fn paths_are_as_exposed(
  symmetry: Symmetry,
  grid: Grid,
  team: Team,
  path: [Cell],
  image: [Cell],
) {
  require symmetry.fits(grid), image.size == path.size, path_ticks(grid, path) is not none
  require every at, cell in path { image[at] == symmetry.cell(grid, cell) }

  claim exposed_ticks(grid, team.opponent(), image) == exposed_ticks(grid, team, path)

  spec last = path.size - 1
  if last > 0 and path_ticks(grid, path) is some(tick) {
    paths_are_as_exposed(symmetry, grid, team, path[..last], image[..last])
    paths_take_as_long(symmetry, grid, path, image)
    images_pair_up(symmetry, grid, path[last])
    exposure_has_an_image(symmetry, grid, team, path[last], tick)

    // The image of the image is the path again, so it's exposed nowhere that the path isn't.
    exposure_has_an_image(symmetry, grid, team.opponent(), image[last], tick)
  }
}

proof fn image_does_as_well(
  symmetry: Symmetry,
  grid: Grid,
  slack: Slack,
  team: Team,
  goal: Cell,
  found: StealthRun?,
  opposite: StealthRun?,
) {
  spec rival = team.opponent()
  spec image_goal = symmetry.cell(grid, goal)

  require symmetry.fits(grid), is_least_exposed(found, slack, grid, team, goal)
  require is_least_exposed(opposite, slack, grid, rival, image_goal)

  claim if found is some(run) { opposite is some(other) and other.exposed <= run.exposed }

  if found is some(run) {
    spec route = run.route.value
    spec image = Route {
      ticks: route.ticks,
      path: route.path.map(cell => symmetry.cell(grid, cell)),
    }

    paths_take_as_long(symmetry, grid, route.path, image.path)
    paths_are_as_exposed(symmetry, grid, team, route.path, image.path)
    prove every other: Route {
      if other.is_legal(grid, rival, image_goal) { image.ticks <= other.ticks + slack }
    } by {
      route_has_an_image(symmetry, grid, rival, image_goal, other)
    }
  }
}
