// Both teams leave their starting areas at tick 0, and spread over the grid in order of time.
import ./grid { Cell, Grid, Team }
import ./movement { Route, Ticks, can_arrive, step_ticks }
import ./race_frontier { RaceFrontier, RaceRunner }

pub type Race { pub readonly grid: Grid, pub readonly frontier: RaceFrontier }
  claim every team: Team {
    every cell: Cell {
      if @grid.get(cell) == team.start { @frontier.has_reached(team, cell, 0) }
    }
  }

// Whether no step that the runner could take would get anywhere sooner than is known.
pub spec fn Race.has_run_on(self, runner: RaceRunner) -> Bool {
  opaque
  every to: Cell {
    if step_ticks(@grid, runner.cell, to) is some(ticks) {
      @frontier.has_reached(runner.team, to, runner.ticks + ticks)
    }
  }
}

pub fn Race.at_start(grid: Grid) -> Race {
  claim identical(result.grid, grid)
  claim every runner: RaceRunner {
    if result.frontier.has(runner) {
      result.frontier.is_waiting(runner)
        and runner.ticks == 0
        and grid.get(runner.cell) == runner.team.start
    }
  }

  var frontier = RaceFrontier()
  for y in 0..grid.height {
    for x in 0..grid.width {
      invariant every team: Team {
        every cell: Cell {
          frontier.ticks(team, cell)
            == if (cell.y, cell.x) < (y, x) and grid.get(cell) == team.start {
              some(0)
            } else {
              none
            }
        }
      }

      invariant every runner: RaceRunner {
        if frontier.has(runner) { frontier.is_waiting(runner) }
      }

      here = Cell(x, y)
      team = Team.all.first_where(team => grid.get(here) == team.start) else continue
      frontier.offer(RaceRunner { team, cell: here, ticks: 0 }, none)
    }
  }

  Race { grid, frontier }
}

// Returns the race after both teams have gone everywhere that they can.
pub fn Race.finished(grid: Grid) -> Race {
  claim identical(result.grid, grid)
  claim result.is_unbeaten() and result.is_attained()

  var race = Race.at_start(grid)
  prove every runner: RaceRunner {
    if race.frontier.has(runner) { can_arrive(grid, runner.team, runner.cell, runner.ticks) }
  } by {
    movement.arrives_at_once(grid, runner.team, runner.cell)
  }

  loop {
    // Each new time is one legal step on from an earlier one.
    invariant race.is_attained()
    invariant every other: RaceRunner {
      if race.frontier.has(other) { race.frontier.is_waiting(other) or race.has_run_on(other) }
    }

    runner = race.next_runner() else break
    spec paused = race
    race.run_on(runner)
    proof stays_attained(paused, race, runner)
  }

  prove every team: Team {
    every goal: Cell {
      every route: Route {
        if route.is_legal(grid, team, goal) { race.frontier.has_reached(team, goal, route.ticks) }
      }
    }
  } by {
    keeps_up_with(race, team, route.path, route.ticks)
  }

  race
}

// Whether no legal route gets anywhere sooner than the race did.
pub spec fn Race.is_unbeaten(self) -> Bool {
  every team: Team {
    every goal: Cell {
      every route: Route {
        if route.is_legal(@grid, team, goal) { @frontier.has_reached(team, goal, route.ticks) }
      }
    }
  }
}

// Whether each of the race's times is that of a legal route.
pub spec fn Race.is_attained(self) -> Bool {
  every runner: RaceRunner {
    if @frontier.has(runner) { can_arrive(@grid, runner.team, runner.cell, runner.ticks) }
  }
}

proof fn stays_attained(before: Race, after: Race, runner: RaceRunner) {
  require before.is_attained(), before.frontier.has(runner), identical(after.grid, before.grid)
  require has_only_stepped(before.grid, before.frontier, after.frontier, runner)

  claim after.is_attained()

  prove every other: RaceRunner {
    if after.frontier.has(other) { can_arrive(after.grid, other.team, other.cell, other.ticks) }
  } by {
    movement.arrives_a_step_later(
      after.grid,
      runner.team,
      runner.cell,
      other.cell,
      i32(runner.ticks),
    )
  }
}

// A path can't beat a race in which nobody has stopped before the path's time is up.
pub proof fn keeps_up_with(race: Race, team: Team, path: [Cell], ticks: Int) {
  require path.size > 0,
    race.grid.get(path[0]) == team.start,
    movement.path_ticks(race.grid, path) == ticks
  require every runner: RaceRunner {
    if race.frontier.has(runner) and runner.ticks < ticks { race.has_run_on(runner) }
  }

  claim race.frontier.has_reached(team, path[path.size - 1], ticks)

  spec last = path.size - 1
  if last > 0 and movement.path_ticks(race.grid, path[..last]) is some(earlier) {
    keeps_up_with(race, team, path[..last], earlier)
    if race.ticks(team, path[last - 1]) is some(known) {
      prove race.has_run_on(RaceRunner { team, cell: path[last - 1], ticks: known })
    }
  }
}

// Returns the next arrival. That runner goes no further unless it's passed straight to `run_on`.
pub fn Race.next_runner(edit self) -> RaceRunner? {
  claim every runner: RaceRunner { @has_run_on(runner) == (old self).has_run_on(runner) }

  @frontier.next()
}

pub fn Race.run_on(edit self, runner: RaceRunner) {
  claim @has_run_on(runner)
  claim every other: RaceRunner {
    if (old self).has_run_on(other) { @has_run_on(other) }
  }

  claim has_only_stepped(@grid, old @frontier, @frontier, runner)

  Cell { x: from_x, y: from_y } = runner.cell
  for y in max(from_y - 1, 0)..min(from_y + 2, @grid.height) {
    for x in max(from_x - 1, 0)..min(from_x + 2, @grid.width) {
      invariant has_only_stepped(@grid, old @frontier, @frontier, runner)
      invariant every to: Cell {
        if (to.y, to.x) < (y, x) and step_ticks(@grid, runner.cell, to) is some(ticks) {
          @frontier.has_reached(runner.team, to, runner.ticks + ticks)
        }
      }

      ticks = step_ticks(@grid, runner.cell, Cell(x, y)) else continue
      @frontier.offer(
        RaceRunner { team: runner.team, cell: Cell(x, y), ticks: runner.ticks + ticks },
        runner.cell,
      )
    }
  }
}

// Whether no arrival has been lost, and each new one is a step of the runner's, and is waiting.
pub spec fn has_only_stepped(
  grid: Grid,
  before: RaceFrontier,
  after: RaceFrontier,
  runner: RaceRunner,
) -> Bool {
  (every team: Team {
    every cell: Cell {
      if before.ticks(team, cell) is some(ticks) { after.has_reached(team, cell, ticks) }
    }
  })
    and every other: RaceRunner {
      if not after.has(other) {
        not after.is_waiting(other)
      } else if before.has(other) {
        after.is_waiting(other) == before.is_waiting(other)
      } else {
        after.is_waiting(other)
          and other.team == runner.team
          and step_ticks(grid, runner.cell, other.cell) == other.ticks - runner.ticks
      }
    }
}

// Returns the team's earliest known arrival at a cell.
pub fn Race.ticks(self, team: Team, cell: Cell) -> Ticks? { @frontier.ticks(team, cell) }

// Returns the route of the team's earliest known arrival at a cell. The frontier's path isn't
// trusted: it's walked again, and has to take that time.
pub fn Race.route(self, team: Team, goal: Cell) -> Route? {
  claim if result is some(route) { route.is_legal(@grid, team, goal) }
  claim result?.ticks == @ticks(team, goal)

  ticks = try @ticks(team, goal)
  path = @frontier.path(team, goal)
  route = movement.walk(@grid, team, path, goal) else panic("the search took an illegal step")
  if route.ticks != ticks { panic("the search mistimed a path") }
  route
}
