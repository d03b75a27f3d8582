// Why no route within the slack is less exposed than the search's. Step by step, each is matched by
// a runner who was in the same cell no later and no more exposed.
part of stealth

spec fn Course.is_in_time(self, cell: Cell, ticks: Int) -> Bool {
  @exposure.race.ticks(@team, cell) is some(fastest) and ticks <= fastest + @slack
}

spec fn are_in_time(course: Course, frontier: StealthFrontier) -> Bool {
  every runner: StealthRunner {
    if frontier.has(runner) { course.is_in_time(runner.cell, runner.ticks) }
  }
}

spec fn has_started(course: Course, frontier: StealthFrontier) -> Bool {
  every cell: Cell {
    if course.exposure.grid().get(cell) == course.team.start { frontier.has_match(cell, 0, 0) }
  }
}

// Whether this step of the runner's is matched, if it's legal and in time.
spec fn has_stepped(
  course: Course,
  frontier: StealthFrontier,
  runner: StealthRunner,
  to: Cell,
) -> Bool {
  grid = course.exposure.grid()
  step = step_ticks(grid, runner.cell, to) else return true
  ticks = Int(runner.ticks) + step
  exposed = Int(runner.exposed) + if is_exposed(grid, course.team, to, ticks) { step } else { 0 }
  not course.is_in_time(to, ticks) or frontier.has_match(to, ticks, exposed)
}

spec fn has_sneaked_on(course: Course, frontier: StealthFrontier, runner: StealthRunner) -> Bool {
  every to: Cell { has_stepped(course, frontier, runner, to) }
}

proof fn stays_exposed(grid: Grid, team: Team, cell: Cell, tick: Int, later: Int) {
  claim if tick <= later and is_exposed(grid, team, cell, tick) {
    is_exposed(grid, team, cell, later)
  }
}

proof fn starts_in_time(course: Course, start: Cell) {
  spec race = course.exposure.race.value

  require race.grid.get(start) == course.team.start

  claim course.is_in_time(start, 0)

  if race.ticks(course.team, start) is some(fastest) {
    prove race.frontier.has(RaceRunner { team: course.team, cell: start, ticks: fastest })

    prove every route: Route {
      if route.is_legal(race.grid, course.team, start) { route.ticks >= 0 }
    } by {
      movement.steps_take_time(race.grid, route.path)
    }
  }
}

// A path that's in time at its end was in time a step earlier.
proof fn was_in_time(course: Course, from: Cell, to: Cell, ticks: Int, step: Int) {
  require course.exposure.race.ticks(course.team, from) is not none
  require step_ticks(course.exposure.grid(), from, to) == step, course.is_in_time(to, ticks + step)

  claim course.is_in_time(from, ticks)

  spec race = course.exposure.race.value
  if race.ticks(course.team, from) is some(fastest) {
    movement.arrives_a_step_later(race.grid, course.team, from, to, i32(fastest))
    prove race.frontier.has_reached(course.team, to, fastest + step)
  }
}

proof fn is_matched(stealth: Stealth, path: [Cell], ticks: Int) {
  spec course = stealth.course
  spec grid = course.exposure.grid()

  require stealth.is_finished(), path.size > 0, grid.get(path[0]) == course.team.start
  require path_ticks(grid, path) == ticks, course.is_in_time(path[path.size - 1], ticks)

  claim any_matches(
    stealth.frontier.moved,
    path[path.size - 1],
    ticks,
    exposed_ticks(grid, course.team, path),
  )

  spec last = path.size - 1
  if last > 0 and path_ticks(grid, path[..last]) is some(earlier) {
    movement.steps_take_time(grid, path[..last])
    prove Route { ticks: earlier, path: path[..last] }.is_legal(grid, course.team, path[last - 1])
    was_in_time(course, path[last - 1], path[last], earlier, ticks - earlier)
    is_matched(stealth, path[..last], earlier)
    prove every runner in stealth.frontier.moved {
      if runner.cell == path[last - 1]
          and runner.ticks <= earlier
          and runner.exposed <= exposed_ticks(grid, course.team, path[..last]) {
        any_matches(
          stealth.frontier.moved,
          path[last],
          ticks,
          exposed_ticks(grid, course.team, path),
        )
      }
    } by {
      stays_exposed(grid, course.team, path[last], runner.ticks + ticks - earlier, ticks)
      prove has_stepped(course, stealth.frontier, runner, path[last])
    }
  }
}

proof fn no_route_is_missed(stealth: Stealth, goal: Cell) {
  spec course = stealth.course
  spec grid = course.exposure.grid()

  require stealth.is_finished()

  claim every route: Route {
    if is_within(route, course.slack, grid, course.team, goal) {
      any_matches(
        stealth.frontier.moved,
        goal,
        route.ticks,
        exposed_ticks(grid, course.team, route.path),
      )
    }
  } by {
    spec race = course.exposure.race.value
    if race.ticks(course.team, goal) is some(fastest) {
      prove race.frontier.has(RaceRunner { team: course.team, cell: goal, ticks: fastest })

      prove movement.can_arrive(grid, course.team, goal, fastest)
    }

    movement.steps_take_time(grid, route.path)
    is_matched(stealth, route.path, route.ticks)
  }

  claim if stealth.frontier.best(goal) is none {
    every route: Route { not route.is_legal(grid, course.team, goal) }
  } by {
    spec race = course.exposure.race.value
    if race.ticks(course.team, goal) is some(fastest) {
      prove race.frontier.has(RaceRunner { team: course.team, cell: goal, ticks: fastest })

      prove movement.can_arrive(grid, course.team, goal, fastest)
      prove any route: Route { is_within(route, course.slack, grid, course.team, goal) }
    }
  }
}
