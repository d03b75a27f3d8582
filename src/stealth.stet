// A team's least exposed route to every cell, of those that are at most `slack` ticks slower than
// its fastest.
//
// A cell never stops being exposed, so it never pays to be there later. A runner therefore goes on
// only if it's less exposed than all who were in its cell before. A route that's within the slack
// at its end is so all the way, so one search serves every goal.
part proofs/stealth

import ./exposure { Exposure, is_exposed }
import ./grid { Cell, Grid, Team }
import ./movement { Route, path_ticks, step_ticks }
import ./race_frontier { RaceRunner }
import ./stealth_frontier { StealthFrontier, StealthRunner, any_matches }
import ./stealth_run { StealthRun, exposed_ticks }
import ./trail { Mark }

pub type Slack = Int where 0 <= it <= 500

// Whether the route is legal, and no other is more than `slack` ticks faster.
pub spec fn is_within(route: Route, slack: Slack, grid: Grid, team: Team, goal: Cell) -> Bool {
  route.is_legal(grid, team, goal) and every other: Route {
    if other.is_legal(grid, team, goal) { route.ticks <= other.ticks + slack }
  }
}

// Whether `found` has the fewest exposed ticks, and then the fewest ticks, of the routes within the
// slack, or is none because no route is legal.
pub spec fn is_least_exposed(
  found: StealthRun?,
  slack: Slack,
  grid: Grid,
  team: Team,
  goal: Cell,
) -> Bool {
  opaque
  match found {
    some(run) => run.is_true_of(grid, team)
      and is_within(run.route.value, slack, grid, team, goal)
      and every other: Route {
        if is_within(other, slack, grid, team, goal) {
          spec exposed = exposed_ticks(grid, team, other.path)
          run.exposed < exposed or (run.exposed == exposed and run.route.value.ticks <= other.ticks)
        }
      }
    none => every other: Route { not other.is_legal(grid, team, goal) }
  }
}

// What a search runs over.
type Course { exposure: Exposure, team: Team, slack: Slack }

// Returns the runner one step on, unless that step isn't legal or uses up more than the slack.
fn Course.step(self, runner: StealthRunner, mark: Mark, to: Cell) -> StealthRunner? {
  step = try step_ticks(@exposure.grid(), runner.cell, to)
  ticks = runner.ticks + step
  fastest = @exposure.race.ticks(@team, to) else panic("the race missed a cell")
  if ticks > fastest + @slack { return none }
  exposed = runner.exposed + if @exposure.exposes(@team, to, ticks) { step } else { 0 }
  StealthRunner { cell: to, ticks: i32(ticks), exposed: i32(exposed), from: mark }
}

pub type Stealth { course: Course, frontier: StealthFrontier }
  claim has_started(@course, @frontier) and are_in_time(@course, @frontier)
  claim every runner in @frontier.moved { has_sneaked_on(@course, @frontier, runner) }

pub spec fn Stealth.is_on(self, grid: Grid, team: Team, slack: Slack) -> Bool {
  identical(@course.exposure.grid(), grid) and @course.team == team and @course.slack == slack
}

pub fn Stealth.new(take exposure: Exposure, team: Team, slack: Slack) -> Stealth {
  require exposure.is_complete()

  claim result.is_on(old exposure.grid(), team, slack)

  course = Course { exposure, team, slack }
  starts = course.exposure.grid().starts(team)
  var frontier = StealthFrontier(course.exposure.grid())
  for at, cell in starts {
    invariant every start in starts[..at] { frontier.has_match(start, 0, 0) }

    proof starts_in_time(course, cell)
    frontier.offer(StealthRunner { cell, ticks: 0, exposed: 0, from: none })
  }

  Stealth { course, frontier }
}

pub fn Stealth.is_finished(self) -> Bool { @frontier.is_done() }

pub fn Stealth.advance(edit self, steps: Int) {
  claim identical(@course, old @course)

  for _ in 0..steps {
    if @is_finished() { return }
    @move_next_runner()
  }
}

fn Stealth.move_next_runner(edit self) {
  claim identical(@course, old @course)

  (runner, mark) = @frontier.next() else return
  sneak_on(@course, edit @frontier, runner, mark)
}

fn sneak_on(course: Course, edit frontier: StealthFrontier, runner: StealthRunner, mark: Mark) {
  proved require are_in_time(course, frontier)
  proved require every earlier in frontier.moved { earlier.ticks <= runner.ticks }

  claim frontier.moved == old frontier.moved and frontier.has_kept_up_with(old frontier)
  claim are_in_time(course, frontier) and has_sneaked_on(course, frontier, runner)

  grid = course.exposure.grid()
  Cell { x: from_x, y: from_y } = runner.cell
  for y in max(from_y - 1, 0)..min(from_y + 2, grid.height) {
    for x in max(from_x - 1, 0)..min(from_x + 2, grid.width) {
      invariant are_in_time(course, frontier)
      invariant every to: Cell {
        if (to.y, to.x) < (y, x) { has_stepped(course, frontier, runner, to) }
      }

      frontier.offer(course.step(runner, mark, Cell(x, y)) else continue)
    }
  }
}

// Returns none if the team can't get there. The trail isn't trusted: the path is walked again, and
// has to take the time and be as exposed as the search found.
pub fn Stealth.run_to(self, goal: Cell) -> StealthRun? {
  require @is_finished()

  claim every grid: Grid {
    every team: Team {
      every slack: Slack {
        if @is_on(grid, team, slack) { is_least_exposed(result, slack, grid, team, goal) }
      }
    }
  }

  proof no_route_is_missed(self, goal)
  best = try @frontier.best(goal)
  path = @frontier.trail.path(best.mark)
  route = movement.walk(@course.exposure.grid(), @course.team, path, goal)
    else panic("the search took an illegal step")
  run = StealthRun.along(@course.exposure, @course.team, route)
  if route.ticks != best.ticks or run.exposed != best.exposed {
    panic("the search mistimed a path")
  }

  run
}
