// A team's least exposed route to every cell, of those that are at most `slack` ticks slower than
// its fastest.
//
// A cell never stops being exposed, so it never pays to be there later. A runner therefore goes on
// only if it's less exposed than all who were in its cell before. A route that's within the slack
// at its end is so all the way, so one search serves every goal.
part proofs/stealth

import ./exposure { Exposure, is_exposed }
import ./frontier
import ./grid { Cell, Grid, Team }
import ./movement { Route, path_ticks, step_ticks }
import ./run { Run, exposed_ticks }
import ./runners { Runner, Runners, any_matches }
import ./trail { Mark }

pub type Slack = Int where 0 <= it <= 500

// Whether the route is legal, and no other is more than `slack` ticks faster.
pub spec fn is_within(route: Route, slack: Slack, grid: Grid, team: Team, goal: Cell) -> Bool {
  route.is_legal(grid, team, goal) and every other: Route {
    if other.is_legal(grid, team, goal) { route.ticks <= other.ticks + slack }
  }
}

// Whether `found` has the fewest exposed ticks, and then the fewest ticks, of the routes within the
// slack, or is none because no route is legal.
pub spec fn is_least_exposed(
  found: Run?,
  slack: Slack,
  grid: Grid,
  team: Team,
  goal: Cell,
) -> Bool {
  opaque
  match found {
    some(run) => run.is_true_of(grid, team)
      and is_within(run.route.value, slack, grid, team, goal)
      and every other: Route {
        if is_within(other, slack, grid, team, goal) {
          spec exposed = exposed_ticks(grid, team, other.path)
          run.exposed < exposed or (run.exposed == exposed and run.route.value.ticks <= other.ticks)
        }
      }
    none => every other: Route { not other.is_legal(grid, team, goal) }
  }
}

// What a search runs over.
type Course { exposure: Exposure, team: Team, slack: Slack }

// Returns the runner one step on, unless that step isn't legal or uses up more than the slack.
fn Course.step(self, runner: Runner, mark: Mark, to: Cell) -> Runner? {
  step = try step_ticks(@exposure.grid(), runner.cell, to)
  ticks = runner.ticks + step
  fastest = @exposure.race.ticks(@team, to) else panic("the race missed a cell")
  if ticks > fastest + @slack { return none }
  exposed = runner.exposed + if @exposure.exposes(@team, to, ticks) { step } else { 0 }
  Runner { cell: to, ticks: i32(ticks), exposed: i32(exposed), from: mark }
}

pub type Stealth { course: Course, runners: Runners }
  claim has_started(@course, @runners) and are_in_time(@course, @runners)
  claim every runner in @runners.moved { has_run_on(@course, @runners, runner) }

pub spec fn Stealth.is_on(self, grid: Grid, team: Team, slack: Slack) -> Bool {
  identical(@course.exposure.grid(), grid) and @course.team == team and @course.slack == slack
}

pub fn Stealth.new(take exposure: Exposure, team: Team, slack: Slack) -> Stealth {
  require exposure.is_complete()

  claim result.is_on(old exposure.grid(), team, slack)

  course = Course { exposure, team, slack }
  starts = course.exposure.grid().starts(team)
  var runners = Runners(course.exposure.grid())
  for at, cell in starts {
    invariant every start in starts[..at] { runners.has_match(start, 0, 0) }

    proof starts_in_time(course, cell)
    runners.offer(Runner { cell, ticks: 0, exposed: 0, from: none })
  }

  Stealth { course, runners }
}

pub fn Stealth.is_finished(self) -> Bool { @runners.are_done() }

pub fn Stealth.advance(edit self, steps: Int) {
  claim identical(@course, old @course)

  for _ in 0..steps {
    if @is_finished() { return }
    @move_next_runner()
  }
}

fn Stealth.move_next_runner(edit self) {
  claim identical(@course, old @course)

  (runner, mark) = @runners.next() else return
  run_on(@course, edit @runners, runner, mark)
}

fn run_on(course: Course, edit runners: Runners, runner: Runner, mark: Mark) {
  proved require are_in_time(course, runners)
  proved require every earlier in runners.moved { earlier.ticks <= runner.ticks }

  claim runners.moved == old runners.moved and runners.keep_up_with(old runners)
  claim are_in_time(course, runners) and has_run_on(course, runners, runner)

  grid = course.exposure.grid()
  Cell { x: from_x, y: from_y } = runner.cell
  for y in max(from_y - 1, 0)..min(from_y + 2, grid.height) {
    for x in max(from_x - 1, 0)..min(from_x + 2, grid.width) {
      invariant are_in_time(course, runners)
      invariant every to: Cell {
        if (to.y, to.x) < (y, x) { has_stepped(course, runners, runner, to) }
      }

      runners.offer(course.step(runner, mark, Cell(x, y)) else continue)
    }
  }
}

// Returns none if the team can't get there. The trail isn't trusted: the path is walked again, and
// has to take the time and be as exposed as the search found.
pub fn Stealth.run_to(self, goal: Cell) -> Run? {
  require @is_finished()

  claim every grid: Grid {
    every team: Team {
      every slack: Slack {
        if @is_on(grid, team, slack) { is_least_exposed(result, slack, grid, team, goal) }
      }
    }
  }

  proof no_route_is_missed(self, goal)
  best = try @runners.best(goal)
  route = movement.walk(@course.exposure.grid(), @course.team, @runners.trail.path(best.mark), goal)
    else panic("the search took an illegal step")
  run = Run.along(@course.exposure, @course.team, route)
  if route.ticks != best.ticks or run.exposed != best.exposed {
    panic("the search mistimed a path")
  }

  run
}
