// A team's least exposed route to every cell, of those that are at most `slack` ticks slower than
// its fastest.
//
// A cell never stops being exposed, so it never pays to be there later. Runners therefore move in
// order of time, and one goes on only if it's less exposed than all who were in its cell before. A
// route that's within the slack at its end is so all the way, so one search serves every goal.
import format { Flat }
import ./exposure { Exposure, Watcher }
import ./grid { Cell, Team }
import ./movement { Route, Ticks, step_ticks }
import ./trail { Mark, Trail }

pub type Slack = Int where 0 <= it <= 500

// `exposed` is the time that the exposed steps take, and `exposed_at` has the cells that they end
// on. The watcher is that of the first.
pub data Run { route: Flat<Route>, exposed: Ticks, exposed_at: List<Cell>, watcher: Watcher? }

fn Run.along(exposure: Exposure, team: Team, take route: Route) -> Run {
  var ticks = 0, exposed = 0, exposed_at = List<Cell>()
  for at in 1..route.path.size {
    cell = route.path[at]
    step = step_ticks(exposure.grid(), route.path[at - 1], cell) else panic("a step isn't legal")
    ticks += step
    if exposure.exposes(team, cell, ticks) {
      exposed += step
      exposed_at.push(cell)
    }
  }

  watcher = if exposed_at.first() is some(first) { exposure.watcher(team, first) } else { none }
  Run { route: Flat(route), exposed, exposed_at, watcher }
}

// The end of one route, which has been `exposed` for some of its `ticks`.
data Runner { cell: Cell, ticks: i32, exposed: i32, from: Mark? }

fn Runner.is_before(self, other: Runner) -> Bool {
  (@ticks, @exposed) < (other.ticks, other.exposed)
}

// The least exposed runner that has been in a cell.
data Best { ticks: i32, exposed: i32, mark: Mark }

pub type Stealth {
  exposure: Exposure,
  team: Team,
  slack: Slack,
  best: List<List<Best?>>,
  queue: Heap<Runner>,
  trail: Trail = Trail(),
}

pub fn Stealth.new(take exposure: Exposure, team: Team, slack: Slack) -> Stealth {
  require exposure.is_complete()

  grid = exposure.grid()
  runners = grid.starts(team).map(cell => Runner { cell, ticks: 0, exposed: 0, from: none })
  best = List.filled(grid.height, List<Best?>.filled(grid.width, none))
  Stealth { exposure, team, slack, best, queue: Heap.of(runners, Runner.is_before) }
}

pub fn Stealth.is_finished(self) -> Bool { @queue.is_empty() }

pub fn Stealth.advance(edit self, steps: Int) {
  for _ in 0..steps { @move(@queue.pop(Runner.is_before) else return) }
}

fn Stealth.move(edit self, runner: Runner) {
  if @is_beaten(runner) { return }
  Cell { x: from_x, y: from_y } = runner.cell
  mark = @trail.add(runner.from, runner.cell)
  @best[from_y][from_x] = Best { ticks: runner.ticks, exposed: runner.exposed, mark }

  for y in max(from_y - 1, 0)..min(from_y + 2, @exposure.grid().height) {
    for x in max(from_x - 1, 0)..min(from_x + 2, @exposure.grid().width) {
      next = @step(runner, mark, Cell(x, y)) else continue
      if not @is_beaten(next) { @queue.push(next, Runner.is_before) }
    }
  }
}

fn Stealth.is_beaten(self, runner: Runner) -> Bool {
  @best[runner.cell.y][runner.cell.x] is some(best) and best.exposed <= runner.exposed
}

// Returns the runner one step on, unless that step isn't legal or uses up more than the slack.
fn Stealth.step(self, runner: Runner, mark: Mark, to: Cell) -> Runner? {
  step = try step_ticks(@exposure.grid(), runner.cell, to)
  ticks = runner.ticks + step
  fastest = @exposure.race.ticks(@team, to) else panic("the race missed a cell")
  if ticks > fastest + @slack { return none }
  exposed = runner.exposed + if @exposure.exposes(@team, to, ticks) { step } else { 0 }
  Runner { cell: to, ticks: i32(ticks), exposed: i32(exposed), from: mark }
}

// Returns none if the team can't get there. The trail isn't trusted: the path is walked again, and
// has to take the time and be as exposed as the search found.
pub fn Stealth.run_to(self, goal: Cell) -> Run? {
  require @is_finished()

  best = try @best[goal.y][goal.x]
  route = movement.walk(@exposure.grid(), @team, @trail.path(best.mark), goal)
    else panic("the search took an illegal step")
  run = Run.along(@exposure, @team, route)
  if (run.route.value.ticks, run.exposed) != (Int(best.ticks), Int(best.exposed)) {
    panic("the search mistimed a path")
  }

  run
}
