// The teams race over the map, and a runner stops on coming into sight of any cell that the other
// team has reached by then.
//
// No tie is ever broken by position or by team, or a symmetric map could seem to favor one side.
import ./cover
import ./frontier { Runner }
import ./grid { Cell, Grid }
import ./movement { Ticks }
import ./progress { Progress }
import ./race { Race }
import ./sight { Sight }

// Sightings come in this order.
pub data Rank { tick: Ticks, earlier_tick: Ticks, distance_squared: Int }
Rank is Ordered

pub data Sighting { rank: Rank, a: Cell, b: Cell }

fn Sighting.new(runner: Runner, watcher: Runner) -> Sighting {
  rank = Rank {
    tick: runner.ticks,
    earlier_tick: watcher.ticks,
    distance_squared: runner.cell.distance_squared(watcher.cell),
  }

  (a, b) = if runner.team is :a { (runner, watcher) } else { (watcher, runner) }
  Sighting { rank, a: a.cell, b: b.cell }
}

pub fn Sighting.is_before(self, other: Sighting) -> Bool { @rank < other.rank }

pub type Sightings {
  pub readonly race: Race,
  sight: Frozen<Sight>,
  now: Ticks? = 0,  // This is none once the race is over.
  pending: Heap<Sighting> = Heap(),
}

pub fn Sightings.new(grid: Grid) -> Sightings {
  Sightings { race: Race.at_start(grid), sight: Frozen.of(Sight(grid)) }
}

// Takes the next sighting if it's known, and otherwise moves one runner.
pub fn Sightings.step(edit self) -> Progress<Sighting> {
  if @next_settled_sighting() is some(sighting) { return :found(sighting) }
  if @now is none { return :finished }
  @move_next_runner()
  :working
}

// A sighting waits until its tick is over, since another runner's may rank before it.
fn Sightings.next_settled_sighting(edit self) -> Sighting? {
  if (try @pending.peek()).rank.tick == @now { return none }
  @pending.pop(Sighting.is_before)
}

fn Sightings.move_next_runner(edit self) {
  next = @race.next_runner()
  @now = next?.ticks
  runner = next else return
  watchers = @best_watchers(runner)
  if watchers.is_empty() { @race.run_on(runner) }
  for watcher in watchers { @pending.push(Sighting(runner, watcher), Sighting.is_before) }
}

// Returns the best places from which an opponent can already be watching the runner's cell. Cover
// counts most, then having been there longest, and then being nearest.
fn Sightings.best_watchers(self, runner: Runner) -> List<Runner> {
  team = runner.team.opponent()
  var best = List<Runner>(), best_key: (Bool, Ticks, Int)? = none
  for span in @sight.view(runner.cell) {
    row = @race.frontier.row(team, span.y) else continue
    for x in (row.first_from(span.first) else continue)..span.last + 1 {
      watcher = Runner { team, cell: Cell(x, span.y), ticks: row.ticks(x) else continue }
      if watcher.ticks > runner.ticks { continue }
      is_exposed = not cover.protects(@race.grid, watcher.cell, runner.cell)
      key = (is_exposed, watcher.ticks, watcher.cell.distance_squared(runner.cell))
      if best_key is some(other) and other < key { continue }
      if best_key != key { best.clear() }
      best_key = key
      best.push(watcher)
    }
  }

  best
}
