// Where the teams first see each other. They race over the map, and a runner stops on coming into
// sight of any cell that the other team has reached by then.
//
// No tie is ever broken by position or by team, or a symmetric map could seem to favor one side.
import format { Flat }
import ./cover
import ./favor { Edge }
import ./frontier { Runner }
import ./grid { Cell, Grid, Team }
import ./movement { Route, Ticks }
import ./progress { Progress }
import ./race { Race }
import ./sight { Sight }
import ./strip { Spacing, Strip }

const steps_per_turn = 256

pub data Player { at: Cell, has_cover: Bool, route: Flat<Route> }

// At `tick`, the later of the two players arrives.
pub data Contact { tick: Ticks, edge: Flat<Edge>, a: Player, b: Player }

pub spec fn Contact.is_legal(self, grid: Grid) -> Bool {
  @a.route.value.is_legal(grid, :a, @a.at)
    and @b.route.value.is_legal(grid, :b, @b.at)
    and @tick == max(@a.route.value.ticks, @b.route.value.ticks)
}

// Contacts are reported in this order.
data Rank { tick: Ticks, earlier_tick: Ticks, distance_squared: Int }
Rank is Ordered

data Sighting { rank: Rank, a: Cell, b: Cell }

fn Sighting.new(runner: Runner, watcher: Runner) -> Sighting {
  rank = Rank {
    tick: runner.ticks,
    earlier_tick: watcher.ticks,
    distance_squared: runner.cell.distance_squared(watcher.cell),
  }

  (a, b) = if runner.team is :a { (runner, watcher) } else { (watcher, runner) }
  Sighting { rank, a: a.cell, b: b.cell }
}

fn Sighting.is_before(self, other: Sighting) -> Bool { @rank < other.rank }

data Reported { sighting: Sighting, strip: Frozen<Strip> }

pub type Search {
  pub readonly race: Race,
  sight: Frozen<Sight>,
  spacing: Spacing,
  now: Ticks? = 0,  // This is none once the race is over.
  pending: Heap<Sighting> = Heap(),
  reported: List<Reported> = [],
}

pub fn Search.new(grid: Grid, spacing: Spacing) -> Search {
  Search { race: Race.at_start(grid), sight: Frozen.of(Sight(grid)), spacing }
}

pub fn Search.advance(edit self) -> Progress<Contact> {
  claim if result is :found(contact) { contact.is_legal(@race.grid) }

  for _ in 0..steps_per_turn {
    if @next_settled_sighting() is some(sighting) {
      if not @repeats(sighting) { return :found(@report(sighting)) }
    } else if @now is none {
      return :finished
    } else {
      @move_next_runner()
    }
  }

  :working
}

// A sighting waits until its tick is over, since another runner's may rank before it.
fn Search.next_settled_sighting(edit self) -> Sighting? {
  if (try @pending.peek()).rank.tick == @now { return none }
  @pending.pop(Sighting.is_before)
}

fn Search.move_next_runner(edit self) {
  next = @race.next_runner()
  @now = next?.ticks
  runner = next else return
  watchers = @best_watchers(runner)
  if watchers.is_empty() { @race.run_on(runner) }
  for watcher in watchers { @pending.push(Sighting(runner, watcher), Sighting.is_before) }
}

// Returns the best places from which an opponent can already be watching the runner's cell. Cover
// counts most, then having been there longest, and then being nearest.
fn Search.best_watchers(self, runner: Runner) -> List<Runner> {
  team = runner.team.opponent()
  var best = List<Runner>(), best_key: (Bool, Ticks, Int)? = none
  for span in @sight.view(runner.cell) {
    row = @race.frontier.row(team, span.y) else continue
    for x in (row.first_from(span.first) else continue)..span.last + 1 {
      watcher = Runner { team, cell: Cell(x, span.y), ticks: row.ticks(x) else continue }
      if watcher.ticks > runner.ticks { continue }
      is_exposed = not cover.protects(@race.grid, watcher.cell, runner.cell)
      key = (is_exposed, watcher.ticks, watcher.cell.distance_squared(runner.cell))
      if best_key is some(other) and other < key { continue }
      if best_key != key { best.clear() }
      best_key = key
      best.push(watcher)
    }
  }

  best
}

fn Search.repeats(self, sighting: Sighting) -> Bool {
  @reported.any(earlier => {
    earlier.sighting == sighting
      or (earlier.sighting.is_before(sighting)
        and earlier.strip.has_both(@race.grid, sighting.a, sighting.b))
  })
}

fn Search.report(edit self, sighting: Sighting) -> Contact {
  strip = Frozen.of(Strip.around(@race.grid, sighting.a, sighting.b, @spacing))
  @reported.push(Reported { sighting, strip })

  a = player(@race, :a, sighting.a, sighting.b)
  b = player(@race, :b, sighting.b, sighting.a)
  Contact { tick: max(a.route.value.ticks, b.route.value.ticks), edge: Flat(edge(a, b)), a, b }
}

fn player(race: Race, team: Team, at: Cell, opponent: Cell) -> Player {
  route = race.route(team, at) else panic("a runner has no route")
  Player { at, has_cover: cover.protects(race.grid, at, opponent), route: Flat(route) }
}

fn edge(a: Player, b: Player) -> Edge {
  match (a.has_cover, b.has_cover) {
    (true, false) => favor.outright(:a)
    (false, true) => favor.outright(:b)
    else => favor.by_time(a.route.value.ticks, b.route.value.ticks)
  }
}
