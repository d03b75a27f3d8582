// The teams race over the map, and a runner stops on coming into sight of any cell that the other
// team has reached by then.
//
// No tie is ever broken by position or by team, or a symmetric map could seem to favor one side.
part proofs/sightings

import ./cover
import ./favor { Edge }
import ./grid { Cell, Grid, Team }
import ./movement { Route, Ticks, step_ticks }
import ./progress { Progress }
import ./race { Race, keeps_up_with }
import ./race_frontier { RaceRunner }
import ./sight { Sight, can_see, shows }

// The rule of the race: whether some runner of the team gets to `cell` at exactly this tick. It has
// to start there, or step there from a cell in which it wasn't yet seen.
pub spec fn arrives(grid: Grid, team: Team, cell: Cell, tick: Int) -> Bool {
  decreases (tick, 0)

  if tick <= 0 { return tick == 0 and grid.get(cell) == team.start }
  any from: Cell {
    step_ticks(grid, from, cell) is some(ticks)
      and ticks <= tick
      and arrives(grid, team, from, tick - ticks)
      and not is_seen(grid, team, from, tick - ticks)
  }
}

// Whether the team's opponents have reached a cell that's in sight of `cell`, by this tick.
pub spec fn is_seen(grid: Grid, team: Team, cell: Cell, tick: Int) -> Bool {
  decreases (tick, 1)

  any other: Cell {
    can_see(grid, cell, other)
      and any since in 0..=tick { arrives(grid, team.opponent(), other, since) }
  }
}

// Whether this is the tick at which the team's first runner gets to `cell`.
pub spec fn first_arrives(grid: Grid, team: Team, cell: Cell, tick: Int) -> Bool {
  arrives(grid, team, cell, tick)
    and every sooner in 0..tick { not arrives(grid, team, cell, sooner) }
}

// Whether any two legal routes, seen or not, put opponents in sight of each other by this tick.
pub spec fn can_meet_by(grid: Grid, tick: Int) -> Bool {
  opaque
  any a: Route {
    any b: Route {
      a.path.last() is some(a_end)
        and b.path.last() is some(b_end)
        and a.is_legal(grid, :a, a_end)
        and b.is_legal(grid, :b, b_end)
        and can_see(grid, a_end, b_end)
        and max(a.ticks, b.ticks) <= tick
    }
  }
}

pub spec fn can_ever_meet(grid: Grid) -> Bool { can_meet_by(grid, Int.max_value()) }

// Sightings come in this order.
pub data Rank { tick: Ticks, earlier_tick: Ticks, distance_squared: Int }
Rank is Ordered

pub data Sighting { rank: Rank, a: Cell, b: Cell }

fn Sighting.new(runner: RaceRunner, spotter: RaceRunner) -> Sighting {
  rank = Rank {
    tick: runner.ticks,
    earlier_tick: spotter.ticks,
    distance_squared: runner.cell.distance_squared(spotter.cell),
  }

  (a, b) = if runner.team is :a { (runner, spotter) } else { (spotter, runner) }
  Sighting { rank, a: a.cell, b: b.cell }
}

pub fn Sighting.is_before(self, other: Sighting) -> Bool { @rank < other.rank }

pub fn Sighting.edge(self, race: Race) -> Edge {
  a_ticks = race.ticks(:a, @a) else panic("a runner hasn't arrived")
  b_ticks = race.ticks(:b, @b) else panic("a runner hasn't arrived")
  match (cover.protects(race.grid, @a, @b), cover.protects(race.grid, @b, @a)) {
    (true, false) => favor.outright(:a)
    (false, true) => favor.outright(:b)
    else => favor.by_time(a_ticks, b_ticks)
  }
}

pub spec fn Sighting.is_true_of(self, race: Race) -> Bool {
  opaque
  race.ticks(:a, @a) is some(a_ticks)
    and race.ticks(:b, @b) is some(b_ticks)
    and first_arrives(race.grid, :a, @a, a_ticks)
    and first_arrives(race.grid, :b, @b, b_ticks)
    and can_see(race.grid, @a, @b)
    and @rank.tick == max(a_ticks, b_ticks)
}

pub type Sightings {
  pub readonly race: Race,
  sight: Frozen<Sight>,
  now: Ticks? = 0,  // This is none once the race is over.
  pending: Heap<Sighting> = Heap(),
  pub readonly taken: List<Sighting> = [],
  pub readonly latest_tick: ProofOnly<Ticks?> = proof_only(none),  // of the last one that was taken
}
  claim identical(@sight.grid, @race.grid)
  claim follows_the_rule(@race)
  claim every sighting in @pending.items() { sighting.is_true_of(@race) }

  // Time only goes forward.
  claim is_heap(@pending.items(), Sighting.is_before)
  claim every runner: RaceRunner {
    if @race.frontier.is_waiting(runner) { @now is some(now) and now <= runner.ticks }
  }
  claim are_in_order(@latest_tick, @now)
  claim every sighting in @pending.items() {
    are_in_order(@latest_tick, sighting.rank.tick) and are_in_order(sighting.rank.tick, @now)
  }

  // The first sighting isn't missed.
  claim @latest_tick is not none or every runner: RaceRunner {
    if has_been_seen(@race, runner) { has_one_by(@pending.items(), runner.ticks) }
  }

pub fn Sightings.new(grid: Grid) -> Sightings {
  claim identical(result.race.grid, grid)

  Sightings { race: Race.at_start(grid), sight: Frozen.of(Sight(grid)) }
}

// Takes the next sighting if it's known, and otherwise moves one runner.
pub fn Sightings.step(edit self) -> Progress<Sighting> {
  claim identical(@race.grid, old @race.grid)
  claim if result is :found(sighting) {
    sighting.is_true_of(@race) and @latest_tick == sighting.rank.tick and match old @latest_tick {
      some(previous) => previous <= sighting.rank.tick
      none => not can_meet_by(@race.grid, sighting.rank.tick - 1)
    }
  } else {
    @latest_tick == old @latest_tick
  }

  claim if result is :finished and @latest_tick is none { not can_ever_meet(@race.grid) }

  proof none_is_sooner(self)

  if @next_settled_sighting() is some(sighting) { return :found(sighting) }
  if @now is none { return :finished }
  @move_next_runner()
  :working
}

// A sighting waits until its tick is over, since another runner's may rank before it.
fn Sightings.next_settled_sighting(edit self) -> Sighting? {
  if (try @pending.peek()).rank.tick == @now { return none }
  sighting = try @pending.pop(Sighting.is_before)
  @taken.push(sighting)
  @latest_tick = proof_only(sighting.rank.tick)
  sighting
}

fn Sightings.move_next_runner(edit self) {
  claim identical(@race.grid, old @race.grid)

  next = @race.next_runner()
  @now = next?.ticks
  runner = next else return
  spec paused = @race
  proof is_known_up_to(old @race, runner.ticks)

  spotters = best_spotters(@race, @sight.value, runner)
  proof are_all_spotters(@race, runner, spotters)
  if spotters.is_empty() {
    @race.run_on(runner)
    proof running_on(paused, @race, runner)
  } else {
    add_sightings(edit @pending, runner, spotters)
    prove has_one_by(@pending.items(), runner.ticks)
  }
}

fn add_sightings(edit pending: Heap<Sighting>, runner: RaceRunner, spotters: [RaceRunner]) {
  proved require is_heap(pending.items(), Sighting.is_before)

  claim is_heap(pending.items(), Sighting.is_before)
  claim every sighting: Sighting {
    pending.items().has(sighting)
      == ((old pending).items().has(sighting)
        or any spotter in spotters { sighting == Sighting(runner, spotter) })
  }

  claim every tick: Ticks {
    if has_one_by((old pending).items(), tick) or (spotters.size > 0 and runner.ticks <= tick) {
      has_one_by(pending.items(), tick)
    }
  }

  for spotter in spotters { pending.push(Sighting(runner, spotter), Sighting.is_before) }
}

// A spotter is an opponent who is already in a cell that sees the runner's. This returns the best
// of them: cover counts most, then having been there longest, and then being nearest. That isn't
// how exposure.stet chooses a watcher, whose own cover doesn't count.
fn best_spotters(race: Race, sight: Sight, runner: RaceRunner) -> List<RaceRunner> {
  proved require identical(sight.grid, race.grid)

  claim every spotter in result { spots(race, spotter, runner) }
  claim if result.is_empty() {
    every other: RaceRunner { not spots(race, other, runner) }
  }

  team = runner.team.opponent()
  var best = List<RaceRunner>(), best_key: (Bool, Ticks, Int)? = none
  view = sight.view(runner.cell)
  for at, span in view {
    invariant best.is_empty() == (best_key is none)
    invariant every other: RaceRunner {
      if spots(race, other, runner) and shows(view[..at], other.cell) { not best.is_empty() }
    }

    row = race.frontier.row(team, span.y) else continue
    var next_x: Int = span.first
    while row.first_from(next_x) is some(x) and x <= span.last {
      invariant next_x >= span.first
      invariant every other: RaceRunner {
        is_done = shows(view[..at], other.cell) or (span.has(other.cell) and other.cell.x < next_x)
        if spots(race, other, runner) and is_done { not best.is_empty() }
      }

      next_x = x + 1
      spotter = RaceRunner { team, cell: Cell(x, span.y), ticks: row.ticks(x) else continue }
      if spotter.ticks > runner.ticks { continue }
      lacks_cover = not cover.protects(race.grid, spotter.cell, runner.cell)
      key = (lacks_cover, spotter.ticks, spotter.cell.distance_squared(runner.cell))
      if best_key is some(other) and other < key { continue }
      if best_key != key { best.clear() }
      best_key = key
      best.push(spotter)
    }
  }

  best
}
