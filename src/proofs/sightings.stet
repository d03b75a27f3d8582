// Why the race finds exactly the arrivals that `arrives` allows. Runners move in order of time, so
// when one's turn comes, every arrival up to its tick is known, and so is whether it's seen.
part of sightings

// Whether the rule allows each known arrival, and a runner has stopped only where it's seen.
spec fn follows_the_rule(race: Race) -> Bool {
  has_only_true_arrivals(race) and every runner: RaceRunner { not has_stopped_unseen(race, runner) }
}

spec fn has_only_true_arrivals(race: Race) -> Bool {
  every runner: RaceRunner {
    if race.frontier.has(runner) { arrives(race.grid, runner.team, runner.cell, runner.ticks) }
  }
}

spec fn has_stopped_unseen(race: Race, runner: RaceRunner) -> Bool {
  race.frontier.has(runner)
    and not race.frontier.is_waiting(runner)
    and not race.has_run_on(runner)
    and not is_seen(race.grid, runner.team, runner.cell, runner.ticks)
}

spec fn has_every_arrival(race: Race, now: Int) -> Bool {
  every team: Team {
    every cell: Cell {
      every tick in 0..=now {
        if arrives(race.grid, team, cell, tick) { race.frontier.has_reached(team, cell, tick) }
      }
    }
  }
}

spec fn spots(race: Race, spotter: RaceRunner, runner: RaceRunner) -> Bool {
  race.frontier.has(spotter)
    and spotter.team == runner.team.opponent()
    and spotter.ticks <= runner.ticks
    and can_see(race.grid, runner.cell, spotter.cell)
}

proof fn stays_seen(grid: Grid, team: Team, cell: Cell, tick: Int, later: Int) {
  claim if tick <= later and is_seen(grid, team, cell, tick) { is_seen(grid, team, cell, later) }
}

proof fn is_known(race: Race, team: Team, cell: Cell, tick: Int) {
  require follows_the_rule(race), arrives(race.grid, team, cell, tick)
  require every runner: RaceRunner {
    if race.frontier.is_waiting(runner) { tick <= runner.ticks }
  }

  decreases tick

  claim race.frontier.has_reached(team, cell, tick)

  prove every from: Cell {
    if step_ticks(race.grid, from, cell) is some(ticks)
        and ticks <= tick
        and arrives(race.grid, team, from, tick - ticks)
        and not is_seen(race.grid, team, from, tick - ticks) {
      race.frontier.has_reached(team, cell, tick)
    }
  } by {
    spec left_at = tick - (step_ticks(race.grid, from, cell) else 0)
    is_known(race, team, from, left_at)
    if race.ticks(team, from) is some(known) {
      // The first runner at `from` was unseen too, so it has taken this step.
      stays_seen(race.grid, team, from, known, left_at)
      prove race.has_run_on(RaceRunner { team, cell: from, ticks: known })
    }
  }
}

proof fn is_known_up_to(race: Race, now: Int) {
  require follows_the_rule(race)
  require every runner: RaceRunner {
    if race.frontier.is_waiting(runner) { now <= runner.ticks }
  }

  claim has_every_arrival(race, now)

  prove every team: Team {
    every cell: Cell {
      every tick in 0..=now {
        if arrives(race.grid, team, cell, tick) { race.frontier.has_reached(team, cell, tick) }
      }
    }
  } by {
    is_known(race, team, cell, tick)
  }
}

proof fn are_all_spotters(race: Race, runner: RaceRunner, spotters: [RaceRunner]) {
  require has_only_true_arrivals(race),
    has_every_arrival(race, runner.ticks),
    race.frontier.has(runner)
  require every spotter in spotters { spots(race, spotter, runner) }
  require if spotters.is_empty() {
    every other: RaceRunner { not spots(race, other, runner) }
  }

  claim is_seen(race.grid, runner.team, runner.cell, runner.ticks) == (spotters.size > 0)
  claim every spotter in spotters { Sighting(runner, spotter).is_true_of(race) }

  spec team = runner.team.opponent()
  if spotters.is_empty() {
    prove every cell: Cell {
      if can_see(race.grid, runner.cell, cell) {
        not race.frontier.has_reached(team, cell, runner.ticks)
      }
    } by {
      if race.ticks(team, cell) is some(ticks) {
        prove not spots(race, RaceRunner { team, cell, ticks }, runner)
      }
    }
  }
}

proof fn running_on(before: Race, after: Race, runner: RaceRunner) {
  require has_only_true_arrivals(before), before.frontier.has(runner)
  require not is_seen(before.grid, runner.team, runner.cell, runner.ticks)
  require identical(after.grid, before.grid)
  require race.has_only_stepped(before.grid, before.frontier, after.frontier, runner)

  claim has_only_true_arrivals(after)
  claim every sighting: Sighting {
    if sighting.is_true_of(before) { sighting.is_true_of(after) }
  }

  prove every team: Team {
    every cell: Cell {
      if after.ticks(team, cell) is some(ticks) {
        ticks >= 0 and arrives(after.grid, team, cell, ticks)
      }
    }
  } by {
    if after.ticks(team, cell) is some(ticks) {
      prove after.frontier.has(RaceRunner { team, cell, ticks })
    }
  }
}

// The first sighting

spec fn are_in_order(first: Ticks?, second: Ticks?) -> Bool {
  if first is some(earlier) and second is some(later) { earlier <= later } else { true }
}

spec fn has_been_seen(race: Race, runner: RaceRunner) -> Bool {
  race.frontier.has(runner)
    and not race.frontier.is_waiting(runner)
    and is_seen(race.grid, runner.team, runner.cell, runner.ticks)
}

spec fn has_one_by(sightings: [Sighting], tick: Int) -> Bool {
  opaque
  any sighting in sightings { sighting.rank.tick <= tick }
}

// Until somebody is seen, nobody stops, so the race keeps up with every route.
proof fn nobody_meets_unseen(race: Race, tick: Int) {
  require follows_the_rule(race)
  require every runner: RaceRunner {
    if runner.ticks <= tick {
      not race.frontier.is_waiting(runner) and not has_been_seen(race, runner)
    }
  }

  claim not can_meet_by(race.grid, tick)

  prove every team: Team {
    every end: Cell {
      every route: Route {
        if route.is_legal(race.grid, team, end) and route.ticks <= tick {
          race.frontier.has_reached(team, end, tick)
        }
      }
    }
  } by {
    keeps_up_with(race, team, route.path, route.ticks)
  }

  prove every a: Cell {
    every b: Cell {
      if race.frontier.has_reached(:a, a, tick) and race.frontier.has_reached(:b, b, tick) {
        not can_see(race.grid, a, b)
      }
    }
  } by {
    spec one = RaceRunner { team: :a, cell: a, ticks: race.ticks(:a, a) else 0 }
    spec other = RaceRunner { team: :b, cell: b, ticks: race.ticks(:b, b) else 0 }
    prove race.frontier.has(one) and race.frontier.has(other)
    prove arrives(race.grid, :a, a, one.ticks) and arrives(race.grid, :b, b, other.ticks)
    prove one.ticks >= 0 and other.ticks >= 0
    prove not has_been_seen(race, one) and not has_been_seen(race, other)
  }
}

proof fn none_is_sooner(sightings: Sightings) {
  spec tick = if sightings.pending.items().first() is some(first) {
    first.rank.tick - 1
  } else {
    Int.max_value()
  }

  spec is_over = if sightings.now is some(now) { tick < now } else { true }
  claim if sightings.latest_tick is none and is_over { not can_meet_by(sightings.race.grid, tick) }

  if sightings.latest_tick is none and is_over { nobody_meets_unseen(sightings.race, tick) }
}
