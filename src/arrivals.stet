// Each team's earliest arrival at each objective.
import format { Flat }
import ./arena { Arena, Name }
import ./favor { Edge, Scores }
import ./grid { Cell, Grid, Team }
import ./movement { Route, adds_only_smoke, is_fastest, smoke_slows_no_path }
import ./progress { Progress }
import ./race { Race }
import ./symmetry { Symmetry, route_has_an_image }

// A team that can't reach the objective has no route.
pub data Arrival { objective: Name, at: Cell, edge: Flat<Edge>, a: Route?, b: Route? }

pub spec fn Arrival.is_true_of(self, arena: Arena) -> Bool {
  arena.objectives.get(@objective) == @at
    and is_fastest(@a, arena.grid, :a, @at)
    and is_fastest(@b, arena.grid, :b, @at)
    and @edge.value.goes_to_fewer(@a?.ticks, @b?.ticks)
}

// On a symmetric map, each team is as quick to an objective as the other is to its image.
pub proof fn images_favor_opposite_sides(
  arena: Arena,
  symmetry: Symmetry,
  one: Arrival,
  other: Arrival,
) {
  require symmetry.fits(arena.grid), other.at == symmetry.cell(arena.grid, one.at)
  require one.is_true_of(arena), other.is_true_of(arena)

  claim one.a?.ticks == other.b?.ticks and one.b?.ticks == other.a?.ticks
  claim (one.edge.value.favored is :a) == (other.edge.value.favored is :b)
  claim (one.edge.value.favored is :b) == (other.edge.value.favored is :a)
  claim one.edge.value.lead == other.edge.value.lead

  if one.a is some(route) { route_has_an_image(symmetry, arena.grid, :a, one.at, route) }
  if one.b is some(route) { route_has_an_image(symmetry, arena.grid, :b, one.at, route) }
  if other.a is some(route) {
    route_has_an_image(symmetry, arena.grid, :a, other.at, route)
  }

  if other.b is some(route) {
    route_has_an_image(symmetry, arena.grid, :b, other.at, route)
  }
}

// Turning floor into smoke never changes the ticks of an arrival.
pub proof fn smoke_changes_no_arrival(before: Arena, after: Arena, one: Arrival, other: Arrival) {
  require adds_only_smoke(before.grid, after.grid), other.at == one.at
  require one.is_true_of(before), other.is_true_of(after)

  claim one.a?.ticks == other.a?.ticks and one.b?.ticks == other.b?.ticks

  prove every team: Team {
    every route: Route {
      route.is_legal(before.grid, team, one.at) == route.is_legal(after.grid, team, one.at)
    }
  } by {
    smoke_slows_no_path(before.grid, after.grid, route.path)
  }
}

pub type Search {
  race: Frozen<Race>,
  objectives: Map<Name, Cell>,
  pub readonly done_count: Size = 0,

  // These are of the objectives that are done.
  pub readonly scores: Scores = Scores {},
  pub readonly unreachable: List<Name> = [],
}
  claim @race.is_unbeaten()

pub spec fn Search.is_on(self, arena: Arena) -> Bool {
  identical(@race.grid, arena.grid)
    and identical(@objectives, arena.objectives)
    and @unreachable == arena.unreachable_names(@done_count)
}

pub fn Search.new(arena: Arena) -> Search {
  claim result.is_on(arena) and result.done_count == 0

  Search { race: Frozen.of(Race.finished(arena.grid)), objectives: arena.objectives }
}

// Finds the next objective's arrivals, in the order that they were uploaded.
pub fn Search.advance(edit self) -> Progress<Arrival> {
  claim every arena: Arena {
    if (old self).is_on(arena) {
      @is_on(arena) and if result is :found(arrival) { arrival.is_true_of(arena) } else { true }
    }
  }

  // No objective is left out or given twice.
  claim if result is :found(arrival) {
    @done_count == old @done_count + 1
      and @objectives.position(arrival.objective) == old @done_count
  } else {
    result is :finished and @done_count == old @done_count and @done_count == @objectives.size
  }

  if @done_count == @objectives.size { return :finished }
  (objective, at) = (@objectives.key_at(@done_count), @objectives.value_at(@done_count))
  @done_count += 1
  (a, b) = (@race.route(:a, at), @race.route(:b, at))
  arrival = Arrival { objective, at, edge: Flat(favor.by_fewer_ticks(a?.ticks, b?.ticks)), a, b }
  @scores.add(arrival.edge.value)
  if a is none and b is none { @unreachable.push(objective) }
  :found(arrival)
}
