// Each team's earliest arrival at each objective.
import format { Flat }
import ./arena { Arena, Name }
import ./favor { Edge }
import ./grid { Cell, Grid }
import ./movement { Route }
import ./progress { Progress }
import ./race { Race }

// A team that can't reach the objective has no route.
pub data Arrival { objective: Name, at: Cell, edge: Flat<Edge>, a: Route?, b: Route? }

pub spec fn Arrival.is_legal(self, grid: Grid) -> Bool {
  (if @a is some(route) { route.is_legal(grid, :a, @at) } else { true })
    and (if @b is some(route) { route.is_legal(grid, :b, @at) } else { true })
}

fn edge(a: Route?, b: Route?) -> Edge {
  match (a?.ticks, b?.ticks) {
    (some(a_ticks), some(b_ticks)) => favor.by_time(a_ticks, b_ticks)
    (some(_), none) => favor.outright(:a)
    (none, some(_)) => favor.outright(:b)
    (none, none) => Edge { favored: :even, lead: none }
  }
}

pub type Search {
  pub readonly race: Frozen<Race>,
  objectives: Map<Name, Cell>,
  done_count: Size = 0,
}

pub fn Search.new(arena: Arena) -> Search {
  Search { race: Frozen.of(Race.finished(arena.grid)), objectives: arena.objectives }
}

// Finds the next objective's arrivals, in the order that they were uploaded.
pub fn Search.advance(edit self) -> Progress<Arrival> {
  claim if result is :found(arrival) { arrival.is_legal(@race.grid) }

  if @done_count == @objectives.size { return :finished }
  (objective, at) = (@objectives.key_at(@done_count), @objectives.value_at(@done_count))
  @done_count += 1
  (a, b) = (@race.route(:a, at), @race.route(:b, at))
  :found(Arrival { objective, at, edge: Flat(edge(a, b)), a, b })
}
