// The runners of stealth.stet's search for the least exposed routes. They move in order of time,
// and one is dropped if another was in its cell no later and no more exposed.
import ./grid { Cell, Grid }
import ./trail { Mark, Trail }

// The end of one route, which has been `exposed` for some of its `ticks`.
pub data StealthRunner { cell: Cell, ticks: i32, exposed: i32, from: Mark? }

fn StealthRunner.is_before(self, other: StealthRunner) -> Bool {
  (@ticks, @exposed) < (other.ticks, other.exposed)
}

// Whether one of the runners is in this cell by `ticks`, and no more exposed.
pub spec fn any_matches(runners: [StealthRunner], cell: Cell, ticks: Int, exposed: Int) -> Bool {
  opaque
  any runner in runners {
    runner.cell == cell and runner.ticks <= ticks and runner.exposed <= exposed
  }
}

// The least exposed of the runners that have moved from a cell, and the soonest of those.
pub data LeastExposed { ticks: i32, exposed: i32, mark: Mark }

pub type StealthFrontier {
  rows: List<List<LeastExposed?>>,
  queue: Heap<StealthRunner> = Heap(),
  pub readonly trail: Trail = Trail(),
  pub readonly moved: ProofOnly<List<StealthRunner>> = proof_only([]),
}
  claim is_heap(@queue.items(), StealthRunner.is_before)
  claim every earlier in @moved {
    every later in @queue.items() { earlier.ticks <= later.ticks }
  }
  claim every runner in @moved {
    best_in(@rows, runner.cell) is some(best)
      and (best.exposed, best.ticks) <= (runner.exposed, runner.ticks)
  }
  claim every cell: Cell {
    if best_in(@rows, cell) is some(best) {
      any runner in @moved {
        runner.cell == cell and runner.ticks == best.ticks and runner.exposed == best.exposed
      }
    }
  }

fn best_in(rows: [List<LeastExposed?>], cell: Cell) -> LeastExposed? {
  try (try rows.get(cell.y)).get(cell.x)
}

pub fn StealthFrontier.best(self, cell: Cell) -> LeastExposed? { best_in(@rows, cell) }

pub fn StealthFrontier.is_done(self) -> Bool { @queue.is_empty() }

pub spec fn StealthFrontier.has(self, runner: StealthRunner) -> Bool {
  @moved.has(runner) or @queue.items().has(runner)
}

pub spec fn StealthFrontier.has_match(self, cell: Cell, ticks: Int, exposed: Int) -> Bool {
  any_matches(@moved, cell, ticks, exposed) or any_matches(@queue.items(), cell, ticks, exposed)
}

pub spec fn StealthFrontier.has_kept_up_with(self, earlier: StealthFrontier) -> Bool {
  every cell: Cell {
    every ticks: Int {
      every exposed: Int {
        if earlier.has_match(cell, ticks, exposed) { @has_match(cell, ticks, exposed) }
      }
    }
  }
}

pub fn StealthFrontier.new(grid: Grid) -> StealthFrontier {
  claim result.moved.is_empty() and result.is_done()

  StealthFrontier { rows: List.filled(grid.height, List<LeastExposed?>.filled(grid.width, none)) }
}

fn StealthFrontier.is_beaten(self, runner: StealthRunner) -> Bool {
  @best(runner.cell) is some(best) and best.exposed <= runner.exposed
}

pub fn StealthFrontier.offer(edit self, runner: StealthRunner) {
  proved require every earlier in @moved { earlier.ticks <= runner.ticks }

  claim @moved == old @moved and @has_kept_up_with(old self)
  claim @has_match(runner.cell, runner.ticks, runner.exposed)
  claim every other: StealthRunner {
    if @has(other) { other == runner or (old self).has(other) }
  }

  if not @is_beaten(runner) { @queue.push(runner, StealthRunner.is_before) }
}

// Takes the earliest runner. Unless it's been beaten, returns it with the end of its path.
pub fn StealthFrontier.next(edit self) -> (StealthRunner, Mark)? {
  claim @has_kept_up_with(old self)
  claim every other: StealthRunner {
    if @has(other) { (old self).has(other) }
  }

  claim if result is some((runner, _)) {
    @moved == old @moved + [runner] and every earlier in @moved { earlier.ticks <= runner.ticks }
  } else {
    @moved == old @moved
  }

  runner = try @queue.pop(StealthRunner.is_before)
  if @is_beaten(runner) { return none }
  mark = @trail.add(runner.from, runner.cell)
  @rows[runner.cell.y][runner.cell.x] = LeastExposed {
    ticks: runner.ticks,
    exposed: runner.exposed,
    mark,
  }

  @moved = proof_only(@moved + [runner])
  (runner, mark)
}
