// The runners of race.stet's search: each team's earliest known arrival at each cell, and the
// arrivals that are waiting their turn. graph.Search does the same job, but its claims don't show
// that no arrival is lost.
import bitset { BitSet }
import ./grid { Cell, Coordinate, Team }
import ./movement { Ticks }

// A team's arrival at a cell.
pub data RaceRunner { team: Team, cell: Cell, ticks: Ticks }

fn RaceRunner.is_before(self, other: RaceRunner) -> Bool {
  (@ticks, Int(@team), @cell.y, @cell.x)
    < (other.ticks, Int(other.team), other.cell.y, other.cell.x)
}

// `from` is the x and y of the cell before, if there's one. The fields are small, since a call
// keeps one of these for each team at each cell.
data Earliest { ticks: i32, from: (u8, u8)? }

// One team's arrivals in one row. `discovered` has their columns, so that empty ground can be
// skipped quickly.
pub type Row { best: List<Earliest?> = [], discovered: BitSet = BitSet() }
  claim every x, best in @best { best is none or @discovered.has(x) }

pub fn Row.ticks(self, x: Int) -> Ticks? { (try @best.get(x))?.ticks }

// Returns the first column from `start` on that has an arrival.
pub inline fn Row.first_from(self, start: Int) -> Size? {
  claim every x: Coordinate {
    if x >= start and @ticks(x) is not none { result is some(first) and first <= x }
  }

  claim if result is some(first) { first >= start }

  @discovered.first_from(start)
}

fn row_index(team: Team, y: Coordinate) -> Size { 2 * y + Int(team) }

// `queue` may also hold runners who have since been beaten to their cells.
pub type RaceFrontier { rows: List<Row> = [], queue: Heap<RaceRunner> = Heap() }
  claim is_heap(@queue.items(), RaceRunner.is_before)

pub fn RaceFrontier.new() -> RaceFrontier {
  claim every team: Team {
    every cell: Cell { result.ticks(team, cell) is none }
  }

  RaceFrontier {}
}

pub fn RaceFrontier.row(self, team: Team, y: Coordinate) -> read Row? {
  @rows.get(row_index(team, y))
}

pub fn RaceFrontier.ticks(self, team: Team, cell: Cell) -> Ticks? {
  (try @row(team, cell.y)).ticks(cell.x)
}

// Whether this is the earliest known arrival at its cell.
pub spec fn RaceFrontier.has(self, runner: RaceRunner) -> Bool {
  @ticks(runner.team, runner.cell) == runner.ticks
}

pub spec fn RaceFrontier.is_waiting(self, runner: RaceRunner) -> Bool {
  opaque
  @has(runner) and @queue.items().has(runner)
}

pub spec fn RaceFrontier.has_reached(self, team: Team, cell: Cell, by_tick: Int) -> Bool {
  @ticks(team, cell) is some(ticks) and ticks <= by_tick
}

// Adds an arrival, unless one that's as early is known.
pub fn RaceFrontier.offer(edit self, runner: RaceRunner, from: Cell?) {
  spec is_sooner = not (old self).has_reached(runner.team, runner.cell, runner.ticks)
  claim every team: Team {
    every cell: Cell {
      @ticks(team, cell)
        == if is_sooner and team == runner.team and cell == runner.cell {
          some(runner.ticks)
        } else {
          (old self).ticks(team, cell)
        }
    }
  }

  claim every other: RaceRunner {
    @is_waiting(other)
      == (@has(other) and ((old self).is_waiting(other) or not (old self).has(other)))
  }

  if @ticks(runner.team, runner.cell) is some(ticks) and ticks <= runner.ticks { return }
  index = row_index(runner.team, runner.cell.y)
  if index >= @rows.size { @rows.grow_to(index + 1, Row {}) }
  edit row = @rows[index]
  row.best.grow_to(runner.cell.x + 1, none)
  row.best[runner.cell.x] = Earliest {
    ticks: i32(runner.ticks),
    from: from.map(cell => (u8(cell.x), u8(cell.y))),
  }

  row.discovered.add(runner.cell.x)
  @queue.push(runner, RaceRunner.is_before)
}

// Takes the earliest of the arrivals that are waiting.
pub fn RaceFrontier.next(edit self) -> RaceRunner? {
  claim every team: Team {
    every cell: Cell { @ticks(team, cell) == (old self).ticks(team, cell) }
  }

  claim if result is some(runner) { @has(runner) and (old self).is_waiting(runner) }
  claim every other: RaceRunner {
    if (old self).is_waiting(other) {
      result is some(runner)
        and runner.ticks <= other.ticks
        and (runner == other or @is_waiting(other))
    } else {
      not @is_waiting(other)
    }
  }

  loop {
    invariant every other: RaceRunner {
      if (old self).has(other) { @queue.items().has(other) == (old @queue).items().has(other) }
    }

    runner = try @queue.pop(RaceRunner.is_before)
    if @ticks(runner.team, runner.cell) == runner.ticks { return runner }
  }
}

// Returns the cells that the earliest known arrival came through.
pub fn RaceFrontier.path(self, team: Team, goal: Cell) -> List<Cell> {
  var path: List<Cell> = [goal]
  while @came_from(team, path[path.size - 1]) is some(from) { path.push(from) }
  path.reverse()
  path
}

fn RaceFrontier.came_from(self, team: Team, cell: Cell) -> Cell? {
  row = try @row(team, cell.y)
  best = try row.best.get(cell.x)
  (x, y) = try best?.from
  Cell(x, y)
}
