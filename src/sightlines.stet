// Lines of sight that are too long, between cells that players can reach.
import bitset { BitSet }
import ./grid { Cell, Grid, Team }
import ./progress { Progress }
import ./race { Race }
import ./sight { Sight, can_see }
import ./strip { Spacing, Strip }

const steps_per_turn = 512

// A distance between cells' centers, in cells.
pub type Length = u16

// The length is rounded to two places.
pub data Sightline { from: Cell, to: Cell, length: F64 }

pub spec fn is_too_long(grid: Grid, from: Cell, to: Cell, longer_than: Length) -> Bool {
  can_see(grid, from, to) and from.distance_squared(to) > longer_than * longer_than
}

data Line { from: Cell, to: Cell }

fn Line.length_squared(self) -> Int { @from.distance_squared(@to) }

fn Line.is_before(self, other: Line) -> Bool {
  (-@length_squared(), @from.y, @from.x) < (-other.length_squared(), other.from.y, other.from.x)
}

// A search first surveys every cell for its longest line, and then reports them from the longest
// down.
pub type Search {
  pub readonly sight: Frozen<Sight>,
  reachable: BitSet,
  pub readonly longer_than: Length,
  spacing: Spacing,
  surveyed_count: Size = 0,
  pending: Heap<Line> = Heap(),
  reported: List<Frozen<Strip>> = [],
}
  claim every line in @pending.items() {
    is_too_long(@sight.grid, line.from, line.to, @longer_than)
  }

pub fn Search.new(grid: Grid, longer_than: Length, spacing: Spacing) -> Search {
  claim identical(result.sight.grid, grid) and result.longer_than == longer_than

  race = Race.finished(grid)
  cells = grid.cells().filter(cell => Team.all.any(team => race.ticks(team, cell) is not none))
  reachable = BitSet.of(cells.map(cell => grid.index_of(cell)))
  Search { sight: Frozen.of(Sight(grid)), reachable, longer_than, spacing }
}

pub fn Search.advance(edit self, steps: Int = steps_per_turn) -> Progress<Sightline> {
  claim identical(@sight, old @sight) and @longer_than == old @longer_than
  claim if result is :found(found) { is_too_long(@sight.grid, found.from, found.to, @longer_than) }

  for _ in 0..steps {
    if @surveyed_count < @sight.grid.cell_count() {
      @survey_next_cell()
      continue
    }

    line = @pending.pop(Line.is_before) else return :finished
    if not @reported.any(strip => strip.has_both(@sight.grid, line.from, line.to)) {
      return :found(@report(line))
    }
  }

  :working
}

fn Search.survey_next_cell(edit self) {
  from = @sight.grid.cell_at(@surveyed_count)
  @surveyed_count += 1
  if not @is_reachable(from) { return }

  line = @longest_line(from)
  if line.length_squared() > Int(@longer_than).pow(2) { @pending.push(line, Line.is_before) }
}

fn Search.is_reachable(self, cell: Cell) -> Bool { @reachable.has(@sight.grid.index_of(cell)) }

fn Search.longest_line(self, from: Cell) -> Line {
  claim result.from == from and (result.to == from or can_see(@sight.grid, from, result.to))

  var longest = Line { from, to: from }
  for span in @sight.view(from) {
    invariant longest.to == from or can_see(@sight.grid, from, longest.to)

    // The farthest reachable cell of a span is its first or its last one.
    var first = span.first, last = span.last
    while first < last and not @is_reachable(Cell(first, span.y)) { first += 1 }
    while first < last and not @is_reachable(Cell(last, span.y)) { last -= 1 }
    for to in [Cell(first, span.y), Cell(last, span.y)] {
      if from.distance_squared(to) > longest.length_squared() and @is_reachable(to) {
        longest.to = to
      }
    }
  }

  longest
}

fn Search.report(edit self, line: Line) -> Sightline {
  @reported.push(Frozen.of(Strip.around(@sight.grid, line.from, line.to, @spacing)))
  length = (F64(line.length_squared()).sqrt() * 100.0).round() / 100.0
  Sightline { from: line.from, to: line.to, length }
}
