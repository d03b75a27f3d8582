// Lines of sight that are too long, between cells that players can reach.
import bitset { BitSet }
import ./grid { Cell, Grid, Team, max_side }
import ./progress { Progress }
import ./race { Race }
import ./sight { Sight, Span, can_see }
import ./strip { Spacing, Strip }

const steps_per_turn = 512

// A distance between cells' centers, in cells.
pub type Length = u16

// The length is rounded to two places.
pub data Sightline { from: Cell, to: Cell, length: F64 }

pub spec fn is_too_long(grid: Grid, from: Cell, to: Cell, longer_than: Length) -> Bool {
  can_see(grid, from, to) and from.distance_squared(to) > longer_than * longer_than
}

// `from` is the end that comes first in reading order.
data Line { from: Cell, to: Cell }

fn Line.length_squared(self) -> Int { @from.distance_squared(@to) }

fn Line.is_before(self, other: Line) -> Bool {
  (-@length_squared(), @from.y, @from.x, @to.y, @to.x)
    < (-other.length_squared(), other.from.y, other.from.x, other.to.y, other.to.x)
}

// A map can have two billion lines, which are too many to sort. So each cell has just one pending:
// its longest that no reported line hid when the cell was surveyed. A search first surveys every
// cell. Then it takes the pending lines from the longest down, and surveys each one's cell again.
pub type Search {
  pub readonly sight: Frozen<Sight>,
  reachable: BitSet,
  pub readonly longer_than: Length,
  spacing: Spacing,
  surveyed_count: Size = 0,
  pending: Heap<Line> = Heap(),
  reported: List<Frozen<Strip>> = [],
}
  claim every line in @pending.items() {
    is_too_long(@sight.grid, line.from, line.to, @longer_than)
  }

pub fn Search.new(grid: Grid, longer_than: Length, spacing: Spacing) -> Search {
  claim identical(result.sight.grid, grid) and result.longer_than == longer_than

  race = Race.finished(grid)
  cells = grid.cells().filter(cell => Team.all.any(team => race.ticks(team, cell) is not none))
  reachable = BitSet.of(cells.map(cell => grid.index_of(cell)))
  Search { sight: Frozen.of(Sight(grid)), reachable, longer_than, spacing }
}

pub fn Search.advance(edit self, steps: Int = steps_per_turn) -> Progress<Sightline> {
  claim identical(@sight, old @sight) and @longer_than == old @longer_than
  claim if result is :found(found) { is_too_long(@sight.grid, found.from, found.to, @longer_than) }

  for _ in 0..steps {
    if @surveyed_count < @sight.grid.cell_count() {
      @survey_next_cell()
      continue
    }

    line = @pending.pop(Line.is_before) else return :finished
    is_new = not @is_hidden(line)
    if is_new {
      @reported.push(Frozen.of(Strip.around(@sight.grid, line.from, line.to, @spacing)))
    }

    // Every longer line is hidden by now, so there's no need to look further than this one.
    @survey(line.from, line.length_squared().isqrt())
    if is_new { return :found(Sightline(line)) }
  }

  :working
}

fn Search.is_hidden(self, line: Line) -> Bool {
  @reported.any(strip => strip.has_both(@sight.grid, line.from, line.to))
}

fn Search.survey_next_cell(edit self) {
  from = @sight.grid.cell_at(@surveyed_count)
  @surveyed_count += 1
  if @reachable.has(@sight.grid.index_of(from)) { @survey(from, max_side) }
}

fn Search.survey(edit self, from: Cell, max_depth: Size) {
  line = longest_line(@sight.grid, from, @sight.view_onward(from, max_depth), @new_ends(from))
  if line.length_squared() > Int(@longer_than).pow(2) { @pending.push(line, Line.is_before) }
}

// Returns the reachable cells to which a line from this one wouldn't be hidden.
fn Search.new_ends(self, from: Cell) -> BitSet {
  var ends = copy @reachable
  for strip in @reported {
    if strip.has(@sight.grid, from) { ends.remove_all(strip.cells) }
  }

  ends
}

// Returns the longest line to a cell of the view that's one of `ends`, or else a line of no length.
fn longest_line(grid: Grid, from: Cell, view: [Span], ends: BitSet) -> Line {
  var longest = Line { from, to: from }

  // The far rows go first, since a long line saves searching the spans that can't match it.
  for span in reverse view {
    far_x = if from.x - span.first > span.last - from.x { span.first } else { span.last }
    if from.distance_squared(Cell(far_x, span.y)) < longest.length_squared() { continue }

    // The farthest end in a span is its first or its last one.
    row_start = grid.index_of(Cell(0, span.y))
    var first = span.first, last = span.last
    while first < last and not ends.has(row_start + first) { first += 1 }
    while first < last and not ends.has(row_start + last) { last -= 1 }
    for x in [first, last] {
      line = Line { from, to: Cell(x, span.y) }
      if ends.has(row_start + x) and line.is_before(longest) { longest = line }
    }
  }

  longest
}

fn Sightline.new(line: Line) -> Sightline {
  length = (F64(line.length_squared()).sqrt() * 100.0).round() / 100.0
  Sightline { from: line.from, to: line.to, length }
}
