// Lines of sight that are too long, between cells that players can reach.
part proofs/sightlines

import bitset { BitSet }
import ./grid { Cell, Grid, Team, max_side }
import ./movement { Route }
import ./progress { Progress }
import ./race { Race }
import ./sight { Sight, Span, can_see, shows }
import ./strip { Spacing, Strip, is_near }

const steps_per_turn = 512

// A distance between cells' centers, in cells.
pub type Length = u16

// The length is rounded to two places.
pub data Sightline { from: Cell, to: Cell, length: F64 }

pub spec fn is_too_long(grid: Grid, from: Cell, to: Cell, longer_than: Length) -> Bool {
  can_see(grid, from, to) and from.distance_squared(to) > longer_than * longer_than
}

pub data Line { from: Cell, to: Cell }

fn Line.length_squared(self) -> Int { @from.distance_squared(@to) }

fn Line.is_before(self, other: Line) -> Bool {
  (-@length_squared(), @from.y, @from.x, @to.y, @to.x)
    < (-other.length_squared(), other.from.y, other.from.x, other.to.y, other.to.x)
}

spec fn can_reach(grid: Grid, cell: Cell) -> Bool {
  any team: Team {
    any route: Route { route.is_legal(grid, team, cell) }
  }
}

// Whether both ends of a line are near a reported one that's at least as long.
spec fn Line.is_shown_by(self, reported: [Line], grid: Grid, spacing: Spacing) -> Bool {
  any other in reported {
    other.length_squared() >= @length_squared()
      and is_near(grid, other.from, other.to, spacing, @from)
      and is_near(grid, other.from, other.to, spacing, @to)
  }
}

// Whether the reported lines show every one that's too long between cells that players can reach.
pub spec fn show_all(reported: [Line], grid: Grid, longer_than: Length, spacing: Spacing) -> Bool {
  opaque
  every line: Line {
    if can_reach(grid, line.from)
        and can_reach(grid, line.to)
        and is_too_long(grid, line.from, line.to, longer_than) {
      line.is_shown_by(reported, grid, spacing)
    }
  }
}

// The lines between reachable cells that are too long, and that no reported line hides. Each goes
// from the end that comes first in reading order.
type Remaining {
  sight: Frozen<Sight>,
  reachable: BitSet,
  longer_than: Length,
  strips: List<Frozen<Strip>> = [],
}

spec fn Remaining.has(self, line: Line) -> Bool { @began_with(line) and not @hides(line) }

spec fn Remaining.began_with(self, line: Line) -> Bool {
  opaque
  line.from.is_before(line.to)
    and is_too_long(@sight.grid, line.from, line.to, @longer_than)
    and @reachable.has(@sight.grid.index_of(line.from))
    and @reachable.has(@sight.grid.index_of(line.to))
}

fn Remaining.hides(self, line: Line) -> Bool {
  @strips.any(strip => strip.has_both(@sight.grid, line.from, line.to))
}

fn Remaining.hide_around(edit self, line: Line, spacing: Spacing) {
  proved require @began_with(line)

  claim every other: Line { @began_with(other) == (old self).began_with(other) }
  claim every other: Line {
    if (old self).hides(other) { @hides(other) }
  }

  claim every other: Line {
    if @began_with(other) and @hides(other) and not (old self).hides(other) {
      is_near(@sight.grid, line.from, line.to, spacing, other.from)
        and is_near(@sight.grid, line.from, line.to, spacing, other.to)
    }
  }

  @strips.push(Frozen.of(Strip.around(@sight.grid, line.from, line.to, spacing)))
}

// Returns the longest of the lines that go from this cell to at most `max_depth` rows below it.
fn Remaining.longest_from(self, from: Cell, max_depth: Size) -> Line? {
  proved require @sight.grid.has(from)

  claim if result is some(line) { line.from == from and @has(line) }
  claim every other: Line {
    if @has(other) and other.from == from and other.to.y - from.y <= max_depth {
      result is some(line) and line.length_squared() >= other.length_squared()
    }
  }

  if not @reachable.has(@sight.grid.index_of(from)) { return none }
  line = longest_line(@sight.grid, from, @sight.view_onward(from, max_depth), @ends_from(from))
  if line.length_squared() > Int(@longer_than).pow(2) { line } else { none }
}

// Returns the reachable cells to which a line from this one wouldn't be hidden.
fn Remaining.ends_from(self, from: Cell) -> BitSet {
  claim every to: Cell {
    result.has(@sight.grid.index_of(to))
      == (@reachable.has(@sight.grid.index_of(to)) and not @hides(Line { from, to }))
  }

  var ends = copy @reachable
  for strip in @strips {
    if strip.has(@sight.grid, from) { ends.remove_all(strip.cells) }
  }

  ends
}

// Returns the longest line to a cell of the view that's one of `ends`, or else a line of no length.
fn longest_line(grid: Grid, from: Cell, view: [Span], ends: BitSet) -> Line {
  claim result.from == from
  claim result.to == from or (shows(view, result.to) and ends.has(grid.index_of(result.to)))
  claim every to: Cell {
    if shows(view, to) and ends.has(grid.index_of(to)) {
      from.distance_squared(to) <= result.length_squared()
    }
  }

  var longest = Line { from, to: from }

  // The far rows go first, since a long line saves searching the spans that can't match it.
  for span in reverse view {
    if from.distance_squared(farthest(from, span)) < longest.length_squared() { continue }
    trimmed = trim(grid, span, ends) else continue
    line = Line { from, to: farthest(from, trimmed) }
    if line.is_before(longest) { longest = line }
  }

  longest
}

// Returns the span's farthest cell, or the first of two that are as far.
fn farthest(from: Cell, span: Span) -> Cell {
  claim result == Cell(span.first, span.y) or result == Cell(span.last, span.y)
  claim every cell: Cell {
    if span.has(cell) { from.distance_squared(cell) <= from.distance_squared(result) }
  } by {
    wider_is_farther(from, cell, result)
  }

  Cell(if from.x - span.first >= span.last - from.x { span.first } else { span.last }, span.y)
}

// Returns the part of a span from its first cell that's one of `ends` to its last.
fn trim(grid: Grid, span: Span, ends: BitSet) -> Span? {
  claim every cell: Cell {
    if span.has(cell) and ends.has(grid.index_of(cell)) { result is some(part) and part.has(cell) }
  }

  claim if result is some(part) {
    every cell in [Cell(part.first, part.y), Cell(part.last, part.y)] {
      span.has(cell) and ends.has(grid.index_of(cell))
    }
  }

  row_start = grid.index_of(Cell(0, span.y))
  var first = span.first, last = span.last
  while first < last and not ends.has(row_start + first) { first += 1 }
  if not ends.has(row_start + first) { return none }
  while first < last and not ends.has(row_start + last) { last -= 1 }

  Span { y: span.y, first, last }
}

// A map can have two billion lines, which are too many to sort. So each cell has just one pending:
// its longest that remained when the cell was surveyed. A search first surveys every cell. Then it
// takes the pending lines from the longest down, and surveys each one's cell again.
pub type Search {
  remaining: Remaining,
  pub readonly spacing: Spacing,
  surveyed_count: Size = 0,
  pending: Heap<Line> = Heap(),
  pub readonly reported: ProofOnly<List<Line>> = proof_only([]),
}
  claim every line in @pending.items() { @remaining.began_with(line) }
  claim is_heap(@pending.items(), Line.is_before)

  // No line is lost: it's shown, or its cell has yet to offer one that's at least as long.
  claim every cell: Cell {
    if @grid().has(cell) and can_reach(@grid(), cell) {
      @remaining.reachable.has(@grid().index_of(cell))
    }
  }
  claim every line: Line {
    if @remaining.began_with(line) and @remaining.hides(line) {
      line.is_shown_by(@reported, @grid(), @spacing)
    }
  }
  claim every line: Line {
    if @remaining.has(line) and @grid().index_of(line.from) < @surveyed_count {
      is_offered(@pending.items(), line)
    }
  }

pub spec fn Search.grid(self) -> Grid { @remaining.sight.grid }

pub spec fn Search.longer_than(self) -> Length { @remaining.longer_than }

pub fn Search.new(grid: Grid, longer_than: Length, spacing: Spacing) -> Search {
  claim identical(result.grid(), grid) and result.longer_than() == longer_than
  claim result.spacing == spacing and result.reported.is_empty()

  reachable = reachable_cells(grid)
  Search { remaining: Remaining { sight: Frozen.of(Sight(grid)), reachable, longer_than }, spacing }
}

fn reachable_cells(grid: Grid) -> BitSet {
  claim every cell: Cell {
    if grid.has(cell) and can_reach(grid, cell) { result.has(grid.index_of(cell)) }
  }

  race = Race.finished(grid)
  cells = grid.cells().filter(cell => Team.all.any(team => race.ticks(team, cell) is not none))
  prove every cell: Cell {
    if grid.has(cell) and can_reach(grid, cell) { cells.has(cell) }
  } by {
    prove grid.cells()[grid.index_of(cell)] == cell
  }

  BitSet.of(cells.map(cell => grid.index_of(cell)))
}

pub fn Search.advance(edit self, steps: Int = steps_per_turn) -> Progress<Sightline> {
  claim identical(@grid(), old @grid()) and @longer_than() == old @longer_than()
  claim @spacing == old @spacing
  claim if result is :found(found) {
    is_too_long(@grid(), found.from, found.to, @longer_than())
      and @reported == old @reported + [Line { from: found.from, to: found.to }]
  } else {
    @reported == old @reported
  }

  claim if result is :finished { show_all(@reported, @grid(), @longer_than(), @spacing) }

  for _ in 0..steps {
    if @surveyed_count < @remaining.sight.grid.cell_count() {
      @survey_next_cell()
    } else if @pending.is_empty() {
      proof none_is_left(self)
      return :finished
    } else if @take_next_line() is some(line) {
      return :found(Sightline(line))
    }
  }

  :working
}

fn Search.survey_next_cell(edit self) {
  proved require @surveyed_count < @grid().cell_count()

  proof @grid().indexes_match()
  from = @remaining.sight.grid.cell_at(@surveyed_count)
  @surveyed_count += 1
  if @remaining.longest_from(from, max_side) is some(line) { @pending.push(line, Line.is_before) }
}

// Takes the longest pending line, and returns it unless it has been hidden since its survey.
fn Search.take_next_line(edit self) -> Line? {
  proved require @surveyed_count >= @grid().cell_count()

  proof @grid().indexes_match()
  line = try @pending.pop(Line.is_before)
  prove every other: Line {
    if @remaining.has(other) { other.length_squared() <= line.length_squared() }
  }

  is_new = not @remaining.hides(line)
  if is_new {
    @remaining.hide_around(line, @spacing)
    @reported = proof_only(@reported + [line])
  }

  prove every other: Line {
    if @remaining.began_with(other) and @remaining.hides(other) {
      other.is_shown_by(@reported, @grid(), @spacing)
    }
  }

  prove every other: Line {
    if @remaining.has(other) and other.from != line.from { is_offered(@pending.items(), other) }
  }

  // No longer line remains, so there's no need to look further than this one.
  max_depth = line.length_squared().isqrt()
  prove every other: Line {
    if @remaining.has(other) { other.to.y - other.from.y <= max_depth }
  } by {
    is_no_deeper(other, max_depth)
  }

  if @remaining.longest_from(line.from, max_depth) is some(next) {
    @pending.push(next, Line.is_before)
  }

  prove every other: Line {
    if @remaining.has(other) { is_offered(@pending.items(), other) }
  }

  prove every other in @pending.items() { @remaining.began_with(other) }
  prove is_heap(@pending.items(), Line.is_before)
  if is_new { line } else { none }
}

fn Sightline.new(line: Line) -> Sightline {
  length = (F64(line.length_squared()).sqrt() * 100.0).round() / 100.0
  Sightline { from: line.from, to: line.to, length }
}
