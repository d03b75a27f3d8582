// What a standing player can see. `can_see` is the rule, and `Sight.view` applies it to a whole
// grid at once, by following beams of light away from the player a row at a time.
part proofs/sight

import ./grid { Cell, Coordinate, Grid, max_side }

// Whether the straight line between two cells' centers touches `cell`, even at just a corner.
pub fn line_touches(from: Cell, to: Cell, cell: Cell) -> Bool {
  (dx, dy) = (to.x - from.x, to.y - from.y)
  offset = dx * (cell.y - from.y) - dy * (cell.x - from.x)
  min(from.x, to.x) <= cell.x <= max(from.x, to.x)
    and min(from.y, to.y) <= cell.y <= max(from.y, to.y)
    and 2 * offset.abs() <= dx.abs() + dy.abs()
}

// Whether the line touches no wall and no smoke, even at its ends.
pub spec fn is_clear(grid: Grid, from: Cell, to: Cell) -> Bool {
  every cell: Cell {
    not (grid.blocks_sight(cell) and line_touches(from, to, cell))
  }
}

// Whether two players are in one cell, or in cells that share a side.
pub spec fn is_at_arms_length(grid: Grid, from: Cell, to: Cell) -> Bool {
  (to.x - from.x).abs() + (to.y - from.y).abs() <= 1
    and not grid.is_wall(from)
    and not grid.is_wall(to)
}

// A player in smoke sees only at arm's length, and is seen only from there, since sight is mutual.
pub spec fn can_see(grid: Grid, from: Cell, to: Cell) -> Bool {
  grid.has(from)
    and grid.has(to)
    and (is_clear(grid, from, to) or is_at_arms_length(grid, from, to))
}

// The cells of row `y` from column `first` to column `last`, inclusive.
pub data Span { y: Coordinate, first: Coordinate, last: Coordinate } where first <= last

pub spec fn Span.has(self, cell: Cell) -> Bool { cell.y == @y and @first <= cell.x <= @last }

pub spec fn shows(spans: [Span], cell: Cell) -> Bool {
  any span in spans { span.has(cell) }
}

// A span is sent as [y, first, last].
pub Span is StandIn {
  fn stand_in(self) -> (Coordinate, Coordinate, Coordinate) { (@y, @first, @last) }

  fn from_stand_in(take parts: (Coordinate, Coordinate, Coordinate)) -> Span? {
    (y, first, last) = parts
    if first <= last { Span { y, first, last } } else { none }
  }
}

// The direction of a ray that goes `across` columns east for every `along` rows away from the
// viewer. It's an exact fraction, since rounding would make sight one-sided.
data Slope { across: Across, along: Along }

type Across = Int where -2 * max_side <= it <= 2 * max_side
type Along = Int where 1 <= it <= 2 * max_side

// How many rows away from the viewer another row is.
type Depth = Int where 1 <= it < max_side

fn Slope.is_west_of(self, other: Slope) -> Bool { @across * other.along < other.across * @along }

// The column in which the ray enters the row at `depth`, counted from the viewer's.
fn Slope.entry_column(self, depth: Depth) -> Int {
  (@across * (2 * depth - 1) + @along).floor_div(2 * @along)
}

// The rays that lie strictly between two slopes.
data Beam { west: Slope, east: Slope }

fn Beam.is_empty(self) -> Bool {
  claim every ray: Slope { not (result and @has(ray)) }

  not @west.is_west_of(@east)
}

fn Beam.overlap(self, other: Beam) -> Beam {
  claim every ray: Slope { result.has(ray) == (@has(ray) and other.has(ray)) }

  Beam {
    west: if @west.is_west_of(other.west) { other.west } else { @west },
    east: if @east.is_west_of(other.east) { @east } else { other.east },
  }
}

// The first and last columns whose centers are in the beam at `depth`, counted from the viewer's.
fn Beam.columns(self, depth: Depth) -> (Int, Int) {
  (
    (@west.across * depth).floor_div(@west.along) + 1,
    (@east.across * depth - 1).floor_div(@east.along),
  )
}

// A stretch of a row that has no wall or smoke, and ends at one of those or the grid's edge on both
// sides. The fields are small, so that a whole grid's gaps stay in the processor's cache.
data Gap { first: u8, last: u8 }

// The rays that pass between a gap's ends, at `half_rows` halves of a row from the viewer.
fn Gap.opening(self, viewer: Cell, half_rows: Along) -> Beam {
  Beam {
    west: Slope { across: 2 * (@first - viewer.x) - 1, along: half_rows },
    east: Slope { across: 2 * (@last - viewer.x) + 1, along: half_rows },
  }
}

// Returns the gap that each cell of a row is in, or none for a wall or smoke.
fn row_gaps(grid: Grid, y: Coordinate) -> List<Gap?> {
  claim result.size == grid.width and are_gaps_of(result, grid, y)

  var gaps = List<Gap?>()
  while gaps.size < grid.width {
    first = gaps.size
    var end = first
    while end < grid.width and not grid.blocks_sight(Cell(end, y)) {
      invariant every x in first..end { not grid.blocks_sight(Cell(x, y)) }

      end += 1
    }

    if end == first {
      gaps.push(none)
    } else {
      gaps.grow_to(end, Gap { first: u8(first), last: u8(end - 1) })
    }
  }

  gaps
}

// A grid with an index of its gaps, so that a view's cost doesn't depend on how wide its beams are.
pub type Sight { pub readonly grid: Grid, gaps: List<List<Gap?>> }
  claim @gaps.size == @grid.height
  claim every y in 0..@grid.height {
    @gaps[y].size == @grid.width and are_gaps_of(@gaps[y], @grid, y)
  }

pub fn Sight.new(grid: Grid) -> Sight {
  claim identical(result.grid, grid)

  Sight { grid, gaps: List.filled_by(grid.height, y => row_gaps(grid, y)) }
}

// Returns the cells that can be seen from `viewer`, each in one span, in no particular order.
pub fn Sight.view(self, viewer: Cell) -> List<Span> {
  require @grid.has(viewer)

  claim every cell: Cell { shows(result, cell) == can_see(@grid, viewer, cell) }

  var spans: List<Span> = [@own_span(viewer) else return []]
  @look(viewer, :north, max_side, edit spans)
  @look(viewer, :south, max_side, edit spans)
  spans
}

// Returns the part of the view that comes after the viewer in reading order, and is at most
// `max_depth` rows below.
pub fn Sight.view_onward(self, viewer: Cell, max_depth: Size) -> List<Span> {
  require @grid.has(viewer)

  claim every cell: Cell {
    shows(result, cell)
      == (can_see(@grid, viewer, cell)
        and viewer.is_before(cell)
        and cell.y - viewer.y <= max_depth)
  }

  own = @own_span(viewer) else return []
  var spans = List<Span>()
  if viewer.x < own.last { spans.push(Span { ..own, first: viewer.x + 1 }) }
  @look(viewer, :south, max_depth, edit spans)
  spans
}

// Whoever is in my view has me in theirs.
pub proof fn sight_is_mutual(sight: Sight, one: Cell, other: Cell) {
  require sight.grid.has(one), sight.grid.has(other)

  claim shows(sight.view(one), other) == shows(sight.view(other), one)
}

// No wall is on the line to a cell that's in view, and no smoke is between its ends.
pub proof fn nobody_sees_through(sight: Sight, from: Cell, to: Cell, cell: Cell) {
  require sight.grid.has(from), shows(sight.view(from), to), line_touches(from, to, cell)

  claim sight.grid.get(cell) != :wall
  claim if sight.grid.get(cell) == :smoke { cell == from or cell == to }
}

// A player in smoke sees their own cell, and each that shares a side with it and isn't a wall.
pub proof fn smoke_leaves_arms_length(sight: Sight, viewer: Cell, cell: Cell) {
  require sight.grid.get(viewer) == :smoke

  spec (dx, dy) = (cell.x - viewer.x, cell.y - viewer.y)
  claim shows(sight.view(viewer), cell)
    == ((dx, dy) is (0, -1 | 0 | 1) | (-1 | 1, 0)
      and sight.grid.get(cell) is some(tile)
      and tile != :wall)
}

// Where a line touches no smoke, only a wall blocks it.
pub proof fn smoke_hides_nothing_else(sight: Sight, from: Cell, to: Cell) {
  require sight.grid.has(from), sight.grid.has(to)
  require every cell: Cell {
    not (sight.grid.get(cell) == :smoke and line_touches(from, to, cell))
  }

  claim shows(sight.view(from), to) == every cell: Cell {
    not (sight.grid.get(cell) == :wall and line_touches(from, to, cell))
  }
}

// Gaps and beams stop at smoke as they do at a wall, so they miss a cell at arm's length if it or
// the viewer's has any. Given a cell that shares a side with the viewer's, this says whether it has
// to be added for that reason.
fn Sight.is_smoky_neighbor(self, viewer: Cell, beside: Cell) -> Bool {
  (@grid.get(viewer) == :smoke or @grid.get(beside) == :smoke)
    and not @grid.is_wall(viewer)
    and not @grid.is_wall(beside)
}

// Returns what the viewer sees of their own row, or none from inside a wall.
fn Sight.own_span(self, viewer: Cell) -> Span? {
  proved require @grid.has(viewer)

  claim (result is none) == @grid.is_wall(viewer)
  claim every cell: Cell {
    (result is some(span) and span.has(cell))
      == (cell.y == viewer.y and can_see(@grid, viewer, cell))
  }

  if @grid.is_wall(viewer) { return none }
  Cell { x, y } = viewer
  gap = @gaps[y][x] else Gap { first: u8(x), last: u8(x) }  // A cell of smoke is in no gap.
  adds_west = x > 0 and @is_smoky_neighbor(viewer, Cell(x - 1, y))
  adds_east = x + 1 < @grid.width and @is_smoky_neighbor(viewer, Cell(x + 1, y))
  Span {
    y,
    first: if adds_west { x - 1 } else { gap.first },
    last: if adds_east { x + 1 } else { gap.last },
  }
}

type Heading = north | south

// Adds what the viewer sees on one side of their row, for `max_depth` rows.
fn Sight.look(self, viewer: Cell, heading: Heading, max_depth: Size, edit spans: List<Span>) {
  proved require @grid.has(viewer)

  claim every cell: Cell {
    shows(spans, cell)
      == (shows(old spans, cell)
        or (0 < heading.depth(viewer, cell.y) <= max_depth and can_see(@grid, viewer, cell)))
  }

  y = if heading is :north { viewer.y - 1 } else { viewer.y + 1 }
  if max_depth == 0 or not 0 <= y < @grid.height { return }

  if @is_smoky_neighbor(viewer, Cell(viewer.x, y)) {
    spans.push(Span { y, first: viewer.x, last: viewer.x })
  }

  gap = @gaps[viewer.y][viewer.x] else return
  proof starting_in_a_row(@grid, @gaps[viewer.y], gap, viewer)
  @sweep(viewer, heading, gap.opening(viewer, 1), max_depth, edit spans)
}

// Adds what's lit by the beam that leaves the viewer's row on one side, for `max_depth` rows.
fn Sight.sweep(
  self,
  viewer: Cell,
  heading: Heading,
  first_beam: Beam,
  max_depth: Size,
  edit spans: List<Span>,
) {
  proved require @grid.has(viewer)
  proved require every to: Cell {
    if @grid.has(to) and to.y != viewer.y {
      first_beam.has(ray_to(viewer, to)) == is_clear_before(@grid, viewer, to, 1)
    }
  }

  claim every cell: Cell {
    shows(spans, cell)
      == (shows(old spans, cell)
        or (0 < heading.depth(viewer, cell.y) <= max_depth
          and @grid.has(cell)
          and is_clear(@grid, viewer, cell)))
  }

  row_count = if heading is :north { viewer.y } else { @grid.height - 1 - viewer.y }
  var beams: List<Beam> = [first_beam], next_beams = List<Beam>()
  for depth in 1..min(row_count, max_depth) + 1 {
    invariant every to: Cell {
      if @grid.has(to) and heading.depth(viewer, to.y) >= depth {
        is_lit(beams, ray_to(viewer, to)) == is_clear_before(@grid, viewer, to, depth)
      }
    }

    invariant every cell: Cell {
      shows(spans, cell)
        == (shows(old spans, cell)
          or (0 < heading.depth(viewer, cell.y) < depth
            and @grid.has(cell)
            and is_clear(@grid, viewer, cell)))
    }

    if beams.is_empty() { break }
    y = if heading is :north { viewer.y - depth } else { viewer.y + depth }
    row = Row { viewer, y, depth, gaps: @gaps[y] }
    next_beams.clear()
    proof one_row_further(@grid, row, heading)
    spec earlier = spans
    for at, beam in beams {
      invariant every ray: Slope {
        is_lit(next_beams, ray) == (is_lit(beams[..at], ray) and row.lets_through(ray))
      }

      invariant every cell: Cell {
        shows(spans, cell)
          == (shows(earlier, cell)
            or (is_lit(beams[..at], ray_to(viewer, cell)) and row.shows(cell)))
      }

      row.cross(beam, edit spans, edit next_beams)
    }

    swap(edit beams, edit next_beams)
  }
}

// One row of the grid, as a viewer in another row sees it.
type Row { viewer: Cell, y: Coordinate, depth: Depth, gaps: [Gap?] }
  claim @depth == (@y - @viewer.y).abs() and are_whole(@gaps)

// Adds the cells of this row that a beam lights, and the parts of it that reach the next row.
fn Row.cross(self, beam: Beam, edit spans: List<Span>, edit next_beams: List<Beam>) {
  claim every ray: Slope {
    is_lit(next_beams, ray)
      == (is_lit(old next_beams, ray) or (beam.has(ray) and @lets_through(ray)))
  }

  claim every cell: Cell {
    shows(spans, cell)
      == (shows(old spans, cell) or (beam.has(ray_to(@viewer, cell)) and @shows(cell)))
  }

  proof enters_between_edges(self, beam)
  var x = max(@viewer.x + beam.west.entry_column(@depth), 0)
  last = min(@viewer.x + beam.east.entry_column(@depth), @gaps.size - 1)
  while x <= last {
    invariant every ray: Slope {
      is_lit(next_beams, ray)
        == (is_lit(old next_beams, ray)
          or (beam.has(ray) and @lets_through(ray) and @entry(ray) < x))
    }

    invariant every cell: Cell {
      ray = ray_to(@viewer, cell)
      shows(spans, cell)
        == (shows(old spans, cell) or (beam.has(ray) and @shows(cell) and @entry(ray) < x))
    }

    if @gaps[x] is some(gap) {
      proof enters_inside_gap(self, gap)
      entering = beam.overlap(gap.opening(@viewer, 2 * @depth - 1))
      if @lit_span(entering, gap) is some(span) { spans.push(span) }
      leaving = entering.overlap(gap.opening(@viewer, 2 * @depth + 1))
      if not leaving.is_empty() { next_beams.push(leaving) }
      x = gap.last
    }

    x += 1
  }
}

fn Row.lit_span(self, beam: Beam, gap: Gap) -> Span? {
  claim every cell: Cell {
    (result is some(span) and span.has(cell))
      == (cell.y == @y and gap.first <= cell.x <= gap.last and beam.has(ray_to(@viewer, cell)))
  }

  (west, east) = beam.columns(@depth)
  first = max(@viewer.x + west, gap.first)
  last = min(@viewer.x + east, gap.last)
  if first <= last { Span { y: @y, first, last } } else { none }
}
