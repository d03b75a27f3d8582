// Why a sweep finds exactly the cells that `is_clear` allows. Each cell has one ray from the
// viewer. That ray stays in a beam for as long as it enters and leaves each row within one gap, and
// that's the same as touching no wall in the row. Smoke counts as a wall throughout.
part of sight

// Rays and beams

spec fn Beam.has(self, ray: Slope) -> Bool {
  opaque
  @west.is_west_of(ray) and ray.is_west_of(@east)
}

spec fn is_lit(beams: [Beam], ray: Slope) -> Bool {
  any beam in beams { beam.has(ray) }
}

proof fn entries_are_ordered(a: Slope, b: Slope, depth: Depth) {
  claim if a.is_west_of(b) { a.entry_column(depth) <= b.entry_column(depth) }

  spec east_edge = 2 * b.entry_column(depth) + 1
  prove b.across * (2 * depth - 1) < east_edge * b.along
}

// One row

spec fn are_whole(gaps: [Gap?]) -> Bool {
  every x in 0..gaps.size {
    if gaps[x] is some(gap) {
      gap.first <= x <= gap.last < gaps.size
        and every other in gap.first..gap.last + 1 { gaps[other] == gap }
    }
  }
}

spec fn are_gaps_of(gaps: [Gap?], grid: Grid, y: Coordinate) -> Bool {
  gaps.size <= grid.width and are_whole(gaps) and every x in 0..gaps.size {
    (gaps[x] is none) == grid.blocks_sight(Cell(x, y))
      and if gaps[x] is some(gap) {
        (gap.first == 0 or grid.blocks_sight(Cell(gap.first - 1, y)))
          and (gap.last + 1 >= grid.width or grid.blocks_sight(Cell(gap.last + 1, y)))
      } else {
        true
      }
  }
}

spec fn ray_to(viewer: Cell, cell: Cell) -> Slope {
  Slope { across: cell.x - viewer.x, along: max((cell.y - viewer.y).abs(), 1) }
}

spec fn Row.entry(self, ray: Slope) -> Int {
  opaque
  @viewer.x + ray.entry_column(@depth)
}

spec fn Row.enters(self, ray: Slope, gap: Gap) -> Bool {
  gap.opening(@viewer, 2 * @depth - 1).has(ray)
}

spec fn Row.leaves(self, ray: Slope, gap: Gap) -> Bool {
  gap.opening(@viewer, 2 * @depth + 1).has(ray)
}

spec fn Row.lets_through(self, ray: Slope) -> Bool {
  @gaps.get(@entry(ray)) is some(some(gap)) and @enters(ray, gap) and @leaves(ray, gap)
}

spec fn Row.shows(self, cell: Cell) -> Bool {
  ray = ray_to(@viewer, cell)
  cell.y == @y
    and @gaps.get(@entry(ray)) is some(some(gap))
    and @enters(ray, gap)
    and gap.first <= cell.x <= gap.last
}

proof fn enters_between_edges(row: Row, beam: Beam) {
  claim every ray: Slope {
    if beam.has(ray) {
      beam.west.entry_column(row.depth)
        <= row.entry(ray) - row.viewer.x
        <= beam.east.entry_column(row.depth)
    }
  } by {
    entries_are_ordered(beam.west, ray, row.depth)
    entries_are_ordered(ray, beam.east, row.depth)
  }
}

proof fn enters_inside_gap(row: Row, gap: Gap) {
  claim every ray: Slope {
    if row.enters(ray, gap) { gap.first <= row.entry(ray) <= gap.last }
  }
}

// From gaps to walls

spec fn is_clear_in_row(grid: Grid, viewer: Cell, to: Cell, y: Int) -> Bool {
  opaque
  every cell: Cell {
    not (cell.y == y and grid.blocks_sight(cell) and line_touches(viewer, to, cell))
  }
}

// Where the line from the viewer to `to` is as it enters and leaves row `y`, on a scale where
// `edge` gives the edges of columns.
spec fn crossing(viewer: Cell, to: Cell, y: Coordinate) -> (Int, Int) {
  (depth, rows) = ((y - viewer.y).abs(), (to.y - viewer.y).abs())
  across = to.x - viewer.x
  (
    if depth == 0 { 0 } else { across * (2 * depth - 1) },
    if depth == rows { across * 2 * rows } else { across * (2 * depth + 1) },
  )
}

// The west edge of column `x`.
spec fn edge(viewer: Cell, to: Cell, x: Int) -> Int {
  (2 * (x - viewer.x) - 1) * (to.y - viewer.y).abs()
}

spec fn passes_east_of(viewer: Cell, to: Cell, x: Int, y: Coordinate) -> Bool {
  opaque
  (near, far) = crossing(viewer, to, y)
  edge(viewer, to, x + 1) < min(near, far)
}

spec fn passes_west_of(viewer: Cell, to: Cell, x: Int, y: Coordinate) -> Bool {
  opaque
  (near, far) = crossing(viewer, to, y)
  max(near, far) < edge(viewer, to, x)
}

spec fn crosses_row(viewer: Cell, to: Cell, y: Coordinate) -> Bool {
  viewer.y != to.y and min(viewer.y, to.y) <= y <= max(viewer.y, to.y)
}

proof fn passes_in_order(viewer: Cell, to: Cell, west: Int, east: Int, y: Coordinate) {
  claim if west <= east and passes_east_of(viewer, to, east, y) {
    passes_east_of(viewer, to, west, y)
  }

  claim if west <= east and passes_west_of(viewer, to, west, y) {
    passes_west_of(viewer, to, east, y)
  }
}

proof fn passes_outer_columns(viewer: Cell, to: Cell, x: Int, y: Coordinate) {
  require crosses_row(viewer, to, y)

  claim if x < min(viewer.x, to.x) { passes_east_of(viewer, to, x, y) }
  claim if x > max(viewer.x, to.x) { passes_west_of(viewer, to, x, y) }
}

proof fn touches_or_passes(viewer: Cell, to: Cell, cell: Cell) {
  require crosses_row(viewer, to, cell.y)

  claim line_touches(viewer, to, cell)
    == not (passes_east_of(viewer, to, cell.x, cell.y)
      or passes_west_of(viewer, to, cell.x, cell.y))

  passes_outer_columns(viewer, to, cell.x, cell.y)
}

// A line that touches a cell misses that row's walls just if it stays within that cell's gap.
proof fn staying_in_a_gap(grid: Grid, gaps: [Gap?], viewer: Cell, to: Cell, x: Int, y: Coordinate) {
  require grid.has(viewer), grid.has(to), crosses_row(viewer, to, y)
  require gaps.size == grid.width, are_gaps_of(gaps, grid, y)
  require not passes_east_of(viewer, to, x, y), not passes_west_of(viewer, to, x, y)

  claim is_clear_in_row(grid, viewer, to, y)
    == (gaps.get(x) is some(some(gap))
      and passes_east_of(viewer, to, gap.first - 1, y)
      and passes_west_of(viewer, to, gap.last + 1, y))

  passes_outer_columns(viewer, to, x, y)
  touches_or_passes(viewer, to, Cell(x, y))
  if gaps[x] is some(gap) {
    passes_outer_columns(viewer, to, gap.last + 1, y)
    if not passes_east_of(viewer, to, gap.first - 1, y) {
      // The line touches the wall at the gap's west end.
      touches_or_passes(viewer, to, Cell(gap.first - 1, y))
    } else if not passes_west_of(viewer, to, gap.last + 1, y) {
      // It touches the one at the east end.
      touches_or_passes(viewer, to, Cell(gap.last + 1, y))
    } else {
      prove every cell: Cell {
        if cell.y == y and grid.blocks_sight(cell) { not line_touches(viewer, to, cell) }
      } by {
        touches_or_passes(viewer, to, cell)
        passes_in_order(viewer, to, cell.x, gap.first - 1, y)
        passes_in_order(viewer, to, gap.last + 1, cell.x, y)
      }
    }
  }
}

proof fn touches_its_entry(row: Row, to: Cell) {
  require crosses_row(row.viewer, to, row.y)

  claim not passes_east_of(row.viewer, to, row.entry(ray_to(row.viewer, to)), row.y)
  claim not passes_west_of(row.viewer, to, row.entry(ray_to(row.viewer, to)), row.y)
}

proof fn passing_a_row(grid: Grid, row: Row, to: Cell) {
  require grid.has(row.viewer), grid.has(to), row.depth == (row.y - row.viewer.y).abs()
  require row.gaps.size == grid.width, are_gaps_of(row.gaps, grid, row.y)
  require row.viewer.y < row.y < to.y or to.y < row.y < row.viewer.y

  claim row.lets_through(ray_to(row.viewer, to)) == is_clear_in_row(grid, row.viewer, to, row.y)

  staying_in_a_gap(grid, row.gaps, row.viewer, to, row.entry(ray_to(row.viewer, to)), row.y)
}

proof fn ending_in_a_row(grid: Grid, row: Row, to: Cell) {
  require grid.has(row.viewer), grid.has(to), row.depth == (row.y - row.viewer.y).abs()
  require row.gaps.size == grid.width, are_gaps_of(row.gaps, grid, row.y)
  require to.y == row.y

  claim row.shows(to) == is_clear_in_row(grid, row.viewer, to, row.y)

  touches_its_entry(row, to)
  staying_in_a_gap(grid, row.gaps, row.viewer, to, row.entry(ray_to(row.viewer, to)), row.y)
}

proof fn starting_in_a_row(grid: Grid, gaps: [Gap?], gap: Gap, viewer: Cell) {
  require grid.has(viewer)
  require gaps.size == grid.width, are_gaps_of(gaps, grid, viewer.y), gaps[viewer.x] == gap

  claim every to: Cell {
    if grid.has(to) and to.y == viewer.y {
      (gap.first <= to.x <= gap.last) == is_clear(grid, viewer, to)
    }
  }

  claim every to: Cell {
    if grid.has(to) and to.y != viewer.y {
      gap.opening(viewer, 1).has(ray_to(viewer, to)) == is_clear_before(grid, viewer, to, 1)
    }
  } by {
    staying_in_a_gap(grid, gaps, viewer, to, viewer.x, viewer.y)
  }
}

// A whole sweep

spec fn Heading.depth(self, viewer: Cell, y: Coordinate) -> Int {
  if self is :north { viewer.y - y } else { y - viewer.y }
}

spec fn is_clear_before(grid: Grid, viewer: Cell, to: Cell, depth: Int) -> Bool {
  opaque
  every cell: Cell {
    not ((cell.y - viewer.y).abs() < depth
      and grid.blocks_sight(cell)
      and line_touches(viewer, to, cell))
  }
}

proof fn one_row_further(grid: Grid, row: Row, heading: Heading) {
  require grid.has(row.viewer), row.depth == heading.depth(row.viewer, row.y), row.y < grid.height
  require row.gaps.size == grid.width, are_gaps_of(row.gaps, grid, row.y)

  claim every to: Cell {
    if grid.has(to) and to.y == row.y {
      is_clear(grid, row.viewer, to)
        == (is_clear_before(grid, row.viewer, to, row.depth) and row.shows(to))
    }
  } by {
    ending_in_a_row(grid, row, to)
  }

  claim every to: Cell {
    if grid.has(to) and heading.depth(row.viewer, to.y) > row.depth {
      is_clear_before(grid, row.viewer, to, row.depth + 1)
        == (is_clear_before(grid, row.viewer, to, row.depth)
          and row.lets_through(ray_to(row.viewer, to)))
    }
  } by {
    passing_a_row(grid, row, to)
  }
}
