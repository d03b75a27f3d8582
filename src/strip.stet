// The ground around a reported line of sight. A later line that has both ends on it shows the same
// place again, so it's left out.
import bitset { BitSet }
import ./grid { Cell, Grid, max_side }
import ./sight { line_touches }

pub type Spacing = Int where 0 <= it <= max_side

pub type Strip { pub readonly cells: BitSet }

// Whether a cell is within this many straight steps of a line. The steps go around walls, so that a
// line doesn't hide one in the next corridor.
pub spec fn is_near(grid: Grid, from: Cell, to: Cell, steps: Int, cell: Cell) -> Bool {
  if steps <= 0 { return line_touches(from, to, cell) }
  is_near(grid, from, to, steps - 1, cell)
    or (not grid.is_wall(cell) and any other: Cell {
      (cell.x - other.x).abs() + (cell.y - other.y).abs() == 1
        and is_near(grid, from, to, steps - 1, other)
    })
}

// Takes the cells within `spacing` steps of the line.
pub fn Strip.around(grid: Grid, from: Cell, to: Cell, spacing: Spacing) -> Strip {
  require grid.has(from), grid.has(to)

  claim every cell: Cell {
    if grid.has(cell) and result.has(grid, cell) { is_near(grid, from, to, spacing, cell) }
  }

  var rim = cells_on_line(from, to)
  var cells = BitSet.of(rim.map(cell => grid.index_of(cell)))
  for done in 0..spacing {
    invariant are_near(grid, from, to, done, rim, cells)

    for cell in replace(edit rim, []) {
      invariant are_near(grid, from, to, done + 1, rim, cells)

      grid.each_neighbor(cell, neighbor => {
        is_straight = neighbor.x == cell.x or neighbor.y == cell.y
        if is_straight and not grid.is_wall(neighbor) and cells.add(grid.index_of(neighbor)) {
          rim.push(neighbor)
        }
      })
    }
  }

  Strip { cells }
}

spec fn are_near(grid: Grid, from: Cell, to: Cell, steps: Int, rim: [Cell], cells: BitSet) -> Bool {
  (every cell in rim { is_near(grid, from, to, steps, cell) }) and every cell: Cell {
    if grid.has(cell) and cells.has(grid.index_of(cell)) { is_near(grid, from, to, steps, cell) }
  }
}

fn cells_on_line(from: Cell, to: Cell) -> List<Cell> {
  claim every cell in result { line_touches(from, to, cell) }

  var cells = List<Cell>()
  for y in min(from.y, to.y)..=max(from.y, to.y) {
    for x in min(from.x, to.x)..=max(from.x, to.x) {
      if line_touches(from, to, Cell(x, y)) { cells.push(Cell(x, y)) }
    }
  }

  cells
}

pub fn Strip.has(self, grid: Grid, cell: Cell) -> Bool { @cells.has(grid.index_of(cell)) }

pub fn Strip.has_both(self, grid: Grid, one: Cell, other: Cell) -> Bool {
  @has(grid, one) and @has(grid, other)
}
