// The ground around a reported line of sight. A later line that has both ends on it shows the same
// place again, so it's left out.
import bitset { BitSet }
import ./grid { Cell, Grid, max_side }
import ./sight { line_touches }

pub type Spacing = Int where 0 <= it <= max_side

pub type Strip { pub readonly cells: BitSet }

// Takes the cells within `spacing` straight steps of the line. The steps go around walls, so that a
// line doesn't hide one in the next corridor.
pub fn Strip.around(grid: Grid, from: Cell, to: Cell, spacing: Spacing) -> Strip {
  var rim = cells_on_line(from, to)
  var cells = BitSet.of(rim.map(cell => grid.index_of(cell)))
  for _ in 0..spacing {
    for cell in replace(edit rim, []) {
      grid.each_neighbor(cell, neighbor => {
        is_straight = neighbor.x == cell.x or neighbor.y == cell.y
        if is_straight and not grid.is_wall(neighbor) and cells.add(grid.index_of(neighbor)) {
          rim.push(neighbor)
        }
      })
    }
  }

  Strip { cells }
}

fn cells_on_line(from: Cell, to: Cell) -> List<Cell> {
  var cells = List<Cell>()
  for y in min(from.y, to.y)..=max(from.y, to.y) {
    for x in min(from.x, to.x)..=max(from.x, to.x) {
      if line_touches(from, to, Cell(x, y)) { cells.push(Cell(x, y)) }
    }
  }

  cells
}

pub fn Strip.has(self, grid: Grid, cell: Cell) -> Bool { @cells.has(grid.index_of(cell)) }

pub fn Strip.has_both(self, grid: Grid, one: Cell, other: Cell) -> Bool {
  @has(grid, one) and @has(grid, other)
}
