import ./model
import ./samples { grid_of, random_rows }

fn seen_cells(sight: Sight, viewer: Cell) -> List<Cell> {
  var cells = List<Cell>()
  for span in sight.view(viewer) {
    for x in span.first..=span.last { cells.push(Cell(x, span.y)) }
  }

  cells.sorted_by(cell => (cell.y, cell.x))
}

fn corners_see_each_other(rows: [Str]) -> Bool {
  grid = grid_of(rows)
  seen_cells(Sight(grid), Cell(0, 0)).has(Cell(grid.width - 1, grid.height - 1))
}

test "only walls and smoke block sight" {
  expect corners_see_each_other(["A=<>^v.B"])
  expect not corners_see_each_other(["A#B"])
  expect not corners_see_each_other(["A~B"])
}

test "a line that touches a wall's corner is blocked" {
  expect not corners_see_each_other([".#", "#."])
  expect not corners_see_each_other([".#", ".."])
  expect corners_see_each_other(["..#", "#.."])
}

test "so is one that touches a corner of smoke" {
  expect not corners_see_each_other([".~", ".."])
  expect corners_see_each_other(["..~", "~.."])
}

test "a player in smoke sees and is seen only at arm's length" {
  around = each(".", "~", "=", "^")
  rows = [".....", ".....", "..~..", ".....", "....."].map(row => row.replace(".", around))
  (sight, middle) = (Sight(Grid.parse(rows)), Cell(2, 2))
  near: List<Cell> = [Cell(2, 1), Cell(1, 2), middle, Cell(3, 2), Cell(2, 3)]
  expect seen_cells(sight, middle) == near
  expect model.cells(rows).filter(cell => seen_cells(sight, cell).has(middle)) == near
}

test "nothing is seen from inside a wall" {
  expect Sight(grid_of(["#."])).view(Cell(0, 0)).is_empty()
  expect Sight(grid_of(["#~", "~."])).view(Cell(0, 0)).is_empty()
}

test "a view has exactly the cells that a walk along each line finds" (seed: u64) {
  rows = random_rows(seed, 10)
  sight = Sight(Grid.parse(rows))
  cells = model.cells(rows)
  for viewer in cells {
    expect seen_cells(sight, viewer) == cells.filter(cell => model.sees(rows, viewer, cell))
  }
}

test "no two spans of a view could be joined" (seed: u64) {
  sight = Sight(Grid.parse(random_rows(seed, 12)))
  for viewer in sight.grid.cells() {
    spans = sight.view(viewer).sorted_by(span => (span.y, span.first))
    for at in 1..spans.size {
      expect spans[at - 1].y < spans[at].y or spans[at - 1].last + 1 < spans[at].first
    }
  }
}

test "all of the largest open map is seen from each corner" {
  row = ".".repeat(max_side)
  sight = Sight(grid_of(List<Str>.filled(max_side, row)))
  spans = sight.view(Cell(each(0, max_side - 1), each(0, max_side - 1)))
  expect spans.sum(span => span.last - span.first + 1) == max_side * max_side
}
