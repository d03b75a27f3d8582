import ./model
import ./samples { grid_of, random_rows }

test "cover protects only a player who is right behind it" {
  grid = grid_of(["..=.."])
  expect protects(grid, Cell(1, 0), Cell(4, 0))
  expect not protects(grid, Cell(each(0, 2, 3), 0), Cell(4, 0))
  expect not protects(grid, Cell(1, 0), Cell(2, 0))
}

test "cover agrees with a walk along the line" (seed: u64) {
  rows = random_rows(seed, 7)
  grid = Grid.parse(rows)
  for player in model.cells(rows) {
    for threat in model.cells(rows) {
      expect protects(grid, player, threat) == model.has_cover(rows, player, threat)
    }
  }
}
