import ./model
import ./samples { grid_of, random_rows }

test "cover protects only a player who is right behind it" {
  grid = grid_of(["..=.."])
  expect protects(grid, Cell(1, 0), Cell(4, 0))
  expect not protects(grid, Cell(each(0, 2, 3), 0), Cell(4, 0))
  expect not protects(grid, Cell(1, 0), Cell(2, 0))
}

test "cover agrees with a walk along the line" (seed: u64) {
  rows = random_rows(seed, 7)
  grid = Grid.parse(rows)
  for player in model.cells(rows) {
    for threat in model.cells(rows) {
      expect protects(grid, player, threat) == model.has_cover(rows, player, threat)
    }
  }
}

test "cover lasts to the end of its shelter" {
  (player, beside) = (Cell(12, 4), Cell(each(11..=13), each(3..=5)))
  var grid = grid_of(List<Str>.filled(9, "........................."))
  grid.set(beside, :low_cover)
  for threat in grid.cells().filter(cell => protects(grid, player, cell)) {
    end = shelter_end(player, threat)
    expect end >= threat.x
    for x in threat.x..=min(end, grid.width - 1) {
      expect protects(grid, player, Cell(x, threat.y))
    }
  }
}
