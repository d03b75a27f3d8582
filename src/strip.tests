import ./samples { grid_of }

test "a strip spreads by its spacing, but not through a wall" {
  grid = grid_of(["....", "####", "....", "....", "....", "...."])
  strip = Strip.around(grid, Cell(0, 2), Cell(3, 2), 2)
  expect strip.has_both(grid, Cell(0, 4), Cell(3, 3))
  expect not strip.has_both(grid, Cell(0, 5), Cell(3, 3))
  expect not strip.has_both(grid, Cell(0, 0), Cell(3, 0))
}

test "a strip spreads through smoke" {
  grid = grid_of(["....", "~~~~", "...."])
  expect Strip.around(grid, Cell(0, 2), Cell(3, 2), 2).has_both(grid, Cell(0, 0), Cell(3, 1))
}
