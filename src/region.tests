import ./arena { Placement }
import ./samples { arena_of }

fn region(from_x: u8, from_y: u8, to_x: u8, to_y: u8) -> Region {
  Region { from: Cell(from_x, from_y), to: Cell(to_x, to_y) }
}

test "a moved wall's region is the smallest that has both of its places" {
  before = arena_of(["A....", "...#.", ".....", "....B"])
  after = arena_of(["A....", ".....", ".#...", "....B"])
  expect changed(before, after) == region(1, 1, 3, 2)
  expect changed(before, before) is none
}

test "cells that a resize adds or removes have changed" {
  expect changed(arena_of(["AB", ".."]), arena_of(["AB#", "..#"])) == region(2, 0, 2, 1)
  expect changed(arena_of(["AB", "##"]), arena_of(["AB"])) == region(0, 1, 1, 1)
}

test "an objective that's moved, renamed or removed has changed" {
  rows = ["A...B"]
  before = arena_of(rows, [("flag", Cell(1, 0))])
  expect changed(before, arena_of(rows, [("flag", Cell(3, 0))])) == region(1, 0, 3, 0)
  expect changed(before, arena_of(rows, [("hill", Cell(1, 0))])) == region(1, 0, 1, 0)
  expect changed(before, arena_of(rows)) == region(1, 0, 1, 0)
}

type Small = Int where 0 <= it < 4
type Marker = flag | hill

// Returns a map with a row of starting areas, and 4 by 4 cells below it.
fn drawn(walls: [(Small, Small)], objectives: [(Marker, Small, Small)]) -> Arena {
  rows: List<Str> = ["AB..", "....", "....", "....", "...."]
  arena_of(rows, objectives.map(((marker, x, y)) => (marker.name, Cell(x, y + 1))))
    .edited(walls.map(((x, y)) => Placement { at: Cell(x, y + 1), tile: :wall }))
}

test "each side of a region touches a changed tile or objective" (
  walls: [List<(Small, Small)>; 2],
  objectives: [List<(Marker, Small, Small)>; 2],
) {
  (before, after) = (drawn(walls[0], objectives[0]), drawn(walls[1], objectives[1]))
  cells = before.grid.cells().filter(cell => {
    before.grid.get(cell) != after.grid.get(cell) or Marker.all.any(marker => {
      (before.objectives.get(marker.name) == cell) != (after.objectives.get(marker.name) == cell)
    })
  })

  (xs, ys) = (cells.map(cell => cell.x), cells.map(cell => cell.y))
  found = changed(before, after)
  expect (found?.from.x, found?.to.x) == (xs.min(), xs.max())
  expect (found?.from.y, found?.to.y) == (ys.min(), ys.max())
}
