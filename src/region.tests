import ./samples { arena_of }

fn region(from_x: u8, from_y: u8, to_x: u8, to_y: u8) -> Region {
  Region { from: Cell(from_x, from_y), to: Cell(to_x, to_y) }
}

test "a moved wall's region is the smallest that has both of its places" {
  before = arena_of(["A....", "...#.", ".....", "....B"])
  after = arena_of(["A....", ".....", ".#...", "....B"])
  expect changed(before, after) == region(1, 1, 3, 2)
  expect changed(before, before) is none
}

test "cells that a resize adds or removes have changed" {
  expect changed(arena_of(["AB", ".."]), arena_of(["AB#", "..#"])) == region(2, 0, 2, 1)
  expect changed(arena_of(["AB", "##"]), arena_of(["AB"])) == region(0, 1, 1, 1)
}

test "an objective that's moved, renamed or removed has changed" {
  rows = ["A...B"]
  before = arena_of(rows, [("flag", Cell(1, 0))])
  expect changed(before, arena_of(rows, [("flag", Cell(3, 0))])) == region(1, 0, 3, 0)
  expect changed(before, arena_of(rows, [("hill", Cell(1, 0))])) == region(1, 0, 1, 0)
  expect changed(before, arena_of(rows)) == region(1, 0, 1, 0)
}
