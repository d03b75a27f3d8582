import ./samples { arena_of }

fn arrival(rows: [Str], at: Cell) -> Arrival {
  var search = Search(arena_of(rows, [("flag", at)]))
  :found(found) = search.advance() else panic("nothing was found")
  expect search.advance() is :finished
  found
}

test "the team that arrives first is favored, by its lead" {
  found = arrival(["A=..B"], Cell(2, 0))
  expect found.a == Route { ticks: 40, path: [Cell(0, 0), Cell(1, 0), Cell(2, 0)] }
  expect found.b == Route { ticks: 20, path: [Cell(4, 0), Cell(3, 0), Cell(2, 0)] }
  expect found.edge.value == Edge { favored: :b, lead: 20 }
  expect arrival(["A.B"], Cell(1, 0)).edge.value == Edge { favored: :even, lead: 0 }
}

test "a team that alone can reach an objective wins it outright" {
  found = arrival(["A>.>B"], Cell(2, 0))
  expect found.b is none
  expect found.edge.value == Edge { favored: :a, lead: none }
  expect arrival(["A<.<B"], Cell(2, 0)).edge.value == Edge { favored: :b, lead: none }
}

test "nobody reaches an objective that's under a wall" {
  found = arrival(["A#B"], Cell(1, 0))
  expect found.a is none and found.b is none and found.edge.value.favored is :even
}

test "an objective in a starting area is reached at once" {
  expect arrival(["A.B"], Cell(0, 0)).a == Route { ticks: 0, path: [Cell(0, 0)] }
}
