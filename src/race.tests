import ./model
import ./samples { grid_of, random_rows }

// Team A's earliest arrival at the cell where team B starts.
fn crossing(rows: [Str]) -> Ticks? {
  grid = grid_of(rows)
  cells = grid.cells()
  Race.finished(grid)
    .ticks(:a, cells.first_where(cell => grid.get(cell) == :start_b) else panic("no B"))
}

expect crossing(["A.B"]) == 20
expect crossing(["A=B"]) == 40
expect crossing(["A#B"]) is none
expect crossing(["A....AB"]) == 10

test "a diagonal step needs flat ground on both sides" {
  expect crossing(["A.", ".B"]) == 14
  expect crossing([each("A#", "A=", "Av"), ".B"]) == 20
  expect crossing(["A#", "#B"]) is none
}

test "smoke is crossed as floor is" {
  expect crossing(["A~B"]) == 20
  expect crossing([each("A~", "A."), each("~B", ".B")]) == 14
  expect crossing(["A~>~B"]) == 40 and crossing(["A~=~B"]) == 60
}

test "a drop is crossed only the way that it points" {
  expect crossing(["A>B"]) == 20 and crossing(["B<A"]) == 20
  expect crossing(["A", "v", "B"]) == 20 and crossing(["B", "^", "A"]) == 20
  expect crossing([each("A<B", "A^B", "AvB")]) is none
  expect crossing(["A>", "#B"]) is none
}

test "a path that isn't legal has no time" {
  grid = grid_of(["A.<B"])
  expect movement.walk(grid, :a, [Cell(0, 0), Cell(1, 0)], Cell(1, 0))?.ticks == 10
  expect movement.walk(grid, :b, [Cell(0, 0), Cell(1, 0)], Cell(1, 0)) is none
  expect movement.walk(grid, :a, [Cell(0, 0), Cell(1, 0)], Cell(2, 0)) is none
  expect movement.walk(grid, :a, [Cell(0, 0), Cell(3, 0)], Cell(3, 0)) is none
  expect movement.walk(grid, :a, [Cell(0, 0), Cell(1, 0), Cell(2, 0)], Cell(2, 0)) is none
  expect movement.walk(grid, :a, [], Cell(0, 0)) is none
}

test "every arrival is the earliest, and has a route of that many ticks" (seed: u64, team: Team) {
  rows = random_rows(seed, 9)
  race = Race.finished(Grid.parse(rows))
  expected = model.arrivals(rows, team)
  for cell in model.cells(rows) {
    expect race.ticks(team, cell) == expected.get(cell)
    expect race.route(team, cell)?.ticks == expected.get(cell)
  }
}

test "turning floor into smoke changes no arrival" (seed: u64, team: Team) {
  rows = random_rows(seed, 20)
  clear = Race.finished(Grid.parse(rows.map(row => row.replace("~", "."))))
  smoky = Race.finished(Grid.parse(each(rows, rows.map(row => row.replace(".", "~")))))
  for cell in model.cells(rows) { expect smoky.route(team, cell) == clear.route(team, cell) }
}

// If no step improves on any time, no path does.
test "on a large map, no step gets anywhere sooner than the race did" (seed: u64, team: Team) {
  rows = random_rows(seed, 100)
  race = Race.finished(Grid.parse(rows))
  for cell in model.cells(rows) {
    offers = model.neighbors(rows, cell).filter_map(from => {
      (try race.ticks(team, from)) + (try model.step(rows, from, cell))
    })

    is_start = rows[cell.y][cell.x] == "AB"[Int(team)]
    expect race.ticks(team, cell) == if is_start { 0 } else { offers.min() }
  }
}
