import ./model
import ./samples { grid_of, long_rows, random_rows, stretched_rows, surveyed }

fn threat_to_a(rows: [Str], cell: Cell) -> Threat? { surveyed(grid_of(rows)).threat(:a, cell) }

test "a cell is exposed from the very tick that a watcher arrives" {
  exposure = surveyed(grid_of(["A.....", "###.##", "###B##"]))
  expect exposure.threat(:a, Cell(2, 0)) == Threat { at: Cell(3, 0), ticks: 20 }
  expect not exposure.exposes(:a, Cell(2, 0), 19) and exposure.exposes(:a, Cell(2, 0), 20)
}

test "cover holds until a watcher stands on it" {
  expect threat_to_a(["A=..B"], Cell(0, 0)) == Threat { at: Cell(1, 0), ticks: 50 }
  expect threat_to_a(["A=>B"], Cell(0, 0)) is none
}

test "a watcher may stand in the player's own cell" {
  expect threat_to_a(["A=B"], Cell(2, 0)) == Threat { at: Cell(2, 0), ticks: 0 }
}

test "of watchers that arrive together, the nearest is taken, and then the first" {
  expect threat_to_a(["B..A.B"], Cell(3, 0))?.at == Cell(5, 0)
  expect threat_to_a([".B.", "BAB", ".B."], Cell(1, 1))?.at == Cell(1, 0)
}

fn check_against_model(rows: [Text]) {
  exposure = surveyed(Grid.parse(rows))
  for team in Team.all {
    expected = model.watchers(rows, team)
    for cell in model.cells(rows) {
      expect exposure.watcher(team, cell).map(watcher => (watcher.at, watcher.route.value.ticks))
        == expected.get(cell).map(visit => (visit.cell, visit.tick))
    }
  }
}

test "each cell has the model's watcher" (seed: u64) {
  check_against_model(random_rows(seed, 9))
  check_against_model(stretched_rows(seed))
}

test "a tie is broken the same way in every column" {
  check_against_model(["B".repeat(40), each("AB", "BA").repeat(20), "B".repeat(40)])
}

test "no watcher is skipped on a long map" (seed: u64) { check_against_model(long_rows(seed, 100)) }
