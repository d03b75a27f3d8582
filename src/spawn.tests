import ./grid { Grid }
import ./model
import ./samples { grid_of, random_rows, stretched_rows, surveyed }

fn spawn_of(rows: [Str]) -> Spawn { Spawn(surveyed(grid_of(rows))) }

test "the side that's exposed later is favored" {
  expect spawn_of(["A=..B"]).edge.value == Edge { favored: :a, lead: 50 }
  expect spawn_of(["B=..A"]).edge.value == Edge { favored: :b, lead: 50 }
  expect spawn_of(["A..B"]).edge.value == Edge { favored: :even, lead: 0 }
}

test "a side that alone is never exposed wins outright" {
  found = spawn_of(["A=>B"])
  expect found.a is none and found.b?.tick == 0
  expect found.edge.value == Edge { favored: :a, lead: none }
  expect spawn_of(["B=>A"]).edge.value == Edge { favored: :b, lead: none }
  expect spawn_of(["A#B"]).edge.value == Edge { favored: :even, lead: none }
}

test "of cells that tie, the one nearest its watcher is taken, and then the first" {
  expect spawn_of(["A.A.B"]).a?.at == Cell(2, 0)
  expect spawn_of([".A", "AB"]).a?.at == Cell(1, 0)
}

test "each team has the model's overlook" (seed: u64) {
  for rows in [random_rows(seed, 9), stretched_rows(seed)] {
    found = Spawn(surveyed(Grid.parse(rows)))
    for (team, overlook) in [(Team.a, found.a), (Team.b, found.b)] {
      expect overlook.map(it => (it.at, it.tick, it.watcher.at))
        == model.overlook(rows, team).map(((at, watcher)) => (at, watcher.tick, watcher.cell))
    }
  }
}
