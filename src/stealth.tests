import ./grid { Grid }
import ./model
import ./samples { grid_of, random_rows, stretched_rows, surveyed }

fn finished(grid: Grid, team: Team, slack: Slack, steps: Int = 1000) -> Stealth {
  var stealth = Stealth(surveyed(grid), team, slack)
  while not stealth.is_finished() { stealth.advance(steps) }
  stealth
}

// The ticks and the exposed ticks of team A's run.
fn cost(rows: [Str], slack: Slack, goal: Cell) -> (Ticks, Ticks)? {
  finished(grid_of(rows), :a, slack).run_to(goal).map(run => (run.route.value.ticks, run.exposed))
}

test "a safer route is taken only if it's within the slack" {
  rows = ["...###", ".#.###", "A....B"]
  expect cost(rows, each(0, 19), Cell(2, 1)) == (30, 30)
  expect cost(rows, each(20, 500), Cell(2, 1)) == (50, 20)
}

test "a step onto cover counts in full, and the starting cell not at all" {
  expect cost(["A=..B"], 100, Cell(2, 0)) == (40, 40)
  expect cost(["AB"], 100, Cell(0, 0)) == (0, 0)
}

test "there's no run to a cell that the team can't reach" {
  expect cost(["A#B"], 100, Cell(each(1, 2), 0)) is none
}

fn check_against_model(rows: [Text], team: Team, slack: Slack) {
  stealth = finished(Grid.parse(rows), team, slack)
  expected = model.approaches(rows, team, slack)
  for cell in model.cells(rows) {
    expect stealth.run_to(cell).map(run => (run.exposed, run.route.value.ticks))
      == expected.get(cell)
  }
}

test "no route within the slack is less exposed, or as exposed and quicker" (
  seed: u64,
  team: Team,
  slack: Slack,
) {
  check_against_model(random_rows(seed, 11), team, slack)
  check_against_model(stretched_rows(seed), team, slack % 40)
}

test "the runs are the same wherever a search pauses" (seed: u64, team: Team, slack: Slack) {
  grid = Grid.parse(random_rows(seed, 12))
  (paused, unpaused) = (finished(grid, team, slack, 1), finished(grid, team, slack, 1 << 30))
  for cell in grid.cells() { expect paused.run_to(cell) == unpaused.run_to(cell) }
}
