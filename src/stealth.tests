import ./model
import ./movement { Ticks }
import ./samples { grid_of, random_rows, stretched_rows, surveyed }

fn finished(grid: Grid, team: Team, slack: Slack, steps: Int = 1000) -> Stealth {
  var stealth = Stealth(surveyed(grid), team, slack)
  while not stealth.is_finished() { stealth.advance(steps) }
  stealth
}

// The ticks and the exposed ticks of team A's run.
fn cost(rows: [Str], slack: Slack, goal: Cell) -> (Ticks, Ticks)? {
  finished(grid_of(rows), :a, slack).run_to(goal).map(run => (run.route.value.ticks, run.exposed))
}

test "a safer route is taken only if it's within the slack" {
  rows = ["...###", ".#.###", "A....B"]
  expect cost(rows, each(0, 19), Cell(2, 1)) == (30, 30)
  expect cost(rows, each(20, 500), Cell(2, 1)) == (50, 20)
}

test "a step onto cover counts in full, and the starting cell not at all" {
  expect cost(["A=..B"], 100, Cell(2, 0)) == (40, 40)
  expect cost(["AB"], 100, Cell(0, 0)) == (0, 0)
}

test "there's no run to a cell that the team can't reach" {
  expect cost(["A#B"], 100, Cell(each(1, 2), 0)) is none
}

fn check_against_model(rows: [Text], team: Team, slack: Slack) {
  stealth = finished(Grid.parse(rows), team, slack)
  expected = model.approaches(rows, team, slack)
  for cell in model.cells(rows) {
    expect stealth.run_to(cell).map(run => (run.exposed, run.route.value.ticks))
      == expected.get(cell)
  }
}

test "no route within the slack is less exposed, or as exposed and quicker" (
  seed: u64,
  team: Team,
  slack: Slack,
) {
  check_against_model(random_rows(seed, 11), team, slack)
  check_against_model(stretched_rows(seed), team, slack % 40)
}

// Team B's players are penned in above and below, and each sees only the far side of the corridor.
// So every change of side costs a few ticks and saves a few, which drawn maps seldom offer.
const slalom: List<Text> = [
  "###B###B###B###B###B##",
  "###^###^###^###^###^##",
  "###=###=###=###=###=##",
  "A.....................",
  "#.....................",
  "#####=###=###=###=####",
  "#####v###v###v###v####",
  "#####B###B###B###B####",
]

test "a slalom agrees with the model, at every slack that matters" {
  check_against_model(slalom, :a, each(0..40))
}

test "each detour is taken once there's slack for it" {
  detours = each(0..=4)
  expect cost(slalom.map(row => row[..]), 8 * detours, Cell(21, 3))
    == (210 + 8 * detours, 40 - 10 * detours)
}

test "the runs are the same wherever a search pauses" (seed: u64, team: Team, slack: Slack) {
  grid = Grid.parse(random_rows(seed, 12))
  (paused, unpaused) = (finished(grid, team, slack, 1), finished(grid, team, slack, 1 << 30))
  for cell in grid.cells() { expect paused.run_to(cell) == unpaused.run_to(cell) }
}
