// The proofs end at a message, so this compares the JSON that's written for it with the model.
import json
import server/scenarios
import ../grid { Cell, Grid, Team }
import ../main { with_server }
import ../model
import ../samples { random_rows }
import ../sightlines as survey
import ./client { results_of, send }
import ./requests { approaches, arrivals, contacts, sightlines, upload }

with scenarios

fn cell_from(pair: json.Node) -> Cell { Cell(pair.item(0).int(), pair.item(1).int()) }

// Walks a route's path in the model, and returns the ticks of each step, with the cell that it ends
// on.
fn walked_steps(rows: [Text], team: Team, route: json.Node, goal: Cell) -> List<(Int, Cell)> {
  path = route.at("path").list(cell_from)
  expect rows[path[0].y][path[0].x] == "AB"[Int(team)] and path.last() == goal
  steps = List.filled_by(path.size - 1, at => {
    ticks = model.step(rows, path[at], path[at + 1]) else panic("the step isn't legal")
    (ticks, path[at + 1])
  })

  expect route.at("ticks").int() == steps.sum(((ticks, _)) => ticks)
  steps
}

fn walked_ticks(rows: [Text], team: Team, route: json.Node, goal: Cell) -> Int {
  walked_steps(rows, team, route, goal).sum(((ticks, _)) => ticks)
}

fn check_arrivals(rows: [Text], objectives: [Cell], version: Int) {
  results = results_of(arrivals(), version)
  expect results.map(result => cell_from(result.at("at"))) == objectives
  for team in Team.all {
    expected = model.arrivals(rows, team)
    for at, result in results {
      ticks =
        result.root().get(team.name).map(route => walked_ticks(rows, team, route, objectives[at]))
      expect ticks == expected.get(objectives[at])
    }
  }
}

fn check_contacts(rows: [Text], spacing: Int, version: Int) {
  found = results_of(contacts(spacing: spacing), version).map(result => {
    (a, b) = (cell_from(result.at("a").at("at")), cell_from(result.at("b").at("at")))
    a_ticks = walked_ticks(rows, :a, result.at("a"), a)
    b_ticks = walked_ticks(rows, :b, result.at("b"), b)
    expect result.at("tick").int() == max(a_ticks, b_ticks)
    model.Meeting { a, b, a_ticks, b_ticks }
  })

  expected = model.contacts(rows, spacing)
  expect found.map(model.Meeting.rank) == expected.map(model.Meeting.rank)
  expect Set.of(found) == Set.of(expected)
}

// The search is compared with the model in its own tests. This checks what it's given and sends.
fn check_sightlines(rows: [Text], spacing: Int, version: Int) {
  request = sightlines(longer_than: 3, spacing: spacing)
  var search = survey.Search(Grid.parse(rows), 3, spacing)
  for result in results_of(request, version) {
    :found(line) = search.advance(Int.max_value()) else panic("a line too many was sent")
    expect cell_from(result.at("from")) == line.from and cell_from(result.at("to")) == line.to
  }

  expect search.advance(Int.max_value()) is :finished
}

fn check_watcher(rows: [Text], watcher: json.Node, expected: model.Visit) {
  expect cell_from(watcher.at("at")) == expected.cell
  expect walked_ticks(rows, expected.team, watcher, expected.cell) == expected.tick
}

// Walks a run's path in the model, and returns its exposed ticks and its ticks.
fn walked_cost(rows: [Text], team: Team, run: json.Node, goal: Cell) -> (Int, Int) {
  watched = model.watchers(rows, team)
  var tick = 0, exposed = 0, exposed_at = List<Cell>()
  for (ticks, cell) in walked_steps(rows, team, run, goal) {
    tick += ticks
    if model.is_exposed(watched, cell, tick) {
      exposed += ticks
      exposed_at.push(cell)
    }
  }

  expect run.at("exposed").int() == exposed and run.at("exposed_at").list(cell_from) == exposed_at
  if exposed_at.first() is some(first) {
    check_watcher(rows, run.at("watcher"), watched.get(first) else panic("no watcher"))
  } else {
    expect run.get("watcher") is none
  }

  (exposed, tick)
}

fn check_approaches(rows: [Text], objectives: [Cell], slack: Int, version: Int) {
  results = results_of(approaches(slack: slack), version)
  expect results[1..].map(result => cell_from(result.at("at"))) == objectives
  for team in Team.all {
    if model.overlook(rows, team) is some((at, watcher)) {
      overlook = results[0].at(team.name)
      expect cell_from(overlook.at("at")) == at and overlook.at("tick").int() == watcher.tick
      check_watcher(rows, overlook.at("watcher"), watcher)
    } else {
      expect results[0].root().get(team.name) is none
    }

    expected = model.approaches(rows, team, slack)
    for at, result in results[1..] {
      cost = result.root().get(team.name).map(run => walked_cost(rows, team, run, objectives[at]))
      expect cost == expected.get(objectives[at])
    }
  }
}

type SmallSpacing = Int where 0 <= it <= 2

test "each version of a drawn map gets its own results" (seed: u32, spacing: SmallSpacing) {
  with_server(() => {
    for version in 1..=2 {
      rows = random_rows(u64(Int(seed) + version), 9)
      objectives = model.cells(rows).filter(cell => (cell.x + cell.y) % 4 == 0)
      named = Map.of(objectives, cell => ("{version}: {cell}", (cell.x, cell.y)))
      _ = send("editor", upload(rows, json.encode(named)))
      check_arrivals(rows, objectives, version)
      check_contacts(rows, spacing, version)
      check_sightlines(rows, spacing, version)
      check_approaches(rows, objectives, 20 * spacing, version)
    }
  })
}
