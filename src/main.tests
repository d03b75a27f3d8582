// These tests run the real main on a simulated network and clock, so a wait takes no time and a
// race can be repeated.
import json
import random
import server/scenarios { checkpoint, send_sigterm }
import ./grid { Cell, Grid, Team }
import ./model
import ./samples { random_rows }
import ./sightlines as survey
import ./scenes/client { done_of, receive, results_of, send }
import ./scenes/requests { approaches, arrivals, contacts, place, sightlines, upload }

with scenarios

pub fn with_server(scenario: fn()) {
  scenarios.run(main, settings: ["--listen", "127.0.0.1:8090"], scenario)
}

test "a shutdown tells an idle editor, and doesn't wait for it" {
  with_server(() => {
    _ = send("editor", upload(["AB"]))
    since = checkpoint()
    send_sigterm()
    expect since.exit_codes() == [0]
    expect checkpoint().at - since.at < 1000
    expect receive("editor")
      == [`{"type":"error","code":"shutting_down","message":"the server is shutting down"}`]
  })
}

test "showing more contacts doesn't change the verdict" {
  with_server(() => {
    _ = send("editor", upload(["A...#", ".##=B"]))
    start = `{"type":"done","id":1,"version":1,"count":`
    ending = `,"has_more":false,"verdict":{"favored":"b",`
      + `"a":{"results":0,"outright":0,"lead":0},"b":{"results":1,"outright":0,"lead":20}}}`
    expect done_of(contacts(spacing: 4)) == "{start}1{ending}"
    expect done_of(contacts(spacing: 1)) == "{start}2{ending}"
    expect done_of(contacts(spacing: 1, limit: 1)) == start + `1,"has_more":true}`
  })
}

test "one wide lane doesn't beat two narrow ones" {
  with_server(() => {
    _ = send("editor", upload(["A#A#AAA", "=#=#...", ".#.#...", ".#.#===", "B#B#BBB"]))
    expect done_of(contacts(spacing: 4))
      == `{"type":"done","id":1,"version":1,"count":5,"has_more":false,"verdict":{"favored":"a",`
        + `"a":{"results":2,"outright":2,"lead":0},"b":{"results":1,"outright":1,"lead":0}}}`
  })
}

test "a lane is one place, however wide it is" {
  with_server(() => {
    rows = ["A", ".", "=", "B"].map(symbol => symbol.repeat(12))
    _ = send("editor", upload(rows))
    expect done_of(contacts(spacing: 4))
      == `{"type":"done","id":1,"version":1,"count":12,"has_more":false,"verdict":{"favored":"b",`
        + `"a":{"results":0,"outright":0,"lead":0},"b":{"results":1,"outright":1,"lead":0}}}`
  })
}

// Returns the count, the unreachable objectives and the verdict's `favored` from a call's `done`.
fn outcome_in(done: json.Doc) -> (Int, List<Text>?, Text) {
  unreachable = done.root().get("unreachable").map(names => names.list(name => name.text()))
  (done.at("count").int(), unreachable, done.at("verdict").at("favored").text())
}

fn outcome_of(request: Str) -> (Int, List<Text>?, Text) { outcome_in(json.parse(done_of(request))) }

test "sealing off the flag doesn't make an unfair map even" {
  with_server(() => {
    _ = send("editor", upload(["A....B", "#.####", "#.####"], `{"flag":[1,2]}`))
    expect send("editor", arrivals()).last()
      == `{"type":"done","id":1,"version":1,"count":1,"has_more":false,"verdict":{"favored":"a",`
        + `"a":{"results":1,"outright":0,"lead":30},"b":{"results":0,"outright":0,"lead":0}}}`

    _ = send("editor", place([(1, 1, "#")]))
    start = `{"type":"done","id":1,"version":2,"count":`
    ending = `,"has_more":false,"unreachable":["flag"],"verdict":{"favored":"undecided",`
      + `"a":{"results":0,"outright":0,"lead":0},"b":{"results":0,"outright":0,"lead":0}}}`
    expect send("editor", arrivals())[1..] == [
      `{"type":"arrival","id":1,"version":2,"objective":"flag","at":[1,2],"favored":"even"}`,
      "{start}1{ending}",
    ]
    expect send("editor", approaches()).last() == "{start}2{ending}"
    expect outcome_of(contacts()) == (1, none, "even")
  })
}

test "teams that can't meet or reach the flag are undecided" {
  with_server(() => {
    _ = send("editor", upload(["A.#.B"], `{"flag":[2,0]}`))
    for spacing in [0, 4] {
      expect outcome_of(contacts(spacing: spacing)) == (0, none, "undecided")
    }

    expect outcome_of(arrivals()) == (1, some(["flag"]), "undecided")
    expect outcome_of(approaches()) == (2, some(["flag"]), "undecided")
  })
}

test "a side that's ahead is still favored when other objectives are out of reach" {
  with_server(() => {
    rows: List<Text> = ["A...B", "#####", "..#.."]
    _ = send("editor", upload(rows, `{"bomb":[0,2],"flag":[1,0],"vault":[2,2]}`))
    expect send("editor", arrivals()).last()
      == `{"type":"done","id":1,"version":1,"count":3,"has_more":false,`
        + `"unreachable":["bomb","vault"],"verdict":{"favored":"a",`
        + `"a":{"results":1,"outright":0,"lead":20},"b":{"results":0,"outright":0,"lead":0}}}`

    _ = send("editor", upload(rows, `{"bomb":[0,2],"flag":[2,0],"vault":[2,2]}`))
    expect outcome_of(arrivals()) == (3, some(["bomb", "vault"]), "undecided")
  })
}

test "a fair map is even, except in a call that has no results" {
  with_server(() => {
    _ = send("editor", upload(["A...B"], `{"flag":[2,0]}`))
    expect outcome_of(arrivals()) == (1, none, "even")
    expect outcome_of(contacts()) == (1, none, "even")
    expect outcome_of(approaches()) == (2, none, "even")

    _ = send("editor", upload(["A...B"]))
    expect outcome_of(arrivals()) == (0, none, "undecided")
    expect outcome_of(approaches()) == (1, none, "even")
  })
}

test "an objective that only one team can reach isn't unreachable" {
  with_server(() => {
    _ = send("editor", upload(["A.#.B"], `{"east":[3,0],"west":[1,0]}`))
    expect outcome_of(arrivals()) == (2, none, "even")
  })
}

// Checks a call's `done` against its own scores, and the objectives that it should name.
fn check_done(request: Str, unreachable: List<Text>) {
  done = json.parse(done_of(request))
  [a, b] = Team.all.map(team => {
    score = done.at("verdict").at(team.name)
    (score.at("results").int(), score.at("outright").int(), score.at("lead").int())
  }) else panic("there are two teams")

  (count, named, favored) = outcome_in(done)
  tie = if count > 0 and unreachable.is_empty() { "even" } else { "undecided" }
  expect favored == if a > b { "a" } else if b > a { "b" } else { tie }
  expect named == if unreachable.is_empty() { none } else { some(unreachable) }
}

test "a drawn map's unreachable objectives are named in order, and it isn't even" (seed: u64) {
  var rng = random.new(seed)
  with_server(() => {
    for _ in 0..5 {
      rows = random_rows(u64(rng.below(1 << 32)), 6)
      cells = model.cells(rows)
      reached = Team.all.map(team => model.arrivals(rows, team))
      var objectives = Map<Text, (Int, Int)>(), unreachable = List<Text>()
      for name in ["vault", "bomb", "hill", "flag"].first_items(rng.below(5)) {
        cell = cells[rng.below(cells.size)]
        objectives[name] = (cell.x, cell.y)
        if not reached.any(ticks => ticks.has(cell)) { unreachable.push(name) }
      }

      _ = send("editor", upload(rows, json.encode(objectives)))
      check_done(arrivals(), unreachable)
      check_done(approaches(), unreachable)
      check_done(contacts(), [])
    }
  })
}

fn cell_from(pair: json.Node) -> Cell { Cell(pair.item(0).int(), pair.item(1).int()) }

// Walks a route's path in the model, and returns the ticks of each step, with the cell that it ends
// on.
fn walked_steps(rows: [Text], team: Team, route: json.Node, goal: Cell) -> List<(Int, Cell)> {
  path = route.at("path").list(cell_from)
  expect rows[path[0].y][path[0].x] == "AB"[Int(team)] and path.last() == goal
  steps = List.filled_by(path.size - 1, at => {
    ticks = model.step(rows, path[at], path[at + 1]) else panic("the step isn't legal")
    (ticks, path[at + 1])
  })

  expect route.at("ticks").int() == steps.sum(((ticks, _)) => ticks)
  steps
}

fn walked_ticks(rows: [Text], team: Team, route: json.Node, goal: Cell) -> Int {
  walked_steps(rows, team, route, goal).sum(((ticks, _)) => ticks)
}

fn check_arrivals(rows: [Text], objectives: [Cell], version: Int) {
  results = results_of(arrivals(), version)
  expect results.map(result => cell_from(result.at("at"))) == objectives
  for team in Team.all {
    expected = model.arrivals(rows, team)
    for at, result in results {
      ticks =
        result.root().get(team.name).map(route => walked_ticks(rows, team, route, objectives[at]))
      expect ticks == expected.get(objectives[at])
    }
  }
}

fn check_contacts(rows: [Text], spacing: Int, version: Int) {
  found = results_of(contacts(spacing: spacing), version).map(result => {
    (a, b) = (cell_from(result.at("a").at("at")), cell_from(result.at("b").at("at")))
    a_ticks = walked_ticks(rows, :a, result.at("a"), a)
    b_ticks = walked_ticks(rows, :b, result.at("b"), b)
    expect result.at("tick").int() == max(a_ticks, b_ticks)
    model.Meeting { a, b, a_ticks, b_ticks }
  })

  expected = model.contacts(rows, spacing)
  expect found.map(model.Meeting.rank) == expected.map(model.Meeting.rank)
  expect Set.of(found) == Set.of(expected)
}

// The search is compared with the model in its own tests. This checks what it's given and sends.
fn check_sightlines(rows: [Text], spacing: Int, version: Int) {
  request = sightlines(longer_than: 3, spacing: spacing)
  var search = survey.Search(Grid.parse(rows), 3, spacing)
  for result in results_of(request, version) {
    :found(line) = search.advance(Int.max_value()) else panic("a line too many was sent")
    expect cell_from(result.at("from")) == line.from and cell_from(result.at("to")) == line.to
  }

  expect search.advance(Int.max_value()) is :finished
}

fn check_watcher(rows: [Text], watcher: json.Node, expected: model.Visit) {
  expect cell_from(watcher.at("at")) == expected.cell
  expect walked_ticks(rows, expected.team, watcher, expected.cell) == expected.tick
}

// Walks a run's path in the model, and returns its exposed ticks and its ticks.
fn walked_cost(rows: [Text], team: Team, run: json.Node, goal: Cell) -> (Int, Int) {
  watched = model.watchers(rows, team)
  var tick = 0, exposed = 0, exposed_at = List<Cell>()
  for (ticks, cell) in walked_steps(rows, team, run, goal) {
    tick += ticks
    if model.is_exposed(watched, cell, tick) {
      exposed += ticks
      exposed_at.push(cell)
    }
  }

  expect run.at("exposed").int() == exposed and run.at("exposed_at").list(cell_from) == exposed_at
  if exposed_at.first() is some(first) {
    check_watcher(rows, run.at("watcher"), watched.get(first) else panic("no watcher"))
  } else {
    expect run.get("watcher") is none
  }

  (exposed, tick)
}

fn check_approaches(rows: [Text], objectives: [Cell], slack: Int, version: Int) {
  results = results_of(approaches(slack: slack), version)
  expect results[1..].map(result => cell_from(result.at("at"))) == objectives
  for team in Team.all {
    if model.overlook(rows, team) is some((at, watcher)) {
      overlook = results[0].at(team.name)
      expect cell_from(overlook.at("at")) == at and overlook.at("tick").int() == watcher.tick
      check_watcher(rows, overlook.at("watcher"), watcher)
    } else {
      expect results[0].root().get(team.name) is none
    }

    expected = model.approaches(rows, team, slack)
    for at, result in results[1..] {
      cost = result.root().get(team.name).map(run => walked_cost(rows, team, run, objectives[at]))
      expect cost == expected.get(objectives[at])
    }
  }
}

type SmallSpacing = Int where 0 <= it <= 2

test "each version of a drawn map gets its own results" (seed: u32, spacing: SmallSpacing) {
  with_server(() => {
    for version in 1..=2 {
      rows = random_rows(u64(Int(seed) + version), 9)
      objectives = model.cells(rows).filter(cell => (cell.x + cell.y) % 4 == 0)
      named = Map.of(objectives, cell => ("{version}: {cell}", (cell.x, cell.y)))
      _ = send("editor", upload(rows, json.encode(named)))
      check_arrivals(rows, objectives, version)
      check_contacts(rows, spacing, version)
      check_sightlines(rows, spacing, version)
      check_approaches(rows, objectives, 20 * spacing, version)
    }
  })
}
