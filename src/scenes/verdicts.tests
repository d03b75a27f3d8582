// The verdict that ends a call.
import json
import random
import server/scenarios
import ../grid { Team }
import ../main { with_server }
import ../model
import ../samples { random_rows }
import ./client { done_of, send }
import ./requests { approaches, arrivals, contacts, place, upload }

with scenarios

// Counting places

test "showing more contacts doesn't change the verdict" {
  with_server(() => {
    _ = send("editor", upload(["A...#", ".##=B"]))
    start = `{"type":"done","id":1,"version":1,"count":`
    ending = `,"has_more":false,"verdict":{"favored":"b",`
      + `"a":{"results":0,"outright":0,"lead":0},"b":{"results":1,"outright":0,"lead":20}}}`
    expect done_of(contacts(spacing: 4)) == "{start}1{ending}"
    expect done_of(contacts(spacing: 1)) == "{start}2{ending}"
    expect done_of(contacts(spacing: 1, limit: 1)) == start + `1,"has_more":true}`
  })
}

test "one wide lane doesn't beat two narrow ones" {
  with_server(() => {
    _ = send("editor", upload(["A#A#AAA", "=#=#...", ".#.#...", ".#.#===", "B#B#BBB"]))
    expect done_of(contacts(spacing: 4))
      == `{"type":"done","id":1,"version":1,"count":5,"has_more":false,"verdict":{"favored":"a",`
        + `"a":{"results":2,"outright":2,"lead":0},"b":{"results":1,"outright":1,"lead":0}}}`
  })
}

test "a lane is one place, however wide it is" {
  with_server(() => {
    rows = ["A", ".", "=", "B"].map(symbol => symbol.repeat(12))
    _ = send("editor", upload(rows))
    expect done_of(contacts(spacing: 4))
      == `{"type":"done","id":1,"version":1,"count":12,"has_more":false,"verdict":{"favored":"b",`
        + `"a":{"results":0,"outright":0,"lead":0},"b":{"results":1,"outright":1,"lead":0}}}`
  })
}

// Even, or undecided

// Returns the count, the unreachable objectives and the verdict's `favored` from a call's `done`.
fn outcome_in(done: json.Doc) -> (Int, List<Text>?, Text) {
  unreachable = done.root().get("unreachable").map(names => names.list(name => name.text()))
  (done.at("count").int(), unreachable, done.at("verdict").at("favored").text())
}

fn outcome_of(request: Str) -> (Int, List<Text>?, Text) { outcome_in(json.parse(done_of(request))) }

test "sealing off the flag doesn't make an unfair map even" {
  with_server(() => {
    _ = send("editor", upload(["A....B", "#.####", "#.####"], `{"flag":[1,2]}`))
    expect send("editor", arrivals()).last()
      == `{"type":"done","id":1,"version":1,"count":1,"has_more":false,"verdict":{"favored":"a",`
        + `"a":{"results":1,"outright":0,"lead":30},"b":{"results":0,"outright":0,"lead":0}}}`

    _ = send("editor", place([(1, 1, "#")]))
    start = `{"type":"done","id":1,"version":2,"count":`
    ending = `,"has_more":false,"unreachable":["flag"],"verdict":{"favored":"undecided",`
      + `"a":{"results":0,"outright":0,"lead":0},"b":{"results":0,"outright":0,"lead":0}}}`
    expect send("editor", arrivals())[1..] == [
      `{"type":"arrival","id":1,"version":2,"objective":"flag","at":[1,2],"favored":"even"}`,
      "{start}1{ending}",
    ]
    expect send("editor", approaches()).last() == "{start}2{ending}"
    expect outcome_of(contacts()) == (1, none, "even")
  })
}

test "teams that can't meet or reach the flag are undecided" {
  with_server(() => {
    _ = send("editor", upload(["A.#.B"], `{"flag":[2,0]}`))
    for spacing in [0, 4] {
      expect outcome_of(contacts(spacing: spacing)) == (0, none, "undecided")
    }

    expect outcome_of(arrivals()) == (1, some(["flag"]), "undecided")
    expect outcome_of(approaches()) == (2, some(["flag"]), "undecided")
  })
}

test "a side that's ahead is still favored when other objectives are out of reach" {
  with_server(() => {
    rows: List<Text> = ["A...B", "#####", "..#.."]
    _ = send("editor", upload(rows, `{"bomb":[0,2],"flag":[1,0],"vault":[2,2]}`))
    expect send("editor", arrivals()).last()
      == `{"type":"done","id":1,"version":1,"count":3,"has_more":false,`
        + `"unreachable":["bomb","vault"],"verdict":{"favored":"a",`
        + `"a":{"results":1,"outright":0,"lead":20},"b":{"results":0,"outright":0,"lead":0}}}`

    _ = send("editor", upload(rows, `{"bomb":[0,2],"flag":[2,0],"vault":[2,2]}`))
    expect outcome_of(arrivals()) == (3, some(["bomb", "vault"]), "undecided")
  })
}

test "a fair map is even, except in a call that has no results" {
  with_server(() => {
    _ = send("editor", upload(["A...B"], `{"flag":[2,0]}`))
    expect outcome_of(arrivals()) == (1, none, "even")
    expect outcome_of(contacts()) == (1, none, "even")
    expect outcome_of(approaches()) == (2, none, "even")

    _ = send("editor", upload(["A...B"]))
    expect outcome_of(arrivals()) == (0, none, "undecided")
    expect outcome_of(approaches()) == (1, none, "even")
  })
}

test "a spawn is a result, even if the teams can never meet" {
  with_server(() => {
    _ = send("editor", upload(["A.#.B"]))
    expect outcome_of(arrivals()) == (0, none, "undecided")
    expect outcome_of(contacts()) == (0, none, "undecided")
    expect outcome_of(approaches()) == (1, none, "even")
  })
}

test "an objective that only one team can reach isn't unreachable" {
  with_server(() => {
    _ = send("editor", upload(["A.#.B"], `{"east":[3,0],"west":[1,0]}`))
    expect outcome_of(arrivals()) == (2, none, "even")
  })
}

// Checks a call's `done` against its own scores, and the objectives that it should name.
fn check_done(request: Str, unreachable: List<Text>) {
  done = json.parse(done_of(request))
  [a, b] = Team.all.map(team => {
    score = done.at("verdict").at(team.name)
    (score.at("results").int(), score.at("outright").int(), score.at("lead").int())
  }) else panic("there are two teams")

  (count, named, favored) = outcome_in(done)
  tie = if count > 0 and unreachable.is_empty() { "even" } else { "undecided" }
  expect favored == if a > b { "a" } else if b > a { "b" } else { tie }
  expect named == if unreachable.is_empty() { none } else { some(unreachable) }
}

test "a drawn map's unreachable objectives are named in order, and it isn't even" (seed: u64) {
  var rng = random.new(seed)
  with_server(() => {
    for _ in 0..5 {
      rows = random_rows(u64(rng.below(1 << 32)), 6)
      cells = model.cells(rows)
      reached = Team.all.map(team => model.arrivals(rows, team))
      var objectives = Map<Text, (Int, Int)>(), unreachable = List<Text>()
      for name in ["vault", "bomb", "hill", "flag"].first_items(rng.below(5)) {
        cell = cells[rng.below(cells.size)]
        objectives[name] = (cell.x, cell.y)
        if not reached.any(ticks => ticks.has(cell)) { unreachable.push(name) }
      }

      _ = send("editor", upload(rows, json.encode(objectives)))
      check_done(arrivals(), unreachable)
      check_done(approaches(), unreachable)
      check_done(contacts(), [])
    }
  })
}
