// These tests run the real main on a simulated network and clock, so a wait takes no time and a
// race can be repeated.
import json
import random
import server/scenarios { checkpoint, send_sigterm }
import ./grid { Cell, Grid, Team }
import ./model
import ./protocol
import ./samples { random_rows }
import ./sightlines as survey
import ./scenes/client { done_of, downloaded_rows, receive, refusal_of, results_of, send }
import ./scenes/requests {
  approaches, arrivals, contacts, place, request_line, sightlines, upload, visible,
}

with scenarios

pub fn with_server(scenario: fn()) {
  scenarios.run(main, settings: ["--listen", "127.0.0.1:8090"], scenario)
}

test "the cursor's view has what's in sight, and where a player could duck" {
  with_server(() => {
    _ = send("editor", upload(["A.=..", ".#...", "....B"]))
    expect send("editor", visible(Cell(0, 0))) == [
      `{"type":"view","id":0,"version":1,"spans":[[0,0,4],[1,0,0],[1,4,4],[2,0,0]],`
        + `"covered":[[3,0]]}`,
    ]
    expect refusal_of(visible(Cell(5, 0))) == "bad_request: [5,0] is outside the map"
    expect refusal_of(visible(Cell(0, 0), version: 2))
      == "stale_version: the map is now at version 1"
  })
}

test "a shutdown tells an idle editor, and doesn't wait for it" {
  with_server(() => {
    _ = send("editor", upload(["AB"]))
    since = checkpoint()
    send_sigterm()
    expect since.exit_codes() == [0]
    expect checkpoint().at - since.at < 1000
    expect receive("editor")
      == [`{"type":"error","code":"shutting_down","message":"the server is shutting down"}`]
  })
}

test "arrivals are streamed, and end with a verdict" {
  with_server(() => {
    _ = send("editor", upload(["A..B"], `{"flag":[1,0],"home":[3,0]}`))
    expect send("editor", arrivals()) == [
      `{"type":"started","id":1,"version":1}`,
      `{"type":"arrival","id":1,"version":1,"objective":"flag","at":[1,0],"favored":"a","lead":10,`
        + `"a":{"ticks":10,"path":[[0,0],[1,0]]},"b":{"ticks":20,"path":[[3,0],[2,0],[1,0]]}}`,
      `{"type":"arrival","id":1,"version":1,"objective":"home","at":[3,0],"favored":"b","lead":30,`
        + `"a":{"ticks":30,"path":[[0,0],[1,0],[2,0],[3,0]]},"b":{"ticks":0,"path":[[3,0]]}}`,
      `{"type":"done","id":1,"version":1,"count":2,"has_more":false,"verdict":{"favored":"b",`
        + `"a":{"results":1,"outright":0,"lead":10},"b":{"results":1,"outright":0,"lead":30}}}`,
    ]
    expect refusal_of(arrivals("n")) == "no_such_map: no map is named n"
  })
}

test "contacts are streamed with both players' paths" {
  with_server(() => {
    _ = send("editor", upload(["..=B", "A###"]))
    expect send("editor", contacts()) == [
      `{"type":"started","id":1,"version":1}`,
      `{"type":"contact","id":1,"version":1,"tick":10,"favored":"b",`
        + `"a":{"at":[0,0],"has_cover":false,"ticks":10,"path":[[0,1],[0,0]]},`
        + `"b":{"at":[3,0],"has_cover":true,"ticks":0,"path":[[3,0]]}}`,
      `{"type":"done","id":1,"version":1,"count":1,"has_more":false,"verdict":{"favored":"b",`
        + `"a":{"results":0,"outright":0,"lead":0},"b":{"results":1,"outright":1,"lead":0}}}`,
    ]
  })
}

test "sightlines are streamed from the longest down" {
  with_server(() => {
    _ = send("editor", upload(["A...#", "#####", "B....", "....."]))
    expect send("editor", sightlines(longer_than: 2, limit: 2)) == [
      `{"type":"started","id":1,"version":1}`,
      `{"type":"sightline","id":1,"version":1,"from":[0,2],"to":[4,3],"length":4.12}`,
      `{"type":"sightline","id":1,"version":1,"from":[0,0],"to":[3,0],"length":3}`,
      `{"type":"done","id":1,"version":1,"count":2,"has_more":false}`,
    ]
  })
}

test "an answer that its limit cuts short says so, and has no verdict" {
  with_server(() => {
    _ = send("editor", upload(["A=.B", "####", "A.=B"]))
    expect send("editor", contacts(limit: 1))[2..]
      == [`{"type":"done","id":1,"version":1,"count":1,"has_more":true}`]
  })
}

test "a team that's overlooked in its spawn isn't favored for being there first" {
  with_server(() => {
    _ = send("editor", upload(["AA.........", "##########.", "##########B"]))
    expect send("editor", approaches()) == [
      `{"type":"started","id":1,"version":1}`,
      `{"type":"spawn","id":1,"version":1,"favored":"b","lead":70,`
        + `"a":{"at":[1,0],"tick":20,"watcher":{"at":[10,0],"ticks":20,`
        + `"path":[[10,2],[10,1],[10,0]]}},`
        + `"b":{"at":[10,2],"tick":90,"watcher":{"at":[10,0],"ticks":90,`
        + `"path":[[1,0],[2,0],[3,0],[4,0],[5,0],[6,0],[7,0],[8,0],[9,0],[10,0]]}}}`,
      `{"type":"done","id":1,"version":1,"count":1,"has_more":false,"verdict":{"favored":"b",`
        + `"a":{"results":0,"outright":0,"lead":0},"b":{"results":1,"outright":0,"lead":70}}}`,
    ]
  })
}

// Uploads a map, and returns what follows `started`, without each message's id and version.
fn approaches_on(rows: [Text], objectives: Text, slack: Int? = none) -> List<Text> {
  _ = send("editor", upload(rows, objectives))
  lines = send("editor", approaches(slack: slack))
  lines[1..].map(line => line.replace(`"id":1,"version":1,`, ""))
}

test "a step is exposed if its watcher arrives on that very tick" {
  with_server(() => {
    expect approaches_on(["A.....", "###.##", "###B##"], `{"near":[1,0],"far":[2,0]}`) == [
      `{"type":"spawn","favored":"b","lead":10,`
        + `"a":{"at":[0,0],"tick":20,"watcher":{"at":[3,0],"ticks":20,"path":[[3,2],[3,1],[3,0]]}},`
        + `"b":{"at":[3,2],"tick":30,`
        + `"watcher":{"at":[3,0],"ticks":30,"path":[[0,0],[1,0],[2,0],[3,0]]}}}`,
      `{"type":"approach","objective":"near","at":[1,0],"favored":"a","lead":30,`
        + `"a":{"ticks":10,"path":[[0,0],[1,0]],"exposed":0,"exposed_at":[]},`
        + `"b":{"ticks":40,"path":[[3,2],[3,1],[3,0],[2,0],[1,0]],"exposed":30,`
        + `"exposed_at":[[3,0],[2,0],[1,0]],"watcher":{"at":[0,0],"ticks":0,"path":[[0,0]]}}}`,
      `{"type":"approach","objective":"far","at":[2,0],"favored":"a","lead":10,`
        + `"a":{"ticks":20,"path":[[0,0],[1,0],[2,0]],"exposed":10,"exposed_at":[[2,0]],`
        + `"watcher":{"at":[3,0],"ticks":20,"path":[[3,2],[3,1],[3,0]]}},`
        + `"b":{"ticks":30,"path":[[3,2],[3,1],[3,0],[2,0]],"exposed":20,`
        + `"exposed_at":[[3,0],[2,0]],"watcher":{"at":[0,0],"ticks":0,"path":[[0,0]]}}}`,
      `{"type":"done","count":3,"has_more":false,"verdict":{"favored":"a",`
        + `"a":{"results":2,"outright":0,"lead":40},"b":{"results":1,"outright":0,"lead":10}}}`,
    ]
  })
}

test "with enough slack a team goes round, and is favored although it arrives later" {
  slack = each(some(0), some(19), some(20), some(500), none)
  (lead, a) = if slack is some(0 | 19) {
    (
      10,
      `{"ticks":30,"path":[[0,2],[1,2],[2,2],[2,1]],"exposed":30,"exposed_at":[[1,2],[2,2],[2,1]],`
        + `"watcher":{"at":[5,2],"ticks":0,"path":[[5,2]]}}`,
    )
  } else {
    (
      20,
      `{"ticks":50,"path":[[0,2],[0,1],[0,0],[1,0],[2,0],[2,1]],"exposed":20,`
        + `"exposed_at":[[2,0],[2,1]],`
        + `"watcher":{"at":[2,2],"ticks":30,"path":[[5,2],[4,2],[3,2],[2,2]]}}`,
    )
  }

  with_server(() => {
    lines = approaches_on(["...###", ".#.###", "A....B"], `{"flag":[2,1]}`, slack)
    expect lines[0]
      == `{"type":"spawn","favored":"even","lead":0,`
        + `"a":{"at":[0,2],"tick":0,"watcher":{"at":[5,2],"ticks":0,"path":[[5,2]]}},`
        + `"b":{"at":[5,2],"tick":0,"watcher":{"at":[0,2],"ticks":0,"path":[[0,2]]}}}`
    expect lines[1]
      == `{"type":"approach","objective":"flag","at":[2,1],"favored":"a",`
        + "\"lead\":{lead},\"a\":{a},"
        + `"b":{"ticks":40,"path":[[5,2],[4,2],[3,2],[2,2],[2,1]],"exposed":40,`
        + `"exposed_at":[[4,2],[3,2],[2,2],[2,1]],"watcher":{"at":[0,2],"ticks":0,"path":[[0,2]]}}}`
  })
}

test "cover shelters a spawn, and a runner who is right behind it" {
  with_server(() => {
    expect approaches_on(["A=..B"], `{"flag":[2,0]}`) == [
      `{"type":"spawn","favored":"a","lead":50,"a":{"at":[0,0],"tick":50,`
        + `"watcher":{"at":[1,0],"ticks":50,"path":[[4,0],[3,0],[2,0],[1,0]]}},`
        + `"b":{"at":[4,0],"tick":0,"watcher":{"at":[0,0],"ticks":0,"path":[[0,0]]}}}`,
      `{"type":"approach","objective":"flag","at":[2,0],"favored":"b","lead":30,`
        + `"a":{"ticks":40,"path":[[0,0],[1,0],[2,0]],"exposed":40,"exposed_at":[[1,0],[2,0]],`
        + `"watcher":{"at":[4,0],"ticks":0,"path":[[4,0]]}},`
        + `"b":{"ticks":20,"path":[[4,0],[3,0],[2,0]],"exposed":10,"exposed_at":[[3,0]],`
        + `"watcher":{"at":[0,0],"ticks":0,"path":[[0,0]]}}}`,
      `{"type":"done","count":2,"has_more":false,"verdict":{"favored":"a",`
        + `"a":{"results":1,"outright":0,"lead":50},"b":{"results":1,"outright":0,"lead":30}}}`,
    ]
  })
}

test "a side wins outright if it alone is never exposed, or alone gets there" {
  with_server(() => {
    expect approaches_on(["A=>B"], `{"flag":[1,0]}`) == [
      `{"type":"spawn","favored":"a",`
        + `"b":{"at":[3,0],"tick":0,"watcher":{"at":[0,0],"ticks":0,"path":[[0,0]]}}}`,
      `{"type":"approach","objective":"flag","at":[1,0],"favored":"a",`
        + `"a":{"ticks":30,"path":[[0,0],[1,0]],"exposed":30,"exposed_at":[[1,0]],`
        + `"watcher":{"at":[3,0],"ticks":0,"path":[[3,0]]}}}`,
      `{"type":"done","count":2,"has_more":false,"verdict":{"favored":"a",`
        + `"a":{"results":2,"outright":2,"lead":0},"b":{"results":0,"outright":0,"lead":0}}}`,
    ]
  })
}

test "a result that leaves both teams out is even, with no lead" {
  with_server(() => {
    expect approaches_on(["A.#.B"], `{"home":[0,0],"buried":[2,0]}`)[..3] == [
      `{"type":"spawn","favored":"even"}`,
      `{"type":"approach","objective":"home","at":[0,0],"favored":"a",`
        + `"a":{"ticks":0,"path":[[0,0]],"exposed":0,"exposed_at":[]}}`,
      `{"type":"approach","objective":"buried","at":[2,0],"favored":"even"}`,
    ]
  })
}

test "teams that are exposed alike are even" {
  with_server(() => {
    lines = approaches_on(["A....", "####.", "B...."], `{"flag":[4,1]}`)
    (spawn, approach) = (json.parse(lines[0]), json.parse(lines[1]))
    for team in ["a", "b"] {
      expect spawn.at(team).at("tick").int() == 60
      expect approach.at(team).at("ticks").int() == 50
        and approach.at(team).at("exposed").int() == 20
    }

    expect lines[2]
      == `{"type":"done","count":2,"has_more":false,"verdict":{"favored":"even",`
        + `"a":{"results":0,"outright":0,"lead":0},"b":{"results":0,"outright":0,"lead":0}}}`
  })
}

test "the slack is 100 unless it's given" {
  expect protocol.read_command(approaches()) is :approaches(query) and query.slack == 100
}

test "approaches take a slack from 0 to 500, and no limit or spacing" {
  with_server(() => {
    _ = send("editor", upload(["AB"]))
    for (name, value) in [
      ("slack", "501"),
      ("slack", "-1"),
      ("slack", "2.5"),
      ("slack", `"5"`),
      ("slack", "null"),
      ("limit", "1"),
      ("spacing", "4"),
    ] {
      request = request_line(1, "approaches", [("map", `"m"`), (name, value)])
      expect refusal_of(request).starts_with("bad_request: ")
    }
  })
}

test "showing more contacts doesn't change the verdict" {
  with_server(() => {
    _ = send("editor", upload(["A...#", ".##=B"]))
    start = `{"type":"done","id":1,"version":1,"count":`
    ending = `,"has_more":false,"verdict":{"favored":"b",`
      + `"a":{"results":0,"outright":0,"lead":0},"b":{"results":1,"outright":0,"lead":20}}}`
    expect done_of(contacts(spacing: 4)) == "{start}1{ending}"
    expect done_of(contacts(spacing: 1)) == "{start}2{ending}"
    expect done_of(contacts(spacing: 1, limit: 1)) == start + `1,"has_more":true}`
  })
}

test "one wide lane doesn't beat two narrow ones" {
  with_server(() => {
    _ = send("editor", upload(["A#A#AAA", "=#=#...", ".#.#...", ".#.#===", "B#B#BBB"]))
    expect done_of(contacts(spacing: 4))
      == `{"type":"done","id":1,"version":1,"count":5,"has_more":false,"verdict":{"favored":"a",`
        + `"a":{"results":2,"outright":2,"lead":0},"b":{"results":1,"outright":1,"lead":0}}}`
  })
}

test "a lane is one place, however wide it is" {
  with_server(() => {
    rows = ["A", ".", "=", "B"].map(symbol => symbol.repeat(12))
    _ = send("editor", upload(rows))
    expect done_of(contacts(spacing: 4))
      == `{"type":"done","id":1,"version":1,"count":12,"has_more":false,"verdict":{"favored":"b",`
        + `"a":{"results":0,"outright":0,"lead":0},"b":{"results":1,"outright":1,"lead":0}}}`
  })
}

test "a limit cuts sightlines short too" {
  with_server(() => {
    _ = send("editor", upload(["A..#", "####", "B..."]))
    expect send("editor", sightlines(longer_than: 1, limit: 1))[1..] == [
      `{"type":"sightline","id":1,"version":1,"from":[0,2],"to":[3,2],"length":3}`,
      `{"type":"done","id":1,"version":1,"count":1,"has_more":true}`,
    ]
  })
}

test "a lane between two longer ones counts as more" {
  with_server(() => {
    _ = send("editor", upload(["A###B"] + List<Text>.filled(4, ".###.") + ["....."]))
    request = sightlines(longer_than: 3, spacing: 0, limit: 2)
    expect send("editor", request)[1..] == [
      `{"type":"sightline","id":1,"version":1,"from":[0,0],"to":[0,5],"length":5}`,
      `{"type":"sightline","id":1,"version":1,"from":[4,0],"to":[4,5],"length":5}`,
      `{"type":"done","id":1,"version":1,"count":2,"has_more":true}`,
    ]
  })
}

test "smoke is stored, and a diagonal step goes through it to an objective" {
  with_server(() => {
    _ = send("editor", upload(["A~.", "~~.", "..B"], `{"flag":[1,1]}`))
    expect downloaded_rows() == `["A~.","~~.","..B"]`
    expect send("editor", arrivals())[1]
      == `{"type":"arrival","id":1,"version":1,"objective":"flag","at":[1,1],"favored":"even",`
        + `"lead":0,"a":{"ticks":14,"path":[[0,0],[1,1]]},"b":{"ticks":14,"path":[[2,2],[1,1]]}}`
  })
}

test "smoke breaks a long lane, and leaves its times as they were" {
  with_server(() => {
    _ = send("editor", upload(["A.....B"], `{"flag":[5,0]}`))
    long_lines = sightlines(longer_than: 3)
    expect results_of(long_lines, 1).map(line => (line.at("from").json(), line.at("to").json()))
      == [("[0,0]", "[6,0]")]
    expect first_arrival_ticks(1) == [50, 10]

    expect send("editor", place([(3, 0, "~")]))
      == [`{"type":"stored","id":0,"version":2,"changed":{"from":[3,0],"to":[3,0]}}`]
    expect results_of(long_lines, 2).is_empty()
    expect first_arrival_ticks(2) == [50, 10]
  })
}

fn first_arrival_ticks(version: Int) -> List<Int> {
  results = results_of(arrivals(), version)
  Team.all.map(team => results[0].at(team.name).at("ticks").int())
}

test "smoke hides what's behind it, even where a line only touches its corner" {
  with_server(() => {
    _ = send("editor", upload(["A~.", "...", "..B"]))
    expect send("editor", visible(Cell(0, 0)))
      == [`{"type":"view","id":0,"version":1,"spans":[[0,0,1],[1,0,0],[2,0,1]],"covered":[]}`]
  })
}

test "a view from smoke has only what's at arm's length, and nobody in it is covered" {
  with_server(() => {
    _ = send("editor", upload(["A.#..", ".=~~.", "....B"]))
    expect send("editor", visible(Cell(2, 1)))
      == [`{"type":"view","id":0,"version":1,"spans":[[1,1,3],[2,2,2]],"covered":[]}`]
  })
}

test "teams in smoke meet at arm's length, with no cover" {
  with_server(() => {
    _ = send("editor", upload(["A~~~~B"]))
    expect results_of(contacts(), 1).map(result => result.root().json()) == [
      `{"type":"contact","id":1,"version":1,"tick":20,"favored":"even","lead":0,`
        + `"a":{"at":[2,0],"has_cover":false,"ticks":20,"path":[[0,0],[1,0],[2,0]]},`
        + `"b":{"at":[3,0],"has_cover":false,"ticks":20,"path":[[5,0],[4,0],[3,0]]}}`,
    ]
  })
}

test "a runner in smoke is exposed only once an opponent can be at arm's length" {
  with_server(() => {
    expect approaches_on(["A~~~~B"], `{"flag":[2,0]}`)[1]
      == `{"type":"approach","objective":"flag","at":[2,0],"favored":"a","lead":10,`
        + `"a":{"ticks":20,"path":[[0,0],[1,0],[2,0]],"exposed":10,"exposed_at":[[2,0]],`
        + `"watcher":{"at":[3,0],"ticks":20,"path":[[5,0],[4,0],[3,0]]}},`
        + `"b":{"ticks":30,"path":[[5,0],[4,0],[3,0],[2,0]],"exposed":20,`
        + `"exposed_at":[[3,0],[2,0]],"watcher":{"at":[2,0],"ticks":20,"path":[[0,0],[1,0],[2,0]]}}}`
  })
}

// Returns the count, the unreachable objectives and the verdict's `favored` from a call's `done`.
fn outcome_in(done: json.Doc) -> (Int, List<Text>?, Text) {
  unreachable = done.root().get("unreachable").map(names => names.list(name => name.text()))
  (done.at("count").int(), unreachable, done.at("verdict").at("favored").text())
}

fn outcome_of(request: Str) -> (Int, List<Text>?, Text) { outcome_in(json.parse(done_of(request))) }

test "sealing off the flag doesn't make an unfair map even" {
  with_server(() => {
    _ = send("editor", upload(["A....B", "#.####", "#.####"], `{"flag":[1,2]}`))
    expect send("editor", arrivals()).last()
      == `{"type":"done","id":1,"version":1,"count":1,"has_more":false,"verdict":{"favored":"a",`
        + `"a":{"results":1,"outright":0,"lead":30},"b":{"results":0,"outright":0,"lead":0}}}`

    _ = send("editor", place([(1, 1, "#")]))
    start = `{"type":"done","id":1,"version":2,"count":`
    ending = `,"has_more":false,"unreachable":["flag"],"verdict":{"favored":"undecided",`
      + `"a":{"results":0,"outright":0,"lead":0},"b":{"results":0,"outright":0,"lead":0}}}`
    expect send("editor", arrivals())[1..] == [
      `{"type":"arrival","id":1,"version":2,"objective":"flag","at":[1,2],"favored":"even"}`,
      "{start}1{ending}",
    ]
    expect send("editor", approaches()).last() == "{start}2{ending}"
    expect outcome_of(contacts()) == (1, none, "even")
  })
}

test "teams that can't meet or reach the flag are undecided" {
  with_server(() => {
    _ = send("editor", upload(["A.#.B"], `{"flag":[2,0]}`))
    for spacing in [0, 4] {
      expect outcome_of(contacts(spacing: spacing)) == (0, none, "undecided")
    }

    expect outcome_of(arrivals()) == (1, some(["flag"]), "undecided")
    expect outcome_of(approaches()) == (2, some(["flag"]), "undecided")
  })
}

test "a side that's ahead is still favored when other objectives are out of reach" {
  with_server(() => {
    rows: List<Text> = ["A...B", "#####", "..#.."]
    _ = send("editor", upload(rows, `{"bomb":[0,2],"flag":[1,0],"vault":[2,2]}`))
    expect send("editor", arrivals()).last()
      == `{"type":"done","id":1,"version":1,"count":3,"has_more":false,`
        + `"unreachable":["bomb","vault"],"verdict":{"favored":"a",`
        + `"a":{"results":1,"outright":0,"lead":20},"b":{"results":0,"outright":0,"lead":0}}}`

    _ = send("editor", upload(rows, `{"bomb":[0,2],"flag":[2,0],"vault":[2,2]}`))
    expect outcome_of(arrivals()) == (3, some(["bomb", "vault"]), "undecided")
  })
}

test "a fair map is even, except in a call that has no results" {
  with_server(() => {
    _ = send("editor", upload(["A...B"], `{"flag":[2,0]}`))
    expect outcome_of(arrivals()) == (1, none, "even")
    expect outcome_of(contacts()) == (1, none, "even")
    expect outcome_of(approaches()) == (2, none, "even")

    _ = send("editor", upload(["A...B"]))
    expect outcome_of(arrivals()) == (0, none, "undecided")
    expect outcome_of(approaches()) == (1, none, "even")
  })
}

test "an objective that only one team can reach isn't unreachable" {
  with_server(() => {
    _ = send("editor", upload(["A.#.B"], `{"east":[3,0],"west":[1,0]}`))
    expect outcome_of(arrivals()) == (2, none, "even")
  })
}

// Checks a call's `done` against its own scores, and the objectives that it should name.
fn check_done(request: Str, unreachable: List<Text>) {
  done = json.parse(done_of(request))
  [a, b] = Team.all.map(team => {
    score = done.at("verdict").at(team.name)
    (score.at("results").int(), score.at("outright").int(), score.at("lead").int())
  }) else panic("there are two teams")

  (count, named, favored) = outcome_in(done)
  tie = if count > 0 and unreachable.is_empty() { "even" } else { "undecided" }
  expect favored == if a > b { "a" } else if b > a { "b" } else { tie }
  expect named == if unreachable.is_empty() { none } else { some(unreachable) }
}

test "a drawn map's unreachable objectives are named in order, and it isn't even" (seed: u64) {
  var rng = random.new(seed)
  with_server(() => {
    for _ in 0..5 {
      rows = random_rows(u64(rng.below(1 << 32)), 6)
      cells = model.cells(rows)
      reached = Team.all.map(team => model.arrivals(rows, team))
      var objectives = Map<Text, (Int, Int)>(), unreachable = List<Text>()
      for name in ["vault", "bomb", "hill", "flag"].first_items(rng.below(5)) {
        cell = cells[rng.below(cells.size)]
        objectives[name] = (cell.x, cell.y)
        if not reached.any(ticks => ticks.has(cell)) { unreachable.push(name) }
      }

      _ = send("editor", upload(rows, json.encode(objectives)))
      check_done(arrivals(), unreachable)
      check_done(approaches(), unreachable)
      check_done(contacts(), [])
    }
  })
}

fn cell_from(pair: json.Node) -> Cell { Cell(pair.item(0).int(), pair.item(1).int()) }

// Walks a route's path in the model, and returns the ticks of each step, with the cell that it ends
// on.
fn walked_steps(rows: [Text], team: Team, route: json.Node, goal: Cell) -> List<(Int, Cell)> {
  path = route.at("path").list(cell_from)
  expect rows[path[0].y][path[0].x] == "AB"[Int(team)] and path.last() == goal
  steps = List.filled_by(path.size - 1, at => {
    ticks = model.step(rows, path[at], path[at + 1]) else panic("the step isn't legal")
    (ticks, path[at + 1])
  })

  expect route.at("ticks").int() == steps.sum(((ticks, _)) => ticks)
  steps
}

fn walked_ticks(rows: [Text], team: Team, route: json.Node, goal: Cell) -> Int {
  walked_steps(rows, team, route, goal).sum(((ticks, _)) => ticks)
}

fn check_arrivals(rows: [Text], objectives: [Cell], version: Int) {
  results = results_of(arrivals(), version)
  expect results.map(result => cell_from(result.at("at"))) == objectives
  for team in Team.all {
    expected = model.arrivals(rows, team)
    for at, result in results {
      ticks =
        result.root().get(team.name).map(route => walked_ticks(rows, team, route, objectives[at]))
      expect ticks == expected.get(objectives[at])
    }
  }
}

fn check_contacts(rows: [Text], spacing: Int, version: Int) {
  found = results_of(contacts(spacing: spacing), version).map(result => {
    (a, b) = (cell_from(result.at("a").at("at")), cell_from(result.at("b").at("at")))
    a_ticks = walked_ticks(rows, :a, result.at("a"), a)
    b_ticks = walked_ticks(rows, :b, result.at("b"), b)
    expect result.at("tick").int() == max(a_ticks, b_ticks)
    model.Meeting { a, b, a_ticks, b_ticks }
  })

  expected = model.contacts(rows, spacing)
  expect found.map(model.Meeting.rank) == expected.map(model.Meeting.rank)
  expect Set.of(found) == Set.of(expected)
}

// The search is compared with the model in its own tests. This checks what it's given and sends.
fn check_sightlines(rows: [Text], spacing: Int, version: Int) {
  request = sightlines(longer_than: 3, spacing: spacing)
  var search = survey.Search(Grid.parse(rows), 3, spacing)
  for result in results_of(request, version) {
    :found(line) = search.advance(Int.max_value()) else panic("a line too many was sent")
    expect cell_from(result.at("from")) == line.from and cell_from(result.at("to")) == line.to
  }

  expect search.advance(Int.max_value()) is :finished
}

fn check_watcher(rows: [Text], watcher: json.Node, expected: model.Visit) {
  expect cell_from(watcher.at("at")) == expected.cell
  expect walked_ticks(rows, expected.team, watcher, expected.cell) == expected.tick
}

// Walks a run's path in the model, and returns its exposed ticks and its ticks.
fn walked_cost(rows: [Text], team: Team, run: json.Node, goal: Cell) -> (Int, Int) {
  watched = model.watchers(rows, team)
  var tick = 0, exposed = 0, exposed_at = List<Cell>()
  for (ticks, cell) in walked_steps(rows, team, run, goal) {
    tick += ticks
    if model.is_exposed(watched, cell, tick) {
      exposed += ticks
      exposed_at.push(cell)
    }
  }

  expect run.at("exposed").int() == exposed and run.at("exposed_at").list(cell_from) == exposed_at
  if exposed_at.first() is some(first) {
    check_watcher(rows, run.at("watcher"), watched.get(first) else panic("no watcher"))
  } else {
    expect run.get("watcher") is none
  }

  (exposed, tick)
}

fn check_approaches(rows: [Text], objectives: [Cell], slack: Int, version: Int) {
  results = results_of(approaches(slack: slack), version)
  expect results[1..].map(result => cell_from(result.at("at"))) == objectives
  for team in Team.all {
    if model.overlook(rows, team) is some((at, watcher)) {
      overlook = results[0].at(team.name)
      expect cell_from(overlook.at("at")) == at and overlook.at("tick").int() == watcher.tick
      check_watcher(rows, overlook.at("watcher"), watcher)
    } else {
      expect results[0].root().get(team.name) is none
    }

    expected = model.approaches(rows, team, slack)
    for at, result in results[1..] {
      cost = result.root().get(team.name).map(run => walked_cost(rows, team, run, objectives[at]))
      expect cost == expected.get(objectives[at])
    }
  }
}

type SmallSpacing = Int where 0 <= it <= 2

test "each version of a drawn map gets its own results" (seed: u32, spacing: SmallSpacing) {
  with_server(() => {
    for version in 1..=2 {
      rows = random_rows(u64(Int(seed) + version), 9)
      objectives = model.cells(rows).filter(cell => (cell.x + cell.y) % 4 == 0)
      named = Map.of(objectives, cell => ("{version}: {cell}", (cell.x, cell.y)))
      _ = send("editor", upload(rows, json.encode(named)))
      check_arrivals(rows, objectives, version)
      check_contacts(rows, spacing, version)
      check_sightlines(rows, spacing, version)
      check_approaches(rows, objectives, 20 * spacing, version)
    }
  })
}
