// Who is exposed in their spawn, and on the way to each objective.
import json
import server/scenarios
import ../main { with_server }
import ../protocol
import ./client { refusal_of, send }
import ./requests { approaches, request_line, upload }

with scenarios

// Uploads a map, and returns what follows `started`, without each message's id and version.
fn approaches_on(rows: [Text], objectives: Text, slack: Int? = none) -> List<Text> {
  _ = send("editor", upload(rows, objectives))
  lines = send("editor", approaches(slack: slack))
  lines[1..].map(line => line.replace(`"id":1,"version":1,`, ""))
}

test "a team that's overlooked in its spawn isn't favored for being there first" {
  with_server(() => {
    _ = send("editor", upload(["AA.........", "##########.", "##########B"]))
    expect send("editor", approaches()) == [
      `{"type":"started","id":1,"version":1}`,
      `{"type":"spawn","id":1,"version":1,"favored":"b","lead":70,`
        + `"a":{"at":[1,0],"tick":20,"watcher":{"at":[10,0],"ticks":20,`
        + `"path":[[10,2],[10,1],[10,0]]}},`
        + `"b":{"at":[10,2],"tick":90,"watcher":{"at":[10,0],"ticks":90,`
        + `"path":[[1,0],[2,0],[3,0],[4,0],[5,0],[6,0],[7,0],[8,0],[9,0],[10,0]]}}}`,
      `{"type":"done","id":1,"version":1,"count":1,"has_more":false,"verdict":{"favored":"b",`
        + `"a":{"results":0,"outright":0,"lead":0},"b":{"results":1,"outright":0,"lead":70}}}`,
    ]
  })
}

test "a step is exposed if its watcher arrives on that very tick" {
  with_server(() => {
    expect approaches_on(["A.....", "###.##", "###B##"], `{"near":[1,0],"far":[2,0]}`) == [
      `{"type":"spawn","favored":"b","lead":10,`
        + `"a":{"at":[0,0],"tick":20,"watcher":{"at":[3,0],"ticks":20,"path":[[3,2],[3,1],[3,0]]}},`
        + `"b":{"at":[3,2],"tick":30,`
        + `"watcher":{"at":[3,0],"ticks":30,"path":[[0,0],[1,0],[2,0],[3,0]]}}}`,
      `{"type":"approach","objective":"near","at":[1,0],"favored":"a","lead":30,`
        + `"a":{"ticks":10,"path":[[0,0],[1,0]],"exposed":0,"exposed_at":[]},`
        + `"b":{"ticks":40,"path":[[3,2],[3,1],[3,0],[2,0],[1,0]],"exposed":30,`
        + `"exposed_at":[[3,0],[2,0],[1,0]],"watcher":{"at":[0,0],"ticks":0,"path":[[0,0]]}}}`,
      `{"type":"approach","objective":"far","at":[2,0],"favored":"a","lead":10,`
        + `"a":{"ticks":20,"path":[[0,0],[1,0],[2,0]],"exposed":10,"exposed_at":[[2,0]],`
        + `"watcher":{"at":[3,0],"ticks":20,"path":[[3,2],[3,1],[3,0]]}},`
        + `"b":{"ticks":30,"path":[[3,2],[3,1],[3,0],[2,0]],"exposed":20,`
        + `"exposed_at":[[3,0],[2,0]],"watcher":{"at":[0,0],"ticks":0,"path":[[0,0]]}}}`,
      `{"type":"done","count":3,"has_more":false,"verdict":{"favored":"a",`
        + `"a":{"results":2,"outright":0,"lead":40},"b":{"results":1,"outright":0,"lead":10}}}`,
    ]
  })
}

test "with enough slack a team goes round, and is favored although it arrives later" {
  slack = each(some(0), some(19), some(20), some(500), none)
  (lead, a) = if slack is some(0 | 19) {
    (
      10,
      `{"ticks":30,"path":[[0,2],[1,2],[2,2],[2,1]],"exposed":30,"exposed_at":[[1,2],[2,2],[2,1]],`
        + `"watcher":{"at":[5,2],"ticks":0,"path":[[5,2]]}}`,
    )
  } else {
    (
      20,
      `{"ticks":50,"path":[[0,2],[0,1],[0,0],[1,0],[2,0],[2,1]],"exposed":20,`
        + `"exposed_at":[[2,0],[2,1]],`
        + `"watcher":{"at":[2,2],"ticks":30,"path":[[5,2],[4,2],[3,2],[2,2]]}}`,
    )
  }

  with_server(() => {
    lines = approaches_on(["...###", ".#.###", "A....B"], `{"flag":[2,1]}`, slack)
    expect lines[0]
      == `{"type":"spawn","favored":"even","lead":0,`
        + `"a":{"at":[0,2],"tick":0,"watcher":{"at":[5,2],"ticks":0,"path":[[5,2]]}},`
        + `"b":{"at":[5,2],"tick":0,"watcher":{"at":[0,2],"ticks":0,"path":[[0,2]]}}}`
    expect lines[1]
      == `{"type":"approach","objective":"flag","at":[2,1],"favored":"a",`
        + "\"lead\":{lead},\"a\":{a},"
        + `"b":{"ticks":40,"path":[[5,2],[4,2],[3,2],[2,2],[2,1]],"exposed":40,`
        + `"exposed_at":[[4,2],[3,2],[2,2],[2,1]],"watcher":{"at":[0,2],"ticks":0,"path":[[0,2]]}}}`
  })
}

test "cover shelters a spawn, and a runner who is right behind it" {
  with_server(() => {
    expect approaches_on(["A=..B"], `{"flag":[2,0]}`) == [
      `{"type":"spawn","favored":"a","lead":50,"a":{"at":[0,0],"tick":50,`
        + `"watcher":{"at":[1,0],"ticks":50,"path":[[4,0],[3,0],[2,0],[1,0]]}},`
        + `"b":{"at":[4,0],"tick":0,"watcher":{"at":[0,0],"ticks":0,"path":[[0,0]]}}}`,
      `{"type":"approach","objective":"flag","at":[2,0],"favored":"b","lead":30,`
        + `"a":{"ticks":40,"path":[[0,0],[1,0],[2,0]],"exposed":40,"exposed_at":[[1,0],[2,0]],`
        + `"watcher":{"at":[4,0],"ticks":0,"path":[[4,0]]}},`
        + `"b":{"ticks":20,"path":[[4,0],[3,0],[2,0]],"exposed":10,"exposed_at":[[3,0]],`
        + `"watcher":{"at":[0,0],"ticks":0,"path":[[0,0]]}}}`,
      `{"type":"done","count":2,"has_more":false,"verdict":{"favored":"a",`
        + `"a":{"results":1,"outright":0,"lead":50},"b":{"results":1,"outright":0,"lead":30}}}`,
    ]
  })
}

test "a runner in smoke is exposed only once an opponent can be at arm's length" {
  with_server(() => {
    expect approaches_on(["A~~~~B"], `{"flag":[2,0]}`)[1]
      == `{"type":"approach","objective":"flag","at":[2,0],"favored":"a","lead":10,`
        + `"a":{"ticks":20,"path":[[0,0],[1,0],[2,0]],"exposed":10,"exposed_at":[[2,0]],`
        + `"watcher":{"at":[3,0],"ticks":20,"path":[[5,0],[4,0],[3,0]]}},`
        + `"b":{"ticks":30,"path":[[5,0],[4,0],[3,0],[2,0]],"exposed":20,`
        + `"exposed_at":[[3,0],[2,0]],"watcher":{"at":[2,0],"ticks":20,"path":[[0,0],[1,0],[2,0]]}}}`
  })
}

test "a side wins outright if it alone is never exposed, or alone gets there" {
  with_server(() => {
    expect approaches_on(["A=>B"], `{"flag":[1,0]}`) == [
      `{"type":"spawn","favored":"a",`
        + `"b":{"at":[3,0],"tick":0,"watcher":{"at":[0,0],"ticks":0,"path":[[0,0]]}}}`,
      `{"type":"approach","objective":"flag","at":[1,0],"favored":"a",`
        + `"a":{"ticks":30,"path":[[0,0],[1,0]],"exposed":30,"exposed_at":[[1,0]],`
        + `"watcher":{"at":[3,0],"ticks":0,"path":[[3,0]]}}}`,
      `{"type":"done","count":2,"has_more":false,"verdict":{"favored":"a",`
        + `"a":{"results":2,"outright":2,"lead":0},"b":{"results":0,"outright":0,"lead":0}}}`,
    ]
  })
}

test "a result that leaves both teams out is even, with no lead" {
  with_server(() => {
    expect approaches_on(["A.#.B"], `{"home":[0,0],"buried":[2,0]}`)[..3] == [
      `{"type":"spawn","favored":"even"}`,
      `{"type":"approach","objective":"home","at":[0,0],"favored":"a",`
        + `"a":{"ticks":0,"path":[[0,0]],"exposed":0,"exposed_at":[]}}`,
      `{"type":"approach","objective":"buried","at":[2,0],"favored":"even"}`,
    ]
  })
}

test "teams that are exposed alike are even" {
  with_server(() => {
    lines = approaches_on(["A....", "####.", "B...."], `{"flag":[4,1]}`)
    (spawn, approach) = (json.parse(lines[0]), json.parse(lines[1]))
    for team in ["a", "b"] {
      expect spawn.at(team).at("tick").int() == 60
      expect approach.at(team).at("ticks").int() == 50
        and approach.at(team).at("exposed").int() == 20
    }

    expect lines[2]
      == `{"type":"done","count":2,"has_more":false,"verdict":{"favored":"even",`
        + `"a":{"results":0,"outright":0,"lead":0},"b":{"results":0,"outright":0,"lead":0}}}`
  })
}

test "the slack is 100 unless it's given" {
  expect protocol.read_command(approaches()) is :approaches(query) and query.slack == 100
}

test "approaches take a slack from 0 to 500, and no limit or spacing" {
  with_server(() => {
    _ = send("editor", upload(["AB"]))
    for (name, value) in [
      ("slack", "501"),
      ("slack", "-1"),
      ("slack", "2.5"),
      ("slack", `"5"`),
      ("slack", "null"),
      ("limit", "1"),
      ("spacing", "4"),
    ] {
      request = request_line(1, "approaches", [("map", `"m"`), (name, value)])
      expect refusal_of(request).starts_with("bad_request: ")
    }
  })
}
