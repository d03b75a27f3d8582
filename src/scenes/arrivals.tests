// Each team's arrival at the objectives.
import server/scenarios
import ../main { with_server }
import ./client { downloaded_rows, refusal_of, results_of, send }
import ./requests { arrivals, place, upload }

with scenarios

test "arrivals are streamed, and end with a verdict" {
  with_server(() => {
    _ = send("editor", upload(["A..B"], `{"flag":[1,0],"home":[3,0]}`))
    expect send("editor", arrivals()) == [
      `{"type":"started","id":1,"version":1}`,
      `{"type":"arrival","id":1,"version":1,"objective":"flag","at":[1,0],"favored":"a","lead":10,`
        + `"a":{"ticks":10,"path":[[0,0],[1,0]]},"b":{"ticks":20,"path":[[3,0],[2,0],[1,0]]}}`,
      `{"type":"arrival","id":1,"version":1,"objective":"home","at":[3,0],"favored":"b","lead":30,`
        + `"a":{"ticks":30,"path":[[0,0],[1,0],[2,0],[3,0]]},"b":{"ticks":0,"path":[[3,0]]}}`,
      `{"type":"done","id":1,"version":1,"count":2,"has_more":false,"verdict":{"favored":"b",`
        + `"a":{"results":1,"outright":0,"lead":10},"b":{"results":1,"outright":0,"lead":30}}}`,
    ]
    expect refusal_of(arrivals("n")) == "no_such_map: no map is named n"
  })
}

test "smoke is stored, and a diagonal step goes through it to an objective" {
  with_server(() => {
    _ = send("editor", upload(["A~.", "~~.", "..B"], `{"flag":[1,1]}`))
    expect downloaded_rows() == `["A~.","~~.","..B"]`
    expect send("editor", arrivals())[1]
      == `{"type":"arrival","id":1,"version":1,"objective":"flag","at":[1,1],"favored":"even",`
        + `"lead":0,"a":{"ticks":14,"path":[[0,0],[1,1]]},"b":{"ticks":14,"path":[[2,2],[1,1]]}}`
  })
}

test "smoke replaces the tile that it's placed on" {
  with_server(() => {
    _ = send("editor", upload(["A=..B"], `{"flag":[2,0]}`))
    before = results_of(arrivals(), 1)[0]
    expect before.at("a").at("ticks").int() == 40 and before.at("b").at("ticks").int() == 20

    _ = send("editor", place([(1, 0, "~")]))
    expect send("editor", arrivals())[1]
      == `{"type":"arrival","id":1,"version":2,"objective":"flag","at":[2,0],"favored":"even",`
        + `"lead":0,"a":{"ticks":20,"path":[[0,0],[1,0],[2,0]]},`
        + `"b":{"ticks":20,"path":[[4,0],[3,0],[2,0]]}}`
    expect refusal_of(place([(0, 0, "~")])) == "bad_map: team a has no starting area"
  })
}
