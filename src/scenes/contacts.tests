// Where the teams first see each other.
import server/scenarios
import ../main { with_server }
import ./client { results_of, send }
import ./requests { contacts, upload }

with scenarios

test "contacts are streamed with both players' paths" {
  with_server(() => {
    _ = send("editor", upload(["..=B", "A###"]))
    expect send("editor", contacts()) == [
      `{"type":"started","id":1,"version":1}`,
      `{"type":"contact","id":1,"version":1,"tick":10,"favored":"b",`
        + `"a":{"at":[0,0],"has_cover":false,"ticks":10,"path":[[0,1],[0,0]]},`
        + `"b":{"at":[3,0],"has_cover":true,"ticks":0,"path":[[3,0]]}}`,
      `{"type":"done","id":1,"version":1,"count":1,"has_more":false,"verdict":{"favored":"b",`
        + `"a":{"results":0,"outright":0,"lead":0},"b":{"results":1,"outright":1,"lead":0}}}`,
    ]
  })
}

test "teams in smoke meet at arm's length, with no cover" {
  with_server(() => {
    _ = send("editor", upload(["A~~~~B"]))
    expect results_of(contacts(), 1).map(result => result.root().json()) == [
      `{"type":"contact","id":1,"version":1,"tick":20,"favored":"even","lead":0,`
        + `"a":{"at":[2,0],"has_cover":false,"ticks":20,"path":[[0,0],[1,0],[2,0]]},`
        + `"b":{"at":[3,0],"has_cover":false,"ticks":20,"path":[[5,0],[4,0],[3,0]]}}`,
    ]
  })
}

test "an answer that its limit cuts short says so, and has no verdict" {
  with_server(() => {
    _ = send("editor", upload(["A=.B", "####", "A.=B"]))
    expect send("editor", contacts(limit: 1))[2..]
      == [`{"type":"done","id":1,"version":1,"count":1,"has_more":true}`]
  })
}
