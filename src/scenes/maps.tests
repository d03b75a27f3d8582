// Storing maps, and editing them.
import tasks
import server/scenarios
import ../main { with_server }
import ./client { downloaded_rows, refusal_of, results_of, send, types_of }
import ./requests { arrivals, delete, download, list, place, upload }

with scenarios

test "a map can be uploaded, listed, downloaded and deleted" {
  with_server(() => {
    expect send("editor", upload(["A.#=", "^v<>", "...B"], `{"flag":[1,2]}`, map: "yard"))
      == [`{"type":"stored","id":0,"version":1,"changed":{"from":[0,0],"to":[3,2]}}`]
    expect send("other", list(id: 1)) == [`{"type":"maps","id":1,"names":["yard"]}`]
    expect send("other", download("yard", id: 2)) == [
      `{"type":"map","id":2,"version":1,"rows":["A.#=","^v<>","...B"],"objectives":{"flag":[1,2]}}`,
    ]

    expect send("other", delete("yard", id: 3)) == [`{"type":"deleted","id":3}`]
    expect refusal_of(download("yard", id: 4)) == "no_such_map: no map is named yard"

    // A version isn't used again.
    expect send("editor", upload(["AB"], map: "yard"))[0].contains(`"version":2`)
  })
}

test "a bad map is refused, with the reason" {
  with_server(() => {
    expect refusal_of(upload([])) == "bad_map: a map has 1 to 256 rows"
    expect refusal_of(upload(List<Text>.filled(257, "AB"))) == "bad_map: a map has 1 to 256 rows"
    expect refusal_of(upload([""])) == "bad_map: a map has 1 to 256 columns"
    expect refusal_of(upload([".".repeat(257)])) == "bad_map: a map has 1 to 256 columns"
    expect refusal_of(upload(["AB", "."])) == "bad_map: row 1 isn't as long as row 0"
    expect refusal_of(upload(["AB", ".é"])) == "bad_map: the symbol at [1,1] isn't a tile"
    expect refusal_of(upload(["A."])) == "bad_map: team b has no starting area"
    expect refusal_of(upload(["AB"], `{"flag":[2,0]}`)) == "bad_request: [2,0] is outside the map"
    objectives = List.filled_by(65, i => "\"{i}\":[0,0]").join(",")
    expect refusal_of(upload(["AB"], "\{{objectives}}"))
      == "bad_map: a map has at most 64 objectives"
  })
}

test "a name may have 128 bytes, however few characters that is" {
  with_server(() => {
    name = "é".repeat(64)
    expect types_of(send("editor", upload(["AB"], map: name))) == ["stored"]
    expect refusal_of(upload(["AB"], map: "{name}x")).starts_with("bad_request: ")
  })
}

test "the order of objectives isn't a change" {
  with_server(() => {
    _ = send("editor", upload(["A..B"], `{"flag":[1,0],"hill":[2,0]}`))
    expect send("editor", upload(["A..B"], `{"hill":[2,0],"flag":[1,0]}`))
      == [`{"type":"stored","id":0,"version":1}`]
    expect results_of(arrivals(), 1).map(result => result.at("objective").text())
      == ["flag", "hill"]
  })
}

test "moving a wall names the region that changed, and doing it again changes nothing" {
  with_server(() => {
    _ = send("editor", upload(["A#..", "...B"]))
    move_wall = place([(1, 0, "."), (2, 1, "#")])
    expect send("editor", move_wall)
      == [`{"type":"stored","id":0,"version":2,"changed":{"from":[1,0],"to":[2,1]}}`]
    expect send("editor", move_wall) == [`{"type":"stored","id":0,"version":2}`]
    expect downloaded_rows() == `["A...","..#B"]`
  })
}

test "if an edit names a cell twice, the later tile stays" {
  with_server(() => {
    _ = send("editor", upload(["A..B"]))
    request = place([(1, 0, "#"), (1, 0, "=")])
    expect send("editor", request)
      == [`{"type":"stored","id":0,"version":2,"changed":{"from":[1,0],"to":[1,0]}}`]
    expect downloaded_rows() == `["A=.B"]`
    expect send("editor", request) == [`{"type":"stored","id":0,"version":2}`]
  })
}

test "a refused edit places none of its tiles" {
  with_server(() => {
    _ = send("editor", upload(["A..B"]))
    wall = (1, 0, "#")
    expect refusal_of(place([wall, (0, 1, "#")])) == "bad_request: [0,1] is outside the map"
    expect refusal_of(place([wall, (0, 0, "#")])) == "bad_map: team a has no starting area"
    expect refusal_of(place([wall, (2, 0, "##")])).starts_with("bad_request: ")
    expect refusal_of(place([wall], version: 7)) == "stale_version: the map is now at version 1"
    expect downloaded_rows() == `["A..B"]`
  })
}

test "editors that place tiles at once don't undo each other's work" {
  with_server(() => {
    _ = send("editor", upload(["...AB"]))
    _ = simulate(only: [], () => tasks.map_index(3, x => send("editor-{x}", place([(x, 0, "=")]))))

    expect downloaded_rows() == `["===AB"]`
  })
}
