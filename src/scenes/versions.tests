// Requests that name a version, and editors that race for one.
import json
import tasks
import server/scenarios
import ../grid { Cell }
import ../main { with_server }
import ./client { downloaded_rows, refusal_of, send, send_all, types_of }
import ./requests {
  approaches, arrivals, contacts, delete, download, list, place, sightlines, upload, visible,
}

with scenarios

// Each kind of request that can name a version, with the type of the message that ends its answer.
fn requests_at(version: Int) -> List<(Text, Text)> {
  [
    (place([(1, 0, "#")], version: version), "stored"),
    (upload(["A=B"], version: version), "stored"),
    (visible(Cell(0, 0), version: version), "view"),
    (download(version: version), "map"),
    (delete(version: version), "deleted"),
    (arrivals(version: version), "done"),
    (contacts(version: version), "done"),
    (sightlines(longer_than: 1, version: version), "done"),
    (approaches(version: version), "done"),
  ]
}

test "a request that names a version is carried out only on that version" {
  kind = each(0..requests_at(2).size)
  with_server(() => {
    _ = send_all("editor", [upload(["AB"]), upload(["A.B"])])
    for version in [1, 3] {
      expect refusal_of(requests_at(version)[kind].0)
        == "stale_version: the map is now at version 2"
    }

    expect downloaded_rows() == `["A.B"]`
    (request, answer) = requests_at(2)[kind]
    expect types_of(send("editor", request)).last() == answer
  })
}

test "an upload that names a version doesn't overwrite a colleague's edit" {
  with_server(() => {
    _ = send("editor", upload(["A..B"]))
    _ = send("colleague", place([(1, 0, "#")]))
    for row in ["A.=B", "A#.B", "not a map"] {
      expect refusal_of(upload([row], version: 1)) == "stale_version: the map is now at version 2"
    }

    expect send("editor", download())
      == [`{"type":"map","id":0,"version":2,"rows":["A#.B"],"objectives":{}}`]
    expect send("editor", upload(["A#.B"], version: 2)) == [`{"type":"stored","id":0,"version":2}`]
    expect send("editor", upload(["A.=B"], version: 2))
      == [`{"type":"stored","id":0,"version":3,"changed":{"from":[1,0],"to":[2,0]}}`]
  })
}

test "an upload that names a version doesn't make a map, or bring back a deleted one" {
  with_server(() => {
    if each(false, true) { _ = send_all("editor", [upload(["AB"]), delete()]) }

    expect refusal_of(upload(["AB"], version: 1)) == "no_such_map: no map is named m"
    expect send("editor", list(id: 1)) == [`{"type":"maps","id":1,"names":[]}`]
  })
}

test "of the editors that upload over one version at once, only one is stored" {
  with_server(() => {
    _ = send("editor", upload(["AB"]))
    rows = ["A.B", "A#B", "A=B"]
    replies = simulate(only: [], () => {
      tasks.map_index(3, i => send("editor-{i}", upload([rows[i]], version: 1))[0])
    })

    expect replies.count(reply => reply.contains(`"code":"stale_version"`)) == 2
    winner = types_of(replies).find("stored") else panic("no upload was stored")
    expect downloaded_rows() == "[{json.quote(rows[winner])}]"
  })
}

test "editors that upload at once each get a different version" {
  with_server(() => {
    replies = simulate(only: [], () => {
      tasks.map_index(3, i => send("editor-{i}", upload(["A{".".repeat(i)}B"])))
    })

    expect replies.map(lines => json.parse(lines[0]).at("version").int()).sorted() == [1, 2, 3]
  })
}
