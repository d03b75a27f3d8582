// What ends a background call early, and what doesn't.
import json
import tasks
import server/scenarios { close, wait }
import ../main { with_server }
import ./client { resume, send, send_all, send_and_stall, types_of, upload_long_map }
import ./requests { approaches, arrivals, cancel, delete, place, upload }

with scenarios

// Walls off the long map's only way to its objectives.
fn block_the_way() -> Text { place([(255, 1, "#")]) }

test "an open call's id can't be used, and a connection has at most 8 open calls" {
  with_server(() => {
    upload_long_map()
    requests = [1, 1, 2, 3, 4, 5, 6, 7, 8, 9].map(id => arrivals(id: id))
    lines = send_all("editor", requests)
    expect lines.filter(line => line.contains(`"error"`)) == [
      `{"type":"error","code":"id_in_use","message":"call 1 is still open"}`,
      `{"type":"error","id":9,"code":"too_many_calls",`
        + `"message":"a connection has at most 8 open calls"}`,
    ]
    expect types_of(lines).count(kind => kind == "done") == 8
  })
}

test "another editor's change ends an open call, and names the region" {
  with_server(() => {
    (change, notice) = each(
      (block_the_way(), `"new_version":2,"changed":{"from":[255,1],"to":[255,1]}}`),
      (upload(["BA"]), `"new_version":2,"changed":{"from":[0,0],"to":[255,2]}}`),
      (delete(), `"changed":{"from":[0,0],"to":[255,2]}}`),
    )
    upload_long_map()
    first_bytes = send_and_stall("slow", [arrivals()])
    _ = send("editor", change)

    lines = resume("slow", first_bytes)
    expect lines.last() == `{"type":"outdated","id":1,"version":1,` + notice
    expect lines[1..lines.size - 1].all(
      line => line.starts_with(`{"type":"arrival","id":1,"version":1,`)
    )
  })
}

test "a change sends one notice to each of several clients' calls" {
  with_server(() => {
    (change, notice) = each(
      (block_the_way(), `"new_version":2,"changed":{"from":[255,1],"to":[255,1]}}`),
      (delete(), `"changed":{"from":[0,0],"to":[255,2]}}`),
    )
    upload_long_map()
    requests = [1, 2, 3].map(id => arrivals(id: id))
    first_bytes = List.filled_by(2, i => send_and_stall("slow-{i}", requests))
    _ = simulate(only: [], () => tasks.map_index(2, i => send("editor-{i}", change)))

    for i, bytes in first_bytes {
      lines = resume("slow-{i}", bytes)
      for id in 1..=3 {
        answer = lines.filter(line => line.contains("\"id\":{id},"))
        expect answer.last() == `{"type":"outdated",` + "\"id\":{id},\"version\":1,{notice}"
        expect answer.count(line => line.contains("outdated")) == 1
      }
    }
  })
}

test "placing or removing smoke is a change, and ends an open call" {
  with_server(() => {
    upload_long_map()
    changed = `"changed":{"from":[3,0],"to":[3,0]}}`
    for (tile, version) in [("~", 2), (".", 3)] {
      first_bytes = send_and_stall("slow", [arrivals()])
      wait(100ms)  // The call has to be open before the edit arrives.
      stored = `{"type":"stored","id":0,"version":` + "{version}"
      expect send("editor", place([(3, 0, tile)])) == ["{stored},{changed}"]
      expect send("editor", place([(3, 0, tile)])) == ["{stored}}"]
      expect resume("slow", first_bytes).last()
        == `{"type":"outdated","id":1,"version":`
          + "{version - 1},\"new_version\":{version},{changed}"
    }
  })
}

test "a call outlasts edits that are refused, change nothing or are to another map" {
  with_server(() => {
    upload_long_map()
    first_bytes = send_and_stall("slow", [arrivals()])
    upload_long_map()
    _ = send("editor", place([(0, 0, "#")]))
    _ = send("editor", place([(0, 1, "#")]))
    _ = send("editor", upload(["AB"], version: 2))
    _ = send("editor", upload(["AB"], map: "other"))
    expect types_of(resume("slow", first_bytes)).last() == "done"
  })
}

test "a client can cancel its own call, and nobody else's" {
  with_server(() => {
    upload_long_map()
    first_bytes = send_and_stall("slow", [arrivals()])
    expect send_all("editor", [arrivals(), cancel(call: 1, id: 2)]).last_items(2) == [
      `{"type":"canceled","id":1,"version":1}`,
      `{"type":"cancel_result","id":2,"was_open":true}`,
    ]
    expect send("editor", cancel(call: 1, id: 2))
      == [`{"type":"cancel_result","id":2,"was_open":false}`]
    expect types_of(resume("slow", first_bytes)).last() == "done"
  })
}

test "a call for approaches ends once, if a wall is placed or it's canceled" {
  with_server(() => {
    ending = each("outdated", "canceled")
    upload_long_map()
    var first_bytes = send_and_stall("slow", [approaches()])
    wait(100ms)  // The call sends its spawn, and stalls partway through its approaches.
    if ending == "canceled" {
      first_bytes += send_and_stall("slow", [cancel(call: 1)])
    } else {
      _ = send("editor", block_the_way())
    }

    kinds = types_of(resume("slow", first_bytes).filter(line => line.contains(`"id":1,`)))
    expect kinds.filter(kind => kind != "approach") == ["started", "spawn", ending]
    expect kinds.last() == ending
  })
}

test "a new connection gets nothing from the calls of one that closed" {
  with_server(() => {
    upload_long_map()
    _ = send_and_stall("slow", [arrivals()])
    close("slow")
    expect types_of(send("slow", block_the_way())) == ["stored"]
  })
}

// Each editor adds low cover, so an arrival's time shows which version it was worked out from.
test "answers aren't mixed when editors change a map and use an id again, all at once" {
  with_server(() => {
    _ = send("editor", upload(["A...B"], `{"flag":[4,0],"hill":[4,0]}`))
    answers = simulate(only: [], () => tasks.map_index(3, i => {
      add_cover = place([(i + 1, 0, "=")])
      first_bytes = send_and_stall("editor-{i}", [arrivals()])
      resume("editor-{i}", first_bytes + send_and_stall("editor-{i}", [add_cover, arrivals()]))
    }))

    for lines in answers {
      expect types_of(lines).count(kind => kind == "started") == 2
      var open_version: Int? = none
      for line in lines {
        message = json.parse(line)
        (kind, version) = (message.at("type").text(), message.at("version").int())
        expect open_version == if kind == "started" or kind == "stored" { none } else { version }
        if kind == "arrival" {
          expect message.at("a").at("ticks").int() == 20 + 20 * version
        }

        open_version = if kind == "started" or kind == "arrival" { version } else { none }
      }

      expect open_version is none
    }
  })
}
