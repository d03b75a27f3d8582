// How each line that a client sends is read.
import json
import server/scenarios { close, write_bytes }
import ../grid { Cell }
import ../main { with_server }
import ./client { downloaded_rows, refusal_of, send, send_all, types_of, upload_long_map }
import ./requests {
  approaches, arrivals, cancel, contacts, delete, download, list, place, request_line, sightlines,
  upload, visible,
}

with scenarios

// Requests

test "a request's fields may come in any order" {
  with_server(() => {
    _ = send("editor", upload(["A.B"]))
    request = `{"version":1,"tiles":[{"tile":"=","at":[1,0]}],"map":"m","op":"place","id":5}`
    expect send("editor", request)
      == [`{"type":"stored","id":5,"version":2,"changed":{"from":[1,0],"to":[1,0]}}`]
  })
}

test "a bad request is refused under its id, and the connection carries on" {
  with_server(() => {
    for request in [
      `{"id":1,"op":"dance"}`,
      `{"id":1,"op":"upload","rows":["AB"]}`,
      `{"id":1,"op":"upload","map":"","rows":["AB"]}`,
      `{"id":1,"op":"upload","map":"m","rows":["AB"],"objective":{}}`,
      `{"id":1,"op":"upload","map":"m","rows":["AB"],"objectives":{"flag":[-1,0]}}`,
    ] {
      [reply] = send("editor", request) else panic("expected one reply")
      expect reply.starts_with(`{"type":"error","id":1,"code":"bad_request",`)
    }
  })
}

test "a bad map name is reported before a bad field that follows it" {
  with_server(() => {
    expect refusal_of(`{"id":1,"op":"visible","map":"","from":2}`)
      == `bad_request: "map": must have 1 to 128 bytes`
  })
}

test "a request with two ids is refused under the last, and the connection carries on" {
  with_server(() => {
    replies = send_all("editor", [`{"id":1,"id":2,"op":"list"}`, list(id: 3)])
    expect replies[0].starts_with(`{"type":"error","id":2,"code":"bad_request",`)
    expect replies[1..] == [`{"type":"maps","id":3,"names":[]}`]
  })
}

test "two objectives with one name are refused, and the editor's open call carries on" {
  with_server(() => {
    upload_long_map()
    lines = send_all("editor", [arrivals(), upload(["A.B"], `{"ammo":[0,0],"ammo":[2,0]}`)])
    [error] = lines.filter(line => line.contains(`"error"`)) else panic("expected one error")
    expect error.starts_with(`{"type":"error","id":0,"code":"bad_request",`)
    expect types_of(lines).last() == "done"
  })
}

// Names and values that JSON's grammar allows, though some of its readers refuse them.
const odd_names: List<Text> = ["op", "map", "objectives", "", `\u006fp`, `\u0000`, `\ud800`]

type OddValue = text(u8) | huge_number | deep_list | null | object(List<(u8, OddValue)>)

fn odd_members(members: [(u8, OddValue)]) -> List<Text> {
  members.map(((name, value)) => "{odd_text(name)}:{value.json()}")
}

fn odd_text(choice: u8) -> Text { "\"{odd_names[choice % odd_names.size]}\"" }

fn OddValue.json(self) -> Text {
  match self {
    :text(choice) => odd_text(choice)
    :huge_number => "1e999"
    :deep_list => "[".repeat(200) + "]".repeat(200)
    :null => "null"
    :object(members) => "\{{odd_members(members).join(",")}}"
  }
}

test "any JSON object with an id is answered under it, and the connection carries on" (
  before: List<(u8, OddValue)>,
  id: Int,
  after: List<(u8, OddValue)>,
) {
  members = odd_members(before) + ["\"id\":{id}"] + odd_members(after)
  with_server(() => {
    replies = send_all("editor", ["\{{members.join(",")}}", list()])
    expect replies[0].starts_with(`{"type":"error",` + "\"id\":{id},\"code\":\"bad_request\",")
    expect replies[1..] == [`{"type":"maps","id":0,"names":[]}`]
  })
}

test "a line with no id closes the connection" {
  with_server(() => {
    line = each("hello", `{"op":"list"}`, `{"id":"one"}`)
    reply = write_bytes("editor", "{line}\n{upload(["AB"])}\n", 1s)
    expect reply.bytes().starts_with(`{"type":"error","code":"bad_request",`)
    expect reply.bytes().lines().size == 1
    expect reply.is_closed()
  })
}

// Blank lines

test "the edit after a blank line is made, and the call before one gets its results" {
  with_server(() => {
    _ = send("editor", upload(["A...B"]))
    expect types_of(send_all("editor", ["", place([(2, 0, "=")]), contacts(), ""]))
      == ["stored", "started", "contact", "done"]
    expect downloaded_rows() == `["A.=.B"]`
  })
}

table Blank       | symbol: Str {
  space           | " "
  tab             | "\t"
  carriage_return | "\r"
}

// No edit is to the map that the calls are on, since their answers would then depend on timing.
fn assorted_request(id: Int, choice: u8) -> Text {
  choices = [
    arrivals(id: id),
    contacts(id: id),
    approaches(id: id),
    sightlines(longer_than: 1, id: id),
    upload(["A=B"], map: "n", id: id),
    place([(1, 0, "#")], map: "n", id: id),
    visible(Cell(0, 0), map: "n", id: id),
    download("n", id: id),
    delete("n", id: id),
    cancel(call: 99, id: id),
    list(id: id),
    request_line(id, "dance"),
  ]
  choices[choice % choices.size]
}

// Returns a new server's answers to these lines, by id.
fn answers_to(lines: [Text]) -> List<Text> {
  var answers = List<Text>()
  with_server(() => {
    for name in ["m", "n"] {
      _ = send("other", upload(["A..B"], `{"flag":[1,0]}`, map: name))
    }

    answers = send_all("editor", lines)
    expect types_of(send("editor", list(id: 99))) == ["maps"]
  })

  answers.sorted_by(line => json.parse(line).at("id").int() catch _ { panic("no id: {line}") })
}

test "blank lines between requests never change their answers" (
  choices: [u8; 8],
  blanks: List<(u8, List<Blank>)>,
) {
  requests = List.filled_by(8, id => assorted_request(id, choices[id]))
  var padded = copy requests
  for (at, line) in blanks {
    padded.insert(at % (padded.size + 1), line.map(blank => blank.symbol).join(""))
  }

  expect answers_to(padded) == answers_to(requests)
}

test "a line with any other byte among its blanks closes the connection" {
  with_server(() => {
    for byte in 0..256 {
      if " \t\r\n".bytes.has(u8(byte)) { continue }
      reply = write_bytes("editor", [' ', u8(byte), '\t', '\n'], 1s)
      expect reply.bytes().starts_with(`{"type":"error","code":"bad_request",`)
        and reply.is_closed()
      close("editor")
    }
  })
}
