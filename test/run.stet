// Checks the built server for what a simulation can't show: real sockets, speed and memory.
// The program's path is in PROGRAM, and a free port is in PORT.
//
// Each check makes its own connections, and uploads the maps that it uses unless its server comes
// full of them. So the checks on one server can run in any order.
import exec
import json
import net
import settings
import tasks
import unix
import server/listener

const side = 256

fn main() {
  port = settings.port("PORT") else panic("PORT isn't set")
  with_server(port, [], () => {
    check_many_editors(port)
    check_longest_paths(port)
    check_most_approaches(port)
    check_most_sightlines(port)
    check_most_smoke(port)
    check_verdict_on_unlisted_contacts(port)
    check_edit_during_a_long_call(port, `{"id":1,"op":"approaches","map":"m"}`)
    check_edit_during_a_long_call(port, `{"id":1,"op":"sightlines","map":"m","longer_than":9}`)
    check_half_closed_client(port)
    check_blank_lines(port)
    check_unfinished_line(port)
    check_oversized_request(port)
  })

  with_server(port, memory_limit("16M"), () => check_stopped_call(port))

  with_full_server(port, () => {
    check_stopped_edit(port)
    check_stopped_connections(port)
  })
}

// Servers

fn memory_limit(size: Setting) -> List<exec.EnvVar> {
  [exec.EnvVar { name: "STET_MEMORY", value: size }]
}

fn with_server<E>(port: net.Port, variables: List<exec.EnvVar>, check: fn() fails E) {
  program = Env.get("PROGRAM") else panic("PROGRAM isn't set")
  command = exec.any_program(program, ["--listen", "127.0.0.1:{port}"])
  start = exec.Start { output: :pipe, error: :inherit, settings: variables }
  :started(server) = exec.start(command, start) else panic("the server didn't start")
  if Exec.stream(server, :output)?.next() is none { panic("the server didn't start") }

  check()

  // On Windows, :term is a kill.
  stopped = exec.stop(server, :term, 10s)
  if stopped is not :exited(0) and Process.system() is not :windows {
    panic("the server didn't stop cleanly")
  }
}

// This server's memory is full of maps of `open_rows`, named from "0" up. It has room for only one
// connection at a time.
fn with_full_server<E>(port: net.Port, check: fn() fails E) {
  with_server(port, memory_limit("48M"), () => {
    fill_with_maps(port)
    check()
  })
}

fn open_rows() -> Text {
  json.encode(List.filled_by(side, y => (if y == 0 { "AB" } else { "" }).pad_end(side, '.')))
}

fn fill_with_maps(port: net.Port) {
  var editor = connect(port)
  rows = open_rows()
  for name in 0..1024 {
    editor.send(`{"id":0,"op":"upload",` + "\"map\":\"{name}\",\"rows\":{rows}}\n")
    if editor.next_message().at("code").as_text() == "full" { return }
  }

  panic("the server's memory didn't fill")
}

// Editors

// `lines` only borrows the socket, which is closed when the editor is dropped.
type Editor { socket: net.Conn, lines: listener.Connection }

fn connect(port: net.Port) -> Editor {
  socket = net.connect("127.0.0.1", port)
  lines = listener.wrap_outgoing(socket.id(), 60s)
  Editor { socket, lines }
}

fn Editor.send(edit self, text: Str) {
  @lines.send(text)
  @lines.flush()
}

fn Editor.close_sending_side(self) { _ = Net.shutdown(@socket) }

fn Editor.next_message(edit self) -> json.Doc { json.parse(@lines.read_line(4 << 20)) }

fn Editor.receive(edit self, expected_type: Str) -> json.Doc {
  message = @next_message()
  kind = message.at("type").text()
  if kind != expected_type { panic("expected {expected_type}, but got {kind}") }
  message
}

fn Editor.request(edit self, line: Str, expected_type: Str) -> json.Doc {
  @send("{line}\n")
  @receive(expected_type)
}

// Uploads a map of the largest size as "m". It has the most objectives, which are the first 64
// cells of the last row but one.
fn Editor.upload(edit self, symbol_at: fn(Int, Int) -> u8) {
  rows = List.filled_by(side, y => List.filled_by(side, x => symbol_at(x, y)).utf8_lossy())
  objectives = Map.of_pairs(List.filled_by(64, x => ("{x}", (x, side - 2))))
  fields = "\"rows\":{json.encode(rows)},\"objectives\":{json.encode(objectives)}"
  _ = @request(`{"id":0,"op":"upload","map":"m",` + fields + "}", "stored")
}

fn Editor.receive_goodbye(edit self, code: Str) {
  error = @receive("error")
  if error.at("code").text() != code
      or error.at("message").text().is_empty()
      or error.root().get("id") is not none {
    panic("wrong error: {error.root().json()}")
  }
}

// Fails if the connection is reset.
fn Editor.check_closed(edit self) {
  _ = @lines.read_some(1) catch :closed { return }
  panic("the server sent more")
}

// Hangs up, and checks that nothing follows the answers that were read.
fn Editor.finish(edit self) {
  @close_sending_side()
  @check_closed()
}

// The largest sizes

fn check_many_editors(port: net.Port) {
  var editors = List<Editor>(), versions = Set<Int>()
  for _ in 0..50 { editors.push(connect(port)) }
  for i, edit editor in editors {
    editor.send(`{"id":1,"op":"upload","rows":["AB"],"map":` + "\"map {i}\"}\n")
  }

  for edit editor in editors { versions.add(editor.receive("stored").at("version").int()) }
  if versions.size != editors.size { panic("two maps have the same version") }
}

// Team A's time along the corridor below, to the objective in column `x`. It runs the length of
// each even row, with two steps down to the next. The last row goes west, so the objective is `x`
// steps short of the end.
fn corridor_ticks(x: Int) -> Int {
  row_count = side / 2
  steps = row_count * (side - 1) + (row_count - 1) * 2 - x
  10 * steps
}

// One corridor winds through all of the map.
fn check_longest_paths(port: net.Port) {
  var editor = connect(port)
  editor.upload((x, y) => match (x, y % 4) {
    (0, _) if y == 0 => 'A'
    (1, _) if y == 0 => 'B'
    (_, 0 | 2) | (255, 1) | (0, 3) => '.'
    else => '#'
  })

  _ = editor.request(`{"id":1,"op":"arrivals","map":"m"}`, "started")
  for x in 0..64 {
    if editor.receive("arrival").at("a").at("ticks").int() != corridor_ticks(x) {
      panic("wrong time")
    }
  }

  _ = editor.receive("done")

  // Team B is always a step ahead, so it can watch every step of the way.
  _ = editor.request(`{"id":1,"op":"approaches","map":"m","slack":500}`, "started")
  _ = editor.receive("spawn")
  for x in 0..64 {
    if editor.receive("approach").at("a").at("exposed").int() != corridor_ticks(x) {
      panic("wrong exposure")
    }
  }

  _ = editor.receive("done")
  editor.finish()
}

// Every cell sees every other, and half of them have cover on all sides. So a runner is safe on the
// floor until the other team can be beside it, and is exposed on each piece of cover.
fn check_most_approaches(port: net.Port) {
  var editor = connect(port)
  editor.upload((x, y) => match (x, y) {
    (0, 254) => 'A'
    (255, 1) => 'B'
    else => ".="[(x + y) % 2]
  })

  _ = editor.request(`{"id":1,"op":"approaches","map":"m","slack":500}`, "started")
  _ = editor.receive("spawn")
  for x in 0..64 {
    if editor.receive("approach").at("a").at("exposed").int() != 30 * x.ceil_div(2) {
      panic("wrong exposure")
    }
  }

  _ = editor.receive("done")
  editor.finish()
}

// The largest open room has two billion lines, and reaches the limit on results.
fn check_most_sightlines(port: net.Port) {
  var editor = connect(port)
  editor.upload((x, y) => if y == 0 and x < 2 { "AB"[x] } else { '.' })
  _ = editor.request(`{"id":1,"op":"sightlines","map":"m","longer_than":0}`, "started")
  lengths = List.filled_by(2000, _ => editor.receive("sightline").at("length").float())
  if lengths[0] != 360.62 or not lengths.reversed().is_sorted() { panic("wrong lengths") }
  if editor.receive("done").at("has_more").json() != "true" { panic("no line is left") }
  editor.finish()
}

// The teams start along opposite edges, and all of the ground between them is smoke.
fn check_most_smoke(port: net.Port) {
  var editor = connect(port)
  editor.upload((x, _) => if x == 0 { 'A' } else if x == side - 1 { 'B' } else { '~' })
  view = editor.request(`{"id":1,"op":"visible","map":"m","from":[9,9]}`, "view")
  if view.at("spans").json() != "[[8,9,9],[9,8,10],[10,9,9]]" { panic("wrong view") }

  _ = editor.request(`{"id":1,"op":"contacts","map":"m"}`, "started")
  for _ in 0..side {
    if editor.receive("contact").at("tick").int() != 1270 { panic("wrong tick") }
  }

  _ = editor.receive("done")

  // The only long lines are down the two starting areas.
  _ = editor.request(`{"id":1,"op":"sightlines","map":"m","longer_than":1}`, "started")
  for _ in 0..2 {
    if editor.receive("sightline").at("length").float() != 255.0 { panic("wrong length") }
  }

  _ = editor.receive("done")

  // Team B is exposed from the middle of the map on.
  _ = editor.request(`{"id":1,"op":"approaches","map":"m","slack":500}`, "started")
  _ = editor.receive("spawn")
  for x in 0..64 {
    if editor.receive("approach").at("lead").int() != 10 * (129 - x) { panic("wrong lead") }
  }

  _ = editor.receive("done")
  editor.finish()
}

// Each of 51 columns of lanes is one place, with over a hundred contacts that b wins. One shorter
// contact at the top hides most of those from the list, but not from the verdict.
fn check_verdict_on_unlisted_contacts(port: net.Port) {
  var editor = connect(port)
  editor.upload((x, y) => match (x, y) {
    (126, 0) => 'B'
    (127 | 128, 0) => '#'
    _ if x == side - 1 or y % 2 == 1 => '.'
    else => "A.=B#"[x % 5]
  })

  var message = editor.request(`{"id":1,"op":"contacts","map":"m","spacing":256}`, "started")
  while message.at("type").text() != "done" { message = editor.next_message() }
  if message.at("verdict").at("b").json() != `{"results":51,"outright":51,"lead":0}` {
    panic("wrong verdict: {message.at("verdict").json()}")
  }

  editor.finish()
}

// A picket fence splits each view into many beams, which makes for seconds of work.
fn picket_fence(x: Int, y: Int) -> u8 {
  match (x, y) {
    (0, 0) => 'A'
    (255, 255) => 'B'
    (_, 128) if x % 2 == 1 => '#'
    else => '.'
  }
}

fn check_edit_during_a_long_call(port: net.Port, call: Str) {
  var editor = connect(port)
  editor.upload(picket_fence)
  _ = editor.request(call, "started")
  for _ in 0..5 {
    _ = editor.request(`{"id":2,"op":"visible","map":"m","from":[9,9]}`, "view")
  }

  place = `{"id":3,"op":"place","map":"m","tiles":[{"at":[5,6],"tile":"#"}]}`
  notice = editor.request(place, "outdated")
  if notice.at("changed").json() != `{"from":[5,6],"to":[5,6]}` { panic("wrong region") }
  _ = editor.receive("stored")
  editor.finish()
}

// Closing a connection

// The call is a long one, so that it's still running when the server sees the close.
fn check_half_closed_client(port: net.Port) {
  var editor = connect(port)
  editor.upload(picket_fence)
  editor.send(`{"id":1,"op":"contacts","map":"m","limit":3}` + "\n")
  editor.close_sending_side()
  for kind in ["started", "contact", "contact", "contact", "done"] { _ = editor.receive(kind) }
}

fn check_blank_lines(port: net.Port) {
  for ending in ["\n", "\r\n"] {
    var editor = connect(port)
    _ = editor.request(`{"id":0,"op":"upload","map":"m","rows":["A...B"]}`, "stored")
    editor.send([" \t", `{"id":1,"op":"contacts","map":"m"}`, ""].join(ending) + ending)
    editor.close_sending_side()
    for kind in ["started", "contact", "done"] { _ = editor.receive(kind) }
    editor.check_closed()
  }
}

// A last line with no newline is ignored.
fn check_unfinished_line(port: net.Port) {
  var editor = connect(port)
  _ = editor.request(`{"id":0,"op":"upload","map":"m","rows":["AB"]}`, "stored")
  editor.send(`{"id":1,"op":"list"}` + "\n" + `{"id":2,"op":"delete","map":"m"}`)
  editor.close_sending_side()
  _ = editor.receive("maps")
  editor.check_closed()

  var colleague = connect(port)
  _ = colleague.request(`{"id":3,"op":"download","map":"m"}`, "map")
}

fn check_oversized_request(port: net.Port) {
  var editor = connect(port)
  refusal = editor.request("[".repeat((4 << 20) + 1), "error")
  if refusal.at("code").text() != "too_large" { panic("wrong error") }
}

// Running out of memory

// When the teams' cells alternate, the sightings at tick 0 need far more than the server's memory.
// This check has a server to itself, so its map is version 1.
fn check_stopped_call(port: net.Port) {
  var editor = connect(port)
  editor.upload((x, y) => "AB"[(x + y) % 2])
  contacts = `{"id":1,"op":"contacts","map":"m"}`
  _ = editor.request(contacts, "started")
  error = editor.receive("error")
  if (error.at("code").text(), error.at("id").int(), error.at("version").int())
      != ("stopped", 1, 1) {
    panic("wrong error")
  }

  // The connection carries on, and the id is free again.
  _ = editor.request(`{"id":0,"op":"upload","map":"m","rows":["AB"]}`, "stored")
  _ = editor.request(contacts, "started")
  for kind in ["contact", "done"] { _ = editor.receive(kind) }
}

const download_first = `{"id":2,"op":"download","map":"0"}`

fn largest_edit() -> Text {
  tiles = List.filled_by(side * side, i => {
    `{"at":` + "[{i % side},{i / side}],\"tile\":\"{Char("AB"[i % 2])}\"}"
  })

  `{"id":1,"op":"place","map":"0","tiles":[` + tiles.join(",") + "]}"
}

fn check_first_map_is_unchanged(port: net.Port) {
  var editor = connect(port)
  if editor.request(download_first, "map").at("rows").json() != open_rows() {
    panic("the map has changed")
  }
}

// The editor connects again as soon as it has read the error, without closing its old socket.
fn check_stopped_edit(port: net.Port) {
  var editor = connect(port)
  editor.send("{largest_edit()}\n")
  editor.receive_goodbye("stopped")
  check_first_map_is_unchanged(port)
}

// Memory may run out as a line is read or parsed, and with more lines on the way. The client is far
// behind in its reading, but still gets its earlier answers whole, and then the error.
fn check_stopped_connections(port: net.Port) {
  long_list = `{"id":1,"op":"list","x":[` + "0,".repeat(500_000) + "0]}"
  longest_line = `{"id":1,"op":"list"}`.pad_end(4 << 20)
  for line in [largest_edit(), long_list, longest_line] {
    for (repeats, half_closes) in [(1, false), (1, true), (8, false), (8, true)] {
      var editor = connect(port)
      editor.send("{download_first}\n".repeat(5) + "{line}\n".repeat(repeats))
      if half_closes { editor.close_sending_side() }
      _ = tasks.sleep(500ms)

      for _ in 0..5 { _ = editor.receive("map") }
      editor.receive_goodbye("stopped")
      editor.check_closed()
    }
  }

  check_first_map_is_unchanged(port)
}
