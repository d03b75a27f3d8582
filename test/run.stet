// Checks the built server for what a simulation can't show: real sockets, speed and memory.
// The program's path is in PROGRAM, and a free port is in PORT.
import exec
import json
import net
import settings
import tasks
import unix
import server/listener

const side = 256

fn main() {
  port = settings.port("PORT") else panic("PORT isn't set")
  with_server(port, [], () => {
    check_many_editors(port)
    socket = net.connect("127.0.0.1", port)
    var editor = listener.wrap_outgoing(socket.id(), 60s)
    check_longest_paths(edit editor)
    check_most_approaches(edit editor)
    check_most_sightlines(edit editor)
    check_most_smoke(edit editor)
    check_verdict_on_unlisted_contacts(edit editor)
    check_edit_during_a_long_call(edit editor, `{"id":1,"op":"approaches","map":"m"}`)
    check_edit_during_a_long_call(
      edit editor,
      `{"id":1,"op":"sightlines","map":"m","longer_than":9}`,
    )
    check_half_closed_client(port)
    check_blank_lines(edit editor, port)
    check_oversized_request(edit editor)
  })

  with_server(
    port,
    [exec.EnvVar { name: "STET_MEMORY", value: "16M" }],
    () => check_stopped_call(port),
  )

  // This server has room for only one connection at a time.
  with_server(port, [exec.EnvVar { name: "STET_MEMORY", value: "48M" }], () => {
    fill_with_maps(port)
    check_stopped_edit(port)
    check_stopped_connections(port)
  })
}

fn with_server<E>(port: net.Port, variables: List<exec.EnvVar>, check: fn() fails E) {
  program = Env.get("PROGRAM") else panic("PROGRAM isn't set")
  command = exec.any_program(program, ["--listen", "127.0.0.1:{port}"])
  start = exec.Start { output: :pipe, error: :inherit, settings: variables }
  :started(server) = exec.start(command, start) else panic("the server didn't start")
  if Exec.stream(server, :output)?.next() is none { panic("the server didn't start") }

  check()

  // On Windows, :term is a kill.
  stopped = exec.stop(server, :term, 10s)
  if stopped is not :exited(0) and Process.system() is not :windows {
    panic("the server didn't stop cleanly")
  }
}

fn check_many_editors(port: net.Port) {
  var editors = List<net.Conn>(), versions = Set<Int>()
  for _ in 0..50 { editors.push(net.connect("127.0.0.1", port)) }
  for i, editor in editors {
    editor.add(`{"id":1,"op":"upload","rows":["AB"],"map":` + "\"map {i}\"}\n")
  }

  for editor in editors {
    versions.add(json.parse(editor.next() else panic("no reply")).at("version").int())
  }

  if versions.size != editors.size { panic("two maps have the same version") }
}

fn receive(edit editor: listener.Connection, expected_type: Str) -> json.Doc {
  message = json.parse(editor.read_line(4 << 20))
  kind = message.at("type").text()
  if kind != expected_type { panic("expected {expected_type}, but got {kind}") }
  message
}

fn request(edit editor: listener.Connection, line: Str, expected_type: Str) -> json.Doc {
  editor.send("{line}\n")
  receive(edit editor, expected_type)
}

// Uploads a map of the largest size, with the most objectives.
fn upload(edit editor: listener.Connection, symbol_at: fn(Int, Int) -> u8) {
  rows = List.filled_by(side, y => List.filled_by(side, x => symbol_at(x, y)).utf8_lossy())
  objectives = Map.of_pairs(List.filled_by(64, x => ("{x}", (x, side - 2))))
  fields = "\"rows\":{json.encode(rows)},\"objectives\":{json.encode(objectives)}"
  _ = request(edit editor, `{"id":0,"op":"upload","map":"m",` + fields + "}", "stored")
}

// One corridor winds through all of the map.
fn check_longest_paths(edit editor: listener.Connection) {
  upload(edit editor, (x, y) => match (x, y % 4) {
    (0, _) if y == 0 => 'A'
    (1, _) if y == 0 => 'B'
    (_, 0 | 2) | (255, 1) | (0, 3) => '.'
    else => '#'
  })

  _ = request(edit editor, `{"id":1,"op":"arrivals","map":"m"}`, "started")
  for x in 0..64 {
    steps = 128 * 255 + 127 * 2 - x
    if receive(edit editor, "arrival").at("a").at("ticks").int() != 10 * steps {
      panic("wrong time")
    }
  }

  _ = receive(edit editor, "done")

  // Team B is always a step ahead, so it can watch every step of the way.
  _ = request(edit editor, `{"id":1,"op":"approaches","map":"m","slack":500}`, "started")
  _ = receive(edit editor, "spawn")
  for x in 0..64 {
    steps = 128 * 255 + 127 * 2 - x
    if receive(edit editor, "approach").at("a").at("exposed").int() != 10 * steps {
      panic("wrong exposure")
    }
  }

  _ = receive(edit editor, "done")
}

// Every cell sees every other, and half of them have cover on all sides. So a runner is safe on the
// floor until the other team can be beside it, and is exposed on each piece of cover.
fn check_most_approaches(edit editor: listener.Connection) {
  upload(edit editor, (x, y) => match (x, y) {
    (0, 254) => 'A'
    (255, 1) => 'B'
    else => ".="[(x + y) % 2]
  })

  _ = request(edit editor, `{"id":1,"op":"approaches","map":"m","slack":500}`, "started")
  _ = receive(edit editor, "spawn")
  for x in 0..64 {
    if receive(edit editor, "approach").at("a").at("exposed").int() != 30 * x.ceil_div(2) {
      panic("wrong exposure")
    }
  }

  _ = receive(edit editor, "done")
}

// The largest open room has two billion lines, and reaches the limit on results.
fn check_most_sightlines(edit editor: listener.Connection) {
  upload(edit editor, (x, y) => if y == 0 and x < 2 { "AB"[x] } else { '.' })
  _ = request(edit editor, `{"id":1,"op":"sightlines","map":"m","longer_than":0}`, "started")
  lengths = List.filled_by(2000, _ => receive(edit editor, "sightline").at("length").float())
  if lengths[0] != 360.62 or not lengths.reversed().is_sorted() { panic("wrong lengths") }
  if receive(edit editor, "done").at("has_more").json() != "true" { panic("no line is left") }
}

// The teams start along opposite edges, and all of the ground between them is smoke.
fn check_most_smoke(edit editor: listener.Connection) {
  upload(edit editor, (x, _) => if x == 0 { 'A' } else if x == side - 1 { 'B' } else { '~' })
  view = request(edit editor, `{"id":1,"op":"visible","map":"m","from":[9,9]}`, "view")
  if view.at("spans").json() != "[[8,9,9],[9,8,10],[10,9,9]]" { panic("wrong view") }

  _ = request(edit editor, `{"id":1,"op":"contacts","map":"m"}`, "started")
  for _ in 0..side {
    if receive(edit editor, "contact").at("tick").int() != 1270 { panic("wrong tick") }
  }

  _ = receive(edit editor, "done")

  // The only long lines are down the two starting areas.
  _ = request(edit editor, `{"id":1,"op":"sightlines","map":"m","longer_than":1}`, "started")
  for _ in 0..2 {
    if receive(edit editor, "sightline").at("length").float() != 255.0 { panic("wrong length") }
  }

  _ = receive(edit editor, "done")

  // Team B is exposed from the middle of the map on.
  _ = request(edit editor, `{"id":1,"op":"approaches","map":"m","slack":500}`, "started")
  _ = receive(edit editor, "spawn")
  for x in 0..64 {
    if receive(edit editor, "approach").at("lead").int() != 10 * (129 - x) { panic("wrong lead") }
  }

  _ = receive(edit editor, "done")
}

// Each of 51 columns of lanes is one place, with over a hundred contacts that b wins. One shorter
// contact at the top hides most of those from the list, but not from the verdict.
fn check_verdict_on_unlisted_contacts(edit editor: listener.Connection) {
  upload(edit editor, (x, y) => match (x, y) {
    (126, 0) => 'B'
    (127 | 128, 0) => '#'
    _ if x == side - 1 or y % 2 == 1 => '.'
    else => "A.=B#"[x % 5]
  })

  var message = request(edit editor, `{"id":1,"op":"contacts","map":"m","spacing":256}`, "started")
  while message.at("type").text() != "done" { message = json.parse(editor.read_line(4 << 20)) }
  if message.at("verdict").at("b").json() != `{"results":51,"outright":51,"lead":0}` {
    panic("wrong verdict: {message.at("verdict").json()}")
  }
}

// A picket fence splits each view into many beams, which makes for seconds of work.
fn check_edit_during_a_long_call(edit editor: listener.Connection, call: Str) {
  upload(edit editor, (x, y) => match (x, y) {
    (0, 0) => 'A'
    (255, 255) => 'B'
    (_, 128) if x % 2 == 1 => '#'
    else => '.'
  })

  _ = request(edit editor, call, "started")
  for _ in 0..5 {
    _ = request(edit editor, `{"id":2,"op":"visible","map":"m","from":[9,9]}`, "view")
  }

  place = `{"id":3,"op":"place","map":"m","tiles":[{"at":[5,6],"tile":"#"}]}`
  notice = request(edit editor, place, "outdated")
  if notice.at("changed").json() != `{"from":[5,6],"to":[5,6]}` { panic("wrong region") }
  _ = receive(edit editor, "stored")
}

fn check_half_closed_client(port: net.Port) {
  socket = net.connect("127.0.0.1", port)
  socket.add(`{"id":1,"op":"contacts","map":"m","limit":3}` + "\n")
  _ = Net.shutdown(socket)

  var editor = listener.wrap_outgoing(socket.id(), 60s)
  for kind in ["started", "contact", "contact", "contact", "done"] {
    _ = receive(edit editor, kind)
  }
}

fn check_blank_lines(edit editor: listener.Connection, port: net.Port) {
  _ = request(edit editor, `{"id":0,"op":"upload","map":"t","rows":["A...B"]}`, "stored")
  for ending in ["\n", "\r\n"] {
    socket = net.connect("127.0.0.1", port)
    socket.add([" \t", `{"id":1,"op":"contacts","map":"t"}`, ""].join(ending) + ending)
    _ = Net.shutdown(socket)

    var client = listener.wrap_outgoing(socket.id(), 60s)
    for kind in ["started", "contact", "done"] { _ = receive(edit client, kind) }
    check_closed(edit client)
  }
}

// Fails if the connection is reset.
fn check_closed(edit editor: listener.Connection) {
  _ = editor.read_some(1) catch :closed { return }
  panic("the server sent more")
}

fn check_oversized_request(edit editor: listener.Connection) {
  refusal = request(edit editor, "[".repeat((4 << 20) + 1), "error")
  if refusal.at("code").text() != "too_large" { panic("wrong error") }
}

// When the teams' cells alternate, the sightings at tick 0 need far more than the server's memory.
fn check_stopped_call(port: net.Port) {
  socket = net.connect("127.0.0.1", port)
  var editor = listener.wrap_outgoing(socket.id(), 60s)
  upload(edit editor, (x, y) => "AB"[(x + y) % 2])
  contacts = `{"id":1,"op":"contacts","map":"m"}`
  _ = request(edit editor, contacts, "started")
  error = receive(edit editor, "error")
  if (error.at("code").text(), error.at("id").int(), error.at("version").int())
      != ("stopped", 1, 1) {
    panic("wrong error")
  }

  // The connection carries on, and the id is free again.
  _ = request(edit editor, `{"id":0,"op":"upload","map":"m","rows":["AB"]}`, "stored")
  _ = request(edit editor, contacts, "started")
  for kind in ["contact", "done"] { _ = receive(edit editor, kind) }
}

const download_first = `{"id":2,"op":"download","map":"0"}`

fn open_rows() -> Text {
  json.encode(List.filled_by(side, y => (if y == 0 { "AB" } else { "" }).pad_end(side, '.')))
}

fn fill_with_maps(port: net.Port) {
  socket = net.connect("127.0.0.1", port)
  var editor = listener.wrap_outgoing(socket.id(), 60s)
  rows = open_rows()
  for name in 0..1024 {
    editor.send(`{"id":0,"op":"upload",` + "\"map\":\"{name}\",\"rows\":{rows}}\n")
    if editor.read_line(4 << 20).contains(`"code":"full"`) { return }
  }

  panic("the server's memory didn't fill")
}

fn largest_edit() -> Text {
  tiles = List.filled_by(side * side, i => {
    `{"at":` + "[{i % side},{i / side}],\"tile\":\"{Char("AB"[i % 2])}\"}"
  })

  `{"id":1,"op":"place","map":"0","tiles":[` + tiles.join(",") + "]}"
}

fn receive_goodbye(edit editor: listener.Connection, code: Str) {
  error = receive(edit editor, "error")
  if error.at("code").text() != code
      or error.at("message").text().is_empty()
      or error.root().get("id") is not none {
    panic("wrong error: {error.root().json()}")
  }
}

fn check_first_map_is_unchanged(port: net.Port) {
  socket = net.connect("127.0.0.1", port)
  var editor = listener.wrap_outgoing(socket.id(), 60s)
  if request(edit editor, download_first, "map").at("rows").json() != open_rows() {
    panic("the map has changed")
  }
}

// The editor connects again as soon as it has read the error, without closing its old socket.
fn check_stopped_edit(port: net.Port) {
  socket = net.connect("127.0.0.1", port)
  var editor = listener.wrap_outgoing(socket.id(), 60s)
  editor.send("{largest_edit()}\n")
  receive_goodbye(edit editor, "stopped")
  check_first_map_is_unchanged(port)
}

// Memory may run out as a line is read or parsed, and with more lines on the way. The client is far
// behind in its reading, but still gets its earlier answers whole, and then the error.
fn check_stopped_connections(port: net.Port) {
  long_list = `{"id":1,"op":"list","x":[` + "0,".repeat(500_000) + "0]}"
  longest_line = `{"id":1,"op":"list"}`.pad_end(4 << 20)
  for line in [largest_edit(), long_list, longest_line] {
    for (repeats, half_closes) in [(1, false), (1, true), (8, false), (8, true)] {
      socket = net.connect("127.0.0.1", port)
      socket.add("{download_first}\n".repeat(5) + "{line}\n".repeat(repeats))
      if half_closes { _ = Net.shutdown(socket) }
      _ = tasks.sleep(500ms)

      var editor = listener.wrap_outgoing(socket.id(), 60s)
      for _ in 0..5 { _ = receive(edit editor, "map") }
      receive_goodbye(edit editor, "stopped")
      check_closed(edit editor)
    }
  }

  check_first_map_is_unchanged(port)
}
