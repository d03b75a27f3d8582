// How a scene talks to the server, and reads its answers. A scene runs the real main on a simulated
// network and clock, so a wait takes no time and a race can be repeated.
import json
import server/scenarios { write_bytes, write_bytes_until }
import ./requests { download, upload }

// Sending

// Sends lines on the named connection, which stays open, and returns the lines that arrive.
pub fn send_all(connection: Str, requests: [Text]) -> List<Text> {
  lines_of(write_bytes(connection, joined(requests), 1s).bytes().utf8_lossy())
}

pub fn send(connection: Str, request: Str) -> List<Text> { send_all(connection, [request]) }

pub fn receive(connection: Str) -> List<Text> { send_all(connection, []) }

// Sends requests, and reads no further than the first bytes of the answer.
pub fn send_and_stall(connection: Str, requests: [Text]) -> Text {
  write_bytes_until(connection, joined(requests), 0s, _ => true).bytes().utf8_lossy()
}

// Returns the whole of an answer that `send_and_stall` began to read.
pub fn resume(connection: Str, first_bytes: Str) -> List<Text> {
  lines_of(first_bytes + write_bytes(connection, "", 1s).bytes().utf8_lossy())
}

// Uploads a map whose arrivals are far more than a socket holds, so that a call stays open until
// its client reads them.
pub fn upload_long_map() {
  objectives = List.filled_by(64, x => "\"{x}\":[{x},2]").join(",")
  rows = ["AB{".".repeat(254)}", "{"#".repeat(255)}.", ".".repeat(256)]
  _ = send("editor", upload(rows, "\{{objectives}}"))
}

fn joined(requests: [Text]) -> Text { requests.map(request => "{request}\n").join("") }

fn lines_of(text: Str) -> List<Text> { text.lines().map(line => "{line}") }

// Reading answers. Those that send a request do so on the connection named "editor".

pub fn types_of(lines: [Text]) -> List<Text> {
  lines.map(line => json.parse(line).at("type").text())
}

// Returns the code and the message of the error that a request gets.
pub fn refusal_of(request: Str) -> Text {
  [reply] = send("editor", request) else panic("expected one reply")
  fields = json.parse(reply)
  "{fields.at("code").text()}: {fields.at("message").text()}"
}

pub fn downloaded_rows() -> Text { json.parse(send("editor", download())[0]).at("rows").json() }

// Returns a background call's results, which all have to be marked with this version.
pub fn results_of(request: Str, version: Int) -> List<json.Doc> {
  messages = send("editor", request).map(line => json.parse(line))
  expect messages.all(message => message.at("version").int() == version)
  expect messages[messages.size - 1].at("count").int() == messages.size - 2
  copy messages[1..messages.size - 1]
}

// Returns a background call's last message.
pub fn done_of(request: Str) -> Text { send("editor", request).last() else panic("no answer") }
