// The lines that scenes send. They're written from README.md and not from protocol.stet's types, so
// that a renamed field fails a test. An argument that's none is left out of the request.
//
// Unless a scene says otherwise, the map is "m", a quick call's id is 0, and a background call's is
// 1.
import json
import ../grid { Cell }

// Each field's value is JSON text, so a scene can also use this for a request that's wrong.
pub fn request_line(id: Int, op: Str, fields: [(Text, Text?)] = []) -> Text {
  given = fields.filter_map(((name, value)) => ",{json.quote(name)}:{try value}")
  "\{\"id\":{id},\"op\":{json.quote(op)}{given.join("")}}"
}

fn on_map(id: Int, op: Str, map: Str, version: Int?, fields: [(Text, Text?)] = []) -> Text {
  target: List<(Text, Text?)> = [("map", json.quote(map)), ("version", number(version))]
  request_line(id, op, target + copy fields)
}

fn number(value: Int?) -> Text? { "{try value}" }

// Quick calls

// `objectives` is JSON text.
pub fn upload(
  rows: [Text],
  objectives: Text? = none,
  map: Str = "m",
  version: Int? = none,
  id: Int = 0,
) -> Text {
  on_map(id, "upload", map, version, [("rows", json.encode(copy rows)), ("objectives", objectives)])
}

// Each tile is an x, a y and a symbol.
pub fn place(tiles: [(Int, Int, Str)], map: Str = "m", version: Int? = none, id: Int = 0) -> Text {
  items = tiles.map(((x, y, symbol)) => "\{\"at\":[{x},{y}],\"tile\":{json.quote(symbol)}}")
  on_map(id, "place", map, version, [("tiles", "[{items.join(",")}]")])
}

pub fn visible(from: Cell, map: Str = "m", version: Int? = none, id: Int = 0) -> Text {
  on_map(id, "visible", map, version, [("from", "[{from.x},{from.y}]")])
}

pub fn download(map: Str = "m", version: Int? = none, id: Int = 0) -> Text {
  on_map(id, "download", map, version)
}

pub fn delete(map: Str = "m", version: Int? = none, id: Int = 0) -> Text {
  on_map(id, "delete", map, version)
}

pub fn list(id: Int = 0) -> Text { request_line(id, "list") }

pub fn cancel(call: Int, id: Int = 0) -> Text { request_line(id, "cancel", [("call", "{call}")]) }

// Background calls

pub fn arrivals(map: Str = "m", version: Int? = none, id: Int = 1) -> Text {
  on_map(id, "arrivals", map, version)
}

pub fn contacts(
  spacing: Int? = none,
  limit: Int? = none,
  version: Int? = none,
  id: Int = 1,
) -> Text {
  on_map(id, "contacts", "m", version, [("spacing", number(spacing)), ("limit", number(limit))])
}

pub fn sightlines(
  longer_than: Int,
  spacing: Int? = none,
  limit: Int? = none,
  version: Int? = none,
  id: Int = 1,
) -> Text {
  on_map(id, "sightlines", "m", version, [
    ("longer_than", number(longer_than)),
    ("spacing", number(spacing)),
    ("limit", number(limit)),
  ])
}

pub fn approaches(slack: Int? = none, version: Int? = none, id: Int = 1) -> Text {
  on_map(id, "approaches", "m", version, [("slack", number(slack))])
}
