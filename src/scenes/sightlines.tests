// Sightlines that are too long.
import server/scenarios
import ../grid { Team }
import ../main { with_server }
import ./client { results_of, send }
import ./requests { arrivals, place, sightlines, upload }

with scenarios

test "sightlines are streamed from the longest down" {
  with_server(() => {
    _ = send("editor", upload(["A...#", "#####", "B....", "....."]))
    expect send("editor", sightlines(longer_than: 2, limit: 2)) == [
      `{"type":"started","id":1,"version":1}`,
      `{"type":"sightline","id":1,"version":1,"from":[0,2],"to":[4,3],"length":4.12}`,
      `{"type":"sightline","id":1,"version":1,"from":[0,0],"to":[3,0],"length":3}`,
      `{"type":"done","id":1,"version":1,"count":2,"has_more":false}`,
    ]
  })
}

test "a limit cuts sightlines short too" {
  with_server(() => {
    _ = send("editor", upload(["A..#", "####", "B..."]))
    expect send("editor", sightlines(longer_than: 1, limit: 1))[1..] == [
      `{"type":"sightline","id":1,"version":1,"from":[0,2],"to":[3,2],"length":3}`,
      `{"type":"done","id":1,"version":1,"count":1,"has_more":true}`,
    ]
  })
}

test "a lane between two longer ones counts as more" {
  with_server(() => {
    _ = send("editor", upload(["A###B"] + List<Text>.filled(4, ".###.") + ["....."]))
    request = sightlines(longer_than: 3, spacing: 0, limit: 2)
    expect send("editor", request)[1..] == [
      `{"type":"sightline","id":1,"version":1,"from":[0,0],"to":[0,5],"length":5}`,
      `{"type":"sightline","id":1,"version":1,"from":[4,0],"to":[4,5],"length":5}`,
      `{"type":"done","id":1,"version":1,"count":2,"has_more":true}`,
    ]
  })
}

fn first_arrival_ticks(version: Int) -> List<Int> {
  results = results_of(arrivals(), version)
  Team.all.map(team => results[0].at(team.name).at("ticks").int())
}

test "smoke breaks a long lane, and leaves its times as they were" {
  with_server(() => {
    _ = send("editor", upload(["A.....B"], `{"flag":[5,0]}`))
    long_lines = sightlines(longer_than: 3)
    expect results_of(long_lines, 1).map(line => (line.at("from").json(), line.at("to").json()))
      == [("[0,0]", "[6,0]")]
    expect first_arrival_ticks(1) == [50, 10]

    expect send("editor", place([(3, 0, "~")]))
      == [`{"type":"stored","id":0,"version":2,"changed":{"from":[3,0],"to":[3,0]}}`]
    expect results_of(long_lines, 2).is_empty()
    expect first_arrival_ticks(2) == [50, 10]
  })
}

test "a lane hides another across smoke, unless the spacing is small" {
  with_server(() => {
    _ = send("editor", upload(["A.........", "~~~~~~~~~~", "B.......##"]))
    top = `{"type":"sightline","id":1,"version":1,"from":[0,0],"to":[9,0],"length":9}`
    expect send("editor", sightlines(longer_than: 5))[1..]
      == [top, `{"type":"done","id":1,"version":1,"count":1,"has_more":false}`]
    expect send("editor", sightlines(longer_than: 5, spacing: 1))[1..] == [
      top,
      `{"type":"sightline","id":1,"version":1,"from":[0,2],"to":[7,2],"length":7}`,
      `{"type":"done","id":1,"version":1,"count":2,"has_more":false}`,
    ]
  })
}
