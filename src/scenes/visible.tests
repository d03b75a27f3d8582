// What's visible from the cursor.
import server/scenarios
import ../grid { Cell }
import ../main { with_server }
import ./client { refusal_of, send }
import ./requests { upload, visible }

with scenarios

test "the cursor's view has what's in sight, and where a player could duck" {
  with_server(() => {
    _ = send("editor", upload(["A.=..", ".#...", "....B"]))
    expect send("editor", visible(Cell(0, 0))) == [
      `{"type":"view","id":0,"version":1,"spans":[[0,0,4],[1,0,0],[1,4,4],[2,0,0]],`
        + `"covered":[[3,0]]}`,
    ]
    expect refusal_of(visible(Cell(5, 0))) == "bad_request: [5,0] is outside the map"
    expect refusal_of(visible(Cell(0, 0), version: 2))
      == "stale_version: the map is now at version 1"
  })
}

test "smoke hides what's behind it, even where a line only touches its corner" {
  with_server(() => {
    _ = send("editor", upload(["A~.", "...", "..B"]))
    expect send("editor", visible(Cell(0, 0)))
      == [`{"type":"view","id":0,"version":1,"spans":[[0,0,1],[1,0,0],[2,0,1]],"covered":[]}`]
  })
}

test "a view from smoke has only what's at arm's length, and nobody in it is covered" {
  with_server(() => {
    _ = send("editor", upload(["A.#..", ".=~~.", "....B"]))
    expect send("editor", visible(Cell(2, 1)))
      == [`{"type":"view","id":0,"version":1,"spans":[[1,1,3],[2,2,2]],"covered":[]}`]
  })
}
