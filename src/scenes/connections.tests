// Clients that stall, go quiet or leave.
import tasks
import server/scenarios
import ../main { with_server }
import ./client { resume, send, send_and_stall, upload_long_map }
import ./requests { arrivals }

with scenarios

test "a client that doesn't read holds up nobody else, and loses nothing" {
  with_server(() => {
    upload_long_map()
    first_bytes = send_and_stall("slow", [arrivals()])
    answer = send("editor", arrivals())
    expect answer.size == 66
    expect resume("slow", first_bytes) == answer
  })
}

test "a client that reads nothing for a minute is cut off" {
  with_server(() => {
    pause = each(55s, 65s)
    upload_long_map()
    first_bytes = send_and_stall("slow", [arrivals()])
    _ = tasks.sleep(pause)
    expect resume("slow", first_bytes).any(line => line.contains(`"done"`)) == (pause < 1m)
  })
}
