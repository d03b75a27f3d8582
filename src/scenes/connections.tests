// Clients that stall or go quiet.
import tasks
import server/scenarios { wait, write_bytes }
import ../main { with_server }
import ./client { resume, send, send_and_stall, types_of, upload_long_map }
import ./requests { arrivals, list }

with scenarios

test "a client that doesn't read holds up nobody else, and loses nothing" {
  with_server(() => {
    upload_long_map()
    first_bytes = send_and_stall("slow", [arrivals()])
    answer = send("editor", arrivals())
    expect answer.size == 66
    expect resume("slow", first_bytes) == answer
  })
}

test "a client that reads nothing for a minute is cut off" {
  with_server(() => {
    pause = each(55s, 65s)
    upload_long_map()
    first_bytes = send_and_stall("slow", [arrivals()])
    _ = tasks.sleep(pause)
    expect resume("slow", first_bytes).any(line => line.contains(`"done"`)) == (pause < 1m)
  })
}

test "a connection is closed after an hour with no request or blank line" {
  with_server(() => {
    expect types_of(send("editor", list())) == ["maps"]
    wait(50m)
    expect send("editor", "").is_empty()
    wait(50m)
    expect types_of(send("editor", list())) == ["maps"]

    wait(61m)
    reply = write_bytes("editor", "", 1s)
    expect reply.bytes().utf8_lossy()
      == `{"type":"error","code":"idle","message":"the connection was silent for too long"}` + "\n"
    expect reply.is_closed()
  })
}
