// Handles one connection: it reads each request, runs it, and sends the reply.
import net
import tasks
import server/listener
import ./commands
import ./protocol { Message }
import ./refusal { Refusal }

const max_line_size = 4 << 20

pub const options: listener.Options = listener.Options {
  idle_timeout: 1h,  // An editor stays connected while its designer thinks.
  read_timeout: 60s,
  shutdown_timeout: 4s,
  files_per_connection: 0,
  memory_per_connection: 16 << 20,
  limits: tasks.Limits { cpu: :per_slice(10s), memory: 32 * max_line_size },
}

pub fn handle_connection(edit connection: listener.Connection) {
  loop {
    connection.mark_idle()  // A shutdown doesn't wait for a connection that is between requests.
    line = connection.read_line(max_line_size)

    // A line with no id closes the connection, since the client may be speaking another protocol.
    id = protocol.read_id(line) catch refusal {
      return connection.send(Message.error(none, refusal).line())
    }

    reply = commands.run(id, protocol.read_command(line)) catch refusal {
      Message.error(id, refusal)
    }

    connection.send(reply.line())
  }
}

// The listener calls this whenever a connection ends, unless handle_connection returned normally.
pub fn send_goodbye(socket: net.Conn, reason: listener.EndReason) {
  goodbye = match reason {
    :full => Refusal(:full, "the server has no room for this connection")
    :draining => Refusal(:shutting_down, "the server is shutting down")
    :idle => Refusal(:idle, "the connection was silent for too long")
    :too_long => Refusal(:too_large, "a request has at most {max_line_size} bytes")
    :stopped(_) | :closed | :aborted => return
  }

  _ = Net.write(socket, Message.error(none, goodbye).line())
}
