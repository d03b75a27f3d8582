// Handles one connection: it runs each request, and sends whatever reaches the client's outbox.
import net
import shared_state
import tasks
import server/listener
import ./commands
import ./outboxes { ClientId }
import ./protocol { Message, RequestId }
import ./refusal { Refusal }
import ./state { Shared }

const max_line_size = 4 << 20

pub const options: listener.Options = listener.Options {
  idle_timeout: 1h,  // An editor stays connected while its designer thinks.
  read_timeout: 60s,
  write_timeout: 60s,
  shutdown_timeout: 4s,
  files_per_connection: 0,

  // This only sets how many connections fit. On the largest maps, a connection's calls can use
  // more.
  memory_per_connection: 48 << 20,
  limits: tasks.Limits { cpu: :per_slice(10s), memory: 32 * max_line_size },
}

// However a connection ends, its calls end with it.
unique type Session { client: ClientId } cleanup leave(client)

fn leave(client: ClientId) {
  shared_state.change(Shared, (state, tx) => state.leave(edit tx, client))
}

pub fn handle_connection(edit connection: listener.Connection) {
  session = Session { client: shared_state.change(Shared, (state, _) => state.join()) }
  client = session.client
  loop {
    send_messages(edit connection, client)
    input = connection.read_line_or(
      max_line_size,
      outboxes.changed(client),
      () => has_messages(client),
    ) catch :closed {
      return finish_calls(edit connection, client)
    }

    line = input else continue
    if line.all(byte => byte is ' ' | '\t' | '\r') { continue }

    // A line with no id closes the connection, since the client may be speaking another protocol.
    id = protocol.read_id(line) catch refusal {
      return connection.send(Message.error(none, refusal).line())
    }

    handle_request(client, id, line)
  }
}

fn handle_request(client: ClientId, id: RequestId, line: [u8]) {
  if shared_state.read(Shared, state => state.find_call(client, id)) is not none {
    // This error has no id, or it would look like the end of the open call.
    return commands.reply(
      client,
      Message.error(none, Refusal(:id_in_use, "call {id} is still open")),
    )
  }

  commands.run(client, id, protocol.read_command(line)) catch refusal {
    commands.reply(client, Message.error(id, refusal))
  }
}

// A client that has closed only its sending side, as a shell pipeline does, still gets its results.
fn finish_calls(edit connection: listener.Connection, client: ClientId) {
  while has_messages(client) or shared_state.read(Shared, state => state.call_count(client)) > 0 {
    if not outboxes.changed(client).wait_until(() => has_messages(client)) {
      fail listener.EndReason.draining  // Only a shutdown cancels the wait.
    }

    send_messages(edit connection, client)
    connection.flush()
  }
}

fn has_messages(client: ClientId) -> Bool {
  shared_state.read(Shared, state => not state.outboxes.waiting(client).is_empty())
}

fn send_messages(edit connection: listener.Connection, client: ClientId) {
  for message in shared_state.change(Shared, (state, tx) => state.take_messages(edit tx, client)) {
    connection.send(message.line())
  }

  connection.mark_idle()  // A shutdown doesn't wait for the client's next request.
}

// The listener calls this whenever a connection ends, unless handle_connection returned normally.
pub fn send_goodbye(socket: net.Conn, reason: listener.EndReason) {
  // Unless the client has gone or can't be written to, it's always sent a last message.
  claim reason is :closed | :aborted or Net.write called

  goodbye = match reason {
    :full => Refusal(:full, "the server has no room for this connection")
    :draining => Refusal(:shutting_down, "the server is shutting down")
    :idle => Refusal(:idle, "the connection was silent for too long")
    :too_long => Refusal(:too_large, "a request has at most {max_line_size} bytes")
    :stopped(_) => return close_stopped(socket)
    :closed | :aborted => return
  }

  _ = Net.write(socket, Message.error(none, goodbye).line())
}

// The listener would reset a stopped connection, and the client would lose what it hadn't received
// yet. So this closes it first. If an answer was cut off partway, the write fails, and adds
// nothing.
fn close_stopped(socket: net.Conn) {
  // A close with unread input is a reset too. This comes before the error, so that the connection's
  // place is free by the time that the client reconnects.
  _ = tasks.within(2s, () => discard_input(socket))

  goodbye = Refusal(:stopped, "the server gave up on this connection, and may be low on memory")
  _ = Net.write(socket, Message.error(none, goodbye).line())
  _ = Net.shutdown(socket)
  _ = Net.close(socket)
}

// Reads until the client has finished sending, or pauses.
fn discard_input(socket: net.Conn) {
  var input = List<u8>()
  while tasks.limit_waits(100ms, () => Net.read(socket, edit input, 16 << 10)) is :ok(_) {
    input.clear()
  }
}
