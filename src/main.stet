// server --listen HOST:PORT
//
// Analyzes the maps that level editors upload, to show where two teams first meet.

import cli
import net
import tasks
import server/listener
import ./state { Shared }
import ./talk
import ./worker

data Options is cli.Cli {
  listen: net.Address,  // where editors connect
}

// The exit code is 2 for a bad option, and 1 for any other failure.
fn main() {
  Options { listen: address } = cli.read<Options>("server")
  with Shared = state.new() {
    has_listened = listener.serve(
      address.host,
      address.port,
      talk.options,
      port => Console.line("listening on {address.line_with_port(port)}"),
      connection => talk.handle_connection(edit connection),
      talk.send_goodbye,
      background: worker.run_calls,
    )
    if not has_listened { tasks.quit(1) }
  }
}
