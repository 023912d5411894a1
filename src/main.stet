// nudges --listen HOST:PORT
//
// Turns a guide camera's frames into small telescope corrections. README.md has the protocol.

// A panic would end a connection with its frame unanswered.
must not panic

import cli
import cores
import net
import tasks
import server/listener
import ./talk

data Options is cli.Cli {
  listen: net.Address,  // where telescope controllers connect
}

// The exit code is 2 for a bad option, and 1 for any other failure.
fn main() {
  address = cli.read<Options>("nudges").listen

  // Connections share nothing, so each core serves its own.
  cores.each(cores.count(), _ => {
    has_listened = listener.serve(
      address.host,
      address.port,
      talk.options,
      port => Console.line("listening on {address.line_with_port(port)}"),
      connection => talk.handle_connection(edit connection),
      talk.send_goodbye,
    )
    if not has_listened { tasks.quit(1) }
  })
}
