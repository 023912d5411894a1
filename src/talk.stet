// Handles one connection, which is one telescope: it reads each request, and sends its reply.
import net
import tasks
import server/listener
import ./protocol

const max_line_size = 256

pub const options: listener.Options = listener.Options {
  idle_timeout: 15m,  // A controller may pause while its main camera reads out.
  read_timeout: 60s,
  shutdown_timeout: 4s,
  files_per_connection: 0,
  limits: tasks.Limits { cpu: :per_slice(10s), memory: 1 << 20 },
}

pub fn handle_connection(edit connection: listener.Connection) {
  loop {
    connection.mark_idle()  // A shutdown doesn't wait for a connection that is between requests.
    line = connection.read_line(max_line_size)

    // A bad line closes the connection, since there's no telling where the next request begins.
    request = protocol.parse_request(line) else return connection.send("ERROR bad-command\n")
    reply = match request {
      :set_up(setup) => protocol.ready_line(setup)
      :bad_setup(error) => error.reply
    }

    connection.send("{reply}\n")
  }
}

// The listener calls this whenever a connection ends, unless handle_connection returned normally.
pub fn send_goodbye(socket: net.Conn, reason: listener.EndReason) {
  match reason {
    :full => _ = Net.write(socket, "ERROR full\n")
    :too_long => _ = Net.write(socket, "ERROR bad-command\n")
    :draining | :idle | :stopped(_) | :closed | :aborted => {}
  }
}
