// Handles one connection, which is one telescope: it reads each request, and sends its reply.
import cores
import net
import tasks
import server/listener
import ./answer { Answer }
import ./frame
import ./guider { Guider }
import ./protocol { Request }

const max_line_size = 256
const bad_command = "ERROR bad-command"

// While it measures a frame, a connection holds a few copies of it, and lists of its lit pixels.
const connection_memory = 32 * frame.max_side * frame.max_side * frame.bytes_per_pixel

pub const options: listener.Options = listener.Options {
  idle_timeout: 15m,  // A controller may pause while its main camera reads out.
  read_timeout: 60s,
  shutdown_timeout: 4s,
  files_per_connection: 0,
  limits: tasks.Limits { cpu: :per_slice(10s), memory: connection_memory },
}

pub fn handle_connection(edit connection: listener.Connection) {
  var session: Guider? = none
  loop {
    connection.mark_idle()  // A shutdown doesn't wait for a connection that is between requests.
    line = connection.read_line(max_line_size)

    // A bad line closes the connection, since there's no telling where the next request begins.
    request = protocol.parse_request(line) else return send_line(edit connection, bad_command)
    handle_request(edit connection, edit session, request)
  }
}

fn handle_request(edit connection: listener.Connection, edit session: Guider?, request: Request) {
  claim send_line.calls.size <= 1
  claim if succeeds { send_line returned _ }

  reply = match request {
    :set_up(setup) => {
      session = Guider(setup.camera, setup.motors)
      protocol.ready_line(setup)
    }
    :bad_setup(error) => {
      // The controller meant to replace the old setup, which may now move the telescope wrongly.
      session = none
      "{error.reply}"
    }
    :frame(id, size) => protocol.answer_line(id, read_frame(edit connection, edit session, size))
  }

  send_line(edit connection, reply)
}

// Reads all of a frame's bytes, even if they can't be used, so that the next request is found.
fn read_frame(edit connection: listener.Connection, edit session: Guider?, size: u64) -> Answer {
  edit current = session else {
    discard(edit connection, size)
    return Answer { note: :no_setup }
  }

  if size != u64(current.camera.frame_bytes()) {
    discard(edit connection, size)
    return Answer { note: :wrong_size }
  }

  // It's measured on another thread, so that a large frame doesn't delay other telescopes.
  bytes = connection.read_exact(current.camera.frame_bytes())
  (updated, given) = cores.compute(() => {
    var draft = copy current
    reply = draft.answer(draft.camera.decode(bytes))
    (draft, reply)
  }) else fail listener.EndReason.draining  // Only a shutdown that's out of time cancels it.

  current = updated
  given
}

fn discard(edit connection: listener.Connection, size: u64) {
  var left = size
  while left > 0 {
    left -= u64(connection.read_some(Int(min(left, 1 << 16))).size)
  }
}

// A correction goes stale quickly, so it isn't held back while the next frame is measured.
fn send_line(edit connection: listener.Connection, line: Str) {
  connection.send("{line}\n")
  connection.flush()
}

// The listener calls this whenever a connection ends, unless handle_connection returned normally.
pub fn send_goodbye(socket: net.Conn, reason: listener.EndReason) {
  match reason {
    :full => _ = Net.write(socket, "ERROR full\n")
    :too_long => _ = Net.write(socket, "{bad_command}\n")
    :draining | :idle | :stopped(_) | :closed | :aborted => {}
  }
}
