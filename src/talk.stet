// Handles one connection, which is one telescope: it reads each request, and sends its reply.
import cores
import net
import runtime
import tasks
import server/listener { Connection }
import server/slots
import ./answer { Answer }
import ./dither { Home }
import ./frame
import ./guider { Guider }
import ./protocol { Reply, Request }
import ./vector

const max_line_size = 256

// While it measures a frame, a connection holds a few copies of it, and lists of its lit pixels.
const connection_memory = 32 * frame.max_side * frame.max_side * frame.bytes_per_pixel

// Measuring the costliest frames that we know takes about this many times their size.
const working_copies = 10

pub const options: listener.Options = listener.Options {
  idle_timeout: 15m,  // A controller may pause while its main camera reads out.
  read_timeout: 60s,
  shutdown_timeout: 4s,
  files_per_connection: 0,
  limits: tasks.Limits { cpu: :per_slice(10s), memory: connection_memory },
}

pub fn handle_connection(edit connection: Connection) {
  // Each request is answered once, before the next is read.
  claim before Connection.read_line(_, _) {
    Connection.send.calls.size == Connection.read_line.calls.size
  }

  claim before Connection.send(_, _) {
    Connection.send.calls.size + 1 == Connection.read_line.calls.size
  }

  // That goes for the last one too, unless reading or answering it fails.
  claim if succeeds {
    Connection.send.calls.size == Connection.read_line.calls.size
  }

  claim if fails {
    Connection.read_line failed _ or handle_request failed _ or send_line failed _
  }

  // Nothing is written in any other way.
  claim never uses network.io except [
    send_line,
    Connection.read_line,
    Connection.read_exact,
    Connection.read_some,
  ]

  var session: Guider? = none
  loop {
    connection.mark_idle()  // A shutdown doesn't wait for a connection that is between requests.
    line = connection.read_line(max_line_size)

    // A bad line closes the connection, since there's no telling where the next request begins.
    request = protocol.parse_request(line) else return send_line(edit connection, :bad_command)
    handle_request(edit connection, edit session, request)
  }
}

fn handle_request(edit connection: Connection, edit session: Guider?, request: Request) {
  claim send_line.calls.size <= 1
  claim if succeeds { send_line returned _ }

  // It only gives up if the connection has ended, or its work was canceled.
  claim if fails {
    Connection.read_exact failed _
      or Connection.read_some failed _
      or Connection.send failed _
      or Connection.flush failed _
      or answer_aside returned none
  }

  // What's sent for a frame is one line, with the frame's id and steps that its bytes justify.
  claim before Connection.send(peer, sent) {
    if request is :frame(id, size) {
      last read_frame returned given
        and sent.last() == '\n'
        and protocol.is_nudge(sent[..sent.size - 1], id, given.steps)
        and peer.consumed.size == (old connection).consumed.size + Int(size)
        and is_justified(given, old session, peer.consumed[(old connection).consumed.size..])
    }
  }

  // The limit in force is the latest setup's.
  claim match request {
    :set_up(setup) => session?.motors.limit == setup.motors.limit
    :bad_setup(_) => session is none
    :calibrate | :dither(_) | :bad_dither | :frame(_, _) =>
      session?.motors.limit == (old session)?.motors.limit
  }

  // Only a setup or an accepted dither moves home.
  claim match request {
    :set_up(_) => session?.home == vector.zero
    :bad_setup(_) => true
    :dither(home) => if Guider.dither returned none {
      session?.home == home
    } else {
      identical(session, old session)
    }
    :bad_dither => identical(session, old session)
    :calibrate | :frame(_, _) => session?.home == (old session)?.home
  }

  // A halt begins with the answer that says so, and no frame or dither ends it.
  claim if request is :frame(_, _) | :dither(_) | :bad_dither and is_halted(old session) {
    is_halted(session)
  }

  claim if last read_frame returned given and given.note is :halted { is_halted(session) }

  reply = carry_out(edit connection, edit session, request)
  send_line(edit connection, reply)
}

fn carry_out(edit connection: Connection, edit session: Guider?, request: Request) -> Reply {
  match request {
    :set_up(setup) => {
      session = Guider(setup.camera, setup.motors)
      :ready(setup)
    }
    :bad_setup(error) => {
      // The controller meant to replace the old setup, which may now move the telescope wrongly.
      session = none
      :bad_setup(error)
    }
    :calibrate => start_measuring(edit session)
    :dither(home) => move_home(edit session, home)
    :bad_dither => :bad_dither
    :frame(id, size) => :nudge(id, read_frame(edit connection, edit session, size))
  }
}

fn start_measuring(edit session: Guider?) -> Reply {
  edit current = session else return :nothing_to_measure
  if current.calibrate() { :calibrating } else { :nothing_to_measure }
}

fn move_home(edit session: Guider?, home: Home) -> Reply {
  edit current = session else return :dither_refused(:no_stars)
  if current.dither(home) is some(reason) { :dither_refused(reason) } else { :dithering }
}

spec fn is_halted(session: Guider?) -> Bool { session is some(current) and current.is_halted() }

// Any movement is within the setup's limit, enough of the stars in these bytes agree, and there's
// no halt.
spec fn is_justified(given: Answer, session: Guider?, bytes: [u8]) -> Bool {
  if session is some(current) and bytes.size == current.camera.frame_bytes() {
    given.is_safe(current.motors.limit)
      and current.has_grounds_for(given, current.camera.decode(bytes))
      and (given.steps.is_within(0) or not current.is_halted())
  } else {
    given.is_safe(0)
  }
}

// Reads all of a frame's bytes, even if they can't be used, so that the next request is found.
fn read_frame(edit connection: Connection, edit session: Guider?, size: u64) -> Answer {
  spec start = (old connection).consumed.size
  claim if succeeds { connection.consumed.size == start + Int(size) }
  claim if succeeds {
    is_justified(result, old session, connection.consumed[start..])
  }

  claim session?.motors.limit == (old session)?.motors.limit
  claim session?.home == (old session)?.home
  claim if is_halted(old session) or (succeeds and result.note is :halted) { is_halted(session) }

  edit current = session else {
    discard(edit connection, size)
    return Answer { note: :no_setup }
  }

  if size != u64(current.camera.frame_bytes()) {
    discard(edit connection, size)
    current.count_frame()
    return Answer { note: :wrong_size }
  }

  bytes = connection.read_exact(current.camera.frame_bytes())
  (updated, given) = answer_aside(current, bytes) else fail listener.EndReason.draining
  current = updated
  given
}

// It's measured on another thread, so that a large frame doesn't delay other telescopes. Returns
// none if that's canceled, which only a shutdown that's out of time does.
fn answer_aside(current: Guider, bytes: [u8]) -> (Guider, Answer)? {
  require bytes.size == current.camera.frame_bytes()

  // Frames take turns at a third of the process's memory. Any that ran out would go unanswered.
  budget = memory_limit() / 3
  try slots.run_when_free_by_size("frames", working_copies * bytes.size, budget, forever, () => {
    cores.compute(() => {
      var draft = copy current
      reply = draft.answer(draft.camera.decode(bytes))
      (draft, reply)
    })
  })
}

fn memory_limit() -> Size {
  bytes = runtime.read(:memory_limit) else return Size.max_items()
  bytes.clamp(0, Size.max_items())
}

fn discard(edit connection: Connection, size: u64) {
  claim if succeeds {
    connection.consumed.size == (old connection).consumed.size + Int(size)
  }

  var left = size
  while left > 0 {
    invariant connection.consumed.size + Int(left) == (old connection).consumed.size + Int(size)

    left -= u64(connection.read_some(Int(min(left, 1 << 16))).size)
  }
}

// A correction goes stale quickly, so it isn't held back while the next frame is measured.
fn send_line(edit connection: Connection, reply: Reply) {
  claim after Connection.send(_, _) returned _ { Connection.flush called }
  claim never uses network.io except [Connection.send, Connection.flush]

  connection.send("{reply.line()}\n")
  connection.flush()
}

// The listener calls this whenever a connection ends, unless handle_connection returned normally.
pub fn send_goodbye(socket: net.Conn, reason: listener.EndReason) {
  match reason {
    :full => _ = Net.write(socket, "{Reply.full.line()}\n")
    :too_long => _ = Net.write(socket, "{Reply.bad_command.line()}\n")
    :draining | :idle | :stopped(_) | :closed | :aborted => {}
  }
}
