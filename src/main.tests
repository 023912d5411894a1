// These tests run the real main on a simulated network and clock.
import server/scenarios { checkpoint, send_sigterm, write_bytes }

const setup = "SETUP size=96x64 saturation=60000 ra=0.1,0 dec=0,0.1 limit=20\n"
const ready = "READY bytes=12288 limit=20\n"

fn with_server(scenario: fn()) {
  scenarios.run(main, settings: ["--listen", "127.0.0.1:8090"], scenario)
}

// Sends bytes on the named connection, which stays open, and returns what arrives within a second.
fn send(connection: Str, bytes: [u8]) -> Text {
  write_bytes(connection, bytes, 1s).bytes().utf8_lossy()
}

test "a refused setup can be sent again" with scenarios {
  with_server(() => {
    expect send("a", setup.replace("=20", "=0")) == "ERROR bad-limit it must be from 1 to 1000000\n"
    expect send("a", setup) == ready
  })
}

test "a line that isn't a command closes the connection" with scenarios {
  with_server(() => {
    for name, line in ["HELLO", "A".repeat(300)] {
      reply = write_bytes("{name}", "{line}\n{setup}", 1s)
      expect reply.bytes() == "ERROR bad-command\n"
      expect reply.is_closed()
    }
  })
}

test "a shutdown doesn't wait for an idle controller" with scenarios {
  with_server(() => {
    expect send("a", setup) == ready
    since = checkpoint()
    send_sigterm()
    expect since.exit_codes() == [0]
    expect checkpoint().at - since.at < 1000
  })
}
