// These tests run the real main on a simulated network and clock.
import tasks
import server/scenarios { checkpoint, close, send_sigterm, write_bytes }
import ./canvas { field, starry }
import ./vector { Vector }

const setup = "SETUP size=96x64 saturation=60000 ra=0.1,0 dec=0,0.1 limit=20\n"
const ready = "READY bytes=12288 limit=20\n"

fn with_server(scenario: fn()) {
  scenarios.run(main, settings: ["--listen", "127.0.0.1:8090"], scenario)
}

// Sends bytes on the named connection, which stays open, and returns what arrives within a second.
fn send(connection: Str, bytes: [u8]) -> Text {
  write_bytes(connection, bytes, 1s).bytes().utf8_lossy()
}

fn blank_frame(id: Int, size: Size = 12288) -> List<u8> {
  concat(["FRAME {id} {size}\n", List.filled(size, u8('\n'))])
}

fn star_frame(id: Int, x: F64, y: F64) -> List<u8> {
  var bytes = concat(["FRAME {id} 12288\n"])
  for pixel in starry(field, Vector(x, y)).expose(noise: 0.0).pixels { bytes.put_le16(pixel) }
  bytes
}

test "a controller locks on, waits out a cloud, and is nudged back" with scenarios {
  with_server(() => {
    expect send("a", setup) == ready
    expect send("a", star_frame(1, 0.0, 0.0)) == "NUDGE 1 0 0 locked stars=6 shift=0.00,0.00\n"
    expect send("a", star_frame(2, 1.0, 0.0)) == "NUDGE 2 -4 0 guiding stars=6 shift=1.00,0.00\n"
    expect send("a", blank_frame(3)) == "NUDGE 3 0 0 clouded\n"
    expect send("a", star_frame(4, 0.0, -3.0))
      == "NUDGE 4 0 13 recovered stars=6 shift=0.00,-3.00\n"
    expect send("a", star_frame(5, 0.0, 9.0)) == "NUDGE 5 0 -20 limited stars=6 shift=0.00,9.00\n"
  })
}

test "a new setup chooses new stars, and has its own limit" with scenarios {
  with_server(() => {
    _ = send("a", concat([setup, star_frame(1, 0.0, 0.0), setup.replace("=20", "=3")]))
    expect send("a", star_frame(2, 9.0, 0.0)) == "NUDGE 2 0 0 locked stars=6 shift=0.00,0.00\n"
    expect send("a", star_frame(3, 0.0, 0.0)) == "NUDGE 3 3 0 limited stars=6 shift=-9.00,0.00\n"
  })
}

test "telescopes that guide at the same time don't affect each other" with scenarios {
  with_server(() => {
    replies = simulate(only: [], () => tasks.map_index(3, i => {
      own_setup = setup.replace("=20", "={i + 1}")
      send("{i}", concat([own_setup, star_frame(1, F64(i), 0.0), star_frame(2, 9.0, 0.0)]))
    }))

    for i, reply in replies {
      expect reply.lines() == [
        "READY bytes=12288 limit={i + 1}",
        "NUDGE 1 0 0 locked stars=6 shift=0.00,0.00",
        "NUDGE 2 -{i + 1} 0 limited stars=6 shift={9 - i}.00,0.00",
      ]
    }
  })
}

test "frames that are sent together each get one answer, in order" with scenarios {
  with_server(() => {
    requests = concat([
      blank_frame(9),
      setup,
      blank_frame(3),
      blank_frame(4, 100_000),
      blank_frame(5, 0),
      blank_frame(3),
    ])
    expect send("a", requests).lines() == [
      "NUDGE 9 0 0 no-setup",
      ready.trim(),
      "NUDGE 3 0 0 too-few-stars",
      "NUDGE 4 0 0 wrong-size",
      "NUDGE 5 0 0 wrong-size",
      "NUDGE 3 0 0 too-few-stars",
    ]
  })
}

test "a frame is answered once it has all arrived, wherever it's split" with scenarios {
  with_server(() => {
    bytes = blank_frame(1)
    expect send("a", setup) == ready
    for split in [3, 13, 14, 15, 5000, bytes.size - 1] {
      expect send("a", bytes[..split]) == ""
      expect send("a", bytes[split..]) == "NUDGE 1 0 0 too-few-stars\n"
    }
  })
}

test "a connection that drops in the middle of a frame leaves nothing behind" with scenarios {
  with_server(() => {
    expect send("a", concat([setup, blank_frame(1)[..99]])) == ready
    close("a")
    expect send("a", blank_frame(2)) == "NUDGE 2 0 0 no-setup\n"
  })
}

test "a refused setup ends the old one, and can be sent again" with scenarios {
  with_server(() => {
    expect send("a", setup) == ready
    expect send("a", setup.replace("=20", "=0")) == "ERROR bad-limit it must be from 1 to 1000000\n"
    expect send("a", blank_frame(1)) == "NUDGE 1 0 0 no-setup\n"
    expect send("a", setup) == ready
  })
}

test "a line that isn't a command closes the connection" with scenarios {
  with_server(() => {
    for name, line in ["HELLO", "CALIBRATE now", "A".repeat(300)] {
      reply = write_bytes("{name}", "{line}\n{setup}", 1s)
      expect reply.bytes() == "ERROR bad-command\n"
      expect reply.is_closed()
    }
  })
}

test "a dither that isn't UTF-8 closes the connection" with scenarios {
  with_server(() => {
    var line = concat(["DITHER 1,1"])
    line.extend([0xA0, '\n'])
    reply = write_bytes("a", line, 1s)
    expect reply.bytes() == "ERROR bad-command\n"
    expect reply.is_closed()
  })
}

test "a line may hold 256 bytes, not counting its ending" with scenarios {
  with_server(() => {
    for i, ending in ["\n", "\r\n"] {
      expect send("full{i}", "FRAME 7 0".pad_end(256) + ending) == "NUDGE 7 0 0 no-setup\n"
      expect send("over{i}", "FRAME 7 0".pad_end(257) + ending) == "ERROR bad-command\n"
    }
  })
}

test "a frame's id may be any unsigned 64-bit number, and no larger" with scenarios {
  with_server(() => {
    expect send("a", "FRAME 18446744073709551615 0\n")
      == "NUDGE 18446744073709551615 0 0 no-setup\n"
    reply = write_bytes("a", "FRAME 18446744073709551616 0\n", 1s)
    expect reply.bytes() == "ERROR bad-command\n"
    expect reply.is_closed()
  })
}

test "a shutdown doesn't wait for an idle controller" with scenarios {
  with_server(() => {
    expect send("a", setup) == ready
    since = checkpoint()
    send_sigterm()
    expect since.exit_codes() == [0]
    expect checkpoint().at - since.at < 1000
  })
}

// The stars move further off with each correction.
fn run_away(connection: Str) -> Text {
  _ = send(connection, setup)
  var reply = ""
  for id in 0..=7 { reply = send(connection, star_frame(id, 0.0, 1.5 * F64(id))) }
  reply
}

test "a halt outlasts clouds, wrong frames and the stars' return, until a setup" with scenarios {
  with_server(() => {
    expect run_away("a") == "NUDGE 7 0 0 halted stars=6 shift=0.00,10.50\n"
    expect send("a", blank_frame(8)) == "NUDGE 8 0 0 clouded\n"
    expect send("a", blank_frame(9, 4)) == "NUDGE 9 0 0 wrong-size\n"
    expect send("a", star_frame(10, 0.0, 0.0)) == "NUDGE 10 0 0 halted stars=6 shift=0.00,0.00\n"
    expect send("a", star_frame(11, 3.0, 0.0)) == "NUDGE 11 0 0 halted stars=6 shift=3.00,0.00\n"
    _ = send("a", concat([setup, star_frame(12, 0.0, 0.0)]))
    expect send("a", star_frame(13, 1.0, 0.0)) == "NUDGE 13 -4 0 guiding stars=6 shift=1.00,0.00\n"
  })
}

test "measuring needs guide stars" with scenarios {
  with_server(() => {
    refusal = "ERROR no-stars no guide stars have been chosen\n"
    expect send("a", "CALIBRATE\n") == refusal
    expect send("a", "{setup}CALIBRATE\n") == ready + refusal
    expect send("a", concat([blank_frame(1), "CALIBRATE\n"]))
      == "NUDGE 1 0 0 too-few-stars\n" + refusal
    expect send("a", star_frame(2, 0.0, 0.0)) == "NUDGE 2 0 0 locked stars=6 shift=0.00,0.00\n"
    expect send("a", "CALIBRATE\r\n") == "CALIBRATING\n"
  })
}

test "measuring ends a halt, starts afresh when it's asked for again, and ends at any setup"
    with scenarios {
  with_server(() => {
    _ = run_away("a")
    for _ in 0..2 {
      expect send("a", concat([
        "CALIBRATE\n",
        star_frame(1, 0.0, 9.0),
        blank_frame(2),
        star_frame(3, 0.0, 9.0),
      ])).lines()
        == [
          "CALIBRATING",
          "NUDGE 1 0 0 calibrating stars=6 shift=0.00,9.00",
          "NUDGE 2 0 0 clouded",
          "NUDGE 3 2 0 calibrating stars=6 shift=0.00,9.00",
        ]
    }

    _ = send("a", "SETUP\n")
    expect send("a", star_frame(4, 0.0, 9.0)) == "NUDGE 4 0 0 no-setup\n"
  })
}

test "a dither's refusals come in order, and change nothing" with scenarios {
  with_server(() => {
    bad = "ERROR bad-dither expected X,Y with each from -20 to 20\n"
    no_stars = "ERROR no-stars no guide stars have been chosen\n"
    expect send("a", "DITHER 1,1\nDITHER 21,0\n{setup}DITHER 0,0\n")
      == no_stars + bad + ready + no_stars
    _ = send("a", star_frame(1, 0.0, 5.0))
    expect send("a", "DITHER\nDITHER 0,20\n")
      == bad + "ERROR no-room too few guide stars would be 8 pixels from the edge\n"
    expect send("a", star_frame(2, 0.0, 5.0)) == "NUDGE 2 0 0 guiding stars=6 shift=0.00,0.00\n"
    expect send("a", "CALIBRATE\nDITHER 0,21\nDITHER 0,20\n")
      == "CALIBRATING\n{bad}ERROR busy the motors are being measured\n"
    expect send("a", star_frame(3, 0.0, 5.0)) == "NUDGE 3 0 0 calibrating stars=6 shift=0.00,0.00\n"
  })
}

test "a dither waits for the stars, keeps to the limit, and ends at a setup" with scenarios {
  with_server(() => {
    _ = send("a", concat([setup, star_frame(1, 0.0, 0.0)]))
    expect send("a", "DITHER 3,0\r\n") == "DITHERING\n"
    expect send("a", blank_frame(2)) == "NUDGE 2 0 0 clouded\n"
    expect send("a", blank_frame(3, 4)) == "NUDGE 3 0 0 wrong-size\n"
    expect send("a", star_frame(4, 0.0, 0.0)) == "NUDGE 4 20 0 limited stars=6 shift=-3.00,0.00\n"
    expect send("a", "DITHER 3,0\n") == "DITHERING\n"
    expect send("a", star_frame(5, 2.0, 0.0)) == "NUDGE 5 10 0 guiding stars=6 shift=-1.00,0.00\n"
    expect send("a", star_frame(6, 3.0, 0.0)) == "NUDGE 6 0 0 guiding stars=6 shift=0.00,0.00\n"
    _ = send("a", concat(["DITHER 1,1\n", setup, star_frame(7, 3.0, 0.0)]))
    expect send("a", star_frame(8, 3.0, 0.0)) == "NUDGE 8 0 0 guiding stars=6 shift=0.00,0.00\n"
  })
}

test "a dither moves home during a halt, and no motor" with scenarios {
  with_server(() => {
    _ = run_away("a")
    expect send("a", "DITHER 3,-2\n") == "DITHERING\n"
    expect send("a", star_frame(8, 0.0, 0.0)) == "NUDGE 8 0 0 halted stars=6 shift=-3.00,2.00\n"
  })
}
