# Star Frames to Nudges

A TCP server that turns a guide camera's frames into small telescope corrections. It chooses up to
twelve isolated, unsaturated stars and holds them where it found them. It ignores hot pixels,
discounts the air's shimmer, keeps still under cloud, and knows lost stars again by their spacing.

## Running it

```sh
stet build
tmp/main --listen 127.0.0.1:7624
```

Each connection is one telescope. There's no sign-in or encryption, so listen on a network that you
trust. This controller shows it three stars, which then move a pixel to the right and cloud over:

```python
import math, socket, struct

def frame(drift, peak):
    def pixel(x, y):
        stars = [(14, 12), (48, 20), (30, 35)]
        return 500 + sum(peak * math.exp(-math.dist((x - drift, y), s) ** 2 / 4) for s in stars)
    return b"".join(struct.pack("<H", int(pixel(x, y))) for y in range(48) for x in range(64))

link = socket.create_connection(("127.0.0.1", 7624))
replies = link.makefile()
link.sendall(b"SETUP size=64x48 saturation=60000 ra=0.1,0 dec=0,0.1 limit=20\n")
print(replies.readline(), end="")
for number, pixels in enumerate([frame(0, 3000), frame(1, 3000), frame(1, 0)]):
    link.sendall(b"FRAME %d %d\n" % (number, len(pixels)) + pixels)
    print(replies.readline(), end="")
```

```text
READY bytes=6144 limit=20
NUDGE 0 0 0 locked stars=3 shift=0.00,0.00
NUDGE 1 -4 0 guiding stars=3 shift=1.00,0.00
NUDGE 2 0 0 clouded
```

A frame of 256 by 256 pixels takes about 4 ms, and one of 2048 by 2048 with 3,000 stars about 0.4 s.

## The protocol

A line ends in LF or CR LF, and holds at most 256 bytes.

**`SETUP size=WxH saturation=N ra=X,Y dec=X,Y limit=N`** describes the telescope, in that order.

| Field | Meaning |
|-|-|
| `size` | A frame's width and height, each from 16 to 2048 pixels. |
| `saturation` | The value at which a pixel is full, from 1 to 65535. |
| `ra`, `dec` | How far the *stars* move in the image for one forward step of that motor. X runs along a row, and Y from one row to the next. A step is 0.0001 to 100 pixels long, and the two axes are at least 20 degrees apart. |
| `limit` | The most steps that one answer may ask of each motor, from 1 to 1000000. |

The reply is `READY bytes=N limit=N`, with the size of a frame, or `ERROR`, a code and a reason.
Either way the old setup and its stars are forgotten, so send SETUP again after each slew.

**`FRAME id bytes`** is followed by that many bytes. They're the pixels, row by row, in 16 bits each
with the low byte first. The id is any unsigned 64-bit number. The reply is
**`NUDGE id ra dec note`**: move each motor by that many steps, backward if it's negative.

| Note | Meaning | Steps |
|-|-|-|
| `locked` | The guide stars were chosen from this frame. | none |
| `guiding` | Enough of them agree on a shift. | a correction |
| `recovered` | They agree again, after being clouded or lost. | a correction |
| `limited` | They agree, and the correction was cut to the limit. | a correction |
| `clouded` | Too few stars can be seen. | none |
| `lost` | There are enough stars, but it can't be sure of the pattern. | none |
| `too-few-stars` | There aren't three good stars to choose yet. | none |
| `wrong-size` | The frame isn't the size that was set up. | none |
| `no-setup` | The connection has no accepted SETUP. | none |

The first four are followed by `stars=N shift=X,Y`: how many guide stars agree, and how many pixels
they are from where they were chosen.

Any other line gets `ERROR bad-command`, and a server with no room says `ERROR full`. Both close the
connection, and so does silence for 15 minutes, or for a minute in the middle of a request.

## What's proved, and what's tested

**Every frame gets exactly one answer.** It's proved that:
- Nothing in the server can panic, and working out a frame's answer always ends.
- Each request gets one reply before the next is read, and a frame takes exactly its own bytes.
- A frame's reply is one `NUDGE` line, with that frame's id.
- A request is only given up if the connection ends, or its work is canceled, as by a shutdown.

The proofs don't cover time or memory. A connection is ended if it takes over 256 MB, or computes for
10 s at a stretch. Staying under those is tested, on the costliest frames that we know. So is that
many of those frames at once are all answered by a process with 128 MB, since they take turns.

**Steps are whole, and within the limit.** That's proved of the line that's sent, for the limit of the
latest setup. So is that only `guiding`, `recovered` and `limited` come with any steps. Reading the
numbers from a request's line is only tested.

**Nothing moves when too few stars agree.** It's proved that:
- A line with any steps answers a frame in which at least three guide stars, and more than half of
  them, each have a different found star within 1.5 pixels of where one shared shift puts them.
- There are three to twelve guide stars, at least 12 pixels apart, give or take rounding. Once
  they're chosen, the guider never changes the places that they're held at.

The search for that shift isn't proved. Its votes are counted again on every frame, and a shift that's
short of them, or longer than any frame, is refused. The proofs take the code's word for which stars
a frame has, and for how distances are worked out. So it's only tested that a hot pixel has no vote
when it leaks up to a tenth of its light into each neighbor.

**A single bright pixel is never chosen.** It's proved that:
- Nothing is chosen from an even sky of any level with one bright pixel on it.
- On any sky, at least four of the nine pixels at a guide star's center are each brighter than seven
  eighths of the ring of pixels 8 away. So are those of any star that votes. This compares raw
  pixels, so it holds even if the sky is misjudged. Picking out those pixels is only tested.
- A guide star is chosen with no saturated pixel, and with no other found star that has a tenth of
  its light within 12 pixels. Which pixels are its own, and telling two stars apart, is only tested.

That noise, glow and hot pixels aren't chosen is only tested, on eleven kinds of sensor (among them
clipped, 8-bit, banded and color) under six kinds of sky (among them vignetted, a cloud's edge and a
nebula). NOTES.md says what can still pass for a star.

**The rest is only tested,** on simulated frames and never yet on a real camera's:
- that good stars are found, centered, chosen and followed. A guider that never moved would satisfy
  all the proofs.
- recognizing the pattern, and not mistaking other stars for it
- that corrections go the right way, bring the stars home, and pass on less than half of the shimmer
- which note is given, and the `stars` and `shift` after it
