# Star Frames to Nudges

A telescope that takes a long exposure has to keep the stars still, although its mount never follows
the sky exactly. This program does that with nobody watching. It's a TCP server. The telescope's
controller sends it each frame from a small guide camera, and it answers with the steps that the
mount's two motors should make.

It chooses up to twelve isolated, unsaturated *guide stars*, and holds them at *home*, which is where it
found them. It follows their steady *drift*, but not the *shimmer* of the air, and it ignores hot pixels.
Under cloud it keeps still, and afterward it knows the same stars again by their spacing. It also brings
them back after a *knock*, which is a sudden jump of the whole image, as when someone bumps the telescope.

It does three other jobs:
- **It dithers** when it's asked to, which means that it moves home by a few pixels between two exposures
  of the main camera. That camera's bad pixels then fall on different parts of the sky, so they drop out
  when the exposures are combined.
- **It measures the motors** when it's asked to, so you only need to describe them roughly.
- **It halts** if a motor is stuck, reversed or far too strong, so that it doesn't drive the stars away.

It has only been tried on simulated frames, and never yet on a real camera's.

## Running it

Build the server, and start it:

```sh
stet build
tmp/main --listen 127.0.0.1:7624
```

Each connection is one telescope. There's no sign-in or encryption, so listen on a network that you trust.

The controller below shows it three stars, which then move a pixel to the right and cloud over. Save it
as example.py, and run `python3 example.py` in another terminal.

```python
import math, socket, struct

def frame(drift, peak):
    def pixel(x, y):
        stars = [(14, 12), (48, 20), (30, 35)]
        return 500 + sum(peak * math.exp(-math.dist((x - drift, y), s) ** 2 / 4) for s in stars)
    return b"".join(struct.pack("<H", int(pixel(x, y))) for y in range(48) for x in range(64))

link = socket.create_connection(("127.0.0.1", 7624))
replies = link.makefile()
link.sendall(b"SETUP size=64x48 saturation=60000 ra=0.1,0 dec=0,0.1 limit=20\n")
print(replies.readline(), end="")
for number, pixels in enumerate([frame(0, 3000), frame(1, 3000), frame(1, 0)]):
    link.sendall(b"FRAME %d %d\n" % (number, len(pixels)) + pixels)
    print(replies.readline(), end="")
```

It prints these replies:

```text
READY bytes=6144 limit=20
NUDGE 0 0 0 locked stars=3 shift=0.00,0.00
NUDGE 1 -4 0 guiding stars=3 shift=1.00,0.00
NUDGE 2 0 0 clouded
```

The first frame chooses the guide stars. In the second they're a pixel off, so the server asks for four
steps backward on the first motor. That undoes part of the error, since some of it may be shimmer. The
third frame has no stars, so nothing moves.

A real controller does the same all night. It sends SETUP whenever it has pointed the telescope at
something new. Then it sends each frame, and makes the movement that it's given.

A frame of 256 by 256 pixels takes about 4 ms, and one of 2048 by 2048 with 3,000 stars about 0.4 s.
The costliest that we know take about 1.5 s.

## What to expect

Every frame gets exactly one answer, in whole steps and within the limit that you set. Nothing moves
unless at least three guide stars, and more than half of them, agree on where they've gone. A single
bright pixel is never chosen as a guide star.

The promises below are for an *ordinary night*:
- The stars shimmer together by up to 0.3 pixels (a standard deviation, in X and in Y), and drift
  steadily by up to 0.05 pixels a frame.
- Each movement is made by the next frame or the one after.
- A motor loses up to a pixel to slack when it reverses, and the limit lets it move a pixel or more in
  one answer.

They have exceptions, which are under [Limits](#limits).

### Halting

Once it has halted, no motor moves until you send CALIBRATE or SETUP. With the stars in view, and
starting from home:

- **A reversed motor** is halted before the stars are 25 pixels from home, and usually at 10 to 15.
- **A stuck motor** is halted within 30 frames of the stars being 3 pixels off along its axis, and often
  before they get there.
- **A motor that's far too strong** is halted once it keeps swinging the stars over 4 pixels to both sides.
- **Good motors aren't halted** for shimmer, slack, dithers, a cloud of any length or a single knock of any
  size. A motor is good if its steps are up to 30% longer or shorter than described.

### Measuring the motors

After CALIBRATE, keep sending frames and making the movements. Each motor is moved to and fro in turn,
by *trials* that take the stars at most 20 pixels. Its direction may be anything, and its step from a
quarter to four times what SETUP said. That takes about 100 frames in which enough stars agree, and at
most 150. It ends like this:

```text
NUDGE 97 0 0 calibrated stars=6 shift=3.91,2.84 ra=0.181204,0.238817 dec=0.031650,-0.024392
```

SETUP accepts those values as they're printed. If there's room for the trials, each is within a tenth of
its length of the truth, and usually within 3%. Guiding goes on with them, and brings the same stars home.

## The protocol

A line ends in LF or CR LF, and holds at most 256 bytes.

**`SETUP size=WxH saturation=N ra=X,Y dec=X,Y limit=N`** describes the telescope, in that order.

| Field | Meaning |
|-|-|
| `size` | A frame's width and height, each from 16 to 2048 pixels. |
| `saturation` | The value at which a pixel is full, from 1 to 65535. |
| `ra`, `dec` | The two motors, for right ascension and declination. Each value is how far the *stars* move in the image for one forward step of that motor. X runs along a row, and Y from one row to the next. A step is 0.0001 to 100 pixels long, and the two axes are at least 20 degrees apart. |
| `limit` | The most steps that one answer may ask of each motor, from 1 to 1000000. |

The reply is `READY bytes=N limit=N`, with the size of a frame, or `ERROR`, a code and a reason.
Either way the old setup, its stars, any dither and any measurements are forgotten, and any halt or
measuring ends. If the guide stars stay lost, only a new SETUP makes it choose others.

**`FRAME id bytes`** is followed by that many bytes. They're the pixels, row by row, in 16 bits each
with the low byte first. The id is any unsigned 64-bit number. The reply is
**`NUDGE id ra dec note`**: move each motor by that many steps, backward if it's negative.

| Note | Meaning | Steps |
|-|-|-|
| `locked` | The guide stars were chosen from this frame. | none |
| `guiding` | Enough of them agree on a shift. | a correction |
| `recovered` | They agree again, after being clouded or lost. | a correction |
| `limited` | They agree, and the correction was cut to the limit. | a correction |
| `calibrating` | They agree, and the motors are being measured. | a trial, of one motor at most |
| `calibrated` | They agree, and the measuring is done. | none |
| `halted` | They agree, but a motor disobeyed or couldn't be measured. | none |
| `clouded` | Too few stars can be seen. | none |
| `lost` | There are enough stars, but it can't be sure of the pattern. | none |
| `too-few-stars` | There aren't three good stars to choose yet. | none |
| `wrong-size` | The frame isn't the size that was set up. | none |
| `no-setup` | The connection has no accepted SETUP. | none |

The first seven are followed by `stars=N shift=X,Y`: how many guide stars agree, and how many pixels
they are from home. That's where they were chosen, until there's a dither.

**`DITHER X,Y`** makes home X,Y pixels from where the stars were chosen, so dithers don't add up. The
reply is `DITHERING`. The next correction comes with the whole move on top, to the nearest step. If
that's over the limit, it's `limited`, and the next ones order the rest as fast as the limit allows. A
dither doesn't end a halt.

These refusals are tried in order. Each has a reason, changes nothing, and leaves the connection open.

| Reply | When |
|-|-|
| `ERROR bad-dither` | It isn't followed by just two numbers from -20 to 20, written as in `ra`. |
| `ERROR no-stars` | No guide stars have been chosen. |
| `ERROR busy` | The motors are being measured. |
| `ERROR no-room` | Too few guide stars would be at least 8 pixels from the edge. Or too few would be whole, at the new home or after a move 30% longer than the one there from the present home. `DITHER 0,0` always has room. |

A star is *whole* if the edge doesn't cut it off, at the size that it had when it was chosen.

**`CALIBRATE`** starts measuring the motors afresh, and ends any halt. The reply is `CALIBRATING`. If no
guide stars have been chosen, it's `ERROR no-stars` and a reason, and nothing changes.

Any other line gets `ERROR bad-command`, as does any that isn't UTF-8, even a DITHER. A server with no
room says `ERROR full`. Both close the connection, and so does silence for 15 minutes, or for a minute
in the middle of a request.

## What's proved, and what's tested

The compiler has proved some rules for every possible input. The others are only tested, on simulated
frames. The proofs don't say that it guides well: a server that never moved the telescope would satisfy
them all. Reading the words and numbers in a request's line is only tested.

**Every frame gets exactly one answer.** It's proved that:
- Nothing in the server can panic, and working out a frame's answer always ends.
- Each request gets one reply before the next is read, and a frame takes exactly its own bytes.
- A frame's reply is one `NUDGE` line, with that frame's id.
- A request is only given up if the connection ends, or its work is canceled, as by a shutdown.

The proofs don't cover time or memory. A connection is ended if it takes over 256 MB, or computes for
10 s at a stretch. Tests show that the costliest frames that we know stay under both, and that a server
with 128 MB answers many of them at once, by having them take turns.

**Steps are whole, and within the limit.** It's proved that every answer keeps to the latest SETUP's
limit, and that only `guiding`, `recovered`, `limited` and `calibrating` come with any steps.

**Nothing moves when too few stars agree,** not even for a trial. It's proved that:
- Steps are only ordered if at least three guide stars, and more than half of them, agree on one shift.
  A guide star agrees if a star is found within 1.5 pixels of where that shift puts it. No star counts twice.
- There are three to twelve guide stars, at least 12 pixels apart, give or take rounding. Once
  they're chosen, no frame replaces them or moves their home.

The search for that shift isn't proved. Its result is checked on every frame, and refused if too few
stars agree or it's longer than any frame. The proofs take the code's word for which stars
a frame has, and for how distances are worked out. So it's only tested that a hot pixel can't *vote*, or
count as a star that agrees, when it leaks up to a tenth of its light into each neighbor.

**Once it has halted, no motor moves until CALIBRATE or SETUP.** It's proved that an answer of `halted`
leaves the connection halted, that no dither and no frame of any size ends that, and that no frame gets
steps meanwhile. When it halts, and that it goes on saying `halted`, is only tested.

**The stars are held where the latest accepted DITHER put them.** The proofs only cover remembering
where home is:
- Only SETUP or an accepted DITHER changes home, and a refused DITHER changes nothing.
- `DITHER 0,0` is never refused for lack of room.

It's only tested that the steps aim at that home and keep the stars there, and that a dither is ordered
in full, just once, and isn't mistaken for drift or a fault. DITHER's replies, the 8 pixels of room
and keeping the stars whole are only tested too.

**Measuring is bounded.** It's proved that:
- Each CALIBRATE leads to at most 149 answers of `calibrating`, and none of them moves both motors.
  Frames without the stars don't count, so it can wait for them all night.
- Guiding only takes up new `ra` and `dec` values from measuring when it answers `calibrated`.

How good those values are, how they're printed, the 20 pixels and stopping short of the edge are only
tested.

**A single bright pixel is never chosen.** It's proved that:
- Nothing is chosen from an even sky of any level with one bright pixel on it.
- On any sky, at least four of the nine pixels at a guide star's center are each brighter than seven
  eighths of the ring of pixels 8 away. So are those of any star that votes. This compares raw
  pixels, so it holds even if the sky is misjudged. Picking out those pixels is only tested.
- A guide star is chosen with no saturated pixel, and with no other found star that has a tenth of
  its light within 12 pixels. Which pixels are its own, and telling two stars apart, is only tested.

That noise, glow, hot pixels and warm rows and columns aren't chosen is only tested, and so is that
those lines have no vote. The tests have eleven kinds of sensor (among them clipped, 8-bit, banded and
color) under six kinds of sky (among them vignetted, a cloud's edge and a nebula).
NOTES.md says what can still pass for a star.

**The rest is only tested.** The tests show that:
- Good stars are found, centered, chosen and followed, and a whole star keeps its vote near the edge.
- The pattern is recognized, and other stars aren't mistaken for it, even in a cluster.
- Corrections go the right way, bring the stars home, and pass on less than half of the shimmer.
- Each answer has the right note, and the right `stars` and `shift` after it.

`stet prove --thorough` checks the proofs, and `stet test --thorough --scripts` runs the tests.
slow/clusters.py also tries 1,000 clusters on the built server. You have to run that one yourself, as
its first lines say.

## Limits

The odds here come from simulated nights, many of them at the extremes of an ordinary one. NOTES.md has
the limits on stars, cameras and recognizing the pattern.

### A faulty motor can be halted late

- After a knock in the first six frames of guiding, a stuck motor's halt can take 70 frames more, since
  until then it may be a fast drift. That's 100 clear frames in all, if the stars stay off. A dither that
  early can do the same. After such a knock, a reversed motor may be halted a frame or so later.
- A knock in mid-exposure shows over two frames, and counts as one. So after any knock, a reversed motor
  may take a frame more to be halted.
- If a reversed motor's steps are also 30% too long, and the limit is wide, the stars go a few pixels past
  25 on rare nights. If its steps are two to four times too long, it can be several times as far.
- Later dithers seldom delay a halt. They do on about 2 nights in 100, with a large one every 10 frames
  and a tight limit.
- A reversed or overstrong motor makes the whole of a dither before it can be judged. That can take the
  stars 50 pixels from home, or out of the frame, so that the answer is `clouded` and not `halted`.
- A dither just after a cloud can delay a stuck motor's halt by about 200 frames, if the stars slipped.
- Brief clouds can delay a halt too. If clouds of six frames or more keep coming, a stuck or reversed
  motor may never be halted.

All of the promises about halting are less sure for steps of several pixels, above all if the axes are
also close to 20 degrees apart.

### Good motors can be halted on a night that isn't ordinary

| With good motors | What to expect |
|-|-|
| A steady drift is within the limit, and is there from the lock on. | It keeps guiding. |
| That drift keeps the stars from home for 100 clear frames. | It may halt. That takes a drift within about 0.1 pixels a frame of the limit, or one of 4 or more with only some movements late. |
| Dithers come under about 20 frames apart in a fast drift, even one of a pixel a frame. | It may halt. |
| A knock comes while a fast drift, such as 2 pixels a frame, is still being learned. | It may halt. |
| A drift of about a pixel a frame or more sets in later. | It may halt, with cloud or without. |
| A drift outruns the limit. | It says `limited`, and then halts. |
| The stars drift under broken cloud, and the clear frames can undo that with three fifths of the limit. | It keeps guiding, though the stars may lag. |
| A gust of three or more frames takes the stars 10 pixels off. | It probably halts. |
| A gust holds them 1.5 pixels or more off for 28 frames. | It probably halts. |
| A gust is smaller or shorter than those. | It keeps guiding. |

### A dither can strand the stars at the edge

An accepted dither leaves room for the stars as they were when they were chosen. Too many can still be
cut off if:
- Worse air or a clearer sky makes them larger.
- They're knocked, or they drift under a cloud or while the motors are being measured.
- A motor is reversed, points elsewhere than described, or has steps over 30% too long.
- The steps are overlong on `DITHER 0,0`, or on a dither that's sent before the stars are at the present home.
- A star's halo seems to grow as it moves, while the dither and the steps are both at their limit. That's rare.

The answer is then `clouded` or `lost`, until the telescope is moved back or gets a new SETUP. Even
`DITHER 0,0` moves nothing while too few stars agree.

### Measuring can fail

- The trials stop short where the edge would leave too few stars. They need about 8 pixels of room to
  both sides, or 5 to one and plenty to the other.
- The drift isn't corrected meanwhile, so it can still carry off stars that are close to the edge. One of
  half a pixel a frame can take them all, which leaves it `clouded` and still measuring.
- It ends in `halted` if a motor is stuck, there's too little room, the air is too rough, or SETUP would
  refuse the results. It also does on about one night in 500 when long clouds keep interrupting.
- It ends in `halted` if a step is described as over 4.75 pixels long. That one step could be four times
  as long, and with a pixel of slack take the stars more than 20 pixels.
- A knock while it's measuring is usually seen through, but may send the trials further. One in 25 ends
  in `halted`, and one in 400 leaves a value off by more than a tenth (one in 100, in mid-exposure).
