# Reviews

## 2027-01-08, at abc965e

I drove the built server with a simulated camera and mount, for about 7,000 short nights. They had random
fields, dithers at the limit and near the edge, late, slack, long, short, stuck and reversed motors, drift,
knocks, clouds and measuring. I also tried odd and overlong lines, repeated and pipelined requests, a frame
cut short, a stranger, 16 callers at once, a restart, and frames of 2048 by 2048 (1.5 s at worst).
No whole frame went unanswered while it ran, and no answer broke the limit.

Unless it says otherwise, each case begins with `SETUP size=128x128 saturation=60000 ra=0.1,0 dec=0,0.1
limit=500`, and frame 0 locks onto the six stars of test/telescope.py. Stars are Gaussian, 3 pixels wide at
half height, and 20,000 above a sky of 1,000. There's no noise, shimmer, drift or slack. The motors are as
described, and each movement is made by the next frame.

### Bugs, worst first

1. **A faint neighbor near the edge hides a whole guide star, and guiding stops for the night.**
   - Input: stars at 40,40 and 60,90 and 118,60, and one with a peak of 700 at 124,59. It's an ordinary
     night: noise of 10, shimmer of 0.3, and a drift of 0.04,0.03.
   - Right: `guiding`, as on 20 of 20 nights without the faint star. The guide star was accepted as isolated,
     and is 9 pixels from the edge, which doesn't cut it off.
   - Got: `locked stars=3`, and soon `clouded` for good under a clear sky, on 20 of 20 nights. By frame 200
     the stars had drifted 10 pixels.
   - A dither does it too, with no noise, shimmer or drift. Put those two at 112,60 and 118,59.
     `DITHER 6.5,0` is accepted and made exactly. The next 299 answers are `clouded`, and `DITHER 0,0`
     doesn't help. NOTES.md only warns of wider stars and overlong steps.
2. **Good motors are halted for a steady drift under broken cloud.**
   - Input: `limit=50`, a drift of 0.5,0 from the lock on, and every even frame after the lock is blank.
   - Right: no halt. The drift is a tenth of the limit. README.md says that a halt takes a drift near the
     limit, one of 4 or more, or dithers. NOTES.md only says that the stars lag.
   - Got: `NUDGE 201 0 0 halted stars=6 shift=2.30,0.00`. A drift of 0.3 is halted too, and 0.2 isn't. A drift
     of 2 with only every fourth frame blank is halted at frame 133, and on 3 of 80 shimmering nights with
     30% of the frames blank at random.
3. **Good motors are halted for one early knock during a steady drift.**
   - Input: `limit=50`, a drift of 2,0 from the lock on, and a knock of -4,0 between frames 2 and 3.
   - Right: guiding. The ticket wants this drift followed, with a stuck motor halted later if the two can't
     be told apart. README.md gives it 100 clear frames. Without the knock it isn't halted.
   - Got: `NUDGE 28 0 0 halted stars=6 shift=1.90,0.00`, while the stars were coming home by 0.1 a frame.
     Knocks of -8 and -15 do it too, also with late movements.
4. **A stuck motor is halted 200 frames late, if a dither follows a cloud.**
   - Input: a drift of 0,0.03. Dec sticks after frame 40. Frames 41 to 60 are blank, and the stars slip 2,0
     meanwhile. `DITHER 0,4` follows frame 61.
   - Right: `halted` by frame 92, since frame 62 has `shift=1.00,-3.34`. README.md promises 30 frames, and
     its longest delay is 100. NOTES.md's pause of 80 is for stars that rush off, and these didn't. By its
     rule 9, a dither is never mistaken for drift.
   - Got: `guiding` until frame 265, with 3,271 dec steps ordered (327 pixels). With no drift it's halted
     at frame 147. With no slip, or no cloud, it's halted in time. On shimmering nights with a dither of
     4 pixels just after the cloud, and no added slip, 9 halts of 80 were late.
5. **CALIBRATE makes the rest of a limited dither ease in.** This one is small.
   - Input: `limit=50`, ten frames, `DITHER 20,0`, one frame (steps `50 0`), and CALIBRATE.
   - Right: 50, 50 and 50 steps after `calibrated`. NOTES.md says that a dither outlasts measuring, and that
     the rest is ordered as fast as it may be.
   - Got: 50, 50, 28, 10, 5 and so on.
6. **A DITHER that isn't UTF-8 closes the connection.** This one is small too, but loses the guide stars.
   - Input: `DITHER 1,1` and then the byte A0, which is Latin-1's no-break space.
   - Right: `ERROR bad-dither`, with the connection left open, as the ticket says.
   - Got: `ERROR bad-command`, and it was closed.

### Known gaps, for the owner to decide

README.md or NOTES.md allows each of these, but each could cost a night.

- **Should an accepted dither be able to lose the stars for good?** With stars at 40,40 and 60,90 and 99,60,
  and steps 30% too long, `DITHER 20,0` leaves it `clouded`. So does `DITHER 7,0` with exact steps, if the
  last is at 112,60 and they're 5 pixels wide. `DITHER 0,0` is then accepted, but moves nothing. On random
  fields with up to six large dithers, 23 nights of 207 were stranded with steps 30% too long, 4 of 214 with
  15%, and none of 406 with exact steps.
- **Should enough guide stars in plain view stay `lost` after a dither?** Take `size=64x64`, with stars at
  12,12 and 14,48 and 27,29 and 50,14 and 52,46, and one outside at -9,30. After `DITHER 20,0` it guides on
  three. After a cloud and a slip of 0,6, it's `lost` for all of the next 100 frames, though those three are
  well inside. Without the dither it recovers. NOTES.md allows refusing a match that may be chance.
- **Should a faulty motor go unhalted under broken cloud?** With `limit=50`, a drift of 0.04,0.03, and three
  clear frames to six blank ones, a reversed dec drove the stars out of the frame. With 25 clear to six
  blank, a stuck one got `limited` 711 times in 1,000 frames. Neither was ever `halted`.
- **Should dithers halt good motors?** With `limit=50`, a drift of 1,0, and `DITHER 0,3` and `DITHER 0,-3` in
  turn every three frames, frame 100 is `halted`. README.md warns of it, but the ticket says "never".
- **Should a reversed motor get a whole dither?** `DITHER 0,20` left the stars 50 pixels from home. With a
  dither of 15, 12 nights of 80 ended in `clouded`, and not `halted`.
- **Should CALIBRATE let a drift carry the stars off?** One of 0.5,0, which was being followed well, left it
  `clouded` on 80 nights of 80, with neither `calibrated` nor `halted`.
