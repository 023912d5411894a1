# Reviews

Bugs 1, 2 and 7, the crossings in bug 8 and the first known gap have since been fixed. The owner accepts
the other findings as limits, and README.md or NOTES.md gives each of them.

## 2027-01-08, at abc965e

I drove the built server with a simulated camera and mount, for about 7,000 short nights. They had random
fields, dithers at the limit and near the edge, late, slack, long, short, stuck and reversed motors, drift,
knocks, clouds and measuring. I also tried odd and overlong lines, repeated and pipelined requests, a frame
cut short, a stranger, 16 callers at once, a restart, and frames of 2048 by 2048 (1.5 s at worst).
No whole frame went unanswered while it ran, and no answer broke the limit.

Unless it says otherwise, each case begins with `SETUP size=128x128 saturation=60000 ra=0.1,0 dec=0,0.1
limit=500`, and frame 0 locks onto the six stars of test/telescope.py. Stars are Gaussian, 3 pixels wide at
half height, and 20,000 above a sky of 1,000. There's no noise, shimmer, drift or slack. The motors are as
described, and each movement is made by the next frame.

### Bugs, worst first

1. **A faint neighbor near the edge hides a whole guide star, and guiding stops for the night.**
   - Input: stars at 40,40 and 60,90 and 118,60, and one with a peak of 700 at 124,59. It's an ordinary
     night: noise of 10, shimmer of 0.3, and a drift of 0.04,0.03.
   - Right: `guiding`, as on 20 of 20 nights without the faint star. The guide star was accepted as isolated,
     and is 9 pixels from the edge, which doesn't cut it off.
   - Got: `locked stars=3`, and soon `clouded` for good under a clear sky, on 20 of 20 nights. By frame 200
     the stars had drifted 10 pixels.
   - A dither does it too, with no noise, shimmer or drift. Put those two at 112,60 and 118,59.
     `DITHER 6.5,0` is accepted and made exactly. The next 299 answers are `clouded`, and `DITHER 0,0`
     doesn't help. NOTES.md only warns of wider stars and overlong steps.
2. **Good motors are halted for a steady drift under broken cloud.**
   - Input: `limit=50`, a drift of 0.5,0 from the lock on, and every even frame after the lock is blank.
   - Right: no halt. The drift is a tenth of the limit. README.md says that a halt takes a drift near the
     limit, one of 4 or more, or dithers. NOTES.md only says that the stars lag.
   - Got: `NUDGE 201 0 0 halted stars=6 shift=2.30,0.00`. A drift of 0.3 is halted too, and 0.2 isn't. A drift
     of 2 with only every fourth frame blank is halted at frame 133, and on 3 of 80 shimmering nights with
     30% of the frames blank at random.
3. **Good motors are halted for one early knock during a steady drift.**
   - Input: `limit=50`, a drift of 2,0 from the lock on, and a knock of -4,0 between frames 2 and 3.
   - Right: guiding. The ticket wants this drift followed, with a stuck motor halted later if the two can't
     be told apart. README.md gives it 100 clear frames. Without the knock it isn't halted.
   - Got: `NUDGE 28 0 0 halted stars=6 shift=1.90,0.00`, while the stars were coming home by 0.1 a frame.
     Knocks of -8 and -15 do it too, also with late movements.
4. **A stuck motor is halted 200 frames late, if a dither follows a cloud.**
   - Input: a drift of 0,0.03. Dec sticks after frame 40. Frames 41 to 60 are blank, and the stars slip 2,0
     meanwhile. `DITHER 0,4` follows frame 61.
   - Right: `halted` by frame 92, since frame 62 has `shift=1.00,-3.34`. README.md promises 30 frames, and
     its longest delay is 100. NOTES.md's pause of 80 is for stars that rush off, and these didn't. By its
     rule 9, a dither is never mistaken for drift.
   - Got: `guiding` until frame 265, with 3,271 dec steps ordered (327 pixels). With no drift it's halted
     at frame 147. With no slip, or no cloud, it's halted in time. On shimmering nights with a dither of
     4 pixels just after the cloud, and no added slip, 9 halts of 80 were late.
5. **CALIBRATE makes the rest of a limited dither ease in.** This one is small.
   - Input: `limit=50`, ten frames, `DITHER 20,0`, one frame (steps `50 0`), and CALIBRATE.
   - Right: 50, 50 and 50 steps after `calibrated`. NOTES.md says that a dither outlasts measuring, and that
     the rest is ordered as fast as it may be.
   - Got: 50, 50, 28, 10, 5 and so on.
6. **A DITHER that isn't UTF-8 closes the connection.** This one is small too, but loses the guide stars.
   - Input: `DITHER 1,1` and then the byte A0, which is Latin-1's no-break space.
   - Right: `ERROR bad-dither`, with the connection left open, as the ticket says.
   - Got: `ERROR bad-command`, and it was closed.

### Known gaps, for the owner to decide

README.md or NOTES.md allows each of these, but each could cost a night.

- **Should an accepted dither be able to lose the stars for good?** With stars at 40,40 and 60,90 and 99,60,
  and steps 30% too long, `DITHER 20,0` leaves it `clouded`. So does `DITHER 7,0` with exact steps, if the
  last is at 112,60 and they're 5 pixels wide. `DITHER 0,0` is then accepted, but moves nothing. On random
  fields with up to six large dithers, 23 nights of 207 were stranded with steps 30% too long, 4 of 214 with
  15%, and none of 406 with exact steps.
- **Should enough guide stars in plain view stay `lost` after a dither?** Take `size=64x64`, with stars at
  12,12 and 14,48 and 27,29 and 50,14 and 52,46, and one outside at -9,30. After `DITHER 20,0` it guides on
  three. After a cloud and a slip of 0,6, it's `lost` for all of the next 100 frames, though those three are
  well inside. Without the dither it recovers. NOTES.md allows refusing a match that may be chance.
- **Should a faulty motor go unhalted under broken cloud?** With `limit=50`, a drift of 0.04,0.03, and three
  clear frames to six blank ones, a reversed dec drove the stars out of the frame. With 25 clear to six
  blank, a stuck one got `limited` 711 times in 1,000 frames. Neither was ever `halted`.
- **Should dithers halt good motors?** With `limit=50`, a drift of 1,0, and `DITHER 0,3` and `DITHER 0,-3` in
  turn every three frames, frame 100 is `halted`. README.md warns of it, but the ticket says "never".
- **Should a reversed motor get a whole dither?** `DITHER 0,20` left the stars 50 pixels from home. With a
  dither of 15, 12 nights of 80 ended in `clouded`, and not `halted`.
- **Should CALIBRATE let a drift carry the stars off?** One of 0.5,0, which was being followed well, left it
  `clouded` on 80 nights of 80, with neither `calibrated` nor `halted`.

## 2027-01-08, at f2c9656

The code hasn't changed, so the six bugs above are still open. This review looked mostly at the camera and
the sky: star clusters, close pairs, hot pixels and clumps, bad rows and columns, color sensors, haze,
moonlight, changing seeing, and a field that turns. It drove the built server for over 10,000 short nights.

These were fine:
- 3,000 nights with turned, slanted and unequal axes, and steps from 0.003 to 1 pixel. Good motors weren't
  halted, stuck and reversed ones were caught in time, and swapped or turned ones kept the stars within
  25 pixels. Every CALIBRATE was within a tenth.
- Four nights of 100,000 frames, with slack, and steps 30% off.
- Hot pixels on up to 3% of the sensor, and one or two of them anywhere on a guide star.
- Frames of 2048 by 2048 with the dawn, the moon, a globular cluster or 60,000 stars (0.8 s at worst).
- Lines of 255 to 257 bytes, the edges of SETUP's motor values, and a frame that stalls.

The cases begin as in the review above. An *ordinary night* adds noise of 10, shimmer of 0.3, and a drift
of 0.04,0.03.

### Bugs, worst first

7. **In a star cluster, other stars are taken for the guide stars, and it stays on them.**
   - Input: `size=512x512` and `limit=50`. Frame 0 is hazy, and has just the stars at 240,240 and 270,250
     and 250,280. From frame 1 there are 60 more, with peaks of 1,000. With Python's `r = random.Random(55)`,
     each one's X and then Y is `256 + r.uniform(-150, 150) / 2`, and any within 12 pixels of the first three
     is drawn again. A cloud hides the star at 240,240 in frames 4 to 23.
   - Right: `lost` or `clouded` with no steps, and then `recovered`, by rules 3 and 5 of NOTES.md. It allows
     a chance match once in a thousand frames, and says that the worst measured is three times that.
   - Got: `NUDGE 4 -33 50 limited stars=3 shift=35.83,-54.26`. It moved the telescope 65 pixels. With all
     three guide stars back in plain view, the next 200 answers were `guiding`, and it stayed there.
   - Frame 4 had a false match for 22 of the seeds 0 to 999, and 13 of those stayed wrong like this. With
     the 60 stars spread over the whole frame, there was one. It also happened on 9 of 200 ordinary nights
     on which it locked through haze onto a cluster of 150, and then a cloud's edge crossed it.
8. **Where warm rows and columns cross, it finds guide stars under a full cloud, and moves by them.**
   - Input: an ordinary night with `limit=50`. Columns 20 and 105 and rows 20 and 108 each read 100 too high,
     so their four crossings read 200 too high. The first 30 frames have no stars, and the next 300 have the six.
   - Right: `too-few-stars` until the cloud clears, and then a lock on real stars. A crossing is a single
     brightest pixel, and isn't among the things that NOTES.md says can pass for a star.
   - Got: `locked` under the cloud on 20 of 20 nights. Seven of them then said `guiding` or `recovered` in
     all 300 clear frames, and left the telescope 32 to 94 pixels off. The drift alone would be 17.
   - Lines that are 70 or 80 too high do it as often, and those of 50 or 150 don't. A hot clump of 2 by 3,
     which is smaller than NOTES.md allows, was also chosen from 6 of 100 frames with that noise.
9. **A dither beside a small hot clump, or onto a dead column, stops the guiding.**
   - Input: stars at 40,40 and 60,90 and 100,60. The four pixels from 72,90 to 73,91 read 65535.
     `DITHER 8,0` leaves the second star in plain view, 4.5 pixels from them.
   - Right: `guiding`, since hot pixels are to be ignored, and the stars held where DITHER put them. NOTES.md
     only takes the vote from a sharp, faint star that's on a hot pixel. This one is bright.
   - Got: `DITHERING`, the move, and then `lost` for all of the next 299 frames. `DITHER 0,0` doesn't help.
     On ten ordinary nights, 283 to 292 of 300 frames had no match, and without the clump none.
   - With no clump, but column 64 reading 0, `DITHER 4,0` does the same. On ordinary nights that cost 200 to
     242 frames of 300. A dead row does it too.

### Known gaps, for the owner to decide

README.md or NOTES.md allows each of these, or doesn't speak of it, but each could cost a night.

- **Should it guide on bad pixels without a warning?** Take three clumps of 3 by 3 that read 5,000 too high,
  and a first frame that's clouded. It locks onto them, and says `guiding stars=3 shift=0.00,0.00` while the
  six real stars drift 15 pixels in 300 frames.
- **Should faint guide stars be able to silence bright ones?** With five bright stars and seven with peaks
  of 150, it chooses all twelve. Haze that leaves a fifth of the light gave `clouded` for 200 frames of 200.
  Without the seven, it guides through all of them.
- **Should a color camera need such bright stars?** With red pixels reading 0.6 of the green ones, and blue
  0.4, stars with peaks of 5,000 over noise of 10 were never chosen. Without the filter, 100 is enough.
  Stars of 10,000 that are 2 pixels wide are chosen, but most clear frames are then `clouded` or `lost`.
- **Should a field that turns a little be `lost`?** Six stars spread over 2048 by 2048 were `lost` once the
  field had turned 0.14 degrees, as it can if the mount's pole is a little off. At 512 by 512 it took 0.56.
