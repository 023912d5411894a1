# Notes

## Rules that must always hold
1. Every frame that I send gets exactly one answer, in the order I sent them.
2. A motor is only ever asked for whole steps, and never more than the limit that we agreed, whether
   for a correction or a trial.
3. The telescope isn't moved when too few stars agree, as under a cloud, not even for a trial. No star
   counts twice.
4. A single bright pixel is never chosen as a guide star, and nor is a saturated or crowded star.
   Warm rows and columns never pass for stars: their crossings aren't chosen, and have no vote.
   The rare stray votes that remain are under "Bad pixels and cameras".
5. The stars are brought back home, even after they've been lost, and other stars aren't mistaken for
   them. Home is where they were chosen, or where the latest accepted DITHER put them, until SETUP.
6. The telescope follows real drift, and doesn't chase the shimmer of the air.
7. Once it has halted, no motor moves until I send CALIBRATE or SETUP.
8. A dither is ordered once, and is never mistaken for drift or for a faulty motor. README.md gives the
   limits of that: just after a cloud, and with frequent dithers in a fast drift.
9. Good motors aren't halted for a single knock while guiding, even if it shows over two frames, or for
   a drift well within the limit under broken cloud. The exception is an early knock in a fast drift.
10. A guide star that's whole doesn't lose its vote to the edge, and a dither is refused unless it
    leaves enough of them whole or is `DITHER 0,0`.

## Other rules that a user would notice

### Choosing guide stars
- Guide stars come from the first frame that has three good ones, among its 500 brightest stars. So a
  field with only one or two usable stars is never guided. Nor is a frame under about 32 by 32 pixels,
  though SETUP takes it. Both get `too-few-stars` all night.
- Guide stars don't outlive their connection. A new one chooses its own, and holds them where they are.
- A guide star is round, at least 8 pixels from the edge, and 15 times as bright as its noise. It also
  has to stand well above the pixels 8 away from it, so a faint, soft star is passed over.
- It may be up to 15 pixels wide at half its height. From about 17 they're often passed over, and at 19 a
  field seldom locks. One that's less than about 1.5 wide looks like a hot pixel, so such a camera needs
  defocusing.
- A round, isolated knot of cloud or nebula that's no wider than a guide star can be chosen too. On a very
  quiet sensor, so can the top of a somewhat wider one. A wider one can vote, if it's where a guide star
  should be.
- Stars whose light touches are told apart if it dips to half of the fainter one's between them. A star
  whose companion blends into it counts as isolated, unless it looks oval. So a companion with an eighth
  of its light goes unnoticed within about two star widths.
- The sky is measured in tiles of about 32 pixels. Bright glow that curves sharply within a few tiles
  can pull on the stars in it, and hides those that are fainter than what it adds.

### Which stars vote
- Faint guide stars count as much as bright ones. So haze that hides half of them gives `clouded`, however
  bright the rest are.
- A guide star that later saturates is still followed.
- One that the edge cuts off has no vote. That means that its own light shows above the noise on the
  outermost pixel, and not just a neighbor's.
- A star has no vote if it's no brighter than the unevenness of the sky around it, as on a cloud's steep edge.

### Bad pixels and cameras
- Bad pixels are judged by their shape, with no dark frame. So a solid clump of 2 by 4 or 3 by 3 passes
  for a star. So does a hot pixel in a frame that isn't raw, but has been smoothed, and now and then a
  clump of 2 by 3. If it locks onto such clumps, it says `guiding` while the real stars drift.
- A sharp, faint star that's on a hot pixel has no vote, since it looks like that pixel's leak.
- Any guide star can lose its vote within about 5 pixels of a hot clump, or on a dead row or column. If a
  dither puts it there and that leaves too few, it stays `lost`, even after `DITHER 0,0`.
- A star that's on a warm row or column still counts. A very warm crossing can crowd a star, or pull
  on its center.
- Noise on a faint band of two or three warm lines can get a stray vote, if the camera's black is well
  above the sky. So can a warm line on a steep glow. That's a few such frames in 1,000.
- A color camera with strong filters needs very bright stars, and may lose sharp ones. With red at 0.6 of
  green and blue at 0.4, a star 500 times the noise isn't chosen.
- A frame of the wrong size is skipped, and the guide stars are kept.

### Recognizing the pattern
- A match within 5 pixels of where the stars are expected is preferred, unless more of them fit one
  star along, as in a row. A match elsewhere is refused if another shift fits as well.
- Any match is refused if unrelated stars would give one more than about once in a thousand frames.
  (The worst that we've measured is three times.) That goes by how thick the stars are around
  it, so it holds in a cluster too. It counts in a match's favor that its stars are the brightest, or
  that the first frame's other stars fit too.
- By those odds, a few guide stars in plain view can stay `lost` after a slip, as when a dither has
  taken the others out of the frame.
- The field mustn't turn. Stars spread over 2048 pixels are `lost` at about 0.14 degrees, and over 512 at 0.56.

### Corrections and drift
- A large error is corrected by about half in each answer, and a small one by about a quarter.
- When the limit applies, both motors are cut back alike, so the correction keeps its direction.
- Movements that are made four frames late set the telescope swinging.
- The drift's rate is learned for each frame and not each second, so frames should be evenly spaced.
- It isn't learned across a cloud, unless clouds of five frames or fewer keep coming. After such brief
  clouds, each correction also allows for the drift under the next.
- It isn't learned while a dither is being ordered, or from the two frames after that. It's learned afresh
  after a CALIBRATE.

### Dithering
- A dither waits for the first answer that may carry a correction, so it outlasts clouds and measuring.
  One that's sent during a halt moves home, and is ordered once CALIBRATE has measured the motors.
- If CALIBRATE interrupts a limited dither, the rest is eased in like a correction.
- Room for a dither is judged from where all the guide stars were chosen, whichever are in sight. The
  edge is the center of the outermost pixel. A star's outline changes a little as it moves, so a dither
  keeps it up to 2 pixels short of that.
- A dither's extra 30% is measured from the present home, even if the stars haven't got there yet. So two
  dithers with no frame between them can go further than one.

### Halting
- Motors are judged on the last 28 clear frames. Six frames in a row without the stars start that again.
- A stuck motor isn't halted while the stars stay within 1.5 pixels of home. It's asked for more and
  more meanwhile, so it can overshoot if it's freed.
- Stuck motors aren't looked for in the 80 frames after the stars rush off as guiding begins or resumes,
  since a fast drift looks the same until it's learned.
- No motor is halted while good ones and a steady drift since the lock would explain the last 15
  clear frames. That lasts until the stars have been off home for 100 clear frames, or until CALIBRATE.

### Measuring the motors
- A second CALIBRATE takes SETUP's values as the description, and not the last results.
