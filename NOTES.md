# Notes

## Open questions about the spec
SPEC.md is a brief, so these are our decisions until the owner says otherwise.
- **How few stars are too few?** Fewer than three, or no more than half of the guide stars. So a
  field with only one or two usable stars is never guided.
- **Should it choose new stars when the old ones stay lost?** It doesn't, since that would shift the
  picture in the middle of an exposure. The controller asks for new ones by sending SETUP again.
- **Should the guide stars outlive a dropped connection?** They don't. A new connection chooses its
  own, and holds them where it finds them.
- **Is the limit for each motor, or for both together?** For each motor, in each answer.

## Rules that must always hold
1. Every frame that I send gets exactly one answer, in the order I sent them.
2. A motor is only ever asked for whole steps, and never more than the limit that we agreed.
3. The telescope isn't moved when too few stars agree, as under a cloud.
4. A single bright pixel is never chosen as a guide star, and nor is a saturated or crowded star.
5. The stars are brought back to where they were chosen, even after they've been lost, and other
   stars aren't mistaken for them.
6. The telescope follows real drift, and doesn't chase the shimmer of the air.
