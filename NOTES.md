# Notes

## Rules that must always hold
1. My crop never includes anything outside the picture, within rounding.
2. Straightening zooms in only as much as it has to.
3. A round trip gives me exactly the edit that I had: the dial turned away and back, four quarter
   turns, the same flip twice, my fingers brought back to where they began, or a cancel. README.md's
   slider, moved away and back without letting go, gives me the crop that I had, within rounding.
4. I never get an output or export that's smaller than the minimum, or of another shape than I chose.
5. My export is never wider or higher than my box. If the box has the ratio that I chose, and is no
   larger than the crop, any export that I get is exactly the box's size.
6. What I see in the frame is what I get in the output.
7. An edit that I save and rebuild behaves exactly as the one that I saved.
8. However small the frame is, a press in its middle never resizes it, and each of its eight handles
   can be taken where it's drawn.
9. An edge that isn't ahead of my handle never stops it while the frame can slide clear, and nothing
   jumps.
10. What's between my fingers stays between them, within rounding, unless the picture's edge stops it.
11. Zooming without a twist never changes the angle or, beyond rounding, the crop's shape, and never
    makes a full-size output fail that worked before.
12. With README.md's gesture code, the finger left after a pinch never resizes my crop, and a twist
    begun within the widest angle never makes a working full-size output fail.

## Other rules
These are the ones that neither SPEC.md nor README.md gives.

### The dial and ratios
- Once the dial has taken a side of a free crop down to the minimum, that side stays, and the other
  one gives way.
- An angle within a ten-billionth of a degree of level, or of any right angle, acts as exactly that.
  `angle()` still returns what was set.
- A dial that's pressed at an angle beyond its limit may go as far out as that angle, and no further.
- Choosing a ratio keeps the intended center and area, as far as they fit. Going back to free keeps
  the ratio's shape, and any size that the minimum added to it, until the next resize. If that would
  take a side of the intended crop past 1e15, it's scaled down to there, so that it can be set again.

### Outputs
- An output's sides are rounded down about the crop's center. A level crop at full size also moves
  up to half a pixel, onto the source's grid.
- A side is compared with the minimum once it's rounded down, so missing by under a pixel is still
  missing. A picture of 1366 by 768, with that as its minimum, has too few pixels at 16:9.

### Presses, drags and handles
- With a reach of 0, a side has no thickness, so rounding decides whether a press on a drawn handle
  takes it. A frame too small for the screen's floats has its handles drawn on its middle, and the
  middle wins.
- Changing the view doesn't end a drag. While the frame, the picture or a handle is held, and during
  a pinch, the overlay keeps to the old view.
- A resize makes the frame on screen the intended crop. A drag that moves nothing, such as a tap,
  leaves the intended crop alone.
- A handle asks for a size with the opposite side or corner in place. Under a ratio, it keeps to the
  line from the opposite handle, so an edge spreads evenly.
- A size is allowed if it meets the minimum and, after any slide, is inside the picture, so a handle
  never crosses the opposite one. Any handle but a free corner goes toward the size that it asks
  for, as far as is allowed.
- A corner only slides the frame toward itself, and no handle slides it to clear an edge that's
  ahead. Within a ten-billionth of a degree of 45, a side has two edges ahead.

### Pinches
- Each position of a pinch is measured from where it began, and gives a zoom, then a twist, and then
  a move.
- The zoom divides the size of the crop that showed at the start by the fingers' distance over their
  starting distance. Its largest size is the one that fits anywhere at the starting angle. A factor
  within a trillionth of 1 counts as 1, and a side that's over the minimum by under 1e-14 of the
  picture's diagonal counts as at it.
- The twist is how far the line between the fingers has turned on screen, the shorter way. A half
  turn, to within a ten-billionth of a degree, is clockwise. It follows the dial's rules for its
  limit and for the crop.
- The move takes the point that began midway between the fingers to their midpoint, also when the
  zoom has stopped. If the crop would then leave the picture, it takes the nearest place inside.
- Fingers that begin on one spot only move the picture. Fingers that meet later zoom all the way
  out, with no twist.
- If a twist changes the frame's shape, the frame is centered where it was on screen, and as large
  as fits there.
- A dial that takes over from a pinch, even by way of other drags, keeps the frame in place as the
  pinch did. Any other dial fits the view as it turns.
- If a zoom changed the size, that size, before any twist, and the final center become the intended
  crop. Otherwise the intended size stays, and so does the intended center if it gives the same crop.
