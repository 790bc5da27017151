# Notes

## Open question
May an edge handle under a ratio also slide the frame toward itself? It only slides along the
opposite side, as its ticket says, so a tilt can still freeze it in a corner of the picture. A 4:3
crop of 1200 by 900 in the top left corner can't be widened by its right edge at -0.1 degrees: the
picture's left edge needs it to slide up, and the top is in the way. Its bottom right corner works.

## Rules that must always hold
1. My crop never includes anything outside the picture, within rounding.
2. Straightening zooms in only as much as it has to.
3. If I turn the dial away and back, I get the crop that I had.
4. Four quarter turns, or the same flip twice, give me exactly the crop that I had.
5. I never get an output or export that's smaller than the minimum, or of another shape than I chose.
6. What I see in the frame is what I get in the output.
7. However small the frame is, a press in its middle never resizes it, and each of its eight handles
   can be taken where it's drawn.
8. An edit that I save and rebuild behaves exactly as the one that I saved.
9. What's between my fingers stays between them, within rounding, unless the picture's edge stops it.
10. If I bring my fingers back to where they began, or cancel, I have exactly the edit that I had.
11. Zooming without a twist never changes the angle or, beyond rounding, the crop's shape, and never
    makes a full-size output fail that worked before.
12. My export is never wider or higher than the box that I gave.
13. If I chose a ratio, and my box has that ratio and is no larger than the crop, any export that I
    get is exactly the box's size.
14. An edge that isn't ahead of my handle never stops it while the frame can slide clear, and nothing
    jumps.
15. With README.md's gesture code, the finger left after a pinch never resizes my crop, and a twist
    begun within the widest angle never makes a working full-size output fail.
16. If I move README.md's slider away and back without letting go, I have the crop that I had, within
    rounding.

## Other rules
- A rotation slides the crop first, and enlarges the picture only if the crop fits nowhere.
- The dial keeps the crop's shape, with one exception: once a side of a free crop is down to the
  minimum, that side stays, and the other one gives way.
- An angle within a ten-billionth of a degree of level, or of any right angle, acts as exactly that.
  `angle()` still returns what was set.
- Choosing a ratio keeps the intended center and area, as far as they fit. Going back to free keeps
  the ratio's shape until the next resize. If that would take a side of the intended crop past 1e15,
  it's scaled down to there, so that it can be set again.
- `:ratio` and `:original` turn with the picture. `:fixed` doesn't, and nor does the minimum size,
  which belongs to the output.
- A ratio that misses the minimum by under a pixel still misses it. A picture of 1366 by 768, with
  that as its minimum, has too few pixels at 16:9.
- The output's sides are rounded down to whole pixels, about the crop's center, so a ratio holds to
  within a pixel. A level crop at full size also moves up to half a pixel, onto the source's grid.
- An export to a box is the full-size output if that fits. Otherwise the crop itself, before any
  rounding, is scaled down until it just fits. The box doesn't turn with the picture.
- Where the full-size output fails, an export fails in the same way, whatever the box. Otherwise it
  fails, and blames the box, if a side would be under the minimum once it's rounded down.
- Moving the frame or the picture changes the intended center and not the intended size, so zoom
  that the dial caused is still undone when the dial goes back.
- A drag that moves nothing, such as a tap or a push against a limit, leaves the intent alone.
- A second press during a drag keeps what the first one did, and canceling goes back only to that
  press. Changing the view doesn't end a drag. While the frame, the picture or a handle is held,
  and during a pinch, the overlay keeps to the old view.
- A resize makes the frame on screen the new intent. A handle stops at the minimum, and never crosses
  the opposite one.
- A handle asks for a size with the opposite side or corner in place. Under a ratio, it keeps to the
  line from the opposite handle, so an edge spreads evenly.
- An edge of the picture is *ahead* of a handle if it's the one that a side moved by that handle
  faces most squarely. Within a ten-billionth of a degree of 45, that side has two edges ahead.
- If a handle's size would cross an edge that isn't ahead, the frame slides clear by the least that
  will do: along the opposite side for an edge handle, and for a corner along one of the two opposite
  sides, toward the handle. It never slides to clear an edge that's ahead.
- A size is allowed if it meets the minimum and, so slid, is inside the picture. A free corner takes
  the allowed size that's nearest the one asked for. Any other handle goes toward that one as far as
  is allowed.
- Where the minimum fits nowhere, the dial keeps turning, the full-size output fails, and a free
  frame takes the minimum's shape. The frame is then as large as fits, and can be moved but not
  resized or zoomed.
- With a reach of 0, a side has no thickness, so rounding decides whether a press on a drawn handle
  takes it. A frame too small for the screen's floats has its handles drawn on its middle, and the
  middle wins.
- A pinch is a drag with two pointers. Each position is measured from where it began, and gives a
  zoom, then a twist, and then a move.
- A pinch's zoom divides the size of the crop that showed at the start by the fingers' distance over
  their starting distance. It stops when either side reaches the minimum, or at the largest size
  that fits anywhere at the starting angle. A factor within a trillionth of 1 counts as 1, and a
  side that's over the minimum by under 1e-14 of the picture's diagonal counts as at it.
- A twist is how far the line between the fingers has turned on screen, the shorter way. A half
  turn, to within a ten-billionth of a degree, is clockwise. The part beyond the slack is added to
  the angle, under the dial's rules for its limit and for the crop.
- A pinch moves the point that began midway between the fingers to their midpoint, also when the
  zoom has stopped. If the crop would then leave the picture, it takes the nearest place inside.
- Fingers that begin on one spot only move the picture. Fingers that meet later zoom all the way
  out, with no twist.
- If a twist changes the frame's shape, the frame is centered where it was on screen, and as large
  as fits there.
- A dial that takes over from a pinch, even by way of other drags, keeps the frame in place as the
  pinch did, so that nothing jumps. Any other dial fits the view as it turns.
- If a zoom changed the size, that size, before any twist, and the final center become the intended
  crop. Otherwise the intended size stays, and so does the intended center if it gives the same crop.
