# Notes

## Open questions
- **Should a handle be taken where it's drawn even with a reach of 0?** Here rounding decides, as a
  side then has no thickness. Any reach from a billionth up is enough on a real screen. Likewise, a
  frame too small for the screen's floats has its handles drawn on its middle, and the middle wins.

## Rules that must always hold
1. My crop never includes anything outside the picture, within rounding.
2. Straightening zooms in only as much as it has to.
3. If I turn the dial away and back, I get the crop that I had.
4. Four quarter turns, or the same flip twice, give me exactly the crop that I had.
5. I never get an output that's smaller than the minimum, or of another shape than I chose.
6. What I see in the frame is what I get in the output.
7. However small the frame is, a press in its middle never resizes it, and each of its eight handles
   can be taken where it's drawn.
8. An edit that I save and rebuild behaves exactly as the one that I saved.

## Other rules
- A rotation slides the crop first, and enlarges the picture only if the crop fits nowhere.
- The dial keeps the crop's shape, with one exception: once a side of a free crop is down to the
  minimum, that side stays, and the other one gives way.
- An angle within a ten-billionth of a degree of level, or of any right angle, acts as exactly that.
  `angle()` still returns what was set.
- Choosing a ratio keeps the intended center and area, as far as they fit. Going back to free keeps
  the ratio's shape until the next resize. If that would take a side of the intended crop past 1e15,
  it's scaled down to there, so that it can be set again.
- `:ratio` and `:original` turn with the picture. `:fixed` doesn't, and nor does the minimum size,
  which belongs to the output.
- A ratio that misses the minimum by under a pixel still misses it. A picture of 1366 by 768, with
  that as its minimum, has too few pixels at 16:9.
- The output's sides are rounded down to whole pixels, about the crop's center, so a ratio holds to
  within a pixel. A level crop at full size also moves up to half a pixel, onto the source's grid.
- Moving the frame or the picture changes the intended center and not the intended size, so zoom
  that the dial caused is still undone when the dial goes back.
- A drag that moves nothing, such as a tap or a push against a limit, leaves the intent alone.
- A second press during a drag keeps what the first one did, and canceling goes back only to that
  press. Changing the view doesn't end a drag. While the frame, the picture or a handle is held,
  the overlay keeps to the old view.
- A resize makes the frame on screen the new intent. A handle stops at the minimum, and never crosses
  the opposite one.
- A free corner goes to the allowed place that's nearest the pointer. A free edge, or a corner under
  a ratio, stops at the first limit. An edge under a ratio spreads evenly, and then to the open side.
- Where the minimum fits nowhere, the dial keeps turning, the full-size output fails, and a free
  frame takes the minimum's shape. The frame is then as large as fits, and can be moved but not
  resized.
