# Reviews

## 2027-01-08, at aa17cac
**No bug found.**

### What I tried
All of it went through a separate program that adds the package as README.md says.
- About 470,000 random calls, on pictures from 5 by 3 to 2,147,483,647 wide, with minimums that just fit or don't, half-pixel centers, right angles and interrupted drags. I checked the frame against the picture, all three outputs and their maps against the frame, single turns and flips, where a free handle stops, the point under a pinch or wheel, the dial at `widest_angle()`, and saving through JSON. Nothing panicked, and the only differences came from rounding.
- 30,000 exports to boxes built from the chosen ratio. Each had the expected size.
- 200,000 wheel and slider steps in a row, which lost no pixel.
- NaNs, -0, a saved edit that's cut short or out of range, README.md's first example and the demo.

### For the owner to decide
These follow the rules as written, but could hurt a user. Unless one says otherwise, the picture is 4000 by 3000, the minimum is 400 by 400, and the view is 1000 by 750 at (0, 0).
1. **The minimum refuses ordinary exports.** This is NOTES.md's open question, and it goes beyond thumbnails.
   - A whole panorama of 12000 by 2000 fails with `BoxTooSmall` in the ticket's upload box of 2048 by 2048, where it would be 2048 by 341.
   - With a minimum of 1366 by 768 and a ratio of 16:9, a box of 1366 by 768 fails, at 1365 by 768, though `output_at_minimum()` gives 1366 by 768.
2. **With README.md's gesture code, the finger left after a pinch can resize the frame.** Pinch from (400, 375) and (600, 375) to (8, 375) and (992, 375), lift the second finger, and move the first to (300, 375). It takes the left edge, so the crop goes from 813 by 609 to 575 by 609, where the person probably meant to move the picture.
3. **With that code, canceling doesn't undo a pinch once a finger has lifted,** since that began a new drag. Pinch to twice the size, lift a finger and cancel. The crop stays 2000 by 1500.
4. **A quarter turn can lose most of a free crop.** A picture of 1920 by 1080, with a minimum of 1280 by 720, is cropped to 1080 by 607.5 after one turn, and can't be resized. `output()` fails, but `output_at_minimum()` returns that third of the picture with no error. The rule is settled, but README.md's warning only gives the dial as an example.
5. **A dial can't return to an angle beyond its limit once it's let go.** Set the angle to 60, drag the default dial to 50 and release. No drag gets back to 60, though `set_angle` does.
