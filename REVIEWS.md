# Reviews

## 2027-01-08, at aa17cac
**No bug found.**

### What I tried
All of it went through a separate program that adds the package as README.md says.
- About 470,000 random calls, on pictures from 5 by 3 to 2,147,483,647 wide, with minimums that just fit or don't, half-pixel centers, right angles and interrupted drags. I checked the frame against the picture, all three outputs and their maps against the frame, single turns and flips, where a free handle stops, the point under a pinch or wheel, the dial at `widest_angle()`, and saving through JSON. Nothing panicked, and the only differences came from rounding.
- 30,000 exports to boxes built from the chosen ratio. Each had the expected size.
- 200,000 wheel and slider steps in a row, which lost no pixel.
- NaNs, -0, a saved edit that's cut short or out of range, README.md's first example and the demo.

### For the owner to decide
These follow the rules as written, but could hurt a user. Unless one says otherwise, the picture is 4000 by 3000, the minimum is 400 by 400, and the view is 1000 by 750 at (0, 0).
1. **The minimum refuses ordinary exports.** This is NOTES.md's open question, and it goes beyond thumbnails.
   - A whole panorama of 12000 by 2000 fails with `BoxTooSmall` in the ticket's upload box of 2048 by 2048, where it would be 2048 by 341.
   - With a minimum of 1366 by 768 and a ratio of 16:9, a box of 1366 by 768 fails, at 1365 by 768, though `output_at_minimum()` gives 1366 by 768.
2. **With README.md's gesture code, the finger left after a pinch can resize the frame.** Pinch from (400, 375) and (600, 375) to (8, 375) and (992, 375), lift the second finger, and move the first to (300, 375). It takes the left edge, so the crop goes from 813 by 609 to 575 by 609, where the person probably meant to move the picture.
3. **With that code, canceling doesn't undo a pinch once a finger has lifted,** since that began a new drag. Pinch to twice the size, lift a finger and cancel. The crop stays 2000 by 1500.
4. **A quarter turn can lose most of a free crop.** A picture of 1920 by 1080, with a minimum of 1280 by 720, is cropped to 1080 by 607.5 after one turn, and can't be resized. `output()` fails, but `output_at_minimum()` returns that third of the picture with no error. The rule is settled, but README.md's warning only gives the dial as an example.
5. **A dial can't return to an angle beyond its limit once it's let go.** Set the angle to 60, drag the default dial to 50 and release. No drag gets back to 60, though `set_angle` does.

## 2027-01-08, a second review, at 76a7ea2
**No bug found.**

### What I tried
I used a separate caller too, and looked where the first review didn't.
- 400,000 drags, pinches and wheel steps, each repeated in a mirror, in a larger and shifted view and, where the rules allow, after a quarter turn. The crops and intended crops agreed to a thousandth of a pixel. They included handles under a ratio, twists, and angles of 0.001, 45, `widest_angle()` and the crop's own diagonal.
- After each, that a tiny further drag made no jump, the side opposite a handle stayed put, and unlocking the ratio or setting `crop()` again kept a crop that had enough pixels. A second press only made the screen jump where NOTES.md says so, which is a dial with no pinch before it.
- Every pixel of every picture up to 13 by 13, through both maps, after every run of up to four turns and flips, against a grid that I turned myself. Half of the clockwise turns were made as the opposite turn plus 180 degrees on the dial. All were exact.
- 138,240 pairs of a picture and a ratio, with the minimum and the box at the size that whole numbers give. All three outputs had that size, also once the ratio was unlocked.
- A JavaScript build beside the native one. They agreed on 4,000 of those gestures' output sizes, and to the bit on the width and map of 9,001 edits that were saved and rebuilt.
- `stet prove deps` in the caller, which proves all 201 claims without the saved proofs, in about a minute. No call was slow: the 400,000 gestures and their checks took 2 seconds.

### For the owner to decide
These follow the rules as written, but could hurt a user. The picture, minimum and view are as in the first review.
1. **A slight tilt can freeze a handle that has most of the picture in front of it.** Let the view fit the picture, choose 4:3, and set the crop to 1200 by 900 at (2000, 450), against the top. Drag the right edge 200 to the right. At 0 or -0.1 degrees, the crop grows to about 2000 by 1500. At 0.1 degrees it doesn't grow at all, and nor does it by the bottom right corner, though sliding down by under 2 source pixels would make room. A free crop can't be widened to the right either. NOTES.md lets a handle stop at the first limit, but SPEC.md's "slides the frame along slanted limits" could be read to cover this.
2. **README.md's advice to stop the dial early doesn't stop its pinch.** It limits only the `Dial` by `widest_angle()`, and its gesture code twists up to 45 degrees. On a picture of 1920 by 1080 with a minimum of 1080 by 1080, pinch at (400, 375) and (600, 375), and move the second finger to (600, 395). The angle is 0.71, the crop becomes a square, and `output()` fails at 1066 by 1066.
3. **A zoom in and back out makes the dial's zoom permanent.** Set the angle to 10, and roll README.md's wheel one notch in and then all the way out, at (500, 375). The screen looks as it did, but at 0 degrees the crop is now 3288.56 by 2466.42, and not the whole picture. A handle that slips inward by one unit does much the same.
4. **A slider that goes out and back loses the subject.** Set the crop to 800 by 600 at (3400, 500), and move README.md's slider to 0 and back. The crop has its old size, but is at (2000, 1500), and shares no pixel with the old one. A dial or a pinch would have come back.
5. **Trying ratios by way of free can enlarge the crop for good.** Set the crop to 400 by 400, and choose 3:1, free and then 1:1. It's 692.82 by 692.82, three times the area, since what the minimum added at 3:1 is kept.
