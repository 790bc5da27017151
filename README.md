# cropframe
This Stet package does the geometry of cropping and straightening, for a photo, scan or avatar editor. Straightening a tilted horizon swings the picture's corners into the crop. The package keeps a draggable crop frame inside the picture, and zooms just enough to avoid empty corners. It handles aspect ratios, quarter turns, flips and pinches too.

Your editor passes in sizes and pointer positions, and gets back what to draw and what to save. The package never touches pixels. Its main promises are proved, and [the last part of this page](#whats-proved) says which are only tested.

## A first program
In an empty folder, create a program and add the package. Replace `../cropframe` with the folder that holds this README.

```sh
stet new . tool empty
stet add ../cropframe local/cropframe
```

Replace src/main.stet with this code. It straightens a photo by 3.5 degrees, holds the frame to 16:9, and drags a corner inward.

```stet
import local/cropframe { Cropper, PixelSize, Rect, View }
import vectors { vec2 }

fn main() {
  picture = PixelSize { width: 4000, height: 3000 }
  var cropper = Cropper(picture, minimum: PixelSize { width: 640, height: 360 })
  cropper.set_view(View { area: Rect { x: 40.0, y: 40.0, width: 800.0, height: 450.0 } })
  cropper.set_aspect(:ratio(16, 9))
  cropper.set_angle(3.5)

  // The pointer goes down on the top left corner, moves and comes up.
  press = vec2(42.0, 41.0)
  cropper.begin_drag(cropper.grip_at(press), press)
  cropper.drag_to(vec2(202.0, 131.0))
  cropper.end_drag()

  // An editor draws the picture through `overlay.from_source`, and the frame on top.
  overlay = cropper.overlay()
  Console.print("The frame is {overlay.frame.width} by {overlay.frame.height} on screen.")

  // It saves by drawing the picture through `output.from_source`, into an image of this size.
  output = cropper.output()  // This fails if the picture has too few pixels.
  Console.print("The output is {output.width} by {output.height} pixels.")

  // So does this, and also if the box would take the crop under the minimum.
  boxed = cropper.output_in_box(PixelSize { width: 1920, height: 1080 })
  Console.print("In the box, it's {boxed.width} by {boxed.height} pixels.")
}
```

Run it with `stet run`, and it prints these sizes.

```text
The frame is 800 by 450 on screen.
The output is 3099 by 1743 pixels.
In the box, it's 1920 by 1080 pixels.
```

demo/main.stet is a longer example, which prints an editing session as an SVG. In this package's folder, build it with `stet build demo/main.stet -o tmp/demo`, and run `tmp/demo > demo.svg`.

## The main ideas
A `Cropper` holds one edit of one picture, which is also called the *source*. It's a plain value, so keep copies for undo. On screen and in the source, x runs right and y runs down. The center of pixel (i, j) is (i + 0.5, j + 0.5).

**The crop** is the part of the picture that will be saved, in source pixels. The *frame* is where it shows on screen, and has a *handle* at each corner and edge. The *dial* rotates the picture behind the frame.

**The minimum** is the smallest output that you'll accept, in pixels. It's 1 by 1 unless you give one. Handles and zooms stop there, and no output is ever smaller. It belongs to the output, so it doesn't turn with the picture. If the picture has no room for it, `output()` fails, as "Too few pixels" explains below.

**The intended crop** is the framing that the person asked for, which starts as the whole picture. The crop is worked out from it each time, by applying the ratio, the minimum and the picture's edges. So the crop always fits, and the intended crop needn't. A crop that would stick out slides inward first, and only shrinks if it fits nowhere.

The dial leaves the intended crop alone. At 10 degrees, a whole picture of 4000 by 3000 is cropped to about 3289 by 2466, but the intended crop is still 4000 by 3000, so going back to 0 restores it all. Resizing or zooming replaces the intended crop, and moving changes only its center. Show people `crop()`, and save `intended_crop()`.

## Calls
| Call | What it does |
|-|-|
| `set_view(view)`, `view()` | These set and return the area on screen. With `fit: :frame`, the default, the frame fills it and the picture grows behind it, so leave a margin for dragging outward. With `fit: :picture`, the whole picture shows. |
| `grip_at(pointer, reach)` | It says whether a press is on a handle, the frame or the picture. |
| `begin_drag(grip, pointer)` | It takes hold of the `:frame`, the `:picture`, a `:handle(…)` or a `:dial(Dial {})`. |
| `drag_to(pointer)`, `end_drag()`, `cancel_drag()` | These continue a drag, end it and undo it. The frame slides along the picture's slanted edges. |
| `begin_pinch(first, second, twist)`, `pinch_to(first, second)` | A pinch is a drag with two pointers, which zooms and moves the picture behind the frame. With the optional `Twist { limit, slack }`, it turns the dial too. End or cancel it like any other. |
| `zoom_by(factor, about)` | It zooms about a point on screen, which may be outside the frame. A factor of 2 shows things twice as large. |
| `zoom_range()` | It returns the `smallest` and `largest` factors by which the present crop can zoom. One that's at its limit is exactly 1. |
| `set_angle(degrees)`, `angle()` | These set and return the dial's angle, clockwise. Any angle works. |
| `turn(:clockwise)`, `flip(:horizontal)`, `orientation()` | These give what's on screen a quarter turn or a flip, and return the turns and flips so far. |
| `set_aspect(aspect)`, `aspect()` | The aspect is `:free`, `:original` for the picture's own shape, `:ratio(16, 9)` or `:fixed(3, 1)`. `:original` and `:ratio` turn with the picture, and `:fixed` doesn't. |
| `set_crop(crop)`, `crop()` | The first sets the intended crop, and the second returns the crop. Each is a center and a size, in source pixels. |
| `intended_crop()` | It returns the intended crop in the same form, which can always be set again. During a drag, it's what ending the drag would keep. |
| `overlay()` | It returns the frame, its handles and grid, the picture's corners, and the maps between screen and source. |
| `output()` | It returns the size in pixels at the source's resolution, and the maps between output and source. |
| `output_at_minimum()` | It returns the same, scaled down or up to just meet the minimum, as for an avatar. |
| `output_in_box(box)` | It *exports* the crop to a box, and returns exactly `output()` if that fits. Otherwise the crop is scaled down until one side is the box's, and the other is rounded down. The box's width limits the output's width, however the picture is turned. |
| `widest_angle()` | It says how far the dial can go before the minimum no longer fits. |

**Presses.** Each side of the frame reaches `reach` outward. Inward it reaches as far, or a quarter of the way across the frame if that's less, so a small frame keeps a middle to drag. A press exactly at that distance takes the handle, and one that two neighboring sides both reach takes their corner. Any other press takes the picture, or the frame if it's inside and the view has `fit: :picture`.

**Handles.** A handle stops at the edge of the picture that's ahead of it, which is the one that a side it moves faces most squarely. If any other edge is in the way, the frame slides clear along an opposite side, by the least that will do, for as long as there's room. A free corner takes the allowed size that's nearest the one asked for, so it may give up some height for width, or the reverse.

An edge handle slides the frame only along the opposite side. So under a ratio, in a corner of a tilted picture, an edge handle can be stuck, though the corner handle still works. At -0.1 degrees, a 4:3 crop in the top left corner can't be widened by its right edge, but can by its bottom right corner.

**Too few pixels.** A small picture may have no room for the minimum size at some angle, turn or ratio. The dial keeps turning, and the frame stays inside the picture, as large as fits, and can still be moved. But `output()` fails with `TooFewPixels`. You can tell the person, upscale with `output_at_minimum()`, or stop the angle early. The dial and a pinch's twist each have a limit of their own, so give `min(45.0, cropper.widest_angle())` to both `Dial { limit }` and `Twist { limit, slack }`.

Beware that a free frame then takes the minimum's shape, and can't be resized or zoomed. With a minimum of 1080 by 1080, a picture of 1920 by 1080 is cropped to a square at 0.1 degrees. A quarter turn can cause this too, since the minimum doesn't turn: with a minimum of 1280 by 720, that picture is cropped to 1080 by 607.5. So if your editor upscales, give as its minimum the fewest source pixels that you would really accept, and not the size that you upscale to. Then scale `output()` up yourself.

**Too small a box.** `output_in_box` keeps to the minimum too. It fails with `TooFewPixels` wherever `output()` does, and then no box would help. It fails with `BoxTooSmall` if scaling down would take a side under the minimum, even though the box itself may be larger than that. With a minimum of 400 by 400, a 4:3 crop fails in a box of 500 by 500, where it would be 500 by 375. Each error has the size that fell short, and the minimum.

**Bad numbers.** A call that would change the cropper fails with `BadNumber`, and changes nothing, for a NaN, a position, size or angle beyond ±1e15, a width or height under 1e-15, a zoom factor that isn't from 1e-15 to 1e15, or a negative limit or slack. Those two may be infinite, and with no limit, the angle stops at ±1e15.

## Pinch, wheel and slider
What's between the fingers, or under the wheel's pointer, stays there unless the picture's edge stops it. A zoom keeps the crop's shape, and stops at the minimum or at the largest size that fits.

```stet
import local/cropframe { Cropper, Point, Twist }

pub type FingerChange = landed | lifted

// Call this with the fingers that are down, oldest first, whenever one lands or lifts.
pub fn on_fingers_changed(edit cropper: Cropper, change: FingerChange, fingers: [Point]) {
  match fingers {
    [] => cropper.end_drag()
    [left] if change is :lifted => cropper.begin_drag(:picture, left)
    [only] => cropper.begin_drag(cropper.grip_at(only), only)
    [first, second, ..] => {
      limit = min(45.0, cropper.widest_angle())
      cropper.begin_pinch(first, second, Twist { limit, slack: 5.0 })
    }
  }
}

pub fn on_fingers_moved(edit cropper: Cropper, fingers: [Point]) {
  match fingers {
    [] => {}
    [only] => cropper.drag_to(only)
    [first, second, ..] => cropper.pinch_to(first, second)
  }
}

pub fn on_wheel(edit cropper: Cropper, notches: F64, pointer: Point) {
  cropper.zoom_by((0.1 * notches).exp(), pointer)
}

// The slider runs from 0, which is all the way out, to 1. Put it here while it isn't held.
pub fn slider_position(cropper: Cropper) -> F64 {
  range = cropper.zoom_range()
  if range.smallest == 1.0 { return 0.0 }
  range.smallest.ln() / (range.smallest / range.largest).ln()
}

// `start` is a copy of the cropper, made when the person took hold of the slider.
pub fn on_slider(edit cropper: Cropper, start: Cropper, position: F64) {
  range = start.zoom_range()
  factor = range.smallest * (range.largest / range.smallest).pow(position)
  var zoomed = start
  zoomed.set_view(cropper.view())  // The view may have changed since then.
  zoomed.zoom_by(factor, zoomed.overlay().frame.center())
  cropper = zoomed
}
```

During a pinch the frame stays put in either view, and the picture moves behind it. Ending the pinch fits the view again, so don't end it while a finger is still down: a drag and a pinch take over from each other with no jump. The finger that's left always moves the picture, wherever it is, and only a fresh press asks `grip_at`. `drag_to` does nothing during a pinch, and `pinch_to` does nothing outside one.

Leave out the `Twist`, and a pinch never changes the angle. With it, the fingers' turn beyond `slack` degrees is added to the angle, as far as `limit` either way. Pass the fingers in the same order each time, since swapping them is a half turn.

A zoom that changes the size becomes the intended crop. One that pushes against a limit forgets nothing, and dialing back undoes any zoom that a twist forced.

While the slider is held, each position acts on the edit as it was at the start, so sliding out and back keeps the subject. That also undoes any other change to the edit in between, but not a change of view. Letting go needs no call, and keeps the result. Each notch of the wheel is a zoom of its own.

## Saving an edit
Save the picture's size, the minimum, the orientation, the angle, the aspect and the intended crop. Rebuilt from those, an edit has exactly the same crop and outputs, and answers every later change just as the original would. The view and a drag in progress aren't saved, so call `set_view` again.

```stet
import json { Json }
import local/cropframe { Aspect, Crop, Cropper, Orientation, PixelSize }

pub data SavedEdit is Json {
  picture: PixelSize,
  minimum: PixelSize,
  orientation: Orientation,
  angle: F64,
  aspect: Aspect,
  intended_crop: Crop,
}

// `picture` and `minimum` are the ones that the cropper was made with.
pub fn save(cropper: Cropper, picture: PixelSize, minimum: PixelSize) -> SavedEdit {
  SavedEdit {
    picture,
    minimum,
    orientation: cropper.orientation(),
    angle: cropper.angle(),
    aspect: cropper.aspect(),
    intended_crop: cropper.intended_crop(),
  }
}

// The order matters, since a flip reverses the angle, and a turn swaps widths and heights.
pub fn rebuild(saved: SavedEdit) -> Cropper {
  var cropper = Cropper(saved.picture, saved.minimum)
  if saved.orientation.is_mirrored { cropper.flip(:horizontal) }
  for _ in 0..saved.orientation.quarter_turns { cropper.turn(:clockwise) }
  cropper.set_angle(saved.angle)
  cropper.set_aspect(saved.aspect)
  cropper.set_crop(saved.intended_crop)
  cropper
}
```

Store it with `json.encode(saved)`, and read it with `json.decode<SavedEdit>(text)`. Any other format will do, if it doesn't round the floats. Don't save `crop()` in place of `intended_crop()`, or the dial's zoom becomes permanent.

## What's proved
In short, it's proved that the crop and every output stay inside the picture, and that straightening zooms no more than it has to, both within rounding. Turning the dial away and back, four quarter turns, the same flip twice, and saving and rebuilding each give back exactly the same crop. No output is under the minimum, larger than its box, or more than a pixel off the chosen ratio, though `output()` and `output_in_box` keep the minimum by checking it on every call.

Where a drag or a pinch ends up, what's drawn on screen, that an output shows what the frame did, and that nothing panics are only tested.

### The proofs in full
The proofs include float rounding. "Within rounding" below means that a size or a ratio is off by at most a ten-billionth of itself, and a position by at most a ten-billionth of the picture's side.

No call changes the picture's size or the minimum, and only `set_aspect` and `turn` change the aspect.

**Nothing outside the picture.** No point of `crop()` is outside the picture by more than a trillionth of the picture's side. No output's `to_source` takes a point of the output further out than ten times that, even after the move onto the source's grid.

**No needless zoom or slide.**
- A free crop that meets the minimum, and has room anywhere in the picture, has exactly the size that was asked for.
- If a crop is shrunk, no rectangle that's both wider and higher fits anywhere at that angle, within rounding.
- Shrinking keeps the shape, within rounding, unless a side is down to the minimum.
- No other place inside the picture is nearer the intended center, within rounding.

Under a ratio, these start from the size that the ratio asks for. That this keeps the intended area is only tested.

**Round trips,** all bit for bit.
- Four quarter turns the same way, or the same flip twice, restore the crop.
- Dragging the dial anywhere, and back to where it was pressed, restores the crop.
- After any mix of dial drags and `set_angle`, the earlier angle gives the earlier crop.
- Moving two fingers anywhere, and back to where they began, restores the crop, the intended crop and the angle.
- Canceling a drag or pinch restores the crop from when it began. If it took over from another, as when a finger lifts, what the earlier one did stays.

**Zooming,** by `zoom_by` or a pinch with no twist, keeps the angle exactly, and the crop's shape within rounding. If `output()` succeeded before, it still does. `zoom_range()` always includes 1, and is just 1 where the minimum has no room. That `zoom_by` accepts both ends of the range is checked on every call. A pinch or a zoom is only refused for the bad numbers above, and a refusal changes nothing.

**Saving.** If `save` is given the cropper's own picture size and minimum, `rebuild` succeeds, and gives the same cropper bit for bit, apart from the view and any drag in progress. Passing `intended_crop()` to `set_crop` succeeds, and leaves the edit as it was. Both rest on the intended crop and the angle staying in the range that's accepted, which is checked on every call that changes them.

**Size and shape.**
- `output_at_minimum()` meets the minimum, and has a side that's exactly at it.
- `output()` and `output_in_box` check the minimum on every call, and fail if they miss it. `output()` succeeds whenever the minimum, in the chosen shape, has room.
- `output()` is the crop's size rounded down to whole pixels, within rounding.
- `crop()` has the chosen ratio within rounding, and every output has it to within a pixel.

**Exporting to a box.**
- The export is never wider or higher than the box.
- If `output()` fits the box, the export is that, bit for bit. Otherwise one side is exactly the box's, and the other is the scaled crop's, rounded down to whole pixels, within rounding.
- If the box has the chosen ratio and is no larger than the crop, any export is exactly the box's size.
- It fails with `TooFewPixels` just when `output()` does. It only fails with `BoxTooSmall` if the scaled crop misses the minimum, and never for a box of the chosen ratio that meets the minimum.

**During a drag,** the overlay is worked out from the crop's present angle, turns and flips. Of what's saved, a drag of the frame or the picture changes only the intended center, and a drag of the dial only the angle. With the gesture code above, the finger that's left after a pinch never changes the crop's size.

**Small frames.** A press in the very middle of the overlay's frame never takes a handle. A press where a handle is drawn takes that handle, unless a side or the reach is so short that it's lost in rounding, which is under 1e-14 of the frame's coordinates. Both are proved for sides from 1e-26 to 1e26 on screen, and positions up to 1e26.

### Where the proofs stop
They cover calls that return. Every call checks that its numbers stay in the ranges that the proofs need, and would panic if they didn't. That nothing panics is only tested.

They hold for whatever sine and cosine an angle is given, so it's only tested that those are right.

### What's only tested
**The dial, turns and ratios.**
- A single turn or flip does the right thing to the picture, and the dial turns it clockwise.
- A dial that comes back to level in steps, and so misses 0 by rounding, restores the crop.
- `widest_angle()` is as far as the minimum fits.
- `:ratio` turns with the picture, and `:fixed` doesn't. Choosing a ratio keeps the intended area.

**The overlay and presses.**
- The overlay's positions and maps are right.
- `grip_at` goes by the overlay that's drawn.
- The middle takes the frame or the picture as the view says, and any other press that isn't where a handle is drawn takes what "Presses" says.

**Drags and handles.**
- A drag ends up in the right place.
- A handle slides the frame clear of an edge that isn't ahead, with no jump.
- A push against a limit leaves the intended crop alone.

**Pinches and zooms.**
- A pinch ends up in the right place, and a zoom goes by its factor, as far as it's allowed.
- What's between the fingers, or under the wheel's pointer, stays there.
- The frame stays put during a pinch, and nothing jumps when a pinch takes over or is taken over.
- A pinch or a zoom leaves the right intended crop.

**The gesture code above.**
- The picture follows the finger that's left.
- A twist begun within the widest angle keeps `output()` working.
- A held slider comes back to the same crop.

**Outputs.**
- An output shows the same part of the picture as the frame did, and its `from_source` is right.
- `TooFewPixels` and `BoxTooSmall` report the right sizes.

**Saving and bad numbers.**
- A saved edit comes through JSON unchanged.
- Every bad number is refused. That's proved only for `set_angle` and `zoom_by`.

### How it's tested
- tests/sessions.tests plays random sessions, on pictures with sides from 1 to 2,147,483,647 pixels. It checks the rules while the pointer is down too, cancels and interrupts drags and pinches, and after each call exports to boxes, and saves and rebuilds the edit. Its checks are in tests/sessions/, by subject.
- tests/model.tests compares where pinches, zooms and drags of the frame, the picture and the handles end up with a slow model, on pictures of a usual size. On a small one, it compares an export's size with a count of its pixels.
- tests/grip.tests compares presses on each boundary with a plain reading of the rule.
- tests/gestures.tests tries demo/gestures.stet on random edits. The tests and proofs of saving call demo/saving.stet.
- tests/readme.tests checks that this page shows the same code as those two and demo/straighten.stet, and the sizes that the first program prints.

To check it all yourself, run `stet prove --thorough` and then `stet test --thorough` in this folder.
