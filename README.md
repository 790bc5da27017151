# cropframe
Keeps a draggable crop frame inside a rotated picture, with aspect ratios, quarter turns, flips and just enough zoom to avoid empty corners. Your editor passes in sizes and pointer positions, and gets back what to draw and what to save. The package never touches pixels.

Add it with `stet add DIR local/cropframe`, where DIR is this folder.

```stet
import local/cropframe { Cropper, PixelSize, Rect, View }
import vectors { vec2 }

fn main() {
  picture = PixelSize { width: 4000, height: 3000 }
  var cropper = Cropper(picture, minimum: PixelSize { width: 640, height: 360 })
  cropper.set_view(View { area: Rect { x: 40.0, y: 40.0, width: 800.0, height: 450.0 } })
  cropper.set_aspect(:ratio(16, 9))
  cropper.set_angle(3.5)

  // The pointer goes down on the top left corner, moves and comes up.
  press = vec2(42.0, 41.0)
  cropper.begin_drag(cropper.grip_at(press), press)
  cropper.drag_to(vec2(202.0, 131.0))
  cropper.end_drag()

  overlay = cropper.overlay()
  Console.print("Draw the picture through {overlay.from_source}, and then {overlay.frame}")

  output = cropper.output()  // This fails if the picture has too few pixels.
  Console.print("Save {output.width} by {output.height} pixels, from {output.to_source}")
}
```

demo/main.stet is a longer example, which prints an editing session as an SVG. Build it with `stet build demo/main.stet -o tmp/demo`, and run `tmp/demo > demo.svg`.

## Calls
| Call | What it does |
|-|-|
| `set_view(view)` | Sets the area on screen. With `fit: :frame`, the default, the frame fills it and the picture grows behind it, so leave a margin for dragging outward. With `fit: :picture`, the whole picture shows. |
| `grip_at(pointer, reach)` | Says whether a press is on a handle, the frame or the picture. |
| `begin_drag(grip, pointer)` | Takes hold of the `:frame`, the `:picture`, a `:handle(…)` or a `:dial(Dial {})`. |
| `drag_to(pointer)`, `end_drag()`, `cancel_drag()` | Continue and end a drag. The frame slides along the picture's slanted edges. |
| `set_angle(degrees)`, `angle()` | The dial, clockwise. Any angle works. |
| `turn(:clockwise)`, `flip(:horizontal)`, `orientation()` | Quarter turns and flips of what's on screen. |
| `set_aspect(aspect)`, `aspect()` | `:free`, `:original`, `:ratio(16, 9)`, which turns with the picture, or `:fixed(3, 1)`, which doesn't. |
| `set_crop(crop)`, `crop()` | The crop's center and size in source pixels. For a pinch or a wheel, scale the size and set it again. |
| `overlay()` | The frame, its handles and grid, the picture's corners, and the maps between screen and source. |
| `output()` | The size in pixels at the source's resolution, and the maps between output and source. |
| `output_at_minimum()` | The same, scaled down or up to just meet the minimum, as for an avatar. |
| `widest_angle()` | How far the dial can go before the minimum no longer fits. |

x runs right and y runs down, and the center of pixel (i, j) is (i + 0.5, j + 0.5). A `Cropper` is a plain value, so keep copies for undo. To rebuild a saved edit, flip horizontally if it was mirrored, turn clockwise, and then set the angle, aspect and crop.

**Too few pixels.** A small picture may have no room for the minimum size at some angle, turn or ratio. The frame still stays inside it, and `output()` fails with `TooFewPixels`. You can tell the person, upscale with `output_at_minimum()`, or stop the dial early with `Dial { limit: min(45.0, cropper.widest_angle()) }`.

**Bad numbers.** A call that would change the cropper fails with `BadNumber`, and changes nothing, for a NaN, a position, size or angle beyond ±1e15, or a width or height under 1e-15.

## What's proved
- Four quarter turns the same way, or the same flip twice, restore the crop bit for bit.
- Setting any angles, and then the earlier one, restores the crop bit for bit. Dragging the dial there and back is only tested.
- No point of the crop is outside the picture by more than a trillionth of the picture's side, float rounding included. That covers the rectangle that everything else is worked out from. Converting it to `crop()`, the screen and the output's whole pixels is only tested.
- Fitting doesn't shrink a crop that has room anywhere in the picture. One that it shrinks reaches from one edge of the picture to the opposite one, so no less zoom would do. Three parts of that are only tested: the formula for how far a tilted rectangle reaches, the size that a ratio asks for, and the case where a side is down to the minimum.

These cover calls that return. The ranges that the rounding proofs need are checked on every call, and so is the rule that `output()` is never under the minimum.

The rest is only tested: ratios, drags, the overlay, which way things turn, that the output shows what the frame did, that `output_at_minimum()` meets the minimum, that `output()` fails only when it must, and that nothing panics. The tests include random sessions, on pictures with sides from 1 to 2,147,483,647 pixels.
