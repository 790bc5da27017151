// Straightens and crops one photo. README.md shows this code, and what it prints.

import cropframe { Cropper, PixelSize, Rect, View }
import vectors { vec2 }

fn main() {
  picture = PixelSize { width: 4000, height: 3000 }
  var cropper = Cropper(picture, minimum: PixelSize { width: 640, height: 360 })
  cropper.set_view(View { area: Rect { x: 40.0, y: 40.0, width: 800.0, height: 450.0 } })
  cropper.set_aspect(:ratio(16, 9))
  cropper.set_angle(3.5)

  // The pointer goes down on the top left corner, moves and comes up.
  press = vec2(42.0, 41.0)
  cropper.begin_drag(cropper.grip_at(press), press)
  cropper.drag_to(vec2(202.0, 131.0))
  cropper.end_drag()

  // An editor draws the picture through `overlay.from_source`, and the frame on top.
  overlay = cropper.overlay()
  Console.print("The frame is {overlay.frame.width} by {overlay.frame.height} on screen.")

  // It saves by drawing the picture through `output.from_source`, into an image of this size.
  output = cropper.output()  // This fails if the picture has too few pixels.
  Console.print("The output is {output.width} by {output.height} pixels.")

  // So does this, and also if the box would take the crop under the minimum.
  boxed = cropper.output_in_box(PixelSize { width: 1920, height: 1080 })
  Console.print("In the box, it's {boxed.width} by {boxed.height} pixels.")
}
