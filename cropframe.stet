// Keeps a crop frame inside a rotated picture, for a photo, scan or avatar editor. It does the
// geometry, and leaves events, drawing and resampling to the editor.

pub module

import vectors { vec2 }
import ./src/framing { Framing }
import ./src/geometry
import ./src/input { check_number, check_point, check_positive }

pub type BadNumber = input.BadNumber
pub type PixelSize = geometry.PixelSize
pub type Pixels = geometry.Pixels
pub type Point = geometry.Point

// What's in the frame, in the source picture's pixels.
pub data Crop { center: Point, width: F64, height: F64 }

// The state of one crop editor. It's a small, plain value, so keep copies of it for undo.
pub type Cropper { framing: Framing }

// Starts with the whole picture in the frame. `minimum` is the smallest output that's allowed.
pub fn Cropper.new(
  picture: PixelSize,
  minimum: PixelSize = PixelSize { width: 1, height: 1 },
) -> Cropper {
  Cropper { framing: Framing(picture, minimum) }
}

pub fn Cropper.crop(self) -> Crop {
  region = @framing.region()
  Crop { center: region.center, width: region.size.x, height: region.size.y }
}

// Asks for a crop, such as a saved one or a detected face. The frame gets as near as it can.
pub fn Cropper.set_crop(edit self, crop: Crop) fails BadNumber {
  check_point("the crop's center", crop.center)
  check_positive("the crop's width", crop.width)
  check_positive("the crop's height", crop.height)
  @framing.intended_center = crop.center
  @framing.intended_size = vec2(crop.width, crop.height)
}

// Returns the dial's angle, in degrees clockwise.
pub fn Cropper.angle(self) -> F64 { @framing.tilt_degrees }

// Rotates the picture under the frame. Going back to an earlier angle restores the earlier crop.
pub fn Cropper.set_angle(edit self, degrees: F64) fails BadNumber {
  check_number("the angle", degrees)
  @framing.tilt_degrees = degrees
}
