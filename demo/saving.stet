// Saves an edit and rebuilds it, for an editor to copy. README.md shows this same code.

import cropframe { Aspect, Crop, Cropper, Orientation, PixelSize }
import json { Json }

pub data SavedEdit is Json {
  picture: PixelSize,
  minimum: PixelSize,
  orientation: Orientation,
  angle: F64,
  aspect: Aspect,
  intended_crop: Crop,
}

// `picture` and `minimum` are the ones that the cropper was made with.
pub fn save(cropper: Cropper, picture: PixelSize, minimum: PixelSize) -> SavedEdit {
  SavedEdit {
    picture,
    minimum,
    orientation: cropper.orientation(),
    angle: cropper.angle(),
    aspect: cropper.aspect(),
    intended_crop: cropper.intended_crop(),
  }
}

// The order matters, since a flip reverses the angle, and a turn swaps widths and heights.
pub fn rebuild(saved: SavedEdit) -> Cropper {
  var cropper = Cropper(saved.picture, saved.minimum)
  if saved.orientation.is_mirrored { cropper.flip(:horizontal) }
  for _ in 0..saved.orientation.quarter_turns { cropper.turn(:clockwise) }
  cropper.set_angle(saved.angle)
  cropper.set_aspect(saved.aspect)
  cropper.set_crop(saved.intended_crop)
  cropper
}
