import cropframe { Crop, Cropper, Fit, Grip, Output, PixelSize, Pixels, Point, Rect, View }
import json
import random { Rng }
import vectors { vec2 }
import ../demo/saving { SavedEdit, rebuild, save }

pub fn pixels(width: Pixels, height: Pixels) -> PixelSize { PixelSize { width, height } }

pub fn pick<T: Copy>(edit rng: Rng, items: [T]) -> T { items[rng.below(items.size)] }

pub fn crop_at(x: F64, y: F64, width: F64, height: F64) -> Crop {
  Crop { center: vec2(x, y), width, height }
}

// A picture of 400 by 300, with a minimum of 40 by 30, in a view of the picture's size.
pub fn small_photo(crop: Crop? = none, degrees: F64? = none) -> Cropper {
  edited(Cropper(pixels(400, 300), pixels(40, 30)), crop, degrees)
}

pub const screen = Rect { x: 0.0, y: 0.0, width: 1000.0, height: 750.0 }

// A picture of 4000 by 3000, on that screen.
pub fn large_photo(
  crop: Crop? = none,
  degrees: F64? = none,
  fit: Fit = :frame,
  minimum: PixelSize = PixelSize { width: 400, height: 400 },
) -> Cropper {
  var cropper = Cropper(pixels(4000, 3000), minimum)
  cropper.set_view(View { area: screen, fit })
  edited(cropper, crop, degrees)
}

// Two crops of that picture.
pub const whole_picture = crop_at(2000.0, 1500.0, 4000.0, 3000.0)
pub const middle_half = crop_at(2000.0, 1500.0, 2000.0, 1500.0)

fn edited(take cropper: Cropper, crop: Crop?, degrees: F64?) -> Cropper {
  if crop is some(intended) { cropper.set_crop(intended) }
  if degrees is some(angle) { cropper.set_angle(angle) }
  cropper
}

// Moves the pointer by an offset on screen, and keeps it down.
pub fn press_and_move(edit cropper: Cropper, grip: Grip, press: Point, offset: Point) {
  cropper.begin_drag(grip, press)
  cropper.drag_to(press + offset)
}

// Makes a whole drag, right and down the screen by so many of the source's pixels, and lets go.
pub fn drag_in_source_pixels(edit cropper: Cropper, grip: Grip, x: F64, y: F64) {
  press_and_move(edit cropper, grip, vec2(0.0, 0.0), vec2(x, y) * cropper.overlay().scale)
  cropper.end_drag()
}

// Saves an edit as JSON, and rebuilds it from that.
pub fn reopened(cropper: Cropper, picture: PixelSize, minimum: PixelSize) -> Cropper {
  rebuild(json.decode<SavedEdit>(json.encode(save(cropper, picture, minimum))))
}

pub fn size_of(output: Output) -> (Int, Int) { (output.width, output.height) }

pub fn output_size(cropper: Cropper) -> (Int, Int) { size_of(cropper.output()) }

pub fn full_size_output(cropper: Cropper) -> Output? {
  cropper.output() catch _ { return none }
}

pub fn has_enough_pixels(cropper: Cropper) -> Bool { full_size_output(cropper) is not none }

pub fn is_near(a: Point, b: Point) -> Bool { (a - b).length() <= 1e-3 }

pub fn is_about(a: Crop, b: Crop) -> Bool {
  is_near(a.center, b.center) and is_near(vec2(a.width, a.height), vec2(b.width, b.height))
}

// Compares a crop with one whose numbers are rounded to two places.
pub fn rounds_to(crop: Crop, rounded: Crop) -> Bool {
  size_error = vec2(crop.width - rounded.width, crop.height - rounded.height)
  [crop.center - rounded.center, size_error].all(error => error.max_abs_component() <= 0.005)
}

// These three take a handle's `side`, and directions on screen.
pub fn is_corner(side: Point) -> Bool { side.x != 0.0 and side.y != 0.0 }

// Of the picture's four edges, the one that a side faces most squarely is within 45 degrees of it.
pub fn is_ahead(outward: Point, side: Point) -> Bool {
  max(outward.x * side.x, outward.y * side.y) >= (45.0 + 1e-10).to_radians().cos()
}

pub fn ways_to_slide(side: Point) -> [Point; 2] {
  if is_corner(side) { return [vec2(side.x, 0.0), vec2(0.0, side.y)] }
  [side.perpendicular(), -side.perpendicular()]
}
