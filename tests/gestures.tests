// The wiring that README.md suggests.

import cropframe { Cropper, Point }
import vectors { vec2 }
import ../demo/gestures { on_fingers_changed, on_fingers_moved, on_slider, on_wheel }
import ./helpers { crop_at, is_near, middle_half, output_size, photo_in_view, rounds_to }

const readme: [u8] = embed "../README.md"
const recipe: [u8] = embed "../demo/gestures.stet"

// Puts two fingers down, one after the other, and moves them.
fn pinch(edit cropper: Cropper, from: [Point; 2], to: [Point; 2]) {
  on_fingers_changed(edit cropper, from[..1])
  on_fingers_changed(edit cropper, from)
  on_fingers_moved(edit cropper, to)
}

const near_middle = [vec2(400.0, 375.0), vec2(600.0, 375.0)]

test "README.md shows the gestures that are tested" {
  after_imports = recipe.find_bytes("// Call this") else panic("the recipe has no first comment")
  expect readme.contains(recipe[after_imports..])
}

test "a face stays under two fingers, then the one that's left, and then the wheel" {
  var cropper = photo_in_view()
  face = vec2(3200.0, 800.0)
  on_fingers_changed(edit cropper, [vec2(750.0, 200.0)])
  on_fingers_changed(edit cropper, [vec2(750.0, 200.0), vec2(850.0, 200.0)])
  on_fingers_moved(edit cropper, [vec2(700.0, 180.0), vec2(900.0, 220.0)])
  expect is_near(cropper.overlay().from_source.apply(face), vec2(800.0, 200.0))

  on_fingers_changed(edit cropper, [vec2(700.0, 180.0)])
  on_fingers_moved(edit cropper, [vec2(650.0, 200.0)])
  on_fingers_changed(edit cropper, [])
  on_wheel(edit cropper, 3.0, vec2(750.0, 220.0))
  expect cropper.crop().width < 1500.0
  expect is_near(cropper.overlay().from_source.apply(face), vec2(750.0, 220.0))
}

test "the finger left on a handle moves the picture, and a fresh press takes the handle" {
  var cropper = photo_in_view()
  pinch(edit cropper, near_middle, [vec2(8.0, 375.0), vec2(992.0, 375.0)])
  on_fingers_changed(edit cropper, [vec2(8.0, 375.0)])
  on_fingers_moved(edit cropper, [vec2(300.0, 375.0)])
  expect rounds_to(cropper.crop(), crop_at(1762.60, 1500.0, 813.01, 609.76))

  on_fingers_changed(edit cropper, [])
  on_fingers_changed(edit cropper, [vec2(8.0, 375.0)])
  on_fingers_moved(edit cropper, [vec2(108.0, 375.0)])
  expect is_near(cropper.overlay().handle(:left), vec2(100.0, 375.0))
  expect is_near(cropper.overlay().handle(:right), vec2(1000.0, 375.0))
}

test "the finger left inside the frame moves the picture, where the view fits the picture" {
  var cropper = photo_in_view(:picture)
  cropper.set_crop(middle_half)
  pinch(edit cropper, near_middle, [vec2(300.0, 375.0), vec2(700.0, 375.0)])
  on_fingers_changed(edit cropper, [vec2(300.0, 375.0)])
  on_fingers_moved(edit cropper, [vec2(400.0, 375.0)])
  expect rounds_to(cropper.crop(), crop_at(1800.0, 1500.0, 1000.0, 750.0))
  expect is_near(cropper.overlay().handle(:top_left), vec2(250.0, 187.5))
  expect is_near(cropper.overlay().handle(:bottom_right), vec2(750.0, 562.5))
}

test "a slider's position gives the same size, wherever it was before" {
  var cropper = photo_in_view()
  on_slider(edit cropper, each(0.0, 0.3, 1.0))
  (position, size) = each((0.0, (4000, 3000)), (0.5, (1460, 1095)), (1.0, (533, 400)))
  on_slider(edit cropper, position)
  expect output_size(cropper) == size
}
