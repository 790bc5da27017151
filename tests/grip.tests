// What a press takes hold of, on frames of every size.

import cropframe { Crop, Cropper, Fit, Rect, View }
import vectors { vec2 }
import ./helpers { crop_at, large_photo }

// On screen, this runs from (490, 365) to (510, 385).
const face = crop_at(2000.0, 1500.0, 80.0, 80.0)

fn showing(crop: Crop, fit: Fit) -> Cropper {
  var cropper = large_photo()
  cropper.set_view(View { area: Rect { x: 0.0, y: 0.0, width: 1000.0, height: 750.0 }, fit })
  cropper.set_crop(crop)
  cropper
}

test "a small frame is moved by its middle" {
  var cropper = showing(face, :picture)
  press = vec2(500.0, 375.0)
  cropper.begin_drag(cropper.grip_at(press), press)
  cropper.drag_to(vec2(550.0, 375.0))
  expect cropper.crop() == crop_at(2200.0, 1500.0, 80.0, 80.0)
}

test "a small frame's handles reach a quarter of the way in, and the whole reach out" {
  cropper = showing(face, :picture)
  expect cropper.grip_at(vec2(500.0, 375.0)) == :frame
  expect cropper.grip_at(vec2(504.0, 379.0)) == :frame
  expect cropper.grip_at(vec2(505.0, 375.0)) == :handle(:right)
  expect cropper.grip_at(vec2(500.0, 366.0)) == :handle(:top)
  expect cropper.grip_at(vec2(491.0, 366.0)) == :handle(:top_left)
  expect cropper.grip_at(vec2(522.0, 375.0)) == :handle(:right)
  expect cropper.grip_at(vec2(523.0, 375.0)) == :picture
}

test "a wide, low frame's left and right keep the whole reach" {
  cropper = showing(crop_at(2000.0, 1500.0, 2000.0, 80.0), :picture)
  expect cropper.grip_at(vec2(263.0, 375.0)) == :frame
  expect cropper.grip_at(vec2(262.0, 375.0)) == :handle(:left)
  expect cropper.grip_at(vec2(262.0, 370.0)) == :handle(:top_left)
}

test "the middle of a low frame that fills the view takes the picture" {
  cropper = showing(crop_at(2000.0, 1500.0, 4000.0, 40.0), :frame)
  expect cropper.grip_at(vec2(500.0, 375.0)) == :picture
  expect cropper.grip_at(vec2(500.0, 372.0)) == :handle(:top)
}
