// What a press takes hold of, on frames of every size.

import cropframe { Grip, Handle, Point, Rect, View }
import random
import vectors { vec2 }
import ./helpers { crop_at, large_photo, pick, pixels, small_photo }

// On screen, this runs from (490, 365) to (510, 385).
const face = crop_at(2000.0, 1500.0, 80.0, 80.0)

// This lets a frame be smaller on screen than a handle's reach.
const low_minimum = pixels(40, 40)

test "a press finds a handle, the frame or the picture" {
  var cropper = small_photo(crop_at(200.0, 150.0, 100.0, 100.0))
  expect cropper.grip_at(vec2(200.0, 150.0)) == :picture
  cropper.set_view(View {
    area: Rect { x: 0.0, y: 0.0, width: 400.0, height: 300.0 },
    fit: :picture,
  })

  for handle in Handle.all {
    expect cropper.grip_at(cropper.overlay().handle(handle) + 5) == :handle(handle)
  }

  expect cropper.grip_at(vec2(170.0, 95.0)) == :handle(:top)
  expect cropper.grip_at(vec2(200.0, 150.0)) == :frame
  expect cropper.grip_at(vec2(100.0, 100.0)) == :picture
}

test "a small frame is moved by its middle" {
  var cropper = large_photo(face, fit: :picture, minimum: low_minimum)
  press = vec2(500.0, 375.0)
  cropper.begin_drag(cropper.grip_at(press), press)
  cropper.drag_to(vec2(550.0, 375.0))
  expect cropper.crop() == crop_at(2200.0, 1500.0, 80.0, 80.0)
}

test "a small frame's handles reach a quarter of the way in, and the whole reach out" {
  cropper = large_photo(face, fit: :picture, minimum: low_minimum)
  expect cropper.grip_at(vec2(500.0, 375.0)) == :frame
  expect cropper.grip_at(vec2(504.0, 379.0)) == :frame
  expect cropper.grip_at(vec2(505.0, 375.0)) == :handle(:right)
  expect cropper.grip_at(vec2(500.0, 366.0)) == :handle(:top)
  expect cropper.grip_at(vec2(491.0, 366.0)) == :handle(:top_left)
  expect cropper.grip_at(vec2(522.0, 375.0)) == :handle(:right)
  expect cropper.grip_at(vec2(523.0, 375.0)) == :picture
}

test "a wide, low frame's left and right keep the whole reach" {
  cropper = large_photo(crop_at(2000.0, 1500.0, 2000.0, 80.0), fit: :picture, minimum: low_minimum)
  expect cropper.grip_at(vec2(263.0, 375.0)) == :frame
  expect cropper.grip_at(vec2(262.0, 375.0)) == :handle(:left)
  expect cropper.grip_at(vec2(262.0, 370.0)) == :handle(:top_left)
}

test "the middle of a low frame that fills the view takes the picture" {
  cropper = large_photo(crop_at(2000.0, 1500.0, 4000.0, 40.0), fit: :frame, minimum: low_minimum)
  expect cropper.grip_at(vec2(500.0, 375.0)) == :picture
  expect cropper.grip_at(vec2(500.0, 372.0)) == :handle(:top)
}

// The scale is a quarter, so the presses fall exactly on each boundary, and just to either side.
test "a press takes what a plain reading of the rule says" (seed: u32) {
  var rng = random.new(seed)
  size = vec2(F64(rng.between(10, 80)), F64(rng.between(10, 80))) * 4
  cropper = large_photo(
    crop_at(F64(rng.between(500, 3500)), 1000.0, size.x, size.y),
    fit: :picture,
    minimum: low_minimum,
  )
  frame = cropper.overlay().frame
  reach = pick(edit rng, [0.0, 3.0, 12.0, 12.0, 44.0])
  for x in presses_across(frame.x, frame.width, reach) {
    for y in presses_across(frame.y, frame.height, reach) {
      expect cropper.grip_at(vec2(x, y), reach) == plain_grip(frame, vec2(x, y), reach)
    }
  }
}

fn presses_across(start: F64, length: F64, reach: F64) -> List<F64> {
  depths = [-reach, 0.0, reach, length / 4.0, length / 2.0].flat_map(depth => [
    depth - 0.01,
    depth,
    depth + 0.01,
  ])
  depths.flat_map(depth => [start + depth, start + length - depth])
}

// This is for a view that fits the picture.
fn plain_grip(frame: Rect, pointer: Point, reach: F64) -> Grip {
  across = side_reaching(pointer.x, frame.x, frame.width, reach) else return :picture
  down = side_reaching(pointer.y, frame.y, frame.height, reach) else return :picture
  match (across, down) {
    (:first, :first) => :handle(:top_left)
    (:neither, :first) => :handle(:top)
    (:last, :first) => :handle(:top_right)
    (:first, :neither) => :handle(:left)
    (:neither, :neither) => :frame
    (:last, :neither) => :handle(:right)
    (:first, :last) => :handle(:bottom_left)
    (:neither, :last) => :handle(:bottom)
    (:last, :last) => :handle(:bottom_right)
  }
}

type Side = first | neither | last

// Returns none for a press that's out of reach, outside the frame.
fn side_reaching(at: F64, start: F64, length: F64, reach: F64) -> Side? {
  end = start + length
  inward = min(reach, length / 4.0)
  if start - reach <= at <= start + inward { return :first }
  if end - inward <= at <= end + reach { return :last }
  if start < at < end { :neither } else { none }
}
