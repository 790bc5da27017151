// The wiring that README.md suggests.

import cropframe { Aspect, BadNumber, Cropper, Fit, Flip, Handle, Point, Rect, View }
import random { Rng }
import vectors { vec2 }
import ../demo/gestures {
  on_fingers_changed, on_fingers_moved, on_slider, on_wheel, slider_position,
}
import ./helpers {
  crop_at, has_enough_pixels, is_near, large_photo, middle_half, output_size, pick, pixels,
  rounds_to, screen, whole_picture,
}

// Puts two fingers down, one after the other, and moves them.
fn pinch(edit cropper: Cropper, from: [Point; 2], to: [Point; 2]) {
  on_fingers_changed(edit cropper, :landed, from[..1])
  on_fingers_changed(edit cropper, :landed, from)
  on_fingers_moved(edit cropper, to)
}

// Takes hold of the slider, moves it to each position, and lets go.
fn drag_slider(edit cropper: Cropper, positions: [F64]) {
  start = copy cropper
  for position in positions { on_slider(edit cropper, start, position) }
}

const face_in_corner = crop_at(3400.0, 500.0, 800.0, 600.0)
const near_middle = [vec2(400.0, 375.0), vec2(600.0, 375.0)]

// Its angle is within the widest, and its minimum takes anything up to all of the picture.
fn any_edit(edit rng: Rng, largest: Int = 8000) -> Cropper {
  (width, height) = (rng.between(largest / 4, largest), rng.between(largest / 4, largest))
  parts = pick(edit rng, [1, 10])
  minimum = pixels(rng.between(1, width).ceil_div(parts), rng.between(1, height).ceil_div(parts))
  var cropper = Cropper(pixels(width, height), minimum)
  cropper.set_view(View { area: screen, fit: pick(edit rng, Fit.all) })
  for _ in 0..rng.below(4) { cropper.turn(:clockwise) }
  for _ in 0..rng.below(2) { cropper.flip(pick(edit rng, Flip.all)) }
  cropper.set_aspect(pick(edit rng, [Aspect.free, Aspect.original, Aspect.fixed(16, 9)]))
  cropper.set_angle(cropper.widest_angle() * pick(edit rng, [0.0, 1.0, rng.float(), -rng.float()]))
  bounds = vec2(F64(width), F64(height))
  (at, size) = (any_point(edit rng, bounds), any_point(edit rng, bounds * 1.5) + 1)
  cropper.set_crop(crop_at(at.x, at.y, size.x, size.y))
  cropper
}

fn any_point(edit rng: Rng, within: Point = screen.size()) -> Point {
  within * vec2(rng.float(), rng.float())
}

fn any_two_points(edit rng: Rng) -> [Point; 2] { [any_point(edit rng), any_point(edit rng)] }

test "a face stays under two fingers, then the one that's left, and then the wheel" {
  var cropper = large_photo()
  face = vec2(3200.0, 800.0)
  on_fingers_changed(edit cropper, :landed, [vec2(750.0, 200.0)])
  on_fingers_changed(edit cropper, :landed, [vec2(750.0, 200.0), vec2(850.0, 200.0)])
  on_fingers_moved(edit cropper, [vec2(700.0, 180.0), vec2(900.0, 220.0)])
  expect is_near(cropper.overlay().from_source.apply(face), vec2(800.0, 200.0))

  on_fingers_changed(edit cropper, :lifted, [vec2(700.0, 180.0)])
  on_fingers_moved(edit cropper, [vec2(650.0, 200.0)])
  on_fingers_changed(edit cropper, :lifted, [])
  on_wheel(edit cropper, 3.0, vec2(750.0, 220.0))
  expect cropper.crop().width < 1500.0
  expect is_near(cropper.overlay().from_source.apply(face), vec2(750.0, 220.0))
}

test "the finger left on a handle moves the picture, and a fresh press takes the handle" {
  var cropper = large_photo()
  pinch(edit cropper, near_middle, [vec2(8.0, 375.0), vec2(992.0, 375.0)])
  on_fingers_changed(edit cropper, :lifted, [vec2(8.0, 375.0)])
  on_fingers_moved(edit cropper, [vec2(300.0, 375.0)])
  expect rounds_to(cropper.crop(), crop_at(1762.60, 1500.0, 813.01, 609.76))

  on_fingers_changed(edit cropper, :lifted, [])
  on_fingers_changed(edit cropper, :landed, [vec2(8.0, 375.0)])
  on_fingers_moved(edit cropper, [vec2(108.0, 375.0)])
  expect is_near(cropper.overlay().handle(:left), vec2(100.0, 375.0))
  expect is_near(cropper.overlay().handle(:right), vec2(1000.0, 375.0))
}

test "the finger left inside the frame moves the picture, where the view fits the picture" {
  var cropper = large_photo(middle_half, fit: :picture)
  pinch(edit cropper, near_middle, [vec2(300.0, 375.0), vec2(700.0, 375.0)])
  on_fingers_changed(edit cropper, :lifted, [vec2(300.0, 375.0)])
  on_fingers_moved(edit cropper, [vec2(400.0, 375.0)])
  expect rounds_to(cropper.crop(), crop_at(1800.0, 1500.0, 1000.0, 750.0))
  expect is_near(cropper.overlay().handle(:top_left), vec2(250.0, 187.5))
  expect is_near(cropper.overlay().handle(:bottom_right), vec2(750.0, 562.5))
}

test "the finger left after any pinch drags the picture, with no jump" (seed: u32) {
  var rng = random.new(seed)
  for handle in Handle.all {
    var cropper = any_edit(edit rng)
    left = pick(edit rng, [cropper.overlay().handle(handle), any_point(edit rng)])
    pinch(edit cropper, any_two_points(edit rng), [left, any_point(edit rng)])

    // These end the cropper's pinch while both fingers are still down.
    if rng.below(4) == 0 { on_wheel(edit cropper, 1.0, left) }
    if rng.below(4) == 0 { cropper.cancel_drag() }

    var expected = copy cropper
    on_fingers_changed(edit cropper, :lifted, [left])
    expect cropper.overlay() == expected.overlay()

    to = any_point(edit rng)
    on_fingers_moved(edit cropper, [to])
    expected.begin_drag(:picture, left)
    expected.drag_to(to)
    expect cropper.overlay() == expected.overlay() and cropper.crop() == expected.crop()
  }
}

test "a third finger changes nothing until it's one of the oldest two" {
  var cropper = large_photo()
  (first, second) = (vec2(300.0, 375.0), vec2(700.0, 375.0))
  pinch(edit cropper, near_middle, [first, second])
  expect cropper.crop() == middle_half

  before = cropper.overlay()
  on_fingers_changed(edit cropper, :landed, [first, second, vec2(800.0, 600.0)])
  on_fingers_moved(edit cropper, [first, second, vec2(800.0, 375.0)])
  expect cropper.crop() == middle_half and cropper.overlay() == before

  on_fingers_changed(edit cropper, :lifted, [second, vec2(800.0, 375.0)])
  on_fingers_moved(edit cropper, [vec2(650.0, 375.0), vec2(850.0, 375.0)])
  expect cropper.crop() == crop_at(2250.0, 1500.0, 1000.0, 750.0)
  cropper.cancel_drag()
  expect cropper.crop() == middle_half
}

test "a crooked pinch doesn't tilt a picture that has no room to turn" {
  var cropper = Cropper(pixels(1920, 1080), pixels(1080, 1080))
  cropper.set_view(View { area: screen })
  pinch(edit cropper, near_middle, [vec2(400.0, 375.0), vec2(600.0, 395.0)])
  expect cropper.angle() == 0.0 and output_size(cropper) == (1920, 1080)
}

test "a twist stops at the widest angle" {
  var cropper = Cropper(pixels(1920, 1080), pixels(1000, 1000))
  cropper.set_view(View { area: screen })
  from = [vec2(375.0, 375.0), vec2(625.0, 375.0)]
  pinch(edit cropper, from, [vec2(380.0, 340.0), vec2(620.0, 410.0)])
  expect cropper.angle().to_fixed(2) == "4.79" and output_size(cropper) == (1000, 1000)
}

test "twists go as far as 45 degrees or the widest angle, and keep a working output" (seed: u32) {
  var rng = random.new(seed)
  for _ in 0..30 {
    var cropper = any_edit(edit rng, pick(edit rng, [8, 8000, 2_147_483_647]))
    had_enough = has_enough_pixels(cropper)
    for _ in 0..3 {
      pinch(edit cropper, any_two_points(edit rng), any_two_points(edit rng))
      expect has_enough_pixels(cropper) or not had_enough
    }

    cropper.set_angle(0.0)
    way = pick(edit rng, [-1.0, 1.0])
    pinch(edit cropper, near_middle, [vec2(500.0, 375.0), vec2(500.0, 375.0 + 200.0 * way)])
    expect cropper.angle() == way * min(45.0, cropper.widest_angle())
  }
}

test "a notch of the wheel zooms in, and moves the slider" {
  var cropper = large_photo()
  expect slider_position(cropper) == 0.0
  on_wheel(edit cropper, 1.0, vec2(500.0, 375.0))
  expect rounds_to(cropper.crop(), crop_at(2000.0, 1500.0, 3619.35, 2714.51))
  expect slider_position(cropper).to_fixed(2) == "0.05"
}

test "a slider's position gives the same size, wherever it was before" {
  var cropper = large_photo()
  drag_slider(edit cropper, [each(0.0, 0.3, 1.0)])
  (position, size) = each((0.0, (4000, 3000)), (0.5, (1460, 1095)), (1.0, (533, 400)))
  drag_slider(edit cropper, [position])
  expect output_size(cropper) == size
}

test "a slider that's held comes back to the face" {
  positions = [0.0, 1.0, 5.0.ln() / 7.5.ln()]
  crops = [whole_picture, crop_at(3400.0, 500.0, 533.33, 400.0), face_in_corner]
  for index, crop in crops {
    var cropper = large_photo(face_in_corner)
    drag_slider(edit cropper, positions[..index + 1])
    expect rounds_to(cropper.crop(), crop)
  }
}

test "a held slider starts from the edit as it was, but keeps a new view" {
  var cropper = large_photo(face_in_corner)
  start = copy cropper
  view = View { area: Rect { ..screen, width: 400.0 }, fit: :picture }
  cropper.set_view(view)
  cropper.turn(:clockwise)
  on_slider(edit cropper, start, slider_position(start))
  expect cropper.crop() == face_in_corner and cropper.view() == view
}

test "a slider's bad position changes nothing" {
  start = large_photo()
  var cropper = copy start
  on_slider(edit cropper, start, 1.0)
  expect on_slider(edit cropper, start, 0.0 / 0.0) fails BadNumber { .. }
  expect output_size(cropper) == (533, 400)
}

test "letting go of the slider keeps its zoom, and so does each notch of the wheel" {
  var cropper = large_photo(face_in_corner)
  var wheeled = copy cropper
  for position in [0.0, 1.0] { drag_slider(edit cropper, [position]) }
  expect rounds_to(cropper.crop(), crop_at(2000.0, 1500.0, 533.33, 400.0))
  for notches in [-30.0, 30.0] { on_wheel(edit wheeled, notches, screen.center()) }
  expect rounds_to(wheeled.crop(), crop_at(2000.0, 1500.0, 533.33, 400.0))
}

test "a held slider's moves leave no trace, and going back restores the crop" (seed: u32) {
  var rng = random.new(seed)
  for _ in 0..30 {
    before = any_edit(edit rng, pick(edit rng, [8, 8000, 2_147_483_647]))
    path = List.filled_by(3, _ => pick(edit rng, [0.0, 1.0, rng.float()]))
    var wandered = copy before, direct = copy before, returned = copy before
    drag_slider(edit wandered, path)
    drag_slider(edit direct, path[2..])
    expect wandered.intended_crop() == direct.intended_crop()

    drag_slider(edit returned, path + [slider_position(before)])
    expect returned.crop() == before.crop() and returned.intended_crop() == before.intended_crop()
  }
}
