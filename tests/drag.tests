import cropframe { BadNumber, Dial, Grip }
import vectors { vec2 }
import ./helpers { crop_at, drag_in_source_pixels, is_about, is_near, large_photo, small_photo }

const small = crop_at(200.0, 150.0, 100.0, 100.0)

test "what's dragged follows the pointer, and the rest stays still" {
  var cropper = small_photo(small, 15.0)
  for _ in 0..each(0..4) { cropper.turn(:clockwise) }
  if each(false, true) { cropper.flip(:horizontal) }
  (grip, frame_share) = each((Grip.frame, 1.0), (Grip.picture, 0.0))
  before = cropper.overlay()
  cropper.begin_drag(grip, vec2(100.0, 100.0))
  cropper.drag_to(vec2(130.0, 80.0))
  after = cropper.overlay()
  offset = vec2(30.0, -20.0)
  expect is_near(after.frame.center() - before.frame.center(), offset * frame_share)
  expect is_near(after.picture_corners[0] - before.picture_corners[0], offset * (1.0 - frame_share))
}

test "a frame slides along a slanted edge, and stops in the corner" {
  var cropper = small_photo(small, 45.0)
  drag_in_source_pixels(edit cropper, :frame, 150.0, 0.0)
  expect is_about(cropper.crop(), crop_at(306.066, 70.711, 100.0, 100.0))
  drag_in_source_pixels(edit cropper, :frame, 1e9, 0.0)
  expect is_about(cropper.crop(), crop_at(329.289, 70.711, 100.0, 100.0))
}

test "a move doesn't make the dial's zoom permanent" {
  var cropper = small_photo()
  cropper.set_angle(20.0)
  drag_in_source_pixels(edit cropper, :picture, 10.0, 0.0)
  expect cropper.crop().center.x < 195.0
  cropper.set_angle(0.0)
  expect cropper.crop() == small_photo().crop()
}

test "a drag that comes back or is canceled leaves the intent alone" {
  in_corner = crop_at(50.0, 50.0, 100.0, 100.0)
  var cropper = small_photo(in_corner, 30.0)
  cropper.begin_drag(each(Grip.frame, Grip.picture, Grip.dial(Dial {})), vec2(5.0, 5.0))
  cropper.drag_to(vec2(900.0, 700.0))
  if each(false, true) { cropper.cancel_drag() } else { cropper.drag_to(vec2(5.0, 5.0)) }
  expect cropper.angle() == 30.0
  cropper.set_angle(0.0)
  expect cropper.crop() == in_corner
}

test "the dial follows the pointer as far as its limit" {
  var cropper = small_photo(small, 2.0)
  cropper.begin_drag(:dial(Dial {}), vec2(100.0, 0.0))
  cropper.drag_to(vec2(140.0, 33.0))
  expect cropper.angle() == 12.0
  cropper.drag_to(vec2(-900.0, 0.0))
  expect cropper.angle() == -45.0
}

test "an upright dial that starts past its limit can only come back" {
  var cropper = small_photo(small, 30.0)
  cropper.begin_drag(
    :dial(Dial { degrees_per_x: 0.0, degrees_per_y: 1.0, limit: 10.0 }),
    vec2(0.0, 0.0),
  )
  cropper.drag_to(vec2(0.0, 5.0))
  expect cropper.angle() == 30.0
  cropper.drag_to(vec2(70.0, -5.0))
  expect cropper.angle() == 25.0
}

test "a dial that's let go past its limit can't go back out" {
  var cropper = large_photo(degrees: 60.0)
  for right in [-40.0, 100.0] {
    cropper.begin_drag(:dial(Dial {}), vec2(0.0, 0.0))
    cropper.drag_to(vec2(right, 0.0))
    cropper.end_drag()
    expect cropper.angle() == 50.0
  }
}

test "a dial with no limit stops at an angle that can be set again" {
  var cropper = small_photo(small)
  way = each(1.0, -1.0)
  cropper.begin_drag(:dial(Dial { degrees_per_x: 1e15, limit: F64.infinity() }), vec2(0.0, 0.0))
  cropper.drag_to(vec2(10.0 * way, 0.0))
  cropper.set_angle(cropper.angle())
  expect cropper.angle() == 1e15 * way
}

test "a turn in the middle of a drag isn't undone by the next move" {
  var cropper = small_photo(small)
  cropper.begin_drag(:frame, vec2(0.0, 0.0))
  cropper.turn(:clockwise)
  cropper.drag_to(vec2(50.0, 50.0))
  expect cropper.orientation().quarter_turns == 1 and cropper.crop() == small
}

test "a bad pointer or dial is refused, and the drag goes on" {
  var cropper = small_photo(small)
  origin = vec2(0.0, 0.0)
  cropper.begin_drag(:frame, origin)
  expect cropper.drag_to(vec2(F64.nan(), 0.0)) fails BadNumber { .. }
  expect cropper.begin_drag(:picture, vec2(0.0, F64.infinity())) fails BadNumber { .. }
  bad_dial =
    each(Dial { limit: -1.0 }, Dial { limit: F64.nan() }, Dial { degrees_per_y: F64.nan() })
  expect cropper.begin_drag(:dial(bad_dial), origin) fails BadNumber { .. }
  cropper.drag_to(vec2(30.0, 0.0))
  expect cropper.crop().center == vec2(210.0, 150.0)
}
