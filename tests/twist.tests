// Turning the dial with two fingers.

import cropframe { BadNumber, Cropper, Fit, Point, Twist }
import vectors { vec2 }
import ./helpers {
  crop_at, is_about, is_near, large_photo, middle_half, output_size, whole_picture,
}

const unlimited = Twist { limit: F64.infinity(), slack: 0.0 }

// Turns the fingers by about 16.26 degrees about the middle of the view, and keeps them down.
fn turn_fingers(edit cropper: Cropper, twist: Twist?) {
  cropper.begin_pinch(vec2(375.0, 375.0), vec2(625.0, 375.0), twist)
  cropper.pinch_to(vec2(380.0, 340.0), vec2(620.0, 410.0))
}

// One finger stays at the screen's origin, and the other goes `from` one place `to` another.
fn angle_after(from: Point, to: Point, twist: Twist = unlimited, start: F64 = 0.0) -> F64 {
  var cropper = large_photo(degrees: start)
  cropper.begin_pinch(vec2(0.0, 0.0), from, twist)
  cropper.pinch_to(vec2(0.0, 0.0), to)
  cropper.angle()
}

test "a turn changes nothing if no twist is asked for, or it's within the slack" {
  var cropper = large_photo()
  twist = Twist { limit: 45.0, slack: each(20.0, F64.infinity()) }
  turn_fingers(edit cropper, if each(false, true) { twist } else { none })
  expect cropper.angle() == 0.0 and cropper.intended_crop() == whole_picture
  expect cropper.overlay() == large_photo().overlay()
}

test "a twist stops at its limit" {
  var cropper = large_photo()
  turn_fingers(edit cropper, Twist { limit: 10.0, slack: 5.0 })
  expect cropper.angle() == 10.0
}

test "a twist that starts past its limit can only come back" {
  twist = Twist { limit: 10.0, slack: 40.0 }
  expect angle_after(vec2(9.0, 0.0), vec2(9.0, 9.0), twist, start: 30.0) == 30.0
  expect angle_after(vec2(9.0, 0.0), vec2(9.0, -9.0), twist, start: 30.0) == 25.0
}

test "only the turn beyond the slack counts, and dialing back undoes the zoom that it forced" {
  var cropper = large_photo()
  turn_fingers(edit cropper, Twist { limit: 45.0, slack: 5.0 })
  expect cropper.angle().is_near(11.26, 1e-3)
  expect cropper.crop().width.is_near(3222.94, 0.01) and cropper.crop().height.is_near(2417.2, 0.01)
  cropper.end_drag()
  cropper.set_angle(0.0)
  expect output_size(cropper) == (4000, 3000)
}

test "a twist that slides the crop leaves the intended center alone" {
  var cropper = large_photo()
  in_corner = crop_at(500.0, 500.0, 1000.0, 1000.0)
  cropper.set_crop(in_corner)
  turn_fingers(edit cropper, unlimited)
  expect cropper.crop().center.x > 600.0 and cropper.intended_crop() == in_corner
}

test "a zoom is remembered as it was before the twist" {
  var cropper = large_photo(middle_half)
  cropper.begin_pinch(vec2(375.0, 375.0), vec2(625.0, 375.0), unlimited)
  cropper.pinch_to(vec2(476.0, 368.0), vec2(524.0, 382.0))
  expect cropper.crop().width < 3001.0 and is_about(cropper.intended_crop(), whole_picture)
}

test "a mirrored picture turns the way that the fingers do" {
  var cropper = large_photo(middle_half)
  cropper.flip(:horizontal)
  cropper.begin_pinch(vec2(575.0, 375.0), vec2(825.0, 375.0), Twist { limit: 45.0, slack: 0.0 })
  cropper.pinch_to(vec2(460.0, 305.0), vec2(940.0, 445.0))
  expect cropper.angle().is_near(16.26, 1e-3)
  expect is_about(cropper.crop(), crop_at(1792.0, 1556.0, 1000.0, 750.0))
  expect is_near(cropper.overlay().from_source.apply(vec2(1600.0, 1500.0)), vec2(700.0, 375.0))
}

test "a twist goes the shorter way" {
  expect angle_after(vec2(-9.0, 9.0), vec2(-9.0, -9.0)) == 90.0
  expect angle_after(vec2(-9.0, -9.0), vec2(-9.0, 9.0)) == -90.0
}

test "a half turn is clockwise" {
  line = vec2(each(-70.3, -1.0, 0.0, 0.1, 33.0), each(-12.7, -0.0, 0.0, 1.0, 250.9))
  if line == vec2(0.0, 0.0) { return }
  expect angle_after(line, line * each(-1.0, -0.3, -7.0)).is_near(180.0, 1e-12)
}

test "fingers that begin on one spot, or meet, don't twist" {
  expect angle_after(vec2(0.0, 0.0), vec2(9.0, 9.0), start: 3.0) == 3.0
  expect angle_after(vec2(9.0, 9.0), vec2(0.0, 0.0), start: 3.0) == 3.0
}

test "a frame whose shape a twist changes is centered where it was, and as large as fits" {
  var cropper = large_photo(crop_at(2000.0, 1500.0, 400.0, 3000.0), fit: each(Fit.all))
  cropper.begin_pinch(vec2(400.0, 375.0), vec2(600.0, 375.0), Twist { limit: 5.0, slack: 0.0 })
  cropper.pinch_to(vec2(500.0, 275.0), vec2(500.0, 475.0))
  crop = cropper.crop()
  expect crop.width == 400.0 and crop.height < 2980.0
  frame = cropper.overlay().frame
  expect is_near(frame.center(), vec2(500.0, 375.0))
  expect is_near(frame.size(), vec2(100.0, crop.height / 4.0))
}

test "a bad limit or slack is refused, and the pinch goes on" {
  var cropper = large_photo()
  turn_fingers(edit cropper, unlimited)
  bad = each(-1.0, -F64.infinity(), F64.nan())
  twist = each(Twist { limit: bad, slack: 0.0 }, Twist { limit: 45.0, slack: bad })
  expect cropper.begin_pinch(vec2(0.0, 0.0), vec2(9.0, 0.0), twist) fails BadNumber { .. }
  cropper.cancel_drag()
  expect cropper.angle() == 0.0
}
