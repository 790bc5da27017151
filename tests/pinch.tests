// Zooming and moving the picture with two fingers.

import cropframe { BadNumber, Dial, Fit, Grip, Rect, View }
import vectors { vec2 }
import ./helpers {
  crop_at, is_about, is_near, large_photo, middle_half, output_size, screen, whole_picture,
}

test "a pinch zooms and moves as far as the picture's edge, and comes back exactly" {
  var cropper = large_photo()
  cropper.begin_pinch(vec2(750.0, 200.0), vec2(850.0, 200.0))
  cropper.pinch_to(vec2(700.0, 200.0), vec2(900.0, 200.0))
  expect cropper.crop() == crop_at(2600.0, 1150.0, 2000.0, 1500.0)
  cropper.pinch_to(vec2(600.0, 250.0), vec2(800.0, 250.0))
  expect cropper.crop().center == vec2(2800.0, 1050.0)
  cropper.pinch_to(vec2(100.0, 200.0), vec2(300.0, 200.0))
  expect cropper.crop().center == vec2(3000.0, 1150.0) and cropper.intended_crop() == cropper.crop()
  cropper.pinch_to(vec2(750.0, 200.0), vec2(850.0, 200.0))
  expect cropper.crop() == whole_picture and cropper.intended_crop() == whole_picture
}

test "the frame stays put during a pinch, and the view is fitted when it ends" {
  var cropper = large_photo(middle_half, fit: :picture)
  frame = Rect { x: 250.0, y: 187.5, width: 500.0, height: 375.0 }
  expect cropper.overlay().frame == frame
  cropper.begin_pinch(vec2(650.0, 375.0), vec2(750.0, 375.0))
  cropper.pinch_to(vec2(600.0, 375.0), vec2(800.0, 375.0))
  expect cropper.crop() == crop_at(2400.0, 1500.0, 1000.0, 750.0)
  expect cropper.overlay().frame == frame
  cropper.end_drag()
  expect cropper.overlay().frame == Rect { x: 475.0, y: 281.25, width: 250.0, height: 187.5 }
}

test "canceling a pinch goes back to where it took over from a drag" {
  var cropper = large_photo(middle_half)
  cropper.begin_drag(:picture, vec2(500.0, 375.0))
  cropper.drag_to(vec2(600.0, 375.0))
  cropper.begin_pinch(vec2(600.0, 375.0), vec2(800.0, 375.0))
  cropper.pinch_to(vec2(500.0, 375.0), vec2(900.0, 375.0))
  expect cropper.crop() == crop_at(2000.0, 1500.0, 1000.0, 750.0)
  cropper.cancel_drag()
  expect cropper.crop() == crop_at(1800.0, 1500.0, 2000.0, 1500.0)
}

test "nothing jumps when a pinch takes over from a drag, or a drag from it" {
  var cropper = large_photo(middle_half, fit: each(Fit.all))
  grip = each(Grip.frame, Grip.picture, Grip.handle(:top_left), Grip.dial(Dial {}))
  cropper.begin_drag(grip, vec2(500.0, 375.0))
  cropper.drag_to(vec2(600.0, 400.0))
  dragged = cropper.overlay()
  cropper.begin_pinch(vec2(600.0, 400.0), vec2(800.0, 375.0))
  expect cropper.overlay() == dragged

  cropper.pinch_to(vec2(500.0, 375.0), vec2(900.0, 375.0))
  pinched = cropper.overlay()
  cropper.begin_drag(grip, vec2(500.0, 375.0))
  expect cropper.overlay() == pinched
}

test "a dial that took over from a pinch keeps the frame in place until it's let go" {
  var cropper = large_photo(fit: :picture)
  cropper.begin_pinch(vec2(450.0, 375.0), vec2(550.0, 375.0))
  cropper.pinch_to(vec2(400.0, 375.0), vec2(600.0, 375.0))
  for _ in 0..2 {
    cropper.begin_drag(:dial(Dial {}), vec2(0.0, 0.0))
    cropper.drag_to(vec2(40.0, 0.0))
    frame = cropper.overlay().frame
    expect is_near(frame.center(), screen.center()) and is_near(frame.size(), screen.size())
  }

  cropper.end_drag()
  expect cropper.angle() == 20.0 and cropper.overlay().frame.width < 500.0
}

test "pinches and resizes can shrink the frame on screen without end" {
  var cropper = large_photo()
  cropper.set_aspect(each(:free, :ratio(1, 1)))
  for _ in 0..1000 {
    cropper.begin_drag(:handle(:bottom_right), vec2(1000.0, 750.0))
    cropper.drag_to(vec2(0.0, 0.0))
    cropper.begin_pinch(vec2(-50.0, 0.0), vec2(50.0, 0.0))
    cropper.pinch_to(vec2(0.0, 0.0), vec2(0.0, 0.0))
    expect output_size(cropper) == (3000, 3000)
  }
}

test "fingers that begin on one spot only move the picture" {
  var cropper = large_photo(middle_half)
  cropper.begin_pinch(vec2(500.0, 375.0), vec2(500.0, 375.0))
  cropper.pinch_to(vec2(500.0, 275.0), vec2(700.0, 475.0))
  expect cropper.crop() == crop_at(1800.0, 1500.0, 2000.0, 1500.0)
}

test "fingers that meet zoom all the way out, and ones that begin a hair apart all the way in" {
  var cropper = large_photo(middle_half)
  origin = vec2(0.0, 0.0)
  cropper.begin_pinch(origin, vec2(each(1e-9, 1e-200, 5e-324), 0.0))
  cropper.pinch_to(origin, origin)
  expect cropper.crop() == whole_picture
  cropper.pinch_to(vec2(-1.0, 0.0), vec2(1.0, 0.0))
  expect is_about(cropper.crop(), crop_at(1266.667, 950.0, 533.333, 400.0))
}

test "fingers whose distance only changes by rounding don't make the dial's zoom permanent" {
  var cropper = large_photo(degrees: 20.0)
  (first, second) = (vec2(400.1, 300.7), vec2(520.3, 390.9))
  step = vec2(3.3, 0.7) * F64(each(1..40))
  cropper.begin_pinch(first, second)
  cropper.pinch_to(first + step, second + step)
  expect cropper.crop().center.x < 1995.0
  cropper.set_angle(0.0)
  expect cropper.crop() == whole_picture
}

test "a pinch ignores one pointer's moves, and a drag ignores two's" {
  var cropper = large_photo(middle_half)
  cropper.begin_pinch(vec2(0.0, 0.0), vec2(100.0, 0.0))
  cropper.drag_to(vec2(50.0, 50.0))
  cropper.begin_drag(:picture, vec2(0.0, 0.0))
  cropper.pinch_to(vec2(50.0, 50.0), vec2(300.0, 0.0))
  expect cropper.crop() == middle_half
}

test "a new view doesn't end a pinch, and a new angle does" {
  var cropper = large_photo()
  cropper.begin_pinch(vec2(450.0, 375.0), vec2(550.0, 375.0))
  cropper.set_view(View { area: Rect { ..screen, width: 300.0 } })
  cropper.pinch_to(vec2(400.0, 375.0), vec2(600.0, 375.0))
  expect cropper.crop() == middle_half and cropper.overlay().frame == screen
  cropper.set_angle(3.0)
  cropper.pinch_to(vec2(450.0, 375.0), vec2(550.0, 375.0))
  expect cropper.crop() == middle_half and cropper.angle() == 3.0
}

test "a bad finger is refused, and the pinch goes on" {
  var cropper = large_photo()
  cropper.begin_pinch(vec2(450.0, 375.0), vec2(550.0, 375.0))
  (good, bad) = (vec2(0.0, 0.0), each(vec2(F64.nan(), 0.0), vec2(0.0, 1.1e15)))
  (first, second) = each((good, bad), (bad, good))
  expect cropper.begin_pinch(first, second) fails BadNumber { .. }
  expect cropper.pinch_to(first, second) fails BadNumber { .. }
  cropper.pinch_to(vec2(400.0, 375.0), vec2(600.0, 375.0))
  expect cropper.crop() == middle_half
}
