import cropframe { BadNumber, Rect, View }
import vectors { vec2 }
import ./helpers { crop_at, is_near, large_photo, small_photo }

const area = Rect { x: 10.0, y: 20.0, width: 800.0, height: 800.0 }

test "the frame fills the view" {
  var cropper = small_photo(crop_at(100.0, 100.0, 200.0, 100.0))
  cropper.set_view(View { area })
  overlay = cropper.overlay()
  expect overlay.frame == Rect { x: 10.0, y: 220.0, width: 800.0, height: 400.0 }
  expect overlay.scale == 4.0 and overlay.picture_corners[2] == vec2(1610.0, 1220.0)
  expect overlay.handle(:top_right) == vec2(810.0, 220.0)
  expect overlay.handle(:bottom) == vec2(410.0, 620.0)
}

test "the whole picture fills the view" {
  var cropper = small_photo(crop_at(100.0, 100.0, 200.0, 100.0))
  cropper.set_view(View { area, fit: :picture })
  expect cropper.overlay().frame == Rect { x: 10.0, y: 220.0, width: 400.0, height: 200.0 }
  cropper.set_angle(20.0)
  cropper.turn(:clockwise)
  corners = cropper.overlay().picture_corners
  expect corners[3].y.is_near(20.0, 1e-9) and corners[1].y.is_near(820.0, 1e-9)
}

test "the dial enlarges the picture behind a frame that stays put" {
  var cropper = small_photo()
  cropper.set_angle(10.0)
  overlay = cropper.overlay()
  expect is_near(overlay.handle(:top_left), vec2(0.0, 0.0))
  expect is_near(overlay.handle(:bottom_right), vec2(400.0, 300.0))
  expect overlay.scale.is_near(1.2163387, 1e-6)
}

test "a held handle keeps to the old view, and the new one is fitted when it's let go" {
  var cropper = large_photo()
  press = vec2(1000.0, 375.0)
  cropper.begin_drag(cropper.grip_at(press), press)
  cropper.drag_to(vec2(900.0, 375.0))
  cropper.set_view(View { area: Rect { x: 0.0, y: 0.0, width: 500.0, height: 375.0 } })
  cropper.drag_to(vec2(750.0, 375.0))
  expect cropper.crop() == crop_at(1500.0, 1500.0, 3000.0, 3000.0)
  expect cropper.overlay().frame == Rect { x: 0.0, y: 0.0, width: 750.0, height: 750.0 }

  cropper.end_drag()
  expect cropper.overlay().frame == Rect { x: 62.5, y: 0.0, width: 375.0, height: 375.0 }
}

test "the grid splits the frame evenly" {
  overlay = small_photo().overlay()
  expect overlay.grid(2)
    == [(vec2(200.0, 0.0), vec2(200.0, 300.0)), (vec2(0.0, 150.0), vec2(400.0, 150.0))]
  expect overlay.grid().size == 4 and overlay.grid(each(0, 1)).is_empty()
}

test "an empty view is refused" {
  var cropper = small_photo()
  expect cropper.set_view(View { area: Rect { ..area, height: 0.0 } }) fails BadNumber { .. }
  expect cropper.overlay() == small_photo().overlay()
}
