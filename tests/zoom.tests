// Zooming by a wheel or a slider.

import cropframe { BadNumber, Cropper, Rect, View, ZoomRange }
import vectors { vec2 }
import ./helpers {
  crop_at, drag_in_source_pixels, is_about, large_photo, middle_half, output_size, pixels, screen,
  whole_picture,
}

const no_zoom = ZoomRange { smallest: 1.0, largest: 1.0 }

test "the zoom factors run from the picture's edges to the minimum" {
  var cropper = large_photo()
  expect cropper.zoom_range() == ZoomRange { smallest: 1.0, largest: 7.5 }
  cropper.set_crop(each(middle_half, crop_at(0.0, 0.0, 2000.0, 1500.0)))
  expect cropper.zoom_range() == ZoomRange { smallest: 0.5, largest: 3.75 }
}

test "a crop that the dial has shrunk can't zoom out, even by rounding" {
  var cropper = large_photo(degrees: F64(each(1..=45)))
  expect cropper.zoom_range().smallest == 1.0
}

test "a strip that's as wide as the picture and as low as the minimum can't zoom" {
  var cropper = large_photo(crop_at(2000.0, 1500.0, 4000.0, 400.0), each(0.0, 5.0, 45.0))
  expect cropper.zoom_range() == no_zoom
}

test "there's no zoom where the minimum fits nowhere" {
  var cropper = Cropper(pixels(1920, 1080), pixels(1080, 1080))
  cropper.set_view(View { area: screen })
  cropper.set_angle(5.0)
  expect cropper.zoom_range() == no_zoom

  before = copy cropper
  cropper.zoom_by(each(2.0, 0.5), vec2(800.0, 200.0))
  expect cropper.crop() == before.crop() and cropper.intended_crop() == before.intended_crop()
}

test "a wheel stops at the minimum, and at the whole picture" {
  var cropper = large_photo()
  cropper.zoom_by(100.0, vec2(800.0, 200.0))
  expect is_about(cropper.crop(), crop_at(3040.0, 893.333, 533.333, 400.0))
  expect output_size(cropper) == (533, 400)
  expect cropper.zoom_range().smallest.is_near(0.1333, 1e-4) and cropper.zoom_range().largest == 1.0

  cropper.zoom_by(0.001, vec2(0.0, 0.0))
  expect is_about(cropper.crop(), whole_picture)
  expect is_about(cropper.intended_crop(), whole_picture)
  expect output_size(cropper) == (4000, 3000)
}

test "a zoom against a limit forgets nothing, and any other becomes the intent" {
  var cropper = large_photo(degrees: 10.0)
  cropper.zoom_by(0.5, vec2(800.0, 200.0))
  expect is_about(cropper.crop(), crop_at(2000.0, 1500.0, 3288.558, 2466.418))
  expect cropper.intended_crop() == whole_picture

  cropper.zoom_by(2.0, vec2(500.0, 375.0))
  cropper.set_angle(0.0)
  expect is_about(cropper.crop(), crop_at(2000.0, 1500.0, 1644.279, 1233.209))
}

test "a crop that a handle took to the minimum can't zoom in, even by rounding" {
  var cropper = Cropper(pixels(40_000, 30_000))
  cropper.set_crop(crop_at(20_000.0, 2500.0, 30_000.0 + F64(each(0..50)) * 97.3, 5000.0))
  drag_in_source_pixels(edit cropper, :handle(:right), -50_000.0, 0.0)
  cropper.set_angle(0.01)
  intended = cropper.intended_crop()
  expect cropper.zoom_range().largest == 1.0
  cropper.zoom_by(2.0, vec2(0.0, 0.0))
  expect cropper.intended_crop() == intended
}

test "after a zoom, a view that fits the picture shows all of it again" {
  var cropper = large_photo(middle_half, fit: :picture)
  cropper.zoom_by(2.0, vec2(700.0, 375.0))
  expect cropper.crop() == crop_at(2400.0, 1500.0, 1000.0, 750.0)
  expect cropper.overlay().frame == Rect { x: 475.0, y: 281.25, width: 250.0, height: 187.5 }
}

test "a wheel zooms about a point outside the frame, as far as the picture goes" {
  var cropper = large_photo(middle_half, fit: :picture)
  cropper.zoom_by(2.0, vec2(950.0, -5000.0))
  expect cropper.crop() == crop_at(2900.0, 375.0, 1000.0, 750.0)
  expect cropper.intended_crop() == cropper.crop()
}

test "a wheel during a drag goes by the overlay that's drawn, and ends the drag" {
  var cropper = large_photo()
  cropper.begin_drag(:handle(:bottom_right), vec2(1000.0, 750.0))
  cropper.drag_to(vec2(500.0, 375.0))
  cropper.zoom_by(2.0, vec2(500.0, 375.0))
  cropper.drag_to(vec2(0.0, 0.0))
  cropper.cancel_drag()
  expect cropper.crop() == crop_at(1500.0, 1125.0, 1000.0, 750.0)
  expect cropper.overlay().frame == screen
}

test "a wheel that goes in and out by many small steps loses no pixel" {
  var cropper = large_photo()
  for factor in [1.001, 1.0 / 1.001] {
    for _ in 0..1000 { cropper.zoom_by(factor, vec2(800.0, 200.0)) }
  }

  expect output_size(cropper) == (4000, 3000)
}

test "a bad factor or point is refused, and a drag goes on" {
  var cropper = large_photo(middle_half)
  origin = vec2(0.0, 0.0)
  cropper.begin_drag(:frame, origin)
  factor = each(0.0, -1.0, 9e-16, 1.1e15, F64.infinity(), F64.nan())
  expect cropper.zoom_by(factor, origin) fails BadNumber { .. }
  expect cropper.zoom_by(2.0, vec2(0.0, each(F64.nan(), -1.1e15))) fails BadNumber { .. }
  cropper.drag_to(vec2(50.0, 0.0))
  expect cropper.crop() == crop_at(2100.0, 1500.0, 2000.0, 1500.0)
}
