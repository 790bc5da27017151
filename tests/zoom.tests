// Zooming by a wheel or a slider.

import cropframe { Cropper, ZoomRange }
import ./helpers { crop_at, middle_half, photo_in_view, pixels }

const no_zoom = ZoomRange { smallest: 1.0, largest: 1.0 }

test "the zoom factors run from the picture's edges to the minimum" {
  var cropper = photo_in_view()
  expect cropper.zoom_range() == ZoomRange { smallest: 1.0, largest: 7.5 }
  cropper.set_crop(each(middle_half, crop_at(0.0, 0.0, 2000.0, 1500.0)))
  expect cropper.zoom_range() == ZoomRange { smallest: 0.5, largest: 3.75 }
}

test "a crop that the dial has shrunk can't zoom out, even by rounding" {
  var cropper = photo_in_view()
  cropper.set_angle(F64(each(1..=45)))
  expect cropper.zoom_range().smallest == 1.0
}

test "a strip that's as wide as the picture and as low as the minimum can't zoom" {
  var cropper = photo_in_view()
  cropper.set_crop(crop_at(2000.0, 1500.0, 4000.0, 400.0))
  cropper.set_angle(each(0.0, 5.0, 45.0))
  expect cropper.zoom_range() == no_zoom
}

test "there's no zoom where the minimum fits nowhere" {
  var cropper = Cropper(pixels(1920, 1080), pixels(1080, 1080))
  cropper.set_angle(5.0)
  expect cropper.zoom_range() == no_zoom
}
