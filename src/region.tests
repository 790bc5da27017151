const bounds: Extent = vec2(400.0, 300.0)
const one_pixel: Extent = vec2(1.0, 1.0)

type Side = Int where 1 <= it <= 600

fn is_inside(region: Region) -> Bool {
  corners
    .map(corner => region.point(corner))
    .all(point => -1e-9 <= point.x <= 400.0 + 1e-9 and -1e-9 <= point.y <= 300.0 + 1e-9)
}

test "a region that's inside is left alone" {
  region = Region { center: vec2(150.0, 160.0), size: vec2(100.0, 80.0), tilt: Tilt(20.0) }
  expect region.fitted(one_pixel, bounds) == region
}

test "a region slides if that's enough" {
  region = Region { center: vec2(50.0, 150.0), size: vec2(100.0, 100.0), tilt: Tilt(45.0) }
  fitted = region.fitted(one_pixel, bounds)
  expect fitted.size == region.size
  expect fitted.center.x.is_near(70.7107, 1e-4) and fitted.center.y == 150.0
}

test "a right angle loses nothing to rounding" {
  tilt = Tilt(each(90.0, -90.0, 270.0, 450.0))
  region = Region { center: bounds / 2, size: vec2(300.0, 400.0), tilt }
  expect region.fitted(one_pixel, bounds) == region
}

test "a side stops at its minimum while the other can give way" {
  region = Region { center: bounds / 2, size: vec2(400.0, 100.0), tilt: Tilt(45.0) }
  size = region.fitted(vec2(100.0, 100.0), bounds).size
  expect size.x.is_near(324.264, 1e-3) and size.y == 100.0
}

test "the minimum gives way if it fits nowhere" {
  region = Region { center: bounds / 2, size: bounds, tilt: Tilt(45.0) }
  size = region.fitted(vec2(300.0, 300.0), bounds).size
  expect size.x.is_near(212.132, 1e-3) and size.y == size.x
}

test "a fitted region is inside, and no smaller than it has to be" (
  x: i16,
  y: i16,
  width: Side,
  height: Side,
  tenths: i16,
) {
  size = vec2(F64(width), F64(height))
  region = Region { center: vec2(F64(x), F64(y)), size, tilt: Tilt(F64(tenths) / 10.0) }
  fitted = region.fitted(one_pixel, bounds)
  expect is_inside(fitted)

  // By symmetry, a rectangle that fits anywhere fits in the middle.
  larger = Region { ..fitted, center: bounds / 2, size: fitted.size * 1.000001 }
  expect fitted.size == size or not is_inside(larger)
}
