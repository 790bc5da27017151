// Lays the frame and the picture out on screen, in whatever unit the editor's pointer uses.

import vectors { vec2 }
import ./camera { Camera }
import ./framing { Framing }
import ./geometry { Extent, Point }
import ./region { corners }
import ./sizes { is_ordinary }
import ./transform { Transform }

// x and y are the top left corner.
pub data Rect { x: F64, y: F64, width: F64, height: F64 }

// What's centered in the view, and as large as it allows. With `frame`, the dial enlarges the
// picture behind a frame that stays put. With `picture`, all of the picture shows, and the frame
// shrinks.
pub type Fit = frame | picture

pub data View { area: Rect, fit: Fit = :frame }

pub table Handle | side: Point {
  top_left       | vec2(-1.0, -1.0)
  top_right      | vec2(1.0, -1.0)
  bottom_right   | vec2(1.0, 1.0)
  bottom_left    | vec2(-1.0, 1.0)
  top            | vec2(0.0, -1.0)
  right          | vec2(1.0, 0.0)
  bottom         | vec2(0.0, 1.0)
  left           | vec2(-1.0, 0.0)
}

pub data Overlay {
  frame: Rect,
  // Where the source's top left, top right, bottom right and bottom left corners are.
  picture_corners: List<Point>,
  // The width on screen of one source pixel.
  scale: F64,
  from_source: Transform,
  to_source: Transform,
}

pub fn Rect.center(self) -> Point { vec2(@x, @y) + @size() / 2 }

pub fn Rect.size(self) -> Extent { vec2(@width, @height) }

fn Rect.scale_to_hold(self, size: Extent) -> F64 { min(@width / size.x, @height / size.y) }

pub spec fn Rect.has_area(self) -> Bool {
  is_ordinary(@size()) and @x.abs() <= 1e26 and @y.abs() <= 1e26
}

// Says that neither the sides nor `reach` are lost in the rounding of the screen's coordinates.
pub spec fn Rect.is_above_rounding(self, reach: F64) -> Bool {
  @has_area()
    and min(@width, reach) >= 1e-14 * (@x.abs() + @width)
    and min(@height, reach) >= 1e-14 * (@y.abs() + @height)
}

pub fn Overlay.handle(self, handle: Handle) -> Point {
  @frame.center() + @frame.size() * handle.side / 2
}

// Returns the ends of the lines that split the frame into equal columns, and then rows.
pub fn Overlay.grid(self, parts: u8 = 3) -> List<(Point, Point)> {
  Rect { x, y, width, height } = @frame
  var upright = List<(Point, Point)>(), level = List<(Point, Point)>()
  for line in 1..parts {
    at = vec2(x, y) + @frame.size() * F64(line) / F64(parts)
    upright.push((vec2(at.x, y), vec2(at.x, y + height)))
    level.push((vec2(x, at.y), vec2(x + width, at.y)))
  }

  upright + level
}

// Returns the camera for a view in which nothing is being dragged.
pub fn resting_camera(framing: Framing, view: View) -> Camera {
  area = view.area
  camera = framing.camera(area.center(), area.scale_to_hold(framing.crop_size()))
  match view.fit {
    :frame => camera
    :picture => {
      bounds = framing.picture.extent()
      span = camera.orientation.convert_size(camera.tilt.span(bounds))
      Camera { ..camera, focus: bounds / 2, scale: area.scale_to_hold(span) }
    }
  }
}

// Pinches and resizes that take over from each other can shrink the picture on screen without end.
// At this scale it has long been a dot, and a pointer's offset in the source still stays finite.
const least_scale = 1e-100

// Returns a camera that shows `now` in the frame where `camera` showed `before`. A crop of another
// shape is centered in that frame, and as large as fits.
pub fn pinned_camera(camera: Camera, before: Framing, now: Framing) -> Camera {
  if now == before { return camera }

  growth = before.crop_size() / now.crop_size()
  middle = camera.from_source().apply(before.region().center)
  now.camera(middle, max(camera.scale * min(growth.x, growth.y), least_scale))
}

pub fn lay_out(framing: Framing, camera: Camera) -> Overlay {
  from_source = camera.from_source()
  size = framing.crop_size() * camera.scale
  top_left = from_source.apply(framing.region().center) - size / 2
  bounds = framing.picture.extent()
  Overlay {
    frame: Rect { x: top_left.x, y: top_left.y, width: size.x, height: size.y },
    picture_corners: corners.map(corner => from_source.apply(bounds * (corner + 1) / 2)),
    scale: camera.scale,
    from_source,
    to_source: camera.to_source(),
  }
}
