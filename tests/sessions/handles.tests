// Checks where a handle has taken the frame. `pressed` is the cropper from when it was taken hold
// of.

import cropframe { Cropper, Handle, Point }
import vectors { vec2 }
import ../helpers { is_ahead, is_corner, ways_to_slide }
import ./geometry { Session, crop_size }

// The sides across from a handle stay where they were. But one of a corner's may have slid toward
// it, if that left the frame against an edge that isn't ahead.
pub fn check_resize(session: Session, pressed: Cropper, handle: Handle) {
  before = pressed.overlay()
  after = session.cropper.overlay().frame
  growth = after.size() - before.frame.size()
  slip = (after.center() - before.frame.center() - growth * handle.side / 2) * handle.side
  if slip.length() / before.scale <= session.screen_rounding() { return }

  expect is_corner(handle.side)
    and min(slip.x, slip.y).abs() / before.scale <= session.screen_rounding()
  expect session.edges()
    .any(edge => not is_ahead(edge.outward, handle.side) and edge.room <= session.rounding())
}

// No further growth toward the pointer is allowed. model.tests checks the exact place, but only on
// pictures of a usual size.
pub fn check_handle_goes_all_the_way(
  session: Session,
  pressed: Cropper,
  handle: Handle,
  offset: Point,
) {
  if session.overhang(session.least(), session.cropper.angle()) >= -session.rounding() { return }

  before = crop_size(pressed)
  line = before * handle.side
  is_free = session.ratio() is none
  aim = if is_free { offset * handle.side } else { before * offset.dot(line) / line.dot(line) }
  short = before + aim - crop_size(session.cropper)
  ways: List<Point> = if is_free { [vec2(short.x, 0.0), vec2(0.0, short.y)] } else { [short] }
  for way in ways {
    for share in [1.0, 1e-2, 1e-4, 1e-6, 1e-9, 1e-12] {
      growth = way * share
      gain = short.length() - (short - growth).length()
      expect gain <= session.rounding() + 1e-14 * aim.length()
        or meets_limit(session, handle, growth)
    }
  }
}

// Says that growing by a handle takes a side to the minimum, or the frame to the picture's edge
// whichever way it slides.
fn meets_limit(session: Session, handle: Handle, growth: Point) -> Bool {
  spare = crop_size(session.cropper) - session.least()
  if excess(session, -growth.x, spare.x) > 0.0 or excess(session, -growth.y, spare.y) > 0.0 {
    return true
  }

  ways_to_slide(handle.side).all(way => is_blocked(crossings(session, handle, growth, way)))
}

// A growth takes the frame past an edge by `excess`, and each pixel of a slide adds `approach`.
data Crossing { excess: F64, approach: F64, is_cleared_by_slide: Bool }

fn crossings(session: Session, handle: Handle, growth: Point, way: Point) -> List<Crossing> {
  session.edges().map(edge => {
    step = (edge.outward.abs() + edge.outward * handle.side).dot(growth) / 2.0
    approach = edge.outward.dot(way)
    is_cleared_by_slide = approach < 0.0 and not is_ahead(edge.outward, handle.side)
    Crossing { excess: excess(session, step, edge.room), approach, is_cleared_by_slide }
  })
}

// Says that once the frame has slid clear of the edges that it may, it still crosses another.
fn is_blocked(edges: [Crossing]) -> Bool {
  var slide = 0.0
  for edge in edges {
    if edge.is_cleared_by_slide { slide = max(slide, edge.excess / -edge.approach) }
  }

  edges.any(edge => not edge.is_cleared_by_slide and edge.excess + slide * edge.approach > 0.0)
}

// Returns how much longer a step is than the room that it's sure to have.
fn excess(session: Session, step: F64, room: F64) -> F64 {
  step - max(room - session.rounding(), 0.0)
}
