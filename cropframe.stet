// Keeps a crop frame inside a rotated picture, for a photo, scan or avatar editor. It does the
// geometry, and leaves events, drawing and resampling to the editor.

pub module

import vectors { vec2 }
import ./src/aspect
import ./src/camera { Camera }
import ./src/drag { Drag, Hold }
import ./src/framing { Framing }
import ./src/geometry { Tilt }
import ./src/grip
import ./src/input { check_not_negative, check_number, check_point, check_positive }
import ./src/orientation
import ./src/output
import ./src/overlay
import ./src/pinch { Fingers, Pinch }
import ./src/reframe { Motion, after_motion }
import ./src/region { Region, has_room, widest_tilt }
import ./src/sizes { nearly_covers }
import ./src/transform
import ./src/zoom

pub type Aspect = aspect.Aspect
pub type BadNumber = input.BadNumber
pub type BoxTooSmall = output.BoxTooSmall
pub type Dial = grip.Dial
pub type Fit = overlay.Fit
pub type Flip = orientation.Flip
pub type Grip = grip.Grip
pub type Handle = overlay.Handle
pub type Orientation = orientation.Orientation
pub type Output = output.Output
pub type Overlay = overlay.Overlay
pub type PixelSize = geometry.PixelSize
pub type Pixels = geometry.Pixels
pub type Point = geometry.Point
pub type QuarterTurns = orientation.QuarterTurns
pub type Rect = overlay.Rect
pub type TooFewPixels = output.TooFewPixels
pub type Transform = transform.Transform
pub type Turn = orientation.Turn
pub type Twist = pinch.Twist
pub type View = overlay.View
pub type ZoomRange = zoom.ZoomRange

// A part of the picture, in the source's pixels. The width runs across the screen.
pub data Crop { center: Point, width: F64, height: F64 }

// The state of one crop editor. It's a small, plain value, so keep copies of it for undo.
pub type Cropper { framing: Framing, view: View, drag: Drag? = none }
  // A call that turns the picture, or changes the aspect, has to end the drag.
  claim if @drag is some(held) { held.leads_to(@framing) }

  // Every claim on the crop and the output is measured against these two.
  claim every method {
    @framing.picture == old @framing.picture and @framing.minimum == old @framing.minimum
  }

  // The shape that was chosen lasts until the next is.
  claim every method except [set_aspect, turn] { @aspect() == (old self).aspect() }

// Starts with the whole picture in the frame, if that meets `minimum`, which is the smallest output
// that's allowed.
pub fn Cropper.new(
  picture: PixelSize,
  minimum: PixelSize = PixelSize { width: 1, height: 1 },
) -> Cropper {
  claim result.framing.picture == picture and result.framing.minimum == minimum

  area = Rect { x: 0.0, y: 0.0, width: F64(picture.width), height: F64(picture.height) }
  Cropper { framing: Framing(picture, minimum), view: View { area } }
}

pub fn Cropper.crop(self) -> Crop {
  claim @region_of(result).is_inside(@framing.picture.extent())

  // So all that's claimed of the region's size, shape and place holds of the crop.
  claim identical(@region_of(result), @framing.region())
  claim identical(vec2(result.width, result.height), @framing.crop_size())
  claim @is_nearest(result, @framing.intended_center)
  claim if @could_hold(@intended_crop()) {
    result.width == @intended_crop().width and result.height == @intended_crop().height
  }

  size = @framing.crop_size()
  Crop { center: @framing.region().center, width: size.x, height: size.y }
}

// Returns the framing that's remembered, before any ratio, minimum or edge of the picture is
// applied, so it needn't fit. During a drag, it's what ending the drag would keep. This is the one
// to save, and `set_crop` always accepts it.
pub fn Cropper.intended_crop(self) -> Crop {
  size = @orientation().convert_size(@framing.intended_size)
  Crop { center: @framing.intended_center, width: size.x, height: size.y }
}

// Sets the intended crop, such as a saved one or a detected face. The frame gets as near as it can.
pub fn Cropper.set_crop(edit self, crop: Crop) fails BadNumber {
  claim if succeeds { identical(@intended_crop(), crop) } else { identical(self, old self) }

  check_point("the crop's center", crop.center)
  check_positive("the crop's width", crop.width)
  check_positive("the crop's height", crop.height)
  @end_drag()
  @framing.intended_center = crop.center
  @framing.intended_size = @framing.orientation.convert_size(vec2(crop.width, crop.height))
}

// Returns the dial's angle, in degrees clockwise on screen. Quarter turns aren't part of it.
pub fn Cropper.angle(self) -> F64 { @framing.angle() }

// Rotates the picture under the frame. Going back to an earlier angle restores the earlier crop.
pub fn Cropper.set_angle(edit self, degrees: F64) fails BadNumber {
  claim succeeds == (degrees.abs() <= 1e15)
  claim if succeeds { @angle() == degrees } else { identical(self, old self) }

  check_number("the angle", degrees)
  @end_drag()
  @framing.set_angle(degrees)
}

pub fn Cropper.orientation(self) -> Orientation { @framing.orientation }

// Gives the picture and the frame a quarter turn together.
pub fn Cropper.turn(edit self, turn: Turn) {
  claim @aspect() == (old self).aspect().turned()

  @end_drag()
  @framing.turn(turn)
}

// Mirrors what's on screen. The dial's angle changes sign, so that a level horizon stays level.
pub fn Cropper.flip(edit self, flip: Flip) {
  @end_drag()
  @framing.orientation = @framing.orientation.flipped(flip)
}

pub fn Cropper.aspect(self) -> Aspect { @framing.aspect }

// Holds the frame to a shape. It keeps the intended center and area, so trying one ratio after
// another doesn't wear the crop down.
pub fn Cropper.set_aspect(edit self, aspect: Aspect) {
  claim @aspect() == aspect

  @end_drag()
  @framing.set_aspect(aspect)
}

// Returns the crop at the source's own resolution. It only fails if the picture has no room for the
// minimum size at this angle, turn and aspect.
pub fn Cropper.output(self) -> Output fails TooFewPixels {
  claim if @framing.has_room_for_minimum() { succeeds }
  claim if succeeds { output.is_inside(result, @framing.picture.extent()) }
  claim if succeeds {
    output.meets(result, @framing.minimum)
      and output.rounds_down(result, @framing.crop_size())
      and output.has_shape_of(result, @framing)
  }

  output.at_full_size(@framing)
}

// Returns the crop scaled, down or up, to the smallest size that meets the minimum.
pub fn Cropper.output_at_minimum(self) -> Output {
  claim output.meets(result, @framing.minimum)
  claim result.width == @framing.minimum.width or result.height == @framing.minimum.height
  claim output.has_shape_of(result, @framing)
  claim output.is_inside(result, @framing.picture.extent())

  output.at_minimum(@framing)
}

// Returns `output()` if that fits in the box, and otherwise the crop scaled down until it just
// fits. It fails where `output()` does, and where scaling down would take a side under the minimum.
pub fn Cropper.output_in_box(self, box: PixelSize) -> Output fails TooFewPixels | BoxTooSmall {
  claim if succeeds {
    output.fits(result, box) and output.meets(result, @framing.minimum)
  }

  claim if succeeds { output.has_shape_of(result, @framing) }
  claim if succeeds { output.is_inside(result, @framing.picture.extent()) }
  claim if @output() returns full {
    if output.fits(full, box) {
      succeeds and identical(result, full)
    } else if succeeds {
      output.is_scaled_to_fit(result, @framing.crop_size(), box)
    } else {
      fails BoxTooSmall and not output.leaves_minimum(box, @framing.crop_size(), @framing.minimum)
    }
  } else {
    fails TooFewPixels
  }

  // A box of the chosen ratio loses no row or column to rounding, even at the minimum.
  claim if @framing.is_chosen_ratio(box) and succeeds {
    if nearly_covers(@framing.crop_size(), box.extent(), 9e-13) { output.fills(result, box) }
  }

  claim if @framing.is_chosen_ratio(box) and fails BoxTooSmall(_) {
    output.is_under(box, @framing.minimum)
  }

  output.in_box(@framing, box)
}

// Returns how many degrees the dial can go either way before the picture has no room for the
// minimum size. That's 180 if it always has, and 0 if it hasn't even when it's level.
pub fn Cropper.widest_angle(self) -> F64 {
  widest_tilt(@framing.least(), @framing.picture.extent())
}

pub fn Cropper.view(self) -> View { @view }

// Says where on screen to lay things out. Until it's called, the area is the size of the picture.
pub fn Cropper.set_view(edit self, view: View) fails BadNumber {
  check_point("the view's position", vec2(view.area.x, view.area.y))
  check_positive("the view's width", view.area.width)
  check_positive("the view's height", view.area.height)
  @view = view
}

// Returns what to draw.
pub fn Cropper.overlay(self) -> Overlay { overlay.lay_out(@framing, @camera()) }

fn Cropper.camera(self) -> Camera {
  claim @framing.is_turned_like(result)

  if @drag is some(held) and held.steady_camera(@framing) is some(steady) { return steady }
  overlay.resting_camera(@framing, @view)
}

// Returns what a press takes hold of: a corner or an edge within `reach`, or else the picture. If
// the view fits the whole picture, a press inside the frame takes the frame. Inward, a side reaches
// no further than a quarter of the way across the frame.
pub fn Cropper.grip_at(self, pointer: Point, reach: F64 = 12.0) -> Grip {
  grip.grip_at(@overlay(), @view.fit, pointer, reach)
}

// Call this when the pointer goes down. Any other change to the framing ends the drag where it is.
pub fn Cropper.begin_drag(edit self, grip: Grip, pointer: Point) fails BadNumber {
  check_point("the pointer's position", pointer)
  if grip is :dial(dial) {
    check_point("the dial's speed", vec2(dial.degrees_per_x, dial.degrees_per_y))
    check_not_negative("the dial's limit", dial.limit)
  }

  @take_hold(:pointer(grip, pointer))
}

fn Cropper.take_hold(edit self, hold: Hold) {
  @drag = Drag(hold, @framing, @camera(), previous: @drag)
}

// Call this whenever the pointer moves. It changes nothing unless one pointer is dragging.
pub fn Cropper.drag_to(edit self, pointer: Point) fails BadNumber {
  check_point("the pointer's position", pointer)
  if @drag is some(held) and held.framing_for_pointer(pointer) is some(now) { @framing = now }
}

// Call this when a second finger goes down. A pinch is a drag, so it takes over from any other, and
// it's ended or canceled in the same way. It only changes the angle if it's given a `twist`.
pub fn Cropper.begin_pinch(edit self, first: Point, second: Point, twist: Twist? = none)
    fails BadNumber {
  claim if fails { identical(self, old self) }

  start = checked_fingers(first, second)
  if twist is some(Twist { limit, slack }) {
    check_not_negative("the twist's limit", limit)
    check_not_negative("the twist's slack", slack)
  }

  @take_hold(:pinch(Pinch { start, twist }))
}

// Call this whenever either finger moves. It changes nothing unless there's a pinch.
pub fn Cropper.pinch_to(edit self, first: Point, second: Point) fails BadNumber {
  claim if fails { identical(self, old self) }
  claim if succeeds and old @drag is some(held) and held.is_pinch_without_twist() {
    zoom.is_zoom_of(
      @framing.crop_size(),
      held.before.crop_size(),
      held.before.has_room_for_minimum(),
    )
  }

  fingers = checked_fingers(first, second)
  if @drag is some(held) and held.framing_for_two_fingers(fingers) is some(now) { @framing = now }
}

fn checked_fingers(first: Point, second: Point) -> Fingers fails BadNumber {
  check_point("the pointer's position", first)
  check_point("the pointer's position", second)
  Fingers { first, second }
}

// Keeps what the drag did, and fits the view again.
pub fn Cropper.end_drag(edit self) { @drag = none }

// Puts back the framing from before the drag.
pub fn Cropper.cancel_drag(edit self) {
  if @drag.take() is some(held) { @framing = held.before }
}

// Zooms about a point on screen, as a whole pinch with no twist would, so it ends any drag. A
// factor of 2 shows things twice as large.
pub fn Cropper.zoom_by(edit self, factor: F64, about: Point) fails BadNumber {
  claim succeeds == (1e-15 <= factor <= 1e15 and about.x.abs() <= 1e15 and about.y.abs() <= 1e15)
  claim if fails { identical(self, old self) }
  claim @angle() == (old self).angle()
  claim zoom.is_zoom_of(
    @framing.crop_size(),
    (old @framing).crop_size(),
    (old @framing).has_room_for_minimum(),
  )

  check_positive("the zoom's factor", factor)
  check_point("the pointer's position", about)
  camera = @camera()
  @end_drag()
  @framing = after_motion(@framing, camera, Motion { factor, from: about, to: about })
}

// Returns the smallest and largest factors by which the present crop can zoom, as for a slider.
pub fn Cropper.zoom_range(self) -> ZoomRange {
  claim result.smallest <= 1.0 <= result.largest
  claim if not @framing.has_room_for_minimum() { result.smallest == result.largest }

  zoom.zoom_range(@framing)
}

// Says that two croppers have the same intent, angle, orientation and aspect, bit for bit.
pub spec fn Cropper.has_framing_of(self, other: Cropper) -> Bool {
  identical(@framing, other.framing)
}

internal spec fn Cropper.was_made_with(self, picture: PixelSize, minimum: PixelSize) -> Bool {
  @framing.picture == picture and @framing.minimum == minimum
}

// Says that this is the other one, bit for bit, but for its view and with its drag ended.
internal spec fn Cropper.is_resting_copy_of(self, other: Cropper) -> Bool {
  identical(self, Cropper { ..other, view: @view, drag: none })
}

// Says that only the angle differs from the earlier one's, and that a drag can change nothing else.
internal spec fn Cropper.has_only_dialed_since(self, earlier: Cropper) -> Bool {
  @framing.is_same_but_for_angle(earlier.framing)
    and if @drag is some(held) {
      held.hold is :pointer(:dial(_), _) and held.before.is_same_but_for_angle(earlier.framing)
    } else {
      true
    }
}

// Says that this pinch is in progress, and began on the earlier one's framing.
internal spec fn Cropper.is_pinching_since(self, earlier: Cropper, pinch: Pinch) -> Bool {
  @drag is some(held)
    and identical(held.hold, :pinch(pinch))
    and identical(held.before, earlier.framing)
}

// Says that the picture is being dragged, and that the drag began on the earlier one's framing.
internal spec fn Cropper.is_moving_picture_since(self, earlier: Cropper) -> Bool {
  @drag is some(held)
    and held.hold is :pointer(:picture, _)
    and identical(held.before, earlier.framing)
}

// Returns the part of the picture that a crop stands for, at this angle and orientation.
spec fn Cropper.region_of(self, crop: Crop) -> Region {
  Region {
    center: crop.center,
    size: @orientation().convert_size(vec2(crop.width, crop.height)),
    tilt: Tilt(@orientation().convert_angle(@angle())),
  }
}

// Says that a crop of this size is allowed, and would be inside the picture somewhere.
internal spec fn Cropper.could_hold(self, crop: Crop) -> Bool {
  region = @region_of(crop)
  @aspect() is :free
    and crop.width >= F64(@framing.minimum.width)
    and crop.height >= F64(@framing.minimum.height)
    and has_room(region.size, region.tilt, @framing.picture.extent())
}

internal spec fn Cropper.is_nearest(self, crop: Crop, wanted: Point) -> Bool {
  @region_of(crop).is_nearest(wanted, @framing.picture.extent())
}
