// Compares where a drag ends up with a slow model of the rules in NOTES.md. The model knows no
// formula for the limits. It works on screen, asks whether a frame is allowed, and searches.

import cropframe {
  Aspect, BoxTooSmall, Crop, Cropper, Fit, Flip, Grip, Handle, PixelSize, Point, Rect, Turn, Twist,
  View,
}
import random { Rng }
import vectors { vec2 }
import ./helpers {
  crop_at, is_about, is_ahead, is_corner, pick, pixels, press_and_move, ways_to_slide,
}

data Frame { center: Point, size: Point }

// One of the picture's edges.
data Edge { middle: Point, outward: Point }

// What's on screen when the pointer goes down. The edges are in order around the picture.
data Scene { frame: Frame, edges: List<Edge>, minimum: Point, slack: F64 = 1e-9 }

// How two fingers have spread and turned, and where their midpoint went.
data Hand { factor: F64, turn: F64, from: Point, to: Point }

// The searches find a length on screen to about 1e-5.
const tolerance = 1e-3

test "a moved frame goes to the allowed place that's nearest the pointer" (seed: u32) {
  var rng = random.new(seed)
  for _ in 0..5 {
    (cropper, scene) = any_editor(edit rng, pick(edit rng, [Aspect.free, Aspect.ratio(3, 2)]))
    offset = any_offset(edit rng)
    expect_same(frame_after_drag(cropper, :frame, offset), scene.moved(offset))
    expect_same(frame_after_drag(cropper, :picture, offset), scene.moved(-offset))
  }
}

test "a free corner goes to the nearest allowed place, and an edge as far as allowed" (seed: u32) {
  var rng = random.new(seed)
  (cropper, scene) = any_editor(edit rng, :free)
  for handle in Handle.all {
    offset = any_offset(edit rng)
    expected = if is_corner(handle.side) {
      scene.with_free_corner(handle.side, offset)
    } else {
      scene.with_growth(handle.side, offset * handle.side)
    }

    expect_same(frame_after_drag(cropper, :handle(handle), offset), expected)
  }
}

test "a locked handle goes toward the size asked for, as far as is allowed" (seed: u32) {
  var rng = random.new(seed)
  for aspect in [Aspect.original, Aspect.ratio(1, 1), Aspect.ratio(16, 9), Aspect.fixed(1, 3)] {
    (cropper, scene) = any_editor(edit rng, aspect)
    for handle in Handle.all {
      offset = any_offset(edit rng)
      expected = scene.with_locked_handle(handle.side, offset)
      expect_same(frame_after_drag(cropper, :handle(handle), offset), expected)
    }
  }
}

test "the frame never jumps as a handle is dragged" (seed: u32) {
  var rng = random.new(seed)
  (cropper, scene) = any_editor(edit rng, pick(edit rng, [Aspect.free, Aspect.ratio(1, 1)]))
  for handle in Handle.all {
    step = any_offset(edit rng) / 100
    var last = scene.frame
    for count in 1..=100 {
      frame = frame_after_drag(cropper, :handle(handle), step * F64(count))
      expect (frame.size - last.size).max_abs_component() <= step.length() + tolerance
      expect (frame.center - last.center).max_abs_component() <= 1.5 * step.length() + tolerance
      last = frame
    }
  }
}

test "a pinch zooms, twists and moves, and remembers just what the person chose" (seed: u32) {
  var rng = random.new(seed)
  for aspect in [
    Aspect.free,
    Aspect.free,
    Aspect.original,
    Aspect.ratio(16, 9),
    Aspect.fixed(1, 3),
  ] {
    (before, scene) = any_editor(edit rng, aspect)
    hand = any_hand(edit rng, scene.frame.center)
    twist = Twist { limit: pick(edit rng, [10.0, 45.0, 400.0]), slack: pick(edit rng, [0.0, 5.0]) }
    asked: Twist? = if rng.below(4) > 0 { twist } else { none }

    var cropper = copy before
    line = any_offset(edit rng)
    cropper.begin_pinch(hand.from - line, hand.from + line, asked)
    radians = hand.turn.to_radians()
    turned = line.rotate(vec2(radians.cos(), radians.sin())) * hand.factor
    cropper.pinch_to(hand.to - turned, hand.to + turned)
    expect_same_edit(cropper, scene.pinched(before, hand, asked))
  }
}

test "a wheel acts as a pinch, and a slider's factors are where it stops" (seed: u32) {
  var rng = random.new(seed)
  for aspect in [
    Aspect.free,
    Aspect.free,
    Aspect.original,
    Aspect.ratio(16, 9),
    Aspect.fixed(1, 3),
  ] {
    (before, scene) = any_editor(edit rng, aspect)
    range = before.zoom_range()
    expect (scene.frame.size / range.smallest - scene.zoomed(1e-3)).length() <= tolerance
    expect (scene.frame.size / range.largest - scene.zoomed(1e3)).length() <= tolerance

    hand = any_hand(edit rng, scene.frame.center)
    var cropper = copy before
    cropper.zoom_by(hand.factor, hand.from)
    expect_same_edit(cropper, scene.pinched(before, Hand { ..hand, to: hand.from }, none))
  }
}

test "an export to a box has the size that counting its pixels gives" (seed: u32) {
  var rng = random.new(seed)
  for _ in 0..200 {
    minimum = pixels(rng.between(1, 8), rng.between(1, 8))
    var cropper = Cropper(pixels(60, 50), minimum)
    for _ in 0..rng.below(4) { cropper.turn(:clockwise) }
    cropper.set_angle(pick(edit rng, [0.0, 3.5, -120.0]))
    (width, height) = (rng.between(80, 300), rng.between(80, 300))
    cropper.set_crop(crop_at(30.0, 25.0, F64(width) / 10.0, F64(height) / 10.0))

    box = pixels(rng.between(1, 32), rng.between(1, 32))
    (columns, rows) = counted_in_box(width, height, box)
    if columns >= minimum.width and rows >= minimum.height {
      output = cropper.output_in_box(box)
      expect (output.width, output.height) == (columns, rows)
    } else {
      expect cropper.output_in_box(box) fails BoxTooSmall { .. }
    }
  }
}

// The crop's sides are in tenths of a pixel, so nothing here rounds. A column counts if the crop,
// scaled to reach its far edge, is no higher than the box. Rows go likewise.
fn counted_in_box(width: Int, height: Int, box: PixelSize) -> (Int, Int) {
  if width / 10 <= box.width and height / 10 <= box.height { return (width / 10, height / 10) }
  var columns = 0, rows = 0
  while columns < box.width and (columns + 1) * height <= box.height * width { columns += 1 }
  while rows < box.height and (rows + 1) * width <= box.width * height { rows += 1 }
  (columns, rows)
}

// The minimum has room at any angle. The frame often starts against one or more of its limits.
fn any_editor(edit rng: Rng, aspect: Aspect) -> (Cropper, Scene) {
  picture = pixels(rng.between(300, 900), rng.between(300, 900))
  minimum = pixels(rng.between(20, 80), rng.between(20, 80))
  var cropper = Cropper(picture, minimum)
  area = Rect { x: 30.0, y: 20.0, width: 700.0, height: 500.0 }
  cropper.set_view(View { area, fit: pick(edit rng, Fit.all) })
  for _ in 0..rng.below(4) { cropper.turn(pick(edit rng, Turn.all)) }
  for _ in 0..rng.below(3) { cropper.flip(pick(edit rng, Flip.all)) }
  cropper.set_aspect(aspect)
  angles = [0, 45, -90, rng.between(-10, 10), rng.between(-180, 180), rng.between(-180, 180)]
  cropper.set_angle(F64(pick(edit rng, angles)) + pick(edit rng, [0.0, 0.0, 0.1, -0.1]))

  at = vec2(F64(picture.width) * rng.float(), F64(picture.height) * rng.float())
  size = vec2(rng.float(), rng.float()) * pick(edit rng, [100.0, 300.0, 900.0]) + 1
  cropper.set_crop(crop_at(at.x, at.y, size.x, size.y))

  (cropper, scene_of(cropper, vec2(F64(minimum.width), F64(minimum.height))))
}

fn scene_of(cropper: Cropper, minimum: Point) -> Scene {
  overlay = cropper.overlay()
  corners = overlay.picture_corners
  edges = List.filled_by(4, index => {
    middle = (corners[index] + corners[(index + 1) % 4]) / 2
    Edge { middle, outward: (middle - (corners[0] + corners[2]) / 2).normalize_or_zero() }
  })

  Scene {
    frame: Frame { center: overlay.frame.center(), size: overlay.frame.size() },
    edges,
    minimum: minimum * overlay.scale,
  }
}

// Each part is often left out, since what's remembered depends on that.
fn any_hand(edit rng: Rng, middle: Point) -> Hand {
  factors = [1.0, 0.5 + rng.float(), (rng.float() * 8.0 - 4.0).exp()]
  from = middle + any_offset(edit rng) * F64(rng.below(2))
  Hand {
    factor: pick(edit rng, factors),
    turn: (rng.float() * 2.0 - 1.0) * pick(edit rng, [0.0, 10.0, 179.0]),
    from,
    to: from + any_offset(edit rng) * F64(rng.below(2)),
  }
}

fn any_offset(edit rng: Rng) -> Point {
  (vec2(rng.float(), rng.float()) * 2 - 1) * pick(edit rng, [30.0, 300.0, 1000.0])
}

// Drags by an offset on screen, and lets go. Returns where the crop is on the screen as it was
// before.
fn frame_after_drag(take cropper: Cropper, grip: Grip, offset: Point) -> Frame {
  before = cropper.overlay()
  press_and_move(edit cropper, grip, vec2(200.0, 100.0), offset)
  cropper.end_drag()
  crop = cropper.crop()
  size = vec2(crop.width, crop.height) * before.scale
  Frame { center: before.from_source.apply(crop.center), size }
}

fn expect_same(real: Frame, expected: Frame) {
  expect (real.center - expected.center).length() <= tolerance
  expect (real.size - expected.size).length() <= tolerance
}

fn expect_same_edit(real: Cropper, expected: Cropper) {
  expect real.angle().is_near(expected.angle(), 1e-6)
  expect is_about(real.crop(), expected.crop())
  expect is_about(real.intended_crop(), expected.intended_crop())
}

// Returns how far past the edge the frame's furthest corner is.
fn Edge.overhang(self, frame: Frame) -> F64 {
  var furthest = -F64.infinity()
  for side in [vec2(-1.0, -1.0), vec2(1.0, -1.0), vec2(1.0, 1.0), vec2(-1.0, 1.0)] {
    furthest = max(furthest, (frame.center + frame.size * side / 2 - @middle).dot(@outward))
  }

  furthest
}

fn Scene.allows(self, frame: Frame) -> Bool {
  if frame.size.x < @minimum.x - @slack or frame.size.y < @minimum.y - @slack { return false }
  @edges.all(edge => edge.overhang(frame) <= @slack)
}

// Makes the shortest slide, if there is one, that clears the edges that aren't ahead of a handle.
fn Scene.slid(self, frame: Frame, side: Point) -> Frame {
  crossed =
    @edges.filter(edge => not is_ahead(edge.outward, side) and edge.overhang(frame) > @slack)
  slides = ways_to_slide(side)
    .filter(way => crossed.all(edge => edge.outward.dot(way) < 0.0))
    .map(
      way => way
        * (crossed.map(edge => edge.overhang(frame) / -edge.outward.dot(way)).max() else 0.0)
    )
  shortest = slides.min_by(slide => slide.length()) else return frame
  Frame { ..frame, center: frame.center + shortest }
}

// A search uses up the slack. The next one needs more, or rounding would decide whether it can go
// along the same limit.
fn Scene.looser(self) -> Scene { Scene { ..self, slack: @slack * 2.0 } }

// Returns the largest share, from 0 to 1, that passes. Every smaller one has to pass too.
fn largest_share(passes: fn(F64) -> Bool) -> F64 {
  var low = 0.0, high = 1.0
  if passes(high) { return high }
  for _ in 0..55 {
    middle = (low + high) / 2.0
    if passes(middle) { low = middle } else { high = middle }
  }

  low
}

// Returns the share, from 0 to 1, at the bottom of a cost that has just one dip.
fn cheapest_share(cost: fn(F64) -> F64) -> F64 {
  var low = 0.0, high = 1.0
  for _ in 0..40 {
    (middle, gap) = ((low + high) / 2.0, (high - low) / 10.0)
    if cost(middle - gap) < cost(middle + gap) { high = middle + gap } else { low = middle - gap }
  }

  low
}

// The allowed centers make a rectangle along the picture's edges. So going as far as possible along
// one edge, and then along the other, ends nearest the pointer.
fn Scene.moved(self, offset: Point) -> Frame {
  across = @edges[1].outward
  first = across * offset.dot(across)
  @looser().moved_to_limit(@moved_to_limit(@frame, first), offset - first)
}

fn Scene.moved_to_limit(self, frame: Frame, offset: Point) -> Frame {
  share = largest_share(part => @allows(Frame { ..frame, center: frame.center + offset * part }))
  Frame { ..frame, center: frame.center + offset * share }
}

// What's across from `side` stays where it is.
fn Frame.grown(self, side: Point, growth: Point) -> Frame {
  Frame { center: @center + growth * side / 2, size: @size + growth }
}

// Returns the frame as it is before its slide.
fn Scene.grown_to_limit(self, frame: Frame, side: Point, growth: Point) -> Frame {
  share = largest_share(part => @allows(@slid(frame.grown(side, growth * part), side)))
  frame.grown(side, growth * share)
}

fn Scene.with_growth(self, side: Point, growth: Point) -> Frame {
  @slid(@grown_to_limit(@frame, side, growth), side)
}

// Tries the widths that are allowed, each with the height that comes nearest the pointer.
fn Scene.with_free_corner(self, side: Point, offset: Point) -> Frame {
  wanted = @frame.size + offset * side
  smallest = @frame.grown(side, @minimum - @frame.size)
  widest = @grown_to_limit(smallest, side, vec2(max(wanted.x - @minimum.x, 0.0), 0.0))
  extra = vec2(widest.size.x - @minimum.x, max(wanted.y - @minimum.y, 0.0))
  best = cheapest_share(part => (@widened(smallest, side, extra, part).size - wanted).length())
  @slid(@widened(smallest, side, extra, best), side)
}

// Adds a share of the extra width, and then as much of the extra height as is allowed.
fn Scene.widened(self, frame: Frame, side: Point, extra: Point, share: F64) -> Frame {
  @looser().grown_to_limit(frame.grown(side, vec2(extra.x * share, 0.0)), side, vec2(0.0, extra.y))
}

fn Scene.with_locked_handle(self, side: Point, offset: Point) -> Frame {
  // The handle aims for the point nearest the pointer, on the line from the opposite handle.
  line = @frame.size * side
  wanted = @frame.size * (1.0 + offset.dot(line.normalize_or_zero()) / line.length())
  @with_growth(side, wanted - @frame.size)
}

// Returns the frame's size after a zoom. If it fits anywhere, it fits in the picture's middle.
fn Scene.zoomed(self, factor: F64) -> Point {
  center = (@edges[0].middle + @edges[2].middle) / 2
  (size, growth) = (@frame.size, @frame.size / factor - @frame.size)
  size + growth * largest_share(part => @allows(Frame { center, size: size + growth * part }))
}

// Makes a pinch's edit with nothing but `set_crop` and `set_angle`.
fn Scene.pinched(self, take cropper: Cropper, hand: Hand, twist: Twist?) -> Cropper {
  start = cropper.overlay()
  zoomed = @zoomed(hand.factor)
  has_zoomed = (zoomed - @frame.size).length() > 1e-6
  if has_zoomed {
    size = zoomed / start.scale
    cropper.set_crop(Crop { ..cropper.intended_crop(), width: size.x, height: size.y })
  }

  if twist is some(Twist { limit, slack }) {
    angle = cropper.angle()
    if hand.turn > slack and angle < limit {
      cropper.set_angle(min(angle + hand.turn - slack, limit))
    }

    if hand.turn < -slack and angle > -limit {
      cropper.set_angle(max(angle + hand.turn + slack, -limit))
    }
  }

  // The move is searched for on a view that's been fitted again, where lengths differ by `stretch`.
  refitted = cropper.overlay()
  scene = scene_of(cropper, @minimum / start.scale)
  stretch = (scene.frame.size / @frame.size).max_abs_component()
  held = refitted.from_source.apply(start.to_source.apply(hand.from))
  moved = scene.moved(held + (@frame.center - hand.to) * stretch - scene.frame.center)
  if has_zoomed or (moved.center - scene.frame.center).length() > 1e-6 {
    cropper.set_crop(Crop {
      ..cropper.intended_crop(),
      center: refitted.to_source.apply(moved.center),
    })
  }

  cropper
}
