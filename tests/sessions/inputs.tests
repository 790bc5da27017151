// Draws the sessions, and what's passed to their calls.

import cropframe { Aspect, Crop, Cropper, Dial, Grip, Handle, PixelSize, Pixels, Point, Twist }
import random { Rng }
import vectors { vec2 }
import ../helpers { crop_at, pick, pixels }
import ./geometry { Session, crop_size }

const longest_side = 2_147_483_647

// The largest side of the picture, of the minimum and of a ratio.
pub table Sizes | picture: Int  | minimum: Int  | ratio: Int {
  tiny          | 4             | 3             | 3
  usual         | 8000          | 600           | 16
  tight         | 1000          | 1000          | 16
  huge          | 2_147_483_647 | 100           | 16
  extreme       | 2_147_483_647 | 2_147_483_647 | 2_147_483_647
}

pub fn any_session(seed: u32, sizes: Sizes) -> Session {
  var rng = random.stream(seed, Int(sizes))
  picture = any_size(edit rng, sizes.picture)
  minimum = any_size(edit rng, sizes.minimum)
  Session { cropper: Cropper(picture, minimum), picture, minimum, rng }
}

// The test that calls this runs once for each pair of an extreme picture and minimum.
pub fn each_extreme_session() -> Session {
  sizes = [pixels(1, 1), pixels(longest_side, 1), pixels(longest_side, longest_side)]
  (picture, minimum) = (sizes[each(0..3)], sizes[each(0..3)])
  Session { cropper: Cropper(picture, minimum), picture, minimum, rng: random.new(0) }
}

fn any_size(edit rng: Rng, largest: Int) -> PixelSize {
  sides = [1, largest, rng.between(1, largest), rng.between(1, largest), rng.between(1, largest)]
  pixels(pick(edit rng, sides), pick(edit rng, sides))
}

pub fn up_to(edit rng: Rng, limit: F64) -> F64 { (rng.float() * 2.0 - 1.0) * limit }

pub fn any_angle(edit rng: Rng) -> F64 {
  angles = [
    0.0,
    45.0,
    -90.0,
    up_to(edit rng, 1e-9),
    up_to(edit rng, 3.0),
    up_to(edit rng, 45.0),
    up_to(edit rng, 1e15),
  ]
  pick(edit rng, angles)
}

pub fn any_aspect(edit rng: Rng, sizes: Sizes) -> Aspect {
  PixelSize { width, height } = any_size(edit rng, sizes.ratio)
  aspects: List<Aspect> = [:free, :free, :original, :ratio(width, height), :fixed(width, height)]
  pick(edit rng, aspects)
}

pub fn any_crop(edit rng: Rng, bounds: Point) -> Crop {
  at = bounds * vec2(rng.float(), rng.float())
  size = bounds * vec2(rng.float(), rng.float()) + 0.01
  crop_at(at.x, at.y, size.x, size.y)
}

pub fn any_pointer(edit rng: Rng) -> Point {
  reach = pick(edit rng, [1.0, 100.0, 1000.0, 1e15])
  vec2(up_to(edit rng, reach), up_to(edit rng, reach))
}

pub fn any_fingers(edit rng: Rng) -> (Point, Point) {
  first = any_pointer(edit rng)
  (first, if rng.below(8) == 0 { first } else { any_pointer(edit rng) })
}

pub fn any_twist(edit rng: Rng) -> Twist? {
  if rng.below(2) == 0 { return none }
  Twist { limit: pick(edit rng, [0.0, 45.0, F64.infinity()]), slack: pick(edit rng, [0.0, 5.0]) }
}

pub fn any_grip(edit rng: Rng) -> Grip {
  if rng.below(3) > 0 { return :handle(pick(edit rng, Handle.all)) }
  pick(edit rng, [Grip.frame, Grip.picture, Grip.dial(Dial {})])
}

pub fn any_box(edit session: Session) -> PixelSize {
  crop = session.cropper.crop()
  pixels(
    any_box_side(edit session.rng, crop.width, session.minimum.width),
    any_box_side(edit session.rng, crop.height, session.minimum.height),
  )
}

// It's often within a pixel of the crop's side or the minimum's, where the answer changes in kind.
fn any_box_side(edit rng: Rng, crop: F64, minimum: Pixels) -> Pixels {
  sides = [1.0, F64(minimum), crop * rng.float(), crop * rng.float(), crop, F64(longest_side)]
  (pick(edit rng, sides) + up_to(edit rng, 2.0)).to_int_clamped(1, longest_side)
}

// Returns a box that has exactly the chosen ratio, and is no larger than the crop.
pub fn any_box_of_ratio(edit session: Session) -> PixelSize? {
  (width, height) = match session.cropper.aspect() {
    :free => return none
    :original if session.cropper.orientation().quarter_turns % 2 == 0 =>
      (session.picture.width, session.picture.height)
    :original => (session.picture.height, session.picture.width)
    :ratio(across, down) | :fixed(across, down) => (across, down)
  }

  unit = pixels(width / width.gcd(height), height / width.gcd(height))
  room = crop_size(session.cropper) / vec2(F64(unit.width), F64(unit.height))
  most = min(room.x, room.y).floor().to_int_clamped(0, longest_side / max(unit.width, unit.height))
  if most == 0 { return none }
  counts = [1, most, session.rng.between(1, most), session.rng.between(1, most)]
  count = pick(edit session.rng, counts)
  pixels(unit.width * count, unit.height * count)
}
