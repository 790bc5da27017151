// What two fingers ask for, on screen.

import ./framing { limited_angle }
import ./geometry { Point, right_angle_slack }
import ./reframe { Motion }

// Lets a pinch turn the dial, as far as `limit` degrees either way. The first `slack` degrees of
// the fingers' turn don't count, so an unsteady hand doesn't spoil a level horizon.
pub data Twist { limit: F64, slack: F64 }

pub data Fingers { first: Point, second: Point }

pub data Pinch { start: Fingers, twist: Twist? }

// `angle` is the dial's, from when the pinch began.
pub fn Pinch.motion(self, now: Fingers, angle: F64) -> Motion {
  move = Motion { factor: 1.0, from: @start.middle(), to: now.middle() }
  if @start.are_together() { return move }

  zoom = Motion { ..move, factor: now.distance() / @start.distance() }
  twist = @twist else return zoom
  if now.are_together() { return zoom }

  turn = shorter_way(now.direction() - @start.direction())
  beyond_slack = turn - turn.clamp(-twist.slack, twist.slack)
  Motion { ..zoom, angle: limited_angle(angle, angle + beyond_slack, twist.limit) }
}

// Takes a turn of up to 360 degrees either way. A half turn, within rounding, is clockwise.
fn shorter_way(degrees: F64) -> F64 {
  most = 180.0 + right_angle_slack
  if degrees > most {
    degrees - 360.0
  } else if degrees <= most - 360.0 {
    degrees + 360.0
  } else {
    degrees
  }
}

fn Fingers.are_together(self) -> Bool { @first == @second }

fn Fingers.middle(self) -> Point { (@first + @second) / 2 }

// `length` would give 0 for fingers that are a hair apart.
fn Fingers.distance(self) -> F64 { (@second.x - @first.x).hypot(@second.y - @first.y) }

fn Fingers.direction(self) -> F64 {
  (@second.y - @first.y).atan2(@second.x - @first.x).to_degrees()
}
