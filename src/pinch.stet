// What two fingers ask for, on screen.

import ./geometry { Point }

// Zooms by `factor`, and takes what was at `from` to `to`.
pub data Gesture { factor: F64, from: Point, to: Point }

pub data Fingers { first: Point, second: Point }

pub data Pinch { start: Fingers }

pub fn Pinch.gesture(self, now: Fingers) -> Gesture {
  move = Gesture { factor: 1.0, from: @start.middle(), to: now.middle() }
  if @start.are_together() { return move }
  Gesture { ..move, factor: now.distance() / @start.distance() }
}

fn Fingers.are_together(self) -> Bool { @first == @second }

fn Fingers.middle(self) -> Point { (@first + @second) / 2 }

// `length` would give 0 for fingers that are a hair apart.
fn Fingers.distance(self) -> F64 { (@second.x - @first.x).hypot(@second.y - @first.y) }
