// Measures a face's taper, in degrees.

import ./triangle { Vector }

// A wall may lean a hair away from its half, and has no draft then.
pub fn of(normal: Vector, pull: Vector) -> F64 {
  max(normal.dot(pull).atan2(normal.cross(pull).length()).to_degrees(), 0.0)
}

// A wall that was drawn with exactly the minimum draft has to pass, though rounding has moved its
// corners. The allowance shrinks with a small minimum, so that an upright wall never meets one.
pub fn is_enough(draft: F64, min_draft: F64) -> Bool {
  draft >= min_draft - min(min_draft, 1.0) / 1000.0
}
