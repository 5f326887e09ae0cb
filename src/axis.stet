// The line that a direction lies on.
//
// A direction and its reverse are judged along the very same axis. Then no rounding and no tie can
// make their answers differ, except in which half is called forward.

import vectors { vec3 }
import ./triangle { Vector }

// Whether a direction runs against its axis, whose first coordinate that isn't 0 is positive.
pub fn is_reversed(direction: Vector) -> Bool {
  if direction.x != 0.0 { return direction.x < 0.0 }
  if direction.y != 0.0 { return direction.y < 0.0 }
  direction.z < 0.0
}

// Returns a vector of length 1, or none if the direction is zero or isn't finite.
pub fn of(direction: Vector) -> Vector? {
  if direction == Vector.zero() or not direction.is_finite() { return none }
  unit(aligned(direction))
}

pub proof fn is_shared_with_reverse(there: Vector, back: Vector) {
  require back.x == -there.x, back.y == -there.y, back.z == -there.z

  claim identical(of(there), of(back))
  claim if of(there) is not none { is_reversed(there) != is_reversed(back) }

  prove identical(aligned(there), aligned(back))
}

fn aligned(direction: Vector) -> Vector {
  turned = if is_reversed(direction) { -direction } else { direction }
  vec3(unsigned_zero(turned.x), unsigned_zero(turned.y), unsigned_zero(turned.z))
}

fn unsigned_zero(value: F64) -> F64 {
  if value == 0.0 { 0.0 } else { value }
}

// Dividing first keeps the length of a huge or tiny vector from leaving an F64's range.
fn unit(direction: Vector) -> Vector? { (direction / direction.max_abs_component()).normalize() }
