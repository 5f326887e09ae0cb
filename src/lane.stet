// Decides whether one steep face lies straight ahead of another, on the same side of the part. Each
// of them may be a wall or a slope.

import ./region { Plane, Region }
import ./shadow { Shadow }
import ./slab { Slab }
import ./triangle { Triangle, Vector }
import ./kinds

// The cosine of 11 degrees, which allows for two steep faces that lean opposite ways.
const min_slope_alignment = 0.98

// The strip of a side that the mold slides over as it's pulled off one of that side's faces.
pub type Lane {
  pub readonly region: Region,
  normal: Vector,
  pull: Vector,
  tolerance: F64,
  base: Base,
}

// The kind of face that the lane starts from. A wall's slab is the lane's region. A slope's planes
// keep the lane near its shadow, which the region is wider than.
type Base = wall(Slab) | slope([Plane; 3])

// The pull has a length of 1, and the face is steep.
pub fn Lane.new(face: Triangle, pull: Vector, tolerance: F64) -> Lane {
  outline = Shadow(face, pull, tolerance)
  if kinds.is_wall_with(face, outline) {
    Lane.of_wall(face, outline, pull, tolerance)
  } else {
    Lane.of_slope(face, outline, pull, tolerance)
  }
}

// A step of up to one tolerance blocks nothing, and the wall past it may lean by another. So the
// lane reaches two tolerances behind the surface, as the prism does in front of it.
fn Lane.of_wall(face: Triangle, outline: Shadow, pull: Vector, tolerance: F64) -> Lane {
  var strip = Slab.beside(face, outline, pull, tolerance, end_clearance: 1.0)
  strip.back = strip.back.widened(3.0 * tolerance)
  Lane { region: strip.region(), normal: face.normal, pull, tolerance, base: :wall(strip) }
}

// The lane reaches two tolerances past the slope's shadow, on each side.
fn Lane.of_slope(face: Triangle, outline: Shadow, pull: Vector, tolerance: F64) -> Lane {
  squared = outline.squared_to(face, pull)
  var strip = Slab.beside(face, squared, pull, tolerance, end_clearance: 1.0)
  strip.back.offset = face.extent(squared.across).0 - 2.0 * tolerance

  sign = if face.normal.dot(pull) < 0.0 { -1.0 } else { 1.0 }
  sides = [
    Plane.past(face.corners[0], outline.inward[0] * sign, -2.0 * tolerance),
    Plane.past(face.corners[1], outline.inward[1] * sign, -2.0 * tolerance),
    Plane.past(face.corners[2], outline.inward[2] * sign, -2.0 * tolerance),
  ]
  Lane { region: strip.region(), normal: face.normal, pull, tolerance, base: :slope(sides) }
}

pub fn Lane.runs_over(self, other: Triangle) -> Bool {
  if other.normal.dot(@normal) <= 0.0 { return false }
  if @region.plainly_misses(other) { return false }
  if @base is :wall(strip) and kinds.is_wall(other, @pull, @tolerance) {
    return runs_along(other, strip)
  }

  // A slope has to lean out of a wall's lane, so it goes by the way that it looks.
  other.normal.dot(@normal) >= min_slope_alignment and @meets(other)
}

// Whether a wall is ahead, and stays in the strip all the while. One that only cuts across it, as a
// wall of another shell may, isn't on the same side of the part.
fn runs_along(wall: Triangle, strip: Slab) -> Bool {
  ahead = Slab { ..strip, back: Plane.excluding_nothing(), front: Plane.excluding_nothing() }
  piece = ahead.region().piece_of(wall)
  not piece.is_empty()
    and piece.all(point => strip.back.depth(point) >= 0.0 and strip.front.depth(point) >= 0.0)
}

fn Lane.meets(self, other: Triangle) -> Bool {
  var piece = @region.piece_of(other)
  if @base is :slope(sides) {
    for plane in sides { piece = plane.clip(piece) }
  }

  not piece.is_empty()
}
