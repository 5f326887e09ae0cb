// Decides whether one steep face lies straight ahead of another, on the same side of the part. Each
// of them may be a wall or a slope.

import ./region { Plane, Region }
import ./shadow { Shadow }
import ./sweep
import ./triangle { Triangle, Vector }
import ./kinds

// The cosine of 11 degrees, which allows for two steep faces that lean opposite ways.
const min_slope_alignment = 0.98

// The strip of a side that the mold slides over as it's pulled off one of that side's faces.
pub type Lane {
  pub readonly region: Region,
  normal: Vector,
  pull: Vector,
  tolerance: F64,
  // If the face is a slope, these keep the lane near its shadow, which the region is wider than.
  sides: [Plane; 3]?,
}

// The pull has a length of 1, and the face is steep.
pub fn Lane.new(face: Triangle, pull: Vector, tolerance: F64) -> Lane {
  outline = Shadow(face, pull, tolerance)
  if not kinds.is_wall_with(face, outline) { return Lane.of_slope(face, outline, pull, tolerance) }

  var planes = sweep.beside_wall(face, outline, pull, tolerance, end_clearance: 1.0).planes

  // A step of up to one tolerance blocks nothing, and the wall past it may lean by another. So the
  // lane reaches two tolerances behind the surface, as the prism does in front of it.
  planes[0].offset -= 3.0 * tolerance
  Lane { region: Region { planes }, normal: face.normal, pull, tolerance, sides: none }
}

// The lane reaches two tolerances past the slope's shadow, on each side.
fn Lane.of_slope(face: Triangle, outline: Shadow, pull: Vector, tolerance: F64) -> Lane {
  squared = outline.squared_to(face, pull)
  var planes = sweep.beside_wall(face, squared, pull, tolerance, end_clearance: 1.0).planes
  planes[0].offset = face.extent(squared.across).0 - 2.0 * tolerance

  sign = if face.normal.dot(pull) < 0.0 { -1.0 } else { 1.0 }
  sides = [
    Plane.past(face.corners[0], outline.inward[0] * sign, -2.0 * tolerance),
    Plane.past(face.corners[1], outline.inward[1] * sign, -2.0 * tolerance),
    Plane.past(face.corners[2], outline.inward[2] * sign, -2.0 * tolerance),
  ]
  Lane { region: Region { planes }, normal: face.normal, pull, tolerance, sides }
}

// A wall that only cuts across the lane, as one of another shell may, isn't part of this one. A
// slope has to lean out of a wall's lane, so it goes by the way that it looks.
pub fn Lane.runs_over(self, other: Triangle) -> Bool {
  if other.normal.dot(@normal) <= 0.0 { return false }
  if @region.plainly_misses(other) { return false }
  if @sides is none and kinds.is_wall(other, @pull, @tolerance) { return @holds_wall(other) }

  other.normal.dot(@normal) >= min_slope_alignment and @meets(other)
}

fn Lane.holds_wall(self, other: Triangle) -> Bool {
  [back, front, ..] = @region.planes
  var ahead = @region
  ahead.planes[0] = Plane.excluding_nothing()
  ahead.planes[1] = Plane.excluding_nothing()
  piece = ahead.piece_of(other)
  not piece.is_empty()
    and piece.all(point => back.depth(point) >= 0.0 and front.depth(point) >= 0.0)
}

fn Lane.meets(self, other: Triangle) -> Bool {
  var piece = @region.piece_of(other)
  if @sides is some(planes) {
    for plane in planes { piece = plane.clip(piece) }
  }

  not piece.is_empty()
}
