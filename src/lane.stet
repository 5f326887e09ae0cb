// Decides whether one face lies straight ahead of another on the same wall.

import ./region { Plane, Region }
import ./shadow { Shadow }
import ./sweep
import ./triangle { Triangle, Vector }

// The strip of a wall that the mold slides over as it's pulled off one of that wall's faces.
pub type Lane { pub readonly region: Region, normal: Vector }

// The pull has a length of 1, and the face is a wall.
pub fn Lane.new(wall: Triangle, pull: Vector, tolerance: F64) -> Lane {
  outline = Shadow(wall, pull, tolerance)
  var planes = sweep.beside_wall(wall, outline, pull, tolerance, end_clearance: 1.0).planes

  // A step of up to one tolerance blocks nothing, and the wall past it may lean by another. So the
  // lane reaches two tolerances behind the surface, as the prism does in front of it.
  planes[0].offset -= 3.0 * tolerance
  Lane { region: Region { planes }, normal: wall.normal }
}

// A wall that only cuts across the lane, as one of another shell may, isn't part of this one.
pub fn Lane.runs_over(self, other: Triangle) -> Bool {
  if other.normal.dot(@normal) <= 0.0 { return false }
  if @region.plainly_misses(other) { return false }

  [back, front, ..] = @region.planes
  var ahead = @region
  ahead.planes[0] = Plane.excluding_nothing()
  ahead.planes[1] = Plane.excluding_nothing()
  piece = ahead.piece_of(other)
  not piece.is_empty()
    and piece.all(point => back.depth(point) >= 0.0 and front.depth(point) >= 0.0)
}
