// Keeps a half from sliding over a slope that's in the other half.
//
// A side that leans by a hair has both walls and slopes. A slope can't change halves as a wall can,
// so it's in the way of whatever would slide over it, however little it sticks out.

import parallel
import ./blocking
import ./box_tree { Pool }
import ./halves { Half }
import ./kinds
import ./locks
import ./mesh { Mesh }
import ./triangle { Vector }

// The steep slopes of each half.
pub type Slopes { forward: Pool, backward: Pool }

// The axis has a length of 1.
pub fn Slopes.new(solid: Mesh, axis: Vector) -> Slopes {
  claim result.are_those_of(solid, axis)

  sides = parallel.filled_by(solid.faces.size, face => half_of(solid, face, axis))
  Slopes {
    forward: solid.tree.pool_of(face => sides[face] == :forward),
    backward: solid.tree.pool_of(face => sides[face] == :backward),
  }
}

// Returns a slope of the other half that a face would lock with, in this one. A slope that's
// blocked takes no part, since its half can't have it anyway.
pub fn Slopes.find_lock(self, solid: Mesh, face: Size, half: Half, axis: Vector) -> Size? {
  require face < solid.faces.size

  claim if @are_those_of(solid, axis) and result is some(other) {
    locks_with(solid, other, face, half, axis) and would_lock(solid, face, half, axis)
  }

  claim if @are_those_of(solid, axis) and result is none {
    slides_over_none(solid, face, half, axis)
  }

  others = if half is :forward { @backward } else { @forward }
  if others.is_empty() or not kinds.is_steep(solid.triangles[face], axis) { return none }

  locks.find_follower(face, half, others, solid, axis, other => {
    other != face and blocking.find_blocker(solid, other, half.opposite().pull(axis)) is none
  })
}

// Returns none unless the face is a steep slope.
fn half_of(solid: Mesh, face: Size, axis: Vector) -> Half? {
  require face < solid.faces.size

  shape = solid.triangles[face]
  if solid.hosts[face] is not none or not kinds.is_steep(shape, axis) { return none }
  if kinds.is_wall(shape, axis, solid.tolerance) { return none }
  if shape.normal.dot(axis) > 0.0 { :forward } else { :backward }
}

pub spec fn Slopes.are_those_of(self, solid: Mesh, axis: Vector) -> Bool {
  solid.tree.is_pool_of(@forward, face => half_of(solid, face, axis) == :forward)
    and solid.tree.is_pool_of(@backward, face => half_of(solid, face, axis) == :backward)
}

// Whether a face is a steep slope that looks toward a half, and has no blocker there.
pub spec fn is_free_slope(solid: Mesh, face: Int, half: Half, axis: Vector) -> Bool {
  0 <= face < solid.faces.size
    and half_of(solid, face, axis) == half
    and blocking.find_blocker(solid, face, half.pull(axis)) is none
}

// Whether a half would slide over a free slope of the other half, as it's pulled off a face.
pub spec fn locks_with(solid: Mesh, slope: Int, face: Int, half: Half, axis: Vector) -> Bool {
  slope != face
    and is_free_slope(solid, slope, half.opposite(), axis)
    and locks.slides_over(solid, face, slope, half, axis)
}

pub spec fn would_lock(solid: Mesh, face: Int, half: Half, axis: Vector) -> Bool {
  opaque

  any slope in 0..solid.faces.size { locks_with(solid, slope, face, half, axis) }
}

// Whether it's seen to slide over no such slope, if the face is steep.
pub spec fn slides_over_none(solid: Mesh, face: Int, half: Half, axis: Vector) -> Bool {
  opaque

  0 <= face < solid.faces.size
    and if kinds.is_steep(solid.triangles[face], axis) {
      every slope in 0..solid.faces.size {
        slope == face
          or not is_free_slope(solid, slope, half.opposite(), axis)
          or not locks.is_seen_to_slide_over(solid, face, slope, half, axis)
      }
    }
}
