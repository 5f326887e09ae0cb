// Keeps a half from sliding over a slope that's in the other half.
//
// A side that leans by a hair has both walls and slopes. A slope can't change halves as a wall can,
// so it's in the way of whatever would slide over it, however little it sticks out.

import parallel
import ./blocking
import ./box_tree { Pool }
import ./halves { Half }
import ./locks
import ./mesh { Mesh }
import ./shadow { Shadow }
import ./triangle { Vector }

// The steep slopes of each half.
pub type Slopes { forward: Pool, backward: Pool }

// The axis has a length of 1.
pub fn Slopes.new(solid: Mesh, axis: Vector) -> Slopes {
  sides = parallel.filled_by(solid.faces.size, face => half_of(solid, face, axis))
  Slopes {
    forward: solid.tree.pool_of(face => sides[face] == :forward),
    backward: solid.tree.pool_of(face => sides[face] == :backward),
  }
}

// Returns a slope of the other half that a face would lock with, in this one. A slope that's
// blocked takes no part, since its half can't have it anyway.
pub fn Slopes.find_lock(self, solid: Mesh, face: Size, half: Half, axis: Vector) -> Size? {
  others = if half is :forward { @backward } else { @forward }
  if others.is_empty() or not shadow.is_steep(solid.triangles[face], axis) { return none }

  path = locks.lane_of(solid, face, half, axis)
  solid.tree.find_in(others, path.region, other => {
    other != face
      and locks.is_in_line(solid, face, path, other, half, axis)
      and blocking.find_blocker(solid, other, half.opposite().pull(axis)) is none
  })
}

// Returns none unless the face is a steep slope.
fn half_of(solid: Mesh, face: Size, axis: Vector) -> Half? {
  shape = solid.triangles[face]
  if solid.hosts[face] is not none or not shadow.is_steep(shape, axis) { return none }
  if Shadow(shape, axis, solid.tolerance).is_wall { return none }
  if shape.normal.dot(axis) > 0.0 { :forward } else { :backward }
}
