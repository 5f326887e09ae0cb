// Tells a face that overhangs from one that rounding has tipped.
//
// Where bodies touch or overlap, an upright wall of one can stand in the path of another's face. It
// may then look back at the mold by a hair, and so may a sliver. But so do the low faces that an
// overhang can be cut into. What tells them apart is that an overhang goes on beside the face.

import ./mesh { Mesh }
import ./shadow { Shadow }
import ./sweep { Sweep }
import ./triangle { Vector }
import ./kinds

// Whether a face that's in another's path, and looks back along it, is part of an overhang. The
// path is that of `face`.
pub fn is_overhang(solid: Mesh, other: Size, face: Size, path: Sweep) -> Bool {
  // A body doesn't pass through itself, so it can only reach into that path by overhanging.
  if solid.bodies[other] == solid.bodies[face] { return true }

  across = across_if_in_doubt(solid, other, path) else return true
  contact = path.middle_of_overlap(solid.triangles[other]) else return false

  // Another upright wall could be at one of these distances by chance, but not at both.
  [-1.0, 1.0].any(side => [0.5, 1.0].all(share => {
    point = contact + across * (side * share * solid.tolerance)
    column = path.column_at(solid.triangles[face], point, across)
    found = solid.tree.find(column, next => {
      continues(solid, next, across, path) and column.touches(solid.triangles[next])
    })

    found is not none
  }))
}

// Whether a face could be more of an overhang that runs out along `across`. One that plainly blocks
// the path speaks for itself, and a wall that runs that way is only met along its length.
fn continues(solid: Mesh, next: Size, across: Vector, path: Sweep) -> Bool {
  shape = solid.triangles[next]
  if not path.is_faced_by(shape) { return false }

  own = across_if_in_doubt(solid, next, path) else return not path.region.touches(shape)
  own.dot(across).abs() > 0.5
}

// Returns the way across a face's shadow, if rounding alone could have made it look back. That's so
// for a steep face whose shadow is a line, and for a sliver.
fn across_if_in_doubt(solid: Mesh, face: Size, path: Sweep) -> Vector? {
  shape = solid.triangles[face]
  outline = Shadow(shape, path.pull, solid.tolerance)
  if solid.hosts[face] is not none { return outline.across }
  if not outline.is_line or not kinds.is_steep(shape, path.pull) { return none }
  outline.squared_to(shape, path.pull).across
}
