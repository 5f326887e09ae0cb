// Finds what's in the way of a face.

import ./mesh { Mesh }
import ./sweep { Sweep }
import ./triangle { Vector }

// Returns another face that's in the way of the mold as it's pulled off this one. The pull has a
// length of 1, and the face either looks toward it or is a wall.
pub fn find_blocker(solid: Mesh, face: Size, pull: Vector) -> Size? {
  require face < solid.faces.size

  claim if result is some(other) { blocks(solid, other, face, pull) }
  claim if result is none { is_clear(solid, face, pull) }

  path = Sweep(solid.triangles[face], pull, solid.tolerance)
  proof solid.tree.rules_out_what_it_skips(solid.triangles, path.region)
  solid.tree.find(
    path.region,
    other => other != face and path.is_blocked_by(solid.triangles[other]),
  )
}

pub spec fn blocks(solid: Mesh, other: Int, face: Int, pull: Vector) -> Bool {
  0 <= face < solid.triangles.size
    and 0 <= other < solid.triangles.size
    and other != face
    and Sweep(solid.triangles[face], pull, solid.tolerance).is_blocked_by(solid.triangles[other])
}

// Whether each face either fails the overlap test, or is in a box that's outside the mold's path.
pub spec fn is_clear(solid: Mesh, face: Int, pull: Vector) -> Bool {
  if not (0 <= face < solid.triangles.size) { return false }

  path = Sweep(solid.triangles[face], pull, solid.tolerance)
  every other in 0..solid.triangles.size {
    not blocks(solid, other, face, pull)
      or solid.tree.rules_out(solid.triangles, other, path.region)
  }
}
