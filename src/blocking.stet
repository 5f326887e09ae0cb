// Finds what's in the way of a face.

import ./mesh { Mesh }
import ./overhangs
import ./sweep { Sweep }
import ./triangle { Vector }

// Returns another face that's in the way of the mold as it's pulled off this one. The pull has a
// length of 1, and the face either looks toward it or is a wall. A ledge, which is only in the way
// near an end of a wall's face, is named if there's nothing else.
pub fn find_blocker(solid: Mesh, face: Size, pull: Vector) -> Size? {
  require face < solid.faces.size

  claim if result is some(other) { obstructs(solid, other, face, pull) }
  claim if result is none { is_clear(solid, face, pull) }

  path = Sweep(solid.triangles[face], pull, solid.tolerance)
  proof solid.tree.rules_out_what_it_skips(solid.triangles, path.region)
  first = try solid.tree.find(path.region, other => {
    is_in_the_way(solid, other, face, path) or is_ledge(solid, other, face, path)
  })

  if is_in_the_way(solid, first, face, path) { return first }
  solid.tree.find(path.region, other => is_in_the_way(solid, other, face, path)) else first
}

// In each of these, the path is the face's own.
fn is_in_the_way(solid: Mesh, other: Size, face: Size, path: Sweep) -> Bool {
  other != face
    and path.is_blocked_by(solid.triangles[other])
    and not is_excused(solid, other, face, path)
}

fn is_ledge(solid: Mesh, other: Size, face: Size, path: Sweep) -> Bool {
  other != face
    and path.ledge_contacts(solid.triangles[other])
      .any(contact => not is_in_sharp_corner(solid, face, path, contact))
    and not is_excused(solid, other, face, path)
}

// Whether a face that's in the path is just the other side of a crack, or is a face of another
// body that doesn't overhang.
fn is_excused(solid: Mesh, other: Size, face: Size, path: Sweep) -> Bool {
  (path.is_opposite_wall(solid.triangles[other]) and is_in_crack(solid, face, path))
    or not overhangs.is_overhang(solid, other, face, path)
}

// In the tip of a corner, the prism is inside the next wall, where there's no mold to be blocked.
fn is_in_sharp_corner(solid: Mesh, wall: Size, path: Sweep, contact: Vector) -> Bool {
  gap = path.gap_up_to(solid.triangles[wall], contact)
  found = solid.tree.find(gap, other => {
    path.is_folded_toward(solid.triangles[other]) and gap.touches(solid.triangles[other])
  })

  found is not none
}

// A wall's prism stands off from it, so in a crack it cuts into the other side, which isn't in the
// way. An opposite wall that's only this close further along the pull has leaned over, and is.
fn is_in_crack(solid: Mesh, wall: Size, path: Sweep) -> Bool {
  gap = path.gap_beside(solid.triangles[wall])
  found = solid.tree.find(gap, other => {
    gap.touches(solid.triangles[other]) and path.is_opposite_wall(solid.triangles[other])
  })

  found is not none
}

// Whether a face either blocks another, or is a ledge in its way.
pub spec fn obstructs(solid: Mesh, other: Int, face: Int, pull: Vector) -> Bool {
  if not (0 <= face < solid.triangles.size and 0 <= other < solid.triangles.size) { return false }

  path = Sweep(solid.triangles[face], pull, solid.tolerance)
  other != face and (is_in_the_way(solid, other, face, path) or is_ledge(solid, other, face, path))
}

// Whether each face either fails the overlap test, or is in a box that's outside the mold's path.
pub spec fn is_clear(solid: Mesh, face: Int, pull: Vector) -> Bool {
  if not (0 <= face < solid.triangles.size) { return false }

  path = Sweep(solid.triangles[face], pull, solid.tolerance)
  every other in 0..solid.triangles.size {
    not obstructs(solid, other, face, pull)
      or solid.tree.rules_out(solid.triangles, other, path.region)
  }
}

// Whether the search finds no blocker, and so what that shows.
pub spec fn is_free(solid: Mesh, face: Int, pull: Vector) -> Bool {
  is_clear(solid, face, pull) and find_blocker(solid, face, pull) is none
}

pub spec fn is_obstructed(solid: Mesh, face: Int, pull: Vector) -> Bool {
  any other in 0..solid.triangles.size { obstructs(solid, other, face, pull) }
}

pub spec fn is_blocked_both_ways(solid: Mesh, face: Int, axis: Vector) -> Bool {
  is_obstructed(solid, face, axis) and is_obstructed(solid, face, -axis)
}
