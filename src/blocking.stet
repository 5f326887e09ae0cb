// Finds what's in the way of a face.

import ./mesh { Mesh }
import ./sweep { Sweep }
import ./triangle { Vector }

// A ledge is only in the way near an end of a wall's face.
type Obstacle = blocker(Size) | ledge(Size)

// Returns another face that's in the way of the mold as it's pulled off this one. The pull has a
// length of 1, and the face either looks toward it or is a wall. A ledge only counts if the wall is
// clear the other way, so it picks the wall's half, but ledges alone never close both.
pub fn find_blocker(solid: Mesh, face: Size, pull: Vector) -> Size? {
  require face < solid.faces.size

  claim if result is some(other) {
    blocks(solid, other, face, pull)
      or (obstructs(solid, other, face, pull) and is_open(solid, face, -pull))
  }

  claim if is_open(solid, face, pull) { result is none }
  claim if result is none {
    is_clear(solid, face, pull) and avoids_ledges(solid, face, pull)
  }

  match try find_obstacle(solid, face, pull) {
    :blocker(other) => other
    :ledge(other) => if find_obstacle(solid, face, -pull) is none { other } else { none }
  }
}

fn find_obstacle(solid: Mesh, face: Size, pull: Vector) -> Obstacle? {
  require face < solid.faces.size

  claim if result is some(:blocker(other)) { blocks(solid, other, face, pull) }
  claim if result is some(:ledge(other)) { obstructs(solid, other, face, pull) }
  claim if result is not some(:blocker(_)) { is_clear(solid, face, pull) }
  claim if result is none { is_clear_to_its_ends(solid, face, pull) }

  path = Sweep(solid.triangles[face], pull, solid.tolerance)
  proof solid.tree.rules_out_what_it_skips(solid.triangles, path.region)
  first = try solid.tree.find(path.region, other => {
    is_in_the_way(solid, other, face, path) or is_ledge(solid, other, face, path)
  })

  if is_in_the_way(solid, first, face, path) { return :blocker(first) }
  blocker = solid.tree.find(path.region, other => is_in_the_way(solid, other, face, path))
  :blocker(blocker else return :ledge(first))
}

// The path is the face's own.
fn is_in_the_way(solid: Mesh, other: Size, face: Size, path: Sweep) -> Bool {
  shape = solid.triangles[other]
  other != face
    and path.is_blocked_by(shape)
    and not (path.is_opposite_wall(shape) and is_in_crack(solid, face, path))
}

fn is_ledge(solid: Mesh, other: Size, face: Size, path: Sweep) -> Bool {
  shape = solid.triangles[other]
  other != face
    and path.contacts_with(shape).any(contact => not is_in_sharp_corner(solid, face, path, contact))
    and not (path.is_opposite_wall(shape) and is_in_crack(solid, face, path))
}

// In the tip of a corner, the prism is inside the next wall, where there's no mold to be blocked.
fn is_in_sharp_corner(solid: Mesh, wall: Size, path: Sweep, contact: Vector) -> Bool {
  gap = path.gap_up_to(solid.triangles[wall], contact)
  found = solid.tree.find(gap, other => {
    path.is_folded_toward(solid.triangles[other]) and gap.touches(solid.triangles[other])
  })

  found is not none
}

// A wall's prism stands off from it, so in a crack it cuts into the other side, which isn't in the
// way. An opposite wall that's only this close further along the pull has leaned over, and is.
fn is_in_crack(solid: Mesh, wall: Size, path: Sweep) -> Bool {
  gap = path.gap_beside(solid.triangles[wall])
  found = solid.tree.find(gap, other => {
    gap.touches(solid.triangles[other]) and path.is_opposite_wall(solid.triangles[other])
  })

  found is not none
}

pub spec fn blocks(solid: Mesh, other: Int, face: Int, pull: Vector) -> Bool {
  0 <= face < solid.triangles.size
    and 0 <= other < solid.triangles.size
    and other != face
    and is_in_the_way(solid, other, face, Sweep(solid.triangles[face], pull, solid.tolerance))
}

// Whether each face either fails the overlap test, or is in a box that's outside the mold's path.
pub spec fn is_clear(solid: Mesh, face: Int, pull: Vector) -> Bool {
  if not (0 <= face < solid.triangles.size) { return false }

  path = Sweep(solid.triangles[face], pull, solid.tolerance)
  every other in 0..solid.triangles.size {
    not blocks(solid, other, face, pull)
      or solid.tree.rules_out(solid.triangles, other, path.region)
  }
}

// Whether a face either blocks another, or is a ledge in its way.
pub spec fn obstructs(solid: Mesh, other: Int, face: Int, pull: Vector) -> Bool {
  0 <= face < solid.triangles.size
    and 0 <= other < solid.triangles.size
    and (blocks(solid, other, face, pull)
      or is_ledge(solid, other, face, Sweep(solid.triangles[face], pull, solid.tolerance)))
}

// Whether the search finds no blocker, and so what that shows.
pub spec fn is_free(solid: Mesh, face: Int, pull: Vector) -> Bool {
  is_clear(solid, face, pull)
    and avoids_ledges(solid, face, pull)
    and find_blocker(solid, face, pull) is none
}

// Whether a face has no ledge in its way, unless it's obstructed the other way too.
pub spec fn avoids_ledges(solid: Mesh, face: Int, pull: Vector) -> Bool {
  is_clear_to_its_ends(solid, face, pull) or is_obstructed(solid, face, -pull)
}

pub spec fn is_obstructed(solid: Mesh, face: Int, pull: Vector) -> Bool {
  any other in 0..solid.triangles.size { obstructs(solid, other, face, pull) }
}

// Ledges don't count here.
pub spec fn is_blocked_both_ways(solid: Mesh, face: Int, axis: Vector) -> Bool {
  (any other in 0..solid.triangles.size { blocks(solid, other, face, axis) })
    and any other in 0..solid.triangles.size { blocks(solid, other, face, -axis) }
}

spec fn is_clear_to_its_ends(solid: Mesh, face: Int, pull: Vector) -> Bool {
  if not (0 <= face < solid.triangles.size) { return false }

  path = Sweep(solid.triangles[face], pull, solid.tolerance)
  every other in 0..solid.triangles.size {
    not obstructs(solid, other, face, pull)
      or solid.tree.rules_out(solid.triangles, other, path.region)
  }
}

// Whether the search finds nothing at all.
spec fn is_open(solid: Mesh, face: Int, pull: Vector) -> Bool {
  0 <= face < solid.triangles.size and find_obstacle(solid, face, pull) is none
}
