// The terms in which the claims on the halves are stated.

part of halves

// A slope has to go to the half that it looks toward. A wall may only go to a half in which the
// search finds a blocker if there's one in the other half too. It may only go to one in which it's
// short of draft if the other half is no better. Nor may it go against the parting plane.
pub spec fn suits(
  half: Half,
  solid: Mesh,
  face: Int,
  axis: Vector,
  min_draft: F64,
  point: Vector?,
) -> Bool {
  if not (0 <= face < solid.faces.size) { return false }
  if point is some(given)
      and could_go_in_either(solid, face, axis, min_draft)
      and seam.is_on_side(half.opposite(), solid, face, axis, given) {
    return false
  }

  shape = solid.triangles[face]
  if kinds.is_wall_face(solid, face, axis) {
    (own, other) = (half.pull(axis), half.opposite().pull(axis))
    (blocking.is_blocked_both_ways(solid, face, axis)
        and blocking.find_blocker(solid, face, axis) is not none
        and blocking.find_blocker(solid, face, -axis) is not none)
      or (blocking.find_blocker(solid, face, own) is none
        and (blocking.is_obstructed(solid, face, other)
          or min_draft < min_deciding_draft
          or drafts.is_enough(drafts.of(shape.normal, own), min_draft)
          or not drafts.is_enough(drafts.of(shape.normal, other), min_draft)))
  } else {
    (half is :forward) == (shape.normal.dot(axis) > 0.0)
  }
}

// Whether a wall is free in a half, and the search finds no slope that it locks with there.
pub spec fn is_way_out(half: Half, solid: Mesh, steep: Slopes, face: Int, axis: Vector) -> Bool {
  is_free_wall(solid, face, half, axis) and steep.find_lock(solid, face, half, axis) is none
}

// Whether a wall is free in both halves, and doesn't have the minimum draft in only one.
pub spec fn could_go_in_either(solid: Mesh, face: Int, axis: Vector, min_draft: F64) -> Bool {
  if not (0 <= face < solid.faces.size) { return false }

  normal = solid.triangles[face].normal
  is_free_wall(solid, face, :forward, axis)
    and is_free_wall(solid, face, :backward, axis)
    and (min_draft < 0.001
      or drafts.is_enough(drafts.of(normal, axis), min_draft)
        == drafts.is_enough(drafts.of(normal, -axis), min_draft))
}

// Whether a face is a wall with no blocker in a half. It could still lock there.
pub spec fn is_free_wall(solid: Mesh, face: Int, half: Half, axis: Vector) -> Bool {
  kinds.is_wall_face(solid, face, axis) and blocking.is_free(solid, face, half.pull(axis))
}

// Whether a face is in a half that suits it, and no lock has trapped it there.
pub spec fn Placing.is_own_choice(
  self,
  solid: Mesh,
  face: Int,
  axis: Vector,
  min_draft: F64,
  point: Vector?,
) -> Bool {
  suits(@half, solid, face, axis, min_draft, point)
    and @is_untrapped_wall() == is_free_wall(solid, face, @half, axis)
}

// Whether a face is a wall that would lock if it weren't in its half, with a free slope or with a
// leader. The leaders are that half's untrapped walls.
pub spec fn would_lock_in_other_half(
  solid: Mesh,
  face: Int,
  half: Half,
  axis: Vector,
  leads: fn(Int) -> Bool,
) -> Bool {
  kinds.is_wall_face(solid, face, axis)
    and (slopes.would_lock(solid, face, half.opposite(), axis)
      or any leader in 0..solid.faces.size {
        leads(leader) and locks.slides_over(solid, leader, face, half, axis)
      })
}

// Whether a face is an untrapped wall of a half, and isn't just a sliver that goes with one.
pub spec fn is_leader(placed: [Placing], solid: Mesh, face: Int, half: Half) -> Bool {
  0 <= face < min(placed.size, solid.faces.size)
    and solid.hosts[face] is none
    and placed[face].is_untrapped_wall()
    and placed[face].half == half
}

// Whether no untrapped wall is seen to slide over one of the other half.
pub spec fn have_no_lock(placed: [Placing], solid: Mesh, axis: Vector) -> Bool {
  every face, one in placed {
    every other_face, other in placed {
      if is_leader(placed, solid, face, one.half)
          and is_leader(placed, solid, other_face, other.half) {
        other.half == one.half
          or not locks.is_seen_to_slide_over(solid, face, other_face, one.half, axis)
      }
    }
  }
}
