// Gives each face its class.

import parallel
import ./blocking
import ./drafts
import ./halves { Placing, Half }
import ./kinds
import ./locks
import ./mesh { Mesh }
import ./slopes { Slopes }
import ./triangle { Vector }

pub type Class =
  | releases
  // Nothing is in the face's way, but it has too little taper.
  | short_of_draft
  // It holds the number of a face that's in the way.
  | trapped(Size)
  // The face is within the tolerance of another, and is too thin to judge for itself.
  | sliver

pub fn Class.is_problem(self) -> Bool {
  match self {
    :trapped(_) | :short_of_draft => true
    :releases | :sliver => false
  }
}

// The draft is in degrees, from 0 for a wall to 90 for a face that's square to the pull.
pub data Verdict { half: Half, class: Class, draft: F64 }

// Returns each face's verdict. The axis has a length of 1, and the point is on the parting plane.
pub fn judge_all(solid: Mesh, axis: Vector, min_draft: F64, point: Vector?) -> List<Verdict> {
  claim result.size == solid.faces.size
  claim every face, verdict in result {
    is_justified(solid, Slopes(solid, axis), face, verdict, axis, min_draft)
  }

  claim every face, verdict in result {
    has_reason_for_half(solid, result, solid.host(face), verdict, axis, min_draft, point)
  }

  claim every face, one in result {
    every other_face, other in result {
      if is_untrapped_wall(solid, face, one, axis)
          and is_untrapped_wall(solid, other_face, other, axis) {
        other.half == one.half
          or not locks.is_seen_to_slide_over(solid, face, other_face, one.half, axis)
      }
    }
  }

  steep = Slopes(solid, axis)
  assigned = halves.assign(solid, steep, axis, min_draft, point)
  judged = parallel.filled_by(
    assigned.size,
    face => judge(solid, steep, face, assigned[face], axis, min_draft),
  )
  prove judged.size == assigned.size and every face, given in assigned {
    judged[face].half == given.half
      and is_untrapped_wall(solid, face, judged[face], axis)
        == (given.is_untrapped_wall() and solid.hosts[face] is none)
  }

  prove every face, given in assigned {
    wall = solid.host(face)
    if given.is_own_choice(solid, wall, axis, min_draft, point) {
      is_placed_for_itself(solid, wall, judged[face], axis, min_draft, point)
    }
  }

  judged
}

pub fn swap_halves(faces: [Verdict]) -> List<Verdict> {
  faces.map(verdict => Verdict { ..verdict, half: verdict.half.opposite() })
}

fn judge(
  solid: Mesh,
  steep: Slopes,
  face: Size,
  given: Placing,
  axis: Vector,
  min_draft: F64,
) -> Verdict {
  proved require steep.are_those_of(solid, axis)
  proved require given.is_untrapped_wall()
    == halves.is_way_out(given.half, solid, steep, solid.host(face), axis)
  proved require if given.is_untrapped_wall() {
    slopes.slides_over_none(solid, solid.host(face), given.half, axis)
  }

  claim result.half == given.half
  claim is_justified(solid, steep, face, result, axis, min_draft)
  claim not (given.is_untrapped_wall() and result.class is :trapped(_))
  claim is_untrapped_wall(solid, face, result, axis)
    == (given.is_untrapped_wall() and solid.hosts[face] is none)

  pull = given.half.pull(axis)
  draft = drafts.of(solid.triangles[solid.host(face)].normal, pull)

  // Placing an untrapped wall has already shown that nothing is in its way.
  class: Class = if solid.hosts[face] is not none {
    :sliver
  } else if not given.is_untrapped_wall()
      and find_obstacle(solid, steep, face, given.half, axis) is some(blocker) {
    :trapped(blocker)
  } else if drafts.is_enough(draft, min_draft) {
    :releases
  } else {
    :short_of_draft
  }

  Verdict { half: given.half, class, draft }
}

fn find_obstacle(solid: Mesh, steep: Slopes, face: Size, half: Half, axis: Vector) -> Size? {
  blocking.find_blocker(solid, face, half.pull(axis)) else steep.find_lock(solid, face, half, axis)
}

// What a verdict says about a face.
pub spec fn is_justified(
  solid: Mesh,
  steep: Slopes,
  face: Int,
  verdict: Verdict,
  axis: Vector,
  min_draft: F64,
) -> Bool {
  if not (0 <= face < solid.faces.size) { return false }
  if solid.hosts[face] is not none { return verdict.class is :sliver }

  pull = verdict.half.pull(axis)
  has_draft = verdict.draft >= min_draft - min(min_draft, 1.0) / 1000.0
  is_free = blocking.is_free(solid, face, pull)
    and steep.find_lock(solid, face, verdict.half, axis) is none
    and slopes.slides_over_none(solid, face, verdict.half, axis)
  identical(verdict.draft, drafts.of(solid.triangles[face].normal, pull)) and match verdict.class {
    :releases => is_free and has_draft
    :short_of_draft => is_free and not has_draft
    :trapped(blocker) => (blocking.obstructs(solid, blocker, face, pull)
        and blocking.find_blocker(solid, face, pull) == blocker)
      or (blocking.is_free(solid, face, pull)
        and slopes.locks_with(solid, blocker, face, verdict.half, axis)
        and steep.find_lock(solid, face, verdict.half, axis) == blocker)
    :sliver => false
  }
}

// Whether a face is in a half that suits it, and isn't a wall that only a slope traps there.
pub spec fn is_placed_for_itself(
  solid: Mesh,
  face: Int,
  verdict: Verdict,
  axis: Vector,
  min_draft: F64,
  point: Vector?,
) -> Bool {
  halves.suits(verdict.half, solid, face, axis, min_draft, point)
    and not (verdict.class is :trapped(_) and halves.is_free_wall(solid, face, verdict.half, axis))
}

// The same, or else a lock holds it in its half.
pub spec fn has_reason_for_half(
  solid: Mesh,
  all: [Verdict],
  face: Int,
  verdict: Verdict,
  axis: Vector,
  min_draft: F64,
  point: Vector?,
) -> Bool {
  is_placed_for_itself(solid, face, verdict, axis, min_draft, point)
    or is_held_by_lock(solid, all, face, verdict.half, axis)
}

// Whether a wall would lock in the other half, going by which walls the verdicts leave untrapped.
pub spec fn is_held_by_lock(
  solid: Mesh,
  all: [Verdict],
  face: Int,
  half: Half,
  axis: Vector,
) -> Bool {
  halves.would_lock_in_other_half(solid, face, half, axis, leader => {
    0 <= leader < all.size
      and is_untrapped_wall(solid, leader, all[leader], axis)
      and all[leader].half == half
  })
}

pub proof fn a_judged_face_is_its_own_host(
  solid: Mesh,
  all: [Verdict],
  face: Size,
  verdict: Verdict,
  axis: Vector,
  min_draft: F64,
  point: Vector?,
) {
  require face < solid.faces.size, solid.hosts[face] is none
  require has_reason_for_half(solid, all, solid.host(face), verdict, axis, min_draft, point)

  claim has_reason_for_half(solid, all, face, verdict, axis, min_draft, point)
}

pub spec fn is_untrapped_wall(solid: Mesh, face: Int, verdict: Verdict, axis: Vector) -> Bool {
  kinds.is_wall_face(solid, face, axis) and verdict.class is :releases | :short_of_draft
}
