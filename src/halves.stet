// Assigns each face to a half of the mold.

import graph { UnionFind }
import parallel
import ./blocking
import ./drafts
import ./kinds
import ./locks { Reason }
import ./mesh { Mesh }
import ./seam
import ./slopes { Slopes }
import ./triangle { Vector }

// Rounding can lean an upright wall by this many degrees, so a lower minimum doesn't pick a half.
const min_deciding_draft = 0.001

// The forward half is pulled along the direction, and the backward half against it.
pub type Half = forward | backward

pub fn Half.opposite(self) -> Half {
  if self is :forward { :backward } else { :forward }
}

// Returns the way that this half moves.
pub fn Half.pull(self, axis: Vector) -> Vector {
  if self is :forward { axis } else { -axis }
}

// The half that a face would go to by itself, which is none for a wall that's as well off in one as
// in the other. A face has a reason if it's a wall that a lock could move.
data Choice { half: Half?, reason: Reason? }

// The same, once every face has a half.
data Placing { half: Half, reason: Reason? }

// Choosing a wall's half takes a search for blockers, which needn't be made again if it found none.
pub data Assignment { half: Half, is_known_free: Bool }

// Returns each face's half. The axis has a length of 1, and the point is on the parting plane.
pub fn assign(
  solid: Mesh,
  steep: Slopes,
  axis: Vector,
  min_draft: F64,
  point: Vector?,
) -> List<Assignment> {
  proved require steep.are_those_of(solid, axis)

  claim result.size == solid.faces.size
  claim every face, given in result {
    given.is_known_free == is_way_out(given.half, solid, steep, solid.host(face), axis)
  }

  claim every face, given in result {
    if given.is_known_free {
      slopes.slides_over_none(solid, solid.host(face), given.half, axis)
    }
  }

  // A wall only leaves a half that suits it if it would lock there with a face that's free.
  claim every face, given in result {
    wall = solid.host(face)
    (suits(given.half, solid, wall, axis, min_draft, point)
        and given.is_known_free == is_free_wall(solid, wall, given.half, axis))
      or (kinds.is_wall_face(solid, wall, axis)
        and slopes.would_lock(solid, wall, given.half.opposite(), axis))
      or (kinds.is_wall_face(solid, wall, axis) and any leader, other in result {
        other.is_known_free
          and solid.hosts[leader] is none
          and other.half == given.half
          and locks.slides_over(solid, leader, wall, given.half, axis)
      })
  }

  claim every face, one in result {
    every other_face, other in result {
      if one.is_known_free
          and other.is_known_free
          and solid.hosts[face] is none
          and solid.hosts[other_face] is none {
        other.half == one.half
          or not locks.is_seen_to_slide_over(solid, face, other_face, one.half, axis)
      }
    }
  }

  wishes = parallel.filled_by(
    solid.faces.size,
    face => choose(solid, solid.host(face), axis, min_draft, point),
  )
  wished = settle_walls(solid, wishes.map(wish => wish.half))
  prove every face, wish in wishes { wish.half is none or wish.half == wished[face] }
  choices = parallel.filled_by(wished.size, face => {
    keep_off_slopes(
      Placing { half: wished[face], reason: wishes[face].reason },
      solid,
      steep,
      solid.host(face),
      axis,
    )
  })

  prove every face, choice in choices {
    wall = solid.host(face)
    (suits(choice.half, solid, wall, axis, min_draft, point)
        and choice.is_known_free_in(choice.half) == is_free_wall(solid, wall, choice.half, axis))
      or (kinds.is_wall_face(solid, wall, axis)
        and slopes.would_lock(solid, wall, choice.half.opposite(), axis))
  }

  settled = choices.map(choice => choice.half)
  reasons = List.filled_by(choices.size, face => if solid.hosts[face] is none {
    choices[face].reason
  } else {
    none
  })

  unlocked = locks.undo(solid, settled, reasons, axis)

  assigned = List.filled_by(unlocked.size, face => {
    half = unlocked[solid.host(face)]
    Assignment { half, is_known_free: choices[face].is_known_free_in(half) }
  })

  prove every face in 0..unlocked.size {
    wall = solid.host(face)
    wall < unlocked.size
      and solid.host(wall) == wall
      and assigned[face].is_known_free == choices[wall].is_known_free_in(unlocked[wall])
  }

  prove every face in 0..unlocked.size {
    unlocked[face] == choices[face].half
      or (kinds.is_wall_face(solid, face, axis) and any leader, other in assigned {
        other.is_known_free
          and solid.hosts[leader] is none
          and other.half == unlocked[face]
          and locks.slides_over(solid, leader, face, unlocked[face], axis)
      })
  }

  assigned
}

fn choose(solid: Mesh, face: Size, axis: Vector, min_draft: F64, point: Vector?) -> Choice {
  claim every half: Half {
    if result.half is none or result.half == half {
      suits(half, solid, face, axis, min_draft, point)
    }
  }

  claim every half: Half {
    (result.reason is some(reason) and (reason is not :way_out or result.half == half))
      == is_free_wall(solid, face, half, axis)
  }

  claim if result.reason is not none { kinds.is_wall_face(solid, face, axis) }
  claim result.reason != :slope
  claim if result.reason == :way_out { result.half is not none }

  shape = solid.triangles[face]
  if not kinds.is_wall(shape, axis, solid.tolerance) {
    return Choice { half: forward_if(shape.normal.dot(axis) > 0.0), reason: none }
  }

  is_free_forward = blocking.find_blocker(solid, face, axis) is none
  is_free_backward = blocking.find_blocker(solid, face, -axis) is none
  prove is_free_forward == is_free_wall(solid, face, :forward, axis)
  prove is_free_backward == is_free_wall(solid, face, :backward, axis)
  if is_free_forward != is_free_backward {
    return Choice { half: forward_if(is_free_forward), reason: :way_out }
  }

  half = half_with_draft(shape.normal, axis, min_draft)

  // A wall that's trapped either way mustn't drag others with it.
  if not is_free_forward { return Choice { half, reason: none } }
  if half is not none { return Choice { half, reason: :draft } }

  side = if point is some(given) { seam.side_of(solid, face, axis, given) } else { none }
  Choice { half: side, reason: if side is none { :border } else { :plane } }
}

// Takes a wall out of a half in which it would lock with a slope. If the other is no way out
// either, the wall loses its reason, and is left where it has a blocker if it has one.
fn keep_off_slopes(
  given: Placing,
  solid: Mesh,
  steep: Slopes,
  wall: Size,
  axis: Vector,
) -> Placing {
  require wall < solid.faces.size

  claim every half: Half {
    result.is_known_free_in(half)
      == (given.is_known_free_in(half) and steep.find_lock(solid, wall, half, axis) is none)
  }

  claim every half: Half {
    if steep.are_those_of(solid, axis) and result.is_known_free_in(half) {
      slopes.slides_over_none(solid, wall, half, axis)
    }
  }

  claim if steep.are_those_of(solid, axis) {
    (result.half == given.half and (result.reason is none) == (given.reason is none))
      or (given.reason is not none and slopes.would_lock(solid, wall, result.half.opposite(), axis))
  }

  reason = given.reason else return given

  (own, other) = (given.half, given.half.opposite())
  locks_in_own = steep.find_lock(solid, wall, own, axis) is not none
  if reason.is_binding() {
    return if locks_in_own { Placing { half: other, reason: none } } else { given }
  }

  match (locks_in_own, steep.find_lock(solid, wall, other, axis) is not none) {
    (false, false) => given
    (false, true) => Placing { half: own, reason: :slope }
    (true, false) => Placing { half: other, reason: :slope }
    (true, true) => Placing { half: own, reason: none }
  }
}

fn Placing.is_known_free_in(self, half: Half) -> Bool {
  reason = @reason else return false
  not reason.is_binding() or @half == half
}

// A low face is a wall even if it's well tapered, and only has that taper in one half.
fn half_with_draft(normal: Vector, axis: Vector, min_draft: F64) -> Half? {
  if min_draft < min_deciding_draft { return none }

  has_draft_forward = drafts.is_enough(drafts.of(normal, axis), min_draft)
  has_draft_backward = drafts.is_enough(drafts.of(normal, -axis), min_draft)
  if has_draft_forward != has_draft_backward { return forward_if(has_draft_forward) }
  none
}

// Gives each connected patch of undecided walls to the half that it shares more of its border with,
// which keeps the parting line short.
fn settle_walls(solid: Mesh, required: [Half?]) -> List<Half> {
  claim result.size == required.size
  claim every face, half in required { half is none or half == result[face] }

  var joined = UnionFind()
  for face, half in required {
    if half is not none { continue }
    for neighbor in solid.neighbors[face] {
      if required[neighbor] is none { _ = joined.union(face, neighbor) }
    }
  }

  patches = joined.labels(required.size)
  var forward_lead = List.filled(required.size, 0.0)
  for face, half in required {
    if half is not none { continue }
    for corner, edge in solid.triangles[face].edges() {
      beside = required[solid.neighbors[face][corner]] else continue
      forward_lead[patches[face]] += if beside is :forward { edge.length() } else { -edge.length() }
    }
  }

  List.filled_by(required.size, face => {
    required[face] else forward_if(forward_lead[patches[face]] >= 0.0)
  })
}

fn forward_if(is_forward: Bool) -> Half {
  if is_forward { :forward } else { :backward }
}

// A slope has to go to the half that it looks toward. A wall may only go to a half in which the
// search finds a blocker if there's one in the other half too. It may only go to one in which it's
// short of draft if the other half is no better. Nor may it go against the parting plane.
pub spec fn suits(
  half: Half,
  solid: Mesh,
  face: Int,
  axis: Vector,
  min_draft: F64,
  point: Vector?,
) -> Bool {
  if not (0 <= face < solid.faces.size) { return false }
  if point is some(given)
      and could_go_in_either(solid, face, axis, min_draft)
      and seam.is_on_side(half.opposite(), solid, face, axis, given) {
    return false
  }

  shape = solid.triangles[face]
  if kinds.is_wall_face(solid, face, axis) {
    (own, other) = (half.pull(axis), half.opposite().pull(axis))
    (blocking.is_blocked_both_ways(solid, face, axis)
        and blocking.find_blocker(solid, face, axis) is not none
        and blocking.find_blocker(solid, face, -axis) is not none)
      or (blocking.find_blocker(solid, face, own) is none
        and (blocking.is_obstructed(solid, face, other)
          or min_draft < min_deciding_draft
          or drafts.is_enough(drafts.of(shape.normal, own), min_draft)
          or not drafts.is_enough(drafts.of(shape.normal, other), min_draft)))
  } else {
    (half is :forward) == (shape.normal.dot(axis) > 0.0)
  }
}

// Whether a wall is free in a half, and the search finds no slope that it locks with there.
pub spec fn is_way_out(half: Half, solid: Mesh, steep: Slopes, face: Int, axis: Vector) -> Bool {
  is_free_wall(solid, face, half, axis) and steep.find_lock(solid, face, half, axis) is none
}

// Whether a wall is free in both halves, and doesn't have the minimum draft in only one.
pub spec fn could_go_in_either(solid: Mesh, face: Int, axis: Vector, min_draft: F64) -> Bool {
  if not (0 <= face < solid.faces.size) { return false }

  normal = solid.triangles[face].normal
  is_free_wall(solid, face, :forward, axis)
    and is_free_wall(solid, face, :backward, axis)
    and (min_draft < 0.001
      or drafts.is_enough(drafts.of(normal, axis), min_draft)
        == drafts.is_enough(drafts.of(normal, -axis), min_draft))
}

pub spec fn is_free_wall(solid: Mesh, face: Int, half: Half, axis: Vector) -> Bool {
  kinds.is_wall_face(solid, face, axis) and blocking.is_free(solid, face, half.pull(axis))
}
