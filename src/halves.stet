// Assigns each face to a half of the mold, in three steps:
// 1. `place_singly` gives each face the half that suits it, as if nothing could lock.
// 2. `keep_off_slopes` moves each wall that would lock with a slope, which can't move itself.
// 3. `undo_locks` moves the walls that would lock with each other.
//
// In every step, a sliver is placed as its host would be.

part halves_rules

import graph { UnionFind }
import parallel
import ./blocking
import ./drafts
import ./kinds
import ./locks { Reason }
import ./mesh { Mesh }
import ./seam
import ./slopes { Slopes }
import ./triangle { Vector }

// Rounding can lean an upright wall by this many degrees, so a lower minimum doesn't pick a half.
const min_deciding_draft = 0.001

// The forward half is pulled along the direction, and the backward half against it.
pub type Half = forward | backward

pub fn Half.opposite(self) -> Half {
  if self is :forward { :backward } else { :forward }
}

// Returns the way that this half moves.
pub fn Half.pull(self, axis: Vector) -> Vector {
  if self is :forward { axis } else { -axis }
}

pub data Placing { half: Half, status: Status }

// What's known so far of how a face fares in its half.
pub type Status =
  // It has to go to the half that it looks toward, so nothing has been searched for yet.
  | slope
  // It's a wall with nothing in its way, and no lock has trapped it. A later step may move it.
  | untrapped(Reason)
  // It's a wall with a blocker in each half. It takes no part in locks, so it can't drag others.
  | blocked_both_ways
  // It's a wall that a lock keeps out of each half in which it has no blocker.
  | locked_in

pub fn Placing.is_untrapped_wall(self) -> Bool { @status is :untrapped(_) }

// A lock that takes a wall from its only way out traps it.
fn Placing.moved_to(self, half: Half) -> Placing {
  is_trapped = @status is :untrapped(reason) and reason.is_binding() and half != @half
  Placing { half, status: if is_trapped { :locked_in } else { @status } }
}

// Returns each face's half. The axis has a length of 1, and the point is on the parting plane.
pub fn assign(
  solid: Mesh,
  steep: Slopes,
  axis: Vector,
  min_draft: F64,
  point: Vector?,
) -> List<Placing> {
  proved require steep.are_those_of(solid, axis)

  claim result.size == solid.faces.size
  claim every face, given in result {
    given.is_untrapped_wall() == is_way_out(given.half, solid, steep, solid.host(face), axis)
  }

  claim every face, given in result {
    if given.is_untrapped_wall() {
      slopes.slides_over_none(solid, solid.host(face), given.half, axis)
    }
  }

  // A wall only leaves a half that suits it if it would lock there with a face that's free.
  claim every face, given in result {
    wall = solid.host(face)
    given.is_own_choice(solid, wall, axis, min_draft, point)
      or would_lock_in_other_half(solid, wall, given.half, axis, leader => {
        is_leader(result, solid, leader, given.half)
      })
  }

  claim have_no_lock(result, solid, axis)

  singly = place_singly(solid, axis, min_draft, point)
  off_slopes = parallel.filled_by(singly.size, face => {
    keep_off_slopes(singly[face], solid, steep, solid.host(face), axis)
  })

  // So far, only a slope has moved or trapped a wall.
  prove every face, given in off_slopes {
    wall = solid.host(face)
    given.is_own_choice(solid, wall, axis, min_draft, point)
      or (kinds.is_wall_face(solid, wall, axis)
        and slopes.would_lock(solid, wall, given.half.opposite(), axis))
  }

  undo_locks(off_slopes, solid, axis)
}

fn place_singly(solid: Mesh, axis: Vector, min_draft: F64, point: Vector?) -> List<Placing> {
  claim result.size == solid.faces.size
  claim every face, given in result {
    suits(given.half, solid, solid.host(face), axis, min_draft, point)
  }

  claim every face, given in result {
    every half: Half {
      given.moved_to(half).is_untrapped_wall() == is_free_wall(solid, solid.host(face), half, axis)
    }
  }

  choices = parallel.filled_by(solid.faces.size, face => {
    choose(solid, solid.host(face), axis, min_draft, point)
  })

  sides = settle_by_border(solid, choices.map(((half, _)) => half))
  prove every face, choice in choices { choice.0 is none or choice.0 == sides[face] }
  List.filled_by(sides.size, face => Placing { half: sides[face], status: choices[face].1 })
}

// The half is none for a wall that's as well off in one as in the other.
fn choose(
  solid: Mesh,
  face: Size,
  axis: Vector,
  min_draft: F64,
  point: Vector?,
) -> (Half?, Status) {
  claim every half: Half {
    if result.0 is none or result.0 == half { suits(half, solid, face, axis, min_draft, point) }
  }

  claim every half: Half {
    (result.1 is :untrapped(reason) and (reason is not :blocker or result.0 == half))
      == is_free_wall(solid, face, half, axis)
  }

  claim if result.1 is not :slope { kinds.is_wall_face(solid, face, axis) }
  claim result.1 != :untrapped(:slope_lock)
  claim if result.1 == :untrapped(:blocker) { result.0 is not none }

  shape = solid.triangles[face]
  if not kinds.is_wall(shape, axis, solid.tolerance) {
    return (forward_if(shape.normal.dot(axis) > 0.0), :slope)
  }

  is_free_forward = blocking.find_blocker(solid, face, axis) is none
  is_free_backward = blocking.find_blocker(solid, face, -axis) is none
  prove is_free_forward == is_free_wall(solid, face, :forward, axis)
  if is_free_forward != is_free_backward {
    return (forward_if(is_free_forward), :untrapped(:blocker))
  }

  half = half_with_draft(shape.normal, axis, min_draft)
  if not is_free_forward { return (half, :blocked_both_ways) }
  if half is not none { return (half, :untrapped(:draft)) }

  side = if point is some(given) { seam.side_of(solid, face, axis, given) } else { none }
  (side, :untrapped(if side is none { :border } else { :plane }))
}

// Takes a wall out of a half in which it would lock with a slope, unless it would in both.
fn keep_off_slopes(
  given: Placing,
  solid: Mesh,
  steep: Slopes,
  wall: Size,
  axis: Vector,
) -> Placing {
  require wall < solid.faces.size

  claim every half: Half {
    result.moved_to(half).is_untrapped_wall()
      == (given.moved_to(half).is_untrapped_wall()
        and steep.find_lock(solid, wall, half, axis) is none)
  }

  claim every half: Half {
    if steep.are_those_of(solid, axis) and result.moved_to(half).is_untrapped_wall() {
      slopes.slides_over_none(solid, wall, half, axis)
    }
  }

  claim if steep.are_those_of(solid, axis) {
    (result.half == given.half and result.is_untrapped_wall() == given.is_untrapped_wall())
      or (given.is_untrapped_wall()
        and slopes.would_lock(solid, wall, result.half.opposite(), axis))
  }

  :untrapped(reason) = given.status else return given

  (own, other) = (given.half, given.half.opposite())
  locks_in_own = steep.find_lock(solid, wall, own, axis) is not none

  // A wall that locks here, and has a blocker in the other half, is trapped in either. It goes to
  // the other, which is the slope's. Then the halves don't lock, and its verdict names the blocker.
  if reason.is_binding() {
    return if locks_in_own { given.moved_to(other) } else { given }
  }

  match (locks_in_own, steep.find_lock(solid, wall, other, axis) is not none) {
    (false, false) => given
    (false, true) => Placing { half: own, status: :untrapped(:slope_lock) }
    (true, false) => Placing { half: other, status: :untrapped(:slope_lock) }
    (true, true) => Placing { half: own, status: :locked_in }
  }
}

// Slivers take no part in locks, and go wherever their hosts end up.
fn undo_locks(placed: [Placing], solid: Mesh, axis: Vector) -> List<Placing> {
  require placed.size == solid.faces.size

  claim result.size == solid.faces.size
  claim every face, given in result { given == placed[solid.host(face)].moved_to(given.half) }
  claim every face, given in result {
    wall = solid.host(face)
    given.half == placed[wall].half
      or (placed[wall].is_untrapped_wall() and any leader in 0..result.size {
        is_leader(result, solid, leader, given.half)
          and locks.slides_over(solid, leader, wall, given.half, axis)
      })
  }

  claim have_no_lock(result, solid, axis)

  reasons = List.filled_by(placed.size, face => {
    if solid.hosts[face] is none and placed[face].status is :untrapped(reason) {
      some(reason)
    } else {
      none
    }
  })

  sides = locks.undo(solid, placed.map(given => given.half), reasons, axis)
  List.filled_by(sides.size, face => placed[solid.host(face)].moved_to(sides[solid.host(face)]))
}

// A low face is a wall even if it's well tapered, and only has that taper in one half.
fn half_with_draft(normal: Vector, axis: Vector, min_draft: F64) -> Half? {
  if min_draft < min_deciding_draft { return none }

  has_draft_forward = drafts.is_enough(drafts.of(normal, axis), min_draft)
  has_draft_backward = drafts.is_enough(drafts.of(normal, -axis), min_draft)
  if has_draft_forward != has_draft_backward { return forward_if(has_draft_forward) }
  none
}

// Gives each connected patch of undecided walls to the half that it shares more of its border with,
// which keeps the parting line short.
fn settle_by_border(solid: Mesh, required: [Half?]) -> List<Half> {
  claim result.size == required.size
  claim every face, half in required { half is none or half == result[face] }

  var joined = UnionFind()
  for face, half in required {
    if half is not none { continue }
    for neighbor in solid.neighbors[face] {
      if required[neighbor] is none { _ = joined.union(face, neighbor) }
    }
  }

  patches = joined.labels(required.size)
  var forward_lead = List.filled(required.size, 0.0)
  for face, half in required {
    if half is not none { continue }
    for corner, edge in solid.triangles[face].edges() {
      beside = required[solid.neighbors[face][corner]] else continue
      forward_lead[patches[face]] += if beside is :forward { edge.length() } else { -edge.length() }
    }
  }

  List.filled_by(required.size, face => {
    required[face] else forward_if(forward_lead[patches[face]] >= 0.0)
  })
}

fn forward_if(is_forward: Bool) -> Half {
  if is_forward { :forward } else { :backward }
}
