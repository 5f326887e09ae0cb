// Keeps the halves from running into each other.
//
// As a half is pulled off a steep face, it slides over the faces that lie straight ahead. If one of
// those were in the other half, the two would lock. `undo` settles that between walls: each brings
// them into its own half, and they bring the walls that are ahead of them.
//
// The searches for what a face slides over take any steep face. slopes.stet uses them for locks
// with slopes, and reach.stet for the sheer faces that a side action passes.

part locks_rules

import ./box_tree { Pool }
import ./halves { Half }
import ./lane { Lane }
import ./mesh { Mesh }
import ./triangle { Vector }

// Why a wall is in its half, from the strongest reason to the weakest. The first two name what
// keeps it out of the other half.
pub type Reason = slope_lock | blocker | draft | plane | border

// Whether the wall would be trapped in the other half, by a slope that it would lock with or by a
// blocker.
pub fn Reason.is_binding(self) -> Bool { self is :slope_lock | :blocker }

// Returns the halves, with just those walls moved that a lock forces. A face with no reason is left
// out. A wall that's moved from its only way out is trapped, and then brings no others.
pub fn undo(solid: Mesh, chosen: [Half], reasons: [Reason?], axis: Vector) -> List<Half> {
  require chosen.size == solid.faces.size, reasons.size == solid.faces.size

  claim result.size == solid.faces.size
  claim every face in 0..result.size {
    result[face] == chosen[face]
      or (reasons[face] is not none and any leader in 0..result.size {
        stays_untrapped(leader, reasons, chosen, result)
          and result[leader] == result[face]
          and slides_over(solid, leader, face, result[face], axis)
      })
  }

  claim every face in 0..result.size {
    every other in 0..result.size {
      if stays_untrapped(face, reasons, chosen, result)
          and stays_untrapped(other, reasons, chosen, result) {
        result[other] == result[face]
          or not is_seen_to_slide_over(solid, face, other, result[face], axis)
      }
    }
  }

  var halves = copy chosen, unsettled = copy reasons
  while strongest_of(halves, unsettled) is some((reason, half)) {
    invariant every face in 0..halves.size {
      if unsettled[face] is not none or reasons[face] is none {
        halves[face] == chosen[face] and unsettled[face] == reasons[face]
      }
    }

    invariant every face in 0..halves.size {
      halves[face] == chosen[face] or any leader in 0..halves.size {
        unsettled[leader] is none
          and stays_untrapped(leader, reasons, chosen, halves)
          and halves[leader] == halves[face]
          and slides_over(solid, leader, face, halves[face], axis)
      }
    }

    // A wall that's settled has brought every other that it slides over.
    invariant every face in 0..halves.size {
      every other in 0..halves.size {
        if unsettled[face] is none
            and stays_untrapped(face, reasons, chosen, halves)
            and stays_untrapped(other, reasons, chosen, halves)
            and is_seen_to_slide_over(solid, face, other, halves[face], axis) {
          unsettled[other] is none and halves[other] == halves[face]
        }
      }
    }

    spread(half, reason, edit halves, edit unsettled, solid, axis)
  }

  halves
}

// Returns the strongest reason that's left, and a half that a wall is in for it. It returns none
// once the walls that have a reason are all in one half, since they can't lock then.
fn strongest_of(halves: [Half], reasons: [Reason?]) -> (Reason, Half)? {
  require halves.size == reasons.size

  claim if result is none {
    every face in 0..halves.size {
      every other in 0..halves.size {
        reasons[face] is none or reasons[other] is none or halves[face] == halves[other]
      }
    }
  }

  forward = try strongest_in(:forward, halves, reasons)
  backward = try strongest_in(:backward, halves, reasons)
  if Int(forward) <= Int(backward) { (forward, :forward) } else { (backward, :backward) }
}

fn strongest_in(half: Half, halves: [Half], reasons: [Reason?]) -> Reason? {
  require halves.size == reasons.size

  claim if result is none {
    every face in 0..halves.size { reasons[face] is none or halves[face] != half }
  }

  var strongest: Reason? = none
  for face, reason in reasons {
    if halves[face] == half and reason is some(own) and Int(own) <= Int(strongest else own) {
      strongest = own
    }
  }

  strongest
}

// Spreads a half from the walls that are in it for some reason. Each wall that this settles loses
// its reason, so that nothing moves it again.
fn spread(
  half: Half,
  reason: Reason,
  edit halves: [Half],
  edit reasons: [Reason?],
  solid: Mesh,
  axis: Vector,
) {
  require halves.size == solid.faces.size, reasons.size == solid.faces.size

  claim were_settled_in(half, old halves, old reasons, halves, reasons)
  claim every face in 0..halves.size {
    halves[face] == (old halves)[face] or any leader in 0..halves.size {
      leads(leader, old halves, old reasons, halves, reasons)
        and slides_over(solid, leader, face, half, axis)
    }
  }

  claim every face in 0..halves.size {
    if leads(face, old halves, old reasons, halves, reasons) {
      has_brought_all(face, half, reasons, solid, axis)
    }
  }

  var leaders = List<Size>()
  for face in 0..halves.size {
    if halves[face] == half and reasons[face] == reason {
      leaders.push(face)
      reasons[face] = none
    }
  }

  var pool = solid.tree.pool_of(face => reasons[face] is not none)
  while leaders.pop() is some(leader) {
    invariant were_settled_in(half, old halves, old reasons, halves, reasons)
    invariant every waiting in leaders { leads(waiting, old halves, old reasons, halves, reasons) }

    invariant every face in 0..halves.size {
      if leads(face, old halves, old reasons, halves, reasons) {
        leaders.has(face) or has_brought_all(face, half, reasons, solid, axis)
      }
    }

    leaders += bring_followers(leader, half, edit pool, edit halves, edit reasons, solid, axis)
  }
}

// Settles the walls of the pool that a leader's half slides over, and returns those that aren't
// trapped by that.
fn bring_followers(
  leader: Size,
  half: Half,
  edit pool: Pool,
  edit halves: [Half],
  edit reasons: [Reason?],
  solid: Mesh,
  axis: Vector,
) -> List<Size> {
  require halves.size == solid.faces.size, reasons.size == solid.faces.size, leader < halves.size
  proved require solid.tree.is_pool_of(pool, face => reasons[face] is not none)

  claim solid.tree.is_pool_of(pool, face => reasons[face] is not none)
  claim were_settled_in(half, old halves, old reasons, halves, reasons)
  claim has_brought_all(leader, half, reasons, solid, axis)
  claim every face in result { face < halves.size }
  claim every face in 0..halves.size {
    (reasons[face] == (old reasons)[face] or slides_over(solid, leader, face, half, axis))
      and result.has(face) == leads(face, old halves, old reasons, halves, reasons)
  }

  followers = take_followers(leader, half, edit pool, solid, axis, _ => false)
  prove every face in followers {
    face < reasons.size
      and reasons[face] is not none
      and slides_over(solid, leader, face, half, axis)
  }

  free = followers.filter(face => reasons[face]?.is_binding() != true or halves[face] == half)
  for done, face in followers {
    invariant every other in 0..halves.size {
      if followers[..done].has(other) {
        halves[other] == half and reasons[other] is none
      } else {
        halves[other] == (old halves)[other] and reasons[other] == (old reasons)[other]
      }
    }

    halves[face] = half
    reasons[face] = none
  }

  free
}

// Takes the faces that a leader's half slides over out of a pool, and returns them. Any stale ones
// that the search meets go with them, which saves it from testing those again.
pub fn take_followers(
  leader: Size,
  half: Half,
  edit pool: Pool,
  solid: Mesh,
  axis: Vector,
  is_stale: fn(Size) -> Bool,
) -> List<Size> {
  claim solid.tree.were_taken(result, old pool, pool)
  claim every face in result { face < solid.faces.size }
  claim every face in 0..solid.faces.size {
    if solid.tree.has_in(old pool, face) {
      result.has(face)
        or (solid.tree.has_in(pool, face)
          and not is_seen_to_slide_over(solid, leader, face, half, axis))
    }
  }

  path = lane_of(solid, leader, half, axis)
  proof solid.tree.rules_out_what_it_skips(solid.triangles, path.region)

  // Without this, the proof only just finishes.
  proof seen_faces_are_in_line(solid, leader, half, axis)
  solid.tree.take_from(edit pool, path.region, other => {
    is_stale(other) or is_in_line(solid, leader, path, other, half, axis)
  })
}

// Returns a face of a pool that passes a test, and that a leader's half slides over.
pub fn find_follower(
  leader: Size,
  half: Half,
  pool: Pool,
  solid: Mesh,
  axis: Vector,
  counts: fn(Size) -> Bool,
) -> Size? {
  claim if result is some(face) {
    solid.tree.has_in(pool, face) and slides_over(solid, leader, face, half, axis) and counts(face)
  }

  claim if result is none {
    every face in 0..solid.faces.size {
      if solid.tree.has_in(pool, face) and is_seen_to_slide_over(solid, leader, face, half, axis) {
        not counts(face)
      }
    }
  }

  path = lane_of(solid, leader, half, axis)
  proof solid.tree.rules_out_what_it_skips(solid.triangles, path.region)

  // Without this, the proof only just finishes.
  proof seen_faces_are_in_line(solid, leader, half, axis)
  solid.tree.find_in(pool, path.region, other => {
    is_in_line(solid, leader, path, other, half, axis) and counts(other)
  })
}

// The path is the leader's lane. Asking both faces gives each half the same answer about a pair,
// whatever the rounding.
fn is_in_line(
  solid: Mesh,
  leader: Size,
  path: Lane,
  other: Size,
  half: Half,
  axis: Vector,
) -> Bool {
  path.runs_over(solid.triangles[other])
    and lane_of(solid, other, half.opposite(), axis).runs_over(solid.triangles[leader])
}

fn lane_of(solid: Mesh, face: Size, half: Half, axis: Vector) -> Lane {
  Lane(solid.triangles[face], half.pull(axis), solid.tolerance)
}
