// The terms in which the claims on locks are stated.

part of locks

// Whether a half slides over another face of the same side, as it's pulled off this one.
pub spec fn slides_over(solid: Mesh, face: Int, other: Int, half: Half, axis: Vector) -> Bool {
  opaque

  0 <= face < solid.triangles.size
    and 0 <= other < solid.triangles.size
    and lane_of(solid, face, half, axis).runs_over(solid.triangles[other])
    and lane_of(solid, other, half.opposite(), axis).runs_over(solid.triangles[face])
}

// The same, unless either face is in a box that tests as outside the other's lane.
pub spec fn is_seen_to_slide_over(
  solid: Mesh,
  face: Int,
  other: Int,
  half: Half,
  axis: Vector,
) -> Bool {
  opaque

  slides_over(solid, face, other, half, axis)
    and not solid.tree.rules_out(solid.triangles, other, lane_of(solid, face, half, axis).region)
    and not solid.tree.rules_out(
      solid.triangles,
      face,
      lane_of(solid, other, half.opposite(), axis).region,
    )
}

// This spares the searches' proofs from looking inside a lane.
proof fn seen_faces_are_in_line(solid: Mesh, leader: Size, half: Half, axis: Vector) {
  require leader < solid.faces.size

  spec path = lane_of(solid, leader, half, axis)
  claim every other in 0..solid.faces.size {
    if is_seen_to_slide_over(solid, leader, other, half, axis) {
      is_in_line(solid, leader, path, other, half, axis)
        and not solid.tree.rules_out(solid.triangles, other, path.region)
    }
  }
}

pub proof fn sliding_is_mutual(solid: Mesh, half: Half, axis: Vector) {
  claim every face in 0..solid.faces.size {
    every other in 0..solid.faces.size {
      is_seen_to_slide_over(solid, face, other, half, axis)
        == is_seen_to_slide_over(solid, other, face, half.opposite(), axis)
    }
  }
}

// Whether a face had a reason, and hasn't been moved from its only way out.
pub spec fn stays_untrapped(face: Int, reasons: [Reason?], before: [Half], after: [Half]) -> Bool {
  0 <= face < min(reasons.size, min(before.size, after.size))
    and reasons[face] is some(reason)
    and (not reason.is_binding() or after[face] == before[face])
}

// Whether the only change is that some walls have lost their reasons, and are now in one half.
spec fn were_settled_in(
  half: Half,
  old_halves: [Half],
  old_reasons: [Reason?],
  halves: [Half],
  reasons: [Reason?],
) -> Bool {
  old_halves.size == halves.size
    and old_reasons.size == halves.size
    and reasons.size == halves.size
    and every face in 0..halves.size {
      (halves[face] == old_halves[face] and reasons[face] == old_reasons[face])
        or (old_reasons[face] is not none and reasons[face] is none and halves[face] == half)
    }
}

// Whether a wall has been settled without being trapped.
spec fn leads(
  face: Int,
  old_halves: [Half],
  old_reasons: [Reason?],
  halves: [Half],
  reasons: [Reason?],
) -> Bool {
  stays_untrapped(face, old_reasons, old_halves, halves)
    and face < reasons.size
    and reasons[face] is none
}

spec fn has_brought_all(
  leader: Int,
  half: Half,
  reasons: [Reason?],
  solid: Mesh,
  axis: Vector,
) -> Bool {
  every other, reason in reasons {
    reason is none or not is_seen_to_slide_over(solid, leader, other, half, axis)
  }
}
