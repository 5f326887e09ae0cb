// Keeps the halves from running into each other.
//
// As a half is pulled off a wall's face, it slides over the faces that lie straight ahead. If one
// of those were in the other half, the two would lock. So each wall brings them into its own half,
// and they bring the faces that are ahead of them.

import ./halves { Half }
import ./lane { Lane }
import ./mesh { Mesh }
import ./triangle { Vector }

// Why a wall is in its half, from the strongest reason to the weakest.
pub type Reason = way_out | draft | border

// Returns the halves, with just those walls moved that a lock forces. A face with no reason is left
// out. A wall that's moved from its only way out is trapped, and then brings no others.
pub fn undo(
  solid: Mesh,
  take halves: List<Half>,
  take reasons: List<Reason?>,
  axis: Vector,
) -> List<Half> {
  require halves.size == solid.faces.size, reasons.size == solid.faces.size

  for reason in Reason.all {
    if not Half.all.all(half => has_unsettled(half, halves, reasons)) { break }
    for half in Half.all { spread(half, reason, edit halves, edit reasons, solid, axis) }
  }

  halves
}

// Spreads a half from the walls that are in it for some reason. Each wall that this settles loses
// its reason, so that nothing moves it again.
fn spread(
  half: Half,
  reason: Reason,
  edit halves: [Half],
  edit reasons: [Reason?],
  solid: Mesh,
  axis: Vector,
) {
  var leaders = List<Size>()
  for face in 0..halves.size {
    if halves[face] == half and reasons[face] == reason {
      leaders.push(face)
      reasons[face] = none
    }
  }

  if leaders.is_empty() { return }

  pull = half.pull(axis)
  var unsettled = solid.tree.pool_of(face => reasons[face] is not none)
  while leaders.pop() is some(leader) {
    path = lane_of(solid, leader, pull)

    // Asking both faces gives each half the same answer about a pair, whatever the rounding.
    followers = solid.tree.take_from(edit unsettled, path.region, other => {
      path.runs_over(solid.triangles[other])
        and lane_of(solid, other, -pull).runs_over(solid.triangles[leader])
    })

    for face in followers {
      if reasons[face] != :way_out { leaders.push(face) }
      halves[face] = half
      reasons[face] = none
    }
  }
}

// Nothing more can lock unless each half still has such a wall.
fn has_unsettled(half: Half, halves: [Half], reasons: [Reason?]) -> Bool {
  for face, reason in reasons {
    if reason is not none and halves[face] == half { return true }
  }

  false
}

fn lane_of(solid: Mesh, wall: Size, pull: Vector) -> Lane {
  Lane(solid.triangles[wall], pull, solid.tolerance)
}
