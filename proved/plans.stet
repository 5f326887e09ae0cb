// That a plan's side actions can be drawn out, and leave the halves free to open.

part of proved

// The harm to rule out is that someone cuts a side action that runs into the part.
pub proof fn a_side_action_has_nothing_in_its_way(
  mesh: Mesh,
  direction: Vector,
  min_draft: F64,
  sides: [Vector],
  point: Vector?,
) {
  claim if demold.plan(mesh, direction, min_draft, sides, point) returns plan {
    every face, placement in plan.faces {
      if placement.piece is :side_action(at) and placement.class is not :sliver {
        at < plan.side_actions.size
          and axis.of(plan.side_actions[at].pull) is some(line)
          and is_drawn_clear(mesh, face, pull_of(:forward, plan.side_actions[at].pull, line), line)
      }
    }
  }

  if demold.plan(mesh, direction, min_draft, sides, point) returns plan {
    prove every face, placement in plan.faces {
      if placement.piece is :side_action(at) and placement.class is not :sliver {
        at < plan.side_actions.size
          and axis.of(plan.side_actions[at].pull) is some(line)
          and is_drawn_clear(mesh, face, pull_of(:forward, plan.side_actions[at].pull, line), line)
      }
    } by {
      if placement.piece is :side_action(at) and at < plan.side_actions.size {
        suiting_is_clear(mesh, face, plan.side_actions[at].pull)
      }
    }
  }
}

// The same harm, for a side action that would run into another piece of the mold.
pub proof fn a_side_action_only_slides_over_its_own_faces(
  mesh: Mesh,
  direction: Vector,
  min_draft: F64,
  sides: [Vector],
  point: Vector?,
) {
  claim if demold.plan(mesh, direction, min_draft, sides, point) returns plan {
    every face, placement in plan.faces {
      if placement.piece is :side_action(at) and placement.class is not :sliver {
        at < plan.side_actions.size
          and axis.of(plan.side_actions[at].pull) is some(line)
          and every other, ahead in plan.faces {
            ahead.piece == placement.piece
              or ahead.class is :sliver
              or not (kinds.is_sheer_face(mesh, face, line)
                and kinds.is_sheer_face(mesh, other, line))
              or not locks.is_seen_to_slide_over(
                mesh,
                face,
                other,
                along_line(:forward, plan.side_actions[at].pull),
                line,
              )
          }
      }
    }
  }
}

// The rules on a report's free faces then cover all that's left for the halves.
pub proof fn a_plan_that_passes_leaves_the_halves_only_free_faces(
  mesh: Mesh,
  direction: Vector,
  min_draft: F64,
  sides: [Vector],
  point: Vector?,
) {
  claim if demold.plan(mesh, direction, min_draft, sides, point) returns plan {
    if plan.passes() {
      every face, placement in plan.faces {
        if placement.piece is :half(half) {
          plan.report.faces[face].half == half
            and plan.report.faces[face].class is :releases | :sliver
        }
      }
    }
  }
}

pub proof fn reversing_changes_no_undercut_or_side_action(
  mesh: Mesh,
  there: Vector,
  back: Vector,
  min_draft: F64,
  sides: [Vector],
  point: Vector?,
) {
  require back.x == -there.x, back.y == -there.y, back.z == -there.z

  claim if demold.plan(mesh, there, min_draft, sides, point) returns one {
    if demold.plan(mesh, back, min_draft, sides, point) returns other {
      identical(one.undercuts, other.undercuts)
        and identical(one.side_actions, other.side_actions)
        and every face, placement in one.faces {
          match placement.piece {
            :half(half) => other.faces[face].piece == :half(half.opposite())
            :side_action(_) => other.faces[face].piece == placement.piece
          }
        }
    }
  }

  reversing_swaps_the_halves(mesh, there, back, min_draft, point)
  if demold.analyze(mesh, there, min_draft, point) returns one
      and demold.analyze(mesh, back, min_draft, point) returns other
      and demold.pulls_along(sides) returns pulls {
    plans.ignores_the_halves(mesh, one, other, pulls, min_draft)
  }
}

proof fn suiting_is_clear(mesh: Mesh, face: Int, direction: Vector) {
  claim if Pull.of(direction) is some(pull) and reach.suits(mesh, face, pull) {
    axis.of(direction) is some(line)
      and is_drawn_clear(mesh, face, pull_of(:forward, direction, line), line)
  }
}

// Whether a face looks toward a pull or is a wall along it, and has nothing in its way.
spec fn is_drawn_clear(mesh: Mesh, face: Int, pull: Vector, line: Vector) -> Bool {
  blocking.is_clear(mesh, face, pull)
    and (kinds.is_wall_face(mesh, face, line)
      or (0 <= face < mesh.faces.size and meshes.shape_of(mesh, face).normal.dot(pull) > 0.0))
}
