// Rules from SPEC.md, stated about what a user of the package gets back.
// This file is only here for its proofs.

import ./demold { Half, Mesh, Vector, Verdict }
import ./src/axis
import ./src/blocking
import ./src/drafts
import ./src/halves
import ./src/kinds
import ./src/locks
import ./src/mesh as meshes
import ./src/parting
import ./src/plan as plans
import ./src/reach { Pull }
import ./src/seam
import ./src/shadow { Shadow }
import ./src/slopes
import ./src/verdicts { is_untrapped_wall }

// Comparing with == covers a reverse that was typed by hand, which has 0 where negating gives -0.
pub proof fn reversing_swaps_the_halves(
  mesh: Mesh,
  there: Vector,
  back: Vector,
  min_draft: F64,
  point: Vector?,
) {
  require back.x == -there.x, back.y == -there.y, back.z == -there.z

  claim if demold.analyze(mesh, there, min_draft, point) returns one {
    if demold.analyze(mesh, back, min_draft, point) returns other {
      one.faces.size == other.faces.size and every face, verdict in one.faces {
        other.faces[face].half != verdict.half
          and other.faces[face].class == verdict.class
          and identical(other.faces[face].draft, verdict.draft)
      }
    }
  }

  axis.is_shared_with_reverse(there, back)
}

pub proof fn a_trapped_face_names_its_blocker(
  mesh: Mesh,
  direction: Vector,
  min_draft: F64,
  point: Vector?,
) {
  claim if demold.analyze(mesh, direction, min_draft, point) returns report {
    axis.of(direction) is some(line) and every face, verdict in report.faces {
      if verdict.class is :trapped(blocker) {
        blocking.obstructs(mesh, blocker, face, pull_of(verdict.half, direction, line))
          or slopes.locks_with(mesh, blocker, face, along_line(verdict.half, direction), line)
      }
    }
  }
}

// The harm to rule out is that someone cuts a mold that the part is locked into.
pub proof fn a_part_that_passes_has_nothing_in_its_way(
  mesh: Mesh,
  direction: Vector,
  min_draft: F64,
  point: Vector?,
) {
  claim if demold.analyze(mesh, direction, min_draft, point) returns report {
    axis.of(direction) is some(line) and every face, verdict in report.faces {
      is_called_free = report.passes() or verdict.class is not :trapped(_)
      if is_called_free and verdict.class is not :sliver {
        blocking.is_clear(mesh, face, pull_of(verdict.half, direction, line))
      }
    }
  }
}

// The harm to rule out is that someone cuts a mold whose halves can't be pulled apart.
pub proof fn the_halves_never_lock(mesh: Mesh, direction: Vector, min_draft: F64, point: Vector?) {
  claim if demold.analyze(mesh, direction, min_draft, point) returns report {
    axis.of(direction) is some(line) and every face, one in report.faces {
      every other_face, other in report.faces {
        if is_untrapped_wall(mesh, face, one, line)
            and is_untrapped_wall(mesh, other_face, other, line) {
          other.half == one.half
            or not locks.is_seen_to_slide_over(
              mesh,
              face,
              other_face,
              along_line(one.half, direction),
              line,
            )
        }
      }
    }
  }
}

// The same harm, on a side that leans by a hair, where one of the faces or both aren't walls.
pub proof fn the_halves_never_lock_on_a_slope(
  mesh: Mesh,
  direction: Vector,
  min_draft: F64,
  point: Vector?,
) {
  claim if demold.analyze(mesh, direction, min_draft, point) returns report {
    axis.of(direction) is some(line) and every face, one in report.faces {
      every other_face, other in report.faces {
        if is_free_and_steep(mesh, face, one, line)
            and is_free_and_steep(mesh, other_face, other, line)
            and not kinds.is_wall_face(mesh, other_face, line) {
          other.half == one.half
            or not locks.is_seen_to_slide_over(
              mesh,
              face,
              other_face,
              along_line(one.half, direction),
              line,
            )
        }
      }
    }
  }

  a_slope_goes_to_the_half_that_it_looks_toward(mesh, direction, min_draft, point)
  a_report_has_the_verdicts_of_its_axis(mesh, direction, min_draft, point)
  if axis.of(direction) is some(line)
      and verdicts.judge_all(mesh, line, min_draft, point) returns judged {
    prove every face, verdict in judged {
      if is_free_and_steep(mesh, face, verdict, line) {
        slopes.slides_over_none(mesh, face, verdict.half, line)
          and (kinds.is_wall_face(mesh, face, line)
            or slopes.is_free_slope(mesh, face, verdict.half, line))
      }
    }

    prove every face, one in judged {
      every other_face, other in judged {
        if slopes.slides_over_none(mesh, face, one.half, line)
            and is_free_and_steep(mesh, face, one, line)
            and slopes.is_free_slope(mesh, other_face, other.half, line)
            and other.half != one.half {
          not locks.is_seen_to_slide_over(mesh, face, other_face, one.half, line)
        }
      }
    }
  }
}

// The harm to rule out is that someone cuts a mold for a wall that will drag on it.
pub proof fn a_part_that_passes_has_its_draft(
  mesh: Mesh,
  direction: Vector,
  min_draft: F64,
  point: Vector?,
) {
  claim if demold.analyze(mesh, direction, min_draft, point) returns report {
    if report.passes() {
      every verdict in report.faces {
        verdict.class is :sliver or verdict.draft >= min_draft - 0.001_001
      }
    }
  }
}

// A sliver fails nothing, so a face that could hold a mold mustn't be called one.
pub proof fn a_sliver_is_thin(mesh: Mesh, direction: Vector, min_draft: F64, point: Vector?) {
  claim if demold.analyze(mesh, direction, min_draft, point) returns report {
    every face, verdict in report.faces {
      if verdict.class is :sliver { not (meshes.shape_of(mesh, face).width() > mesh.tolerance) }
    }
  }
}

pub proof fn a_slope_goes_to_the_half_that_it_looks_toward(
  mesh: Mesh,
  direction: Vector,
  min_draft: F64,
  point: Vector?,
) {
  claim if demold.analyze(mesh, direction, min_draft, point) returns report {
    axis.of(direction) is some(line) and every face, verdict in report.faces {
      shape = meshes.shape_of(mesh, face)
      if verdict.class is not :sliver and not kinds.is_wall(shape, line, mesh.tolerance) {
        follows_line(verdict.half, direction) == (shape.normal.dot(line) > 0.0)
      }
    }
  }

  a_report_has_the_verdicts_of_its_axis(mesh, direction, min_draft, point)
  if axis.of(direction) is some(line)
      and verdicts.judge_all(mesh, line, min_draft, point) returns judged {
    prove every face, verdict in judged {
      verdict.class is :sliver
        or kinds.is_wall_face(mesh, face, line)
        or (verdict.half is :forward) == (meshes.shape_of(mesh, face).normal.dot(line) > 0.0)
    }
  }
}

// The harm to rule out is that a good part is redesigned for a wall that was put in the wrong half.
pub proof fn a_trapped_wall_is_blocked_both_ways_or_would_lock(
  mesh: Mesh,
  direction: Vector,
  min_draft: F64,
  point: Vector?,
) {
  claim if demold.analyze(mesh, direction, min_draft, point) returns report {
    axis.of(direction) is some(line) and every face, verdict in report.faces {
      if verdict.class is :trapped(_)
          and kinds.is_wall(meshes.shape_of(mesh, face), line, mesh.tolerance) {
        is_brought(mesh, report.faces, face, direction, line)
          or blocking.is_blocked_both_ways(mesh, face, line)
      }
    }
  }

  a_face_suits_its_half_or_is_brought(mesh, direction, min_draft, point)
}

// The same harm, for a wall that has its taper in one half and was put in the other.
pub proof fn a_wall_is_only_short_of_draft_if_the_other_half_is_no_better(
  mesh: Mesh,
  direction: Vector,
  min_draft: F64,
  point: Vector?,
) {
  require min_draft >= 0.001

  claim if demold.analyze(mesh, direction, min_draft, point) returns report {
    axis.of(direction) is some(line) and every face, verdict in report.faces {
      shape = meshes.shape_of(mesh, face)
      other_way = pull_of(verdict.half.opposite(), direction, line)
      if verdict.class is :short_of_draft and kinds.is_wall(shape, line, mesh.tolerance) {
        not drafts.is_enough(drafts.of(shape.normal, other_way), min_draft)
          or is_brought(mesh, report.faces, face, direction, line)
          or blocking.is_obstructed(mesh, face, other_way)
      }
    }
  }

  a_face_suits_its_half_or_is_brought(mesh, direction, min_draft, point)
}

pub proof fn a_free_wall_goes_to_its_side_of_the_plane_or_would_lock(
  mesh: Mesh,
  direction: Vector,
  min_draft: F64,
  point: Vector,
) {
  claim if demold.analyze(mesh, direction, min_draft, point) returns report {
    axis.of(direction) is some(line) and every face, verdict in report.faces {
      other_half = along_line(verdict.half.opposite(), direction)
      if verdict.class is not :sliver and halves.could_go_in_either(mesh, face, line, min_draft) {
        not seam.is_on_side(other_half, mesh, face, line, point)
          or is_brought(mesh, report.faces, face, direction, line)
      }
    }
  }

  a_face_suits_its_half_or_is_brought(mesh, direction, min_draft, point)
}

// The harm to rule out is that moving the seam spoils a good part, or hides an undercut. Either
// point may be none.
pub proof fn a_point_could_only_trap_a_face_by_a_lock(
  mesh: Mesh,
  direction: Vector,
  min_draft: F64,
  point: Vector?,
  other_point: Vector?,
) {
  claim if demold.analyze(mesh, direction, min_draft, point) returns one {
    if demold.analyze(mesh, direction, min_draft, other_point) returns other {
      axis.of(direction) is some(line) and every face, verdict in one.faces {
        if verdict.class is :trapped(_) and other.faces[face].class is not :trapped(_) {
          kinds.is_wall_face(mesh, face, line)
            and is_brought(mesh, one.faces, face, direction, line)
        }
      }
    }
  }

  a_face_suits_its_half_or_is_brought(mesh, direction, min_draft, point)
  a_face_suits_its_half_or_is_brought(mesh, direction, min_draft, other_point)
}

// This one reads only the mesh's faces, so it doesn't trust the package's list of neighbors.
pub proof fn the_parting_line_has_no_gap(
  mesh: Mesh,
  direction: Vector,
  min_draft: F64,
  point: Vector?,
  face: Size,
  from: Int,
  to: Int,
) {
  require from != to, parting.runs_along(mesh, face, from, to)

  claim if demold.analyze(mesh, direction, min_draft, point) returns report {
    is_only_backward_across = every other, verdict in report.faces {
      if parting.runs_along(mesh, other, to, from) { verdict.half is :backward }
    }

    if report.faces[face].half is :forward and is_only_backward_across {
      any edge in report.parting_edges {
        edge.forward_face == face and edge.from == from and edge.to == to
      }
    }
  }
}

// The harm to rule out is that someone looks only at the first report, and gives up on a good part.
pub proof fn directions_that_pass_come_first(
  mesh: Mesh,
  directions: [Vector],
  min_draft: F64,
  point: Vector?,
) {
  claim if demold.rank(mesh, directions, min_draft, point) returns ranked {
    every later, report in ranked {
      every earlier in 0..later { ranked[earlier].passes() or not report.passes() }
    }
  }
}

// The harm to rule out is that someone cuts a side action that runs into the part.
pub proof fn a_side_action_has_nothing_in_its_way(
  mesh: Mesh,
  direction: Vector,
  min_draft: F64,
  sides: [Vector],
  point: Vector?,
) {
  claim if demold.plan(mesh, direction, min_draft, sides, point) returns plan {
    every face, placement in plan.faces {
      if placement.piece is :side_action(at) and placement.class is not :sliver {
        at < plan.side_actions.size
          and axis.of(plan.side_actions[at].pull) is some(line)
          and is_drawn_clear(mesh, face, pull_of(:forward, plan.side_actions[at].pull, line), line)
      }
    }
  }

  if demold.plan(mesh, direction, min_draft, sides, point) returns plan {
    prove every face, placement in plan.faces {
      if placement.piece is :side_action(at) and placement.class is not :sliver {
        at < plan.side_actions.size
          and axis.of(plan.side_actions[at].pull) is some(line)
          and is_drawn_clear(mesh, face, pull_of(:forward, plan.side_actions[at].pull, line), line)
      }
    } by {
      if placement.piece is :side_action(at) and at < plan.side_actions.size {
        suiting_is_clear(mesh, face, plan.side_actions[at].pull)
      }
    }
  }
}

// The same harm, for a side action that would run into another piece of the mold.
pub proof fn a_side_action_only_slides_over_its_own_faces(
  mesh: Mesh,
  direction: Vector,
  min_draft: F64,
  sides: [Vector],
  point: Vector?,
) {
  claim if demold.plan(mesh, direction, min_draft, sides, point) returns plan {
    every face, placement in plan.faces {
      if placement.piece is :side_action(at) and placement.class is not :sliver {
        at < plan.side_actions.size
          and axis.of(plan.side_actions[at].pull) is some(line)
          and every other, ahead in plan.faces {
            ahead.piece == placement.piece
              or ahead.class is :sliver
              or not (kinds.is_sheer_face(mesh, face, line)
                and kinds.is_sheer_face(mesh, other, line))
              or not locks.is_seen_to_slide_over(
                mesh,
                face,
                other,
                along_line(:forward, plan.side_actions[at].pull),
                line,
              )
          }
      }
    }
  }
}

// The rules above on a report's free faces then cover all that's left for the halves.
pub proof fn a_plan_that_passes_leaves_the_halves_only_free_faces(
  mesh: Mesh,
  direction: Vector,
  min_draft: F64,
  sides: [Vector],
  point: Vector?,
) {
  claim if demold.plan(mesh, direction, min_draft, sides, point) returns plan {
    if plan.passes() {
      every face, placement in plan.faces {
        if placement.piece is :half(half) {
          plan.report.faces[face].half == half
            and plan.report.faces[face].class is :releases | :sliver
        }
      }
    }
  }
}

pub proof fn reversing_changes_no_undercut_or_side_action(
  mesh: Mesh,
  there: Vector,
  back: Vector,
  min_draft: F64,
  sides: [Vector],
  point: Vector?,
) {
  require back.x == -there.x, back.y == -there.y, back.z == -there.z

  claim if demold.plan(mesh, there, min_draft, sides, point) returns one {
    if demold.plan(mesh, back, min_draft, sides, point) returns other {
      identical(one.undercuts, other.undercuts)
        and identical(one.side_actions, other.side_actions)
        and every face, placement in one.faces {
          match placement.piece {
            :half(half) => other.faces[face].piece == :half(half.opposite())
            :side_action(_) => other.faces[face].piece == placement.piece
          }
        }
    }
  }

  reversing_swaps_the_halves(mesh, there, back, min_draft, point)
  if demold.analyze(mesh, there, min_draft, point) returns one
      and demold.analyze(mesh, back, min_draft, point) returns other
      and demold.pulls_along(sides) returns pulls {
    plans.ignores_the_halves(mesh, one, other, pulls, min_draft)
  }
}

pub proof fn a_point_that_traps_the_same_faces_changes_no_undercut_or_side_action(
  mesh: Mesh,
  direction: Vector,
  min_draft: F64,
  sides: [Vector],
  point: Vector,
) {
  claim if demold.plan(mesh, direction, min_draft, sides, point) returns one {
    if demold.plan(mesh, direction, min_draft, sides) returns other {
      traps_the_same = every face, verdict in one.report.faces {
        (other.report.faces[face].class is :trapped(_)) == (verdict.class is :trapped(_))
      }

      if traps_the_same {
        identical(one.undercuts, other.undercuts)
          and identical(one.side_actions, other.side_actions)
      }
    }
  }

  if demold.analyze(mesh, direction, min_draft, point) returns one
      and demold.analyze(mesh, direction, min_draft) returns other
      and demold.pulls_along(sides) returns pulls
      and every face, verdict in one.faces {
        (other.faces[face].class is :trapped(_)) == (verdict.class is :trapped(_))
      } {
    plans.ignores_the_halves(mesh, one, other, pulls, min_draft)
  }
}

// This lets a proof carry what `judge_all` claims over to a report.
proof fn a_report_has_the_verdicts_of_its_axis(
  mesh: Mesh,
  direction: Vector,
  min_draft: F64,
  point: Vector?,
) {
  claim if demold.analyze(mesh, direction, min_draft, point) returns report {
    if axis.of(direction) is some(line)
        and verdicts.judge_all(mesh, line, min_draft, point) returns judged {
      identical(verdicts_along_line(report.faces, direction), judged)
    }
  }
}

proof fn a_face_suits_its_half_or_is_brought(
  mesh: Mesh,
  direction: Vector,
  min_draft: F64,
  point: Vector?,
) {
  claim if demold.analyze(mesh, direction, min_draft, point) returns report {
    axis.of(direction) is some(line) and every face, verdict in report.faces {
      verdict.class is :sliver
        or (halves.suits(along_line(verdict.half, direction), mesh, face, line, min_draft, point)
          and not (verdict.class is :trapped(_)
            and halves.is_free_wall(mesh, face, along_line(verdict.half, direction), line)))
        or is_brought(mesh, report.faces, face, direction, line)
    }
  }

  a_report_has_the_verdicts_of_its_axis(mesh, direction, min_draft, point)
  if axis.of(direction) is some(line)
      and verdicts.judge_all(mesh, line, min_draft, point) returns judged {
    prove every face, verdict in judged {
      verdict.class is :sliver
        or verdicts.has_reason_for_half(mesh, judged, face, verdict, line, min_draft, point)
    } by {
      if verdict.class is not :sliver {
        verdicts.a_judged_face_is_its_own_host(mesh, judged, face, verdict, line, min_draft, point)
      }
    }
  }
}

proof fn suiting_is_clear(mesh: Mesh, face: Int, direction: Vector) {
  claim if Pull.of(direction) is some(pull) and reach.suits(mesh, face, pull) {
    axis.of(direction) is some(line)
      and is_drawn_clear(mesh, face, pull_of(:forward, direction, line), line)
  }
}

// Whether a half moves along the direction's axis, and not against it.
spec fn follows_line(half: Half, direction: Vector) -> Bool {
  (half is :forward) != axis.is_reversed(direction)
}

// Returns what a half is called when the direction is its axis.
spec fn along_line(half: Half, direction: Vector) -> Half {
  if follows_line(half, direction) { :forward } else { :backward }
}

// Returns a report's verdicts as they'd be if its direction were its axis.
spec fn verdicts_along_line(faces: [Verdict], direction: Vector) -> [Verdict] {
  faces.map(verdict => Verdict { ..verdict, half: along_line(verdict.half, direction) })
}

// Whether a face is a wall that would lock if it were in the other half.
spec fn is_brought(
  mesh: Mesh,
  faces: [Verdict],
  face: Int,
  direction: Vector,
  line: Vector,
) -> Bool {
  judged = verdicts_along_line(faces, direction)
  0 <= face < judged.size and verdicts.is_held_by_lock(mesh, judged, face, judged[face].half, line)
}

spec fn is_free_and_steep(mesh: Mesh, face: Int, verdict: Verdict, line: Vector) -> Bool {
  0 <= face < mesh.faces.size
    and kinds.is_steep(meshes.shape_of(mesh, face), line)
    and verdict.class is :releases | :short_of_draft
}

spec fn pull_of(half: Half, direction: Vector, line: Vector) -> Vector {
  if follows_line(half, direction) { line } else { -line }
}

// Whether a face looks toward a pull or is a wall along it, and has nothing in its way.
spec fn is_drawn_clear(mesh: Mesh, face: Int, pull: Vector, line: Vector) -> Bool {
  blocking.is_clear(mesh, face, pull)
    and (kinds.is_wall_face(mesh, face, line)
      or (0 <= face < mesh.faces.size and meshes.shape_of(mesh, face).normal.dot(pull) > 0.0))
}
