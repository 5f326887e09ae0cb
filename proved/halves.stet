// Which half a face goes to, and that the halves don't lock.

part of proved

pub proof fn a_slope_goes_to_the_half_that_it_looks_toward(
  mesh: Mesh,
  direction: Vector,
  min_draft: F64,
  point: Vector?,
) {
  claim if demold.analyze(mesh, direction, min_draft, point) returns report {
    axis.of(direction) is some(line) and every face, verdict in report.faces {
      shape = meshes.shape_of(mesh, face)
      if verdict.class is not :sliver and not kinds.is_wall(shape, line, mesh.tolerance) {
        follows_line(verdict.half, direction) == (shape.normal.dot(line) > 0.0)
      }
    }
  }

  // So it's enough to show it of the verdicts along the axis.
  a_report_has_the_verdicts_of_its_axis(mesh, direction, min_draft, point)
  if axis.of(direction) is some(line)
      and verdicts.judge_all(mesh, line, min_draft, point) returns judged {
    prove every face, verdict in judged {
      verdict.class is :sliver
        or kinds.is_wall_face(mesh, face, line)
        or (verdict.half is :forward) == (meshes.shape_of(mesh, face).normal.dot(line) > 0.0)
    }
  }
}

// The harm to rule out is that a good part is redesigned for a wall that was put in the wrong half.
pub proof fn a_trapped_wall_is_blocked_both_ways_or_would_lock(
  mesh: Mesh,
  direction: Vector,
  min_draft: F64,
  point: Vector?,
) {
  claim if demold.analyze(mesh, direction, min_draft, point) returns report {
    axis.of(direction) is some(line) and every face, verdict in report.faces {
      if verdict.class is :trapped(_)
          and kinds.is_wall(meshes.shape_of(mesh, face), line, mesh.tolerance) {
        is_held_by_lock(mesh, report.faces, face, direction, line)
          or blocking.is_blocked_both_ways(mesh, face, line)
      }
    }
  }

  a_face_suits_its_half_or_is_held(mesh, direction, min_draft, point)
}

// The same harm, for a wall that has its taper in one half and was put in the other.
pub proof fn a_wall_is_only_short_of_draft_if_the_other_half_is_no_better(
  mesh: Mesh,
  direction: Vector,
  min_draft: F64,
  point: Vector?,
) {
  require min_draft >= 0.001

  claim if demold.analyze(mesh, direction, min_draft, point) returns report {
    axis.of(direction) is some(line) and every face, verdict in report.faces {
      shape = meshes.shape_of(mesh, face)
      other_way = pull_of(verdict.half.opposite(), direction, line)
      if verdict.class is :short_of_draft and kinds.is_wall(shape, line, mesh.tolerance) {
        not drafts.is_enough(drafts.of(shape.normal, other_way), min_draft)
          or is_held_by_lock(mesh, report.faces, face, direction, line)
          or blocking.is_obstructed(mesh, face, other_way)
      }
    }
  }

  a_face_suits_its_half_or_is_held(mesh, direction, min_draft, point)
}

// The harm to rule out is that someone cuts a mold whose halves can't be pulled apart.
pub proof fn the_halves_never_lock(mesh: Mesh, direction: Vector, min_draft: F64, point: Vector?) {
  claim if demold.analyze(mesh, direction, min_draft, point) returns report {
    axis.of(direction) is some(line) and every face, one in report.faces {
      every other_face, other in report.faces {
        if is_untrapped_wall(mesh, face, one, line)
            and is_untrapped_wall(mesh, other_face, other, line) {
          other.half == one.half
            or not locks.is_seen_to_slide_over(
              mesh,
              face,
              other_face,
              along_line(one.half, direction),
              line,
            )
        }
      }
    }
  }
}

// The same harm, on a side that leans by a hair, where one of the faces or both aren't walls.
pub proof fn the_halves_never_lock_on_a_slope(
  mesh: Mesh,
  direction: Vector,
  min_draft: F64,
  point: Vector?,
) {
  claim if demold.analyze(mesh, direction, min_draft, point) returns report {
    axis.of(direction) is some(line) and every face, one in report.faces {
      every other_face, other in report.faces {
        if is_untrapped_and_steep(mesh, face, one, line)
            and is_untrapped_and_steep(mesh, other_face, other, line)
            and not kinds.is_wall_face(mesh, other_face, line) {
          other.half == one.half
            or not locks.is_seen_to_slide_over(
              mesh,
              face,
              other_face,
              along_line(one.half, direction),
              line,
            )
        }
      }
    }
  }

  a_slope_goes_to_the_half_that_it_looks_toward(mesh, direction, min_draft, point)
  a_report_has_the_verdicts_of_its_axis(mesh, direction, min_draft, point)
  if axis.of(direction) is some(line)
      and verdicts.judge_all(mesh, line, min_draft, point) returns judged {
    prove every face, verdict in judged {
      if is_untrapped_and_steep(mesh, face, verdict, line) {
        slopes.slides_over_none(mesh, face, verdict.half, line)
          and (kinds.is_wall_face(mesh, face, line)
            or slopes.is_free_slope(mesh, face, verdict.half, line))
      }
    }

    prove every face, one in judged {
      every other_face, other in judged {
        if slopes.slides_over_none(mesh, face, one.half, line)
            and is_untrapped_and_steep(mesh, face, one, line)
            and slopes.is_free_slope(mesh, other_face, other.half, line)
            and other.half != one.half {
          not locks.is_seen_to_slide_over(mesh, face, other_face, one.half, line)
        }
      }
    }
  }
}

// Whether a face is steep, and is neither trapped nor a sliver.
spec fn is_untrapped_and_steep(mesh: Mesh, face: Int, verdict: Verdict, line: Vector) -> Bool {
  0 <= face < mesh.faces.size
    and kinds.is_steep(meshes.shape_of(mesh, face), line)
    and verdict.class is :releases | :short_of_draft
}
