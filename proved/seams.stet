// The parting line, and what a parting point can and can't change.

part of proved

// This one reads only the mesh's faces, so it doesn't trust the package's list of neighbors.
pub proof fn the_parting_line_has_no_gap(
  mesh: Mesh,
  direction: Vector,
  min_draft: F64,
  point: Vector?,
  face: Size,
  from: Int,
  to: Int,
) {
  require from != to, parting.runs_along(mesh, face, from, to)

  claim if demold.analyze(mesh, direction, min_draft, point) returns report {
    is_only_backward_across = every other, verdict in report.faces {
      if parting.runs_along(mesh, other, to, from) { verdict.half is :backward }
    }

    if report.faces[face].half is :forward and is_only_backward_across {
      any edge in report.parting_edges {
        edge.forward_face == face and edge.from == from and edge.to == to
      }
    }
  }
}

pub proof fn a_free_wall_goes_to_its_side_of_the_plane_or_would_lock(
  mesh: Mesh,
  direction: Vector,
  min_draft: F64,
  point: Vector,
) {
  claim if demold.analyze(mesh, direction, min_draft, point) returns report {
    axis.of(direction) is some(line) and every face, verdict in report.faces {
      other_half = along_line(verdict.half.opposite(), direction)
      if verdict.class is not :sliver and halves.could_go_in_either(mesh, face, line, min_draft) {
        not seam.is_on_side(other_half, mesh, face, line, point)
          or is_held_by_lock(mesh, report.faces, face, direction, line)
      }
    }
  }

  a_face_suits_its_half_or_is_held(mesh, direction, min_draft, point)
}

// The harm to rule out is that moving the seam spoils a good part, or hides an undercut. Either
// point may be none.
pub proof fn a_point_could_only_trap_a_face_by_a_lock(
  mesh: Mesh,
  direction: Vector,
  min_draft: F64,
  point: Vector?,
  other_point: Vector?,
) {
  claim if demold.analyze(mesh, direction, min_draft, point) returns one {
    if demold.analyze(mesh, direction, min_draft, other_point) returns other {
      axis.of(direction) is some(line) and every face, verdict in one.faces {
        if verdict.class is :trapped(_) and other.faces[face].class is not :trapped(_) {
          kinds.is_wall_face(mesh, face, line)
            and is_held_by_lock(mesh, one.faces, face, direction, line)
        }
      }
    }
  }

  a_face_suits_its_half_or_is_held(mesh, direction, min_draft, point)
  a_face_suits_its_half_or_is_held(mesh, direction, min_draft, other_point)
}

pub proof fn a_point_that_traps_the_same_faces_changes_no_undercut_or_side_action(
  mesh: Mesh,
  direction: Vector,
  min_draft: F64,
  sides: [Vector],
  point: Vector,
) {
  claim if demold.plan(mesh, direction, min_draft, sides, point) returns one {
    if demold.plan(mesh, direction, min_draft, sides) returns other {
      traps_the_same = every face, verdict in one.report.faces {
        (other.report.faces[face].class is :trapped(_)) == (verdict.class is :trapped(_))
      }

      if traps_the_same {
        identical(one.undercuts, other.undercuts)
          and identical(one.side_actions, other.side_actions)
      }
    }
  }

  if demold.analyze(mesh, direction, min_draft, point) returns one
      and demold.analyze(mesh, direction, min_draft) returns other
      and demold.pulls_along(sides) returns pulls
      and every face, verdict in one.faces {
        (other.faces[face].class is :trapped(_)) == (verdict.class is :trapped(_))
      } {
    plans.ignores_the_halves(mesh, one, other, pulls, min_draft)
  }
}
