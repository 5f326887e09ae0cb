// What a report's classes mean.

part of proved

// Comparing with == covers a reverse that was typed by hand, which has 0 where negating gives -0.
pub proof fn reversing_swaps_the_halves(
  mesh: Mesh,
  there: Vector,
  back: Vector,
  min_draft: F64,
  point: Vector?,
) {
  require back.x == -there.x, back.y == -there.y, back.z == -there.z

  claim if demold.analyze(mesh, there, min_draft, point) returns one {
    if demold.analyze(mesh, back, min_draft, point) returns other {
      one.faces.size == other.faces.size and every face, verdict in one.faces {
        other.faces[face].half != verdict.half
          and other.faces[face].class == verdict.class
          and identical(other.faces[face].draft, verdict.draft)
      }
    }
  }

  axis.is_shared_with_reverse(there, back)
}

pub proof fn a_trapped_face_names_its_blocker(
  mesh: Mesh,
  direction: Vector,
  min_draft: F64,
  point: Vector?,
) {
  claim if demold.analyze(mesh, direction, min_draft, point) returns report {
    axis.of(direction) is some(line) and every face, verdict in report.faces {
      if verdict.class is :trapped(blocker) {
        blocking.obstructs(mesh, blocker, face, pull_of(verdict.half, direction, line))
          or slopes.locks_with(mesh, blocker, face, along_line(verdict.half, direction), line)
      }
    }
  }
}

// The harm to rule out is that someone cuts a mold that the part is locked into.
pub proof fn a_part_that_passes_has_nothing_in_its_way(
  mesh: Mesh,
  direction: Vector,
  min_draft: F64,
  point: Vector?,
) {
  claim if demold.analyze(mesh, direction, min_draft, point) returns report {
    axis.of(direction) is some(line) and every face, verdict in report.faces {
      is_called_free = report.passes() or verdict.class is not :trapped(_)
      if is_called_free and verdict.class is not :sliver {
        blocking.is_clear(mesh, face, pull_of(verdict.half, direction, line))
      }
    }
  }
}

// The harm to rule out is that someone cuts a mold for a wall that will drag on it.
pub proof fn a_part_that_passes_has_its_draft(
  mesh: Mesh,
  direction: Vector,
  min_draft: F64,
  point: Vector?,
) {
  claim if demold.analyze(mesh, direction, min_draft, point) returns report {
    if report.passes() {
      every verdict in report.faces {
        verdict.class is :sliver or verdict.draft >= min_draft - 0.001_001
      }
    }
  }
}

// A sliver fails nothing, so a face that could hold a mold mustn't be called one.
pub proof fn a_sliver_is_thin(mesh: Mesh, direction: Vector, min_draft: F64, point: Vector?) {
  claim if demold.analyze(mesh, direction, min_draft, point) returns report {
    every face, verdict in report.faces {
      if verdict.class is :sliver { not (meshes.shape_of(mesh, face).width() > mesh.tolerance) }
    }
  }
}
