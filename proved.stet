// Rules from SPEC.md, stated about what a user of the package gets back.
// This file is only here for its proofs.

import ./demold { Mesh, Vector }
import ./src/axis
import ./src/blocking
import ./src/mesh as meshes

// Comparing with == covers a reverse that was typed by hand, which has 0 where negating gives -0.
pub proof fn reversing_swaps_the_halves(mesh: Mesh, there: Vector, back: Vector, min_draft: F64) {
  require back.x == -there.x, back.y == -there.y, back.z == -there.z

  claim if demold.analyze(mesh, there, min_draft) returns one {
    if demold.analyze(mesh, back, min_draft) returns other {
      one.faces.size == other.faces.size and every face, verdict in one.faces {
        other.faces[face].half != verdict.half
          and other.faces[face].class == verdict.class
          and identical(other.faces[face].draft, verdict.draft)
      }
    }
  }

  axis.is_shared_with_reverse(there, back)
}

pub proof fn a_trapped_face_names_its_blocker(mesh: Mesh, direction: Vector, min_draft: F64) {
  claim if demold.analyze(mesh, direction, min_draft) returns report {
    axis.of(direction) is some(line) and every face, verdict in report.faces {
      if verdict.class is :trapped(blocker) {
        follows_line = (verdict.half is :forward) != axis.is_reversed(direction)
        blocking.blocks(mesh, blocker, face, if follows_line { line } else { -line })
      }
    }
  }
}

// The harm to rule out is that someone cuts a mold for a wall that will drag on it.
pub proof fn a_part_that_passes_has_its_draft(mesh: Mesh, direction: Vector, min_draft: F64) {
  claim if demold.analyze(mesh, direction, min_draft) returns report {
    if report.passes() {
      every verdict in report.faces {
        verdict.class is :sliver or verdict.draft >= min_draft - 0.001_001
      }
    }
  }
}

// A sliver fails nothing, so a face that could hold a mold mustn't be called one.
pub proof fn a_sliver_is_thin(mesh: Mesh, direction: Vector, min_draft: F64) {
  claim if demold.analyze(mesh, direction, min_draft) returns report {
    every face, verdict in report.faces {
      if verdict.class is :sliver { meshes.is_thin(mesh, face) }
    }
  }
}
