// The package's rules, stated about what a user gets back. They come from SPEC.md, README.md and
// NOTES.md. This module is only here for its proofs.
//
// The rules are in the parts, by subject. This file has the terms that they use, and then the two
// lemmas that they share. In all of them, `line` is the axis that a direction lies on.

part proved/classes, proved/halves, proved/seams, proved/rankings, proved/plans

import ./demold { Half, Mesh, Vector, Verdict }
import ./src/axis
import ./src/blocking
import ./src/drafts
import ./src/halves
import ./src/kinds
import ./src/locks
import ./src/mesh as meshes
import ./src/parting
import ./src/plan as plans
import ./src/reach { Pull }
import ./src/seam
import ./src/slopes
import ./src/verdicts { is_untrapped_wall }

// Whether a half moves along the direction's axis, and not against it.
spec fn follows_line(half: Half, direction: Vector) -> Bool {
  (half is :forward) != axis.is_reversed(direction)
}

// Returns what a half is called when the direction is its axis.
spec fn along_line(half: Half, direction: Vector) -> Half {
  if follows_line(half, direction) { :forward } else { :backward }
}

// Returns the way that a half moves.
spec fn pull_of(half: Half, direction: Vector, line: Vector) -> Vector {
  if follows_line(half, direction) { line } else { -line }
}

// Returns a report's verdicts as they'd be if its direction were its axis.
spec fn verdicts_along_line(faces: [Verdict], direction: Vector) -> [Verdict] {
  faces.map(verdict => Verdict { ..verdict, half: along_line(verdict.half, direction) })
}

// Whether a face is a wall that would lock if it were in the other half.
spec fn is_held_by_lock(
  mesh: Mesh,
  faces: [Verdict],
  face: Int,
  direction: Vector,
  line: Vector,
) -> Bool {
  judged = verdicts_along_line(faces, direction)
  0 <= face < judged.size and verdicts.is_held_by_lock(mesh, judged, face, judged[face].half, line)
}

// This lets a proof carry what `judge_all` claims over to a report.
proof fn a_report_has_the_verdicts_of_its_axis(
  mesh: Mesh,
  direction: Vector,
  min_draft: F64,
  point: Vector?,
) {
  claim if demold.analyze(mesh, direction, min_draft, point) returns report {
    if axis.of(direction) is some(line)
        and verdicts.judge_all(mesh, line, min_draft, point) returns judged {
      identical(verdicts_along_line(report.faces, direction), judged)
    }
  }
}

// Only a lock keeps a face from the half that suits it, or traps a wall that has no blocker.
proof fn a_face_suits_its_half_or_is_held(
  mesh: Mesh,
  direction: Vector,
  min_draft: F64,
  point: Vector?,
) {
  claim if demold.analyze(mesh, direction, min_draft, point) returns report {
    axis.of(direction) is some(line) and every face, verdict in report.faces {
      verdict.class is :sliver
        or (halves.suits(along_line(verdict.half, direction), mesh, face, line, min_draft, point)
          and not (verdict.class is :trapped(_)
            and halves.is_free_wall(mesh, face, along_line(verdict.half, direction), line)))
        or is_held_by_lock(mesh, report.faces, face, direction, line)
    }
  }

  a_report_has_the_verdicts_of_its_axis(mesh, direction, min_draft, point)
  if axis.of(direction) is some(line)
      and verdicts.judge_all(mesh, line, min_draft, point) returns judged {
    prove every face, verdict in judged {
      verdict.class is :sliver
        or verdicts.has_reason_for_half(mesh, judged, face, verdict, line, min_draft, point)
    } by {
      if verdict.class is not :sliver {
        verdicts.a_judged_face_is_its_own_host(mesh, judged, face, verdict, line, min_draft, point)
      }
    }
  }
}
