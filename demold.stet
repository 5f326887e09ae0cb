// Tests whether a solid can be pulled from a two-part mold along a direction.

pub module

import ./src/axis
import ./src/edges
import ./src/halves
import ./src/mesh as meshes
import ./src/parting
import ./src/report as reports
import ./src/triangle
import ./src/verdicts

// A point or a direction. Make one with `vectors.vec3(x, y, z)`.
pub type Vector = triangle.Vector
pub type Face = edges.Face
pub type Mesh = meshes.Mesh
pub type MeshError = meshes.MeshError
pub type Half = halves.Half
pub type Class = verdicts.Class
pub type Verdict = verdicts.Verdict
pub type PartingEdge = parting.PartingEdge
pub type Report = reports.Report

pub type PullError = bad_direction(Vector) | bad_draft(F64)

pub PullError is Shown {
  fn text(self) -> Text {
    match self {
      :bad_direction(given) => "({given.x}, {given.y}, {given.z}) isn't a direction"
      :bad_draft(given) => "the minimum draft has to be from 0 to 90 degrees, and not {given}"
    }
  }
}

// Judges every face for a mold that opens along a direction, which may have any length but 0.
pub fn analyze(mesh: Mesh, direction: Vector, min_draft_degrees: F64) -> Report fails PullError {
  claim succeeds == (0.0 <= min_draft_degrees <= 90.0 and axis.of(direction) is not none)
  claim if succeeds {
    result.faces.size == mesh.faces.size and identical(result.direction, direction)
  }

  claim if succeeds {
    parting.separate_halves(result.parting_edges, result.faces)
      and parting.cover_border(result.parting_edges, mesh, result.faces, mesh.faces.size)
  }

  if not (0.0 <= min_draft_degrees <= 90.0) { fail :bad_draft(min_draft_degrees) }
  line = axis.of(direction) else fail :bad_direction(direction)

  along_axis = verdicts.judge_all(mesh, line, min_draft_degrees)
  faces = if axis.is_reversed(direction) { verdicts.swap_halves(along_axis) } else { along_axis }
  reports.summarize(mesh, direction, faces)
}
