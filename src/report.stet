// What happens to a part when its mold opens along one direction.

import ./mesh { Mesh }
import ./parting { PartingEdge }
import ./triangle { Vector }
import ./verdicts { Class, Verdict }

pub type Report {
  // The direction as it was given.
  pub readonly direction: Vector,
  // One verdict for each face of the mesh, in the same order.
  pub readonly faces: List<Verdict>,
  pub readonly trapped_area: F64,
  pub readonly short_of_draft_area: F64,
  pub readonly parting_edges: List<PartingEdge>,
}

pub fn summarize(solid: Mesh, direction: Vector, take faces: List<Verdict>) -> Report {
  require faces.size == solid.faces.size

  claim identical(result.direction, direction) and identical(result.faces, old faces)

  trapped_area = area_where(solid, faces, class => class is :trapped(_))
  short_of_draft_area = area_where(solid, faces, class => class is :short_of_draft)
  parting_edges = parting.find_edges(solid, faces)
  Report { direction, faces, trapped_area, short_of_draft_area, parting_edges }
}

pub fn Report.passes(self) -> Bool {
  claim result == every verdict in @faces {
    verdict.class is not :trapped(_) and verdict.class is not :short_of_draft
  }

  not @faces.any(verdict => verdict.class.is_problem())
}

// Returns the numbers of the faces that are trapped or short of draft, in order.
pub fn Report.problem_faces(self) -> List<Size> {
  claim every face in result { face < @faces.size }
  claim every face, verdict in @faces {
    result.has(face) == (verdict.class is :trapped(_) | :short_of_draft)
  }

  var found = List<Size>()
  for face, verdict in @faces {
    if verdict.class.is_problem() { found.push(face) }
  }

  found
}

// Returns the parting line as closed loops of vertices. A loop doesn't repeat its first vertex.
pub fn Report.parting_loops(self) -> List<List<Int>> { parting.trace_loops(@parting_edges) }

fn area_where(solid: Mesh, faces: [Verdict], counts: fn(Class) -> Bool) -> F64 {
  var total = 0.0
  for face, verdict in faces {
    if counts(verdict.class) { total += solid.triangles[face].area }
  }

  total
}
