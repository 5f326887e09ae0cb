// What happens to a part when its mold opens along one direction.

import ./loops
import ./mesh { Mesh }
import ./parting { PartingEdge }
import ./triangle { Vector }
import ./verdicts { Class, Verdict }

pub type Report {
  // The direction as it was given.
  pub readonly direction: Vector,
  // One verdict for each face of the mesh, in the same order.
  pub readonly faces: List<Verdict>,
  pub readonly trapped_area: F64,
  pub readonly short_of_draft_area: F64,
  pub readonly parting_edges: List<PartingEdge>,
}
  claim loops.is_closed(parting.steps_of(@parting_edges))
  claim @trapped_area >= 0.0 and @short_of_draft_area >= 0.0
  claim (@trapped_area == 0.0) == every verdict in @faces { verdict.class is not :trapped(_) }
  claim (@short_of_draft_area == 0.0)
    == every verdict in @faces { verdict.class is not :short_of_draft }

pub fn summarize(solid: Mesh, direction: Vector, take faces: List<Verdict>) -> Report {
  require faces.size == solid.faces.size
  proved require every face, verdict in faces {
    verdict.class is :sliver or solid.hosts[face] is none
  }

  claim identical(result.direction, direction) and identical(result.faces, old faces)
  claim adds_up(result, solid)

  (trapped_area, short_of_draft_area) = problem_areas(solid, faces)
  proof areas_show_problems(solid, faces, faces.size)
  parting_edges = parting.find_edges(solid, faces.map(verdict => verdict.half))
  Report { direction, faces, trapped_area, short_of_draft_area, parting_edges }
}

pub fn Report.passes(self) -> Bool {
  claim result == every verdict in @faces {
    verdict.class is not :trapped(_) and verdict.class is not :short_of_draft
  }

  not @faces.any(verdict => verdict.class.is_problem())
}

// Returns the numbers of the faces that are trapped or short of draft, in order.
pub fn Report.problem_faces(self) -> List<Size> {
  claim every face in result { face < @faces.size }
  claim every face, verdict in @faces {
    result.has(face) == (verdict.class is :trapped(_) | :short_of_draft)
  }

  var found = List<Size>()
  for face, verdict in @faces {
    if verdict.class.is_problem() { found.push(face) }
  }

  found
}

// Returns the parting line as closed loops of vertices. A loop doesn't repeat its first vertex.
pub fn Report.parting_loops(self) -> List<List<Int>> {
  claim never panics
  claim terminates
  claim is_permutation(
    result.flat_map(vertices => loops.steps_around(vertices)),
    parting.steps_of(@parting_edges),
  )

  loops.trace(@parting_edges.map(edge => (edge.from, edge.to)))
}

// Returns the area that's trapped, and the area that's short of draft.
fn problem_areas(solid: Mesh, faces: [Verdict]) -> (F64, F64) {
  require faces.size == solid.faces.size

  claim identical(result.0, trapped_area_of(solid, faces, faces.size))
  claim identical(result.1, short_area_of(solid, faces, faces.size))

  var trapped = 0.0, short = 0.0
  for face, verdict in faces {
    match verdict.class {
      :trapped(_) => trapped += solid.triangles[face].area
      :short_of_draft => short += solid.triangles[face].area
      :releases | :sliver => {}
    }
  }

  (trapped, short)
}

// Whether each of a report's areas is the sum over the faces of that class.
pub spec fn adds_up(report: Report, solid: Mesh) -> Bool {
  report.faces.size == solid.faces.size
    and identical(report.trapped_area, trapped_area_of(solid, report.faces, report.faces.size))
    and identical(report.short_of_draft_area, short_area_of(solid, report.faces, report.faces.size))
}

proof fn areas_show_problems(solid: Mesh, faces: [Verdict], count: Int) {
  require 0 <= count <= faces.size, faces.size == solid.faces.size
  require every face, verdict in faces { verdict.class is :sliver or solid.hosts[face] is none }

  spec trapped = trapped_area_of(solid, faces, count)
  spec short = short_area_of(solid, faces, count)
  claim trapped >= 0.0 and short >= 0.0
  claim (trapped == 0.0) == every face in 0..count { faces[face].class is not :trapped(_) }
  claim (short == 0.0) == every face in 0..count { faces[face].class is not :short_of_draft }

  if count > 0 { areas_show_problems(solid, faces, count - 1) }
}

// These two add up the first few faces, in order, since a sum of floats depends on the order.
spec fn trapped_area_of(solid: Mesh, faces: [Verdict], count: Int) -> F64 {
  if not (0 < count <= min(faces.size, solid.faces.size)) { return 0.0 }
  rest = trapped_area_of(solid, faces, count - 1)
  if faces[count - 1].class is :trapped(_) { rest + solid.triangles[count - 1].area } else { rest }
}

spec fn short_area_of(solid: Mesh, faces: [Verdict], count: Int) -> F64 {
  if not (0 < count <= min(faces.size, solid.faces.size)) { return 0.0 }
  rest = short_area_of(solid, faces, count - 1)
  if faces[count - 1].class is :short_of_draft {
    rest + solid.triangles[count - 1].area
  } else {
    rest
  }
}
