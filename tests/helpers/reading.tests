// Small ways to read a mesh or a report.

import demold { Half, Mesh, Report }

pub fn halves_of(report: Report) -> List<Half> { report.faces.map(verdict => verdict.half) }

// Returns the numbers of the faces that pass a test, in order.
pub fn faces_where(mesh: Mesh, holds: fn(Size) -> Bool) -> List<Size> {
  List.filled_by(mesh.faces.size, face => Size(face)).filter(holds)
}

// Returns each vertex of a face or a loop, along with the next one.
pub fn steps(vertices: [Int]) -> List<(Int, Int)> {
  List.filled_by(vertices.size, at => (vertices[at], vertices[(at + 1) % vertices.size]))
}
