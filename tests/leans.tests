// Sides that lean by a hair, so that some of their faces are walls and some aren't.

import demold { Face, Half, Mesh, Report, Vector }
import vectors { vec3 }

const up: Vector = vec3(0.0, 0.0, 1.0)

// Its side at y = 0 is faces 4, 5 and 12, and leans in by some length at the top.
fn cube(lean: F64, tolerance: F64? = none) -> Mesh {
  vertices = [
    vec3(0.0, 0.0, 0.0),
    vec3(20.0, 0.0, 0.0),
    vec3(20.0, 20.0, 0.0),
    vec3(0.0, 20.0, 0.0),
    vec3(0.0, lean, 20.0),
    vec3(20.0, lean, 20.0),
    vec3(20.0, 20.0, 20.0),
    vec3(0.0, 20.0, 20.0),
    vec3(10.0, 0.0, 0.0),
  ]
  var faces: List<Face> = [[0, 2, 8], [0, 3, 2], [4, 5, 6], [4, 6, 7], [0, 8, 5], [0, 5, 4]]
  faces += [[1, 2, 6], [1, 6, 5], [2, 3, 7], [2, 7, 6], [3, 0, 4], [3, 4, 7], [8, 1, 5], [8, 2, 1]]
  Mesh.new(vertices, faces, tolerance)
}

fn halves_of(report: Report) -> List<Half> { report.faces.map(verdict => verdict.half) }

test "a side that leans by a hair stays in one half, though the plane would split it" {
  (mesh, direction) = each((cube(0.0), vec3(0.0, -0.000003, 1.0)), (cube(0.015, 0.01), up))
  report = demold.analyze(mesh, direction, 0.0, up * 20.0)
  expect report.passes() and report.parting_loops().size == 1
  expect [4, 5, 12].all(face => report.faces[face].half is :forward)

  back = demold.analyze(mesh, -direction, 0.0, up * 20.0)
  expect halves_of(back) == halves_of(report).map(half => half.opposite())

  plan = demold.plan(mesh, direction, 0.0, [vec3(1.0, 0.0, 0.0)], up * 20.0)
  expect plan.passes() and plan.report == report
}
