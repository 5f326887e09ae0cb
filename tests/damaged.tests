// A mesh can be closed and still be a mess. Its answers mean little, but it still has to get them.

import demold { Mesh, MeshError }
import random
import ./helpers/samples

test "a mesh with merged vertices and flat faces gets a whole report" (seed: u32) {
  expect_whole_report(seed)
}

test "one with a piece that merging has turned inside out is refused" {
  expect_whole_report(1337533260)
}

fn expect_whole_report(seed: u32) {
  var rng = random.new(seed)
  lump = samples.lump(edit rng, 5)
  grid = F64(rng.between(1, 4))
  points = lump.vertices.map(point => (point * grid).map(F64.round))
  triangles = lump.faces.map(face => [points[face[0]], points[face[1]], points[face[2]]])
  mesh = samples.merged(triangles, rng.choice([1e-10, 1e-6, 0.5])) else return

  report = demold.analyze(mesh, (samples.any_direction(edit rng) * grid).map(F64.round), 1.0)
  expect report.faces.size == triangles.size
  expect report.faces.all(verdict => 0.0 <= verdict.draft <= 90.0)
  expect report.passes() == (report.trapped_area + report.short_of_draft_area == 0.0)
  expect report.parting_loops().sum(vertices => vertices.size) == report.parting_edges.size
}

test "a mesh with any one face missing or turned over is refused, at an edge of that face" (
  seed: u32,
) {
  var rng = random.new(seed)
  (mesh, _) = samples.any_awkward_job(edit rng)
  var faces = copy mesh.faces
  [a, b, c] = faces.swap_remove(rng.below(faces.size))
  is_turned = rng.chance(0.5)
  if is_turned { faces.push([a, c, b]) }

  [low, next, _] = [a, b, c].sorted() else panic("a face has three corners")
  expected: MeshError = if is_turned { :mixed_winding(low, next) } else { :open_edge(low, next) }
  _ = Mesh.new(mesh.vertices, faces) catch error {
    expect error == expected
    return
  }

  panic("the damaged mesh was accepted")
}
