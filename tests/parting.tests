import demold { Mesh, Vector }
import random
import vectors { vec3 }
import ../demo/shapes
import ./helpers/cube_solids
import ./helpers/reading { steps }
import ./helpers/samples

const up: Vector = vec3(0.0, 0.0, 1.0)

test "a cup parts around the outside of its rim, counterclockwise about the direction" {
  cup = shapes.cup(2.0, 4)
  expect demold.analyze(cup, up, 1.0).parting_loops() == [[5, 6, 7, 8]]
  expect demold.analyze(cup, -up, 1.0).parting_loops() == [[6, 5, 8, 7]]
}

test "a ring parts in two loops, one of them inside its hole" {
  ring = shapes.lathed([(2.0, -1.0), (3.0, 0.0), (2.0, 1.0), (1.0, 0.0)], 4)
  loops = demold.analyze(ring, up, 1.0).parting_loops()
  expect loops.map(vertices => vertices.sorted()) == [[4, 5, 6, 7], [12, 13, 14, 15]]
}

test "the parting edges are where the halves meet, and each is in one loop" (seed: u32) {
  var rng = random.new(seed)
  mesh = samples.lump(edit rng, 5)
  expect_sound_parting(mesh, samples.any_direction(edit rng))
}

test "the same goes for parts with walls" {
  expect_sound_parting(shapes.spool(6), each(up, vec3(1.0, 0.0, 0.0), vec3(0.0, -1.0, 0.0)))
}

test "the same goes for needles, slivers and edges that four faces share" (seed: u32) {
  var rng = random.new(seed)
  (mesh, direction) = samples.any_awkward_job(edit rng)
  var faces = copy mesh.faces
  rng.shuffle(edit faces)
  expect_sound_parting(Mesh.new(mesh.vertices, faces, mesh.tolerance), direction)
}

test "the same goes with a parting point" (seed: u32) {
  var rng = random.new(seed)
  (mesh, direction) = samples.any_awkward_job(edit rng)
  expect_sound_parting(mesh, direction, rng.choice(mesh.vertices))
}

test "the same goes for a mesh whose vertices have been merged" (seed: u32) {
  var rng = random.new(seed)
  lump = samples.lump(edit rng, 5)
  points = lump.vertices.map(point => (point * 2.0).map(F64.round))
  triangles = lump.faces.map(face => [points[face[0]], points[face[1]], points[face[2]]])
  mesh = samples.merged(triangles) else return
  expect_sound_parting(mesh, samples.any_direction(edit rng))
}

test "two cubes that share an edge, and are given one after the other, each get a parting line" {
  (mesh, _) = cube_solids.surface(Set.of([[0, 0, 0], [1, 1, 0]]))

  // Each cube has a face of each half at the shared edge, and six edges on its outline.
  report = demold.analyze(mesh, vec3(1.0, -1.0, 1.0), 1.0)
  expect report.passes() and report.parting_edges.size == 12
}

test "a sliver adds no loop to a cup's parting line, whichever way it faces" (seed: u32) {
  var rng = random.new(seed)
  stitched = samples.stitched(edit rng, shapes.cup(2.0, 5))
  turn = samples.any_turn(edit rng)
  loops = demold.analyze(samples.exported(stitched, turn), turn.rotate(up), 1.0).parting_loops()
  expect loops.size == 1
  expect loops[0].filter(vertex => vertex != stitched.vertices.size - 1).sorted()
    == [6, 7, 8, 9, 10]
}

// Returns the faces that run along each edge, in the order that they were given.
fn owners_of_edges(mesh: Mesh) -> Map<(Int, Int), List<Size>> {
  var owners = Map<(Int, Int), List<Size>>()
  for at, face in mesh.faces {
    for step in steps(face) { owners.get_or_insert(step, []).push(at) }
  }

  owners
}

fn expect_sound_parting(mesh: Mesh, direction: Vector, point: Vector? = none) {
  report = demold.analyze(mesh, direction, 0.0, point)
  owners = owners_of_edges(mesh)
  var expected = List<demold.PartingEdge>()
  for forward_face, face in mesh.faces {
    for (from, to) in steps(face) {
      turn = owners[(from, to)].find(forward_face) else panic("a face owns its edges")
      backward_face = owners[(to, from)][turn]
      if report.faces[forward_face].half is :forward
          and report.faces[backward_face].half is :backward {
        expected.push(demold.PartingEdge { from, to, forward_face, backward_face })
      }
    }
  }

  expect report.parting_edges == expected
  traced = report.parting_loops().flat_map(vertices => steps(vertices))
  expect traced.sorted() == expected.map(edge => (edge.from, edge.to)).sorted()
}
