import demold { Mesh, Vector }
import random
import vectors { vec3 }
import ../demo/shapes
import ./samples

const up: Vector = vec3(0.0, 0.0, 1.0)

test "a cup parts around the outside of its rim, counterclockwise about the direction" {
  cup = shapes.cup(2.0, 4)
  expect demold.analyze(cup, up, 1.0).parting_loops() == [[5, 6, 7, 8]]
  expect demold.analyze(cup, -up, 1.0).parting_loops() == [[6, 5, 8, 7]]
}

test "a ring parts in two loops, one of them inside its hole" {
  ring = shapes.turned([(2.0, -1.0), (3.0, 0.0), (2.0, 1.0), (1.0, 0.0)], 4)
  loops = demold.analyze(ring, up, 1.0).parting_loops()
  expect loops.map(vertices => vertices.sorted()) == [[4, 5, 6, 7], [12, 13, 14, 15]]
}

test "the parting edges are where the halves meet, and each is in one loop" (seed: u32) {
  var rng = random.new(seed)
  mesh = samples.lump(edit rng, 5)
  expect_sound_parting(mesh, samples.any_direction(edit rng))
}

test "the same goes for parts with walls" {
  expect_sound_parting(shapes.spool(6), each(up, vec3(1.0, 0.0, 0.0), vec3(0.0, -1.0, 0.0)))
}

fn steps(vertices: [Int]) -> List<(Int, Int)> {
  List.filled_by(vertices.size, at => (vertices[at], vertices[(at + 1) % vertices.size]))
}

fn expect_sound_parting(mesh: Mesh, direction: Vector) {
  report = demold.analyze(mesh, direction, 0.0)
  var owners = Map<(Int, Int), Size>()
  for at, face in mesh.faces {
    for step in steps(face) { owners[step] = at }
  }

  var expected = List<demold.PartingEdge>()
  for (from, to), forward_face in owners {
    backward_face = owners.get((to, from)) else panic("the mesh is closed")
    if report.faces[forward_face].half is :forward
        and report.faces[backward_face].half is :backward {
      expected.push(demold.PartingEdge { from, to, forward_face, backward_face })
    }
  }

  expect report.parting_edges == expected
  traced = report.parting_loops().flat_map(vertices => steps(vertices))
  expect traced.sorted() == expected.map(edge => (edge.from, edge.to)).sorted()
}
