// Which trapped faces make up an undercut, and the order that undercuts come in.

import demold { Mesh, Undercut, Vector }
import random
import vectors { vec3 }
import ./helpers/boxes
import ./helpers/cube_solids
import ./helpers/samples

const up: Vector = vec3(0.0, 0.0, 1.0)

fn undercuts_of(mesh: Mesh, direction: Vector = up) -> List<Undercut> {
  demold.plan(mesh, direction, 0.0, []).undercuts
}

fn areas(mesh: Mesh) -> List<F64> { undercuts_of(mesh).map(undercut => undercut.area) }

test "the eight trapped faces of a port are one undercut" {
  plan = demold.plan(boxes.tray(), up, 0.0, [])
  expect plan.undercuts.map(undercut => undercut.faces) == [plan.report.problem_faces()]
  expect plan.undercuts[0].faces.size == 8 and plan.undercuts[0].area == 56.0
}

test "undercuts are listed by largest area, and then by lowest face" {
  expect areas(boxes.tray_with_recess()) == [136.0, 56.0, 44.0]
  expect areas(boxes.hinge()) == [160.0, 160.0, 160.0]
  expect undercuts_of(boxes.hinge()).map(undercut => undercut.faces[0]).is_sorted()
}

test "pockets that share an edge are one undercut, however the faces are ordered" (seed: u32) {
  var rng = random.new(seed)
  block = boxes.part([[0, 4, 0, 4, 0, 4]], [[3, 4, 1, 2, 1, 2], [3, 4, 2, 3, 2, 3]])
  var faces = copy block.faces
  rng.shuffle(edit faces)
  expect areas(Mesh.new(block.vertices, faces)) == [10.0]
}

test "pockets that only share a corner are two, even if a sliver touches both" (seed: u32) {
  var rng = random.new(seed)
  var block = boxes.part([[0, 4, 0, 4, 0, 4]], [[1, 2, 1, 2, 1, 2], [2, 4, 2, 3, 2, 3]])
  for _ in 0..rng.below(40) { block = samples.stitched(edit rng, block) }
  expect undercuts_of(block).size == 2
}

// Closes each edge that runs along y at some x and z with a pair of slivers, which are all joined.
fn with_seam(mesh: Mesh, x: F64, z: F64) -> Mesh {
  var vertices = copy mesh.vertices, faces = copy mesh.faces
  on_seam = mesh.vertices.map(point => point.x == x and point.z == z and 0.0 < point.y < 9.0)
  vertices.extend(mesh.vertices)

  // The faces to one side of the seam get their own copies of its vertices.
  for edit face in faces {
    if face.all(vertex => mesh.vertices[vertex].x >= x) { continue }
    for edit vertex in face {
      if on_seam[vertex] { vertex += mesh.vertices.size }
    }
  }

  sides = Set.of(faces.flat_map(([a, b, c]) => [(a, b), (b, c), (c, a)]))
  for (from, to) in sides {
    if sides.has((to, from)) or not on_seam[from % on_seam.size] { continue }
    faces.push([to, from, (from + on_seam.size) % vertices.size])
  }

  Mesh.new(vertices, faces)
}

test "a seam of slivers neither splits the undercuts that it runs through, nor joins them" {
  // Two arms overhang a plate, and the seam runs along the plate and under both.
  part = boxes.part([
    [0, 9, 0, 9, 0, 1],
    [0, 1, 1, 3, 1, 2],
    [0, 1, 5, 8, 1, 2],
    [0, 3, 1, 3, 2, 3],
    [0, 3, 5, 8, 2, 3],
    [0, 2, 0, 9, 0, 1],  // This only cuts the surface where the seam will be.
  ])
  seamed = with_seam(part, 2.0, 1.0)
  expect seamed.faces.size == part.faces.size + 8
  expect areas(part) == [15.0, 10.0] and areas(seamed) == [15.0, 10.0]
}

test "cutting faces into needles and slivers splits no undercut" (seed: u32) {
  expect_same_undercuts_when_cut(seed)
}

test "the same goes for slivers where four faces meet, and for a speck that's among slivers" {
  expect_same_undercuts_when_cut(each(1718079164, 277, 32348, 57238, 79483, 9769))
}

fn expect_same_undercuts_when_cut(seed: u32) {
  var rng = random.new(seed)
  (whole, _) = cube_solids.surface(cube_solids.any_cubes(edit rng))
  cut = samples.splintered(edit rng, whole, 40)
  expected = undercuts_of(whole).map(undercut => undercut.faces)
  found = undercuts_of(cut.mesh)
  sources = found.map(undercut => Set.of(undercut.faces.map(face => cut.sources[face])))
  for faces in expected {
    expect sources.count(patch => faces.any(face => patch.has(face))) == 1
  }

  // A trapped speck is beside all that's within a few tolerances, even across a corner.
  for at, undercut in found {
    expect expected.has(sources[at].keys().sorted())
      or undercut.faces.any(face => has_tiny_side(cut.mesh, face))
  }
}

fn has_tiny_side(mesh: Mesh, face: Size) -> Bool {
  [a, b, c] = mesh.faces[face]
  [(a, b), (b, c), (c, a)].any(
    ((from, to)) => (mesh.vertices[to] - mesh.vertices[from]).length() <= 2.0 * mesh.tolerance
  )
}
