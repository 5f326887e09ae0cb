// Runs large meshes through the package, and prints how long each takes.

import demold { Face, Mesh, Vector }
import math { tau }
import vectors { vec3 }
import ../demo/shapes
import ../tests/helpers/assembly { Shell, joined }
import ./helpers/failures { WrongAnswer }

fn main() {
  circle = List.filled_by(500, step => {
    angle = tau * F64(step) / 500.0
    (30.0 + 10.0 * angle.cos(), 10.0 * angle.sin())
  })

  outside = List.filled_by(251, row => (30.0, F64(row) * 0.4))
  tube = outside + outside.reversed().map(((_, z)) => (25.0, z))

  try_part("a ring of small faces", shapes.lathed(circle, 1000), 0.0, 500_000)
  try_part("a tube of small, upright faces", shapes.lathed(tube, 1000), 0.0, 500_000)
  try_seam("the same tube, parted at its middle", shapes.lathed(tube, 1000), 50.0, 2000)
  try_part("a cup of long, thin faces", shapes.cup(2.0, 2000), 2.0, 6000)
  try_wall("a slanting grid with one bump", [(10, 150)], should_pass: true)
  try_wall("the same with bumps that lock", [(10, 150), (290, 150), (150, 10)], should_pass: false)
  try_hollow(circle)
}

// Each part has to pass along z. Along x, just the faces that look toward its axis are trapped.
fn try_part(part: Str, mesh: Mesh, min_draft: F64, inner_faces: Size) {
  start = Clock.monotonic()
  ranked = demold.rank(mesh, [vec3(1.0, 0.0, 0.0), vec3(0.0, 0.0, 1.0)], min_draft)
  Console.print("{part}: {mesh.faces.size} faces, two directions in {Clock.monotonic() - start}")

  trapped = ranked[1].faces.count(verdict => verdict.class is :trapped(_))
  if not ranked[0].passes() or ranked[0].direction.z != 1.0 or trapped != inner_faces {
    fail WrongAnswer { part }
  }
}

// The part has to pass along z, with all of its parting line in the plane.
fn try_seam(part: Str, mesh: Mesh, height: F64, edges: Size) {
  start = Clock.monotonic()
  report = demold.analyze(mesh, vec3(0.0, 0.0, 1.0), 0.0, vec3(0.0, 0.0, height))
  Console.print("{part}: {mesh.faces.size} faces, one direction in {Clock.monotonic() - start}")

  heights = report.parting_edges.map(edge => mesh.vertices[edge.from].z)
  if not report.passes() or heights != List.filled(edges, height) { fail WrongAnswer { part } }
}

// An upright wall that's the base of a pyramid. None of its edges runs along z, so each bump ties a
// widening wedge of faces to each half.
fn try_wall(part: Str, bumps: [(Int, Int)], should_pass: Bool) {
  side = 300
  var vertices = List<Vector>(), faces = List<Face>()
  for i in 0..=side {
    for j in 0..=side {
      x = if bumps.has((i, j)) { 3.0 } else { 0.0 }
      vertices.push(vec3(x, F64(i) + 0.37 * F64(j), F64(j) + 0.21 * F64(i)))
    }
  }

  (apex, row) = (vertices.size, side + 1)
  vertices.push(vec3(-200.0, 205.0, 180.0))
  for i in 0..side {
    for at in i * row..i * row + side {
      faces += [[at, at + row, at + row + 1], [at, at + row + 1, at + 1]]
    }

    faces += [[(i + 1) * row, i * row, apex], [i * row + side, (i + 1) * row + side, apex]]
    faces += [[i, i + 1, apex], [side * row + i + 1, side * row + i, apex]]
  }

  mesh = Mesh.new(vertices, faces)
  start = Clock.monotonic()
  report = demold.analyze(mesh, vec3(0.0, 0.0, 1.0), 0.0)
  Console.print("{part}: {faces.size} faces, one direction in {Clock.monotonic() - start}")
  if report.passes() != should_pass { fail WrongAnswer { part } }
}

// Every face of a hollow has to be checked, since any of them could stick out.
fn try_hollow(circle: [(F64, F64)]) {
  ring = shapes.lathed(circle, 500)
  core = shapes.lathed(circle.map(((radius, z)) => (3.0 + 0.9 * radius, 0.9 * z)), 500)
  hollow = joined([Shell.of(ring), Shell.of(core).flipped()])

  start = Clock.monotonic()
  _ = hollow.mesh()
  Console.print("a hollow ring: {hollow.faces.size} faces, prepared in {Clock.monotonic() - start}")
}
