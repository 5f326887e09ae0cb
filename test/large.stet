// Runs large meshes through the package, and prints how long each takes.

import demold { Mesh }
import math { tau }
import vectors { vec3 }
import ../demo/shapes

data WrongAnswer { part: Text }

fn main() {
  circle = List.filled_by(500, step => {
    angle = tau * F64(step) / 500.0
    (30.0 + 10.0 * angle.cos(), 10.0 * angle.sin())
  })

  outside = List.filled_by(251, row => (30.0, F64(row) * 0.4))
  tube = outside + outside.reversed().map(((_, z)) => (25.0, z))

  try_part("a ring of small faces", shapes.turned(circle, 1000), 0.0, 500_000)
  try_part("a tube of small, upright faces", shapes.turned(tube, 1000), 0.0, 500_000)
  try_part("a cup of long, thin faces", shapes.cup(2.0, 2000), 2.0, 6000)
}

// Each part has to pass along z. Along x, just the faces that look toward its axis are trapped.
fn try_part(part: Str, mesh: Mesh, min_draft: F64, inner_faces: Size) {
  start = Clock.monotonic()
  ranked = demold.rank(mesh, [vec3(1.0, 0.0, 0.0), vec3(0.0, 0.0, 1.0)], min_draft)
  Console.print("{part}: {mesh.faces.size} faces, two directions in {Clock.monotonic() - start}")

  trapped = ranked[1].faces.count(verdict => verdict.class is :trapped(_))
  if not ranked[0].passes() or ranked[0].direction.z != 1.0 or trapped != inner_faces {
    fail WrongAnswer { part }
  }
}
