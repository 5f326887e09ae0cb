// Times a parting point on rods whose flat ends are fans of long, thin walls.

import demold { Face, Mesh, Vector }
import vectors { vec3 }
import ../demo/shapes
import ./helpers/failures { TooSlow, WrongAnswer }

const sideways: Vector = vec3(1.0, 0.0, 0.0)

fn main() {
  try_part("fans from the center", rod(50_000), vec3(0.0, 0.0, 10.0))
  try_part("fans from the rim", rod_with_fans_from_rim(50_000), vec3(0.0, 0.0, 10.0))
}

// The limit is over ten times what it takes, which leaves room for a slow or busy machine.
fn try_part(part: Str, mesh: Mesh, point: Vector) {
  start = Clock.monotonic()
  _ = demold.analyze(mesh, sideways, 0.0)
  plain = Clock.monotonic()
  report = demold.analyze(mesh, sideways, 0.0, point)
  took = Clock.monotonic() - plain
  Console.print("{part}: {mesh.faces.size} faces, in {plain - start}, or {took} with a point")

  if not report.passes() or report.parting_loops().size != 1 { fail WrongAnswer { part } }
  if took > 5s { fail TooSlow { part } }
}

fn rod(sides: Size) -> Mesh {
  shapes.lathed([(0.0, 0.0), (10.0, 0.0), (10.0, 20.0), (0.0, 20.0)], sides)
}

// Each end is a fan from its rim's first corner. The vertices are the bottom's center, the two rims
// and the top's center.
fn rod_with_fans_from_rim(sides: Size) -> Mesh {
  plain = rod(sides)
  var faces = plain.faces.filter(face => not face.has(0) and not face.has(2 * sides + 1))
  for step in 2..sides {
    faces += [[1, step + 1, step], [sides + 1, sides + step, sides + step + 1]]
  }

  Mesh.new(plain.vertices, faces)
}
