// Times the making of meshes with round hollows that overlap.

import demold { Face, Mesh, Vector }
import vectors { vec3 }
import extra/space { Quat }
import ../demo/shapes

data WrongAnswer { part: Text }
data TooSlow { part: Text }

data Shell { vertices: List<Vector>, faces: List<Face> }

fn main() {
  elbow = try_part("an elbow", [
    block(),
    upright(2048, 0.0, 20.0).hollow(),
    lying(2048, 0.0, 20.0).hollow(),
  ])
  if not demold.analyze(elbow, vec3(0.0, 0.0, 1.0), 0.0).trapped_area.is_near(1570.8, 0.05) {
    fail WrongAnswer { part: "an elbow" }
  }

  _ = try_part("a plus", [
    block(),
    upright(2000, -20.0, 20.0).hollow(),
    lying(2000, -20.0, 20.0).hollow(),
  ])

  // The time mustn't grow much faster than the number of faces, however the shells meet.
  for sides in [500, 4000, 32_000] { try_layouts(sides) }
}

fn try_layouts(sides: Size) {
  (up, along) = (upright(sides, 0.0, 20.0).hollow(), lying(sides, 0.0, 20.0).hollow())
  (through, across) = (upright(sides, -20.0, 20.0).hollow(), lying(sides, -20.0, 20.0).hollow())
  _ = try_part("an elbow", [block(), up, along])
  _ = try_part("an elbow that's turned", [block().rotated(), up.rotated(), along.rotated()])
  _ = try_part("an elbow that's flush", [block(), upright(sides, 0.0, 30.0).hollow(), along])
  _ = try_part("an elbow in a drum", [upright(sides, -30.0, 30.0, 30.0), up, along])
  _ = try_part("a plus", [block(), through, across])
  _ = try_part("a tee", [block(), up, across])
  _ = try_part("a step", [block(), up, upright(sides, -20.0, 0.0, 3.0).hollow()])
  _ = try_part("a sleeve", [block(), up, upright(sides, -9.0, 9.0, 3.0).hollow()])
  _ = try_part("a solid elbow", [upright(sides, 0.0, 20.0), lying(sides, 0.0, 20.0)])
}

// The limit is some ten times what it takes, which leaves room for a slow or busy machine.
fn try_part(part: Str, shells: [Shell]) -> Mesh {
  var vertices = List<Vector>(), faces = List<Face>()
  for shell in shells {
    first = vertices.size
    vertices += shell.vertices
    faces += shell.faces.map(([a, b, c]) => [first + a, first + b, first + c])
  }

  start = Clock.monotonic()
  mesh = Mesh.new(vertices, faces)
  took = Clock.monotonic() - start
  Console.print("{part}: {faces.size} faces, prepared in {took}")
  if took > 3s + 30us * faces.size { fail TooSlow { part } }
  mesh
}

// It runs from -30 to 30 on each axis.
fn block() -> Shell {
  corner = 30.0 * F64(2).sqrt()
  square = shapes.lathed([(0.0, -30.0), (corner, -30.0), (corner, 30.0), (0.0, 30.0)], 4)
  Shell {
    vertices: square.vertices.map(
      at => vec3((at.x - at.y) * 30.0 / corner, (at.x + at.y) * 30.0 / corner, at.z)
    ),
    faces: square.faces,
  }
}

// A rod along z.
fn upright(sides: Size, from: F64, to: F64, radius: F64 = 5.0) -> Shell {
  rod = shapes.lathed([(0.0, from), (radius, from), (radius, to), (0.0, to)], sides)
  Shell { vertices: rod.vertices, faces: rod.faces }
}

// A rod along x.
fn lying(sides: Size, from: F64, to: F64, radius: F64 = 5.0) -> Shell {
  rod = upright(sides, from, to, radius)
  Shell { vertices: rod.vertices.map(at => vec3(at.z, at.x, at.y)), faces: rod.faces }
}

fn Shell.hollow(self) -> Shell {
  Shell { vertices: @vertices, faces: @faces.map(([a, b, c]) => [a, c, b]) }
}

// Turns a shell off the axes, and rounds it to 32 bits.
fn Shell.rotated(self) -> Shell {
  turn = Quat.from_rotation_vector(vec3(0.5, 0.3, 0.1))
  Shell { vertices: @vertices.map(at => turn.rotate(at).to_f32().to_f64()), faces: @faces }
}
