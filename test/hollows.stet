// Times the making of meshes with round hollows that overlap.

import demold { Mesh }
import vectors { vec3 }
import extra/space { Quat }
import ../demo/shapes
import ../tests/helpers/assembly { Shell, box, joined }
import ./helpers/failures { TooSlow, WrongAnswer }

fn main() {
  elbow = try_part("an elbow", [
    block(),
    upright(2048, 0.0, 20.0).flipped(),
    lying(2048, 0.0, 20.0).flipped(),
  ])
  if not demold.analyze(elbow, vec3(0.0, 0.0, 1.0), 0.0).trapped_area.is_near(1570.8, 0.05) {
    fail WrongAnswer { part: "an elbow" }
  }

  _ = try_part("a plus", [
    block(),
    upright(2000, -20.0, 20.0).flipped(),
    lying(2000, -20.0, 20.0).flipped(),
  ])

  // The time mustn't grow much faster than the number of faces, however the shells meet.
  for sides in [500, 4000, 32_000] { try_layouts(sides) }
}

fn try_layouts(sides: Size) {
  (up, along) = (upright(sides, 0.0, 20.0).flipped(), lying(sides, 0.0, 20.0).flipped())
  (through, across) = (upright(sides, -20.0, 20.0).flipped(), lying(sides, -20.0, 20.0).flipped())
  _ = try_part("an elbow", [block(), up, along])
  _ = try_part("an elbow that's turned", [block(), up, along].map(shell => exported(shell)))
  _ = try_part("an elbow that's flush", [block(), upright(sides, 0.0, 30.0).flipped(), along])
  _ = try_part("an elbow in a drum", [upright(sides, -30.0, 30.0, 30.0), up, along])
  _ = try_part("a plus", [block(), through, across])
  _ = try_part("a tee", [block(), up, across])
  _ = try_part("a step", [block(), up, upright(sides, -20.0, 0.0, 3.0).flipped()])
  _ = try_part("a sleeve", [block(), up, upright(sides, -9.0, 9.0, 3.0).flipped()])
  _ = try_part("a solid elbow", [upright(sides, 0.0, 20.0), lying(sides, 0.0, 20.0)])
}

// The limit is some ten times what it takes, which leaves room for a slow or busy machine.
fn try_part(part: Str, shells: [Shell]) -> Mesh {
  all = joined(shells)
  start = Clock.monotonic()
  mesh = all.mesh()
  took = Clock.monotonic() - start
  Console.print("{part}: {all.faces.size} faces, prepared in {took}")
  if took > 3s + 30us * all.faces.size { fail TooSlow { part } }
  mesh
}

fn block() -> Shell { box(vec3(-30.0, -30.0, -30.0), vec3(30.0, 30.0, 30.0)) }

// A rod along z.
fn upright(sides: Size, from: F64, to: F64, radius: F64 = 5.0) -> Shell {
  Shell.of(shapes.lathed([(0.0, from), (radius, from), (radius, to), (0.0, to)], sides))
}

// A rod along x.
fn lying(sides: Size, from: F64, to: F64, radius: F64 = 5.0) -> Shell {
  upright(sides, from, to, radius).map(at => vec3(at.z, at.x, at.y))
}

// Turns a shell off the axes, and rounds it to 32 bits.
fn exported(shell: Shell) -> Shell {
  shell.rotated(Quat.from_rotation_vector(vec3(0.5, 0.3, 0.1))).rounded()
}
