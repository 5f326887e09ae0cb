// Plans side actions for large meshes, and prints how long that takes beside two directions.

import demold { Mesh, Vector }
import math { tau }
import vectors { vec3 }
import ../demo/shapes
import ../tests/helpers/assembly { Shell, assembled }
import ./helpers/failures { WrongAnswer }

const main_direction: Vector = vec3(1.0, 0.0, 0.0)
const side: Vector = vec3(0.0, 0.0, 1.0)

fn main() {
  circle = List.filled_by(500, step => {
    angle = tau * F64(step) / 500.0
    (30.0 + 10.0 * angle.cos(), 10.0 * angle.sin())
  })

  try_part("a ring of small faces", shapes.lathed(circle, 1000), 1, [side, -side])
  try_part("a row of washers", washers(10_000, 1), 10_000, [side])
  try_part("stacks of washers", washers(100, 50), 5000, [side])
  try_part("one tall stack of washers", washers(1, 500), 500, [side])
}

// Each washer's hole is an undercut, and a side action slides over the holes above it.
fn washers(stacks: Size, height: Size) -> Mesh {
  washer = Shell.of(shapes.lathed([(2.0, 0.0), (2.0, 1.0), (1.0, 1.0), (1.0, 0.0)], 4))
  shells = List.filled_by(stacks * height, at => {
    washer.moved(vec3(0.0, 5.0 * F64(at / height), 2.0 * F64(at % height)))
  })

  assembled(shells, 1e-3)
}

fn try_part(part: Str, mesh: Mesh, undercuts: Size, pulls: [Vector]) {
  start = Clock.monotonic()
  _ = demold.plan(mesh, main_direction, 0.0, [])
  bare = Clock.monotonic()
  plan = demold.plan(mesh, main_direction, 0.0, [side])
  planned = Clock.monotonic()
  _ = demold.rank(mesh, [side, -side], 0.0)

  Console.print(
    "{part}: {mesh.faces.size} faces, a plan in {bare - start}, or {planned - bare} with a side "
      + "direction, which takes {Clock.monotonic() - planned} to rank with its reverse"
  )
  if not plan.passes()
      or plan.undercuts.size != undercuts
      or plan.side_actions.map(action => action.pull) != pulls {
    fail WrongAnswer { part }
  }
}
