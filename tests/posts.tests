// Shells that touch or overlap, whose upright walls stand in each other's way without blocking.

import demold { Face, Mesh, Vector }
import random
import vectors { vec3 }
import extra/space { Quat }
import ../demo/shapes
import ./samples

const up: Vector = vec3(0.0, 0.0, 1.0)

// Each corner of the outline is at two heights, and the ends are fans from the first corner.
fn prism(outline: [(F64, F64)], low: F64, high: F64) -> Mesh {
  count = outline.size
  var faces = List<Face>()
  for at in 2..count { faces.push([0, at, at - 1]) }
  for at in 2..count { faces.push([count, count + at - 1, count + at]) }
  for at in 0..count {
    next = (at + 1) % count
    faces += [[at, next, count + next], [at, count + next, count + at]]
  }

  Mesh.new([low, high].flat_map(z => outline.map(((x, y)) => vec3(x, y, z))), faces)
}

fn box(x: (F64, F64), y: (F64, F64), z: (F64, F64)) -> Mesh {
  prism([(x.0, y.0), (x.1, y.0), (x.1, y.1), (x.0, y.1)], z.0, z.1)
}

fn assembled(shells: [Mesh], tolerance: F64? = none) -> Mesh {
  var vertices = List<Vector>(), faces = List<Face>()
  for shell in shells {
    first = vertices.size
    vertices += shell.vertices
    faces += shell.faces.map(([a, b, c]) => [first + a, first + b, first + c])
  }

  Mesh.new(vertices, faces, tolerance)
}

fn moved(mesh: Mesh, shift: Vector) -> Mesh {
  Mesh.new(mesh.vertices.map(point => point + shift), mesh.faces)
}

// Its top is faces 2 and 3.
fn plate() -> Mesh { box((0.0, 40.0), (0.0, 40.0), (0.0, 4.0)) }

fn post(sides: Size, foot: F64) -> Mesh {
  if sides == 3 {
    return prism([(10.0, 10.0), (30.0, 10.0), (20.0, 31.0)], foot, 14.0)
  }

  outline = [(0.0, foot), (5.0, foot), (5.0, 14.0), (0.0, 14.0)]
  moved(shapes.turned(outline, sides), vec3(20.0, 20.0, 0.0))
}

test "a post doesn't trap the plate that it stands on, or is sunk into" {
  mesh = assembled([plate(), post(each(3, 12, 32, 64, 128), each(4.0, 2.0))])
  plan = demold.plan(mesh, up, 0.0, [vec3(1.0, 0.0, 0.0), vec3(0.0, 1.0, 0.0)])
  expect plan.report.passes() and plan.undercuts.is_empty() and plan.side_actions.is_empty()
}

test "a lid on the post does, and the post isn't blamed" {
  mesh = assembled([plate(), post(3, 4.0), box((0.0, 40.0), (0.0, 40.0), (14.0, 18.0))])
  report = demold.analyze(mesh, up, 0.0)
  expect report.faces[each(2, 3)].class is :trapped(20 | 21)
}

// Two bars that cross in a plus, or touch in a T.
fn bars(is_plus: Bool) -> Mesh {
  (across, along) = if is_plus {
    (box((0.0, 20.0), (8.0, 12.0), (0.0, 10.0)), box((8.0, 12.0), (0.0, 20.0), (0.0, 10.0)))
  } else {
    (box((0.0, 20.0), (0.0, 4.0), (0.0, 10.0)), box((6.0, 10.0), (4.0, 20.0), (0.0, 10.0)))
  }

  assembled([across, along])
}

fn turned(mesh: Mesh, turn: Quat<F64>, is_rounded: Bool) -> Mesh {
  if is_rounded { return samples.exported(mesh, turn) }
  Mesh.new(mesh.vertices.map(point => turn.rotate(point)), mesh.faces)
}

test "bars that cross or touch pass, however they're turned" (seed: u32) {
  var rng = random.new(seed)
  turn = each(Quat<F64>.identity(), samples.fixed_turn(), samples.any_turn(edit rng))
  mesh = turned(bars(each(true, false)), turn, each(true, false))
  expect demold.analyze(mesh, turn.rotate(up), 0.0).passes()
}
