// Random solids and directions, which several files of tests share.

import demold { Mesh, Vector }
import math { pi }
import random { Rng }
import vectors { vec3 }
import extra/space { Quat }
import ../demo/shapes

pub fn any_direction(edit rng: Rng) -> Vector {
  vec3(rng.normal(), rng.normal(), rng.normal()).normalize() else panic("three draws were all 0")
}

// A ball with each vertex at a random distance from the center, which gives it deep hollows.
pub fn lump(edit rng: Rng, rows: Size) -> Mesh {
  outline = List.filled_by(rows + 1, row => {
    angle = pi * F64(row) / F64(rows)
    (if row == rows { 0.0 } else { angle.sin() }, -angle.cos())
  })

  ball = shapes.turned(outline, rows + 2)
  Mesh.new(ball.vertices.map(point => point * (0.3 + rng.float())), ball.faces)
}

pub fn any_turn(edit rng: Rng) -> Quat<F64> {
  Quat.from_rotation_vector(any_direction(edit rng) * (pi * rng.float()))
}

// Turns a part and rounds it to 32-bit floats, as saving it to an STL file would.
pub fn exported(mesh: Mesh, turn: Quat<F64>) -> Mesh {
  Mesh.new(mesh.vertices.map(point => turn.rotate(point).to_f32().to_f64()), mesh.faces)
}
