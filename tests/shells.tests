// Meshes of several shells. They make a solid only if the outermost ones all run the same way, and
// each other one runs against the one that it lies just inside.

import demold { Face, Mesh, Vector }
import random { Rng }
import vectors { vec3 }
import extra/space { Quat }
import ./cube_solids
import ./samples

// Shells that share no vertex. Each face is also listed as it should be, with the solid behind it.
data Assembly { vertices: List<Vector> = [], faces: List<Face> = [], outward: List<Face> = [] }

fn Assembly.add(edit self, points: [Vector], faces: [Face], is_hollow: Bool, is_turned: Bool) {
  first = @vertices.size
  @vertices.extend(points)
  for [a, b, c] in faces {
    face = turned_if(is_hollow, [first + a, first + b, first + c])
    @outward.push(face)
    @faces.push(turned_if(is_turned, face))
  }
}

fn turned_if(is_turned: Bool, face: Face) -> Face {
  if is_turned { [face[0], face[2], face[1]] } else { face }
}

fn expect_accepted_only_if_agreed(edit rng: Rng, shells: Assembly) {
  turn = if rng.chance(0.25) { Quat<F64>.identity() } else { samples.any_turn(edit rng) }
  vertices = shells.vertices.map(point => turn.rotate(point).to_f32().to_f64())
  if shells.faces == shells.outward
      or shells.faces == shells.outward.map(face => turned_if(true, face)) {
    expect Mesh.new(vertices, shells.faces).faces == shells.outward
  } else {
    expect Mesh.new(vertices, shells.faces) fails :inside_out(_)
  }
}

test "shells beside and inside each other are accepted exactly when they agree" (seed: u32) {
  var rng = random.new(seed), shells = Assembly {}
  is_clockwise = rng.chance(0.5)
  for group in 0..rng.between(1, 3) {
    for depth in 0..rng.between(1, 3) {
      // A lump's surface is from 0.2 to 1.3 away from its center, so it has room for the next.
      lump = samples.lump(edit rng, 4)
      center = vec3(3.0 * F64(group), 0.0, 0.0)
      points = lump.vertices.map(point => center + point * F64(0.1).powi(depth))
      shells.add(points, lump.faces, depth % 2 == 1, is_clockwise != rng.chance(0.2))
    }
  }

  expect_accepted_only_if_agreed(edit rng, shells)
}

test "the same goes for shells that touch, face to face" (seed: u32) {
  var rng = random.new(seed), shells = Assembly {}
  is_clockwise = rng.chance(0.5)
  for cell in cube_solids.any_cubes(edit rng) {
    (cube, _) = cube_solids.surface(Set.of([cell]))

    // Nothing shows which way a cube that's covered on every side should run.
    is_wrong = cell[0] != 1 and rng.chance(0.05)
    shells.add(cube.vertices, cube.faces, false, is_clockwise != is_wrong)
  }

  expect_accepted_only_if_agreed(edit rng, shells)
}
