// Meshes of several shells. They make a solid only if the outermost ones all run the same way, and
// each other one runs against the one that it lies just inside.

import demold { Face, Mesh, Vector }
import random { Rng }
import vectors { vec3 }
import extra/space { Quat }
import ../demo/shapes
import ./helpers/cube_solids
import ./helpers/samples

// Shells that share no vertex. Each face is also listed as it should be, with the solid behind it.
data Assembly { vertices: List<Vector> = [], faces: List<Face> = [], outward: List<Face> = [] }

fn Assembly.add(edit self, points: [Vector], faces: [Face], is_hollow: Bool, is_turned: Bool) {
  first = @vertices.size
  @vertices.extend(points)
  for [a, b, c] in faces {
    face = turned_if(is_hollow, [first + a, first + b, first + c])
    @outward.push(face)
    @faces.push(turned_if(is_turned, face))
  }
}

fn Assembly.add_box(edit self, low: Vector, high: Vector, is_hollow: Bool, is_turned: Bool) {
  (cube, _) = cube_solids.surface(Set.of([[0, 0, 0]]))
  @add(cube.vertices.map(point => low + point * (high - low)), cube.faces, is_hollow, is_turned)
}

fn turned_if(is_turned: Bool, face: Face) -> Face {
  if is_turned { [face[0], face[2], face[1]] } else { face }
}

fn expect_accepted_only_if_agreed(edit rng: Rng, shells: Assembly) {
  turn = if rng.chance(0.25) { Quat<F64>.identity() } else { samples.any_turn(edit rng) }
  vertices = shells.vertices.map(point => turn.rotate(point).to_f32().to_f64())
  if shells.faces == shells.outward
      or shells.faces == shells.outward.map(face => turned_if(true, face)) {
    expect Mesh.new(vertices, shells.faces).faces == shells.outward
  } else {
    expect Mesh.new(vertices, shells.faces) fails :inside_out(_)
  }
}

test "shells beside and inside each other are accepted exactly when they agree" (seed: u32) {
  var rng = random.new(seed), shells = Assembly {}
  is_clockwise = rng.chance(0.5)
  for group in 0..rng.between(1, 3) {
    for depth in 0..rng.between(1, 3) {
      // A lump's surface is from 0.2 to 1.3 away from its center, so it has room for the next.
      lump = samples.lump(edit rng, 4)
      center = vec3(3.0 * F64(group), 0.0, 0.0)
      points = lump.vertices.map(point => center + point * F64(0.1).powi(depth))
      shells.add(points, lump.faces, depth % 2 == 1, is_clockwise != rng.chance(0.2))
    }
  }

  expect_accepted_only_if_agreed(edit rng, shells)
}

test "the same goes for shells that touch, face to face" (seed: u32) {
  var rng = random.new(seed), shells = Assembly {}
  is_clockwise = rng.chance(0.5)
  for cell in cube_solids.any_cubes(edit rng) {
    (cube, _) = cube_solids.surface(Set.of([cell]))

    // Nothing shows which way a cube that's covered on every side should run.
    is_wrong = cell[0] != 1 and rng.chance(0.05)
    shells.add(cube.vertices, cube.faces, false, is_clockwise != is_wrong)
  }

  expect_accepted_only_if_agreed(edit rng, shells)
}

// The bar is sunk so deep into both blocks that the middle of each of its faces is buried.
fn barbell(are_blocks_turned: Bool, is_bar_turned: Bool) -> Assembly {
  var shells = Assembly {}
  shells.add_box(vec3(0.0, 0.0, 0.0), vec3(20.0, 20.0, 20.0), false, are_blocks_turned)
  shells.add_box(vec3(24.0, 0.0, 0.0), vec3(44.0, 20.0, 20.0), false, are_blocks_turned)
  shells.add_box(vec3(12.0, 8.0, 8.0), vec3(32.0, 12.0, 12.0), false, is_bar_turned)
  shells
}

test "two blocks may be joined by a bar that's sunk into both" {
  is_clockwise = each(false, true)
  shells = barbell(is_clockwise, is_clockwise)
  expect demold.analyze(Mesh.new(shells.vertices, shells.faces), vec3(0.0, 0.0, 1.0), 0.0).passes()
}

test "that bar is refused if it's wound against them" {
  is_clockwise = each(false, true)
  shells = barbell(is_clockwise, not is_clockwise)
  expect Mesh.new(shells.vertices, shells.faces) fails :inside_out(24..=35)
}

test "a box that's sealed in another has to be wound as a hollow" {
  var shells = Assembly {}
  shells.add_box(vec3(0.0, 0.0, 0.0), vec3(20.0, 20.0, 20.0), false, false)
  shells.add_box(vec3(5.0, 5.0, 5.0), vec3(15.0, 15.0, 15.0), true, true)
  expect Mesh.new(shells.vertices, shells.faces) fails :inside_out(12..=23)

  hollow = Mesh.new(shells.vertices, shells.outward)
  expect demold.analyze(hollow, vec3(0.0, 0.0, 1.0), 0.0).trapped_area == 600.0
}

test "a bar is judged by a gap that's any wider than the tolerance, even if it's flush" (
  seed: u32,
) {
  var rng = random.new(seed), shells = Assembly {}
  gap = 0.01 * samples.any_magnitude(edit rng, 1.05, 100.0)
  (low, high) = each((8.0, 12.0), (0.0, 20.0))
  shells.add_box(vec3(0.0, 0.0, 0.0), vec3(20.0, 20.0, 20.0), false, false)
  shells.add_box(vec3(20.0 + gap, 0.0, 0.0), vec3(44.0, 20.0, 20.0), false, false)
  shells.add_box(vec3(12.0, low, low), vec3(32.0, high, high), false, true)

  turn = samples.any_turn(edit rng)
  vertices = shells.vertices.map(point => turn.rotate(point).to_f32().to_f64())
  expect Mesh.new(vertices, shells.outward, 0.01).faces == shells.outward
  expect Mesh.new(vertices, shells.faces, 0.01) fails :inside_out(24..=35)
}

test "a ball that barely shows through a box is judged by that tip" (seed: u32) {
  var rng = random.new(seed), shells = Assembly {}
  ball = samples.ball(rng.between(4, 12))
  turn = samples.any_turn(edit rng)

  // The ball's highest point is 5 tolerances above the top of the box.
  points = ball.vertices.map(point => turn.rotate(point))
  top = points.map(point => point.z).max() else panic("a ball has vertices")
  shells.add_box(vec3(-2.0, -2.0, -2.0), vec3(2.0, 2.0, top - 5e-5), false, false)
  shells.add(points, ball.faces, false, true)
  expect Mesh.new(shells.vertices, shells.outward, 1e-5).faces == shells.outward
  expect Mesh.new(shells.vertices, shells.faces, 1e-5) fails :inside_out(12..=9999)
}

test "hollows may overlap so far that their volumes add up to more than the solid's" {
  var shells = Assembly {}
  is_clockwise = each(false, true)
  shells.add_box(vec3(0.0, 0.0, 0.0), vec3(20.0, 20.0, 20.0), false, is_clockwise)
  shells.add_box(vec3(1.0, 1.0, 1.0), vec3(18.0, 18.0, 18.0), true, is_clockwise)
  shells.add_box(vec3(2.0, 2.0, 2.0), vec3(19.0, 19.0, 19.0), true, is_clockwise)
  expect Mesh.new(shells.vertices, shells.faces).faces == shells.outward
}

test "a solid is accepted with any number of hollows that overlap, of any size" (seed: u32) {
  var rng = random.new(seed), shells = Assembly {}
  is_clockwise = rng.chance(0.5)
  shells.add_box(Vector.zero(), vec3(9.0, 9.0, 9.0), false, is_clockwise)
  size = vec3(1.0, 1.0, 1.0) * (2.0 + 6.0 * rng.float())
  for _ in 0..rng.between(1, 6) {
    low = vec3(rng.float(), rng.float(), rng.float())
    shells.add_box(low, low + size, true, is_clockwise)
  }

  expect Mesh.new(shells.vertices, shells.faces).faces == shells.outward
}

test "round hollows that meet are refused just if one's tip breaks out of a round solid" (
  seed: u32,
) {
  var rng = random.new(seed), shells = Assembly {}
  drum = shapes.lathed([(0.0, -9.0), (30.0, -9.0), (30.0, 20.0), (0.0, 20.0)], rng.between(6, 40))
  shells.add(drum.vertices, drum.faces, false, false)

  // The upright one ends in a cone, whose tip is at the hub of the drum's top.
  reach = 0.001 * samples.any_magnitude(edit rng, 5.0, 500.0) * each(1.0, -1.0)
  spike =
    shapes.lathed([(0.0, 0.0), (5.0, 0.0), (5.0, 15.0), (0.0, 20.0 + reach)], rng.between(3, 40))
  rod = shapes.lathed([(0.0, 0.0), (5.0, 0.0), (5.0, 20.0), (0.0, 20.0)], rng.between(3, 40))
  shells.add(rod.vertices.map(at => vec3(at.z, at.x, at.y)), rod.faces, true, false)
  shells.add(spike.vertices, spike.faces, true, false)

  turn = samples.any_turn(edit rng)
  vertices = shells.vertices.map(point => turn.rotate(point).to_f32().to_f64())
  if reach > 0.0 {
    expect Mesh.new(vertices, shells.faces, 0.001) fails :inside_out(face)
      and face >= drum.faces.size + rod.faces.size
  } else {
    expect Mesh.new(vertices, shells.faces, 0.001).faces == shells.outward
  }
}
