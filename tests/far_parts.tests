// Parts in 32-bit numbers that have kept an assembly's coordinates, at the default tolerance.

import demold { Mesh, Report, Vector }
import random
import vectors { vec3 }
import extra/space { Quat }
import ../demo/shapes
import ./helpers/boxes
import ./helpers/samples

fn cup() -> Mesh {
  shapes.lathed([(0.0, 0.0), (3.0, 0.0), (3.0, 8.0), (2.5, 8.0), (2.5, 1.0), (0.0, 1.0)], 64)
}

// Its groove is 0.02 deep.
fn pin() -> Mesh {
  lower = [(0.0, 0.0), (3.0, 0.0), (3.0, 3.0), (2.98, 3.0)]
  shapes.lathed(lower[..] + [(2.98, 5.0), (3.0, 5.0), (3.0, 8.0), (0.0, 8.0)], 64)
}

fn analyze_saved(part: Mesh, turn: Quat<F64>, shift: Vector) -> Report {
  vertices = part.vertices.map(point => (turn.rotate(point) + shift).to_f32().to_f64())
  demold.analyze(Mesh.new(vertices, part.faces), turn.rotate(vec3(0.0, 0.0, 1.0)), 0.0)
}

test "a small cup passes far from the origin, and a pin with a shallow groove still fails" {
  shift = vec3(500.0, 500.0, 0.0)
  expect analyze_saved(cup(), samples.fixed_turn(), shift).passes()
  expect analyze_saved(pin(), samples.fixed_turn(), shift).trapped_area.is_near(38.2, 0.05)
}

test "so they do at any angle and place, up to 100 times their size from the origin" (seed: u32) {
  var rng = random.new(seed)
  turn = samples.any_turn(edit rng)
  shift = samples.any_direction(edit rng) * samples.any_magnitude(edit rng, 1.0, 1100.0)
  expect analyze_saved(cup(), turn, shift).passes()
  expect analyze_saved(pin(), turn, shift).trapped_area.is_near(38.2, 0.05)
}

test "however far away a part is, the tolerance doesn't grow to hide its groove" (seed: u32) {
  var rng = random.new(seed)
  shift = samples.any_direction(edit rng) * samples.any_magnitude(edit rng, 1.0, 1e10)
  mesh = Mesh.new(pin().vertices.map(point => point + shift), pin().faces)
  expect demold.analyze(mesh, vec3(0.0, 0.0, 1.0), 0.0).trapped_area.is_near(38.2, 0.05)
}

test "only the default tolerance follows the largest coordinate, and only up to a limit" {
  (low, expected) = each((0, 3.4641e-5), (500, 5.2e-4), (-520, 5.2e-4), (1_000_000, 3.4641e-3))
  cube = boxes.part([[low, low + 20, low, low + 20, low, low + 20]])
  expect cube.tolerance.is_near(expected, expected * 1e-5)
  expect Mesh.new(cube.vertices, cube.faces, 1e-9).tolerance == 1e-9
}
