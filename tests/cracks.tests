// Upright walls that face each other across a few tolerances, which rounding makes lean both ways.

import demold { Mesh }
import random
import vectors { vec3 }
import ../demo/shapes
import ./helpers/samples

// An upright tube that's squashed until its hole is a crack, with a sharp corner at each end.
fn cracked(width: F64, sides: Size, rows: Size) -> Mesh {
  hole = List.filled_by(rows + 1, row => (1.0, 1.0 - F64(row) / F64(rows)))
  tube = shapes.lathed([(2.0, 0.0), (2.0, 1.0)][..] + hole, sides)
  squash = vec3(1.0, width / 2.0, 1.0)
  vertices =
    tube.vertices.map(point => if point.xy().length() < 1.5 { point * squash } else { point })
  Mesh.new(vertices, tube.faces)
}

test "the walls of an upright crack don't trap each other, however narrow it is" (seed: u32) {
  var rng = random.new(seed)
  tolerance = samples.any_magnitude(edit rng, 1e-5, 1e-3)
  width = tolerance * samples.any_magnitude(edit rng, 0.5, 100.0)
  tube = cracked(width, 2 * rng.between(2, 8), rng.between(1, 10))
  turn = samples.any_turn(edit rng)
  mesh = Mesh.new(samples.exported(tube, turn).vertices, tube.faces, tolerance)
  expect demold.analyze(mesh, turn.rotate(vec3(0.0, 0.0, 1.0)), 0.0).passes()
}
