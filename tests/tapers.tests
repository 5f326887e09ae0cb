// Parts whose draft is known from how they're drawn, cut into faces so low that many are walls.

import demold { Mesh }
import math { pi }
import random { Rng }
import vectors { vec3 }
import ../demo/shapes
import ./helpers/samples

// Returns heights that rise from 0 to 1 in uneven steps, which are often lowest near 0.
fn any_levels(edit rng: Rng) -> List<F64> {
  var levels: List<F64> = [0.0]
  for _ in 0..6 {
    levels.push(levels[levels.size - 1] + samples.any_magnitude(edit rng, 0.01, 1.0))
  }

  levels.map(level => level / levels[6])
}

// A ring whose outside and hole both taper away from its middle, by the same draft.
fn tapered_ring(edit rng: Rng, draft_degrees: F64) -> Mesh {
  sides = rng.between(3, 12)
  lean = draft_degrees.to_radians().tan() / (pi / F64(sides)).cos()
  levels = any_levels(edit rng)[1..].reversed().map(z => -z) + any_levels(edit rng)
  outside = levels.map(z => (2.0 - lean * z.abs(), z))
  hole = levels.reversed().map(z => (1.0 + lean * z.abs(), z))
  shapes.lathed(outside + hole, sides)
}

test "a part passes with the draft that it has, however low its faces are" (seed: u32) {
  var rng = random.new(seed)
  draft = samples.any_magnitude(edit rng, 0.001, 10.0)
  ring = tapered_ring(edit rng, draft)
  turn = samples.any_turn(edit rng)
  tolerance = samples.any_magnitude(edit rng, 1e-6, 1e-3)
  mesh = Mesh.new(ring.vertices.map(point => turn.rotate(point)), ring.faces, tolerance)

  report = demold.analyze(mesh, turn.rotate(vec3(0.0, 0.0, 1.0)), draft)
  expect report.passes() and report.parting_loops().size == 2
  for verdict in report.faces {
    expect verdict.draft.is_near(draft, 1e-6) or verdict.draft.is_near(90.0, 1e-6)
  }
}

test "the lean that rounding gives upright walls meets no minimum" (seed: u32) {
  var rng = random.new(seed)
  turn = samples.any_turn(edit rng)
  ring = samples.exported(tapered_ring(edit rng, 0.0), turn)
  min_draft = samples.any_magnitude(edit rng, 1e-12, 1.0)
  expect not demold.analyze(ring, turn.rotate(vec3(0.0, 0.0, 1.0)), min_draft).passes()
}
