// Ledges near the end of a wall's face, and the sharp inside corners that mustn't be taken for
// them.

import demold { Mesh, Vector }
import random
import vectors { vec2, vec3 }
import ./helpers/assembly { Shell, assembled, unit_cube }
import ./helpers/bossed { Boss }
import ./helpers/samples
import ./models/upright

const up: Vector = vec3(0.0, 0.0, 1.0)

test "the wall over a narrow boss is forward, and the wall under it is backward" {
  boss: List<(u8, F64, F64)> = [
    ('P', 20.0, 10.0),
    ('Q', 20.5, 10.0),
    ('R', 20.5, 20.0),
    ('S', 20.0, 20.0),
  ]
  mesh = bossed.block(bossed.named("CDS CSR ABQ AQP BCR BRQ DAP DPS", boss), 0.01)

  report = demold.analyze(mesh, up, 0.0)
  expect report.passes()
  expect report.faces[..4].map(verdict => verdict.half)
    == [:forward, :forward, :backward, :backward]
  upright.expect_no_lock(mesh, report)
}

test "a wall with a ledge each way is trapped, as it is with a blocker each way" {
  mesh = bossed.with_narrow_bosses(each(0.01, 5e-5))
  report = demold.analyze(mesh, up, 0.0)
  expect report.problem_faces() == [0, 1] and report.trapped_area.is_near(5.0, 1e-9)
  for face, verdict in report.faces[..2] {
    expect verdict.class is :trapped(blocker)
      and upright.is_in_the_way(mesh, blocker, face, verdict.half)
  }
}

test "however narrow a boss is, no wall is left in its way without being trapped" (seed: u32) {
  var rng = random.new(seed)

  // The bosses are from 6 to 200 tolerances wide.
  bosses = bossed.any_bosses(edit rng).map(boss => {
    Boss { ..boss, high: vec2(boss.low.x + F64(2).powi(rng.between(-4, 1)), boss.high.y) }
  })

  wall = bossed.any_wall(edit rng, bosses)
  mesh = bossed.block(wall, 0.01)
  turn = samples.any_turn(edit rng)
  rotated = Mesh.new(samples.exported(mesh, turn).vertices, mesh.faces, 0.01)
  report = demold.analyze(rotated, turn.rotate(up), F64(rng.below(2)))

  upright.expect_no_lock(mesh, report, 0.011)
  for face, verdict in report.faces[..wall.size] {
    if verdict.class is :trapped(blocker) {
      expect upright.is_in_the_way(mesh, blocker, face, verdict.half)
    } else if verdict.class is not :sliver {
      expect not upright.is_plainly_blocked(mesh, face, verdict.half, 0.025)
    }
  }
}

// A block that's 30 high, with a notch whose tip is at (5, 10) and whose mouth is at x = 40. The
// first 4 faces are the notch's walls.
fn notched(mouth: F64) -> Mesh {
  outline = [
    vec3(40.0, 10.0 - mouth / 2.0, 0.0),
    vec3(5.0, 10.0, 0.0),
    vec3(40.0, 10.0 + mouth / 2.0, 0.0),
    vec3(40.0, 20.0, 0.0),
    vec3(0.0, 20.0, 0.0),
    vec3(0.0, 0.0, 0.0),
    vec3(40.0, 0.0, 0.0),
  ]
  var faces = List<demold.Face>()
  for at in 0..7 {
    next = (at + 1) % 7
    faces += [[at, next, next + 7], [at, next + 7, at + 7]]
  }

  for at in 2..7 {
    next = (at + 1) % 7
    faces += [[1, next, at], [8, at + 7, next + 7]]
  }

  Mesh.new(outline[..] + outline.map(point => point + up * 30.0), faces)
}

test "an inside corner of 3 degrees passes, and needs no side action" {
  block = notched(2.0)
  lying = block.vertices.map(point => vec3(point.x, point.z, point.y))
  mesh = Mesh.new(lying, block.faces, each(block.tolerance, 0.01))
  expect demold.analyze(mesh, vec3(0.0, 1.0, 0.0), 0.0).passes()

  plan = demold.plan(mesh, vec3(0.0, 1.0, 0.0), 0.0, [vec3(1.0, 0.0, 0.0)])
  expect plan.passes() and plan.undercuts.is_empty() and plan.side_actions.is_empty()
  expect plan.faces == plan.report.faces.map(verdict => {
    demold.Placement { piece: :half(verdict.half), class: verdict.class, draft: verdict.draft }
  })
}

test "no inside corner is taken for a ledge, however its ends slant" (seed: u32) {
  expect_no_ledge_in_corner(seed)
}

test "nor is one whose next wall falls away so steeply that it isn't level with the face" {
  expect_no_ledge_in_corner(254113331)
}

fn expect_no_ledge_in_corner(seed: u32) {
  var rng = random.new(seed)
  block = notched(samples.any_magnitude(edit rng, 1.0, 19.0))
  slant = vec3(rng.normal(), 3.0 * rng.normal(), 0.0)
  slanted = Mesh.new(block.vertices.map(point => point + up * slant.dot(point)), block.faces)
  turn = samples.any_turn(edit rng)
  report = demold.analyze(
    samples.exported(samples.stitched(edit rng, slanted), turn),
    turn.rotate(up),
    0.0,
  )

  // A false ledge would take a wall away from the rest.
  expect report.passes()
  expect report.faces[..14].all(verdict => verdict.half == report.faces[0].half)
}

test "a ledge that's really in the tip of a corner counts" {
  block = notched(each(4.0, 19.0))

  // A cube hangs over one end of the corner, and covers its last 50 tolerances.
  (z, half) = each((31.0, demold.Half.backward), (-2.0, demold.Half.forward))
  mesh = assembled([Shell.of(block), unit_cube().moved(vec3(4.5, 9.5, z))], 0.01)
  report = demold.analyze(mesh, up, 0.0)
  expect report.faces[..4].all(verdict => verdict.half == half and verdict.class is :releases)
}
