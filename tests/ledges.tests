// Ledges near the end of a wall's face, and the sharp inside corners that mustn't be taken for
// them.

import demold { Mesh, Vector }
import vectors { vec3 }
import ./bossed
import ./upright

const up: Vector = vec3(0.0, 0.0, 1.0)

test "the wall over a narrow boss is forward, and the wall under it is backward" {
  boss: List<(u8, F64, F64)> = [
    ('P', 20.0, 10.0),
    ('Q', 20.5, 10.0),
    ('R', 20.5, 20.0),
    ('S', 20.0, 20.0),
  ]
  mesh = bossed.block(bossed.named("CDS CSR ABQ AQP BCR BRQ DAP DPS", boss), 0.01)

  report = demold.analyze(mesh, up, 0.0)
  expect report.passes()
  expect report.faces[..4].map(verdict => verdict.half)
    == [:forward, :forward, :backward, :backward]
  upright.expect_no_lock(mesh, report)
}

// A block that's 30 high, with a notch whose tip is at (5, 10) and whose mouth is at x = 40. The
// first 4 faces are the notch's walls.
fn notched(mouth: F64) -> Mesh {
  outline = [
    vec3(40.0, 10.0 - mouth / 2.0, 0.0),
    vec3(5.0, 10.0, 0.0),
    vec3(40.0, 10.0 + mouth / 2.0, 0.0),
    vec3(40.0, 20.0, 0.0),
    vec3(0.0, 20.0, 0.0),
    vec3(0.0, 0.0, 0.0),
    vec3(40.0, 0.0, 0.0),
  ]
  var faces = List<demold.Face>()
  for at in 0..7 {
    next = (at + 1) % 7
    faces += [[at, next, next + 7], [at, next + 7, at + 7]]
  }

  for at in 2..7 {
    next = (at + 1) % 7
    faces += [[1, next, at], [8, at + 7, next + 7]]
  }

  Mesh.new(outline[..] + outline.map(point => point + up * 30.0), faces)
}

test "an inside corner of 3 degrees passes" {
  block = notched(2.0)
  lying = block.vertices.map(point => vec3(point.x, point.z, point.y))
  mesh = Mesh.new(lying, block.faces, each(block.tolerance, 0.01))
  expect demold.analyze(mesh, vec3(0.0, 1.0, 0.0), 0.0).passes()
}
