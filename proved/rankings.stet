// What the order of a ranking means. `rank` itself claims the rest.

part of proved

// The harm to rule out is that someone looks only at the first report, and gives up on a good part.
pub proof fn directions_that_pass_come_first(
  mesh: Mesh,
  directions: [Vector],
  min_draft: F64,
  point: Vector?,
) {
  claim if demold.rank(mesh, directions, min_draft, point) returns ranked {
    every later, report in ranked {
      every earlier in 0..later { ranked[earlier].passes() or not report.passes() }
    }
  }
}
