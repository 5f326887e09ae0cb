// The halves lock where a backward face lies straight ahead of a forward one on the same wall.

import demold { Half, Mesh, Report, Vector }
import random { Rng }
import vectors { vec2, vec3 }
import ../demo/shapes
import ./helpers/assembly { Shell, assembled, joined, unit_cube }
import ./helpers/bossed { Boss }
import ./helpers/reading { halves_of }
import ./helpers/samples
import ./models/upright

const up: Vector = vec3(0.0, 0.0, 1.0)

fn trapped_faces(report: Report) -> List<Size> {
  report.problem_faces().filter(face => report.faces[face].class is :trapped(_))
}

test "the walls beside a boss get halves that don't lock" {
  boss: List<(u8, F64, F64)> = [
    ('P', 15.0, 10.0),
    ('Q', 25.0, 10.0),
    ('R', 25.0, 20.0),
    ('S', 15.0, 20.0),
  ]
  rim: List<(u8, F64, F64)> = [
    ('E', 10.0, 0.0),
    ('M', 40.0, 20.0),
    ('F', 30.0, 30.0),
    ('N', 0.0, 10.0),
  ]
  mesh = bossed.block(bossed.named("AEN EBN NBP PBQ CFM FDM MDR RDS BMQ QMR DNS SNP", boss + rim))

  report = demold.analyze(mesh, up, 0.0)
  expect report.passes()
  upright.expect_no_lock(mesh, report)
  expect halves_of(report)[..4].all(half => half is :backward)
  expect halves_of(report)[4..8].all(half => half is :forward)
  expect halves_of(demold.analyze(mesh, -up, 0.0)) == halves_of(report).map(half => half.opposite())

  drafted = demold.analyze(mesh, up, 1.0)
  expect drafted.trapped_area == 0.0 and drafted.short_of_draft_area.is_near(3700.0, 1e-9)
}

test "a wall whose faces can only be given halves that lock is trapped" {
  low: List<(u8, F64, F64)> = [
    ('P', 5.0, 5.0),
    ('Q', 10.0, 5.0),
    ('R', 10.0, 10.0),
    ('S', 5.0, 10.0),
  ]
  high: List<(u8, F64, F64)> = [
    ('T', 30.0, 20.0),
    ('U', 35.0, 20.0),
    ('V', 35.0, 25.0),
    ('W', 30.0, 25.0),
  ]
  wall = bossed.named(
    "SMN UNM SRM QMR QBM ABQ AQP APS ASD MBU UTN WNT WDN CDW CWV CVU CUB NDS",
    low + high + [('M', 25.0, 14.0), ('N', 15.0, 16.0)],
  )
  mesh = bossed.block(wall)

  min_draft = each(0.0, 1.0)
  report = demold.analyze(mesh, up, min_draft)
  expect not trapped_faces(report).is_empty()
  expect trapped_faces(demold.analyze(mesh, -up, min_draft)) == trapped_faces(report)
  for face, verdict in report.faces {
    :trapped(blocker) = verdict.class else continue
    expect face < wall.size and upright.is_in_the_way(mesh, blocker, face, verdict.half)
  }
}

test "the same part passes when that wall is cut into rectangles" {
  bosses = [
    Boss { low: vec2(5.0, 5.0), high: vec2(10.0, 10.0) },
    Boss { low: vec2(30.0, 20.0), high: vec2(35.0, 25.0) },
  ]
  wall =
    bossed.gridded([0.0, 5.0, 10.0, 30.0, 35.0, 40.0], [0.0, 5.0, 10.0, 20.0, 25.0, 30.0], bosses)
  mesh = bossed.block(wall)

  report = demold.analyze(mesh, up, 0.0)
  expect report.passes()
  upright.expect_no_lock(mesh, report)
}

// Judges a block at any place, size and tolerance that leaves all of its features plain to see.
fn analyze_anywhere(edit rng: Rng, mesh: Mesh, min_draft: F64) -> Report {
  small = Mesh.new(mesh.vertices.map(point => point / 16.0), mesh.faces)
  part = samples.placed_anywhere(edit rng, small, 1e-4)
  demold.analyze(part.mesh, part.turn.rotate(up), min_draft)
}

test "however a wall is cut, nothing locks, and only a lock that can't be avoided traps it" (
  seed: u32,
) {
  var rng = random.new(seed)
  wall = bossed.any_wall(edit rng, bossed.any_bosses(edit rng))
  mesh = bossed.block(wall)
  report = analyze_anywhere(edit rng, mesh, F64(rng.below(2)))
  upright.expect_no_lock(mesh, report)

  forward = upright.tied_to(:forward, mesh, wall.size)
  torn = upright.tied_to(:backward, mesh, wall.size).filter(face => forward.has(face))
  trapped = trapped_faces(report)
  expect torn.is_empty() or torn.any(face => trapped.has(face))
  for face, verdict in report.faces[..wall.size] {
    expect trapped.has(face) == upright.is_blocked(mesh, face, verdict.half)
    if verdict.class is :trapped(blocker) {
      expect upright.is_in_the_way(mesh, blocker, face, verdict.half)
      expect torn.has(face) or upright.is_blocked(mesh, face, verdict.half.opposite())
    }
  }
}

test "a wall leaves its side of the parting plane if the halves would lock" {
  // ARC crosses the plane. It's above PQR, which is ahead of that, and below AST, which is behind.
  spots: List<(u8, F64, F64)> = [
    ('P', 30.0, 15.0),
    ('Q', 40.0, 15.0),
    ('R', 30.0, 20.0),
    ('S', 0.0, 15.0),
    ('T', 10.0, 15.0),
  ]
  mesh = bossed.block(bossed.named("PQR AST ARC APR ABP BQP QCR ATC STD TCD", spots))
  report = demold.analyze(mesh, up, 0.0, up * 15.0)
  expect report.passes()
  upright.expect_no_lock(mesh, report)
  expect halves_of(report)[..3] == [:forward, :forward, :forward]
  expect halves_of(demold.analyze(mesh, -up, 0.0, up * 15.0))
    == halves_of(report).map(half => half.opposite())
}

test "a wall that the plane crosses gives way first, though its border is mostly forward" {
  // FTC and FEC cross the plane, and are below FST, which is behind it.
  spots: List<(u8, F64, F64)> = [
    ('F', 0.0, 14.0),
    ('S', 0.0, 15.0),
    ('T', 2.0, 15.0),
    ('E', 40.0, 15.0),
  ]
  mesh = bossed.block(bossed.named("FST FTC FEC STD TCD ABE AEF", spots))
  report = demold.analyze(mesh, up, 0.0, up * 15.0)
  expect halves_of(report)[..5] == [:backward, :backward, :backward, :forward, :forward]
}

test "the plane gives way where a lock would cost a tapered wall its draft" {
  // The foot leans in by 2 degrees, and is so low that it's a wall. It's faces 16 to 47.
  outline = [(0.0, 0.0), (30.0, 0.0), (29.9965, 0.1), (29.9965, 5.0), (0.0, 5.0)]
  puck = shapes.lathed(outline, 16)
  mesh = Mesh.new(puck.vertices, puck.faces, 0.01)
  report = demold.analyze(mesh, up, 1.0, up * 9.0)
  expect report.faces[16..48].all(verdict => verdict.class is :releases)
  expect halves_of(report)[16..].all(half => half is :forward)
}

test "a parting point traps no other face, and only a lock keeps a wall from its side" (seed: u32) {
  var rng = random.new(seed)
  wall = bossed.any_wall(edit rng, bossed.any_bosses(edit rng))
  (mesh, height) = (bossed.block(wall), F64(rng.between(-1, 31)))
  report = demold.analyze(mesh, up, F64(rng.below(2)), up * height)
  upright.expect_no_lock(mesh, report)
  expect trapped_faces(report) == trapped_faces(demold.analyze(mesh, up, 0.0))

  // The model doesn't say which walls are left free by a lock that can't be avoided.
  tied = Half.all.flat_map(half => upright.tied_to(half, mesh, wall.size))
  if Set.of(tied).size < tied.size { return }

  var loose = List
    .filled_by(wall.size, face => Size(face))
    .filter(face => not tied.has(face) and not trapped_faces(report).has(face))
  for half in [Half.forward, Half.backward] {
    leaders = loose.filter(face => upright.side_of(mesh, face, height) == half)
    taken = upright.with_followers(leaders, loose, half, mesh)
    for face in taken { expect report.faces[face].half == half }
    loose.retain(face => not taken.has(face))
  }
}

test "cutting it further, into needles and slivers, makes no lock and traps nothing" (seed: u32) {
  var rng = random.new(seed)
  whole = bossed.block(bossed.any_wall(edit rng, bossed.any_bosses(edit rng)))
  if not demold.analyze(whole, up, 0.0).passes() { return }

  cut = samples.splintered(edit rng, whole, 30).mesh
  report = demold.analyze(cut, up, 0.0)
  expect report.passes()
  upright.expect_no_lock(cut, report, 1.001 * cut.tolerance)
}

test "nor do two shells lock, where one stands on the other and their walls are flush" (seed: u32) {
  var rng = random.new(seed)

  // Nothing but rounding decides which half each cube's walls share more of their border with.
  mesh = assembled([unit_cube(), unit_cube().moved(up)])
  report = analyze_anywhere(edit rng, mesh, 0.0)
  expect report.passes()
  upright.expect_no_lock(mesh, report)
}

test "a shallow groove doesn't pass, though each of its sides has its draft in one half" {
  // Each side leans by 2 degrees, and is so low that it's a wall.
  outline = [(0.0, -0.2), (30.0, -0.2), (29.993, 0.0), (30.0, 0.2), (0.0, 0.2)]
  pulley = shapes.lathed(outline, 16)
  mesh = Mesh.new(pulley.vertices, pulley.faces, 0.01)
  expect demold.analyze(mesh, up, 0.0).passes()

  report = demold.analyze(mesh, up, 1.0)
  expect not report.passes() and report.trapped_area == 0.0
}

test "faces that are each narrower than the tolerance add up to a lock, and it's undone" (
  seed: u32,
) {
  var rng = random.new(seed)
  rod = Shell.of(shapes.lathed([(0.0, 0.0), (1.0, 0.0), (1.0, 1.0), (0.0, 1.0)], 40))
  turn = samples.any_turn(edit rng)
  mesh = joined([rod, rod.moved(up)]).rotated(turn).mesh(0.16)

  // Each rod's side is faces 40 to 119, which are 0.157 wide.
  halves = halves_of(demold.analyze(mesh, turn.rotate(up), 0.0))
  for face in 40..120 {
    expect halves[face] is :backward or halves[face + rod.faces.size] is :forward
  }
}
