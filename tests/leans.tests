// Sides that lean by a hair, so that some of their faces are walls and some aren't.

import demold { Face, Half, Mesh, Report, Vector }
import random { Rng }
import vectors { vec3 }
import ../demo/shapes
import ./helpers/assembly { Shell, assembled, box, lying_prism }
import ./helpers/bossed
import ./helpers/boxes
import ./helpers/cube_solids
import ./helpers/reading { halves_of }
import ./helpers/samples
import ./models/upright

const up: Vector = vec3(0.0, 0.0, 1.0)

// Its side at y = 0 is faces 4, 5 and 12, and leans in by some length at the top.
fn cube(lean: F64, tolerance: F64? = none) -> Mesh {
  vertices = [
    vec3(0.0, 0.0, 0.0),
    vec3(20.0, 0.0, 0.0),
    vec3(20.0, 20.0, 0.0),
    vec3(0.0, 20.0, 0.0),
    vec3(0.0, lean, 20.0),
    vec3(20.0, lean, 20.0),
    vec3(20.0, 20.0, 20.0),
    vec3(0.0, 20.0, 20.0),
    vec3(10.0, 0.0, 0.0),
  ]
  var faces: List<Face> = [[0, 2, 8], [0, 3, 2], [4, 5, 6], [4, 6, 7], [0, 8, 5], [0, 5, 4]]
  faces += [[1, 2, 6], [1, 6, 5], [2, 3, 7], [2, 7, 6], [3, 0, 4], [3, 4, 7], [8, 1, 5], [8, 2, 1]]
  Mesh.new(vertices, faces, tolerance)
}

test "a side that leans by a hair stays in one half, though the plane would split it" {
  (mesh, direction) = each((cube(0.0), vec3(0.0, -0.000003, 1.0)), (cube(0.015, 0.01), up))
  report = demold.analyze(mesh, direction, 0.0, up * 20.0)
  expect report.passes() and report.parting_loops().size == 1
  expect [4, 5, 12].all(face => report.faces[face].half is :forward)

  back = demold.analyze(mesh, -direction, 0.0, up * 20.0)
  expect halves_of(back) == halves_of(report).map(half => half.opposite())

  plan = demold.plan(mesh, direction, 0.0, [vec3(1.0, 0.0, 0.0)], up * 20.0)
  expect plan.passes() and plan.report == report
}

test "it fails if a boss keeps the wall out of the half that the slope behind it is in" {
  // The boss's bottom is over face 4, and its top is level with face 5.
  boss = box(vec3(4.0, -1.0, 2.0), vec3(5.0, 0.0, 10.0))
  mesh = assembled([Shell.of(cube(0.015)), boss], 0.01)

  report = demold.analyze(mesh, each(up, -up), 0.0, each(none, some(up * 20.0)))
  expect report.problem_faces() == [4] and report.faces[4].half == report.faces[12].half
  expect report.faces[4].class is :trapped(blocker)
    and mesh.faces[blocker].all(vertex => mesh.vertices[vertex].z == 2.0)
}

// The groove's lower side is faces 8 and 9, and its upper side is faces 10 and 11.
fn grooved_block(depth: F64) -> Mesh {
  outline = [(0.0, 0.0), (20.0, 0.0), (20.0 - depth, 10.0), (20.0, 20.0), (0.0, 20.0)]
  lying_prism(outline, 20.0).mesh(0.01)
}

test "a groove that's shallower than the tolerance passes, and stays in one half" {
  report = demold.analyze(grooved_block(0.005), up, 0.0)
  expect report.passes() and report.parting_loops().size == 1
  expect halves_of(report)[8..12].all(half => half == report.faces[8].half)
}

test "in one that's a little deeper, each side traps the other" {
  report = demold.analyze(grooved_block(0.015), up, 0.0)
  expect report.problem_faces() == [8, 9, 10, 11] and report.trapped_area.is_near(400.0, 0.001)
  expect report.faces[8..10].all(verdict => verdict.class is :trapped(10 | 11))
  expect report.faces[10..12].all(verdict => verdict.class is :trapped(8 | 9))
}

test "a lock fails a straight bore that's pulled a hair off its axis, but not a solid rod" {
  (nearer, farther) = (vec3(0.000001, 0.0, 1.0), vec3(0.000003, 0.0, 1.0))
  tube = shapes.lathed([(10.0, 0.0), (10.0, 20.0), (5.0, 20.0), (5.0, 0.0)], 32)
  passing = demold.analyze(tube, nearer, 0.0)
  expect passing.passes() and passing.parting_loops().size == 2

  // The bore is faces 128 to 191.
  report = demold.analyze(tube, farther, 0.0)
  expect report.problem_faces().size == 2 and report.trapped_area.is_near(19.6, 0.05)
  expect report.problem_faces().all(face => 128 <= face < 192)

  rod = shapes.lathed([(0.0, 0.0), (10.0, 0.0), (10.0, 20.0), (0.0, 20.0)], 32)
  expect demold.analyze(rod, nearer, 0.0).passes() and demold.analyze(rod, farther, 0.0).passes()
}

// Judges a block whose corners have been moved, at any angle, and often with a parting point.
fn analyze_moved(edit rng: Rng, block: Mesh, vertices: [Vector], tolerance: F64) -> Report {
  turn = samples.any_turn(edit rng)
  mesh = Mesh.new(vertices.map(point => turn.rotate(point)), block.faces, tolerance)
  point = if rng.chance(0.75) { some(turn.rotate(up * F64(rng.between(-1, 31)))) } else { none }
  demold.analyze(mesh, turn.rotate(up), 0.0, point)
}

// Leans the block's wall in or out, by up to 100 tolerances from its bottom to its top.
fn leaned(edit rng: Rng, block: Mesh, tolerance: F64) -> List<Vector> {
  lean = tolerance * samples.any_magnitude(edit rng, 0.5, if rng.chance(0.7) { 4.0 } else { 100.0 })
  shift = vec3(if rng.chance(0.5) { lean } else { -lean }, 0.0, 0.0)
  block.vertices.map(point => point + shift * (point.z / 30.0))
}

test "however a flat side leans and is cut, it passes, and nothing locks" (seed: u32) {
  var rng = random.new(seed)
  block = bossed.block(bossed.any_wall(edit rng, []))
  for _ in 0..10 {
    tolerance = samples.any_magnitude(edit rng, 1e-6, 0.01)
    report = analyze_moved(edit rng, block, leaned(edit rng, block, tolerance), tolerance)
    expect report.passes()
    upright.expect_no_lock(block, report, 2.0 * tolerance)
  }
}

test "nor does a leaning side with bosses lock, and what traps it is in its way" (seed: u32) {
  var rng = random.new(seed)
  wall = bossed.any_wall(edit rng, bossed.any_bosses(edit rng))
  block = bossed.block(wall)
  tolerance = samples.any_magnitude(edit rng, 1e-6, 0.001)
  report = analyze_moved(edit rng, block, leaned(edit rng, block, tolerance), tolerance)
  upright.expect_no_lock(block, report, 2.0 * tolerance)
  expect_blockers_in_line(block, report, wall.size)
}

test "nor does a side whose corners stray in and out by about the tolerance" (seed: u32) {
  var rng = random.new(seed)
  wall = bossed.any_wall(edit rng, [])
  block = bossed.block(wall)
  for _ in 0..10 {
    tolerance = samples.any_magnitude(edit rng, 1e-6, 0.001)
    stray = vec3(tolerance * (0.5 + 2.0 * rng.float()), 0.0, 0.0)
    vertices = block.vertices.map(point => point + stray * rng.float())
    report = analyze_moved(edit rng, block, vertices, tolerance)
    expect_blockers_in_line(block, report, wall.size)

    // Trapped faces can leave two walls over 2 tolerances apart, and those don't count as one.
    if report.passes() { upright.expect_no_lock(block, report, 2.0 * tolerance) }
  }
}

// A face of the wall can only be blocked by a boss, or by another such face that leans out over it.
fn expect_blockers_in_line(block: Mesh, report: Report, wall_size: Size) {
  for face, verdict in report.faces[..wall_size] {
    :trapped(blocker) = verdict.class else continue
    expect upright.is_in_line(block, blocker, face, verdict.half)
      or upright.is_in_the_way(block, blocker, face, verdict.half)
  }
}

test "a side action takes the rest of a plate, though it's pulled a hair away from it" {
  exact = demold.plan(boxes.hooked_plate(), up, 0.0, [vec3(1.0, 0.0, 0.0)])
  plan = demold.plan(boxes.hooked_plate(), up, 0.0, [vec3(1.0, 0.0, each(3e-6, 2e-5))])
  expect plan.passes()
  expect plan.side_actions.map(action => action.faces) == [exact.side_actions[0].faces]
}

test "that only goes for a pull that's within 0.01 degrees of the plate" {
  plate = [(0.0, 0.0), (100.0, 0.0), (100.0, 2.0), (4.0, 2.0)]
  hook = [(2.0, 2.0), (2.0, 4.0), (4.0, 4.5), (4.0, 5.0), (0.0, 5.0)]
  (rise, taken) = each((0.0001, 6123.69), (0.001, 363.69))
  plan = demold.plan(lying_prism(plate[..] + hook, 60.0).mesh(), up, 0.0, [vec3(1.0, 0.0, rise)])
  expect plan.passes()
  expect plan.undercuts.size == 1 and plan.undercuts[0].area.is_near(363.69, 0.005)
  expect plan.side_actions.size == 1 and plan.side_actions[0].area.is_near(taken, 0.005)
}

test "a side action that's pulled a hair off a wall only slides over its own faces" (seed: u32) {
  var rng = random.new(seed)
  (mesh, _) = cube_solids.surface(cube_solids.any_cubes(edit rng))
  for _ in 0..5 {
    hair = samples.any_direction(edit rng) * samples.any_magnitude(edit rng, 2e-6, 2e-5)
    plan = demold.plan(mesh, vec3(1.0, 0.0, 0.0), 0.0, [up + hair])
    for at, action in plan.side_actions {
      half = if action.pull.z > 0.0 { Half.forward } else { Half.backward }
      for face in action.faces {
        for other, ahead in plan.faces {
          if ahead.piece != :side_action(at) and upright.is_in_line(mesh, other, face, half) {
            expect may_be_a_step_apart(mesh, face, other, hair.length())
          }
        }
      }
    }
  }
}

// Across a gap between cubes, the lean can add up to a step of over 2 tolerances, which ends a
// wall.
fn may_be_a_step_apart(mesh: Mesh, face: Size, other: Size, lean: F64) -> Bool {
  heights =
    (mesh.faces[face][..] + mesh.faces[other]).map(vertex => mesh.vertices[vertex].z).sorted()
  span = heights[5] - heights[0]
  span > 2.0 and span * lean > 2.0 * mesh.tolerance
}
