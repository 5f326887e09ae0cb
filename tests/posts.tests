// Shells that touch or overlap, whose upright walls stand in each other's way without blocking.

import demold { Face, Mesh, Report, Vector }
import random { Rng }
import vectors { vec3 }
import extra/space { Quat }
import ../demo/shapes
import ./helpers/assembly { Shell, assembled, box, prism }
import ./helpers/samples

const up: Vector = vec3(0.0, 0.0, 1.0)

// Its top is faces 10 and 11.
fn plate() -> Shell { box(vec3(0.0, 0.0, 0.0), vec3(40.0, 40.0, 4.0)) }

fn post(sides: Size, foot: F64) -> Shell {
  if sides == 3 {
    return prism([(10.0, 10.0), (30.0, 10.0), (20.0, 31.0)], foot, 14.0)
  }

  outline = [(0.0, foot), (5.0, foot), (5.0, 14.0), (0.0, 14.0)]
  Shell.of(shapes.lathed(outline, sides)).moved(vec3(20.0, 20.0, 0.0))
}

test "a post doesn't trap the plate that it stands on, or is sunk into" {
  mesh = assembled([plate(), post(each(3, 12, 32, 64, 128), each(4.0, 2.0))])
  plan = demold.plan(mesh, up, 0.0, [vec3(1.0, 0.0, 0.0), vec3(0.0, 1.0, 0.0)])
  expect plan.report.passes() and plan.undercuts.is_empty() and plan.side_actions.is_empty()
}

test "a lid on the post does, and the post isn't blamed" {
  mesh = assembled([plate(), post(3, 4.0), box(vec3(0.0, 0.0, 14.0), vec3(40.0, 40.0, 18.0))])
  report = demold.analyze(mesh, up, 0.0)
  expect report.faces[each(10, 11)].class is :trapped(28 | 29)
}

test "a stack of two boxes passes, but a third one's buried bottom traps the first one's top" {
  stack = [
    box(vec3(0.0, 0.0, 0.0), vec3(30.0, 30.0, 10.0)),
    box(vec3(5.0, 5.0, 10.0), vec3(25.0, 25.0, 20.0)),
    box(vec3(10.0, 10.0, 20.0), vec3(20.0, 20.0, 30.0)),
  ]
  expect demold.analyze(assembled(stack[..2]), up, 0.0).passes()

  (x, y) = (vec3(1.0, 0.0, 0.0), vec3(0.0, 1.0, 0.0))
  plan = demold.plan(assembled(stack), up, 0.0, [x, y])
  expect not plan.report.passes() and plan.report.trapped_area == 1000.0
  expect plan.report.problem_faces() == [10, 11, 32, 33]
  expect plan.passes()
  expect plan.undercuts.map(undercut => (undercut.area, undercut.pulls))
    == [(900.0, [x, -x]), (100.0, [x])]
}

// Two bars that cross in a plus, or touch in a T.
fn bars(is_plus: Bool) -> Mesh {
  (across, along) = if is_plus {
    (
      box(vec3(0.0, 8.0, 0.0), vec3(20.0, 12.0, 10.0)),
      box(vec3(8.0, 0.0, 0.0), vec3(12.0, 20.0, 10.0)),
    )
  } else {
    (
      box(vec3(0.0, 0.0, 0.0), vec3(20.0, 4.0, 10.0)),
      box(vec3(6.0, 4.0, 0.0), vec3(10.0, 20.0, 10.0)),
    )
  }

  assembled([across, along])
}

fn rotated(mesh: Mesh, turn: Quat<F64>, is_rounded: Bool) -> Mesh {
  if is_rounded { return samples.exported(mesh, turn) }
  Mesh.new(mesh.vertices.map(point => turn.rotate(point)), mesh.faces)
}

test "bars that cross or touch pass, however they're turned" (seed: u32) {
  var rng = random.new(seed)
  turn = each(Quat<F64>.identity(), samples.fixed_turn(), samples.any_turn(edit rng))
  mesh = rotated(bars(each(true, false)), turn, each(true, false))
  expect demold.analyze(mesh, turn.rotate(up), 0.0).passes()
}

test "so do two that share an edge, though their faces are mixed in the list" (seed: u32) {
  var rng = random.new(seed)
  bent = assembled([
    box(vec3(0.0, 0.0, 0.0), vec3(20.0, 4.0, 10.0)),
    box(vec3(0.0, 0.0, 0.0), vec3(4.0, 20.0, 10.0)),
  ])
  var faces = bent.faces.map(([a, b, c]) => [bent.vertices[a], bent.vertices[b], bent.vertices[c]])
  rng.shuffle(edit faces)
  turn = samples.any_turn(edit rng)
  mesh = samples.exported(Mesh.from_triangles(faces), turn)
  expect demold.analyze(mesh, turn.rotate(up), 0.0).passes()
}

// A post of any section, near the plate's middle. Its side is cut into rows, and may flare out by
// some length from its foot to its top.
fn any_post(edit rng: Rng, foot: F64, rows: Size, flare: F64 = 0.0) -> Shell {
  radius = F64(rng.between(2, 8))
  side = List.filled_by(rows + 1, row => {
    share = F64(row) / F64(rows)
    (radius + flare * share, foot + (14.0 - foot) * share)
  })

  round = shapes.lathed([(0.0, foot)][..] + side + [(0.0, 14.0)], rng.between(3, 16))
  Shell.of(round).moved(vec3(F64(rng.between(18, 22)), F64(rng.between(18, 22)), 0.0))
}

// Up to three posts that pass through each other, and often have needles and slivers. Their feet
// are level, since a higher one would be a buried face that blocks the others' walls.
fn any_posts(edit rng: Rng) -> List<Shell> {
  foot = F64(2 * rng.below(3))
  List.filled_by(rng.between(1, 3), _ => {
    whole = any_post(edit rng, foot, rng.between(1, 3)).mesh()
    Shell.of(samples.splintered(edit rng, whole, rng.below(2) * 10).mesh)
  })
}

// Judges a part at any angle, and often rounded. It's often pulled off its axis too, so that a post
// leans by some share of the tolerance. Over a thirtieth, a needle could be tipped into a slope.
fn analyze_rotated(
  edit rng: Rng,
  shells: [Shell],
  tolerance: F64,
  lean: F64 = 0.03,
) -> (Mesh, Report) {
  mesh = assembled(shells)
  turn = if rng.chance(0.2) { Quat<F64>.identity() } else { samples.any_turn(edit rng) }
  placed = Mesh.new(rotated(mesh, turn, rng.chance(0.5)).vertices, mesh.faces, tolerance)
  hair = samples.any_direction(edit rng) * (F64(rng.below(2)) * lean * tolerance / 14.0)
  (mesh, demold.analyze(placed, turn.rotate(up + hair), 0.0))
}

test "upright shells pass however they overlap, if nothing overhangs" (seed: u32) {
  var rng = random.new(seed)
  shells = [plate()][..rng.below(2)] + any_posts(edit rng)
  (_, report) = analyze_rotated(edit rng, shells, samples.any_magnitude(edit rng, 1e-4, 0.01))
  expect report.passes()
}

test "so do boxes on a grid, whose walls meet at the middles of each other's faces" (seed: u32) {
  var rng = random.new(seed), shells: List<Shell> = [plate()]
  foot = F64(2 * rng.below(3))
  for _ in 0..rng.between(2, 5) {
    (x, y) = (F64(2 * rng.between(1, 4)), F64(2 * rng.between(1, 4)))
    (width, depth) = (F64(6 * rng.between(1, 2)), F64(6 * rng.between(1, 2)))
    shells.push(box(vec3(x, y, foot), vec3(x + width, y + depth, 14.0)))
  }

  (_, report) = analyze_rotated(edit rng, shells, samples.any_magnitude(edit rng, 1e-4, 0.01), 0.8)
  expect report.passes()
}

test "under a lid, the plate is trapped, and only a level face is ever blamed" (seed: u32) {
  var rng = random.new(seed)
  posts = any_posts(edit rng)

  // A lid that touched several posts could wholly bury one, and such a mesh is refused.
  underside = if posts.size == 1 { 14.0 } else { 15.0 }
  lid = box(vec3(5.0, 5.0, underside), vec3(35.0, 35.0, 18.0))
  shells = [plate(), lid][..] + posts
  (mesh, report) = analyze_rotated(edit rng, shells, samples.any_magnitude(edit rng, 1e-4, 0.01))
  expect report.faces[10..12].all(verdict => verdict.class is :trapped(_))
  for verdict in report.faces {
    :trapped(blocker) = verdict.class else continue
    heights = mesh.faces[blocker].map(vertex => mesh.vertices[vertex].z)
    expect heights.all(z => z.is_near(heights[0], 1e-12))
  }
}

test "a post that flares traps the plate, though it's cut so low that its faces are walls" (
  seed: u32,
) {
  var rng = random.new(seed)
  tolerance = samples.any_magnitude(edit rng, 1e-4, 0.01)
  flare = tolerance * samples.any_magnitude(edit rng, 5.0, 20.0)
  shells = [plate(), any_post(edit rng, 4.0, rng.between(20, 40), flare)]
  (_, report) = analyze_rotated(edit rng, shells, tolerance)
  expect report.faces[10..12].any(verdict => verdict.class is :trapped(_))
}
