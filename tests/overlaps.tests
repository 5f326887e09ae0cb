// Compares the package with a plain model, on lumpy solids whose faces lie at all angles. The model
// turns the part until the pull is along z, and compares every two faces in the xy plane.

import demold { Vector }
import random
import vectors { vec3 }
import ../demo/shapes
import ./helpers/samples

// Overlaps this deep have to be found. It's a few times the tolerance of a lump.
const plain_depth = 1e-5

type Spot = vectors.Vec2<F64>

// Returns the share that each corner has in a spot, all of which are positive inside the shadow.
fn weights(face: [Vector], spot: Spot) -> [F64; 3] {
  (a, b, c) = (face[0].xy() - spot, face[1].xy() - spot, face[2].xy() - spot)
  whole = (b - a).cross(c - a)
  [b.cross(c) / whole, c.cross(a) / whole, a.cross(b) / whole]
}

fn height(face: [Vector], spot: Spot) -> F64 {
  [a, b, c] = weights(face, spot)
  a * face[0].z + b * face[1].z + c * face[2].z
}

// Returns how far a spot is inside a face's shadow.
fn depth(face: [Vector], spot: Spot) -> F64 {
  (a, b, c) = (face[0].xy(), face[1].xy(), face[2].xy())
  [u, v, w] = weights(face, spot)
  (b - a).cross(c - a).abs()
    * min(u / (c - b).length(), min(v / (a - c).length(), w / (b - a).length()))
}

// Returns the middle of where two shadows overlap. The overlap's corners are among the shadows' own
// corners and the crossings of their edges.
fn overlap(one: [Vector], other: [Vector]) -> Spot? {
  var spots = (one + other).map(corner => corner.xy())
  for i in 0..3 {
    for j in 0..3 {
      (along, across) = ((one[(i + 1) % 3] - one[i]).xy(), (other[(j + 1) % 3] - other[j]).xy())
      share = (other[j] - one[i]).xy().cross(across) / along.cross(across)
      if 0.0 <= share <= 1.0 { spots.push(one[i].xy() + along * share) }
    }
  }

  spots.retain(spot => depth(one, spot) > -1e-12 and depth(other, spot) > -1e-12)
  if spots.is_empty() { return none }

  var total = Spot.zero()
  for spot in spots { total += spot }
  total / F64(spots.size)
}

fn blocks(other: [Vector], face: [Vector], rise: F64, margin: F64) -> Bool {
  spot = overlap(face, other) else return false
  depth(face, spot) > margin and (height(other, spot) - height(face, spot)) * rise > margin
}

test "a face is trapped when another lies over it, and the one that it names does" (seed: u32) {
  expect_same_as_model(seed)
}

test "the same goes for a lump that happens to have a wall" { expect_same_as_model(3046103846) }

fn expect_same_as_model(seed: u32) {
  var rng = random.new(seed)
  mesh = samples.lump(edit rng, 4)
  turn = samples.any_turn(edit rng)
  report = demold.analyze(mesh, turn.inverse().rotate(vec3(0.0, 0.0, 1.0)), 10.0)

  faces = mesh.faces.map(face => face.map(vertex => turn.rotate(mesh.vertices[vertex])))
  var trapped_area = 0.0
  for at, face in faces {
    verdict = report.faces[at]
    normal = (face[1] - face[0]).cross(face[2] - face[0])
    draft = (normal.z.abs() / normal.length()).asin().to_degrees()

    // A wall may go to the half that it leans away from, and has no draft there.
    shadow = face.map(point => vec3(point.x, point.y, 0.0))
    if (verdict.half is :forward) == (normal.z > 0.0) {
      expect verdict.draft.is_near(draft, 1e-6)
    } else {
      expect samples.width(shadow) <= mesh.tolerance and verdict.draft == 0.0
    }

    if verdict.class is :trapped(blocker) {
      expect blocks(faces[blocker], face, normal.z.sign(), 1e-9)
      trapped_area += normal.length() / 2.0
    } else {
      expect not faces.any(other => blocks(other, face, normal.z.sign(), plain_depth))
      expect verdict.class == if draft < 9.999 { :short_of_draft } else { :releases }
    }
  }

  expect report.trapped_area.is_near(trapped_area, 1e-9)
}

test "the same goes for any place, size and tolerance" (seed: u32) {
  var rng = random.new(seed)
  lump = samples.lump(edit rng, 4)
  tilt = samples.any_turn(edit rng)
  tilted = demold.Mesh.new(lump.vertices.map(point => tilt.rotate(point)), lump.faces)
  part = samples.placed_anywhere(edit rng, tilted, 0.01)
  report = demold.analyze(part.mesh, part.turn.rotate(vec3(0.0, 0.0, 1.0)), 10.0)

  tolerance = part.mesh.tolerance / part.scale
  vertices = part.restored_vertices()
  faces = part.mesh.faces.map(face => face.map(vertex => vertices[vertex]))
  var trapped_area = 0.0, short_area = 0.0
  for at, face in faces {
    verdict = report.faces[at]
    normal = (face[1] - face[0]).cross(face[2] - face[0])
    if verdict.class is :trapped(_) { trapped_area += normal.length() / 2.0 }
    if verdict.class is :short_of_draft { short_area += normal.length() / 2.0 }

    // This model doesn't cover walls, whose shadows have no inside. The cubes do.
    draft = (normal.z.abs() / normal.length()).asin().to_degrees()
    shadow = face.map(point => vec3(point.x, point.y, 0.0))
    if draft < 5.2 and samples.width(shadow) <= tolerance {
      expect verdict.class.is_problem()
      continue
    }

    expect (verdict.half is :forward) == (normal.z > 0.0)
    expect verdict.draft.is_near(draft, 1e-6)
    if verdict.class is :trapped(blocker) {
      expect blocks(faces[blocker], face, normal.z.sign(), 0.0)
    } else {
      expect not faces.any(other => blocks(other, face, normal.z.sign(), 1.01 * tolerance))
      expect verdict.class == if draft < 9.999 { :short_of_draft } else { :releases }
    }
  }

  expect (report.trapped_area / part.scale / part.scale).is_near(trapped_area, 1e-9)
  expect (report.short_of_draft_area / part.scale / part.scale).is_near(short_area, 1e-9)
}

test "cutting the slopes into needles and slivers hides no blocker, and adds none" (seed: u32) {
  var rng = random.new(seed)
  lump = samples.lump(edit rng, 4)
  tilt = samples.any_turn(edit rng)
  whole = demold.Mesh.new(lump.vertices.map(point => tilt.rotate(point)), lump.faces)
  cut = samples.splintered(edit rng, whole, 40)
  part = samples.placed_anywhere(edit rng, cut.mesh, 0.0001)
  report = demold.analyze(part.mesh, part.turn.rotate(vec3(0.0, 0.0, 1.0)), 0.0)

  tolerance = part.mesh.tolerance / part.scale
  faces = whole.faces.map(face => face.map(vertex => whole.vertices[vertex]))
  var has_trapped_piece = List.filled(faces.size, false)
  for piece, verdict in report.faces {
    :trapped(blocker) = verdict.class else continue
    source = cut.sources[piece]
    has_trapped_piece[source] = true

    // Rounding can turn a narrower piece far enough to make a real undercut of it.
    shadow = cut.mesh.faces[piece].map(vertex => cut.mesh.vertices[vertex] * vec3(1.0, 1.0, 0.0))
    if samples.width(shadow) < 3.0 * tolerance { continue }
    expect blocks(faces[cut.sources[blocker]], faces[source], rise_of(faces[source]), 0.0)
  }

  for at, face in faces {
    is_stuck = faces.any(other => blocks(other, face, rise_of(face), 10.0 * tolerance))
    expect has_trapped_piece[at] or not is_stuck
  }
}

test "a side action at any angle takes an undercut just if nothing lies over its faces" (
  seed: u32,
) {
  var rng = random.new(seed)
  mesh = samples.lump(edit rng, 4)
  turn = samples.any_turn(edit rng)
  side = turn.inverse().rotate(vec3(0.0, 0.0, 1.0))
  plan = demold.plan(mesh, samples.any_direction(edit rng), 0.0, [side])

  faces = mesh.faces.map(face => face.map(vertex => turn.rotate(mesh.vertices[vertex])))
  for undercut in plan.undercuts {
    own = undercut.faces.map(face => copy faces[face])
    if own.any(
      face => samples.width(face.map(point => point * vec3(1.0, 1.0, 0.0))) <= mesh.tolerance
    ) {
      continue  // This model doesn't cover walls.
    }

    if undercut.pulls.is_empty() {
      expect own.any(face => faces.any(other => blocks(other, face, rise_of(face), 1e-9)))
      continue
    }

    for at, face in own {
      expect not faces.any(other => blocks(other, face, rise_of(face), plain_depth))
      expect plan.faces[undercut.faces[at]].piece is :side_action(action)
        and plan.side_actions[action].pull == side * rise_of(face)
    }
  }
}

// A block with a hole through it, whose width varies and which leans by a few degrees. The hole's
// sides are flat, so the solid is the same however many rows they're cut into.
fn bored(radii: [F64], lean: Vector, sides: Size, rows: Size) -> demold.Mesh {
  hole = List.filled_by((radii.size - 1) * rows + 1, row => {
    (upper, lower) = (radii[row / rows], radii[row.ceil_div(rows)])
    radius = upper + (lower - upper) * F64(row % rows) / F64(rows)
    (radius, F64(radii.size - 1) - F64(row) / F64(rows))
  })

  block = shapes.lathed([(2.0, 0.0), (1.0, F64(radii.size - 1))][..] + hole, sides)
  demold.Mesh.new(block.vertices.map(point => point + lean * point.z), block.faces)
}

test "cutting steep faces into rows so short that they're walls hides no blocker" (seed: u32) {
  set_time_limit(120s)
  var rng = random.new(seed)
  radii = List.filled_by(4, _ => 0.03 + 0.03 * rng.float())
  lean = samples.any_direction(edit rng) * vec3(0.06, 0.06, 0.0)
  sides = rng.between(3, 8)
  whole = bored(radii, lean, sides, 1)
  cut = bored(radii, lean, sides, rng.between(20, 50))
  tolerance = samples.any_magnitude(edit rng, 0.001, 0.005)
  turn = samples.any_turn(edit rng)
  mesh = demold.Mesh.new(cut.vertices.map(point => turn.rotate(point)), cut.faces, tolerance)
  report = demold.analyze(mesh, turn.rotate(vec3(0.0, 0.0, 1.0)), 0.0)

  faces = whole.faces.map(face => face.map(vertex => whole.vertices[vertex]))
  for piece, verdict in report.faces {
    if verdict.class is :trapped(_) { continue }

    [a, b, c] = cut.faces[piece].map(vertex => cut.vertices[vertex]) else panic("three corners")
    center = (a + b + c) / 3.0
    rise = if verdict.half is :forward { 1.0 } else { -1.0 }

    // The mold beside a wall is up to 3 tolerances from the wall's center.
    expect not faces.any(other => {
      depth(other, center.xy()) > 4.0 * tolerance
        and (height(other, center.xy()) - center.z) * rise > tolerance
    })
  }
}

fn rise_of(face: [Vector]) -> F64 { (face[1] - face[0]).cross(face[2] - face[0]).z.sign() }
