import random
import vectors { vec3 }
import ./kinds
import ../demo/shapes
import ../tests/helpers/samples

test "the tree finds a blocker exactly when trying every face does" (seed: u32) {
  var rng = random.new(seed)
  solid = samples.lump(edit rng, 6)
  axis = samples.any_direction(edit rng)
  for face, shape in solid.triangles {
    pull = if shape.normal.dot(axis) > 0.0 { axis } else { -axis }
    path = Sweep(shape, pull, solid.tolerance)
    is_blocked = solid.triangles.any(other => path.is_blocked_by(other))
    expect (find_blocker(solid, face, pull) is not none) == is_blocked
  }
}

test "the same goes for walls, needles and slivers, at any place, size and tolerance" (seed: u32) {
  var rng = random.new(seed)
  (solid, direction) = samples.any_awkward_job(edit rng)
  for face, shape in solid.triangles {
    if solid.hosts[face] is not none { continue }
    for pull in [direction, -direction] {
      if shape.normal.dot(pull) <= 0.0 and not kinds.is_wall(shape, pull, solid.tolerance) {
        continue
      }

      path = Sweep(shape, pull, solid.tolerance)
      faces = List.filled_by(solid.faces.size, other => other)
      blockers = faces.filter(other => is_in_the_way(solid, other, face, path))
      ledges = faces.filter(other => is_ledge(solid, other, face, path))
      found = find_blocker(solid, face, pull)
      expect (found is some(named) and blockers.has(named)) == not blockers.is_empty()
      expect (found is none) == (blockers + ledges).is_empty()

      // A face often has several blockers, which would hide the loss of one.
      for other in blockers + ledges {
        expect solid.tree.find(path.region, each => each == other) == other
      }
    }
  }
}

test "the tree offers every face that touches a region, and few of the others" {
  var rng = random.new(1), offers = 0
  solid = samples.lump(edit rng, 24)
  for shape in solid.triangles {
    space = Sweep(shape, shape.normal, solid.tolerance).region
    var offered = Set<Size>()
    _ = solid.tree.find(space, face => {
      offered.add(face)
      false
    })

    for face, other in solid.triangles { expect offered.has(face) or not space.touches(other) }
    offers += offered.size
  }

  expect offers < solid.faces.size * solid.faces.size / 4
}

// A round rod along z, whose side is a grid of small faces, and leans in by some degrees.
fn gridded_rod(rows: Size, sides: Size, draft_degrees: F64) -> Mesh {
  side = List.filled_by(rows + 1, row => {
    z = 100.0 * F64(row) / F64(rows)
    (30.0 - z * draft_degrees.to_radians().tan(), z)
  })

  shapes.lathed([(0.0, 0.0)][..] + side + [(0.0, 100.0)], sides)
}

// Returns how many faces the tree offers, on average, in the search from a face of the rod's side.
fn mean_offers(rod: Mesh, pull: Vector) -> F64 {
  var offers = 0, searches = 0
  for face in 0..rod.faces.size by 37 {
    shape = rod.triangles[face]
    if shape.normal.dot(pull).abs() > 0.5 { continue }
    searches += 1
    _ = rod.tree.find(Sweep(shape, pull, rod.tolerance).region, _ => {
      offers += 1
      false
    })
  }

  F64(offers) / F64(searches)
}

test "the search from a wall doesn't try the whole column of faces above it" {
  expect mean_offers(gridded_rod(100, 200, 0.0), vec3(0.0, 0.0, 1.0)) < 50.0
}

test "the same goes for any grid, however it's turned and its faces are ordered" (seed: u32) {
  var rng = random.new(seed)
  rod = gridded_rod(rng.between(60, 120), rng.between(12, 50), 0.0)
  turn = samples.any_turn(edit rng)
  var faces = copy rod.faces
  if rng.chance(0.5) { rng.shuffle(edit faces) }
  mesh = Mesh.new(rod.vertices.map(point => turn.rotate(point).to_f32().to_f64()), faces)
  expect mean_offers(mesh, turn.rotate(vec3(0.0, 0.0, 1.0))) < 50.0
}
