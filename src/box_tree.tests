import random
import ../tests/helpers/samples

// The boxes' geometry is the step that the proof of the search leaves out.
test "a triangle is found in a region that only its farthest corner touches" (seed: u32) {
  var rng = random.new(seed)
  triangles = List.filled_by(rng.between(1, 40), _ => {
    corner = samples.any_direction(edit rng)
    length = samples.any_direction(edit rng) * samples.any_magnitude(edit rng, 1e-9, 1.0)
    width = samples.any_direction(edit rng) * samples.any_magnitude(edit rng, 1e-18, 1.0)
    Triangle([corner, corner + length, if seed % 4 == 0 { corner } else { corner + width }])
  })

  tree = BoxTree(triangles, 1e-12)
  for face, shape in triangles {
    normal = if rng.chance(0.5) { shape.normal } else { samples.any_direction(edit rng) }
    space = Region { planes: [Plane { normal, offset: shape.extent(normal).1 }; 6] }
    expect tree.find(space, other => other == face) == face
  }
}

test "so is one of a fan, whether that corner is on its rim or is its hub" (seed: u32) {
  var rng = random.new(seed)
  hub = samples.any_direction(edit rng)
  heading = samples.any_direction(edit rng)
  triangles = List.filled_by(rng.between(1, 80), _ => {
    rim = hub
      + heading
      + samples.any_direction(edit rng) * samples.any_magnitude(edit rng, 1e-9, 1.0)
    width = samples.any_direction(edit rng) * samples.any_magnitude(edit rng, 1e-18, 1.0)

    // A few don't reach the hub, which a sample of the faces may not show.
    var corners = [if rng.chance(0.02) { -hub } else { hub }, rim, rim + width]
    rng.shuffle(edit corners)
    Triangle(corners)
  })

  tree = BoxTree(triangles, 1e-12)
  for face, shape in triangles {
    normal = samples.any_direction(edit rng)
    space = Region { planes: [Plane { normal, offset: shape.extent(normal).1 }; 6] }
    expect tree.find(space, other => other == face) == face
  }
}

test "a box's axes have a length of 1, even along an edge whose square nearly rounds to 0" {
  needle = Triangle([Vector.zero(), vec3(each(3e-162, 0.0), 0.0, 0.0), vec3(0.0, 9.0, 0.0)])
  expect axes_of(needle, 0).all(axis => axis.length() == 1.0)
}

test "searches of a pool find only its members, and take each one that they match, once" (
  seed: u32,
) {
  var rng = random.new(seed)
  solid = samples.lump(edit rng, 8)
  var is_left = solid.faces.map(_ => rng.chance(0.7))
  var pool = solid.tree.pool_of(face => is_left[face])
  for _ in 0..10 {
    space = Region { planes: [Plane { normal: samples.any_direction(edit rng), offset: 0.2 }; 6] }
    expected = List
      .filled_by(solid.faces.size, face => Size(face))
      .filter(face => is_left[face] and space.touches(solid.triangles[face]))
    found = solid.tree.find_in(pool, space, face => space.touches(solid.triangles[face]))
    expect if found is some(face) { expected.has(face) } else { expected.is_empty() }

    taken = solid.tree.take_from(edit pool, space, face => space.touches(solid.triangles[face]))
    expect taken.sorted() == expected
    for face in taken { is_left[face] = false }
  }
}
