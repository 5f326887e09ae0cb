import random
import vectors { vec3 }
import ../demo/shapes
import ../tests/helpers/samples

const up: Vector = vec3(0.0, 0.0, 1.0)

// Returns the halves that the faces between two heights are given to.
fn halves_between(solid: Mesh, low: F64, high: F64) -> List<Half> {
  var found = List<Half>()
  for face, given in assign(solid, Slopes(solid, up), up, 1.0, none) {
    heights = solid.faces[face].map(vertex => solid.vertices[vertex].z)
    if heights.has(low) and heights.has(high) { _ = found.push_unique(given.half) }
  }

  found
}

test "a slope goes to the half that it looks toward" {
  spindle = shapes.lathed([(0.0, 0.0), (1.0, 1.0), (0.0, 2.0)], 7)
  expect halves_between(spindle, 0.0, 1.0) == [:backward]
  expect halves_between(spindle, 1.0, 2.0) == [:forward]
}

test "a wall goes to the half that it can slide out of" {
  wheel = shapes.lathed(
    [(0.0, 0.0), (1.0, 0.0), (1.0, 1.0), (3.0, 2.0), (1.0, 3.0), (1.0, 4.0), (0.0, 4.0)],
    7,
  )
  expect halves_between(wheel, 0.0, 1.0) == [:backward]
  expect halves_between(wheel, 3.0, 4.0) == [:forward]
}

test "walls that are free both ways stay together, on the side of their longer border" {
  rod = shapes.lathed([(0.0, 0.0), (1.0, 0.0), (1.0, 4.0), (1.0, 5.0), (1.0, 9.0), (0.0, 9.0)], 7)
  (slanted_end, half) = each((0.0, Half.backward), (9.0, Half.forward))
  cut = rod.vertices.map(point => if point.z == slanted_end { point + up * point.x } else { point })
  expect halves_between(Mesh(cut, rod.faces), 4.0, 5.0) == [half]
}

test "a sliver is in the same half as its host, even if that's a wall" (seed: u32) {
  var rng = random.new(seed)
  (solid, direction) = samples.any_awkward_job(edit rng)
  assigned = assign(
    solid,
    Slopes(solid, direction),
    direction,
    each(0.0, 1.0),
    each(none, some(solid.vertices[0])),
  )
  for face, given in assigned { expect given.half == assigned[solid.host(face)].half }
}
