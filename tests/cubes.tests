// Compares the package with a model for solids that are made of cubes, where a face is blocked if
// the empty cell beside it has a cube further along its column. Every wall of such a solid is
// parallel to the pull and flush with others, which is the hardest case for rounding.

import demold { Half, Report, Vector }
import random
import vectors { vec3 }
import ./helpers/cube_solids { Cell, Place, any_cubes, surface }
import ./helpers/samples
import ./models/upright

const up: Vector = vec3(0.0, 0.0, 1.0)

fn rise_of(half: Half) -> Int {
  if half is :forward { 1 } else { -1 }
}

fn is_ahead(cell: Cell, start: Cell, half: Half) -> Bool {
  cell[0] == start[0] and cell[1] == start[1] and (cell[2] - start[2]) * rise_of(half) >= 0
}

fn ways_out(cubes: Set<Cell>, place: Place) -> List<Half> {
  Half.all.filter(half => not cubes.any(cube => is_ahead(cube, place.gap, half)))
}

// The report is for a minimum draft of 1 degree.
fn expect_classes_of_columns(report: Report, cubes: Set<Cell>, places: [Place]) {
  for face, verdict in report.faces {
    place = places[face]
    if verdict.class is :trapped(blocker) {
      expect ways_out(cubes, place).is_empty() and place.rise != -rise_of(verdict.half)
      expect is_ahead(places[blocker].gap, place.gap, verdict.half)
      expect places[blocker].rise == -rise_of(verdict.half)
    } else {
      expect ways_out(cubes, place).has(verdict.half)
      expect verdict.class == if place.rise == 0 { :short_of_draft } else { :releases }
    }
  }
}

test "each face of a solid made of cubes gets the class that its column gives it" (seed: u32) {
  var rng = random.new(seed)
  cubes = any_cubes(edit rng)
  (mesh, places) = surface(cubes)
  turn = samples.any_turn(edit rng)
  report = if rng.chance(0.25) {
    demold.analyze(mesh, up, 1.0)
  } else {
    demold.analyze(samples.exported(mesh, turn), turn.rotate(up), 1.0)
  }

  expect_classes_of_columns(report, cubes, places)
}

test "the same goes for any place, size and tolerance" (seed: u32) {
  var rng = random.new(seed)
  cubes = any_cubes(edit rng)
  (mesh, places) = surface(cubes)
  part = samples.placed_anywhere(edit rng, mesh, 0.03)
  expect_classes_of_columns(demold.analyze(part.mesh, part.turn.rotate(up), 1.0), cubes, places)
}

test "a wall whose column is empty goes to its side of the parting plane" (seed: u32) {
  var rng = random.new(seed)
  cubes = any_cubes(edit rng)
  (mesh, places) = surface(cubes)
  part = samples.placed_anywhere(edit rng, mesh, 0.03)
  point = vec3(rng.normal(), rng.normal(), F64(rng.between(-1, 9)) / 2.0)
  report = demold.analyze(part.mesh, part.turn.rotate(up), 1.0, part.moved(point, mesh.vertices[0]))
  expect_classes_of_columns(report, cubes, places)
  for face, verdict in report.faces {
    if ways_out(cubes, places[face]).size == 2
        and upright.side_of(mesh, face, point.z) is some(half) {
      expect verdict.half == half
    }
  }
}

test "cutting the faces into needles and slivers changes no wider face's class" (seed: u32) {
  expect_same_classes_when_cut(seed)
}

test "the same goes for the cuts whose needles once had rough planes" {
  expect_same_classes_when_cut(each(17, 102, 376, 925, 1837, 5003))
}

fn expect_same_classes_when_cut(seed: u32) {
  var rng = random.new(seed)
  cubes = any_cubes(edit rng)
  (whole, places) = surface(cubes)
  cut = samples.splintered(edit rng, whole, 40)
  part = samples.placed_anywhere(edit rng, cut.mesh, 0.001)
  report = demold.analyze(part.mesh, part.turn.rotate(up), 0.0)

  tolerance = part.mesh.tolerance / part.scale
  vertices = part.restored_vertices()
  for face, verdict in report.faces {
    width = samples.width(part.mesh.faces[face].map(vertex => vertices[vertex]))
    if verdict.class is :sliver { expect width <= 1.001 * tolerance }

    // Rounding can tip a narrower piece of a wall past 5 degrees, and then it really is a slope.
    if width < 3.0 * tolerance { continue }
    exits = ways_out(cubes, places[cut.sources[face]])
    expect (verdict.class is :trapped(_)) == exits.is_empty()
    expect exits.is_empty() or (verdict.class is :releases and exits.has(verdict.half))
  }

  stuck_area = F64(places.count(place => ways_out(cubes, place).is_empty())) / 2.0
  expect (report.trapped_area / part.scale / part.scale).is_near(stuck_area, 100.0 * tolerance)
  expect stuck_area == 0.0 or not report.passes()
}
