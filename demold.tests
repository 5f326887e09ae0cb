import random
import vectors { vec3 }
import ./demo/shapes
import ./tests/helpers/samples

const up: Vector = vec3(0.0, 0.0, 1.0)
const sideways: Vector = vec3(1.0, 0.0, 0.0)

fn heights(mesh: Mesh, face: Size) -> List<F64> {
  mesh.faces[face].map(vertex => mesh.vertices[vertex].z)
}

test "a cup passes with exactly the draft that it was drawn with, and no more" (seed: u32) {
  var rng = random.new(seed)
  turn = samples.any_turn(edit rng)
  cup = samples.exported(shapes.cup(2.0, 12), turn)
  expect analyze(cup, turn.rotate(up), 2.0).passes()

  report = analyze(cup, turn.rotate(up), 2.002)
  expect not report.passes() and report.trapped_area == 0.0
  expect report.problem_faces().size == 48
  for face in report.problem_faces() {
    expect report.faces[face].class == :short_of_draft
      and report.faces[face].draft.is_near(2.0, 0.001)
  }
}

test "a rim that tapers both ways passes, though it's so low that its faces are walls" {
  // The rim has 2 degrees of draft on each side of its middle.
  outline = [(0.0, -0.2), (29.993, -0.2), (30.0, 0.0), (29.993, 0.2), (0.0, 0.2)]
  coin = shapes.lathed(outline, 16)
  expect analyze(Mesh.new(coin.vertices, coin.faces, 0.01), up, 1.0).passes()
}

test "upright walls pass only if no draft is asked for" {
  cup = shapes.cup(0.0, 4)
  expect analyze(cup, up, 0.0).passes()

  report = analyze(cup, up, each(1e-9, 1.0, 90.0))
  expect not report.passes()
  expect report.short_of_draft_area.is_near(4.0 * F64(2).sqrt() * (30.0 * 80.0 + 27.0 * 76.0), 1e-6)
}

test "a spool's flanges trap each other and its waist, unless it's pulled sideways" {
  spool = shapes.spool(4)
  expect analyze(spool, sideways, 0.0).passes()

  // The waist has no draft either, but it counts as trapped.
  report = analyze(spool, up, each(0.0, 1.0))
  expect not report.passes()
  expect report.trapped_area.is_near(2.0 * (800.0 - 128.0) + 4.0 * 8.0 * F64(2).sqrt() * 30.0, 1e-6)
  for face, verdict in report.faces {
    :trapped(blocker) = verdict.class else continue
    expect heights(spool, blocker).all(z => z == if verdict.half is :forward { 35.0 } else { 5.0 })
  }
}

test "a sealed hollow is trapped in every direction" (seed: u32) {
  var rng = random.new(seed)
  outside = [(0.0, -2.0), (2.0, 0.0), (0.0, 2.0)]
  hollow = shapes.lathed(outside[..] + [(0.0, 1.0), (1.0, 0.0), (0.0, -1.0)], 4)
  report = analyze(hollow, samples.any_direction(edit rng), 0.0)
  expect report.problem_faces() == [8, 9, 10, 11, 12, 13, 14, 15]
}

test "a slight undercut is found, though each of its faces leans by less than the tolerance" {
  inside = List.filled_by(101, row => (27.0 + F64(row) * 0.005, 80.0 - F64(row) * 0.75))
  jar = shapes.lathed([(0.0, 0.0), (30.0, 0.0), (30.0, 80.0)] + inside + [(0.0, 5.0)], 6)
  expect not analyze(Mesh.new(jar.vertices, jar.faces, 0.01), up, 0.0).passes()
}

test "a slanted hole is trapped, though each of its faces leans by less than the tolerance" {
  // The hole is under 1 across, and its top is 2.5 to the side of its bottom.
  hole = List.filled_by(301, row => (0.5, 50.0 - F64(row) / 6.0))
  block = shapes.lathed([(20.0, 0.0), (10.0, 50.0)][..] + hole, 3)
  slanted = block.vertices.map(point => point + sideways * (0.05 * point.z))
  expect not analyze(Mesh.new(slanted, block.faces, 0.01), up, 0.0).passes()
}

test "a sliver doesn't fail a part, whichever way rounding has turned it" (seed: u32) {
  var rng = random.new(seed)
  stitched = samples.stitched(edit rng, shapes.cup(2.0, 5))
  turn = samples.any_turn(edit rng)
  report = analyze(samples.exported(stitched, turn), turn.rotate(up), 2.0)
  expect report.passes()
  expect report.faces.find_where(verdict => verdict.class is :sliver) == stitched.faces.size - 1
}

test "the units, the part's place and the direction's length don't matter" {
  spool = shapes.spool(8)
  (scale, shift) = each((1e-60, 0.0), (1e70, 0.0), (1.0, 1e9))
  moved =
    Mesh.new(spool.vertices.map(point => point * scale + vec3(shift, shift, shift)), spool.faces)
  found =
    analyze(moved, up * each(5e-324, 1e308), 1.0).faces.map(verdict => verdict.class is :trapped(_))
  expect found == analyze(spool, up, 1.0).faces.map(verdict => verdict.class is :trapped(_))
}

test "a part that sticks is judged the same at every scale, or is refused as too small" {
  spool = shapes.spool(4)
  expected = analyze(spool, up, 1.0).faces.map(verdict => verdict.class is :trapped(_))
  for exponent in -120..=73 {
    points = spool.vertices.map(point => point * F64(10).powi(exponent))
    if exponent < -65 {
      expect Mesh.new(points, spool.faces) fails :no_volume
    } else {
      report = analyze(Mesh.new(points, spool.faces), up, 1.0)
      expect report.faces.map(verdict => verdict.class is :trapped(_)) == expected
    }
  }
}

test "reversing a direction swaps the halves, even of walls that could go in either" {
  direction = vec3(each(-1.0, 0.0, 1.0), each(-1.0, 0.0, 1.0), each(0.0, 1.0))
  if direction == Vector.zero() { return }

  spool = shapes.spool(8)
  back = analyze(spool, Vector.zero() - direction, 1.0)
  for face, verdict in analyze(spool, direction, 1.0).faces {
    expect back.faces[face].half != verdict.half and back.faces[face].class == verdict.class
  }
}

test "a direction or a draft that means nothing is refused" {
  cup = shapes.cup(2.0, 4)
  expect analyze(cup, Vector.zero(), 1.0) fails :bad_direction(_)
  expect analyze(cup, vec3(1.0, each(F64.nan(), F64.infinity()), 0.0), 1.0) fails :bad_direction(_)
  expect analyze(cup, up, each(-0.1, 90.1, F64.nan())) fails :bad_draft(_)
}

fn refusal(direction: Vector, min_draft: F64) -> Text {
  _ = analyze(shapes.cup(2.0, 4), direction, min_draft) catch error { return "{error}" }
  "it's accepted"
}

test "the refusal says which, in words" {
  expect refusal(Vector.zero(), 0.0) == "(0, 0, 0) isn't a direction"
  expect refusal(up, 91.0) == "the minimum draft has to be from 0 to 90 degrees, and not 91"
}

test "directions are ranked by trapped area, and a tie keeps its order" {
  tilted = vec3(1.0, 0.0, 0.5)
  ranked = rank(shapes.cup(2.0, 8), [sideways, -up, tilted, up], 1.0)
  expect ranked.map(report => report.direction) == [-up, up, tilted, sideways]
  expect ranked.map(report => report.passes()) == [true, true, false, false]
}

test "where nothing is trapped, less area that's short of draft comes first" {
  rod = shapes.lathed([(0.0, 0.0), (1.0, 0.0), (1.0, 9.0), (0.0, 9.0)], 8)
  tilted = vec3(1.0, 0.0, 1.0)
  ranked = rank(rod, [up, sideways, tilted], 1.0)
  expect ranked.map(report => report.direction) == [tilted, sideways, up]
  expect ranked.map(report => report.passes()) == [true, false, false]
}

test "a ranking can be empty, but one bad direction or draft refuses all of it" {
  cup = shapes.cup(2.0, 4)
  expect rank(cup, [], 1.0).is_empty()
  expect rank(cup, [], -1.0) fails :bad_draft(_)
  expect rank(cup, [up, Vector.zero()], 1.0) fails :bad_direction(_)
}
