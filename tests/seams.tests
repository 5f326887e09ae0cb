// Parts whose seams were worked out by hand, for a parting point.

import demold { Half, Mesh, Report, Vector }
import vectors { vec3 }
import ./helpers/boxes
import ./helpers/reading { faces_where }

const up: Vector = vec3(0.0, 0.0, 1.0)
const x: Vector = vec3(1.0, 0.0, 0.0)
const y: Vector = vec3(0.0, 1.0, 0.0)

// Each side is cut into four squares.
fn cube() -> Mesh { boxes.part([[0, 20, 0, 20, 0, 20], [0, 10, 0, 10, 0, 10]]) }

// The walls are also cut at z = 20.
fn tray(ports: [boxes.Extent] = []) -> Mesh {
  inside: List<boxes.Extent> = [[2, 98, 2, 58, 2, 30]]
  boxes.part([[0, 100, 0, 60, 0, 30], [0, 100, 0, 60, 0, 20]], inside + ports)
}

fn middle_of(mesh: Mesh, face: Size) -> Vector {
  [a, b, c] = mesh.faces[face]
  (mesh.vertices[a] + mesh.vertices[b] + mesh.vertices[c]) / 3.0
}

// Returns the halves of the faces whose middles pass a test.
fn halves_where(mesh: Mesh, report: Report, holds: fn(Vector) -> Bool) -> List<Half> {
  faces_where(mesh, face => holds(middle_of(mesh, face))).map(face => report.faces[face].half)
}

// Returns each parting loop as the positions of its vertices along an axis.
fn loops_along(axis: Vector, mesh: Mesh, report: Report) -> List<List<F64>> {
  report.parting_loops().map(vertices => vertices.map(vertex => mesh.vertices[vertex].dot(axis)))
}

fn ring_at(position: F64) -> List<List<F64>> { [List.filled(8, position)] }

test "a cube parts at its middle, wherever the point is in that plane" {
  point = each(vec3(0.0, 0.0, 10.0), vec3(500.0, -7.0, 10.0), vec3(1e308, -1e308, 10.0))
  (direction, upper) = each((up, Half.forward), (up * -3.0, Half.backward))
  report = demold.analyze(cube(), direction, 0.0, point)
  expect report.passes() and loops_along(up, cube(), report) == ring_at(10.0)
  expect halves_where(cube(), report, at => at.z > 10.0) == List.filled(24, upper)
  expect halves_where(cube(), report, at => at.z < 10.0) == List.filled(24, upper.opposite())
}

test "a plane at a cube's end, or past it, puts the seam at that end" {
  (height, walls, seam) = each(
    (20.0, Half.backward, 20.0),
    (1000.0, Half.backward, 20.0),
    (F64.max_value(), Half.backward, 20.0),
    (-5.0, Half.forward, 0.0),
  )
  report = demold.analyze(cube(), up, 0.0, up * height)
  expect halves_where(cube(), report, at => 0.0 < at.z < 20.0) == List.filled(32, walls)
  expect loops_along(up, cube(), report) == ring_at(seam)
}

test "the walls that the plane crosses stay together" {
  report = demold.analyze(cube(), up, 0.0, up * 5.0)
  expect halves_where(cube(), report, at => 10.0 < at.z < 20.0) == List.filled(16, Half.forward)

  crossed = halves_where(cube(), report, at => 0.0 < at.z < 10.0)
  expect crossed == List.filled(16, crossed[0])
  expect report.parting_loops().map(vertices => vertices.size) == [8]
}

test "they go to the half that they share more of their border with" {
  // One end of the cube is slanted, which makes its edges longer than those of the middle ring.
  (end, point, half) = each((0.0, up * 5.0, Half.backward), (20.0, up * 15.0, Half.forward))
  moved = cube().vertices.map(at => if at.z == end { at + up * (at.x / 10.0) } else { at })
  mesh = Mesh.new(moved, cube().faces)
  report = demold.analyze(mesh, up, 0.0, point)
  expect loops_along(up, mesh, report) == ring_at(10.0)
  expect halves_where(mesh, report, at => (at.z - end).abs() < 10.0) == List.filled(24, half)
}

test "a plane that's within the tolerance of a ring of edges parts the walls there" {
  mesh = Mesh.new(cube().vertices, cube().faces, 0.01)
  exact = demold.analyze(cube(), up, 0.0, up * 10.0)
  report = demold.analyze(mesh, up, 0.0, up * each(10.005, 9.995))
  expect report.faces == exact.faces and report.parting_edges == exact.parting_edges
}

test "a corner has to be more than the tolerance from the plane to count" {
  // With no plane the seam is at the bottom, and it stays there if the lower walls are crossed.
  mesh = Mesh.new(cube().vertices, cube().faces, 0.25)
  (height, seam) = each((9.75, 10.0), (9.7499, 0.0), (19.75, 20.0), (19.7499, 10.0))
  expect loops_along(up, mesh, demold.analyze(mesh, up, 0.0, up * height)) == ring_at(seam)
}

test "each direction of a ranking has its own plane through the point" {
  (min_draft, short) = each((0.0, 0.0), (1.0, 1600.0))
  ranked = demold.rank(cube(), [x, y, up], min_draft, vec3(10.0, 10.0, 10.0))
  expect ranked.map(report => report.direction) == [x, y, up]
  for report in ranked {
    expect loops_along(report.direction, cube(), report) == ring_at(10.0)
    expect report.passes() == (short == 0.0) and report.short_of_draft_area == short
  }
}

test "a tray's inner walls stay forward below the plane, since the floor is in their way" {
  mesh = tray()
  report = demold.analyze(mesh, up, 0.0, up * 20.0)
  inner = halves_where(mesh, report, at => 1.0 < at.x < 99.0 and 1.0 < at.y < 59.0 and at.z > 0.0)
  expect report.passes() and inner.size > 0 and inner.all(half => half is :forward)

  [heights] = loops_along(up, mesh, report) else panic("there's one loop")
  expect heights.all(z => z == 20.0)
  expect report.parting_edges.sum(
    edge => (mesh.vertices[edge.to] - mesh.vertices[edge.from]).length()
  ) == 320.0
}

test "a plan parts the tray's outer walls at the plane, and frees its port as before" {
  mesh = tray([[0, 2, 25, 35, 10, 14]])
  (plan, plain) = (demold.plan(mesh, up, 0.0, [x], up * 20.0), demold.plan(mesh, up, 0.0, [x]))
  expect plan.undercuts.map(undercut => (undercut.area, undercut.pulls)) == [(56.0, [-x])]
  expect plan.undercuts == plain.undercuts and plan.side_actions == plain.side_actions
  expect plan.passes() and plain.passes()
  for face, placement in plan.faces {
    at = middle_of(mesh, face)
    if at.x == 0.0 or at.x == 100.0 or at.y == 0.0 or at.y == 60.0 {
      expect placement.piece == :half(if at.z > 20.0 { :forward } else { :backward })
    }
  }
}

// Its sides lean in by 2 degrees, and are so low that they're walls.
fn plate() -> Mesh {
  (square, lean) = (boxes.part([[0, 20, 0, 20, 0, 1]]), 0.1 * F64(2).to_radians().tan())
  vertices = square.vertices.map(at => {
    if at.z == 0.0 {
      at
    } else {
      at.mix(vec3(10.0, 10.0, 1.0), lean / 10.0) * vec3(1.0, 1.0, 0.1)
    }
  })

  Mesh.new(vertices, square.faces, 0.01)
}

test "a wall that has the minimum draft in only one half goes there, whatever the plane says" {
  (min_draft, height, half) =
    each((1.0, 5.0, Half.forward), (0.0, 5.0, Half.backward), (0.0, -5.0, Half.forward))
  report = demold.analyze(plate(), up, min_draft, up * height)
  expect halves_where(plate(), report, at => 0.01 < at.z < 0.09) == List.filled(8, half)
  expect report.passes()
}

test "under a minimum of 0.001 degrees, the plane can put that wall where it has no draft" {
  (min_draft, half, short) = each((0.001, Half.forward, 0.0), (0.0005, Half.backward, 8.0))
  report = demold.analyze(plate(), up, min_draft, up * 5.0)
  expect halves_where(plate(), report, at => 0.01 < at.z < 0.09) == List.filled(8, half)
  expect report.passes() == (short == 0.0) and report.trapped_area == 0.0
  expect report.short_of_draft_area.is_near(short, 0.005)
}

test "a point that isn't finite is refused, even with no directions to rank" {
  bad = each(F64.infinity(), -F64.infinity(), F64.nan())
  point = each(vec3(bad, 0.0, 0.0), vec3(0.0, bad, 0.0), vec3(0.0, 0.0, bad))
  expect demold.analyze(cube(), up, 0.0, point) fails :bad_point(_)
  expect demold.rank(cube(), [up][..each(0, 1)], 0.0, point) fails :bad_point(_)
  expect demold.plan(cube(), up, 0.0, [x][..each(0, 1)], point) fails :bad_point(_)
}
