// What has to hold of every plan, tried on parts with needles and slivers.

import demold { Mesh, Piece, Plan, Vector }
import random { Rng }
import vectors { vec3 }
import ./helpers/cube_solids
import ./helpers/reading { faces_where, steps }
import ./helpers/samples

data Job {
  mesh: Mesh,
  direction: Vector,
  min_draft: F64,
  sides: List<Vector>,
  point: Vector? = none,
}

fn any_job(seed: u32) -> Job {
  var rng = random.new(seed)
  whole = if rng.chance(0.3) {
    samples.lump(edit rng, 4)
  } else {
    cube_solids.surface(cube_solids.any_cubes(edit rng)).0
  }

  part = samples.placed_anywhere(edit rng, samples.splintered(edit rng, whole, 20).mesh, 0.01)
  sides = List.filled_by(rng.below(6), _ => part.turn.rotate(any_side(edit rng)))
  Job {
    mesh: part.mesh,
    direction: part.turn.rotate(vec3(0.0, 0.0, 1.0)),
    min_draft: F64(rng.below(2)),
    sides,
  }
}

// It often makes walls of a cube's faces.
fn any_side(edit rng: Rng) -> Vector {
  masks = [vec3(1.0, 0.0, 0.0), vec3(0.0, 1.0, 0.0), vec3(1.0, 1.0, 0.0), vec3(1.0, 1.0, 1.0)]
  samples.any_direction(edit rng) * masks[rng.below(4)]
}

fn Job.plan(self) -> Plan { demold.plan(@mesh, @direction, @min_draft, @sides, @point) }

// A plane through a vertex often runs along a ring of edges, and one between two crosses faces.
fn Job.with_any_point(self, seed: u32) -> Job {
  var rng = random.new(seed)
  (from, to) = (rng.below(@mesh.vertices.size), rng.below(@mesh.vertices.size))
  Job {
    ..self,
    point: @mesh.vertices[from].mix(@mesh.vertices[to], F64(rng.below(2)) * rng.float()),
  }
}

fn expect_area(area: F64, mesh: Mesh, faces: [Size]) {
  expected = faces.sum(face => {
    [a, b, c] = mesh.faces[face]
    (mesh.vertices[b] - mesh.vertices[a]).cross(mesh.vertices[c] - mesh.vertices[a]).length() / 2.0
  })

  expect area.is_near(expected, 1e-6 * expected + mesh.tolerance * mesh.tolerance)
}

test "each trapped face is in one undercut, and is taken by its pulls if it has any" (seed: u32) {
  job = any_job(seed)
  plan = job.plan()
  trapped = faces_where(job.mesh, face => plan.report.faces[face].class is :trapped(_))
  expect plan.undercuts.flat_map(undercut => undercut.faces).sorted() == trapped
  expect plan.undercuts.map(undercut => (-undercut.area, undercut.faces[0])).is_sorted()
  for undercut in plan.undercuts {
    expect_area(undercut.area, job.mesh, undercut.faces)
    expect undercut.pulls.is_empty() or undercut.faces.all(face => {
      plan.faces[face].piece is :side_action(at) and undercut.pulls.has(plan.side_actions[at].pull)
    })
  }
}

test "each face ends in one piece, and keeps its verdict if that's a half" (seed: u32) {
  job = any_job(seed)
  plan = job.plan()
  for at, action in plan.side_actions {
    expect action.faces == faces_where(job.mesh, face => plan.faces[face].piece == :side_action(at))
    expect action.faces.all(face => plan.faces[face].class is not :trapped(_))
    expect plan.undercuts.any(undercut => undercut.pulls.has(action.pull))
    expect_area(action.area, job.mesh, action.faces)
  }

  for face, verdict in demold.analyze(job.mesh, job.direction, job.min_draft).faces {
    placement = plan.faces[face]
    expect plan.report.faces[face] == verdict
    if placement.piece is :half(half) {
      expect demold.Verdict { half, class: placement.class, draft: placement.draft } == verdict
    }
  }

  trapped = faces_where(job.mesh, face => plan.faces[face].class is :trapped(_))
  short = faces_where(job.mesh, face => plan.faces[face].class is :short_of_draft)
  expect plan.passes() == (trapped + short).is_empty()
  expect_area(plan.trapped_area, job.mesh, trapped)
  expect_area(plan.short_of_draft_area, job.mesh, short)
}

test "an outline is the sides of a side action's faces that don't cancel out" (seed: u32) {
  job = any_job(seed)
  for action in job.plan().side_actions {
    sides = action.faces.flat_map(face => steps(job.mesh.faces[face]))
    traced = action.outline.flat_map(vertices => steps(vertices))
    expect traced.all(step => sides.has(step))

    left = sides + traced.map(((from, to)) => (to, from))
    expect left.sorted() == left.map(((from, to)) => (to, from)).sorted()
  }
}

test "reversing the main direction only swaps the halves" (seed: u32) {
  expect_reverse_to_swap_halves(any_job(seed))
}

test "the same goes with a parting point" (seed: u32) {
  expect_reverse_to_swap_halves(any_job(seed).with_any_point(seed))
}

test "a parting point changes no face's kind of class, and no undercut or side action" (seed: u32) {
  job = any_job(seed)
  (plain, plan) = (job.plan(), job.with_any_point(seed).plan())
  expect plan.undercuts == plain.undercuts and plan.side_actions == plain.side_actions
  for face, verdict in plan.report.faces {
    was = plain.report.faces[face].class
    expect if was is :trapped(_) { verdict.class is :trapped(_) } else { verdict.class == was }
  }
}

fn expect_reverse_to_swap_halves(job: Job) {
  (plan, back) = (job.plan(), Job { ..job, direction: -job.direction }.plan())
  expect back.undercuts == plan.undercuts and back.side_actions == plan.side_actions
  for face, placement in plan.faces {
    piece: Piece = if placement.piece is :half(half) {
      :half(half.opposite())
    } else {
      placement.piece
    }

    expect back.faces[face] == demold.Placement { ..placement, piece }
  }
}
