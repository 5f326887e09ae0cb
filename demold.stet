// Tests whether a solid can be pulled from a two-part mold along a direction.
//
//     mesh = demold.Mesh.new(vertices, faces)
//     ranked = demold.rank(mesh, directions, min_draft_degrees: 1.0)
//     if ranked[0].passes() { draw(ranked[0].parting_loops()) }

pub module

import ./src/axis
import ./src/edges
import ./src/halves
import ./src/mesh as meshes
import ./src/parting
import ./src/plan as plans
import ./src/reach { Pull }
import ./src/report as reports
import ./src/triangle
import ./src/verdicts

// A point or a direction. Make one with `vectors.vec3(x, y, z)`.
pub type Vector = triangle.Vector
pub type Face = edges.Face
pub type Mesh = meshes.Mesh
pub type MeshError = meshes.MeshError
pub type Half = halves.Half
pub type Class = verdicts.Class
pub type Verdict = verdicts.Verdict
pub type PartingEdge = parting.PartingEdge
pub type Report = reports.Report
pub type Undercut = plans.Undercut
pub type SideAction = plans.SideAction
pub type Piece = plans.Piece
pub type Placement = plans.Placement
pub type Plan = plans.Plan

pub type PullError = bad_direction(Vector) | bad_draft(F64) | bad_point(Vector)

pub PullError is Shown {
  fn text(self) -> Text {
    match self {
      :bad_direction(given) => "({given.x}, {given.y}, {given.z}) isn't a direction"
      :bad_draft(given) => "the minimum draft has to be from 0 to 90 degrees, and not {given}"
      :bad_point(given) =>
        "the parting point has to be finite, and not ({given.x}, {given.y}, {given.z})"
    }
  }
}

// Judges every face for a mold that opens along a direction, which may have any length but 0.
// Walls that could go in either half part at the plane through the parting point, if there is one,
// that's square to the direction.
pub fn analyze(
  mesh: Mesh,
  direction: Vector,
  min_draft_degrees: F64,
  parting_point: Vector? = none,
) -> Report fails PullError {
  claim succeeds
    == (0.0 <= min_draft_degrees <= 90.0
      and is_finite_or_none(parting_point)
      and axis.of(direction) is not none)
  claim if succeeds {
    result.faces.size == mesh.faces.size and identical(result.direction, direction)
  }

  claim if succeeds { reports.adds_up(result, mesh) }

  claim if succeeds {
    sides = result.faces.map(verdict => verdict.half)
    parting.separate_halves(result.parting_edges, sides)
      and parting.cover_border(result.parting_edges, mesh, sides)
      and parting.lie_between_their_faces(result.parting_edges, mesh)
      and parting.have_no_repeats(result.parting_edges)
  }

  check_draft(min_draft_degrees)
  check_point(parting_point)
  line = axis.of(direction) else fail :bad_direction(direction)

  along_axis = verdicts.judge_all(mesh, line, min_draft_degrees, parting_point)
  faces = if axis.is_reversed(direction) { verdicts.swap_halves(along_axis) } else { along_axis }
  reports.summarize(mesh, direction, faces)
}

// Returns a report for each direction, with the least trapped area first. A tie goes to the one
// with less area that's short of draft, and then to the one that was given first. Each
// direction has its own plane through the parting point.
pub fn rank(
  mesh: Mesh,
  directions: [Vector],
  min_draft_degrees: F64,
  parting_point: Vector? = none,
) -> List<Report> fails PullError {
  claim succeeds
    == (0.0 <= min_draft_degrees <= 90.0
      and is_finite_or_none(parting_point)
      and every direction in directions { axis.of(direction) is not none })
  claim if succeeds {
    every report in result {
      identical(report, analyze(mesh, report.direction, min_draft_degrees, parting_point))
    }
  }

  claim if succeeds {
    is_permutation(result.map(report => report.direction), directions)
  }

  claim if succeeds {
    every later, report in result {
      every earlier in 0..later { not (result[earlier].trapped_area > report.trapped_area) }
    }
  }

  claim if succeeds {
    every later, report in result {
      every earlier in 0..later {
        if result[earlier].trapped_area == report.trapped_area {
          is_ahead_on_a_tie(result[earlier], report, directions)
        }
      }
    }
  }

  check_draft(min_draft_degrees)
  check_point(parting_point)
  var ranked = List<Report>()
  for direction in directions {
    ranked.push(analyze(mesh, direction, min_draft_degrees, parting_point))
  }

  prove ranked.size == directions.size
    and every at, report in ranked { identical(report.direction, directions[at]) }

  // The sorts are stable, so the first one settles the ties of the second.
  ranked.sort_by(report => report.short_of_draft_area)
  ranked.sort_by(report => report.trapped_area)
  ranked
}

// Finds the undercuts along a main direction, and frees those that it can with side actions. Each
// of those is drawn out along one of the side directions or its reverse, before the halves open.
// The plane through the parting point is square to the main direction.
pub fn plan(
  mesh: Mesh,
  direction: Vector,
  min_draft_degrees: F64,
  side_directions: [Vector],
  parting_point: Vector? = none,
) -> Plan fails PullError {
  claim succeeds
    == (0.0 <= min_draft_degrees <= 90.0
      and is_finite_or_none(parting_point)
      and axis.of(direction) is not none
      and every side in side_directions { axis.of(side) is not none })
  claim if succeeds {
    identical(result.report, analyze(mesh, direction, min_draft_degrees, parting_point))
  }

  claim if succeeds {
    plans.groups_trapped_faces(result) and plans.lists_each_face_once(result)
  }

  claim if succeeds {
    plans.frees_what_it_says(result) and plans.adds_up(result, mesh)
  }

  claim if succeeds {
    result.faces.size == mesh.faces.size and every face in 0..mesh.faces.size {
      plans.is_justified(result, mesh, face, min_draft_degrees)
    }
  }

  report = analyze(mesh, direction, min_draft_degrees, parting_point)
  plans.make(mesh, report, pulls_along(side_directions), min_draft_degrees)
}

internal fn pulls_along(directions: [Vector]) -> List<Pull> fails PullError {
  claim succeeds == every direction in directions { axis.of(direction) is not none }

  var pulls = List<Pull>()
  for direction in directions {
    pull = Pull.of(direction) else fail :bad_direction(direction)
    pulls += [pull, pull.reversed()]
  }

  pulls
}

fn check_draft(degrees: F64) fails PullError {
  if not (0.0 <= degrees <= 90.0) { fail :bad_draft(degrees) }
}

fn check_point(point: Vector?) fails PullError {
  if point is some(given) and not given.is_finite() { fail :bad_point(given) }
}

spec fn is_finite_or_none(point: Vector?) -> Bool {
  given = point else return true
  given.x.is_finite() and given.y.is_finite() and given.z.is_finite()
}

spec fn is_ahead_on_a_tie(ahead: Report, behind: Report, directions: [Vector]) -> Bool {
  not (ahead.short_of_draft_area > behind.short_of_draft_area)
    and if ahead.short_of_draft_area == behind.short_of_draft_area {
      appears_before(directions, ahead.direction, behind.direction)
    }
}
