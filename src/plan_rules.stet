// The terms in which a plan's claims are stated.

part of plan

// Whether each trapped face is in just one undercut, which has no other faces, and the undercuts
// are in order of area.
pub spec fn groups_trapped_faces(plan: Plan) -> Bool {
  (every face, verdict in plan.report.faces {
    (verdict.class is :trapped(_)) == any undercut in plan.undercuts { undercut.faces.has(face) }
  })
    and every later, undercut in plan.undercuts {
      every earlier in 0..later {
        not (plan.undercuts[earlier].area < undercut.area)
          and every face in undercut.faces { not plan.undercuts[earlier].faces.has(face) }
      }
    }
}

// Whether each side action lists just the faces that end in it.
pub spec fn lists_each_face_once(plan: Plan) -> Bool {
  every at, action in plan.side_actions {
    every face, placement in plan.faces {
      action.faces.has(face) == (placement.piece is :side_action(own) and own == at)
    }
  }
}

// Whether an undercut that has pulls has all of its faces in side actions with those pulls.
pub spec fn frees_what_it_says(plan: Plan) -> Bool {
  every undercut in plan.undercuts {
    undercut.pulls.is_empty() or every face in undercut.faces {
      face < plan.faces.size
        and plan.faces[face].piece is :side_action(at)
        and at < plan.side_actions.size
        and any pull in undercut.pulls { identical(pull, plan.side_actions[at].pull) }
    }
  }
}

pub spec fn adds_up(plan: Plan, solid: Mesh) -> Bool {
  if plan.faces.size != solid.faces.size { return false }

  all = range_list(0, solid.faces.size)
  (every undercut in plan.undercuts { is_area_of(undercut.area, undercut.faces, solid) })
    and (every action in plan.side_actions { is_area_of(action.area, action.faces, solid) })
    and is_area_of(
      plan.trapped_area,
      all.filter(face => plan.faces[face].class is :trapped(_)),
      solid,
    )
    and is_area_of(
      plan.short_of_draft_area,
      all.filter(face => plan.faces[face].class is :short_of_draft),
      solid,
    )
}

// What a placement says about a face.
pub spec fn is_justified(plan: Plan, solid: Mesh, face: Int, min_draft: F64) -> Bool {
  count = solid.faces.size
  if not (0 <= face < count and plan.faces.size == count and plan.report.faces.size == count) {
    return false
  }

  (placement, verdict) = (plan.faces[face], plan.report.faces[face])
  match placement.piece {
    :half(half) => half == verdict.half
      and placement.class == verdict.class
      and identical(placement.draft, verdict.draft)
    :side_action(at) => at < plan.side_actions.size
      and Pull.of(plan.side_actions[at].pull) is some(pull)
      and if solid.hosts[face] is some(host) {
        placement.class is :sliver and plan.faces.get(host)?.piece == placement.piece
      } else {
        is_taken_by(pull, plan.faces, solid, face, min_draft)
      }
  }
}

// Whether a face suits its side action, has the class that its draft gives it there, and only has
// faces of that side action ahead of it.
spec fn is_taken_by(
  pull: Pull,
  faces: [Placement],
  solid: Mesh,
  face: Int,
  min_draft: F64,
) -> Bool {
  if not (0 <= face < min(faces.size, solid.faces.size)) { return false }

  own = faces[face]
  has_draft = own.draft >= min_draft - min(min_draft, 1.0) / 1000.0
  reach.suits(solid, face, pull)
    and identical(own.draft, drafts.of(solid.triangles[face].normal, pull.vector()))
    and (if has_draft { own.class is :releases } else { own.class is :short_of_draft })
    and every other, ahead in faces {
      ahead.piece == own.piece or not reach.slides_over(solid, face, other, pull.half, pull)
    }
}

pub proof fn ignores_the_halves(
  solid: Mesh,
  one: Report,
  other: Report,
  pulls: [Pull],
  min_draft: F64,
) {
  require one.faces.size == solid.faces.size, other.faces.size == solid.faces.size
  require every face, verdict in one.faces {
    (other.faces[face].class is :trapped(_)) == (verdict.class is :trapped(_))
  }

  claim if make(solid, one, pulls, min_draft) returns first {
    if make(solid, other, pulls, min_draft) returns second {
      identical(first.undercuts, second.undercuts)
        and identical(first.side_actions, second.side_actions)
    }
  }

  prove identical(
    one.faces.map(verdict => verdict.class is :trapped(_)),
    other.faces.map(verdict => verdict.class is :trapped(_)),
  )
}
