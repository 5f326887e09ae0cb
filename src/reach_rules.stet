// The terms in which the claims on a pull's reach are stated.

part of reach

// Whether a face looks toward a pull or is a wall along it, and has nothing in its way.
pub spec fn suits(solid: Mesh, face: Int, pull: Pull) -> Bool {
  0 <= face < solid.faces.size
    and solid.hosts[face] is none
    and (solid.triangles[face].normal.dot(pull.vector()) > 0.0
      or kinds.is_wall_face(solid, face, pull.axis))
    and blocking.is_free(solid, face, pull.vector())
}

// Whether something that moves one way along a pull's axis slides from one sheer face over
// another.
pub spec fn slides_over(solid: Mesh, face: Int, other: Int, half: Half, pull: Pull) -> Bool {
  is_judged_sheer(solid, face, pull.axis)
    and is_judged_sheer(solid, other, pull.axis)
    and locks.is_seen_to_slide_over(solid, face, other, half, pull.axis)
}

// Whether a face is sheer, and isn't a sliver.
pub spec fn is_judged_sheer(solid: Mesh, face: Int, line: Vector) -> Bool {
  0 <= face < solid.faces.size
    and solid.hosts[face] is none
    and kinds.is_sheer_face(solid, face, line)
}

// Whether each face that isn't closed suits the pull. Also, no sheer face that's ahead of an open
// one is closed, and all that are ahead of a taken one are taken.
pub spec fn Reach.is_sound(self, solid: Mesh) -> Bool {
  has_open_sheer_faces(@pool, @standings, solid, @pull) and every face, standing in @standings {
    standing is :closed
      or (suits(solid, face, @pull) and every other, ahead in @standings {
        if slides_over(solid, face, other, @pull.half, @pull) {
          ahead is :taken or ahead == standing
        }
      })
  }
}

spec fn has_open_sheer_faces(pool: Pool, standings: [Standing], solid: Mesh, pull: Pull) -> Bool {
  standings.size == solid.faces.size and every face, standing in standings {
    if standing is :open and is_judged_sheer(solid, face, pull.axis) {
      solid.tree.has_in(pool, face)
    }
  }
}

// Whether the only change is that the listed faces were open, and now have one standing.
pub spec fn were_settled(
  faces: [Size],
  standing: Standing,
  before: [Standing],
  after: [Standing],
) -> Bool {
  before.size == after.size
    and (every face in faces { face < after.size })
    and every face, now in after {
      if faces.has(face) { before[face] is :open and now == standing } else { now == before[face] }
    }
}

// Whether a standing has gone from the first faces to the rest, which were open, and to no others.
spec fn has_spread(
  standing: Standing,
  first: [Size],
  all: [Size],
  before: [Standing],
  after: [Standing],
) -> Bool {
  before.size == after.size
    and (every face in first { all.has(face) })
    and (every face in all { face < after.size })
    and every face, now in after {
      if all.has(face) {
        now == standing and (first.has(face) or before[face] is :open)
      } else {
        now == before[face]
      }
    }
}

spec fn has_settled_all(
  leader: Int,
  half: Half,
  standings: [Standing],
  solid: Mesh,
  pull: Pull,
) -> Bool {
  every face, standing in standings {
    standing is not :open or not slides_over(solid, leader, face, half, pull)
  }
}

// Whether each open face suits the pull, and all that it slides over have been met.
spec fn are_explored(standings: [Standing], met: [Size], solid: Mesh, pull: Pull) -> Bool {
  standings.size == solid.faces.size and every face, standing in standings {
    standing is :closed
      or (standing is :open and suits(solid, face, pull) and every other in 0..solid.faces.size {
        if slides_over(solid, face, other, pull.half, pull) { met.has(other) }
      })
  }
}

spec fn has_met_all(leader: Int, met: [Size], pool: Pool, solid: Mesh, pull: Pull) -> Bool {
  every face in 0..solid.faces.size {
    if solid.tree.has_in(pool, face) and slides_over(solid, leader, face, pull.half, pull) {
      met.has(face)
    }
  }
}
