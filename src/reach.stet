// What a side action with one pull can take, and has taken.
//
// To take a sheer face, it has to take all that it would slide over. So such a face is closed to it
// if any that's ahead is. That's worked out by spreading back from each face as it's closed, which
// visits a face only once, however many undercuts need it.
//
// A sheer slope slides, and is slid over, as a wall is. But it can only be taken if it looks toward
// the pull.

part reach_rules

import parallel
import ./axis
import ./blocking
import ./box_tree { Pool }
import ./halves { Half }
import ./kinds
import ./locks
import ./mesh { Mesh }
import ./triangle { Vector }

// A search of a pool uses one core, so the wanted faces are shared out among this many.
const search_count = 4

// A side action moves as one of the halves would, in a mold that opened along its direction's axis.
pub type Pull { pub readonly direction: Vector, pub readonly axis: Vector, pub readonly half: Half }
  claim identical(axis.of(@direction), some(@axis))
  claim (@half is :backward) == axis.is_reversed(@direction)

// Returns none if the direction is zero or isn't finite.
pub fn Pull.of(direction: Vector) -> Pull? {
  claim (result is none) == (axis.of(direction) is none)
  claim if result is some(pull) { identical(pull.direction, direction) }

  half: Half = if axis.is_reversed(direction) { :backward } else { :forward }
  Pull { direction, axis: try axis.of(direction), half }
}

// Negating the direction would turn its 0s into -0s.
pub fn Pull.reversed(self) -> Pull {
  claim result.direction == -@direction

  proof axis.is_shared_with_reverse(@direction, Vector.zero() - @direction)
  Pull { direction: Vector.zero() - @direction, axis: @axis, half: @half.opposite() }
}

// It has a length of 1.
pub fn Pull.vector(self) -> Vector { @half.pull(@axis) }

// A sliver is closed, since it only goes with its host.
pub type Standing = closed | open | taken

pub type Reach {
  pub readonly pull: Pull,
  pub readonly standings: List<Standing>,
  // The sheer faces that are open, and some that no longer are.
  pool: Pool,
}

// The faces that a search found the pull could take, and the sheer faces that those would bring.
data Search { free: List<Size>, brought: List<Size> }

// Only the wanted faces and what they'd bring are looked at, and the rest are closed.
pub fn Reach.new(solid: Mesh, pull: Pull, wanted: [Size]) -> Reach {
  claim result.is_sound(solid) and identical(result.pull, pull)
  claim every standing in result.standings { standing is not :taken }

  var (standings, met) = explore(solid, pull, wanted)
  blocked = met.filter(face => standings[face] is :closed)
  var pool = solid.tree.pool_of(face => standings[face] is :open and is_sheer(solid, face, pull))
  proof locks.sliding_is_mutual(solid, pull.half, pull.axis)
  _ = spread(:closed, blocked, edit standings, edit pool, solid, pull)
  Reach { pull, standings, pool }
}

// Takes some faces, and all that they bring. It returns those that it didn't have yet.
pub fn Reach.take_all(edit self, solid: Mesh, faces: [Size]) -> List<Size> {
  require every face in faces { @standings[face] is not :closed }
  proved require @is_sound(solid)

  claim @is_sound(solid) and identical(@pull, old @pull)
  claim were_settled(result, :taken, old @standings, @standings)
  claim every face in faces { @standings[face] is :taken }

  @settle(solid, faces, :taken)
}

// Gives up some faces, and all that would bring them.
pub fn Reach.close(edit self, solid: Mesh, faces: [Size]) {
  proved require @is_sound(solid)

  claim @is_sound(solid) and identical(@pull, old @pull)
  claim every face, standing in @standings {
    standing == (old @standings)[face] or (standing is :closed and (old @standings)[face] is :open)
  }

  claim every face in faces { @standings.get(face) != :open }

  _ = @settle(solid, faces, :closed)
}

// Returns, for each face, whether it's open and would stay so if the pull gave up some open ones.
pub fn Reach.open_without(self, solid: Mesh, faces: [Size]) -> List<Bool> {
  require @standings.size == solid.faces.size

  var standings = copy @standings
  mark(faces, :closed, edit standings)

  // A new pool has no stale faces, and is often empty, which makes the searches quick.
  var pool = solid.tree.pool_of(face => standings[face] is :open and is_sheer(solid, face, @pull))
  _ = spread(:closed, faces, edit standings, edit pool, solid, @pull)
  standings.map(standing => standing is :open)
}

// Gives a standing to those of the faces that are open, and returns all that this changes.
fn Reach.settle(edit self, solid: Mesh, faces: [Size], standing: Standing) -> List<Size> {
  proved require @is_sound(solid), standing is not :open

  claim @is_sound(solid) and identical(@pull, old @pull)
  claim were_settled(result, standing, old @standings, @standings)
  claim every face in faces { @standings.get(face) != :open }

  proof locks.sliding_is_mutual(solid, @pull.half, @pull.axis)
  changed = faces.filter(face => @standings[face] is :open)
  mark(changed, standing, edit @standings)
  spread(standing, changed, edit @standings, edit @pool, solid, @pull)
}

// Returns standings in which a face is open if it's wanted or brought, and the pull can take it. It
// also returns all the faces that it looked at.
fn explore(solid: Mesh, pull: Pull, wanted: [Size]) -> (List<Standing>, List<Size>) {
  claim are_explored(result.0, result.1, solid, pull)

  var is_unmet = parallel.filled_by(solid.faces.size, face => is_sheer(solid, face, pull))
  for face in wanted {
    invariant every other, flag in is_unmet {
      flag or wanted.has(other) or not is_judged_sheer(solid, other, pull.axis)
    }

    is_unmet[face] = false
  }

  unmet = solid.tree.pool_of(face => is_unmet[face])
  searches = parallel.filled_by(search_count, at => {
    (start, end) = (wanted.size * at / search_count, wanted.size * (at + 1) / search_count)
    look_ahead(solid, pull, wanted[start..end], unmet)
  })

  prove every face in 0..solid.faces.size {
    not is_judged_sheer(solid, face, pull.axis)
      or wanted.has(face)
      or solid.tree.has_in(unmet, face)
  }

  prove every search in searches {
    every face in search.free {
      suits(solid, face, pull) and has_met_all(face, search.brought, unmet, solid, pull)
    }
  }

  var standings = List.filled(solid.faces.size, Standing.closed), met = copy wanted
  for search in searches {
    invariant are_explored(standings, met, solid, pull) and every face in wanted { met.has(face) }

    mark(search.free, :open, edit standings)
    met += search.brought
  }

  (standings, met)
}

// Follows some faces to those of a pool that they'd bring, and stops where the pull is blocked.
fn look_ahead(solid: Mesh, pull: Pull, faces: [Size], take unmet: Pool) -> Search {
  claim every face in result.free {
    suits(solid, face, pull) and has_met_all(face, result.brought, old unmet, solid, pull)
  }

  var search = Search { free: [], brought: [] }, wave = copy faces
  while not wave.is_empty() {
    // Each wave keeps what the search claims of the faces that it has found so far.
    invariant every face in search.free {
      suits(solid, face, pull) and has_met_all(face, search.brought, old unmet, solid, pull)
    }

    free = parallel.filter(wave, face => can_take(solid, face, pull))
    start = search.brought.size
    for face in free {
      invariant every leader in search.free {
        suits(solid, leader, pull) and has_met_all(leader, search.brought, old unmet, solid, pull)
      }

      invariant every other in 0..solid.faces.size {
        if solid.tree.has_in(old unmet, other) {
          solid.tree.has_in(unmet, other) or search.brought.has(other)
        }
      }

      if is_sheer(solid, face, pull) {
        search.brought += locks.take_followers(
          face,
          pull.half,
          edit unmet,
          solid,
          pull.axis,
          _ => false,
        )
      }

      search.free.push(face)
    }

    wave = copy search.brought[start..]
  }

  search
}

// Passes some faces' standing on to the open, sheer faces in line with them, and returns all of
// those faces. Being taken spreads ahead, and being closed spreads back.
fn spread(
  standing: Standing,
  take faces: List<Size>,
  edit standings: [Standing],
  edit pool: Pool,
  solid: Mesh,
  pull: Pull,
) -> List<Size> {
  proved require standing is not :open, has_open_sheer_faces(pool, standings, solid, pull)
  proved require every face in faces { standings.get(face) == standing }

  spec way = if standing is :taken { pull.half } else { pull.half.opposite() }
  claim has_open_sheer_faces(pool, standings, solid, pull)
  claim has_spread(standing, old faces, result, old standings, standings)
  claim every leader in result { has_settled_all(leader, way, standings, solid, pull) }

  half = if standing is :taken { pull.half } else { pull.half.opposite() }

  // Going in order empties a wide side's pool soonest, which spares the later searches.
  var done = 0
  while faces.get(done) is some(leader) {
    invariant 0 <= done <= faces.size and has_open_sheer_faces(pool, standings, solid, pull)

    // The list is both the answer so far and the queue of leaders.
    invariant has_spread(standing, old faces, faces, old standings, standings)
    invariant every at in 0..done { has_settled_all(faces[at], half, standings, solid, pull) }

    if is_sheer(solid, leader, pull) {
      found = locks.take_followers(
        leader,
        half,
        edit pool,
        solid,
        pull.axis,
        face => standings[face] is not :open,
      )
      followers = found.filter(face => standings[face] is :open)
      mark(followers, standing, edit standings)
      faces += followers
    }

    done += 1
  }

  faces
}

fn mark(faces: [Size], standing: Standing, edit standings: [Standing]) {
  claim every face, now in standings {
    now == if faces.has(face) { standing } else { (old standings)[face] }
  }

  for face in faces { standings[face] = standing }
}

fn can_take(solid: Mesh, face: Size, pull: Pull) -> Bool {
  claim if result { suits(solid, face, pull) }

  solid.hosts[face] is none
    and (solid.triangles[face].normal.dot(pull.vector()) > 0.0
      or kinds.is_wall(solid.triangles[face], pull.axis, solid.tolerance))
    and blocking.find_blocker(solid, face, pull.vector()) is none
}

// As with the halves, slivers take no part in sliding.
fn is_sheer(solid: Mesh, face: Size, pull: Pull) -> Bool {
  claim result == is_judged_sheer(solid, face, pull.axis)

  solid.hosts[face] is none and kinds.is_sheer(solid.triangles[face], pull.axis, solid.tolerance)
}
