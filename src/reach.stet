// What a side action with one pull can take, and has taken.
//
// To take a wall, it has to take all that it would slide over. So a wall is closed to it if any
// wall ahead is. That's worked out by spreading back from each face as it's closed, which visits a
// face only once, however many undercuts need it.

import parallel
import ./axis
import ./blocking
import ./box_tree { Pool }
import ./halves { Half }
import ./locks
import ./mesh { Mesh }
import ./shadow { Shadow }
import ./triangle { Vector }

// A search of a pool uses one core, so the wanted faces are shared out among this many.
const search_count = 4

// A side action moves as one of the halves would, in a mold that opened along its direction's axis.
pub data Pull { direction: Vector, axis: Vector, half: Half }

// Returns none if the direction is zero or isn't finite.
pub fn Pull.of(direction: Vector) -> Pull? {
  half: Half = if axis.is_reversed(direction) { :backward } else { :forward }
  Pull { direction, axis: try axis.of(direction), half }
}

// Negating the direction would turn its 0s into -0s.
pub fn Pull.reversed(self) -> Pull {
  Pull { direction: Vector.zero() - @direction, axis: @axis, half: @half.opposite() }
}

// It has a length of 1.
pub fn Pull.vector(self) -> Vector { @half.pull(@axis) }

// A sliver is closed, since it only goes with its host.
pub type Standing = closed | open | taken

pub type Reach {
  pub readonly pull: Pull,
  pub readonly standings: List<Standing>,
  // The walls that are open, and some that no longer are.
  pool: Pool,
}

// The faces that a search found the pull could take, and the walls that those would bring.
data Search { free: List<Size>, brought: List<Size> }

// Only the wanted faces and what they'd bring are looked at, and the rest are closed.
pub fn Reach.new(solid: Mesh, pull: Pull, wanted: [Size]) -> Reach {
  var is_unmet = parallel.filled_by(solid.faces.size, face => is_wall(solid, face, pull))
  for face in wanted { is_unmet[face] = false }

  unmet = solid.tree.pool_of(face => is_unmet[face])
  searches = parallel.filled_by(search_count, at => {
    (start, end) = (wanted.size * at / search_count, wanted.size * (at + 1) / search_count)
    look_ahead(solid, pull, wanted[start..end], unmet)
  })

  var standings = List.filled(solid.faces.size, Standing.closed), met = copy wanted
  for search in searches {
    for face in search.free { standings[face] = :open }
    met += search.brought
  }

  blocked = met.filter(face => standings[face] is :closed)
  var pool = solid.tree.pool_of(face => standings[face] is :open and is_wall(solid, face, pull))
  _ = spread(:closed, blocked, edit standings, edit pool, solid, pull)
  Reach { pull, standings, pool }
}

// Takes some faces, and all that they bring. It returns those that it didn't have yet.
pub fn Reach.take_all(edit self, solid: Mesh, faces: [Size]) -> List<Size> {
  require every face in faces { @standings[face] is not :closed }

  @settle(solid, faces, :taken)
}

// Gives up some faces, and all that would bring them.
pub fn Reach.close(edit self, solid: Mesh, faces: [Size]) { _ = @settle(solid, faces, :closed) }

// Gives a standing to those of the faces that are open, and returns all that this changes.
fn Reach.settle(edit self, solid: Mesh, faces: [Size], standing: Standing) -> List<Size> {
  changed = faces.filter(face => @standings[face] is :open)
  for face in changed { @standings[face] = standing }
  spread(standing, changed, edit @standings, edit @pool, solid, @pull)
}

// Follows some faces to the walls of a pool that they'd bring, and stops where the pull is blocked.
fn look_ahead(solid: Mesh, pull: Pull, faces: [Size], take unmet: Pool) -> Search {
  var search = Search { free: [], brought: [] }, wave = copy faces
  while not wave.is_empty() {
    free = parallel.filter(wave, face => can_take(solid, face, pull))
    wave = []
    for face in free {
      if not is_wall(solid, face, pull) { continue }
      wave += locks.take_followers(face, pull.half, edit unmet, solid, pull.axis, _ => false)
    }

    search.free += free
    search.brought.extend(wave)
  }

  search
}

// Passes some faces' standing on to the open walls in line with them, and returns all of those
// faces. Being taken spreads ahead, and being closed spreads back.
fn spread(
  standing: Standing,
  take faces: List<Size>,
  edit standings: [Standing],
  edit pool: Pool,
  solid: Mesh,
  pull: Pull,
) -> List<Size> {
  half = if standing is :taken { pull.half } else { pull.half.opposite() }

  // Going in order empties a wide wall's pool soonest, which spares the later searches.
  var done = 0
  while faces.get(done) is some(leader) {
    if is_wall(solid, leader, pull) {
      found = locks.take_followers(
        leader,
        half,
        edit pool,
        solid,
        pull.axis,
        face => standings[face] is not :open,
      )
      followers = found.filter(face => standings[face] is :open)
      for face in followers { standings[face] = standing }
      faces += followers
    }

    done += 1
  }

  faces
}

fn can_take(solid: Mesh, face: Size, pull: Pull) -> Bool {
  solid.hosts[face] is none
    and (solid.triangles[face].normal.dot(pull.vector()) > 0.0 or is_wall(solid, face, pull))
    and blocking.find_blocker(solid, face, pull.vector()) is none
}

// As with the halves, slivers take no part in sliding.
fn is_wall(solid: Mesh, face: Size, pull: Pull) -> Bool {
  solid.hosts[face] is none and Shadow(solid.triangles[face], pull.axis, solid.tolerance).is_wall
}
