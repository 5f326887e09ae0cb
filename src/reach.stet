// What a side action with one pull can take, and has taken.
//
// To take a wall, it has to take all that it would slide over. So a wall is closed to it if any
// wall ahead is. That's worked out by spreading back from each face as it's closed, which visits a
// face only once, however many undercuts need it.

import parallel
import ./axis
import ./blocking
import ./box_tree { Pool }
import ./halves { Half }
import ./locks
import ./mesh { Mesh }
import ./shadow { Shadow }
import ./triangle { Vector }

// A side action moves as one of the halves would, in a mold that opened along its direction's axis.
pub data Pull { direction: Vector, axis: Vector, half: Half }

// Returns none if the direction is zero or isn't finite.
pub fn Pull.of(direction: Vector) -> Pull? {
  half: Half = if axis.is_reversed(direction) { :backward } else { :forward }
  Pull { direction, axis: try axis.of(direction), half }
}

// Negating the direction would turn its 0s into -0s.
pub fn Pull.reversed(self) -> Pull {
  Pull { direction: Vector.zero() - @direction, axis: @axis, half: @half.opposite() }
}

// It has a length of 1.
pub fn Pull.vector(self) -> Vector { @half.pull(@axis) }

// A sliver is closed, since it only goes with its host.
pub type Standing = closed | open | taken

pub type Reach {
  pub readonly pull: Pull,
  pub readonly standings: List<Standing>,
  // The walls that are open, and some that no longer are.
  pool: Pool,
}

pub fn Reach.new(solid: Mesh, pull: Pull) -> Reach {
  standings = parallel.filled_by(solid.faces.size, face => {
    if can_take(solid, face, pull) { Standing.open } else { Standing.closed }
  })

  pool = solid.tree.pool_of(face => standings[face] is :open and is_wall(solid, face, pull))
  blocked = solid.faces_where(face => standings[face] is :closed)
  var reach = Reach { pull, standings, pool }
  _ = reach.spread(solid, blocked, :closed)
  reach
}

// Takes some faces, and all that they bring. It returns those that it didn't have yet.
pub fn Reach.take_all(edit self, solid: Mesh, faces: [Size]) -> List<Size> {
  require every face in faces { @standings[face] is not :closed }

  @settle(solid, faces, :taken)
}

// Gives up some faces, and all that would bring them.
pub fn Reach.close(edit self, solid: Mesh, faces: [Size]) { _ = @settle(solid, faces, :closed) }

// Gives a standing to those of the faces that are open, and returns all that this changes.
fn Reach.settle(edit self, solid: Mesh, faces: [Size], standing: Standing) -> List<Size> {
  changed = faces.filter(face => @standings[face] is :open)
  for face in changed { @standings[face] = standing }
  changed + @spread(solid, changed, standing)
}

// Passes some faces' standing on to the open walls in line with them, and returns those walls.
// Being taken spreads ahead, and being closed spreads back.
fn Reach.spread(edit self, solid: Mesh, faces: [Size], standing: Standing) -> List<Size> {
  half = if standing is :taken { @pull.half } else { @pull.half.opposite() }
  var leaders = faces.filter(face => is_wall(solid, face, @pull)), changed = List<Size>()
  while leaders.pop() is some(leader) {
    for face in locks.take_followers(leader, half, edit @pool, solid, @pull.axis) {
      if @standings[face] is not :open { continue }
      @standings[face] = standing
      leaders.push(face)
      changed.push(face)
    }
  }

  changed
}

fn can_take(solid: Mesh, face: Size, pull: Pull) -> Bool {
  solid.hosts[face] is none
    and (solid.triangles[face].normal.dot(pull.vector()) > 0.0 or is_wall(solid, face, pull))
    and blocking.find_blocker(solid, face, pull.vector()) is none
}

// As with the halves, slivers take no part in sliding.
fn is_wall(solid: Mesh, face: Size, pull: Pull) -> Bool {
  solid.hosts[face] is none and Shadow(solid.triangles[face], pull.axis, solid.tolerance).is_wall
}
