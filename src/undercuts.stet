// Groups the trapped faces into undercuts.

import graph { UnionFind }
import ./mesh { Mesh }
import ./triangle { Corner, Vector }

// An edge's lower vertex, and then its higher one.
type Edge = (Int, Int)

// Where an edge lies.
data Segment { start: Vector, along: Vector, length: F64 }

// The trapped faces and the slivers along each edge. A mesh's `neighbors` won't do, since where
// four faces share an edge it pairs them by their order.
type Meetings = Map<Edge, List<Size>>

// Returns each undercut's faces. They're in order, as the trapped faces have to be. The largest
// comes first, and a tie goes to the one with the lowest face.
pub fn find(solid: Mesh, trapped: [Size]) -> List<List<Size>> {
  claim every face in trapped {
    any patch in result { patch.has(face) }
  }

  claim every patch in result {
    not patch.is_empty() and every face in patch { trapped.has(face) }
  }

  claim every later, patch in result {
    every earlier in 0..later {
      every face in patch { not result[earlier].has(face) }
    }
  }

  claim every later, patch in result {
    every earlier in 0..later { not (solid.area_of(result[earlier]) < solid.area_of(patch)) }
  }

  labels = label_patches(solid, trapped)
  trapped.group_by(face => labels[face]).values().sorted_by(patch => -solid.area_of(patch))
}

// Returns a number for each face, which is the same for trapped faces that are joined.
fn label_patches(solid: Mesh, trapped: [Size]) -> List<Size> {
  var meetings = Meetings()
  for face in solid.faces_where(face => solid.hosts[face] is not none) + trapped {
    for corner in 0..3 {
      meetings.get_or_insert(edge_of(solid, face, corner), []).push(face)
    }
  }

  var joined = UnionFind()
  for face in trapped {
    for corner in 0..3 {
      for other in faces_along(solid, face, corner, meetings) {
        if solid.hosts[other] is none { _ = joined.union(face, other) }
      }
    }
  }

  joined.labels(solid.faces.size)
}

// Returns the faces that lie along one of a face's edges, with nothing but slivers in between. A
// seam of them can run on past the edge's ends, and what it touches there is left out.
fn faces_along(solid: Mesh, face: Size, corner: Corner, meetings: Meetings) -> List<Size> {
  nearest = meetings[edge_of(solid, face, corner)]
  if nearest.all(other => solid.hosts[other] is none) { return nearest }

  own = segment_of(solid, face, corner)
  reached = graph.reachable(nearest, other => {
    var beyond = List<Size>()
    if solid.hosts[other] is none { return beyond }

    for side in 0..3 {
      if own.is_beside(segment_of(solid, other, side), solid.tolerance) {
        beyond.extend(meetings[edge_of(solid, other, side)])
      }
    }

    beyond
  })

  reached.keys()
}

// Whether the side of a nearby sliver runs along this edge, and doesn't just meet its end.
fn Segment.is_beside(self, side: Segment, tolerance: F64) -> Bool {
  // So short an edge is only a point, and has no direction to follow.
  if @length <= 2.0 * tolerance {
    middle = @point_at(@length / 2.0)
    nearest = side.point_at(side.position_of(middle).clamp(0.0, side.length))
    return (nearest - middle).length() <= 2.0 * tolerance
  }

  (from, to) = (@position_of(side.start), @position_of(side.point_at(side.length)))
  min(max(from, to), @length) - max(min(from, to), 0.0) > tolerance
}

fn Segment.point_at(self, position: F64) -> Vector { @start + @along * position }

fn Segment.position_of(self, point: Vector) -> F64 { (point - @start).dot(@along) }

fn segment_of(solid: Mesh, face: Size, corner: Corner) -> Segment {
  shape = solid.triangles[face]
  edge = shape.edges()[corner]
  Segment { start: shape.corners[corner], along: edge.normalize_or_zero(), length: edge.length() }
}

fn edge_of(solid: Mesh, face: Size, corner: Corner) -> Edge {
  (from, to) = (solid.faces[face][corner], solid.faces[face][(corner + 1) % 3])
  (min(from, to), max(from, to))
}
