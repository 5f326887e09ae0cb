// Says which side of the parting plane a face is on.

import ./halves { Half }
import ./mesh { Mesh }
import ./triangle { Vector }

// The plane runs through the point, square to the axis, which has a length of 1. It returns none
// for a face that crosses the plane, or stays within the tolerance of it.
pub fn side_of(solid: Mesh, face: Size, axis: Vector, point: Vector) -> Half? {
  claim every half: Half {
    (result == half) == is_on_side(half, solid, face, axis, point)
  }

  // The mesh's triangles have been centered, so they're not where the point is measured from.
  heights = solid.faces[face].map(vertex => (solid.vertices[vertex] - point).dot(axis))
  reaches_ahead = heights.any(height => height > solid.tolerance)
  reaches_behind = heights.any(height => height < -solid.tolerance)
  if reaches_ahead == reaches_behind { return none }
  if reaches_ahead { :forward } else { :backward }
}

// Whether a face is ahead of the plane, for the forward half, or behind it, for the backward half.
pub spec fn is_on_side(half: Half, solid: Mesh, face: Int, axis: Vector, point: Vector) -> Bool {
  opaque

  if not (0 <= face < solid.faces.size) { return false }

  corners = solid.faces[face]
  (any vertex in corners { is_past(half, solid, vertex, axis, point) })
    and every vertex in corners { not is_past(half.opposite(), solid, vertex, axis, point) }
}

spec fn is_past(half: Half, solid: Mesh, vertex: Int, axis: Vector, point: Vector) -> Bool {
  if not (0 <= vertex < solid.vertices.size) { return false }

  height = (solid.vertices[vertex] - point).dot(axis)
  if half is :forward { height > solid.tolerance } else { height < -solid.tolerance }
}
