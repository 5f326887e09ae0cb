// Says which side of the parting plane a face is on.

import ./halves { Half }
import ./mesh { Mesh }
import ./triangle { Vector }

// The plane runs through the point, square to the axis, which has a length of 1. It returns none
// for a face that crosses the plane, or stays within the tolerance of it.
pub fn side_of(solid: Mesh, face: Size, axis: Vector, point: Vector) -> Half? {
  // The mesh's triangles have been centered, so they're not where the point is measured from.
  heights = solid.faces[face].map(vertex => (solid.vertices[vertex] - point).dot(axis))
  reaches_ahead = heights.any(height => height > solid.tolerance)
  reaches_behind = heights.any(height => height < -solid.tolerance)
  if reaches_ahead == reaches_behind { return none }
  if reaches_ahead { :forward } else { :backward }
}
