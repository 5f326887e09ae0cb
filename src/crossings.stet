// Finds the places on a face that are beside the faces that pass through it.
//
// Those faces divide it into patches, each of which is buried in other shells or isn't. A patch may
// be any small part of the face, but it always runs along one of them.

import ./box_tree { BoxTree }
import ./region { Plane, Region }
import ./triangle { Triangle, Vector }

// Returns a point in each patch that's wider than the tolerance, or none if nothing meets the face.
// Only the faces that pass the test are counted.
pub fn spots_beside(
  shape: Triangle,
  triangles: [Triangle],
  tree: BoxTree,
  tolerance: F64,
  counts: fn(Size) -> Bool,
) -> List<Vector> {
  if shape.area == 0.0 { return [] }

  near = around_face(shape, tolerance)
  var spots = List<Vector>()
  for other in tree.filter(near, counts) {
    for distance in [-tolerance / 2.0, tolerance / 2.0] {
      (from, to) = line_beside(triangles[other], distance, shape, near) else continue

      // Other faces cut the line into stretches, and each of those is in one patch.
      along = (to - from).normalize() else continue
      tube = around_line(from, to, along, shape.normal, tolerance / 4.0)
      var cuts: List<F64> = [0.0, (to - from).length()]
      for cutter in tree.filter(tube, counts) {
        cuts += tube.piece_of(triangles[cutter]).map(point => (point - from).dot(along))
      }

      cuts.sort()
      cuts.dedup()
      for at in 1..cuts.size { spots.push(from + along * ((cuts[at - 1] + cuts[at]) / 2.0)) }
    }
  }

  spots
}

// Returns the ends of the line on a face that's some distance in front of another, as far as that
// one's near it.
fn line_beside(other: Triangle, distance: F64, shape: Triangle, near: Region) -> (Vector, Vector)? {
  [a, b] = Plane.past(other.corners[0], other.normal, distance).crossings(shape) else return none
  length = (b - a).length_squared()
  shares = near.piece_of(other).map(point => (point - a).dot(b - a) / length)
  (start, end) = (max(try shares.min(), 0.0), min(try shares.max(), 1.0))
  if start < end { (a.mix(b, start), a.mix(b, end)) } else { none }
}

fn around_face(shape: Triangle, reach: F64) -> Region {
  [a, b, c] = shape.corners
  [ab, bc, ca] = shape.edges()
  Region {
    planes: [
      Plane.past(a, shape.normal, -reach),
      Plane.past(a, -shape.normal, -reach),
      Plane.past(a, shape.normal.cross(ab), -reach),
      Plane.past(b, shape.normal.cross(bc), -reach),
      Plane.past(c, shape.normal.cross(ca), -reach),
      Plane.excluding_nothing(),
    ],
  }
}

fn around_line(from: Vector, to: Vector, along: Vector, normal: Vector, reach: F64) -> Region {
  Region {
    planes: [
      Plane.past(from, normal, -reach),
      Plane.past(from, -normal, -reach),
      Plane.past(from, normal.cross(along), -reach),
      Plane.past(from, along.cross(normal), -reach),
      Plane.past(from, along, 0.0),
      Plane.past(to, -along, 0.0),
    ],
  }
}
