// Finds the spots on a face that are beside the faces that cut through it.
//
// Those faces divide it into patches, each of which is buried in other shells or isn't. A patch may
// be any small part of the face, but it always runs along one of them.

import ./region { Plane, Region }
import ./triangle { Triangle, Vector }

// Points in the same cell are too close together for their difference to matter.
type Cell = [u64; 3]

// Returns a point in each patch that's wider than the tolerance, or none if nothing meets the face.
// `faces_near` returns those of the faces that count which may touch a region.
pub fn beside_cuts(
  shape: Triangle,
  triangles: [Triangle],
  tolerance: F64,
  faces_near: fn(Region) -> List<Size>,
) -> List<Vector> {
  if shape.area == 0.0 { return [] }

  near = around_face(shape, tolerance)
  var spots = List<Vector>(), lines = Set<(Cell, Cell)>()
  for other in faces_near(near) {
    for distance in [-tolerance / 2.0, tolerance / 2.0] {
      (from, to) = line_beside(triangles[other], distance, shape, near) else continue

      // The faces of a fan all give the same line beside its hub.
      if not lines.add((cell_of(from, tolerance), cell_of(to, tolerance))) { continue }

      // Other faces cut the line into stretches, and each of those is in one patch.
      along = (to - from).normalize() else continue
      tube = around_line(from, to, along, shape.normal, tolerance / 4.0)
      var cuts: List<F64> = [0.0, (to - from).length()]
      for cutter in faces_near(tube) {
        cuts += tube.piece_of(triangles[cutter]).map(point => (point - from).dot(along))
      }

      cuts.sort()
      cuts.dedup()
      for at in 1..cuts.size { spots.push(from + along * ((cuts[at - 1] + cuts[at]) / 2.0)) }
    }
  }

  spots
}

fn cell_of(point: Vector, tolerance: F64) -> Cell {
  scaled = point * (16.0 / tolerance)
  [scaled.x.floor().bits(), scaled.y.floor().bits(), scaled.z.floor().bits()]
}

// Returns the ends of the line on a face that's some distance in front of another, as far as that
// one's near it.
fn line_beside(other: Triangle, distance: F64, shape: Triangle, near: Region) -> (Vector, Vector)? {
  [a, b] = Plane.past(other.corners[0], other.normal, distance).cut_across(shape) else return none
  length = (b - a).length_squared()
  shares = near.piece_of(other).map(point => (point - a).dot(b - a) / length)
  (start, end) = (max(try shares.min(), 0.0), min(try shares.max(), 1.0))
  if start < end { (a.mix(b, start), a.mix(b, end)) } else { none }
}

fn around_face(shape: Triangle, reach: F64) -> Region {
  [a, b, c] = shape.corners
  [ab, bc, ca] = shape.edges()

  // A needle's sides are so nearly parallel that they'd rule out few of the boxes past its tip.
  center = shape.center()
  tip = shape.corners.max_by(corner => (corner - center).length()) else panic("there are three")
  Region {
    planes: [
      Plane.past(a, shape.normal, -reach),
      Plane.past(a, -shape.normal, -reach),
      Plane.past(a, shape.normal.cross(ab), -reach),
      Plane.past(b, shape.normal.cross(bc), -reach),
      Plane.past(c, shape.normal.cross(ca), -reach),
      Plane.past(tip, center - tip, -reach),
    ],
  }
}

fn around_line(from: Vector, to: Vector, along: Vector, normal: Vector, reach: F64) -> Region {
  Region {
    planes: [
      Plane.past(from, normal, -reach),
      Plane.past(from, -normal, -reach),
      Plane.past(from, normal.cross(along), -reach),
      Plane.past(from, along.cross(normal), -reach),
      Plane.past(from, along, 0.0),
      Plane.past(to, -along, 0.0),
    ],
  }
}
