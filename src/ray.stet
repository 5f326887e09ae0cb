// Tells which faces a ray passes through, and which way.

import vectors { Vec2, vec2, vec3 }
import ./region { Plane, Region }
import ./triangle { Triangle, Vector }

// A ray that's tilted by this doesn't run along the edges, or down the rows, of a regular part.
const tilt: Vector = vec3(0.141_421_356, 0.271_828_183, 0.314_159_265)

// `across` and `upward` are square to the heading, and to each other.
pub type Ray { start: Vector, heading: Vector, across: Vector, upward: Vector }

// Returns a ray that runs away from the front of a face.
pub fn Ray.away_from(shape: Triangle, start: Vector) -> Ray {
  heading = shape.normal + tilt
  across = heading.cross(triangle.longest(shape.edges())).normalize_or_zero()
  Ray { start, heading, across, upward: heading.cross(across) }
}

pub fn Ray.region(self) -> Region {
  Region {
    planes: [
      Plane.past(@start, @heading, 0.0),
      Plane.past(@start, @across, 0.0),
      Plane.past(@start, -@across, 0.0),
      Plane.past(@start, @upward, 0.0),
      Plane.past(@start, -@upward, 0.0),
      Plane.excluding_nothing(),
    ],
  }
}

// Returns 1 if the ray leaves the solid through a face, -1 if it enters, and 0 if it misses. Seen
// from its start the ray is a point, which rounding can't put on the wrong side of an edge. So it
// neither slips between two faces, nor hits a speck of one that's off to the side.
pub fn Ray.exits_through(self, shape: Triangle) -> Int {
  [p, q, r] = shape.corners
  [a, b, c] = [@flattened(p), @flattened(q), @flattened(r)]
  sides = [a.cross(b), b.cross(c), c.cross(a)]
  ahead = shape.normal.dot(p - @start)
  if sides.all(side => side > 0.0) and ahead > 0.0 { return 1 }
  if sides.all(side => side < 0.0) and ahead < 0.0 { return -1 }
  0
}

fn Ray.flattened(self, point: Vector) -> Vec2<F64> {
  offset = point - @start
  vec2(offset.dot(@across), offset.dot(@upward))
}
