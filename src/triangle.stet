// Points and triangles in space.

import vectors

pub type Vector = vectors.Vec3<F64>

// The normal has a length of 1, and points to the side from which the corners run
// counterclockwise. It's zero if the triangle has no area.
pub data Triangle { corners: [Vector; 3], normal: Vector, area: F64 }

pub type Corner = Int where 0 <= it < 3

pub fn Triangle.new(corners: [Vector; 3]) -> Triangle {
  [a, b, c] = corners
  along = longest([b - a, c - b, a - c]).normalize_or_zero()
  cross = square_to(along, (b - a).cross(c - a))
  Triangle { corners, normal: cross.normalize_or_zero(), area: cross.length() / 2.0 }
}

pub fn Triangle.center(self) -> Vector { (@corners[0] + @corners[1] + @corners[2]) / 3.0 }

// Returns the edge that runs from each corner to the next one.
pub fn Triangle.edges(self) -> [Vector; 3] {
  [a, b, c] = @corners
  [b - a, c - b, a - c]
}

// Returns the lowest and the highest position of a corner along an axis.
pub fn Triangle.extent(self, axis: Vector) -> (F64, F64) {
  (a, b, c) = (@corners[0].dot(axis), @corners[1].dot(axis), @corners[2].dot(axis))
  (min(a, min(b, c)), max(a, max(b, c)))
}

// Returns how far the third corner is from the line of an edge.
pub fn Triangle.height_over(self, corner: Corner) -> F64 {
  if @area <= 0.0 { 0.0 } else { 2.0 * @area / @edges()[corner].length() }
}

// Returns the distance across the triangle where it's narrowest.
pub fn Triangle.width(self) -> F64 {
  claim if result > 0.0 { @area > 0.0 }

  // It's never less than all three heights, which would make a sliver of a face that isn't one.
  claim if @area > 0.0 {
    any edge in @edges() { not (2.0 * @area / edge.length() > result) }
  }

  min(@height_over(0), min(@height_over(1), @height_over(2)))
}

// Removes the part of a vector that runs along a unit vector. Rounding tips the cross product of
// two vectors that are nearly parallel, and a plane that's built on it would then stray, over the
// length of a needle, by more than a fine tolerance.
pub fn square_to(unit: Vector, tipped: Vector) -> Vector { tipped - unit * tipped.dot(unit) }

// Returns how far to move a triangle's edges in, which leaves it at least half of its width.
pub fn inset(area: F64, edges: [Vector; 3], tolerance: F64) -> F64 {
  min(tolerance, area / (edges[0].length() + edges[1].length() + edges[2].length()))
}

pub fn longest(edges: [Vector; 3]) -> Vector { longer(edges[0], longer(edges[1], edges[2])) }

fn longer(a: Vector, b: Vector) -> Vector {
  if a.length_squared() >= b.length_squared() { a } else { b }
}
