// A triangle as it's seen along the pull.

import ./triangle { Triangle, Vector }

pub data Shadow {
  // For each edge, a vector that points into the shadow and is as long as the edge's own shadow.
  inward: [Vector; 3],
  // Unit vectors along and across the longest edge. `across` points out of the solid.
  along: Vector,
  across: Vector,
  area: F64,
  // Whether the shadow is no wider than the tolerance.
  is_line: Bool,
}

// The pull has a length of 1. `inward` points outward if the triangle faces away from it.
pub fn Shadow.new(shape: Triangle, pull: Vector, tolerance: F64) -> Shadow {
  [a, b, c] = shape.edges()
  inward = [inward_of(a, pull), inward_of(b, pull), inward_of(c, pull)]
  longest = triangle.longest(inward)
  sideways = longest.normalize_or_zero()
  across = if sideways.dot(shape.normal) < 0.0 { -sideways } else { sideways }
  area = shape.area * shape.normal.dot(pull).abs()
  is_line = 2.0 * area <= tolerance * longest.length()
  Shadow { inward, along: pull.cross(across), across, area, is_line }
}

// Returns a steep face's shadow with `across` pointing the way that the face looks. Unless it's a
// wall, its longest edge may run any way.
pub fn Shadow.squared_to(self, shape: Triangle, pull: Vector) -> Shadow {
  across = triangle.square_to(pull, shape.normal).normalize_or_zero()
  Shadow { ..self, along: pull.cross(across), across }
}

fn inward_of(edge: Vector, pull: Vector) -> Vector { triangle.square_to(pull, pull.cross(edge)) }
