// A triangle as it's seen along the pull.

import ./triangle { Triangle, Vector }

// The cosine of 5 degrees. Rounding can't turn a face further than that unless it's a sliver, so a
// face that's further from upright is a small slope, however narrow its shadow is.
const min_wall_alignment = 0.996

// The sine of the same angle.
const max_steep_lean = 0.0894

// The sine of 0.01 degrees, which is far less than any draft that's drawn on purpose.
const max_hair_lean = 1.745e-4

pub data Shadow {
  // For each edge, a vector that points into the shadow and is as long as the edge's own shadow.
  inward: [Vector; 3],
  // Unit vectors along and across the longest edge. `across` points out of the solid.
  along: Vector,
  across: Vector,
  area: F64,
  // Whether the shadow is no wider than the tolerance.
  is_line: Bool,
  // Whether that's because the triangle is parallel to the pull.
  is_wall: Bool,
}

// The pull has a length of 1. `inward` points outward if the triangle faces away from it.
pub fn Shadow.new(shape: Triangle, pull: Vector, tolerance: F64) -> Shadow {
  [a, b, c] = shape.edges()
  inward = [inward_of(a, pull), inward_of(b, pull), inward_of(c, pull)]
  longest = triangle.longest(inward)
  sideways = longest.normalize_or_zero()
  across = if sideways.dot(shape.normal) < 0.0 { -sideways } else { sideways }
  area = shape.area * shape.normal.dot(pull).abs()
  is_line = 2.0 * area <= tolerance * longest.length()
  is_wall = is_line and across.dot(shape.normal) >= min_wall_alignment
  Shadow { inward, along: pull.cross(across), across, area, is_line, is_wall }
}

// Returns a steep face's shadow with `across` pointing the way that the face looks. Unless it's a
// wall, its longest edge may run any way.
pub fn Shadow.squared_to(self, shape: Triangle, pull: Vector) -> Shadow {
  across = triangle.square_to(pull, shape.normal).normalize_or_zero()
  Shadow { ..self, along: pull.cross(across), across }
}

// Whether a face is within about 5 degrees of the pull, however wide its shadow is.
pub fn is_steep(shape: Triangle, pull: Vector) -> Bool {
  shape.normal.dot(pull).abs() <= max_steep_lean
}

// Whether a face is a wall, or only leans by a hair. That's a tiny angle, or one that gives it a
// shadow of up to two tolerances.
pub fn is_upright(shape: Triangle, pull: Vector, tolerance: F64) -> Bool {
  shape.normal.dot(pull).abs() <= max_hair_lean or Shadow(shape, pull, 2.0 * tolerance).is_wall
}

fn inward_of(edge: Vector, pull: Vector) -> Vector { triangle.square_to(pull, pull.cross(edge)) }
