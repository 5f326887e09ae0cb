import vectors { vec3 }

const up: Vector = vec3(0.0, 0.0, 1.0)

// It stands on the y axis, and is 0.002 high.
fn low_face(lean_degrees: F64) -> Triangle {
  top = vec3(-0.002 * lean_degrees.to_radians().tan(), 0.0, 0.002)
  Triangle([Vector.zero(), vec3(0.0, 4.0, 0.0), top])
}

test "a face with a narrow shadow is only a wall if it's within about 5 degrees of upright" {
  (degrees, expected) = each((5.0, true), (5.3, false))
  expect is_wall(low_face(degrees), up, 0.001) == expected
}

test "a slope that leans a little too much to be a wall is still steep" {
  expect steep_sine == 0.0894
  expect is_steep(low_face(5.128), up) and not is_wall(low_face(5.128), up, 0.001)
  expect not is_steep(low_face(5.13), up)
}
