import vectors { vec3 }
import ./kinds

const up: Vector = vec3(0.0, 0.0, 1.0)

fn shape(a: [F64; 3], b: [F64; 3], c: [F64; 3]) -> Triangle {
  Triangle([vec3(a[0], a[1], a[2]), vec3(b[0], b[1], b[2]), vec3(c[0], c[1], c[2])])
}

// A right triangle that looks down, with its square corner at the given place.
fn ceiling(x: F64, y: F64, z: F64, side: F64) -> Triangle {
  shape([x, y, z], [x, y + side, z], [x + side, y, z])
}

fn floor(side: F64) -> Triangle { shape([0.0, 0.0, 0.0], [side, 0.0, 0.0], [0.0, side, 0.0]) }

// It stands on the y axis, and looks toward +x.
fn wall() -> Triangle { shape([0.0, 0.0, 0.0], [0.0, 4.0, 0.0], [0.0, 0.0, 4.0]) }

fn lifted(face: Triangle) -> Sweep { Sweep(face, up, 0.001) }

test "a floor is blocked by a ceiling that overlaps it, holds it or is inside it" {
  expect lifted(floor(4.0)).is_blocked_by(ceiling(1.0, 1.0, 5.0, 4.0))
  expect lifted(floor(4.0)).is_blocked_by(ceiling(-9.0, -9.0, 5.0, 99.0))
  expect lifted(floor(4.0)).is_blocked_by(ceiling(1.0, 1.0, 5.0, 0.00001))
}

test "shadows can cross with no corner of one inside the other" {
  bar = shape([-5.0, 1.0, 1.0], [9.0, 1.1, 1.0], [9.0, 1.0, 1.0])
  expect lifted(floor(4.0)).is_blocked_by(bar)
}

test "what's behind a face, or only touches its shadow, doesn't block it" {
  expect not lifted(floor(4.0)).is_blocked_by(ceiling(0.0, 0.0, -1.0, 4.0))
  expect not lifted(floor(4.0)).is_blocked_by(ceiling(each(2.0, 1.999), 2.0, 5.0, 4.0))
  expect lifted(floor(4.0)).is_blocked_by(ceiling(1.998, 2.0, 5.0, 4.0))
}

test "what counts is which face is ahead where their shadows overlap" {
  ramp = shape([0.0, 0.0, -5.0], [0.0, 4.0, -5.0], [20.0, 0.0, 5.0])
  expect not lifted(floor(4.0)).is_blocked_by(ramp)
}

test "a face that's smaller than the tolerance can still be blocked" {
  expect lifted(floor(0.0001)).is_blocked_by(ceiling(-1.0, -1.0, 5.0, 4.0))
}

test "a wall is blocked by a ledge that sticks out, and not by one that's flush" {
  expect lifted(wall()).is_blocked_by(ceiling(-0.9, 1.0, 5.0, 1.0))
  expect not lifted(wall()).is_blocked_by(ceiling(each(-1.0, -0.9995), 1.0, 5.0, 1.0))
  expect not lifted(wall()).is_blocked_by(ceiling(0.1, 1.0, 5.0, 1.0))
}

test "a wall is only blocked in the direction of the ledge" {
  expect not lifted(wall()).is_blocked_by(ceiling(-0.9, 1.0, -1.0, 1.0))
  expect Sweep(wall(), -up, 0.001).is_blocked_by(floor(4.0))
}

test "the other side of a narrow notch is in a wall's prism, but is also level with the wall" {
  opposite = shape([0.0, 0.0, 0.0], [-0.00001, 0.0, 4.0], [0.01, 4.0, 0.0])
  expect lifted(wall()).region.touches(opposite) and opposite.normal.z < 0.0
  expect lifted(wall()).is_opposite_wall(opposite)
  expect lifted(wall()).gap_beside(wall()).touches(opposite)
}

test "the gap beside a wall is 3 tolerances wide, and no higher than the wall" {
  (x, z, is_beside) = each((0.0029, 0.0, true), (0.0031, 0.0, false), (0.0015, 4.1, false))
  opposite = shape([x, 0.0, z], [x, 0.0, z + 4.0], [x, 4.0, z])
  expect lifted(wall()).gap_beside(wall()).touches(opposite) == is_beside
}

test "a wall is blocked by one that looks the same way, and leans out past the tolerance" {
  leaning = shape([0.0012, 0.0, 5.0], [0.0012, 4.0, 5.0], [0.0018, 0.0, 9.0])
  expect kinds.is_wall(leaning, up, 0.001) and lifted(wall()).is_blocked_by(leaning)
}

test "a blocker counts once it's more than the tolerance ahead, or out from a wall" {
  (distance, counts) = each((0.0009, false), (0.0011, true))
  expect lifted(floor(4.0)).is_blocked_by(ceiling(1.0, 1.0, distance, 1.0)) == counts
  expect lifted(wall()).is_blocked_by(ceiling(-0.5, 1.0, distance, 1.0)) == counts
  expect lifted(wall()).is_blocked_by(ceiling(distance - 1.0, 1.0, 5.0, 1.0)) == counts
}

test "a ledge blocks once it's more than 100 tolerances in from the end of a wall" {
  expect not lifted(wall()).is_blocked_by(ceiling(0.0, -0.91, 5.0, 1.0))
  expect lifted(wall()).is_blocked_by(ceiling(0.0, -0.89, 5.0, 1.0))
}

test "the mold still meets one that's nearer the end, down to 2 tolerances" {
  (overlap, is_met) = each((0.0019, false), (0.0021, true))
  expect lifted(wall()).ledge_contacts(ceiling(0.0, overlap - 0.999, 5.0, 1.0)).is_empty() != is_met
}
