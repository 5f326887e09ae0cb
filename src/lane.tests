import math { tau }
import random
import vectors { vec3 }
import ./box_tree { BoxTree }
import ../tests/helpers/samples

const up: Vector = vec3(0.0, 0.0, 1.0)

// It stands on a line along y that's 4 long, and looks toward +x.
fn wall(x: F64, y: F64, z: F64) -> Triangle {
  Triangle([vec3(x, y, z), vec3(x, y + 4.0, z), vec3(x, y, z + 4.0)])
}

fn lane() -> Lane { Lane(wall(0.0, 0.0, 0.0), up, 0.001) }

test "a lane runs over what's ahead on its wall, and not what's behind or looks the other way" {
  expect lane().runs_over(wall(0.0, 0.0, each(4.0, 99.0)))
  expect not lane().runs_over(wall(0.0, 0.0, -4.0))

  [a, b, c] = wall(0.0, 0.0, 4.0).corners
  expect not lane().runs_over(Triangle([a, c, b]))
}

test "an overlap counts once it's more than the tolerance" {
  (overlap, counts) = each((0.0009, false), (0.0011, true))
  expect lane().runs_over(wall(0.0, each(-1.0, 1.0) * (4.0 - overlap), 5.0)) == counts
}

test "a wall goes on past a step of up to two tolerances" {
  (step, counts) = each((0.0019, true), (0.0021, false))
  expect lane().runs_over(wall(each(-step, step), 0.0, 5.0)) == counts
}

test "a wall that cuts across the lane is another wall" {
  crossing = Triangle([vec3(-1.0, 0.0, 5.0), vec3(1.0, 4.0, 5.0), vec3(-1.0, 0.0, 9.0)])
  expect lane().region.touches(crossing) and not lane().runs_over(crossing)
}

// The same, but its top corner is further out by some length.
fn slope(x: F64, z: F64, lean: F64) -> Triangle {
  Triangle([vec3(x, 0.0, z), vec3(x, 4.0, z), vec3(x + lean, 0.0, z + 4.0)])
}

test "a lane runs over a steep slope that reaches into it, whichever way that leans" {
  lean = each(0.0015, -0.0015, 0.1, -0.1)
  expect lane().runs_over(slope(0.0, 5.0, lean))
  expect not lane().runs_over(slope(0.0, -5.0, lean))
  expect not lane().runs_over(slope(0.0021 * lean.sign(), 5.0, lean))
}

test "a slope's lane only runs over what's within two tolerances of its shadow" {
  // The shadow is 0.1 wide at y = 0, and narrows to nothing at y = 4.
  path = Lane(slope(0.0, 0.0, each(-0.1, -0.05)), up, 0.001)
  expect path.runs_over(wall(each(0.0019, -0.001), 3.0, 5.0))
  expect not path.runs_over(wall(each(0.0021, -0.04), 3.0, 5.0))
}

test "the search along a lane tries few of a fan's faces that are outside it" (seed: u32) {
  var rng = random.new(seed)
  turn = samples.any_turn(edit rng)
  pull = turn.rotate(vec3(rng.normal(), rng.normal(), 0.0).normalize_or_zero())

  // The fan is a disc, whose hub is anywhere from its center to its rim.
  hub = turn.rotate(vec3(rng.choice([0.0, 1.0, rng.float()]) else 0.0, 0.0, 0.0))
  rim = List.filled_by(2001, step => {
    angle = tau * (F64(step) + 0.5) / 2002.0
    turn.rotate(vec3(angle.cos(), angle.sin(), 0.0))
  })

  fan = List.filled_by(2000, at => Triangle([hub, rim[at], rim[at + 1]]))
  tree = BoxTree(fan, 1e-12)
  var misses = 0
  for face in 0..2000 by 100 {
    space = Lane(fan[face], pull, 1e-6).region
    _ = tree.find(space, other => {
      if space.plainly_misses(fan[other]) { misses += 1 }
      false
    })
  }

  expect misses / 20 < 100
}
