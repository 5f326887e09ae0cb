// Meshes of several shells. They make a solid only if the outermost ones all run the same way, and
// each other one runs against the one that it lies just inside.

import demold { Vector }
import random { Rng }
import vectors { vec3 }
import extra/space { Quat }
import ../demo/shapes
import ./helpers/assembly { Shell, assembled, box, unit_cube }
import ./helpers/cube_solids
import ./helpers/samples

// The same shells as they're given, and as they should be, with the solid behind each face.
data Windings { given: Shell = Shell {}, outward: Shell = Shell {} }

fn Windings.add(edit self, shell: Shell, is_flipped: Bool) {
  @given.add(shell.flipped_if(is_flipped))
  @outward.add(shell)
}

fn Windings.exported(self, turn: Quat<F64>) -> Windings {
  Windings { given: @given.rotated(turn).rounded(), outward: @outward.rotated(turn).rounded() }
}

fn expect_accepted_only_if_agreed(edit rng: Rng, shells: Windings) {
  turn = if rng.chance(0.25) { Quat<F64>.identity() } else { samples.any_turn(edit rng) }
  Windings { given, outward } = shells.exported(turn)
  if given.faces == outward.faces or given.faces == outward.flipped().faces {
    expect given.mesh().faces == outward.faces
  } else {
    expect given.mesh() fails :inside_out(_)
  }
}

test "shells beside and inside each other are accepted exactly when they agree" (seed: u32) {
  var rng = random.new(seed), shells = Windings {}
  is_clockwise = rng.chance(0.5)
  for group in 0..rng.between(1, 3) {
    for depth in 0..rng.between(1, 3) {
      // A lump's surface is from 0.2 to 1.3 away from its center, so it has room for the next.
      lump = samples.lump(edit rng, 4)
      center = vec3(3.0 * F64(group), 0.0, 0.0)
      placed = Shell.of(lump).map(point => center + point * F64(0.1).powi(depth))
      shells.add(placed.flipped_if(depth % 2 == 1), is_clockwise != rng.chance(0.2))
    }
  }

  expect_accepted_only_if_agreed(edit rng, shells)
}

test "the same goes for shells that touch, face to face" (seed: u32) {
  var rng = random.new(seed), shells = Windings {}
  is_clockwise = rng.chance(0.5)
  for cell in cube_solids.any_cubes(edit rng) {
    // Nothing shows which way a cube that's covered on every side should run.
    is_wrong = cell[0] != 1 and rng.chance(0.05)
    shells.add(unit_cube().moved(cube_solids.point(cell)), is_clockwise != is_wrong)
  }

  expect_accepted_only_if_agreed(edit rng, shells)
}

// The bar is sunk so deep into both blocks that the middle of each of its faces is buried.
fn barbell(are_blocks_flipped: Bool, is_bar_flipped: Bool) -> Windings {
  var shells = Windings {}
  shells.add(box(vec3(0.0, 0.0, 0.0), vec3(20.0, 20.0, 20.0)), are_blocks_flipped)
  shells.add(box(vec3(24.0, 0.0, 0.0), vec3(44.0, 20.0, 20.0)), are_blocks_flipped)
  shells.add(box(vec3(12.0, 8.0, 8.0), vec3(32.0, 12.0, 12.0)), is_bar_flipped)
  shells
}

test "two blocks may be joined by a bar that's sunk into both" {
  is_clockwise = each(false, true)
  shells = barbell(is_clockwise, is_clockwise)
  expect demold.analyze(shells.given.mesh(), vec3(0.0, 0.0, 1.0), 0.0).passes()
}

test "that bar is refused if it's wound against them" {
  is_clockwise = each(false, true)
  shells = barbell(is_clockwise, not is_clockwise)
  expect shells.given.mesh() fails :inside_out(24..=35)
}

test "a box that's sealed in another has to be wound as a hollow" {
  var shells = Windings {}
  shells.add(box(vec3(0.0, 0.0, 0.0), vec3(20.0, 20.0, 20.0)), false)
  shells.add(box(vec3(5.0, 5.0, 5.0), vec3(15.0, 15.0, 15.0)).flipped(), true)
  expect shells.given.mesh() fails :inside_out(12..=23)

  hollow = shells.outward.mesh()
  expect demold.analyze(hollow, vec3(0.0, 0.0, 1.0), 0.0).trapped_area == 600.0
}

fn cube(low: F64, high: F64) -> Shell { box(vec3(low, low, low), vec3(high, high, high)) }

test "a hollow that's flush with the outside counts as sealed" {
  cup = assembled([cube(0.0, 20.0), box(vec3(5.0, 5.0, 5.0), vec3(15.0, 15.0, 20.0)).flipped()])
  plan = demold.plan(cup, vec3(0.0, 0.0, 1.0), 0.0, [vec3(1.0, 0.0, 0.0), vec3(0.0, 1.0, 0.0)])
  expect not plan.report.passes() and plan.report.trapped_area == 800.0
  expect plan.undercuts.map(undercut => (undercut.area, undercut.pulls)) == [(800.0, [])]
}

test "a hollow that's wholly inside another is refused" {
  shells = [cube(0.0, 20.0), cube(2.0, 18.0).flipped(), cube(5.0, 15.0).flipped()]
  expect assembled(shells) fails :inside_out(24..=35)
}

test "a bar is judged by a gap that's any wider than the tolerance, even if it's flush" (
  seed: u32,
) {
  var rng = random.new(seed), shells = Windings {}
  gap = 0.01 * samples.any_magnitude(edit rng, 1.05, 100.0)
  (low, high) = each((8.0, 12.0), (0.0, 20.0))
  shells.add(box(vec3(0.0, 0.0, 0.0), vec3(20.0, 20.0, 20.0)), false)
  shells.add(box(vec3(20.0 + gap, 0.0, 0.0), vec3(44.0, 20.0, 20.0)), false)
  shells.add(box(vec3(12.0, low, low), vec3(32.0, high, high)), true)

  Windings { given, outward } = shells.exported(samples.any_turn(edit rng))
  expect outward.mesh(0.01).faces == outward.faces
  expect given.mesh(0.01) fails :inside_out(24..=35)
}

test "a ball that barely shows through a box is judged by that tip" (seed: u32) {
  var rng = random.new(seed), shells = Windings {}
  ball = Shell.of(samples.ball(rng.between(4, 12))).rotated(samples.any_turn(edit rng))

  // The ball's highest point is 5 tolerances above the top of the box.
  top = ball.vertices.map(point => point.z).max() else panic("a ball has vertices")
  shells.add(box(vec3(-2.0, -2.0, -2.0), vec3(2.0, 2.0, top - 5e-5)), false)
  shells.add(ball, true)
  expect shells.outward.mesh(1e-5).faces == shells.outward.faces
  expect shells.given.mesh(1e-5) fails :inside_out(12..=9999)
}

test "hollows may overlap so far that their volumes add up to more than the solid's" {
  var shells = Windings {}
  is_clockwise = each(false, true)
  shells.add(box(vec3(0.0, 0.0, 0.0), vec3(20.0, 20.0, 20.0)), is_clockwise)
  shells.add(box(vec3(1.0, 1.0, 1.0), vec3(18.0, 18.0, 18.0)).flipped(), is_clockwise)
  shells.add(box(vec3(2.0, 2.0, 2.0), vec3(19.0, 19.0, 19.0)).flipped(), is_clockwise)
  expect shells.given.mesh().faces == shells.outward.faces
}

test "a solid is accepted with any number of hollows that overlap, of any size" (seed: u32) {
  var rng = random.new(seed), shells = Windings {}
  is_clockwise = rng.chance(0.5)
  shells.add(box(Vector.zero(), vec3(9.0, 9.0, 9.0)), is_clockwise)
  size = vec3(1.0, 1.0, 1.0) * (2.0 + 6.0 * rng.float())
  for _ in 0..rng.between(1, 6) {
    low = vec3(rng.float(), rng.float(), rng.float())
    shells.add(box(low, low + size).flipped(), is_clockwise)
  }

  expect shells.given.mesh().faces == shells.outward.faces
}

test "round hollows that meet are refused just if one's tip breaks out of a round solid" (
  seed: u32,
) {
  var rng = random.new(seed), shells = Windings {}
  drum = shapes.lathed([(0.0, -9.0), (30.0, -9.0), (30.0, 20.0), (0.0, 20.0)], rng.between(6, 40))
  shells.add(Shell.of(drum), false)

  // The upright one ends in a cone, whose tip is at the hub of the drum's top.
  reach = 0.001 * samples.any_magnitude(edit rng, 5.0, 500.0) * each(1.0, -1.0)
  spike =
    shapes.lathed([(0.0, 0.0), (5.0, 0.0), (5.0, 15.0), (0.0, 20.0 + reach)], rng.between(3, 40))
  rod = shapes.lathed([(0.0, 0.0), (5.0, 0.0), (5.0, 20.0), (0.0, 20.0)], rng.between(3, 40))
  shells.add(Shell.of(rod).map(at => vec3(at.z, at.x, at.y)).flipped(), false)
  shells.add(Shell.of(spike).flipped(), false)

  Windings { given, outward } = shells.exported(samples.any_turn(edit rng))
  if reach > 0.0 {
    expect given.mesh(0.001) fails :inside_out(face) and face >= drum.faces.size + rod.faces.size
  } else {
    expect given.mesh(0.001).faces == outward.faces
  }
}
