// Compares the check of shells with a model, on boxes that are sunk into each other. Their corners
// are whole numbers, so the model can look at the cells on each side of every square of a surface.

import random { Rng }
import ./helpers/assembly { Shell, unit_cube }
import ./helpers/cube_solids { Cell }
import ./helpers/samples

// The sign is 1 for a box that's wound like a solid, and -1 for one that's wound like a hollow.
data Block { low: Cell, high: Cell, sign: Int }

fn Block.has(self, cell: Cell) -> Bool {
  [0, 1, 2].all(axis => @low[axis] <= cell[axis] < @high[axis])
}

fn Block.volume(self) -> Int {
  @sign * (@high[0] - @low[0]) * (@high[1] - @low[1]) * (@high[2] - @low[2])
}

// Returns the cell inside each square of the surface, and the one outside it.
fn Block.squares(self) -> List<(Cell, Cell)> {
  var squares = List<(Cell, Cell)>()
  for axis in 0..3 {
    (next, last) = ((axis + 1) % 3, (axis + 2) % 3)
    for u in @low[next]..@high[next] {
      for v in @low[last]..@high[last] {
        for (layer, step) in [(@low[axis], -1), (@high[axis] - 1, 1)] {
          var inside = [0; 3]
          (inside[axis], inside[next], inside[last]) = (layer, u, v)
          var outside = inside
          outside[axis] += step
          squares.push((inside, outside))
        }
      }
    }
  }

  squares
}

// Whether a hollow has some surface with no solid on either side.
fn sticks_out(block: Block, others: [Block]) -> Bool {
  block.sign < 0 and block.squares().any(((inside, outside)) => {
    not others.any(other => other.sign > 0 and (other.has(inside) or other.has(outside)))
  })
}

// A solid belongs in the air, and a hollow in a solid.
fn Block.suits(self, cell: Cell, others: [Block]) -> Bool {
  (others.filter(other => other.has(cell)).sum(other => other.sign) > 0) == (@sign < 0)
}

fn belongs(block: Block, others: [Block]) -> Bool {
  block.squares()
    .any(((inside, outside)) => block.suits(if block.sign > 0 { outside } else { inside }, others))
}

// Touching such a cell at all, even at a corner, is within the tolerance of belonging.
fn may_belong(block: Block, others: [Block]) -> Bool {
  var grown = block
  for axis in 0..3 {
    grown.low[axis] -= 1
    grown.high[axis] += 1
  }

  (block.squares() + grown.squares()).any(((inside, _)) => block.suits(inside, others))
}

// Whether one of a box's sides meets no other box's surface.
fn has_bare_side(block: Block, others: [Block]) -> Bool {
  [0, 1, 2].any(axis => {
    [block.low[axis], block.high[axis]].any(at => {
      var side = block
      (side.low[axis], side.high[axis]) = (at, at)
      others.all(other => {
        [0, 1, 2].any(i => side.high[i] < other.low[i] or other.high[i] < side.low[i])
          or [0, 1, 2].all(i => other.low[i] < side.low[i] and side.high[i] < other.high[i])
      })
    })
  })
}

// Returns two blocks with a bar between them, a few more boxes, and sometimes a solid around it
// all.
fn any_blocks(edit rng: Rng) -> List<Block> {
  gap = rng.between(5, 8)
  var blocks: List<Block> = [
    Block { low: [0, 0, 0], high: [gap, 8, 8], sign: 1 },
    Block { low: [gap + rng.below(3), 0, 0], high: [14, 8, 8], sign: 1 },
    Block { low: [rng.below(4), rng.below(4), 2], high: [rng.between(11, 14), 6, 6], sign: 1 },
  ]
  for _ in 0..rng.below(4) {
    low = [rng.between(-1, 11), rng.between(-1, 6), rng.between(-1, 6)]
    high = [low[0] + rng.between(1, 5), low[1] + rng.between(1, 5), low[2] + rng.between(1, 5)]
    blocks.push(Block { low, high, sign: 1 })
  }

  for edit block in blocks[2..] {
    if rng.chance(0.3) { block.sign = -1 }
  }

  if rng.chance(0.3) {
    blocks = blocks.map(block => Block { ..block, sign: -block.sign })
    blocks.push(Block { low: [-2, -2, -2], high: [rng.between(13, 17), 12, 12], sign: 1 })
  }

  rng.shuffle(edit blocks)
  blocks
}

test "shells that overlap are judged by all of their surface, however it's cut" (seed: u32) {
  expect_same_as_model(seed)
}

test "the seam between two blocks that touch isn't open air" { expect_same_as_model(2745819776) }

test "a speck of a face isn't hit by a ray that passes far from it" {
  expect_same_as_model(52700202)
}

test "a buried shell goes unchecked if others pass through each face" {
  expect_same_as_model(418169948)
}

fn expect_same_as_model(seed: u32) {
  var rng = random.new(seed)
  blocks = any_blocks(edit rng)
  if blocks.sum(block => block.volume()) <= 0 { return }

  cube = unit_cube().mesh()
  turn = samples.any_turn(edit rng)
  is_clockwise = rng.chance(0.5)
  var shells = Shell {}, owners = List<Size>()
  for at, block in blocks {
    cut = Shell.of(samples.splintered(edit rng, cube, rng.below(2) * 10).mesh)
    box = cut.stretched(cube_solids.point(block.low), cube_solids.point(block.high))
    shells.add(box.flipped_if(is_clockwise != (block.sign < 0)))
    owners.grow_by(box.faces.size, at)
  }

  if rng.chance(0.75) { shells = shells.rotated(turn).rounded() }

  tolerance = samples.any_magnitude(edit rng, 2e-5, 0.3)
  _ = shells.mesh(tolerance) catch error {
    :inside_out(face) = error else panic("{error}")
    (block, others) = (blocks[owners[face]], all_but(blocks, owners[face]))
    expect sticks_out(block, others) or not belongs(block, others)
    return
  }

  // A shell that doesn't belong may still go unchecked, if each of its faces is met by another or
  // is thinner than the tolerance. Up to 0.05, some face of each side is wider.
  for at, block in blocks {
    others = all_but(blocks, at)
    expect not sticks_out(block, others)
    expect may_belong(block, others) or not has_bare_side(block, others) or tolerance > 0.05
  }
}

fn all_but(blocks: [Block], at: Size) -> List<Block> { blocks[..at] + blocks[at + 1..] }
