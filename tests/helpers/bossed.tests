// A block that's 20 by 40 by 30, with bosses that stand 5 out of its wall at x = 20.

import demold { Mesh, Vector }
import random { Rng }
import vectors { vec2, vec3 }

// A point on that wall. Its x and y are the block's y and z.
pub type Spot = vectors.Vec2<F64>

// Closes a wall whose holes are rectangles, with a boss over each. The wall's faces come first.
pub fn block(wall: [[Spot; 3]], tolerance: F64? = none) -> Mesh {
  var triangles = List<[Vector; 3]>(), sides = List<(Spot, Spot)>()
  for [a, p, q] in wall {
    (b, c) = if side(a, p, q) > 0.0 { (p, q) } else { (q, p) }
    triangles.push([at_depth(a, 20.0), at_depth(b, 20.0), at_depth(c, 20.0)])
    sides += [(a, b), (b, c), (c, a)]
  }

  border = sides.filter(((from, to)) => not sides.has((to, from)))
  for (from, to) in border {
    depth = if from.x == 0.0 or from.x == 40.0 or from.y == 0.0 or from.y == 30.0 {
      0.0
    } else {
      25.0
    }

    (a, b) = (at_depth(to, 20.0), at_depth(from, 20.0))
    (c, d) = (at_depth(from, depth), at_depth(to, depth))
    triangles += [[a, b, c], [a, c, d], [d, c, at_depth(middle_of_loop(from, border), depth)]]
  }

  Mesh.from_triangles(triangles, tolerance)
}

// Returns the triangles that are named by their corners' letters, as in "ABC BCD".
pub fn named(triangles: Str, points: [(u8, F64, F64)]) -> List<[Spot; 3]> {
  corners: List<(u8, F64, F64)> = [
    ('A', 0.0, 0.0),
    ('B', 40.0, 0.0),
    ('C', 40.0, 30.0),
    ('D', 0.0, 30.0),
  ]
  spots = Map.of(corners + points, ((letter, y, z)) => (letter, vec2(y, z)))
  triangles.words().map(name => [spots[name[0]], spots[name[1]], spots[name[2]]])
}

// A block with two bosses that are 0.5 wide. Its first two faces run from the top of one boss to
// the bottom of the other.
pub fn with_narrow_bosses(tolerance: F64?) -> Mesh {
  low: List<(u8, F64, F64)> = [
    ('P', 10.0, 5.0),
    ('Q', 10.5, 5.0),
    ('R', 10.5, 10.0),
    ('S', 10.0, 10.0),
  ]
  high: List<(u8, F64, F64)> = [
    ('T', 29.5, 20.0),
    ('U', 30.0, 20.0),
    ('V', 30.0, 25.0),
    ('W', 29.5, 25.0),
  ]
  block(named("SRU SUT ABQ AQP APS ASD QBR RBU UBC UCV VCW WCD DSW SWT", low + high), tolerance)
}

pub data Boss { low: Spot, high: Spot }

fn Boss.covers(self, spot: Spot) -> Bool { @low.x < spot.x < @high.x and @low.y < spot.y < @high.y }

// Cuts the wall into rectangles at some lines, and each that no boss covers into two triangles.
pub fn gridded(columns: [F64], rows: [F64], bosses: [Boss]) -> List<[Spot; 3]> {
  var wall = List<[Spot; 3]>()
  for column in 1..columns.size {
    for row in 1..rows.size {
      (a, c) = (vec2(columns[column - 1], rows[row - 1]), vec2(columns[column], rows[row]))
      if bosses.any(boss => boss.covers(a.mix(c, 0.5))) { continue }
      wall += [[a, vec2(c.x, a.y), c], [a, c, vec2(a.x, c.y)]]
    }
  }

  wall
}

// Returns up to three bosses at different heights, whose corners are whole numbers.
pub fn any_bosses(edit rng: Rng) -> List<Boss> {
  var bosses = List<Boss>()
  for band in rng.sample([0, 10, 20], rng.between(1, 3)) {
    low = vec2(F64(rng.between(1, 33)), F64(band + rng.between(1, 5)))
    bosses.push(Boss { low, high: low + vec2(F64(rng.between(1, 6)), F64(rng.between(1, 4))) })
  }

  bosses
}

// Cuts the wall around some bosses in any way, with a few more corners inside it and on its rim.
pub fn any_wall(edit rng: Rng, bosses: [Boss]) -> List<[Spot; 3]> {
  var spots: List<Spot> = [vec2(0.0, 0.0), vec2(40.0, 0.0), vec2(40.0, 30.0), vec2(0.0, 30.0)]
  var lines = List<(Spot, Spot)>()
  for Boss { low, high } in bosses {
    corners = [low, vec2(high.x, low.y), high, vec2(low.x, high.y)]
    spots.extend(corners)
    for at, corner in corners { lines.push((corner, corners[(at + 1) % 4])) }
    lines.push((low, high))
  }

  for _ in 0..rng.below(12) {
    spot = vec2(F64(rng.between(-5, 45).clamp(0, 40)), F64(rng.between(-5, 35).clamp(0, 30)))
    if bosses.all(boss => spot.max(boss.low).min(boss.high) != spot) { _ = spots.push_unique(spot) }
  }

  triangulated(edit rng, spots, lines)
    .filter(([a, b, c]) => not bosses.any(boss => boss.covers((a + b + c) / 3.0)))
}

// Adds lines between the spots in a random order, wherever they fit, and returns their triangles.
fn triangulated(edit rng: Rng, spots: [Spot], take lines: List<(Spot, Spot)>) -> List<[Spot; 3]> {
  var pairs = spots.flat_map(a => spots.filter(b => b != a).map(b => (a, b)))
  rng.shuffle(edit pairs)
  for (a, b) in pairs {
    is_cut = spots.any(spot => side(a, b, spot) == 0.0 and (spot - a).dot(spot - b) < 0.0)
      or lines.any(
        ((c, d)) => side(a, b, c) * side(a, b, d) < 0.0 and side(c, d, a) * side(c, d, b) < 0.0
      )
    if not is_cut { _ = lines.push_unique((a, b)) }
  }

  var triangles = List<[Spot; 3]>()
  for (a, b) in lines {
    apexes = spots.filter(c => side(a, b, c) > 0.0 and lines.has((b, c)) and lines.has((c, a)))
    c = apexes.min_by(apex => side(a, b, apex)) else continue
    if not triangles.has([b, c, a]) and not triangles.has([c, a, b]) { triangles.push([a, b, c]) }
  }

  triangles
}

// This is positive to the left of a line.
fn side(from: Spot, to: Spot, spot: Spot) -> F64 { (to - from).cross(spot - from) }

fn at_depth(spot: Spot, depth: F64) -> Vector { vec3(depth, spot.x, spot.y) }

fn middle_of_loop(start: Spot, border: [(Spot, Spot)]) -> Spot {
  var low = start, high = start, at = start
  loop {
    (_, next) = border.first_where(((from, _)) => from == at) else panic("a border is closed")
    if next == start { return low.mix(high, 0.5) }
    (low, high, at) = (low.min(next), high.max(next), next)
  }
}
