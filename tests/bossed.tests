// A block that's 20 by 40 by 30, with bosses that stand 5 out of its wall at x = 20.

import demold { Mesh, Vector }
import vectors { vec2, vec3 }

// A point on that wall. Its x and y are the block's y and z.
pub type Spot = vectors.Vec2<F64>

// Closes a wall whose holes are rectangles, with a boss over each. The wall's faces come first.
pub fn block(wall: [[Spot; 3]], tolerance: F64? = none) -> Mesh {
  var triangles = List<[Vector; 3]>(), sides = List<(Spot, Spot)>()
  for [a, p, q] in wall {
    (b, c) = if (p - a).cross(q - a) > 0.0 { (p, q) } else { (q, p) }
    triangles.push([at_depth(a, 20.0), at_depth(b, 20.0), at_depth(c, 20.0)])
    sides += [(a, b), (b, c), (c, a)]
  }

  border = sides.filter(((from, to)) => not sides.has((to, from)))
  for (from, to) in border {
    depth = if from.x == 0.0 or from.x == 40.0 or from.y == 0.0 or from.y == 30.0 { 0.0 } else { 25.0 }
    (a, b) = (at_depth(to, 20.0), at_depth(from, 20.0))
    (c, d) = (at_depth(from, depth), at_depth(to, depth))
    triangles += [[a, b, c], [a, c, d], [d, c, at_depth(middle_of_loop(from, border), depth)]]
  }

  Mesh.from_triangles(triangles, tolerance)
}

// Returns the triangles that are named by their corners' letters, as in "ABC BCD".
pub fn named(triangles: Str, points: [(u8, F64, F64)]) -> List<[Spot; 3]> {
  corners: List<(u8, F64, F64)> = [('A', 0.0, 0.0), ('B', 40.0, 0.0), ('C', 40.0, 30.0), ('D', 0.0, 30.0)]
  spots = Map.of(corners + points, ((letter, y, z)) => (letter, vec2(y, z)))
  triangles.words().map(name => [spots[name[0]], spots[name[1]], spots[name[2]]])
}

pub data Boss { low: Spot, high: Spot }

fn Boss.covers(self, spot: Spot) -> Bool {
  @low.x < spot.x < @high.x and @low.y < spot.y < @high.y
}

// Cuts the wall into rectangles at some lines, and each that no boss covers into two triangles.
pub fn gridded(columns: [F64], rows: [F64], bosses: [Boss]) -> List<[Spot; 3]> {
  var wall = List<[Spot; 3]>()
  for column in 1..columns.size {
    for row in 1..rows.size {
      (a, c) = (vec2(columns[column - 1], rows[row - 1]), vec2(columns[column], rows[row]))
      if bosses.any(boss => boss.covers(a.mix(c, 0.5))) { continue }
      wall += [[a, vec2(c.x, a.y), c], [a, c, vec2(a.x, c.y)]]
    }
  }

  wall
}

fn at_depth(spot: Spot, depth: F64) -> Vector { vec3(depth, spot.x, spot.y) }

fn middle_of_loop(start: Spot, border: [(Spot, Spot)]) -> Spot {
  var low = start, high = start, at = start
  loop {
    (_, next) = border.first_where(((from, _)) => from == at) else panic("a border is closed")
    if next == start { return low.mix(high, 0.5) }
    (low, high, at) = (low.min(next), high.max(next), next)
  }
}
