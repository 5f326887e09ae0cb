// Random solids that are made of cubes. Where two cubes meet only along an edge, four faces share
// it.

import demold { Mesh, Vector }
import random { Rng }
import vectors { vec3 }

const side = 3

pub type Cell = [Int; 3]

// Where a face is: the empty cell that it looks into, and whether it looks up (1) or down (-1).
pub data Place { gap: Cell, rise: Int }

fn moved(cell: Cell, axis: Int, steps: Int) -> Cell {
  var next = cell
  next[axis % 3] += steps
  next
}

pub fn point(cell: Cell) -> Vector { vec3(F64(cell[0]), F64(cell[1]), F64(cell[2])) }

pub fn surface(cubes: Set<Cell>) -> (Mesh, List<Place>) {
  var triangles = List<[Vector; 3]>(), places = List<Place>()
  for cube in cubes {
    for axis in 0..3 {
      for step in [-1, 1] {
        gap = moved(cube, axis, step)
        if cubes.has(gap) { continue }

        a = if step == 1 { gap } else { cube }
        (b, d) = (moved(a, axis + 3 + step, 1), moved(a, axis + 3 - step, 1))
        c = moved(b, axis + 3 - step, 1)
        triangles += [[point(a), point(b), point(c)], [point(a), point(c), point(d)]]
        places.grow_by(2, Place { gap, rise: gap[2] - cube[2] })
      }
    }
  }

  (Mesh.from_triangles(triangles), places)
}

pub fn any_cubes(edit rng: Rng) -> Set<Cell> {
  var cubes = Set<Cell>()
  for _ in 0..=rng.below(30) {
    cubes.add([rng.below(side), rng.below(side), rng.below(side + 1)])
  }

  cubes
}
