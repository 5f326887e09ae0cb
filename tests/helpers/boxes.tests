// Parts that are made of boxes. Each is one shell, whose surface is cut into rectangles at every
// coordinate that its boxes name.

import demold { Mesh }
import vectors { vec3 }
import ./cube_solids { Cell }

// The lowest and highest x, then the same for y and z.
pub type Extent = [Int; 6]

pub fn part(added: [Extent], removed: [Extent] = []) -> Mesh {
  [xs, ys, zs] = [cuts(added + removed, 0), cuts(added + removed, 1), cuts(added + removed, 2)]
  var cubes = Set<Cell>()
  for i, x in xs {
    for j, y in ys {
      for k, z in zs {
        if covers(added, x, y, z) and not covers(removed, x, y, z) { cubes.add([i, j, k]) }
      }
    }
  }

  (grid, _) = cube_solids.surface(cubes)
  vertices =
    grid.vertices.map(point => vec3(cut_at(xs, point.x), cut_at(ys, point.y), cut_at(zs, point.z)))
  Mesh.new(vertices, grid.faces)
}

fn cuts(boxes: [Extent], axis: Size) -> List<Int> {
  Set.of(boxes.flat_map(box => [box[2 * axis], box[2 * axis + 1]])).keys().sorted()
}

fn cut_at(cuts: [Int], number: F64) -> F64 { F64(cuts[number.to_int() else panic("it's whole")]) }

fn covers(boxes: [Extent], x: Int, y: Int, z: Int) -> Bool {
  boxes.any(box => box[0] <= x < box[1] and box[2] <= y < box[3] and box[4] <= z < box[5])
}

// An open tray with a port in its wall at x = 0, and perhaps more cut out of it.
pub fn tray(removed: [Extent] = []) -> Mesh {
  inside_and_port: List<Extent> = [[2, 98, 2, 58, 2, 30], [0, 2, 25, 35, 10, 14]]
  part([[0, 100, 0, 60, 0, 30]], inside_and_port + removed)
}

// The same tray with a port in its wall at y = 60, and a recess inside its wall at x = 98.
pub fn tray_with_recess() -> Mesh { tray([[30, 60, 58, 60, 10, 14], [98, 99, 40, 50, 20, 22]]) }

// A strip with three lugs, and a hole along x through them.
pub fn hinge() -> Mesh {
  part(
    [[0, 50, 0, 10, 0, 2], [0, 10, 0, 10, 2, 12], [20, 30, 0, 10, 2, 12], [40, 50, 0, 10, 2, 12]],
    [[0, 50, 3, 7, 5, 9]],
  )
}

// A plate with a hook along its end at x = 0, and perhaps more added to it.
pub fn hooked_plate(added: [Extent] = []) -> Mesh {
  plate_and_hook: List<Extent> = [[0, 100, 0, 60, 0, 2], [0, 2, 0, 60, 2, 5], [2, 4, 0, 60, 4, 5]]
  part(plate_and_hook + added)
}
