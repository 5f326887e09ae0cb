// A plain model of the walls of a part that's square to the axes, and is pulled along z.

import demold { Half, Mesh, Report, Vector }
import vectors { vec3 }

const up: Vector = vec3(0.0, 0.0, 1.0)

fn corners_of(mesh: Mesh, face: Size) -> [Vector; 3] {
  [a, b, c] = mesh.faces[face]
  [mesh.vertices[a], mesh.vertices[b], mesh.vertices[c]]
}

fn normal_of(face: [Vector; 3]) -> Vector {
  cross = (face[1] - face[0]).cross(face[2] - face[0])
  cross / cross.max_abs_component()
}

fn range_along(axis: Vector, points: [Vector]) -> (F64, F64) {
  positions = points.map(point => point.dot(axis)).sorted()
  (positions[0], positions[positions.size - 1])
}

// Returns the points at which a face's edges are at some position along an axis.
fn section(face: [Vector; 3], axis: Vector, position: F64) -> List<Vector> {
  var points = List<Vector>()
  for at, from in face {
    to = face[(at + 1) % 3]
    share = (position - from.dot(axis)) / (to - from).dot(axis)
    if 0.0 <= share <= 1.0 { points.push(from.mix(to, share)) }
  }

  points
}

// Whether some points cover at least a width of a wall, as it's seen from above, and are ahead of
// it there. `height_at` gives their height at a position along the wall.
fn is_ahead(
  wall: [Vector; 3],
  points: [Vector],
  half: Half,
  width: F64,
  height_at: fn(F64) -> F64,
) -> Bool {
  along = up.cross(normal_of(wall))
  (own, other) = (range_along(along, wall), range_along(along, points))
  (start, end) = (max(own.0, other.0), min(own.1, other.1))
  if other.1 <= own.0 or own.1 <= other.0 or end - start < width { return false }

  middle = (start + end) / 2.0
  (height_at(middle) > middle_height(wall, middle)) == (half is :forward)
}

fn middle_height(wall: [Vector; 3], position: F64) -> F64 {
  (low, high) = range_along(up, section(wall, up.cross(normal_of(wall)), position))
  (low + high) / 2.0
}

// Whether a face is on the same wall as another, and its half would slide over it.
pub fn is_in_line(mesh: Mesh, other: Size, face: Size, half: Half, width: F64 = 0.0) -> Bool {
  (wall, next) = (corners_of(mesh, face), corners_of(mesh, other))
  normal = normal_of(wall)
  other != face
    and normal.z == 0.0
    and normal_of(next) == normal
    and normal.dot(next[0] - wall[0]) == 0.0
    and is_ahead(wall, next, half, width, position => middle_height(next, position))
}

// Whether a face stands out from a wall, in the path of one of the halves.
pub fn is_in_the_way(mesh: Mesh, other: Size, face: Size, half: Half) -> Bool {
  (wall, ledge) = (corners_of(mesh, face), corners_of(mesh, other))
  normal = normal_of(wall)
  points = section(ledge, normal, normal.dot(wall[0]) + 1.5 * mesh.tolerance)
  normal_of(ledge) != half.pull(up)
    and not points.is_empty()
    and is_ahead(wall, points, half, 0.0, _ => points[0].z)
}

// Faces that are trapped, or are slivers, are left out. So is an overlap under the given width.
pub fn expect_no_lock(mesh: Mesh, report: Report, width: F64 = 0.0) {
  for face, behind in report.faces {
    if behind.half is :backward or behind.class is :trapped(_) | :sliver { continue }
    for other, ahead in report.faces {
      if ahead.half is :forward or ahead.class is :trapped(_) | :sliver { continue }
      expect not is_in_line(mesh, other, face, :forward, width)
    }
  }
}

// Whether a level face is in a half's path with a margin to spare, from the wall's ends and edges.
pub fn is_plainly_blocked(mesh: Mesh, face: Size, half: Half, margin: F64) -> Bool {
  wall = corners_of(mesh, face)
  normal = normal_of(wall)
  along = up.cross(normal)
  List.filled_by(mesh.faces.size, other => corners_of(mesh, other)).any(ledge => {
    points = section(ledge, normal, normal.dot(wall[0]) + 1.5 * mesh.tolerance)
    if normal_of(ledge) != -half.pull(up) or points.is_empty() { return false }

    (own, other) = (range_along(along, wall), range_along(along, points))
    (start, end) = (max(own.0, other.0), min(own.1, other.1))
    end - start > 2.0 * margin and [-margin, margin].all(step => {
      (ledge[0].z - middle_height(wall, (start + end) / 2.0 + step)) * half.pull(up).z > margin
    })
  })
}

pub fn is_blocked(mesh: Mesh, face: Size, half: Half) -> Bool {
  List
    .filled_by(mesh.faces.size, other => other)
    .any(other => is_in_the_way(mesh, other, face, half))
}

// Returns the walls that have to be in a half, since only it is free or it slides over them. Those
// that are blocked both ways are left out.
pub fn tied_to(half: Half, mesh: Mesh, walls: Size) -> List<Size> {
  movable = List
    .filled_by(walls, face => Size(face))
    .filter(face => not Half.all.all(way => is_blocked(mesh, face, way)))
  with_followers(
    movable.filter(face => is_blocked(mesh, face, half.opposite())),
    movable,
    half,
    mesh,
  )
}

// Returns some walls, and those of the movable ones that a half would have to take with them.
pub fn with_followers(leaders: [Size], movable: [Size], half: Half, mesh: Mesh) -> List<Size> {
  var tied = copy leaders, done = 0
  while done < tied.size {
    for other in movable {
      if is_in_line(mesh, other, tied[done], half) { _ = tied.push_unique(other) }
    }

    done += 1
  }

  tied
}

// Returns the half on whose side of a level plane a face lies, if it's only on one.
pub fn side_of(mesh: Mesh, face: Size, height: F64) -> Half? {
  (low, high) = range_along(up, corners_of(mesh, face))
  if low >= height and high > height { return :forward }
  if high <= height and low < height { return :backward }
  none
}
