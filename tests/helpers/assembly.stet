// Makes shells, and joins them into one mesh. The scripts in test/ use this too, so it isn't a
// .tests file.

import demold { Face, Mesh, Vector }
import vectors { Vec2, vec2, vec3 }
import extra/space { Quat }

// A surface that hasn't been checked, so it may be wound either way.
pub data Shell { vertices: List<Vector> = [], faces: List<Face> = [] }

pub fn Shell.of(mesh: Mesh) -> Shell { Shell { vertices: mesh.vertices, faces: mesh.faces } }

// It runs from 0 to 1 on each axis. Its faces come in pairs, which look toward -x, +x, -y, +y, -z
// and +z. The tests that keep a seed rely on this order.
pub fn unit_cube() -> Shell {
  corners = [(0, 0, 0), (0, 0, 1), (0, 1, 1), (0, 1, 0), (1, 0, 0), (1, 1, 0), (1, 1, 1), (1, 0, 1)]
  squares = [[0, 1, 2, 3], [4, 5, 6, 7], [0, 4, 7, 1], [3, 2, 6, 5], [0, 3, 5, 4], [1, 7, 6, 2]]
  Shell {
    vertices: corners.map(((x, y, z)) => vec3(F64(x), F64(y), F64(z))),
    faces: squares.flat_map(([a, b, c, d]) => [[a, b, c], [a, c, d]]),
  }
}

pub fn box(low: Vector, high: Vector) -> Shell { unit_cube().stretched(low, high) }

// Stretches a unit cube, however it's been cut, into a box.
pub fn Shell.stretched(self, low: Vector, high: Vector) -> Shell {
  @map(point => low + point * (high - low))
}

// Raises an outline in x and y, which runs counterclockwise, from one height to another. The ends'
// faces come first, and then two for each side.
pub fn prism(outline: [(F64, F64)], low: F64, high: F64) -> Shell {
  count = outline.size
  end = triangulated(outline.map(((x, y)) => vec2(x, y)))
  var faces =
    end.map(([a, b, c]) => [a, c, b]) + end.map(([a, b, c]) => [count + a, count + b, count + c])
  for at in 0..count {
    next = (at + 1) % count
    faces += [[at, next, count + next], [at, count + next, count + at]]
  }

  Shell { vertices: [low, high].flat_map(z => outline.map(((x, y)) => vec3(x, y, z))), faces }
}

// The same for an outline in x and z, which runs from y = 0 to some length.
pub fn lying_prism(outline: [(F64, F64)], length: F64) -> Shell {
  prism(outline, 0.0, length).map(point => vec3(point.x, point.z, point.y)).flipped()
}

// Cuts off one corner at a time. A convex outline becomes a fan from its first corner.
fn triangulated(outline: [Vec2<F64>]) -> List<Face> {
  var left = List.filled_by(outline.size, corner => Int(corner)), faces = List<Face>()
  while left.size >= 3 {
    ears = List.filled_by(left.size - 2, at => [left[at], left[at + 1], left[at + 2]])
    at = ears.find_where(ear => is_ear(ear, outline)) else panic("an outline has an ear")
    faces.push(ears[at])
    _ = left.remove(at + 1)
  }

  faces
}

// Whether three corners turn left, and no other is in their triangle or on its edge.
fn is_ear(ear: Face, outline: [Vec2<F64>]) -> Bool {
  [a, b, c] = [outline[ear[0]], outline[ear[1]], outline[ear[2]]]
  (b - a).cross(c - a) > 0.0 and outline.all(point => {
    [a, b, c].has(point)
      or [(a, b), (b, c), (c, a)].any(((from, to)) => (to - from).cross(point - from) < 0.0)
  })
}

pub fn Shell.map(self, place: fn(Vector) -> Vector) -> Shell {
  Shell { vertices: @vertices.map(point => place(point)), faces: @faces }
}

pub fn Shell.moved(self, shift: Vector) -> Shell { @map(point => point + shift) }

pub fn Shell.rotated(self, turn: Quat<F64>) -> Shell { @map(point => turn.rotate(point)) }

// Rounds to 32-bit floats, as saving to an STL file would.
pub fn Shell.rounded(self) -> Shell { @map(point => point.to_f32().to_f64()) }

// Winds each face the other way, which makes a hollow of a solid.
pub fn Shell.flipped(self) -> Shell {
  Shell { vertices: @vertices, faces: @faces.map(([a, b, c]) => [a, c, b]) }
}

pub fn Shell.flipped_if(self, should_flip: Bool) -> Shell {
  if should_flip { @flipped() } else { self }
}

// The other's faces come after this one's, and share no vertex with them.
pub fn Shell.add(edit self, other: Shell) {
  first = @vertices.size
  @vertices += other.vertices
  @faces += other.faces.map(([a, b, c]) => [first + a, first + b, first + c])
}

pub fn Shell.mesh(self, tolerance: F64? = none) -> Mesh { Mesh.new(@vertices, @faces, tolerance) }

pub fn joined(shells: [Shell]) -> Shell {
  var all = Shell {}
  for shell in shells { all.add(shell) }
  all
}

pub fn assembled(shells: [Shell], tolerance: F64? = none) -> Mesh { joined(shells).mesh(tolerance) }
