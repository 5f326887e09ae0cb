// Random solids and directions, which several files of tests share.

import demold { Face, Mesh, Vector }
import math { pi }
import random { Rng }
import vectors { vec3 }
import extra/space { Quat }
import ../../demo/shapes
import ./cube_solids

pub fn any_direction(edit rng: Rng) -> Vector {
  vec3(rng.normal(), rng.normal(), rng.normal()).normalize() else panic("three draws were all 0")
}

pub fn ball(rows: Size) -> Mesh {
  outline = List.filled_by(rows + 1, row => {
    angle = pi * F64(row) / F64(rows)
    (if row == rows { 0.0 } else { angle.sin() }, -angle.cos())
  })

  shapes.lathed(outline, rows + 2)
}

// A ball with each vertex at a random distance from the center, which gives it deep hollows.
pub fn lump(edit rng: Rng, rows: Size) -> Mesh {
  round = ball(rows)
  Mesh.new(round.vertices.map(point => point * (0.3 + rng.float())), round.faces)
}

pub fn any_turn(edit rng: Rng) -> Quat<F64> {
  Quat.from_rotation_vector(any_direction(edit rng) * (pi * rng.float()))
}

// By 30 degrees about the x axis, and then by 20 about the y axis.
pub fn fixed_turn() -> Quat<F64> {
  about_x = Quat.from_rotation_vector(vec3(pi / 6.0, 0.0, 0.0))
  Quat.from_rotation_vector(vec3(0.0, pi / 9.0, 0.0)).times(about_x)
}

// Turns a part and rounds it to 32-bit floats, as saving it to an STL file would.
pub fn exported(mesh: Mesh, turn: Quat<F64>) -> Mesh {
  Mesh.new(mesh.vertices.map(point => turn.rotate(point).to_f32().to_f64()), mesh.faces)
}

// Returns a number between two others, with each power of ten as likely as the next.
pub fn any_magnitude(edit rng: Rng, low: F64, high: F64) -> F64 {
  low * (high / low).pow(rng.float())
}

// A part that has been turned, shifted and then scaled.
pub data Placed { mesh: Mesh, turn: Quat<F64>, scale: F64 }

// Moves a part that's a few units across to any place and size, and gives it any tolerance up to a
// limit in those units. It may go so far that rounding moves a corner by an eighth of the
// tolerance.
pub fn placed_anywhere(edit rng: Rng, mesh: Mesh, max_tolerance: F64) -> Placed {
  tolerance = any_magnitude(edit rng, 1e-11, max_tolerance)
  is_32_bit = tolerance > 1e-5 and rng.chance(0.5)
  farthest = tolerance / 8.0 / if is_32_bit { 6e-8 } else { 2.3e-16 }
  shift = any_direction(edit rng) * (farthest * (rng.choice([0.0, 0.01, 1.0]) else 0.0))
  turn = if rng.chance(0.25) { Quat<F64>.identity() } else { any_turn(edit rng) }
  scale = any_magnitude(edit rng, 1e-20, 1e20)

  vertices = mesh.vertices.map(point => {
    moved = (turn.rotate(point) + shift) * scale
    if is_32_bit { moved.to_f32().to_f64() } else { moved }
  })

  Placed { mesh: Mesh.new(vertices, mesh.faces, tolerance * scale), turn, scale }
}

// Returns the part's vertices in its first units and attitude, with the rounding that they've had.
pub fn Placed.restored_vertices(self) -> List<Vector> {
  @mesh.vertices.map(point => @turn.inverse().rotate((point - @mesh.vertices[0]) / @scale))
}

// Returns where a point went, given where the part's first vertex was.
pub fn Placed.moved(self, point: Vector, first_vertex: Vector) -> Vector {
  @mesh.vertices[0] + @turn.rotate(point - first_vertex) * @scale
}

// Cuts a face in two at a new last vertex, and closes the seam with a last face that has no width.
pub fn stitched(edit rng: Rng, mesh: Mesh) -> Mesh {
  split = rng.below(mesh.faces.size)
  [a, b, c] = mesh.faces[split]
  middle = mesh.vertices.size
  var faces = mesh.faces + [[middle, b, c], [a, b, middle]]
  faces[split] = [a, middle, c]
  Mesh.new(mesh.vertices + [mesh.vertices[a].mix(mesh.vertices[b], 0.5)], faces)
}

// The same solid in more faces, and for each the face that it was cut from.
pub data Splintered { mesh: Mesh, sources: List<Size> }

// Cuts edges in two, often very near one end, which makes needles and slivers. A cut often falls on
// the last one's pieces, which puts many thin faces side by side.
pub fn splintered(edit rng: Rng, mesh: Mesh, cuts: Size) -> Splintered {
  var vertices = copy mesh.vertices, faces = copy mesh.faces
  var sources: List<Size> = List.filled_by(faces.size, face => Size(face))
  for _ in 0..cuts {
    chosen = faces[if rng.chance(0.5) { faces.size - 1 } else { rng.below(faces.size) }]
    first = rng.below(3)
    (from, to) = (chosen[first], chosen[(first + 1) % 3])
    middle = vertices.size
    vertices.push(vertices[from].mix(vertices[to], any_magnitude(edit rng, 1e-9, 0.5)))
    for at, face in copy faces {
      if not face.has(from) or not face.has(to) { continue }
      faces[at] = with_vertex_replaced(face, from, middle)
      faces.push(with_vertex_replaced(face, to, middle))
      sources.push(sources[at])
    }
  }

  Splintered { mesh: Mesh.new(vertices, faces), sources }
}

fn with_vertex_replaced(face: Face, removed: Int, added: Int) -> Face {
  var changed = face
  for edit vertex in changed {
    if vertex == removed { vertex = added }
  }

  changed
}

// Returns the distance across a triangle where it's narrowest.
pub fn width(corners: [Vector]) -> F64 {
  (a, b, c) = (corners[1] - corners[0], corners[2] - corners[1], corners[0] - corners[2])
  length = max(a.length(), max(b.length(), c.length()))
  if length == 0.0 { 0.0 } else { a.cross(b).length() / length }
}

// A part with needles and slivers, placed anywhere, and a direction that often makes walls of them.
pub fn any_awkward_job(edit rng: Rng) -> (Mesh, Vector) {
  whole = match rng.below(4) {
    0 => lump(edit rng, 4)
    1 => shrunk(shapes.cup(F64(rng.below(2)), rng.between(3, 20)))
    2 => shrunk(shapes.spool(rng.between(3, 12)))
    else => cube_solids.surface(cube_solids.any_cubes(edit rng)).0
  }

  part = placed_anywhere(edit rng, splintered(edit rng, whole, 20).mesh, 0.01)
  direction = match rng.below(4) {
    0 => any_direction(edit rng)
    1 => vec3(1.0, 0.0, 0.0)
    else => vec3(0.0, 0.0, 1.0)
  }

  (part.mesh, part.turn.rotate(direction))
}

// Brings one of the demo's parts down to a few units across.
fn shrunk(mesh: Mesh) -> Mesh {
  Mesh.new(mesh.vertices.map(point => point / 30.0), mesh.faces)
}

// Makes a mesh of a lump whose corners were rounded to whole numbers. That can flatten it, or fold
// a piece of it inside out, and then there's none.
pub fn merged(triangles: [[Vector; 3]], tolerance: F64? = none) -> Mesh? {
  Mesh.from_triangles(triangles, tolerance) catch error {
    if error is :inside_out(face) {
      expect is_inside_out(triangles, face)
    } else {
      expect error == :no_volume
    }

    return none
  }
}

// Whether the solid isn't just behind a face, going by the angles that the faces fill from there.
fn is_inside_out(triangles: [[Vector; 3]], face: Size) -> Bool {
  [p, q, r] = triangles[face]
  eye = (p + q + r) / 3.0 - (q - p).cross(r - p) * 1e-6
  var turns = 0.0, volume = 0.0
  for corners in triangles {
    (a, b, c) = (corners[0] - eye, corners[1] - eye, corners[2] - eye)
    (u, v, w) = (a / a.length(), b / b.length(), c / c.length())
    turns += u.dot(v.cross(w)).atan2(1.0 + u.dot(v) + v.dot(w) + w.dot(u)) / (2.0 * pi)
    volume += corners[0].dot(corners[1].cross(corners[2]))
  }

  turns.round() != if volume < 0.0 { 0.0 } else { 1.0 }
}
