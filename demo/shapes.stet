// Sample solids, which the demo and the tests share.

import demold { Face, Mesh, Vector }
import math { pi, tau }
import vectors { vec3 }

// A cup that opens toward +z, with walls that lean out by some degrees.
pub fn cup(draft_degrees: F64, segments: Size) -> Mesh {
  // The corners lean more than the flat sides between them.
  lean = draft_degrees.to_radians().tan() / (pi / F64(segments)).cos()
  outside = [(0.0, 0.0), (30.0, 0.0), (30.0 + 80.0 * lean, 80.0)]
  inside = [(27.0 + 80.0 * lean, 80.0), (27.0 + 4.0 * lean, 4.0), (0.0, 4.0)]
  lathed(outside[..] + inside, segments)
}

// Two flanges that are joined by a waist along z.
pub fn spool(segments: Size) -> Mesh {
  lower = [(0.0, 0.0), (20.0, 0.0), (20.0, 5.0), (8.0, 5.0)]
  upper = [(8.0, 35.0), (20.0, 35.0), (20.0, 40.0), (0.0, 40.0)]
  lathed(lower[..] + upper, segments)
}

// Turns a closed outline about the z axis, as on a lathe. Each point is a radius and a height.
pub fn lathed(outline: [(F64, F64)], segments: Size) -> Mesh {
  require segments >= 3

  var vertices = List<Vector>(), rings = List<List<Int>>()
  for (radius, z) in outline {
    first = vertices.size
    count = if radius == 0.0 { 1 } else { segments }
    for step in 0..count {
      angle = tau * F64(step) / F64(segments)
      vertices.push(vec3(radius * angle.cos(), radius * angle.sin(), z))
    }

    rings.push(List.filled_by(segments + 1, step => first + step % count))
  }

  var faces = List<Face>()
  for at, ring in rings {
    next = rings[(at + 1) % rings.size]
    for step in 0..segments {
      if ring[step] != ring[step + 1] { faces.push([ring[step], ring[step + 1], next[step + 1]]) }
      if next[step] != next[step + 1] { faces.push([ring[step], next[step + 1], next[step]]) }
    }
  }

  Mesh.new(vertices, faces)
}
