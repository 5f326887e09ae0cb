// Sample solids, which the demo and the tests share.

import demold { Face, Mesh, Vector }
import math { tau }
import vectors { vec3 }

// Turns a closed outline about the z axis, as on a lathe. Each point is a radius and a height.
pub fn turned(outline: [(F64, F64)], segments: Size) -> Mesh {
  require segments >= 3

  var vertices = List<Vector>(), rings = List<List<Int>>()
  for (radius, z) in outline {
    first = vertices.size
    count = if radius == 0.0 { 1 } else { segments }
    for step in 0..count {
      angle = tau * F64(step) / F64(segments)
      vertices.push(vec3(radius * angle.cos(), radius * angle.sin(), z))
    }

    rings.push(List.filled_by(segments + 1, step => first + step % count))
  }

  var faces = List<Face>()
  for at, ring in rings {
    next = rings[(at + 1) % rings.size]
    for step in 0..segments {
      if ring[step] != ring[step + 1] { faces.push([ring[step], ring[step + 1], next[step + 1]]) }
      if next[step] != next[step + 1] { faces.push([ring[step], next[step + 1], next[step]]) }
    }
  }

  Mesh.new(vertices, faces)
}
