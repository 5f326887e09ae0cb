// Groups a mesh's faces into shells and bodies.
//
// A shell is a set of faces that are joined by edges. A body is a set that's joined by edges that
// have just two faces. They're the same unless solids share an edge, where the order of the faces
// can pair one solid's with another's. Those solids are then one shell, but each is still a body.

import graph { UnionFind }
import ./edges { Joints }
import ./triangle { Triangle }

// A number for each face's shell, and one for its body.
pub data Labels { shells: List<Size>, bodies: List<Size> }

// A hollow is wound so that its faces look into it. If it has several bodies, some may be solid.
pub data Shell { faces: List<Size>, is_hollow: Bool, is_one_body: Bool }

pub fn find_labels(joints: Joints) -> Labels {
  var joined = UnionFind(), crowded = List<(Size, Size)>()
  for face, across in joints.neighbors {
    for corner, neighbor in across {
      if joints.is_crowded[face][corner] {
        crowded.push((face, neighbor))
      } else {
        _ = joined.union(face, neighbor)
      }
    }
  }

  bodies = joined.labels(joints.neighbors.size)
  for (face, neighbor) in crowded { _ = joined.union(face, neighbor) }
  Labels { shells: joined.labels(joints.neighbors.size), bodies }
}

// Returns the shells, and for each face the position of its own.
pub fn list(triangles: [Triangle], labels: Labels) -> (List<Shell>, List<Size>) {
  var members = Map<Size, List<Size>>()
  for face, label in labels.shells { members.get_or_insert(label, []).push(face) }

  var owners: List<Size> = List.filled(triangles.size, 0), shells = List<Shell>()
  for _, faces in members {
    // Measuring from one of its own corners keeps a small shell's volume from being rounded away.
    origin = triangles[faces[0]].corners[0]
    var volume = 0.0
    for face in faces {
      [a, b, c] = triangles[face].corners
      volume += (a - origin).dot((b - origin).cross(c - origin))
      owners[face] = shells.size
    }

    is_one_body = faces.all(face => labels.bodies[face] == labels.bodies[faces[0]])
    shells.push(Shell { faces, is_hollow: volume < 0.0, is_one_body })
  }

  (shells, owners)
}
