// Finds the faces that are too thin to judge.
//
// Exporters stitch seams with triangles whose corners are in a line. Once the corners are rounded,
// such a triangle points anywhere, and would fail a part that's fine. So it goes with a nearby
// face, its host. A thin face that's farther than the tolerance from any host is judged as it is,
// since many thin faces side by side can add up to a real undercut.

import ./triangle { Triangle }

// A face that's judged for itself is its own host, at a distance of 0.
data Link { host: Size, distance: F64 }

// Returns each sliver's host, and none for the other faces. A face with no area that's joined to
// nothing with any area is a sliver whose host is itself.
pub fn find_hosts(triangles: [Triangle], neighbors: [[Size; 3]], tolerance: F64) -> List<Size?> {
  require neighbors.size == triangles.size

  claim result.size == triangles.size

  var links: List<Link?> = List.filled(triangles.size, none)
  for min_width in [tolerance, 0.0] {
    var waiting = Deque<Size>()
    for face, shape in triangles {
      if links[face] is none and shape.width() > min_width {
        links[face] = Link { host: face, distance: 0.0 }
        waiting.push_back(face)
      }
    }

    while waiting.pop_front() is some(face) {
      link = links[face] else panic("a face is linked before it's queued")
      for next in neighbors[face] {
        if links[next] is not none { continue }
        corner = neighbors[next].find(face) else panic("neighbors name each other")
        distance = link.distance + triangles[next].height_over(corner)
        if distance <= tolerance {
          links[next] = Link { host: link.host, distance }
          waiting.push_back(next)
        }
      }
    }
  }

  List.filled_by(triangles.size, face => host_of(face, links[face]))
}

fn host_of(face: Size, link: Link?) -> Size? {
  found = link else return face
  if found.host == face { none } else { found.host }
}
