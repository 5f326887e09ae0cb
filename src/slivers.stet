// Finds the faces that are too thin to judge.
//
// Exporters stitch seams with triangles whose corners are in a line. Once the corners are rounded,
// such a triangle points anywhere, and would fail a part that's fine. So it goes with a nearby
// face, its host. A thin face that's farther than the tolerance from any host is judged as it is,
// since many thin faces side by side can add up to a real undercut.

import ./triangle { Triangle }

// A face that's judged for itself is its own host, at a distance of 0.
data Link { host: Size, distance: F64 }

// Returns each sliver's host, and none for the other faces. A face with no area that's joined to
// nothing with any area is a sliver whose host is itself.
pub fn find_hosts(triangles: [Triangle], neighbors: [[Size; 3]], tolerance: F64) -> List<Size?> {
  require neighbors.size == triangles.size, tolerance >= 0.0

  claim are_hosts(result, triangles, tolerance)

  var links: List<Link?> = List.filled(triangles.size, none)
  link_from_faces_wider_than(tolerance, edit links, triangles, neighbors, tolerance)
  link_from_faces_wider_than(0.0, edit links, triangles, neighbors, tolerance)
  List.filled_by(triangles.size, face => host_of(face, links[face]))
}

// Makes a host of each face that's wide enough and has none, and links the thin faces around it.
fn link_from_faces_wider_than(
  min_width: F64,
  edit links: [Link?],
  triangles: [Triangle],
  neighbors: [[Size; 3]],
  tolerance: F64,
) {
  require links.size == triangles.size, min_width >= 0.0
  proved require lead_to_hosts(links, triangles)

  claim lead_to_hosts(links, triangles)
  claim keep_links(links, old links)
  claim every face, shape in triangles {
    if (old links)[face] is none and shape.width() > min_width { links[face]?.host == face }
  }

  var waiting = Deque<Size>()
  for face, shape in triangles {
    if links[face] is none and shape.width() > min_width {
      links[face] = Link { host: face, distance: 0.0 }
      waiting.push_back(face)
    }
  }

  while waiting.pop_front() is some(face) {
    link = links[face] else panic("a face is linked before it's queued")
    for next in neighbors[face] {
      invariant identical(links[face], some(link))

      if links[next] is not none { continue }
      corner = neighbors[next].find(face) else panic("neighbors name each other")
      distance = link.distance + triangles[next].height_over(corner)
      if distance <= tolerance {
        links[next] = Link { host: link.host, distance }
        waiting.push_back(next)
      }
    }
  }
}

fn host_of(face: Size, link: Link?) -> Size? {
  found = link else return face
  if found.host == face { none } else { found.host }
}

// Whether each sliver is thin, and goes with a face that's judged for itself unless it has no
// width. Every other face has some area.
pub spec fn are_hosts(hosts: [Size?], triangles: [Triangle], tolerance: F64) -> Bool {
  hosts.size == triangles.size and every face in 0..hosts.size {
    if hosts[face] is some(host) {
      not (triangles[face].width() > tolerance)
        and host < hosts.size
        and (hosts[host] is none or (host == face and not (triangles[face].width() > 0.0)))
    } else {
      triangles[face].area > 0.0
    }
  }
}

spec fn lead_to_hosts(links: [Link?], triangles: [Triangle]) -> Bool {
  links.size == triangles.size and every face in 0..links.size {
    if links[face] is some(link) {
      link.host < links.size
        and links[link.host]?.host == link.host
        and triangles[link.host].area > 0.0
    }
  }
}

spec fn keep_links(links: [Link?], earlier: [Link?]) -> Bool {
  links.size == earlier.size and every face in 0..links.size {
    earlier[face] is none or identical(links[face], earlier[face])
  }
}
