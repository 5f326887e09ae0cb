// Checks that a mesh's shells agree about which side is outside.
//
// A shell is a set of faces that are joined by edges. Faces that share an edge are known to agree,
// but nothing ties one shell to another. So this counts how many layers of solid lie just in front
// of a shell's face, which has to be none.

import graph { UnionFind }
import vectors { vec3 }
import ./box_tree { BoxTree }
import ./region { Plane, Region }
import ./triangle { Triangle, Vector }

// A ray that's tilted by this doesn't run along the edges, or down the rows, of a regular part.
const tilt: Vector = vec3(0.141_421_356, 0.271_828_183, 0.314_159_265)

// Returns a face of a shell that's wound the wrong way for where it lies. One good face clears a
// shell, so that shells may touch or overlap.
pub fn find_inside_out(
  triangles: [Triangle],
  neighbors: [[Size; 3]],
  tree: BoxTree,
  tolerance: F64,
) -> Size? {
  var joined = UnionFind()
  for face, across in neighbors {
    for neighbor in across { _ = joined.union(face, neighbor) }
  }

  shells = joined.labels(triangles.size)
  var is_cleared = List.filled(triangles.size, false), suspects = List<Size>()
  for face, shape in triangles {
    if is_cleared[shells[face]] or shape.width() <= tolerance { continue }
    if is_covered(face, triangles, tree, tolerance) { continue }
    if layers_in_front(face, triangles, tree) == 0 {
      is_cleared[shells[face]] = true
    } else {
      suspects.push(face)
    }
  }

  suspects.first_where(face => not is_cleared[shells[face]])
}

// Whether another face lies against the middle of this one. Rounding then decides which is in
// front.
fn is_covered(face: Size, triangles: [Triangle], tree: BoxTree, tolerance: F64) -> Bool {
  shape = triangles[face]
  [a, b, c] = shape.corners
  center = shape.center()
  [ab, bc, ca] = shape.edges()
  middle = Region {
    planes: [
      Plane.past(center, shape.normal, -tolerance),
      Plane.past(center, -shape.normal, -tolerance),
      Plane.past(a.mix(center, 0.5), shape.normal.cross(ab), 0.0),
      Plane.past(b.mix(center, 0.5), shape.normal.cross(bc), 0.0),
      Plane.past(c.mix(center, 0.5), shape.normal.cross(ca), 0.0),
      Plane.excluding_nothing(),
    ],
  }

  tree.find(middle, other => other != face and middle.touches(triangles[other])) is not none
}

// Returns how many more times a ray from the face's center leaves the solid than enters it.
fn layers_in_front(face: Size, triangles: [Triangle], tree: BoxTree) -> Int {
  start = triangles[face].center()
  heading = triangles[face].normal + tilt
  across = heading.cross(triangle.longest(triangles[face].edges()))
  ray = Region {
    planes: [
      Plane.past(start, heading, 0.0),
      Plane.past(start, across, 0.0),
      Plane.past(start, -across, 0.0),
      Plane.past(start, heading.cross(across), 0.0),
      Plane.past(start, across.cross(heading), 0.0),
      Plane.excluding_nothing(),
    ],
  }

  var layers = 0
  _ = tree.find(ray, other => {
    if other != face { layers += crossing(triangles[other], start, heading) }
    false
  })

  layers
}

// Returns 1 if a ray leaves the solid through a face, -1 if it enters, and 0 if it misses. The two
// faces along an edge get the same number for it with opposite signs, so no ray slips between them.
fn crossing(shape: Triangle, start: Vector, heading: Vector) -> Int {
  (a, b, c) = (shape.corners[0] - start, shape.corners[1] - start, shape.corners[2] - start)
  sides = [a.cross(b).dot(heading), b.cross(c).dot(heading), c.cross(a).dot(heading)]
  if sides.all(side => side > 0.0) and shape.normal.dot(a) > 0.0 { return 1 }
  if sides.all(side => side < 0.0) and shape.normal.dot(a) < 0.0 { return -1 }
  0
}
