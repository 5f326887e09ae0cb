// Checks that a mesh's shells agree about which side is outside.
//
// A shell is a set of faces that are joined by edges. Faces that share an edge are known to agree,
// but nothing ties one shell to another. So this counts how many layers of solid lie just in front
// of a shell's surface. Where shells overlap, that changes from one part of a face to the next.

import graph { UnionFind }
import parallel
import vectors { Vec2, vec2, vec3 }
import ./box_tree { BoxTree, Pool }
import ./crossings
import ./edges { Joints }
import ./region { Plane, Region }
import ./triangle { Triangle, Vector }

// A ray that's tilted by this doesn't run along the edges, or down the rows, of a regular part.
const tilt: Vector = vec3(0.141_421_356, 0.271_828_183, 0.314_159_265)

// A hollow is wound so that its faces look into it. If it has several bodies, some may be solid.
data Shell { faces: List<Size>, is_hollow: Bool, is_one_body: Bool }

// A number for each face's shell, and one for its body. A body is only joined by edges that have
// two faces, so it's less than a shell where the order of the faces has paired two solids.
pub data Labels { shells: List<Size>, bodies: List<Size> }

data Assembly {
  triangles: [Triangle],
  tree: read BoxTree,
  tolerance: F64,
  shells: List<Shell>,
  // For each face, the position of its shell.
  owners: List<Size>,
  all_faces: Pool,
}

pub fn find_labels(joints: Joints) -> Labels {
  var joined = UnionFind(), crowded = List<(Size, Size)>()
  for face, across in joints.neighbors {
    for corner, neighbor in across {
      if joints.is_crowded[face][corner] {
        crowded.push((face, neighbor))
      } else {
        _ = joined.union(face, neighbor)
      }
    }
  }

  bodies = joined.labels(joints.neighbors.size)
  for (face, neighbor) in crowded { _ = joined.union(face, neighbor) }
  Labels { shells: joined.labels(joints.neighbors.size), bodies }
}

// Returns a face of a shell that's wound the wrong way for where it lies. That's a solid that's
// wholly buried, or a hollow that's nowhere in a solid or that sticks out into the open.
pub fn find_inside_out(
  triangles: [Triangle],
  labels: Labels,
  tree: BoxTree,
  tolerance: F64,
) -> Size? {
  (shells, owners) = find_shells(triangles, labels)
  parts = Assembly {
    triangles,
    tree,
    tolerance,
    shells,
    owners,
    all_faces: tree.pool_of(_ => true),
  }

  for shell in parts.shells {
    suspect = parts.find_suspect(shell) else continue
    if parallel.find_where(shell.faces, face => parts.shows_that_it_belongs(face)) is none {
      return suspect
    }
  }

  if not parts.shells.any(shell => shell.is_hollow) { return none }

  solids = tree.pool_of(face => {
    shell = parts.shells[parts.owners[face]]
    not shell.is_hollow or not shell.is_one_body
  })

  for shell in parts.shells {
    if shell.is_hollow and parts.find_in_the_open(shell, solids) is some(face) { return face }
  }

  none
}

fn find_shells(triangles: [Triangle], labels: Labels) -> (List<Shell>, List<Size>) {
  var members = Map<Size, List<Size>>()
  for face, label in labels.shells { members.get_or_insert(label, []).push(face) }

  var owners: List<Size> = List.filled(triangles.size, 0), shells = List<Shell>()
  for _, faces in members {
    // Measuring from one of its own corners keeps a small shell's volume from being rounded away.
    origin = triangles[faces[0]].corners[0]
    var volume = 0.0
    for face in faces {
      [a, b, c] = triangles[face].corners
      volume += (a - origin).dot((b - origin).cross(c - origin))
      owners[face] = shells.size
    }

    is_one_body = faces.all(face => labels.bodies[face] == labels.bodies[faces[0]])
    shells.push(Shell { faces, is_hollow: volume < 0.0, is_one_body })
  }

  (shells, owners)
}

// Returns a face whose middle has something other than air in front of it, unless another's has
// air. That settles most shells at their first face. The rest are tried in a scattered order, since
// the faces that follow a buried one are often buried too.
fn Assembly.find_suspect(self, shell: Shell) -> Size? {
  count = shell.faces.size
  var stride = count * 618 / 1000
  while stride.gcd(count) != 1 { stride += 1 }

  var suspect: Size? = none
  for step in 0..count {
    face = shell.faces[step * stride % count]
    shape = @triangles[face]
    if shape.width() <= @tolerance or @is_covered(face) { continue }
    if @layers_at(shape.center(), shape, @all_faces, other => other != face) == 0 { return none }
    suspect = min(suspect else face, face)
  }

  suspect
}

// Whether some of a solid's face is outside the other shells, or some of a hollow's is inside them.
// A point in the crack that rounding leaves between two others shows nothing.
fn Assembly.shows_that_it_belongs(self, face: Size) -> Bool {
  shape = @triangles[face]
  shape.area > 0.0 and (@spots_on(face, @all_faces) + [shape.center()]).any(spot => {
    start = @in_front(spot, shape)
    not @has_face_near(start, @tolerance / 16.0, @all_faces, other => @differ_in_shell(face, other))
      and (@layers_at(start, shape, @all_faces, other => @differ_in_shell(face, other)) > 0)
        == @is_hollow(face)
  })
}

// Returns a face of a hollow that's at least partly outside all of the solids. It can only leave
// them through one of their faces, so it doesn't matter where other hollows pass through it.
fn Assembly.find_in_the_open(self, hollow: Shell, solids: Pool) -> Size? {
  // If no solid meets it, any one point speaks for all of it.
  largest = try hollow.faces.max_by(face => @triangles[face].area)
  if @is_in_the_open(@triangles[largest].center(), @triangles[largest], solids) { return largest }

  found = parallel.find_where(hollow.faces, face => {
    @spots_on(face, solids).any(spot => @is_in_the_open(spot, @triangles[face], solids))
  })

  hollow.faces[try found]
}

// A point that's against a solid isn't in the open. All of the layers are counted last, since
// shells that share an edge may be taken for one hollow, which then has solid parts.
fn Assembly.is_in_the_open(self, spot: Vector, shape: Triangle, solids: Pool) -> Bool {
  start = @in_front(spot, shape)
  not @has_face_near(spot, @tolerance / 4.0, solids, other => not @is_hollow(other))
    and @layers_at(start, shape, solids, other => not @is_hollow(other)) == 0
    and @layers_at(start, shape, @all_faces, _ => true) < 0
}

fn Assembly.has_face_near(
  self,
  point: Vector,
  reach: F64,
  pool: Pool,
  counts: fn(Size) -> Bool,
) -> Bool {
  near = Region.cube(point, reach)
  @tree.find_in(pool, near, other => counts(other) and near.touches(@triangles[other])) is not none
}

fn Assembly.spots_on(self, face: Size, pool: Pool) -> List<Vector> {
  crossings.spots_beside(@triangles[face], @triangles, @tolerance, space => {
    @tree.filter_in(pool, space, other => @differ_in_shell(face, other))
  })
}

// This is clear of a face that's flush with the given one, however they were rounded.
fn Assembly.in_front(self, spot: Vector, shape: Triangle) -> Vector {
  spot + shape.normal * (@tolerance / 4.0)
}

fn Assembly.is_hollow(self, face: Size) -> Bool { @shells[@owners[face]].is_hollow }

fn Assembly.differ_in_shell(self, face: Size, other: Size) -> Bool {
  @owners[face] != @owners[other]
}

// Whether another face lies against the middle of this one. Rounding then decides which is in
// front.
fn Assembly.is_covered(self, face: Size) -> Bool {
  shape = @triangles[face]
  [a, b, c] = shape.corners
  center = shape.center()
  [ab, bc, ca] = shape.edges()
  middle = Region {
    planes: [
      Plane.past(center, shape.normal, -@tolerance),
      Plane.past(center, -shape.normal, -@tolerance),
      Plane.past(a.mix(center, 0.5), shape.normal.cross(ab), 0.0),
      Plane.past(b.mix(center, 0.5), shape.normal.cross(bc), 0.0),
      Plane.past(c.mix(center, 0.5), shape.normal.cross(ca), 0.0),
      Plane.excluding_nothing(),
    ],
  }

  @tree.find(middle, other => other != face and middle.touches(@triangles[other])) is not none
}

// Returns how many more times a ray leaves the solid than enters it, through the faces that count.
// The ray runs away from the front of a face.
fn Assembly.layers_at(
  self,
  start: Vector,
  shape: Triangle,
  pool: Pool,
  counts: fn(Size) -> Bool,
) -> Int {
  heading = shape.normal + tilt
  across = heading.cross(triangle.longest(shape.edges())).normalize_or_zero()
  upward = heading.cross(across)
  ray = Region {
    planes: [
      Plane.past(start, heading, 0.0),
      Plane.past(start, across, 0.0),
      Plane.past(start, -across, 0.0),
      Plane.past(start, upward, 0.0),
      Plane.past(start, -upward, 0.0),
      Plane.excluding_nothing(),
    ],
  }

  @tree.filter_in(pool, ray, counts)
    .sum(other => crossing(@triangles[other], start, across, upward))
}

// Returns 1 if a ray leaves the solid through a face, -1 if it enters, and 0 if it misses. The ray
// is square to two axes, in whose plane rounding can't put it on the wrong side of an edge. So it
// neither slips between two faces, nor hits a speck of one that's off to the side.
fn crossing(shape: Triangle, start: Vector, across: Vector, upward: Vector) -> Int {
  [p, q, r] = shape.corners
  [a, b, c] = [
    flattened(p - start, across, upward),
    flattened(q - start, across, upward),
    flattened(r - start, across, upward),
  ]
  sides = [a.cross(b), b.cross(c), c.cross(a)]
  ahead = shape.normal.dot(shape.corners[0] - start)
  if sides.all(side => side > 0.0) and ahead > 0.0 { return 1 }
  if sides.all(side => side < 0.0) and ahead < 0.0 { return -1 }
  0
}

fn flattened(point: Vector, across: Vector, upward: Vector) -> Vec2<F64> {
  vec2(point.dot(across), point.dot(upward))
}
