// Checks that a mesh's shells agree about which side is outside.
//
// Faces that share an edge are known to agree, but nothing ties one shell to another. So this
// counts how many layers of solid lie just in front of a shell's surface. Where shells overlap,
// that changes from one part of a face to the next.

import parallel
import ./box_tree { BoxTree, Pool }
import ./ray { Ray }
import ./region { Plane, Region }
import ./shells { Labels, Shell }
import ./spots
import ./triangle { Triangle, Vector }

data Assembly {
  triangles: [Triangle],
  tree: read BoxTree,
  tolerance: F64,
  shells: List<Shell>,
  // For each face, the position of its shell.
  owners: List<Size>,
  all_faces: Pool,
}

// Returns a face of a shell that's wound the wrong way for where it lies. That's a solid that's
// wholly buried, or a hollow that's nowhere in a solid or that sticks out into the open.
pub fn find_inside_out(
  triangles: [Triangle],
  labels: Labels,
  tree: BoxTree,
  tolerance: F64,
) -> Size? {
  (listed, owners) = shells.list(triangles, labels)
  parts = Assembly {
    triangles,
    tree,
    tolerance,
    shells: listed,
    owners,
    all_faces: tree.pool_of(_ => true),
  }

  for shell in parts.shells {
    suspect = parts.find_suspect(shell) else continue
    if parallel.find_where(shell.faces, face => parts.shows_that_it_belongs(face)) is none {
      return suspect
    }
  }

  if not parts.shells.any(shell => shell.is_hollow) { return none }

  solids = tree.pool_of(face => {
    shell = parts.shells[parts.owners[face]]
    not shell.is_hollow or not shell.is_one_body
  })

  for shell in parts.shells {
    if shell.is_hollow and parts.find_in_the_open(shell, solids) is some(face) { return face }
  }

  none
}

// Returns a face whose middle has something other than air in front of it, unless another's has
// air. That settles most shells at their first face. The rest are tried in a scattered order, since
// the faces that follow a buried one are often buried too.
fn Assembly.find_suspect(self, shell: Shell) -> Size? {
  count = shell.faces.size
  var stride = count * 618 / 1000
  while stride.gcd(count) != 1 { stride += 1 }

  var suspect: Size? = none
  for step in 0..count {
    face = shell.faces[step * stride % count]
    shape = @triangles[face]
    if shape.width() <= @tolerance or @is_covered(face) { continue }
    if @layers_at(shape.center(), shape, @all_faces, other => other != face) == 0 { return none }
    suspect = min(suspect else face, face)
  }

  suspect
}

// Whether some of a solid's face is outside the other shells, or some of a hollow's is inside them.
// A point in the crack that rounding leaves between two others shows nothing.
fn Assembly.shows_that_it_belongs(self, face: Size) -> Bool {
  shape = @triangles[face]
  shape.area > 0.0 and (@spots_on(face, @all_faces) + [shape.center()]).any(spot => {
    start = @in_front(spot, shape)
    not @has_face_near(start, @tolerance / 16.0, @all_faces, other => @differ_in_shell(face, other))
      and (@layers_at(start, shape, @all_faces, other => @differ_in_shell(face, other)) > 0)
        == @is_hollow(face)
  })
}

// Returns a face of a hollow that's at least partly outside all of the solids. It can only leave
// them through one of their faces, so it doesn't matter where other hollows pass through it.
fn Assembly.find_in_the_open(self, hollow: Shell, solids: Pool) -> Size? {
  // If no solid meets it, any one point speaks for all of it.
  largest = try hollow.faces.max_by(face => @triangles[face].area)
  if @is_in_the_open(@triangles[largest].center(), @triangles[largest], solids) { return largest }

  found = parallel.find_where(hollow.faces, face => {
    @spots_on(face, solids).any(spot => @is_in_the_open(spot, @triangles[face], solids))
  })

  hollow.faces[try found]
}

// A point that's against a solid isn't in the open. All of the layers are counted last, since
// shells that share an edge may be taken for one hollow, which then has solid parts.
fn Assembly.is_in_the_open(self, spot: Vector, shape: Triangle, solids: Pool) -> Bool {
  start = @in_front(spot, shape)
  not @has_face_near(spot, @tolerance / 4.0, solids, other => not @is_hollow(other))
    and @layers_at(start, shape, solids, other => not @is_hollow(other)) == 0
    and @layers_at(start, shape, @all_faces, _ => true) < 0
}

fn Assembly.has_face_near(
  self,
  point: Vector,
  reach: F64,
  pool: Pool,
  counts: fn(Size) -> Bool,
) -> Bool {
  near = Region.cube(point, reach)
  @tree.find_in(pool, near, other => counts(other) and near.touches(@triangles[other])) is not none
}

fn Assembly.spots_on(self, face: Size, pool: Pool) -> List<Vector> {
  spots.beside_cuts(@triangles[face], @triangles, @tolerance, space => {
    @tree.filter_in(pool, space, other => @differ_in_shell(face, other))
  })
}

// This is clear of a face that's flush with the given one, however they were rounded.
fn Assembly.in_front(self, spot: Vector, shape: Triangle) -> Vector {
  spot + shape.normal * (@tolerance / 4.0)
}

fn Assembly.is_hollow(self, face: Size) -> Bool { @shells[@owners[face]].is_hollow }

fn Assembly.differ_in_shell(self, face: Size, other: Size) -> Bool {
  @owners[face] != @owners[other]
}

// Whether another face lies against the middle of this one. Rounding then decides which is in
// front.
fn Assembly.is_covered(self, face: Size) -> Bool {
  shape = @triangles[face]
  [a, b, c] = shape.corners
  center = shape.center()
  [ab, bc, ca] = shape.edges()
  middle = Region {
    planes: [
      Plane.past(center, shape.normal, -@tolerance),
      Plane.past(center, -shape.normal, -@tolerance),
      Plane.past(a.mix(center, 0.5), shape.normal.cross(ab), 0.0),
      Plane.past(b.mix(center, 0.5), shape.normal.cross(bc), 0.0),
      Plane.past(c.mix(center, 0.5), shape.normal.cross(ca), 0.0),
      Plane.excluding_nothing(),
    ],
  }

  @tree.find(middle, other => other != face and middle.touches(@triangles[other])) is not none
}

// Returns how many more times a ray leaves the solid than enters it, through the faces that count.
// The ray runs away from the front of a face.
fn Assembly.layers_at(
  self,
  start: Vector,
  shape: Triangle,
  pool: Pool,
  counts: fn(Size) -> Bool,
) -> Int {
  probe = Ray.away_from(shape, start)
  @tree.filter_in(pool, probe.region(), counts).sum(other => probe.exits_through(@triangles[other]))
}
