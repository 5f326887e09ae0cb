// A closed triangle mesh, checked once so that any number of directions can be tried on it.

import extra/space
import ./box_tree { BoxTree }
import ./edges { Face, Joints }
import ./shells { Labels }
import ./slivers
import ./triangle { Triangle, Vector }
import ./winding

// An area is worked out from fourth powers of lengths, which have to fit in an F64.
const max_coordinate = 1e75

// In a smaller part, the area of a face as wide as the least tolerance could round to 0. The face
// would be taken for a sliver, and would fail nothing.
const min_size = 1e-64

// As a share of the part's size, or of its largest coordinate. It covers 32-bit floats.
const default_share = 1e-6

// As a share of the part's size. It keeps the default from hiding a faraway part's undercuts.
const max_default_share = 1e-4

// A generous bound on this package's own rounding errors, as a share of the part's size.
const relative_rounding = 1e-12

pub type MeshError =
  | bad_vertex(Size)
  | missing_vertex(Size)
  | open_edge(Int, Int)
  | mixed_winding(Int, Int)
  // It holds a face of a shell that's wound the wrong way for where it lies.
  | inside_out(Size)
  | no_volume
  | bad_tolerance(F64, F64)

pub MeshError is Shown {
  fn text(self) -> Text {
    match self {
      :bad_vertex(vertex) => "vertex {vertex} isn't a point within {max_coordinate} of the origin"
      :missing_vertex(face) => "face {face} names a vertex that doesn't exist"
      :open_edge(from, to) => "the mesh is open between vertices {from} and {to}"
      :mixed_winding(from, to) =>
        "the faces between vertices {from} and {to} disagree about which side is outside"
      :inside_out(face) =>
        "the shell that has face {face} disagrees with the rest about which side is outside"
      :no_volume => "the mesh encloses no volume"
      :bad_tolerance(low, high) => "the tolerance has to be from {low} to {high} for this mesh"
    }
  }
}

pub type Mesh {
  pub readonly vertices: List<Vector>,
  // Each face runs counterclockwise as seen from outside.
  pub readonly faces: List<Face>,
  // Gaps, overlaps and faces that are narrower than this length are put down to rounding.
  pub readonly tolerance: F64,
  // The faces' shapes, centered on the origin so that a faraway part loses no precision.
  internal readonly triangles: List<Triangle>,
  internal readonly neighbors: List<[Size; 3]>,
  // A number for each face's body. Unlike its shell, that doesn't depend on the order of the faces.
  internal readonly bodies: List<Size>,
  // For each sliver, the face that it goes with.
  internal readonly hosts: List<Size?>,
  internal readonly tree: BoxTree,
}
  where triangles.size == faces.size
    and neighbors.size == faces.size
    and bodies.size == faces.size
    and hosts.size == faces.size
  claim edges.pair_up(@neighbors, @faces)
  claim slivers.are_hosts(@hosts, @triangles, @tolerance)
  claim @tree.holds(@triangles)

// The faces, wound one way or the other, and all that's needed to tell if that's right side out.
type Surface {
  faces: List<Face>,
  triangles: List<Triangle>,
  neighbors: List<[Size; 3]>,
  labels: Labels,
  tree: BoxTree,
}
  claim edges.pair_up(@neighbors, @faces)
  claim @tree.holds(@triangles)

// Checks that the faces close around a solid. They may all run counterclockwise, or all clockwise.
// The tolerance is a length. If it's left out, it's a millionth of the bounding box's diagonal, or
// of the largest coordinate if that's greater, but no more than a ten-thousandth of the diagonal.
pub fn Mesh.new(vertices: [Vector], faces: [Face], tolerance: F64? = none) -> Mesh fails MeshError {
  claim if succeeds { result.faces.size == faces.size }
  claim if succeeds { result.is_made_of(vertices, faces) }
  claim if succeeds and tolerance is some(length) { identical(result.tolerance, length) }

  check_numbers(vertices, faces)
  bounds = bounds_of(vertices, faces)
  centered = vertices.map(point => point - bounds.center())
  size = bounds.size().length()
  rounding = size * relative_rounding

  // The sign of the volume says which way the faces run, with one exception below.
  volume = signed_volume(centered, faces)
  outward = wound(faces, should_flip: volume < 0.0)
  joints = join(outward, vertices.size)
  if faces.is_empty() or size < min_size { fail :no_volume }

  margin = tolerance else default_tolerance(bounds)
  if not (rounding <= margin <= size) { fail :bad_tolerance(rounding, size) }

  // The shells are checked before the volume, since a part and its mirrored copy add up to none.
  surface = Surface(outward, joints, centered, rounding)
  face = surface.find_inside_out(margin) else {
    if surface.is_flat(volume, rounding) { fail :no_volume }
    return surface.into_mesh(vertices, margin)
  }

  // Where hollows overlap, their volume is subtracted twice, and may outweigh the solid's. The sign
  // is wrong then, so the other way is tried before the mesh is refused.
  inward = wound(faces, should_flip: not (volume < 0.0))
  flipped = Surface(inward, join(inward, vertices.size), centered, rounding)
  if flipped.is_flat(volume, rounding) or flipped.find_inside_out(margin) is not none {
    fail :inside_out(face)
  }

  flipped.into_mesh(vertices, margin)
}

// Makes a mesh from separate triangles, as an STL file has, by joining corners that are equal.
// Vertices are numbered in the order that they first appear.
pub fn Mesh.from_triangles(triangles: [[Vector; 3]], tolerance: F64? = none) -> Mesh
    fails MeshError {
  claim if succeeds { result.faces.size == triangles.size }

  var vertices = List<Vector>(), faces = List<Face>(), numbers = Map<[u64; 3], Int>()
  for corners in triangles {
    var face = [0; 3]
    for corner, point in corners {
      // Adding 0 turns -0 into 0, which is the same place with other bits.
      key = [(point.x + 0.0).bits(), (point.y + 0.0).bits(), (point.z + 0.0).bits()]
      face[corner] = numbers.get_or_insert(key, vertices.size)
      if face[corner] == vertices.size { vertices.push(point) }
    }

    faces.push(face)
  }

  Mesh.new(vertices, faces, tolerance)
}

// Returns the face that decides this one's half, which is itself unless it's a sliver.
internal fn Mesh.host(self, face: Size) -> Size { @hosts[face] else face }

// Returns the numbers of the faces that pass a test, in order.
internal fn Mesh.faces_where(self, matches: fn(Size) -> Bool) -> List<Size> {
  claim result == range_list(0, @faces.size).filter(face => matches(face))
  claim every face in result { face < @faces.size }
  claim every face in 0..@faces.size { result.has(face) == matches(face) }
  claim every later, face in result {
    every earlier in 0..later { result[earlier] < face }
  }

  var found = List<Size>()
  for face in 0..@faces.size {
    if matches(face) { found.push(face) }
  }

  found
}

internal fn Mesh.area_of(self, faces: [Size]) -> F64 {
  claim is_area_of(result, faces, self)

  faces.sum(face => @triangles[face].area)
}

fn check_numbers(vertices: [Vector], faces: [Face]) fails MeshError {
  claim if succeeds { edges.name_vertices(faces, vertices.size) }

  if vertices.find_where(point => not is_in_range(point)) is some(at) { fail :bad_vertex(at) }
  for at, face in faces {
    if not face.all(vertex => 0 <= vertex < vertices.size) { fail :missing_vertex(at) }
  }
}

fn wound(faces: [Face], should_flip: Bool) -> List<Face> {
  faces.map(face => if should_flip { [face[0], face[2], face[1]] } else { face })
}

fn join(faces: [Face], vertex_count: Size) -> Joints fails MeshError {
  proved require edges.name_vertices(faces, vertex_count)

  claim if succeeds { edges.pair_up(result.neighbors, faces) }

  edges.join(faces, vertex_count) catch edge {
    if edge.face_count % 2 == 1 { fail :open_edge(edge.from, edge.to) }
    fail :mixed_winding(edge.from, edge.to)
  }
}

fn Surface.new(
  take faces: List<Face>,
  take joints: Joints,
  centered: [Vector],
  rounding: F64,
) -> Surface {
  proved require edges.pair_up(joints.neighbors, faces), rounding >= 0.0

  triangles = faces.map(face => Triangle(corners_of(face, centered)))
  tree = BoxTree(triangles, rounding)
  labels = shells.find_labels(joints)
  Surface { faces, triangles, neighbors: take joints.neighbors, labels, tree }
}

fn Surface.find_inside_out(self, tolerance: F64) -> Size? {
  winding.find_inside_out(@triangles, @labels, @tree, tolerance)
}

// Whether rounding alone could have given it that volume.
fn Surface.is_flat(self, volume: F64, rounding: F64) -> Bool {
  volume.abs() <= total_area(@triangles) * rounding
}

fn Surface.into_mesh(take self, vertices: [Vector], tolerance: F64) -> Mesh {
  Surface { faces, triangles, neighbors, labels, tree } = take self
  hosts = slivers.find_hosts(triangles, neighbors, tolerance)
  Mesh { vertices, faces, tolerance, triangles, neighbors, bodies: labels.bodies, hosts, tree }
}

fn default_tolerance(bounds: space.Bounds<F64>) -> F64 {
  size = bounds.size().length()
  farthest = max(bounds.low.max_abs_component(), bounds.high.max_abs_component())
  min(max(size, farthest) * default_share, size * max_default_share)
}

fn corners_of(face: Face, vertices: [Vector]) -> [Vector; 3] {
  [vertices[face[0]], vertices[face[1]], vertices[face[2]]]
}

fn is_in_range(point: Vector) -> Bool {
  point.is_finite() and point.max_abs_component() <= max_coordinate
}

// Vertices that no face uses aren't part of the solid, and are left out.
fn bounds_of(vertices: [Vector], faces: [Face]) -> space.Bounds<F64> {
  var bounds = space.Bounds<F64>.empty()
  for face in faces {
    for vertex in face { bounds = bounds.expand_to_point(vertices[vertex]) }
  }

  bounds
}

// This is negative if the faces run clockwise.
fn signed_volume(vertices: [Vector], faces: [Face]) -> F64 {
  var total = 0.0
  for [a, b, c] in faces { total += vertices[a].dot(vertices[b].cross(vertices[c])) }
  total / 6.0
}

fn total_area(triangles: [Triangle]) -> F64 {
  var total = 0.0
  for each in triangles { total += each.area }
  total
}

// Whether the mesh has the given faces, all as they were or all turned over, and each face's shape
// is that of its own corners.
spec fn Mesh.is_made_of(self, vertices: [Vector], faces: [Face]) -> Bool {
  center = bounds_of(vertices, faces).center()
  identical(@vertices, vertices)
    and (@faces == faces or @faces == faces.map(face => [face[0], face[2], face[1]]))
    and every at, face in @faces {
      (every vertex in face { 0 <= vertex < vertices.size })
        and identical(@triangles[at], Triangle([
          vertices[face[0]] - center,
          vertices[face[1]] - center,
          vertices[face[2]] - center,
        ]))
    }
}

pub spec fn is_area_of(area: F64, faces: [Int], solid: Mesh) -> Bool {
  opaque

  (every face in faces { 0 <= face < solid.faces.size })
    and identical(area, faces.sum(face => solid.triangles[face].area))
}

// For claims that are made outside this folder.
pub spec fn shape_of(solid: Mesh, face: Int) -> Triangle {
  require 0 <= face < solid.faces.size

  solid.triangles[face]
}
