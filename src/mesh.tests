import vectors { vec3 }
import ../tests/helpers/assembly { Shell, assembled }

const points: List<Vector> = [
  vec3(0.0, 0.0, 0.0),
  vec3(1.0, 0.0, 0.0),
  vec3(0.0, 1.0, 0.0),
  vec3(0.0, 0.0, 1.0),
]

const tetrahedron: List<Face> = [[0, 2, 1], [0, 1, 3], [1, 2, 3], [2, 0, 3]]

test "each face knows its shape and its neighbors" {
  mesh = Mesh(points, tetrahedron)
  expect mesh.neighbors == [[3, 2, 1], [0, 2, 3], [0, 3, 1], [0, 1, 2]]
  expect mesh.triangles[0].normal == vec3(0.0, 0.0, -1.0) and mesh.triangles[0].area == 0.5
}

test "a mesh that's wound clockwise is turned right side out" {
  expect Mesh(points, tetrahedron.map(face => [face[0], face[2], face[1]])).faces == tetrahedron
}

test "a hole or a flipped face is refused, and one of its edges is named" {
  expect Mesh(points, tetrahedron[..3]) fails :open_edge(0, 2)
  expect Mesh(points, tetrahedron + [[1, 2, 3]]) fails :open_edge(1, 2)
  expect Mesh(points, [[0, 2, 1], [0, 1, 3], [1, 3, 2], [2, 0, 3]]) fails :mixed_winding(1, 2)
}

test "a hollow that's wound like a solid is refused, and so is a mirrored copy" {
  first = Shell { vertices: points, faces: tetrahedron }
  added = each(
    first.map(point => point * 0.5 + vec3(0.1, 0.1, 0.1)),
    first.map(point => vec3(-1.0 - point.x * 0.5, point.y, point.z)),
    first.map(point => vec3(-1.0 - point.x, point.y, point.z)),
  )

  expect assembled([first, added]) fails :inside_out(4)
}

test "a shell that's partly inside another, or is given twice, isn't taken for a hollow" {
  first = Shell { vertices: points, faces: tetrahedron }
  shift = vec3(1.0, 1.0, 1.0) * each(0.0, 0.1, -0.1)
  expect assembled([first, first.moved(shift)]).faces.size == 8
}

test "a face can only name vertices that exist" {
  expect Mesh(points, [[0, 1, 2], [0, 1, each(-1, 4, Int.max_value())]]) fails :missing_vertex(1)
}

test "a coordinate has to be a number that can be worked with" {
  var damaged = copy points
  damaged[2].y = each(F64.nan(), F64.infinity(), -1e76)
  expect Mesh(damaged, tetrahedron) fails :bad_vertex(2)
}

test "an empty mesh or a sheet isn't a solid" {
  expect Mesh([], []) fails :no_volume
  expect Mesh(points, [[1, 2, 3], [3, 2, 1]]) fails :no_volume
  expect Mesh(points, [[1, 1, 1]]) fails :no_volume
}

fn refusal(vertices: [Vector], faces: [Face]) -> Text {
  _ = Mesh(vertices, faces) catch error { return "{error}" }
  "it's accepted"
}

test "a refusal says in words what's wrong, and where" {
  expect refusal(points, tetrahedron[..3]) == "the mesh is open between vertices 0 and 2"
  expect refusal(points, [[0, 2, 1], [0, 1, 3], [1, 3, 2], [2, 0, 3]])
    == "the faces between vertices 1 and 2 disagree about which side is outside"
  expect refusal(points, tetrahedron[..3] + [[2, 0, 4]])
    == "face 3 names a vertex that doesn't exist"
  expect refusal([], []) == "the mesh encloses no volume"
}

test "separate triangles are joined at equal corners" {
  var loose = tetrahedron.map(face => corners_of(face, points))
  loose[1][0].x = -0.0
  mesh = Mesh.from_triangles(loose)
  expect mesh.vertices == [points[0], points[2], points[1], points[3]]
  expect mesh.faces == [[0, 1, 2], [0, 2, 3], [2, 1, 3], [1, 0, 3]]
}

test "two solids may share an edge" {
  more_points = points + [vec3(-1.0, 0.0, 0.0), vec3(0.0, -1.0, 0.0)]
  mesh = Mesh(more_points, tetrahedron + [[0, 5, 4], [0, 4, 3], [4, 5, 3], [5, 0, 3]])
  expect mesh.neighbors[1] == [0, 2, 3] and mesh.neighbors[5] == [4, 6, 7]
}

test "the tolerance follows the part's size, unless it's given" {
  expect Mesh(points + [vec3(1e9, 0.0, 0.0)], tetrahedron).tolerance == F64(3).sqrt() * 1e-6
  expect Mesh(points, tetrahedron, 0.01).tolerance == 0.01
  expect Mesh(points, tetrahedron, each(0.0, -1.0, 2.0, F64.nan())) fails :bad_tolerance(_, _)
}

// The tetrahedron, with a stack of thin faces in its base, beside the edge from vertex 0 to 1.
fn with_thin_faces(count: Size, width: F64) -> Mesh {
  var vertices = points + [vec3(0.5, width, 0.0)], faces = tetrahedron[1..] + [[0, 4, 1]]
  for step in 2..=count {
    apex = vertices.size
    vertices.push(vec3(0.5, F64(step) * width, 0.0))
    faces += [[0, apex, apex - 1], [apex - 1, apex, 1]]
  }

  last = vertices.size - 1
  Mesh(vertices, faces + [[0, 2, last], [last, 2, 1]], 0.001)
}

test "a sliver goes with the face along its length" {
  hosts = with_thin_faces(1, each(0.0, 0.0009)).hosts
  expect hosts == [none, none, none, 0, none, none]
}

test "thin faces that add up to more than the tolerance are judged for themselves" {
  hosts = with_thin_faces(20, 0.0004).hosts
  expect hosts[3] == 0 and hosts[10..30].all(host => host is none)
}

test "a face that has collapsed to a line or a point is a sliver" {
  mesh = Mesh(points, [[0, 1, 1]] + tetrahedron + [[2, 2, 2]])
  expect mesh.hosts.map(host => host is not none) == [true, false, false, false, false, true]
}
