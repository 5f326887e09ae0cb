import vectors { vec3 }
import ../tests/boxes

const along_x: Pull = Pull.of(vec3(1.0, 0.0, 0.0)) else panic("it's a direction")

// Returns the faces of a plate's top that are between two values of x.
fn top(solid: Mesh, low: F64, high: F64) -> List<Size> {
  solid.faces_where(face => {
    corners = solid.faces[face].map(vertex => solid.vertices[vertex])
    corners.all(point => point.z == 2.0 and low <= point.x <= high)
  })
}

fn Reach.standings_of(self, faces: [Size]) -> List<Standing> {
  Set.of(faces.map(face => @standings[face])).keys()
}

test "taking a wall takes all that's ahead of it, once" {
  solid = boxes.hooked_plate()
  var reach = Reach(solid, along_x)
  expect reach.take_all(solid, top(solid, 2.0, 4.0)).sorted() == top(solid, 2.0, 100.0)
  expect reach.take_all(solid, top(solid, 2.0, 100.0)).is_empty()
}

test "closing a wall closes all that's behind it" {
  solid = boxes.hooked_plate()
  var reach = Reach(solid, along_x)
  expect reach.standings_of(top(solid, 2.0, 100.0)) == [:open]
  reach.close(solid, top(solid, 4.0, 100.0))
  expect reach.standings_of(top(solid, 2.0, 100.0)) == [:closed]
}

test "closing a wall leaves what's ahead of it open" {
  solid = boxes.hooked_plate()
  var reach = Reach(solid, along_x)
  reach.close(solid, top(solid, 2.0, 4.0))
  expect reach.standings_of(top(solid, 4.0, 100.0)) == [:open]
}

test "a wall is closed if something is in its way" {
  solid = boxes.hooked_plate([[98, 100, 0, 60, 2, 3]])
  expect Reach(solid, along_x).standings_of(top(solid, 2.0, 98.0)) == [:closed]
}
