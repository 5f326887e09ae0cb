import graph
import random
import vectors { vec3 }
import ../tests/helpers/bossed
import ../tests/helpers/boxes
import ../tests/models/upright

const along_x: Pull = Pull.of(vec3(1.0, 0.0, 0.0)) else panic("it's a direction")

// Returns the faces of a plate's top that are between two values of x.
fn top(solid: Mesh, low: F64, high: F64) -> List<Size> {
  solid.faces_where(face => {
    corners = solid.faces[face].map(vertex => solid.vertices[vertex])
    corners.all(point => point.z == 2.0 and low <= point.x <= high)
  })
}

fn Reach.standings_of(self, faces: [Size]) -> List<Standing> {
  Set.of(faces.map(face => @standings[face])).keys()
}

test "taking a wall takes all that's ahead of it, once" {
  solid = boxes.hooked_plate()
  var reach = Reach(solid, along_x, top(solid, 2.0, 4.0))
  expect reach.take_all(solid, top(solid, 2.0, 4.0)).sorted() == top(solid, 2.0, 100.0)
  expect reach.take_all(solid, top(solid, 2.0, 100.0)).is_empty()
}

test "closing a wall closes all that's behind it" {
  solid = boxes.hooked_plate()
  var reach = Reach(solid, along_x, top(solid, 2.0, 4.0))
  expect reach.standings_of(top(solid, 2.0, 100.0)) == [:open]
  reach.close(solid, top(solid, 4.0, 100.0))
  expect reach.standings_of(top(solid, 2.0, 100.0)) == [:closed]
}

test "closing a wall leaves what's ahead of it open" {
  solid = boxes.hooked_plate()
  var reach = Reach(solid, along_x, top(solid, 2.0, 4.0))
  reach.close(solid, top(solid, 2.0, 4.0))
  expect reach.standings_of(top(solid, 4.0, 100.0)) == [:open]
}

test "a wall is closed if something is in its way" {
  solid = boxes.hooked_plate([[98, 100, 0, 60, 2, 3]])
  expect Reach(solid, along_x, top(solid, 2.0, 4.0)).standings_of(top(solid, 2.0, 98.0))
    == [:closed]
}

test "however a wall is cut, a face is closed just if it leads to one that's blocked" (seed: u32) {
  var rng = random.new(seed)
  wall = bossed.any_wall(edit rng, bossed.any_bosses(edit rng))
  solid = bossed.block(wall)
  pull = Pull.of(vec3(0.0, 0.0, if rng.chance(0.5) { 1.0 } else { -1.0 })) else panic("it isn't 0")
  faces = solid.faces_where(face => face < wall.size)
  ahead =
    faces.map(face => faces.filter(other => upright.is_in_line(solid, other, face, pull.half)))
  blocked = faces.filter(face => upright.is_blocked(solid, face, pull.half))

  wanted = rng.sample(faces, rng.between(1, faces.size))
  reach = Reach(solid, pull, wanted)
  for face in wanted {
    needed = graph.reachable([face], other => ahead[other])
    expect (reach.standings[face] is :closed) == blocked.any(other => needed.has(other))
    if reach.standings[face] is :open {
      var taker = copy reach
      expect taker.take_all(solid, [face]).sorted() == needed.keys().sorted()
    }
  }
}
