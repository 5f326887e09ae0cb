// Parts whose plans were worked out by hand.

import demold { Mesh, Plan, Vector }
import random
import vectors { vec3 }
import ../demo/shapes
import ./helpers/assembly { Shell, assembled, box }
import ./helpers/bossed
import ./helpers/boxes
import ./helpers/reading { faces_where }
import ./helpers/samples

const up: Vector = vec3(0.0, 0.0, 1.0)
const x: Vector = vec3(1.0, 0.0, 0.0)
const y: Vector = vec3(0.0, 1.0, 0.0)

type Freed = List<(F64, List<Vector>)>

fn freed(plan: Plan) -> Freed {
  plan.undercuts.map(undercut => (undercut.area, undercut.pulls))
}

fn actions(plan: Plan) -> List<(Vector, F64)> {
  plan.side_actions.map(action => (action.pull, action.area))
}

test "a port in a tray's side is freed by one side action, which takes just its faces" {
  plan = demold.plan(boxes.tray(), up, 0.0, [y, x])
  expect freed(plan) == [(56.0, [-x])] and actions(plan) == [(-x, 56.0)]
  expect plan.side_actions[0].faces == plan.undercuts[0].faces
  expect "{plan.side_actions[0].pull}" == "Vec3 \{ x: -1, y: 0, z: 0 }"
  expect plan.passes() and plan.trapped_area == 0.0
  expect not plan.report.passes() and plan.report.trapped_area == 56.0
}

test "its outline is a loop around each end of the port" {
  mesh = boxes.tray()
  outline = demold.plan(mesh, up, 0.0, [y, x]).side_actions[0].outline
  depths = outline.map(vertices => vertices.map(vertex => mesh.vertices[vertex].x))
  expect depths.sorted() == [[0.0, 0.0, 0.0, 0.0], [2.0, 2.0, 2.0, 2.0]]
}

test "it's stuck if no side direction suits it, or there are none" {
  plan = demold.plan(boxes.tray(), up, 0.0, [y][..each(0, 1)])
  expect freed(plan) == [(56.0, [])] and plan.side_actions.is_empty()
  expect not plan.passes() and plan.trapped_area == 56.0
}

test "one bad direction or draft refuses the plan, even if there's no undercut" {
  mesh = if each(true, false) { boxes.tray() } else { boxes.part([[0, 1, 0, 1, 0, 1]]) }
  bad = each(Vector.zero(), vec3(1.0, F64.infinity(), 0.0))
  expect demold.plan(mesh, up, 0.0, [x, bad]) fails :bad_direction(given) and given == bad
  expect demold.plan(mesh, up, 0.0, [x * F64.nan()]) fails :bad_direction(_)
  expect demold.plan(mesh, bad, 0.0, [x]) fails :bad_direction(_)
  expect demold.plan(mesh, up, -1.0, []) fails :bad_draft(_)
}

test "two ports each get a side action, and a recess inside the wall is stuck" {
  mesh = boxes.tray_with_recess()
  plan = demold.plan(mesh, up, 0.0, [x, y])
  expect freed(plan) == [(136.0, [y]), (56.0, [-x]), (44.0, [])]
  expect actions(plan) == [(-x, 56.0), (y, 136.0)]
  expect not plan.passes() and plan.trapped_area == 44.0
  for face in plan.undercuts[2].faces {
    expect plan.faces[face].class is :trapped(blocker) and plan.undercuts[2].faces.has(blocker)
  }

  back = demold.plan(mesh, -up, 0.0, [x, y])
  expect back.undercuts == plan.undercuts and back.side_actions == plan.side_actions
}

test "a spool's waist is shared by a direction and its reverse" {
  mesh = boxes.part([[0, 40, 0, 40, 0, 5], [12, 28, 12, 28, 5, 35], [0, 40, 0, 40, 35, 40]])
  plan = demold.plan(mesh, up, 0.0, [x, y])
  expect freed(plan) == [(4608.0, [x, -x])] and plan.passes()

  [one, other] = plan.side_actions else panic("there are two side actions")
  expect one.pull == x and other.pull == -x and one.area + other.area == 4608.0
  for (action, side) in [(one, 28.0), (other, 12.0)] {
    core = faces_where(mesh, face => mesh.faces[face].all(at => mesh.vertices[at].x == side))
    expect core.size == 2 and core.all(face => action.faces.has(face))
  }
}

test "a side action takes the rest of a plate that it slides over" {
  along = demold.plan(boxes.hooked_plate(), up, 0.0, [x])
  expect freed(along) == [(360.0, [x])] and actions(along) == [(x, 6120.0)]

  across = demold.plan(boxes.hooked_plate(), up, 0.0, [y, x])
  expect freed(across) == [(360.0, [y])] and actions(across) == [(y, 360.0)]
  expect along.passes() and across.passes()
}

test "a rib at the far end of that plate closes the way" {
  mesh = boxes.hooked_plate([[98, 100, 0, 60, 2, 3]])
  along = demold.plan(mesh, up, 0.0, [x])
  expect freed(along) == [(360.0, [])] and along.side_actions.is_empty()
  expect freed(demold.plan(mesh, up, 0.0, [x, y])) == [(360.0, [y])]
}

test "a way is closed if it needs a face that a larger undercut gave to another pull" {
  // One pocket opens along x and one along y, and their paths cross on a plate.
  walls: List<boxes.Extent> = [[0, 9, 0, 9, 0, 1], [0, 3, 4, 8, 1, 3], [5, 8, 0, 2, 1, 3]]
  mesh = boxes.part(walls, [[1, 3, 5, 7, 1, 2], [6, 7, 1, 2, 1, 2]])
  expect freed(demold.plan(mesh, up, 0.0, [y])) == [(14.0, []), (5.0, [y])]

  plan = demold.plan(mesh, up, 0.0, [y, x])
  expect freed(plan) == [(14.0, [x]), (5.0, [])] and actions(plan) == [(x, 26.0)]
  expect plan.trapped_area == 5.0
}

test "a side action takes the faces of a stuck undercut that it slides over" {
  // The smaller pocket has a porch, whose floor and roof are in line with those of the larger one.
  walls: List<boxes.Extent> = [
    [0, 20, 0, 9, 0, 1],
    [0, 9, 4, 7, 1, 3],
    [14, 17, 3, 5, 1, 3],
    [15, 16, 5, 6, 2, 3],
  ]
  mesh = boxes.part(walls, [[1, 9, 5, 6, 1, 2], [15, 16, 4, 5, 1, 2]])
  plan = demold.plan(mesh, up, 0.0, [x, y])
  expect freed(plan) == [(33.0, [x]), (7.0, [])] and plan.trapped_area == 5.0
}

test "one side action frees all three holes of a hinge" {
  plan = demold.plan(boxes.hinge(), up, 0.0, [y, x])
  expect freed(plan) == [(160.0, [x]), (160.0, [x]), (160.0, [x])]
  expect actions(plan) == [(x, 480.0)] and plan.passes()
}

test "a side direction that's repeated, reversed or the main one adds no side action" {
  plan = demold.plan(boxes.hinge(), up, 0.0, [up, x * -2.0, x, -x])
  expect actions(plan) == [(x * -2.0, 480.0)]
}

// A cube with a pocket in its side at x = 20, which narrows from 8 across to 6 at a depth of 10.
fn pocketed_cube() -> Mesh {
  square = boxes.part([[0, 20, 0, 20, 0, 20]], [[10, 20, 6, 14, 6, 14]])
  vertices = square.vertices.map(point => {
    is_on_floor = point.x == 10.0 and 0.0 < point.y < 20.0 and 0.0 < point.z < 20.0
    if is_on_floor { point.mix(vec3(10.0, 10.0, 10.0), 0.25) } else { point }
  })

  Mesh.new(vertices, square.faces)
}

test "a way that gives the minimum draft comes ahead of one that was given first" {
  slanted = vec3(10.0, 0.0, 1.0)
  plain = demold.plan(pocketed_cube(), up, 0.0, [slanted, x])
  expect plain.undercuts.size == 1 and plain.undercuts[0].area.to_fixed(2) == "317.40"
  expect plain.undercuts[0].pulls == [slanted] and plain.passes()

  drafted = demold.plan(pocketed_cube(), up, 1.0, [slanted, x])
  expect drafted.undercuts[0].pulls == [x] and not drafted.passes()
  expect drafted.trapped_area == 0.0 and drafted.short_of_draft_area == 1536.0

  pocket = drafted.side_actions[0].faces.map(face => drafted.faces[face])
  expect pocket.all(face => face.piece == :side_action(0) and face.class is :releases)
  expect pocket.map(face => face.draft.to_fixed(2)).count(draft => draft == "5.71") == 8
}

test "an undercut is still freed if no way gives it the minimum draft" {
  plan = demold.plan(pocketed_cube(), up, 6.0, [x])
  expect plan.undercuts[0].pulls == [x] and plan.short_of_draft_area.to_fixed(2) == "1817.40"
}

test "a pair that gives the minimum draft comes ahead of a single pull that doesn't" {
  // A hole along z narrows toward its middle, by so little that its sides are walls.
  outline = [(20.0, -0.2), (30.0, 0.0), (20.0, 0.2), (10.007, 0.2), (10.0, 0.0), (10.007, -0.2)]
  washer = shapes.lathed(outline, 5)
  mesh = Mesh.new(washer.vertices, washer.faces, 0.01)
  expect demold.plan(mesh, x, 0.0, [up]).undercuts.map(undercut => undercut.pulls) == [[up]]
  expect demold.plan(mesh, x, 1.0, [up]).undercuts.map(undercut => undercut.pulls) == [[up, -up]]
}

test "a wall that's trapped between two ledges is freed from in front" {
  plan = demold.plan(bossed.with_narrow_bosses(0.01), up, 0.0, [x])
  expect plan.undercuts.map(undercut => (undercut.faces, undercut.pulls)) == [([0, 1], [x])]
  expect plan.passes()
}

test "a sliver goes with the face beside it, into a side action or a half" (seed: u32) {
  var rng = random.new(seed), mesh = boxes.part([[0, 3, 0, 3, 0, 3]], [[2, 3, 1, 2, 1, 2]])
  for _ in 0..40 { mesh = samples.stitched(edit rng, mesh) }
  plan = demold.plan(mesh, up, 0.0, [x])
  expect plan.passes() and actions(plan) == [(x, 5.0)]
  for face, placement in plan.faces {
    expect (placement.class is :sliver) == (plan.report.faces[face].class is :sliver)
    expect plan.side_actions[0].faces.has(face) == (placement.piece == :side_action(0))
    if mesh.faces[face].any(vertex => is_in_pocket(mesh.vertices[vertex])) {
      expect placement.piece == :side_action(0)
    }
  }
}

fn is_in_pocket(point: Vector) -> Bool {
  2.0 <= point.x < 3.0 and 1.0 <= point.y <= 2.0 and 1.0 <= point.z <= 2.0
}

test "cutting a part into needles and slivers, and turning it, changes no undercut's way" (
  seed: u32,
) {
  var rng = random.new(seed)
  spool: List<boxes.Extent> = [
    [0, 40, 0, 40, 0, 5],
    [12, 28, 12, 28, 5, 35],
    [0, 40, 0, 40, 35, 40],
  ]
  (whole, pulls) = match rng.below(3) {
    0 => (boxes.tray(), copy [-x][..])
    1 => (boxes.hooked_plate(), copy [x][..])
    else => (boxes.part(spool), copy [x, -x][..])
  }

  (cut, turn) = (samples.splintered(edit rng, whole, 40).mesh, samples.any_turn(edit rng))
  mesh = Mesh.new(cut.vertices.map(point => turn.rotate(point)), cut.faces)
  plan = demold.plan(mesh, turn.rotate(up), 0.0, [turn.rotate(x)])
  expect plan.passes()
  expect plan.undercuts.map(undercut => undercut.pulls) == [pulls.map(pull => turn.rotate(pull))]
}

test "a ledge stops a side action, once it reaches in by more than 2 tolerances" {
  // One end of a plate has a roof, which makes a slot along x.
  plate = boxes.part([[0, 100, 0, 60, 0, 2], [0, 10, 58, 60, 2, 4], [0, 10, 0, 60, 4, 5]])
  pin = box(vec3(50.0, -1.0, 1.0), vec3(51.0, 0.0, 3.0))

  // The pin is sunk into the plate's side, and stands higher than its top.
  (depth, pull) = each((0.015, x), (0.025, -x), (0.5, -x))
  mesh = assembled([Shell.of(plate), pin.moved(y * depth)], 0.01)
  expect freed(demold.plan(mesh, up, 0.0, [x]))[0] == (1180.0, [pull])
}
