// Compares plans with a slow model for solids that are made of cubes, and side directions along the
// axes. It works on whole squares, each of which is two faces in a row of the mesh.

import demold { Mesh, Vector }
import random { Rng }
import extra/space
import ./helpers/cube_solids { Cell }
import ./helpers/samples

const side = 5

// The empty cell that a square looks into, and the step from its cube to there.
data Square { gap: Cell, normal: Cell }

data Model {
  cubes: Set<Cell>,
  squares: List<Square>,
  needs_draft: Bool,
  // The pull that each square has been given to.
  owners: Map<Size, Cell> = Map(),
}

// Each pull of a way, and the squares that it would take.
type Shares = List<(Cell, List<Size>)>

fn moved(cell: Cell, step: Cell, count: Int = 1) -> Cell {
  [cell[0] + step[0] * count, cell[1] + step[1] * count, cell[2] + step[2] * count]
}

fn reverse_of(step: Cell) -> Cell { moved([0, 0, 0], step, -1) }

fn cell_at(point: Vector) -> Cell { [whole(point.x), whole(point.y), whole(point.z)] }

fn whole(value: F64) -> Int { value.floor().to_int() else panic("it's small") }

fn squares_of(mesh: Mesh) -> List<Square> {
  List.filled_by(mesh.faces.size / 2, at => {
    [a, b, c] = mesh.faces[2 * at].map(vertex => mesh.vertices[vertex]) else panic("three corners")
    normal = (b - a).cross(c - a)
    Square { gap: cell_at((a + c + normal) / 2.0), normal: cell_at(normal) }
  })
}

fn Model.can_take(self, at: Size, pull: Cell) -> Bool {
  square = @squares[at]
  square.normal != reverse_of(pull)
    and (@owners.get(at) else pull) == pull
    and List
      .filled_by(side, count => moved(square.gap, pull, count + 1))
      .all(cell => not @cubes.has(cell))
}

// Returns the squares, and those that are straight ahead of them on the same wall.
fn Model.needed(self, squares: [Size], pull: Cell) -> List<Size> {
  var found = Set.of(squares)
  for at in squares {
    if @squares[at].normal == pull { continue }
    for count in 1..side {
      ahead = Square { ..@squares[at], gap: moved(@squares[at].gap, pull, count) }
      if @squares.find(ahead) is some(other) { found.add(other) }
    }
  }

  found.keys()
}

fn Model.is_open(self, shares: Shares) -> Bool {
  taken = shares.flat_map(((_, squares)) => copy squares)
  Set.of(taken).size == taken.size
    and shares.all(((pull, squares)) => squares.all(at => @can_take(at, pull)))
}

fn Model.has_draft(self, shares: Shares) -> Bool {
  not @needs_draft
    or shares.all(((pull, squares)) => squares.all(at => @squares[at].normal == pull))
}

// A square goes along the direction if it can. A wall has no draft either way.
fn Model.pair(self, squares: [Size], pull: Cell) -> Shares {
  along = squares.filter(at => @is_open([(pull, @needed([at], pull))]))
  back = reverse_of(pull)
  [(pull, @needed(along, pull)), (back, @needed(squares.filter(at => not along.has(at)), back))]
}

// Returns the pulls that free an undercut.
fn Model.settle(edit self, squares: [Size], sides: [Cell]) -> List<Cell> {
  var ways = List<Shares>()
  for pull in sides.flat_map(pull => [pull, reverse_of(pull)]) {
    ways.push([(pull, @needed(squares, pull))])
  }

  for pull in sides { ways.push(@pair(squares, pull)) }
  open = ways.filter(way => @is_open(way))
  best = (open.filter(way => @has_draft(way)) + open).first() else return []
  for (pull, taken) in best {
    for at in taken { @owners[at] = pull }
  }

  best.map(((pull, _)) => pull)
}

// Returns the patches of squares that are blocked both ways along z, in the order of undercuts.
fn Model.undercuts(self, mesh: Mesh) -> List<List<Size>> {
  var left = List.filled_by(@squares.size, at => Size(at)).filter(at => {
    not @can_take(at, [0, 0, 1]) and not @can_take(at, [0, 0, -1])
  })

  var patches = List<List<Size>>()
  while not left.is_empty() {
    var patch: List<Size> = [left.remove(0)]
    while left.find_where(other => patch.any(at => share_an_edge(mesh, at, other))) is some(next) {
      patch.push(left.remove(next))
    }

    patches.push(patch.sorted())
  }

  patches.sorted_by(patch => -patch.size)
}

fn share_an_edge(mesh: Mesh, one: Size, other: Size) -> Bool {
  [a, b, c] = mesh.faces[2 * one]
  [a, b, c, mesh.faces[2 * one + 1][2]].count(
    vertex => mesh.faces[2 * other].has(vertex) or mesh.faces[2 * other + 1].has(vertex)
  ) >= 2
}

// Returns some loose cubes, or a block with some cubes taken out. They often stand on a plate,
// where side actions slide over each other's faces.
fn any_solid(edit rng: Rng) -> Set<Cell> {
  var cubes = Set.of([[0, 0, 0]])
  (share, has_plate) = (rng.choice([0.15, 0.3, 0.85]) else 0.0, rng.chance(0.7))
  for at in 0..side * side * 3 {
    cube = [at % side, at / side % side, at / side / side]
    if rng.chance(share) or (has_plate and cube[2] == 0) { cubes.add(cube) }
  }

  cubes
}

fn faces_of(squares: [Size]) -> List<Size> {
  squares.flat_map(at => [Size(2 * at), Size(2 * at + 1)])
}

test "each undercut gets the way that a slow model gives it, and each face the same pull" (
  seed: u32,
) {
  var rng = random.new(seed)
  cubes = any_solid(edit rng)
  (mesh, _) = cube_solids.surface(cubes)
  steps: List<Cell> = [[1, 0, 0], [-1, 0, 0], [0, 1, 0], [0, -1, 0], [0, 0, 1]]
  sides = rng.sample(steps, rng.between(1, 4))
  var model = Model { cubes, squares: squares_of(mesh), needs_draft: rng.chance(0.5) }
  undercuts = model.undercuts(mesh)

  // Rounding would reorder undercuts that tie, so the part is only turned if none do.
  has_tie = Set.of(undercuts.map(patch => patch.size)).size < undercuts.size
  turn = if has_tie { space.Quat<F64>.identity() } else { samples.any_turn(edit rng) }
  plan = demold.plan(
    samples.exported(mesh, turn),
    turn.rotate(cube_solids.point([0, 0, 1])),
    if model.needs_draft { 1.0 } else { 0.0 },
    sides.map(step => turn.rotate(cube_solids.point(step))),
  )

  expect plan.undercuts.map(undercut => undercut.faces) == undercuts.map(patch => faces_of(patch))
  for at, squares in undercuts {
    pulls = model.settle(squares, sides)
    expect plan.undercuts[at].pulls == pulls.map(step => turn.rotate(cube_solids.point(step)))
  }

  for face, placement in plan.faces {
    pull = model.owners.get(face / 2) else {
      expect placement.piece is :half(_)
      continue
    }

    expect placement.piece is :side_action(at)
      and plan.side_actions[at].pull == turn.rotate(cube_solids.point(pull))
    has_draft = model.has_draft([(pull, [face / 2])])
    expect placement.class == if has_draft { :releases } else { :short_of_draft }
  }
}
