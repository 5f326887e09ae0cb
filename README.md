# demold
demold is a Stet package that tests whether a solid part can be pulled out of a two-part mold, as a
casting, a pressing or a snug case has to be. It finds the best direction for the mold to open in,
the faces that would stick, and the line where the mold's halves meet.

## Ranking directions
Add the package to a program with `stet add PATH/TO/THIS/FOLDER shop/demold`. Make a `Mesh` from the
part's triangles, and give `rank` the directions to try. It also needs a minimum draft, which is the
slight taper that lets a face slide out.

```stet
import shop/demold { Mesh }
import vectors { vec3 }

fn main() {
  // A tetrahedron with a square corner at the origin.
  points = [vec3(0.0, 0.0, 0.0), vec3(9.0, 0.0, 0.0), vec3(0.0, 9.0, 0.0), vec3(0.0, 0.0, 9.0)]
  mesh = Mesh.new(points, [[0, 2, 1], [0, 1, 3], [1, 2, 3], [2, 0, 3]])

  directions = [vec3(0.0, 0.0, 1.0), vec3(1.0, 1.0, 1.0)]
  for report in demold.rank(mesh, directions, min_draft_degrees: 2.0) {
    Console.print("{report.direction} passes: {report.passes()}")
    Console.print("  parting line: {report.parting_loops()}")
    for face in report.problem_faces() { Console.print("  face {face}: {report.faces[face].class}") }
  }
}
```
```text
Vec3 { x: 1, y: 1, z: 1 } passes: true
  parting line: [[1, 2, 3]]
Vec3 { x: 0, y: 0, z: 1 } passes: false
  parting line: [[0, 1, 2]]
  face 1: short_of_draft
  face 3: short_of_draft
```

The best direction comes first. A direction passes when no face is trapped behind another, and none
is short of draft. The parting line is given as loops of vertex numbers. Here, two faces are parallel
to (0, 0, 1), so they have no draft along it.

[demo/main.stet](demo/main.stet) does the same for a cup and a spool. Build it with
`stet build demo/main.stet -o tmp/demo`, and run `tmp/demo`.

## Limits to know first
- **Faces aren't split.** The parting line follows the mesh's edges, and a face that's partly blocked
  counts whole.
- **Join solids that touch or overlap before you make the mesh.** Each connected surface, or *shell*,
  is judged as it's given, and so are its buried faces. A stack of three boxes fails though nothing
  overhangs, since the top one's bottom is over the lowest one's top. A hollow that's flush with the
  outside counts as sealed, so a cup that's drawn that way fails too.
- **A shell mustn't pass through itself.** That isn't checked, and the answers may be wrong.
- **A part can fail because the halves would lock,** though nothing plainly overhangs. They *lock*
  where one would have to slide over a face that belongs to the other. Such a part may pass with
  other triangles, such as ones whose edges run along the pull from each side of a boss.
- **A lock can fail a straight bore that's pulled a hair off its axis,** so give the axis exactly. A
  tube that's 20 long, with 32 sides about the z axis, passes along (0.000001, 0, 1). Along
  (0.000003, 0, 1), two faces of its bore are trapped.
- **Through a lock, a trapped face may name one that barely overhangs it.** The overhang can be less
  than the mesh's *tolerance*, which is the length below which a gap or an overlap is otherwise put
  down to rounding.
- **The default tolerance suits 32-bit coordinates** that are up to about 100 times the part's size
  from the origin. For other data, [choose your own](#the-tolerance), or a good part may fail.
- **Pulling a hair off a fan's plane can be slow.** A fan is many long, thin faces that share a
  corner, as on the flat end of a rod. Most other parts take [about a second](#speed) for a million
  faces.
- **The geometry is tested, and not proved.** [The proofs](#whats-proved) cover how its answers are
  turned into classes, halves, rankings and plans.

## Words used below
The *pull* is the way that a piece of the mold moves. A face's *shadow* is its outline as it's seen
along the pull, and a *blocker* is another face that's in the way as the mold leaves it.

| Word | Meaning |
|-|-|
| Steep | The face is within about 5° of being parallel to the pull. |
| Wall | The face is steep, and its shadow is no wider than the tolerance. It may go in either half. |
| Sliver | The face is thinner than the tolerance, and goes with the face beside it. |
| Slope | The face is neither a wall nor a sliver. It goes in the half that it looks toward. |
| Sheer | The face is a wall, or a slope that only leans by a hair. That's up to 0.01°, or a shadow of up to 2 tolerances. |
| Upright | The face was drawn exactly parallel to the pull. |
| Free | The face has no blocker. |

## Calls
| Call | What it does |
|-|-|
| `Mesh.new(vertices, faces)` | It checks that the faces close around a solid, or fails with a `MeshError` that says where they don't. |
| `Mesh.from_triangles(triangles)` | It does the same for separate triangles, as an STL file has, and joins corners that are equal. |
| `analyze(mesh, direction, min_draft_degrees)` | It returns a `Report`. It fails with a `PullError` if the direction is zero or not finite, or the draft is outside 0 to 90. |
| `rank(mesh, directions, min_draft_degrees)` | It returns a `Report` for each direction, with the least trapped area first. Ties go to less area that's short of draft, and then to the order given. |
| `plan(mesh, direction, min_draft_degrees, side_directions)` | It returns a `Plan` for a mold with [side actions](#side-actions). The list may be empty. |

The first two also take an optional `tolerance`. The last three take an optional `parting_point`,
which [places the seam](#placing-the-seam). A point that isn't finite fails the call, even if there
are no directions to rank.

A `Report` has `direction`, `passes()`, `trapped_area`, `short_of_draft_area`, `problem_faces()`,
`parting_edges`, `parting_loops()`, and a `Verdict` for each face in `faces`. That holds the face's
`draft` in degrees, its `half` (`:forward` is pulled along the direction, and `:backward` against
it) and its `class`:

| Class | Meaning |
|-|-|
| `:releases` | Nothing is in its way, and it has the draft. |
| `:short_of_draft` | Nothing is in its way, but it has too little taper. |
| `:trapped(blocker)` | The face with that number is in the way of some or all of it, or would lock with it. |
| `:sliver` | It's too thin to judge, and fails nothing. |

## Placing the seam
A free wall can leave in either half. To say where such walls part, give `analyze`, `rank` or `plan`
a `parting_point`. The parting plane runs through that point, square to the direction, or to a
plan's main direction.

```stet
import shop/demold { Mesh }
import vectors { vec3 }

fn main() {
  // A three-sided bar, with a ring of edges at each end and one at its middle.
  var points = List<demold.Vector>(), faces: List<demold.Face> = [[0, 2, 1], [6, 7, 8]]
  for z in [0.0, 10.0, 20.0] { points += [vec3(0.0, 0.0, z), vec3(9.0, 0.0, z), vec3(0.0, 9.0, z)] }
  for at in 0..6 {
    next = at / 3 * 3 + (at + 1) % 3
    faces += [[at, next, next + 3], [at, next + 3, at + 3]]
  }

  (mesh, up) = (Mesh.new(points, faces), vec3(0.0, 0.0, 1.0))
  Console.print("with no point: {demold.analyze(mesh, up, 0.0).parting_loops()}")

  report = demold.analyze(mesh, up, 0.0, parting_point: vec3(0.0, 0.0, 10.0))
  Console.print("at its middle: {report.parting_loops()}")
}
```
```text
with no point: [[0, 1, 2]]
at its middle: [[3, 4, 5]]
```

A face is ahead of the plane if one of its corners is more than the tolerance beyond it along the
direction, and none is more than the tolerance short of it. Behind is the reverse. A wall that has
nothing in its way in either half goes forward if it's ahead, and backward if it's behind, unless it
has the minimum draft in only one half, and that's 0.001° or more. A point never changes which faces
are trapped, nor any undercut or side action.

- **The seam only lies in the plane where the mesh has edges there.** Walls that are neither ahead
  nor behind go to the half that they share more of their border with.
- **A wall leaves its side of the plane if the halves would lock.** Slanting faces that cross the
  plane can take the seam a long way from it, and a ring of edges in the plane avoids that. A report
  doesn't say when the seam has left the plane.
- **A minimum under 0.001° can fail a part that a larger one passes,** since a low, tapered wall may
  then be put in the half where it has no draft.

## Side actions
A patch of trapped faces is an *undercut*. It may be freed by a *side action*, which is a piece of
the mold that's drawn out before the halves open. Give `plan` some side directions, and each side
action's pull is one of them, or the reverse of one.

```stet
import shop/demold { Mesh }
import vectors { vec3 }

fn main() {
  // A three-sided ring, whose hole runs along x.
  var points = List<demold.Vector>(), faces = List<demold.Face>()
  for (y, z) in [(0.0, 2.0), (-2.0, -1.0), (2.0, -1.0)] {
    points += [vec3(-1.0, y, z), vec3(1.0, y, z), vec3(0.0, 2.0 * y, 2.0 * z)]
  }

  for at in 0..9 {
    (next, beside) = ((at + 3) % 9, at / 3 * 3 + (at + 1) % 3)
    faces += [[at, next, beside], [beside, next, (beside + 3) % 9]]
  }

  sides = [vec3(0.0, 1.0, 0.0), vec3(1.0, 0.0, 0.0)]
  plan = demold.plan(Mesh.new(points, faces), vec3(0.0, 0.0, 1.0), 0.0, sides)
  Console.print("passes alone: {plan.report.passes()}, with side actions: {plan.passes()}")
  for undercut in plan.undercuts {
    Console.print("undercut {undercut.faces} of area {undercut.area.to_fixed(2)}: {undercut.pulls}")
  }

  for action in plan.side_actions {
    Console.print("side action {action.pull} takes {action.faces}, inside {action.outline}")
  }
}
```
```text
passes alone: false, with side actions: true
undercut [0, 1, 6, 7, 12, 13] of area 22.42: [Vec3 { x: 1, y: 0, z: 0 }]
side action Vec3 { x: 1, y: 0, z: 0 } takes [0, 1, 6, 7, 12, 13], inside [[3, 0, 6], [1, 4, 7]]
```

| A `Plan` has | Which is |
|-|-|
| `report` | The main direction's usual `Report`. |
| `undercuts` | Each whole patch of trapped faces that are joined edge to edge, with its `faces`, its `area` and the `pulls` that free it. It's stuck if it has none. The largest comes first, and a tie goes to the lowest face. |
| `side_actions` | Each one's `pull`, `faces`, `area` and `outline`, which is closed loops of vertices. They're in the order of the side directions, with each just ahead of its reverse. |
| `faces` | A `Placement` for each face. Its `piece` is `:half(half)` or `:side_action(position)`, and it has its `class` and `draft` there. A face in a half keeps its verdict. |
| `trapped_area`, `short_of_draft_area` | What's left after the side actions. |
| `passes()` | Whether no face is still trapped or short of draft. |

A side action can take a face that looks toward its pull, or is a wall along it, if nothing is in
the way. It also has to take every sheer face that's straight ahead of one of its own on the same
side of the part, trapped or not. Undercuts with the same pull share a side action.

The undercuts are settled in their order. A way to free one is a single pull, or a side direction
and its reverse that share its faces. It's closed if it needs a face that it can't take, or that
already has another pull. Among the open ways, one that gives the minimum draft to all that it takes
comes first, then a single pull ahead of a pair, and then the order given.

- **Side actions whose paths cross in the open aren't checked against each other,** so a plan can
  pass though they would collide.
- **A side action doesn't take a wall that it only brushes,** such as the side of a recess whose back
  it takes, and that wall's draft along its pull isn't checked.
- **Settling in order may miss a plan that exists.** An undercut keeps its way even if that leaves a
  later one stuck, so it can help to reorder the side directions.

## The finer points
### The tolerance
- Gaps and overlaps that are narrower than the tolerance don't count. Nor does one that stays that
  close to a face's edges, as at the tip of a needle.
- The default is a millionth of the bounding box's diagonal, or of the largest coordinate without its
  sign if that's greater, but never more than a ten-thousandth of the diagonal.
- For a part that's over about 100 diagonals from the origin, or for coarser or finer data, pass a
  length as `tolerance` when you make the mesh. Make it some 30 times the coordinates' rounding, or a
  very narrow face may be tipped far enough to fail a good part.
- At a coarse tolerance, slivers can hide some of the trapped area, as much as a sixth in one trial.
  The part still failed, but the ranking goes by that area.
- A draft may fall short by a thousandth of the minimum, up to 0.001°, so that a face that was drawn
  at exactly the minimum passes. Rounding to 32 bits tips a needle or a very small face by more than
  that, and it gets no larger allowance, so draw such a part with draft to spare. An upright wall
  passes only a minimum of 0.

### Ledges and cracks
- What's in a wall's way within 100 tolerances of either of its ends, or within a quarter of its
  length if that's less, is only a *ledge*. This keeps the walls of a sharp inside corner from
  trapping each other.
- A ledge counts as any blocker does. It's ignored if it reaches under 2 tolerances in from the
  wall's end, or is in the tip of a corner where the walls are under 3 tolerances apart.
- A wall that has another facing it within 3 tolerances is in a *crack*, and the walls that face it
  don't block it.

### Locks
- The halves would lock where a backward face lay straight ahead of a forward one on the same side of
  the part, over more than the tolerance. Flush faces count as one side, even in different shells,
  and so do those with a step of up to 2 tolerances between them. Slivers take no part.
- Walls are given halves that avoid a lock. If there are none, a wall is put in the half that it's
  blocked in, and is trapped.
- A side that leans by a hair can have both walls and steep slopes. Each slope stays in the half that
  it looks toward, and the walls that would lock with it go there too. If that can't be done, the
  direction fails.
- Where a lock is between faces that lean opposite ways, the face that's named may overhang by less
  than the tolerance, or be set back by a step of up to 2 tolerances.

### Shells and hollows
- A mesh may have several shells, sealed hollows, and edges that four or more faces share. Hollows
  may overlap each other, and may be flush with the outside.
- Buried faces get classes, count in the areas and add parting loops. An upright wall of one shell
  doesn't block another's faces, but any other buried face can, and a plan then calls for side
  actions.
- A solid shell is accepted if any of its surface is in the open, or is flush with what is. A hollow
  has to be partly in a solid, and nowhere out in the open. A gap or a tip that's within the
  tolerance may count either way.
- A solid that's wholly buried is taken for a hollow that's wound the wrong way, and is refused,
  unless each of its faces is thinner than the tolerance or has another against its middle. A hollow
  that's wholly inside another is refused too, with the same exception.
- Shells that share an edge may be checked as one, if their faces are mixed in the list.
- Hollows that overlap, and whose volumes add up to exactly the solids', are refused as having no
  volume.

### Speed
These times are for four cores.
- A million small faces take about a second to prepare, or 2 s if they're a hollow's. Each direction
  takes about a second, or up to 15 s if most of the faces are walls. A parting point adds little.
- Long, thin faces cost more. A spool with 20,000 sides took 4 s.
- Pulling a hair off a fan's plane can cost the square of its faces. A rod of 12,500 sides, whose
  ends were fans from a corner of the rim, took 0.06 s when it was pulled straight sideways. A few
  millionths off that, it took up to 5 s, and a rod of 25,000 sides took up to 15 s.
- Round hollows that overlap take about 2 s for a million faces. But the time grows as the square of
  their sides where they pass through a round solid's side or meet it at the hub of a fan, or where
  one is wholly inside another. A pipe elbow of two solid rods and two hollow ones took about 1 s
  with 2,000 sides, and 20 s with 8,000.
- A plan takes a little longer than its main direction. Each side direction adds about as much as
  ranking it and its reverse would. That's far less if few faces are trapped, and was up to about
  three times as much with thousands of ports, or long strips of wall to slide over.

## What's proved
The compiler proves that these hold for every call that returns, with any parting point or none.

The proofs stop at the floating-point geometry. Below, "in the way", "locks" and "lies ahead of" mean
that the package's own test of two faces says so, and a ledge counts as in the way. The search for
such faces skips any group whose box tests as outside the mold's path, and is proved to skip no
others. That those tests are right is [only tested](#whats-only-tested).

**Classes and halves**
- Each face gets one verdict, for every direction, draft and point that's accepted.
- Reversing a direction swaps each face's half, and leaves its class, blocker and draft as they were.
- A trapped face names a different face of the mesh, which is in the way of its half, or is a free
  slope that it would lock with there.
- A face that releases, or is only short of draft, has nothing in the way of its half.
- No two walls that release, or are only short of draft, lock each other, even if the direction
  fails. The same goes for two such faces of which one or both are slopes, if both are steep.
- A face that's called a sliver isn't wider than the tolerance, as the package measures it.
- A slope goes to the half that its normal looks toward.
- A wall is only trapped if something is in its way in both halves, or if in the other half it would
  lock with a wall that isn't trapped or with a free slope.
- At a minimum of 0.001° or more, a wall is only short of draft if the other half is no better. There
  it would be blocked, be short of draft too, or lock.
- A direction passes exactly when no face is marked as trapped or short of draft, and those are the
  faces that `problem_faces()` lists. If it passes, the draft that's reported for each face but a
  sliver meets the minimum, less the allowance above.

**Areas and ranking**
- `Mesh.new` keeps the vertices, faces and tolerance that it's given, though it may turn all the
  faces over, and it works out each face's shape from that face's own corners.
- A report's two areas are the sums of the areas of its faces in those classes. Each is 0 only if
  there's no such face.
- The ranking has each direction once, with the report that `analyze` gives it. It fails only if
  the draft, the point or a direction is refused.
- It never puts more trapped area ahead of less. Ties go to less area that's short of draft, and then
  to the order given. A direction that passes is never behind one that fails.

**The parting line**
- Each parting edge is a side of a forward face, and a backward face runs back along it. No face's
  side is listed twice.
- Each side of a forward face that has only backward faces across it is a parting edge. Where four or
  more faces share an edge, each is paired with one that runs the other way, and each pair that's in
  different halves gives a parting edge.
- `parting_loops()` always ends and never panics, and its closed loops use each parting edge once.

**The parting point**
- A point is refused if it isn't finite, and only then.
- Slivers aside, a wall with nothing in its way in either half is forward if it's ahead of the plane,
  and backward if it's behind. The only exceptions are a wall whose draft picks its half, and one
  that would lock on its side of the plane with a wall that isn't trapped or with a free slope.
- Adding, moving or removing a point can't trap or free a face, except a wall through a lock.
  That it doesn't do so through a lock either is only tested.
- If the same faces are trapped with a point as without, the undercuts and side actions are the same.

**Plans**
- A plan fails only if the draft, the point or a direction is refused, and its report is `analyze`'s.
- Each trapped face is in exactly one undercut, and no other face is in any. A larger undercut is
  never behind a smaller one.
- Each face ends in one half or side action, and a side action lists just the faces that end in it.
  A face in a half keeps its verdict. A sliver is only in a side action if the face that it goes
  with is.
- Slivers aside, each face of a side action looks toward its pull or is a wall along it, and has
  nothing in its way. Its class is the one that its draft along that pull gives it.
- Slivers aside, a side action has each sheer face that lies ahead of a sheer face of its own.
- An undercut that has pulls has all of its faces in side actions with those pulls.
- Each area is the sum over its faces. A plan passes exactly when no face is marked as trapped or
  short of draft. Then the halves only have slivers and faces that release, so the rules above on
  blockers and locks cover them.
- Reversing the main direction swaps the halves, and changes no undercut or side action.

## What's only tested
"A part that would stick never passes", "a trapped face is really blocked", "the halves can be pulled
apart" and "a point never changes which faces are trapped" are proved only in part, since these are
only tested:
- That the test of whether one face is in another's way is right, with its rules for cracks, ledges
  and sharp corners, and for telling another shell's upright wall from an overhang.
- That the test of whether one face lies ahead of another on a side is right, and that a face in a
  box that tests as outside the mold's path really is outside.
- That a lock only traps a wall when no choice of halves avoids it, that it traps the same walls
  whatever the parting point, and which wall gives way.
- The formulas for a face's normal, area, width and draft, and for whether it's steep, sheer or a
  wall.
- That the mold is pulled along the very direction that was given, and that a direction is refused
  just if it's zero or isn't finite.
- That a good mesh is accepted and turned right side out, even if its shells overlap, and that a
  shell that's wound against the others is refused. Also the other errors, the default tolerance, and
  how `Mesh.from_triangles` joins corners.
- That thin faces which add up to more than the tolerance are judged for themselves, that a sliver is
  in the same half as the face beside it, and which half gets a wall that goes by its border.
- Which trapped faces are joined into one undercut, the order of undercuts that tie, and that
  neither an undercut nor a side action lists a face twice.
- That an undercut gets the best open way and is only stuck if there's none, and that a side action
  takes no more than it has to. That the two pulls of a pair don't need the same face is checked on
  every call.
- That each side action's pull is a side direction or its reverse, the order of the side actions,
  their outlines, and that a sliver follows the face beside it into one.
- That no other call panics. Indexes and sums are checked as the code runs.

Two independent models check the classes, one on random solids made of cubes and one on random
lumps. Both also run on parts that are cut into needles and slivers, turned, scaled by 1e-20 to 1e20,
moved far from the origin and rounded, at tolerances from about 1e-11 to 1e-2 of the part's size
(less for the cut parts). The search is compared with trying every face, and the parting line with a
plain model, on such parts too. Slanted holes and tapered rings are checked with their faces cut so
low that they're walls. A third model checks locks and ledges, on walls with bosses that are cut into
random triangles, and a fourth checks which shells are accepted, on boxes that are sunk into each
other. The third also runs on sides that lean or stray by about the tolerance. Upright posts and
boxes that overlap at random have to pass, and have to trap a plate if they flare or have a lid.

Parting points are checked with the models of cubes and of walls with bosses. Plans are compared
with a slow model on solids made of cubes, with the model of overlaps on lumps at any angle, and with
the model of walls for what a side action slides over.
