# Reviews

## 2027-01-09, at d399dc3
Two bugs. No part that would stick was seen to pass, and nothing panicked.

### 1. An upright post that stands on a plate traps the plate
The plate and the post are separate shells. The direction is (0, 0, 1), the minimum draft is 0, and
the tolerance is the default.

```text
plate  vertices 0-7   (0,0,0) (40,0,0) (40,40,0) (0,40,0) (0,0,4) (40,0,4) (40,40,4) (0,40,4)
       faces 0-11     [0,2,1] [0,3,2] [4,5,6] [4,6,7] [0,1,5] [0,5,4]
                      [1,2,6] [1,6,5] [2,3,7] [2,7,6] [3,0,4] [3,4,7]
post   vertices 8-13  (10,10,4) (30,10,4) (20,31,4) (10,10,14) (30,10,14) (20,31,14)
       faces 12-19    [8,10,9] [11,12,13] [8,9,12] [8,12,11] [9,10,13] [9,13,12] [10,8,11] [10,11,13]
```

**Right answer:** it passes, with nothing trapped. Nothing overhangs, and a wall that's exactly
parallel to the pull isn't in the way (NOTES.md, rule 3). Judging shells as given doesn't explain it,
since the part passes if the post's third corner is at y = 30 and not 31.

**What it did:** it fails, with 800 trapped. Face 3, on top of the plate, is `:trapped(19)`, and
face 19 is one of the post's upright walls. A plan with the side directions (1, 0, 0) and (0, 1, 0)
lists an undercut of 800, and calls for a side action that the part doesn't need.

It's common among parts with several shells:
- The same happens with the post sunk into the plate, from z = 2.
- A round post of radius 5 at the plate's middle, with 12, 32, 64 or 128 sides, fails too, standing
  or sunk, and traps the plate's whole top of 1600. A round plate and post in one shell pass.
- The boxes 0–20, 0–4, 0–10 and 6–10, 4–20, 0–10 touch in a T, and pass. Turned at random, along with
  the direction, they failed 14 times in 40. Two bars that cross in a plus failed 25 times in 40.

### 2. A parting point makes a finely cut rod take minutes
The part is a cylinder about the z axis, with a radius of 10 and z from 0 to 20. Each side is two
triangles, and each end is a fan around its center. Rank the one direction (1, 0, 0) at a minimum of
0, with and without the point (0, 0, 10).

**Right answer:** about the same time either way, since README.md says that a parting point adds
little, even beside its warning about long, thin faces.

**What it did,** on four cores. It passes each time, with one loop.

| Sides | Faces | No point | With the point |
|-|-|-|-|
| 5,000 | 20,000 | 0.01 s | 0.4 s |
| 20,000 | 80,000 | 0.06 s | 4.6 s |
| 50,000 | 200,000 | 0.2 s | 31 s |
| 100,000 | 400,000 | 0.5 s | 150 s |

Ends that are fans from a corner of the rim are slow too: 3.8 s against 0.17 s, at 20,000 sides.

### For the owner to decide
These are gaps that README.md or NOTES.md names, and that could hurt a user.
- **A tiny minimum draft can fail a part that a larger one passes.** The plate of the ticket's case 7,
  with the point (0, 0, 5), passes at 0.001°. At 0.0005° it fails with 8.0 short of draft, though its
  sides have 2° going forward. It fails with no point too, and passes with (0, 0, -5). Should a
  clear taper pick a wall's half at any minimum above 0?
- **Nothing says when the seam has left the plane.** A 32-sided rod of radius 10, whose ends are cut
  from corner to corner, passes when it's pulled sideways with a point on its axis. Its parting line
  strays as far as 10 from the plane. Is that enough, or should a report say so?
- **A plan passes though its side actions would collide.** The boxes 0–40, 0–10, 0–20 and 0–10, 0–40,
  0–20 make an L, less the pockets 20–30, 5–10, 5–15 and 5–10, 20–30, 5–15. Its side actions go along
  (1, 0, 0) and (0, 1, 0), through the same space. You've accepted this limit, but nothing in the
  plan warns of it.
- **A shell that passes through itself is accepted,** and gets wrong answers with no warning. Of two
  upright prisms whose outlines crossed by a hair, one had trapped walls, and the other's seam left
  the plane.
- **A hollow that's flush with the outside counts as sealed.** A cube 0–20 with the hollow 5–15, 5–15,
  5–20 is an open cup, but fails with 800 trapped.

### What was tried
All of it went through a built caller that isn't committed.
- 3,000 random solids made of cubes, turned and rounded to 32 bits, against a new model of classes,
  halves and side actions' paths, with and without a point, and reversed. All agreed.
- About 9,000 parts that are built to release: prisms with cusps and tiny sides, ellipsoids, rings,
  spindles, filleted cups and stepped columns. They were turned, rounded and given coarse tolerances.
  Besides the two prisms above, 18 sets of columns failed, all turned and at a tolerance of 0.05 or
  0.1. None failed once each column and gap was over 3 tolerances wide.
- Times for a thread, a grille, foam, a lattice of 12,000 shells, 27,000 hollows and a shell that's
  given twice, with up to 400,000 faces. No call took over 7 s. A spool of 20,000 sides took 13 s,
  and its plan up to 23 s.
- Directions and points from 5e-324 to 1.7e308, numbers that aren't finite, and a minimum of 90°.
- The other limits of side actions. A brushed wall stays in its half, as README.md says. The order of
  the side directions never changed whether a plan passed, on 600 solids made of cubes.

## 2027-01-09, a second review, at 0360996
Two more bugs. The code hasn't changed, so the two above are still open. No face that's really
blocked was seen to release, and nothing panicked.

### 3. A part passes with halves that lock, on a side that leans by a hair
The part is a cube with one extra vertex on a bottom edge. The direction is (0, -0.000003, 1), the
minimum draft is 0, the parting point is (0, 0, 20), and the tolerance is the default.

```text
vertices 0-8  (0,0,0) (20,0,0) (20,20,0) (0,20,0) (0,0,20) (20,0,20) (20,20,20) (0,20,20) (10,0,0)
faces 0-13    [0,2,8] [0,3,2] [4,5,6] [4,6,7] [0,8,5] [0,5,4] [1,2,6]
              [1,6,5] [2,3,7] [2,7,6] [3,0,4] [3,4,7] [8,1,5] [8,2,1]
```

**Right answer:** it passes, with faces 4, 5 and 12 in one half and one parting loop, as it does
along (0, 0, 1) and along (0, -0.00001, 1). Those faces are the flat side at y = 0. When a direction
passes, its halves can be pulled apart (NOTES.md, rule 7), and that outranks the plane.

**What it did:** it passes, with face 4 backward and faces 5 and 12 forward, in two loops. Face 4
lies straight ahead of face 12 from x = 10 to 20, which is half of the side. So the backward half
has a wedge that's caught under the forward half, and a mold that's cut to this line wouldn't open.
A plan passes with it too. README.md says that faces that aren't walls take no part in locks, but
rule 7 has no such exception, and nothing in the report warns of it.

- The same happens along exactly (0, 0, 1) at a tolerance of 0.01, if vertices 4 and 5 are at
  y = 0.015.
- It's rare, and a direction that's right to only five or six digits is enough. Cubes whose faces
  were cut at random, and pulled 2e-6 to 2e-5 off the z axis, passed with a lock 11 times in 900 with
  the point (0, 0, 10), and once in 900 with no point. None did along the axis itself.

### 4. Two round hollows that meet at an elbow make `Mesh.new` take minutes
The solid is the box from -30 to 30 on each axis. It has two hollows, as separate shells, which are
cylinders of radius 5. One runs from the origin to (0, 0, 20), and the other from the origin to
(20, 0, 0). Each side is two triangles, and each end is a fan around its center.

**Right answer:** it's accepted in about a second or less. Hollows may overlap (NOTES.md), and
README.md gives about 2 s for a million small faces of a hollow, and 8 s for a cone of 50,000 sides.

**What it did,** on four cores. It's accepted each time, and `analyze` then takes 0.3 s on the largest.

| Sides | Faces | At the elbow | With the second hollow moved 8 along x, so that they're apart |
|-|-|-|-|
| 512 | 4,108 | 1.6 s | 0.01 s |
| 1,024 | 8,204 | 9 s | 0.03 s |
| 2,048 | 16,396 | 51 s | 0.09 s |
| 3,000 | 24,012 | 166 s | 0.2 s |

Hollows that cross in a plus, each from -20 to 20, took 38 s at 4,000 sides.

### For the owner to decide
These are more gaps that README.md names, and that could hurt a user.
- **Three shells in a stack fail, though nothing overhangs.** The boxes 0–30, 0–30, 0–10 and 5–25,
  5–25, 10–20 and 10–20, 10–20, 20–30 make a stepped pyramid. Along (0, 0, 1) it fails with 1000
  trapped, since the top box's buried bottom blocks the lowest box's top. The lower two pass. A plan
  calls for two side actions, and one of them takes faces that are wholly buried. Unlike bug 1, this
  follows from judging shells as given. Should a buried face block anything?
- **A solid that's wholly inside another is refused,** as `inside_out`. The cube 5–15 in the cube
  0–20 is. That's an exception to rule 8, and one hidden body is enough to refuse an assembly.
- **The default tolerance fails good parts that are away from the origin.** A 64-sided cup with
  upright walls, 6 across and 8 high, was turned at random, moved by (d, d, 0) and rounded to 32
  bits. Along its axis, it failed 0 times in 40 at d = 100, 3 times at 200, and 38 times at 500. It
  always passed at a tolerance of 0.001. Should the default grow with the coordinates?
- **At a coarse tolerance, slivers can hide much of the trapped area.** The demo's spool, with 256
  sides, has 3619 trapped along its axis at a tolerance of 0.1 or 0.5, but 3016 at 0.2 or 0.3. It
  still fails, but the ranking goes by that area.

### What was tried
All of it went through a built caller that isn't committed. About 7,500 parts were generated.
- Plans for 1,800 housings with round bosses and pockets, and turned parts, with fans of faces as a
  CAD program makes. Some were turned and rounded to 32 bits. All passed, and neither a point nor a
  repeated side direction changed a side action.
- The same parts against 61ecce7, from before parting points. With no point, every answer was the
  same. Two large parts took about as long as they did then.
- Plans for 600 meshes made by marching tetrahedra, as from a scan, with slivers and flat faces. A ray
  from the middle of each face that releases, but for the smallest, met nothing along its pull.
- 3,600 randomly cut cubes, pulled on or just off an axis, against a new test for locks.
- 1,500 sets of round shells and cubes that are flush, nested or overlapping, also shuffled, wound
  clockwise and joined by `from_triangles`. All were accepted.
- Times for a ring, spools and cups at tolerances up to 0.3, and a plan with 50 side directions, with
  up to 240,000 faces. No call took over 8 s.
