# Reviews

## 2027-01-09, at d399dc3
Two bugs. No part that would stick was seen to pass, and nothing panicked.

### 1. An upright post that stands on a plate traps the plate
The plate and the post are separate shells. The direction is (0, 0, 1), the minimum draft is 0, and
the tolerance is the default.

```text
plate  vertices 0-7   (0,0,0) (40,0,0) (40,40,0) (0,40,0) (0,0,4) (40,0,4) (40,40,4) (0,40,4)
       faces 0-11     [0,2,1] [0,3,2] [4,5,6] [4,6,7] [0,1,5] [0,5,4]
                      [1,2,6] [1,6,5] [2,3,7] [2,7,6] [3,0,4] [3,4,7]
post   vertices 8-13  (10,10,4) (30,10,4) (20,31,4) (10,10,14) (30,10,14) (20,31,14)
       faces 12-19    [8,10,9] [11,12,13] [8,9,12] [8,12,11] [9,10,13] [9,13,12] [10,8,11] [10,11,13]
```

**Right answer:** it passes, with nothing trapped. Nothing overhangs, and a wall that's exactly
parallel to the pull isn't in the way (NOTES.md, rule 3). Judging shells as given doesn't explain it,
since the part passes if the post's third corner is at y = 30 and not 31.

**What it did:** it fails, with 800 trapped. Face 3, on top of the plate, is `:trapped(19)`, and
face 19 is one of the post's upright walls. A plan with the side directions (1, 0, 0) and (0, 1, 0)
lists an undercut of 800, and calls for a side action that the part doesn't need.

It's common among parts with several shells:
- The same happens with the post sunk into the plate, from z = 2.
- A round post of radius 5 at the plate's middle, with 12, 32, 64 or 128 sides, fails too, standing
  or sunk, and traps the plate's whole top of 1600. A round plate and post in one shell pass.
- The boxes 0–20, 0–4, 0–10 and 6–10, 4–20, 0–10 touch in a T, and pass. Turned at random, along with
  the direction, they failed 14 times in 40. Two bars that cross in a plus failed 25 times in 40.

### 2. A parting point makes a finely cut rod take minutes
The part is a cylinder about the z axis, with a radius of 10 and z from 0 to 20. Each side is two
triangles, and each end is a fan around its center. Rank the one direction (1, 0, 0) at a minimum of
0, with and without the point (0, 0, 10).

**Right answer:** about the same time either way, since README.md says that a parting point adds
little, even beside its warning about long, thin faces.

**What it did,** on four cores. It passes each time, with one loop.

| Sides | Faces | No point | With the point |
|-|-|-|-|
| 5,000 | 20,000 | 0.01 s | 0.4 s |
| 20,000 | 80,000 | 0.06 s | 4.6 s |
| 50,000 | 200,000 | 0.2 s | 31 s |
| 100,000 | 400,000 | 0.5 s | 150 s |

Ends that are fans from a corner of the rim are slow too: 3.8 s against 0.17 s, at 20,000 sides.

### For the owner to decide
These are gaps that README.md or NOTES.md names, and that could hurt a user.
- **A tiny minimum draft can fail a part that a larger one passes.** The plate of the ticket's case 7,
  with the point (0, 0, 5), passes at 0.001°. At 0.0005° it fails with 8.0 short of draft, though its
  sides have 2° going forward. It fails with no point too, and passes with (0, 0, -5). Should a
  clear taper pick a wall's half at any minimum above 0?
- **Nothing says when the seam has left the plane.** A 32-sided rod of radius 10, whose ends are cut
  from corner to corner, passes when it's pulled sideways with a point on its axis. Its parting line
  strays as far as 10 from the plane. Is that enough, or should a report say so?
- **A plan passes though its side actions would collide.** The boxes 0–40, 0–10, 0–20 and 0–10, 0–40,
  0–20 make an L, less the pockets 20–30, 5–10, 5–15 and 5–10, 20–30, 5–15. Its side actions go along
  (1, 0, 0) and (0, 1, 0), through the same space. You've accepted this limit, but nothing in the
  plan warns of it.
- **A shell that passes through itself is accepted,** and gets wrong answers with no warning. Of two
  upright prisms whose outlines crossed by a hair, one had trapped walls, and the other's seam left
  the plane.
- **A hollow that's flush with the outside counts as sealed.** A cube 0–20 with the hollow 5–15, 5–15,
  5–20 is an open cup, but fails with 800 trapped.

### What was tried
All of it went through a built caller that isn't committed.
- 3,000 random solids made of cubes, turned and rounded to 32 bits, against a new model of classes,
  halves and side actions' paths, with and without a point, and reversed. All agreed.
- About 9,000 parts that are built to release: prisms with cusps and tiny sides, ellipsoids, rings,
  spindles, filleted cups and stepped columns. They were turned, rounded and given coarse tolerances.
  Besides the two prisms above, 18 sets of columns failed, all turned and at a tolerance of 0.05 or
  0.1. None failed once each column and gap was over 3 tolerances wide.
- Times for a thread, a grille, foam, a lattice of 12,000 shells, 27,000 hollows and a shell that's
  given twice, with up to 400,000 faces. No call took over 7 s. A spool of 20,000 sides took 13 s,
  and its plan up to 23 s.
- Directions and points from 5e-324 to 1.7e308, numbers that aren't finite, and a minimum of 90°.
- The other limits of side actions. A brushed wall stays in its half, as README.md says. The order of
  the side directions never changed whether a plan passed, on 600 solids made of cubes.
