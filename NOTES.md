# Notes
README.md explains the words that are used here.

## Rules that must always hold
1. Every face gets exactly one class and one half for each direction. In a plan, each trapped face is
   in exactly one undercut, and every face ends in exactly one half or side action.
2. Reversing a direction, or a plan's main direction, swaps the two halves. It changes no face's
   class, and no undercut or side action.
3. A face that's marked as trapped names another face, which really is in its way. A wall that's
   parallel to the pull traps no face that nothing overhangs, even where shells touch or overlap.
4. A direction passes only when no face is trapped or short of the required draft, and a plan passes
   exactly when no face still is. A part that would stick in its mold never passes.
5. When a direction passes, its two halves can be pulled apart without running into each other, even
   on a side that leans by a hair, whether or not each of its faces is a wall. When a plan passes,
   each side action can be drawn out without running into the part or sliding over a face that isn't
   its own, and then the halves can be opened.
6. The ranking has each candidate once, and never puts more trapped area ahead of less.
7. The parting edges are exactly the edges where the halves meet, and they join into closed loops.
8. A part isn't refused just because its shells overlap.
9. A parting point never changes which faces are trapped, nor any undercut or side action.

## Other rules
**Classes and halves**
- A face that's both trapped and short of draft is trapped.
- The blocker that's named is any face in the way, and needn't be the nearest.
- A wall or a sliver only blocks a face of another shell if it's part of an overhang that goes on for
  another tolerance beside it.
- A slope keeps its half even if it's trapped, so a direction that fails can have extra parting loops
  around its undercuts.
- A wall is trapped if it has a blocker or a ledge each way, even at different ends, where a mold
  could split it.
- The first of these that applies picks a wall's half:
  1. It's the only half that the wall can slide out of. A ledge counts here as any blocker does, so
     it can leave a wall short of draft, or fail a direction through a lock.
  2. It's the only half in which the wall has the minimum draft. That doesn't apply to a minimum
     under 0.001°, which rounding alone could meet.
  3. The wall is free in both halves, and is on that half's side of the parting plane.
  4. The other connected walls stay together, in the half that they share more of their border with.
     That includes those that are blocked both ways, so a parting point can change such a wall's
     half, and the blocker that it names.

**Locks**
- Avoiding a lock outranks a wall's draft, the plane and its border, so it can leave a low, tapered
  wall short of draft. Where two walls would lock, the one whose reason comes later in that list
  gives way. If they have the same reason, both go in the half that moves toward +x, or toward +y or
  else +z if the direction is square to that.
- A wall that goes to a slope's half to avoid a lock is trapped there if it has a blocker.
- Where a lock can't be avoided, the walls at one end of it are trapped, and those between aren't.
  A wall that's blocked both ways takes no part in a lock, and nor does any other blocked face.

**Meshes**
- A mesh that's wound clockwise throughout is turned right side out. Its faces keep their numbers.
- A shell that's wound against the others is refused as `inside_out`. A hollow's faces have to look
  into it.
- At an edge that four or more faces share, those that run along it one way are paired with those
  that run the other way, in the order given. So reordering the faces can change whether the parting
  line runs along it.
- A vertex that no face uses has no say in the default tolerance.
- A coordinate beyond 1e75 is refused, since an area would overflow. A part that's under 1e-64
  across is refused as having no volume, since an area would round to 0.

**Directions and points**
- Areas tie only if they're exactly equal, in a ranking and among undercuts. So rounding may order
  the directions of a symmetric part.
- One bad direction fails a whole ranking, or a whole plan even if there's no undercut. With no
  directions, the ranking is empty.
- A parting point may be any distance from the part. Along a slanted direction, rounding can move the
  plane by about 1e-16 of that distance.
- A side direction may be the main one, or repeat another, which adds no side action.

**Undercuts and side actions**
- Trapped faces that share an edge are in one undercut, even if four or more faces share it. Those
  that only meet at a corner aren't, even if the same sliver touches both. But a trapped face's side
  that's under 2 tolerances long may join it to anything that's as near.
- An undercut lists no slivers. A side action lists those that go with its faces, and counts their
  area.
- A ledge stops a side action, as any blocker does. So does a face that it would slide over, and
  that leans out by a hair too much to be a wall.
- A face that both pulls of a pair could take goes to the one that gives the minimum draft to it and
  to all that's ahead of it, or else to the direction as it was given.
- A way's draft is judged on all the faces that it needs, even those that its pull already has.
- Other undercuts' side actions may slide over a stuck undercut, and take its faces. It's still
  listed as stuck, but those faces are no longer trapped.
