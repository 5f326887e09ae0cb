# Notes

## Open questions about the spec
None.

## Rules that must always hold
1. Every face gets exactly one class and one half for each direction.
2. Reversing the direction swaps the two halves, and changes no face's class.
3. A face that's marked as trapped names another face, which really is in its way. A wall that's
   parallel to the pull traps no face that nothing overhangs, even where shells touch or overlap.
4. A direction passes only when no face is trapped or short of the required draft. A part that
   would stick in its mold never passes.
5. The ranking has each candidate once, and never puts more trapped area ahead of less.
6. The parting edges are exactly the edges where the halves meet, and they join into closed loops.
7. When a direction passes, its two halves can be pulled apart without running into each other. That
   includes a side that leans by a hair, whether or not each of its faces is a wall.
8. A part isn't refused just because its shells overlap.
9. When a plan passes, each side action can be drawn out without running into the part or sliding
   over a face that isn't its own, and then the halves can be opened.
10. Each trapped face is in exactly one undercut, and every face ends in exactly one half or side
    action.
11. Reversing the main direction swaps the halves, and changes no undercut or side action.
12. A plan passes exactly when no face is still trapped or short of draft.
13. A parting point never changes which faces are trapped, nor any undercut or side action.
14. With no parting point, no plane has a say in any face's half.

## Other rules
- A face that isn't a wall goes to the half that it looks toward, even if it's trapped. So a
  direction that fails can have extra parting loops around its undercuts.
- A wall goes to the half that it can slide out of. It's trapped if it has a blocker or a ledge
  each way, even at different ends, where a mold could split it.
- A face that's both trapped and short of draft is trapped.
- A wall that's as free in one half as in the other goes to the one in which it has the minimum
  draft. That doesn't apply to a minimum under 0.001°, which rounding alone could meet.
- If that doesn't pick its half, a wall that's free in both goes by the parting plane, if there is
  one: forward if it's ahead of it, and backward if it's behind. So under a minimum of 0.001°, the
  plane can put a tapered wall in the half where it's short of draft.
- The other connected walls that could go in either half stay together, in the half that they share
  more of their border with. That includes those that are blocked both ways, so a parting point can
  change such a wall's half, and the blocker that it names.
- Avoiding a lock outranks all three of those, so it can leave a low, tapered wall short of draft.
  Where two walls would lock, the one whose reason comes later (draft, plane, border) gives way. If
  they have the same reason, both go in the half that moves toward +x, or toward +y or else +z if
  the direction is square to that.
- A face that isn't a wall never gives way. A wall that would lock with it goes to its half, and is
  trapped there if it has a blocker.
- A ledge that picks a wall's half outranks its draft, so it can too. It ties the wall to that half
  as any blocker does, so it can fail a direction through a lock.
- Where a lock can't be avoided, the walls at one end of it are trapped, and those between aren't.
  A wall that's blocked both ways takes no part in a lock, and nor does any other blocked face.
- Where a lock is between faces that lean opposite ways, a trapped face may name one that overhangs
  it by less than the tolerance, or that's set back by a step of up to 2 tolerances.
- The blocker that's named is any face in the way, and needn't be the nearest.
- A wall or a sliver only blocks a face of another shell if it's part of an overhang that goes on for
  another tolerance beside it.
- A mesh that's wound clockwise throughout is turned right side out. Its faces keep their numbers.
- Several shells, sealed hollows, and edges that four or more faces share are all accepted.
- At such an edge, the faces that run along it one way are paired with those that run the other way,
  in the order given. So reordering the faces can change whether the parting line runs along it.
- A shell that's wound against the others is refused as `inside_out`. A hollow's faces have to look
  into it. Hollows may overlap each other, and may be flush with the outside.
- A vertex that no face uses has no say in the default tolerance.
- A coordinate beyond 1e75 is refused, since an area would overflow. A part that's under 1e-64
  across is refused as having no volume, since an area would round to 0.
- Areas tie only if they're exactly equal, so rounding may order the directions of a symmetric part.
- One bad direction fails the whole ranking. With no directions, the ranking is empty.
- A parting point may be any distance from the part, so long as it's finite. Along a slanted
  direction, rounding can move the plane by about 1e-16 of that distance.
- A ledge stops a side action, as any blocker does. So does a face that it would slide over, and
  that leans out by a hair too much to be a wall.
- Trapped faces that share an edge are in one undercut, even if four or more faces share it. Those
  that only meet at a corner aren't, even if the same sliver touches both. But a trapped face's side
  that's under 2 tolerances long may join it to anything that's as near.
- An undercut lists no slivers. A side action lists those that go with its faces, and counts their
  area.
- Undercuts tie only if their areas are exactly equal.
- A face that both pulls of a pair could take goes to the one that gives the minimum draft to it and
  to all that's ahead of it, or else to the direction as it was given.
- A way's draft is judged on all the faces that it needs, even those that its pull already has.
- Other undercuts' side actions may slide over a stuck undercut, and take its faces. It's still
  listed as stuck, but those faces are no longer trapped.
- A side direction may be the main one, or repeat another, which adds no side action. One bad side
  direction fails the whole plan, even if there's no undercut.
