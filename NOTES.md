# Notes

## Open questions about the spec
- **Should a ledge trap a wall that isn't clear the other way either?** It doesn't, as the owner
  allows. So a part with a narrow boss at each end of one face can pass and still stick, against
  rule 4. Sharp inside corners are now told apart from ledges, so they needn't stand in the way.
- **Should a ledge be able to fail a direction through a lock?** It can, since it ties a wall to the
  other half as any blocker does. The alternative passes a part whose ledge would be torn off.

## Rules that must always hold
1. Every face gets exactly one class and one half for each direction.
2. Reversing the direction swaps the two halves, and changes no face's class.
3. A face that's marked as trapped names another face, which really is in its way.
4. A direction passes only when no face is trapped or short of the required draft. A part that
   would stick in its mold never passes.
5. The ranking has each candidate once, and never puts more trapped area ahead of less.
6. The parting edges are exactly the edges where the halves meet, and they join into closed loops.
7. When a direction passes, its two halves can be pulled apart without running into each other.
8. A part isn't refused just because its shells overlap.

## Other rules
- A face that isn't a wall goes to the half that it looks toward, even if it's trapped. So a
  direction that fails can have extra parting loops around its undercuts.
- A wall goes to the half that it can slide out of. It's trapped if it's blocked both ways, even at
  different ends, where a mold could split it.
- A face that's both trapped and short of draft is trapped.
- A wall that's as free in one half as in the other goes to the one in which it has the minimum
  draft. That doesn't apply to a minimum under 0.001°, which rounding alone could meet.
- Connected walls that could go in either half stay together, in the half that they share more of
  their border with.
- Avoiding a lock outranks both of those, so it can leave a low, tapered wall short of draft.
- A ledge that picks a wall's half outranks its draft, so it can too.
- Where a lock can't be avoided, the walls at one end of it are trapped, and those between aren't.
  A wall that's blocked both ways takes no part in a lock.
- The blocker that's named is any face in the way, and needn't be the nearest.
- A mesh that's wound clockwise throughout is turned right side out. Its faces keep their numbers.
- Several shells, sealed hollows, and edges that four or more faces share are all accepted.
- At such an edge, the faces that run along it one way are paired with those that run the other way,
  in the order given. So reordering the faces can change whether the parting line runs along it.
- A shell that's wound against the others is refused as `inside_out`. A hollow's faces have to look
  into it. Hollows may overlap each other, and may be flush with the outside.
- A coordinate beyond 1e75 is refused, since an area would overflow. A part that's under 1e-64
  across is refused as having no volume, since an area would round to 0.
- Areas tie only if they're exactly equal, so rounding may order the directions of a symmetric part.
- One bad direction fails the whole ranking. With no directions, the ranking is empty.
