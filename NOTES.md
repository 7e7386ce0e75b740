# Notes

## Open questions
SPEC.md is a short brief. These are the readings that were chosen.

- **What does "cover" mean?** One thing covers another if any of its cells is above any of the
  other's, in the same column of the pack, whether or not they touch.
- **Can gear get wet inside the pack?** No, and it can't dry there either. Otherwise a shape would
  have to grow into its neighbours.
- **Does everything swell?** Only cloth and paper. A stove is the same size in any weather.

## Rules that must always hold
1. Nothing comes out of my pack while anything covers it.
2. No two things in my pack overlap, and nothing sticks out of it.
3. A thing's size follows its wetness and its folding, and nothing else. Wetter or hastier is
   bigger.
4. Whatever I drop stays on the square where it fell, until I'm back there to pick it up.
5. None of my gear ever vanishes or doubles.
6. It did fit this morning: I set out with everything packed, and not a cell to spare.
7. There's always a way across the moor.
