# Notes

## Open questions about the spec
None.

## Rules that must always hold
1. No slide in my plan takes a piece through the inside of another piece of its subassembly, whether I play the plan forward, or backward to put my assembly together again. A diagram's moves, played in order or undone from the finished diagram, take no piece through the inside of any other at all, including those already moved aside and those of other subassemblies.
2. A piece that only slides along another's edge, or brushes its corner, isn't blocked by it.
3. Each of my pieces ends in exactly one leaf of the tree.
4. A group is called locked only when no part of it can leave in any direction that I allowed. So one that can only come apart by moving the base is separated as if it had no base, and the call isn't refused.
5. What's shown as blocking a locked group really blocks it, and nothing that does is left out.
6. Pieces that overlap, pieces that aren't polygons, and a base that isn't one of my pieces are refused, and never get a plan or a diagram.
7. In the finished diagram, the upright rectangles around any two leaves are clear of each other.
8. No piece ever leaves the frame.
9. If each ring of a piece is one that the package takes by itself, an extra corner partway along a side never changes whether the piece is accepted, or my plan, moves or frame.

## Other rules
- A group's pieces, and those that `standing` returns, are in ascending order.
- The parts that leave a base go in the order that they'd have in that direction with no base.
- A piece that's far from the others still gets a slide, and with no directions, any two or more pieces are locked.
- An assembly with no pieces has a plan with no groups.
- A direction that's listed twice has its strikes listed twice in a locked group.
