# Notes

## Open questions about the spec
- **May a polygon have holes?** The spec doesn't say. Here it may, and other pieces may lie in them.
- **How large may the integers be?** The spec gives no limit. Here a coordinate lies strictly between -2^62 and 2^62, which is the most that exact 128-bit products allow.
- **Does "reversed for assembly" need the opposite directions to be allowed?** Here it doesn't. The directions are those in which pieces may leave, and they come back the way that they went.

## Rules that must always hold
1. No slide in my plan takes a piece through the inside of another piece of its subassembly.
2. A piece that only slides along another's edge, or brushes its corner, isn't blocked by it.
3. Each of my pieces ends in exactly one leaf of the tree.
4. A group is called locked only when no part of it can leave in any direction that I allowed.
5. What's shown as blocking a locked group really blocks it, and nothing that does is left out.
6. Played backward, the plan puts my assembly together again without a collision.
7. Pieces that overlap, or that aren't polygons, are refused rather than given a plan.
