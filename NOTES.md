# Notes

## Open questions about the spec
- **May a polygon have holes?** The spec doesn't say. Here it may, and other pieces may lie in them.
- **How large may the integers be?** The spec gives no limit. Here a coordinate lies strictly between -2^62 and 2^62, which is the most that exact 128-bit products allow.
- **How many pieces may lie in line?** The spec gives no limit, and none is set here. Every strike among them is worked out, as the spec describes, so tens of thousands in one stack need gigabytes.
- **Does "reversed for assembly" need the opposite directions to be allowed?** Here it doesn't. The directions are those in which pieces may leave, and they come back the way that they went.

## Rules that must always hold
1. No slide in my plan takes a piece through the inside of another piece of its subassembly.
2. A piece that only slides along another's edge, or brushes its corner, isn't blocked by it.
3. Each of my pieces ends in exactly one leaf of the tree.
4. A group is called locked only when no part of it can leave in any direction that I allowed.
5. What's shown as blocking a locked group really blocks it, and nothing that does is left out.
6. Played backward, the plan puts my assembly together again without a collision.
7. Pieces that overlap, or that aren't polygons, are refused rather than given a plan.

## Other rules
- A group's pieces, and those that `standing` returns, are in ascending order.
- A separation's parts are as small as its direction allows, so pieces only move together when they have to. A locked group can be one of the parts.
- A piece that's far from the others still gets a slide, and with no directions, any two or more pieces are locked.
- An assembly with no pieces has a plan with no groups.
- A ring may repeat a corner, touch itself at a point, or have a slit of no width, which may lead to a hole or nowhere. One with sides that cross, a spike of no width or no area is refused.
- A hole may touch its outline or another hole at points, but not along an edge, and has neither slits nor spikes.
- Pieces overlap only if they share some area. So two may cross at a point where each touches itself.
- Of several faults, one is reported, and a bad polygon comes before an overlap.
- A direction that's listed twice has its strikes listed twice in a locked group.
- `standing` takes only a slide from the same plan. It panics for one that the plan doesn't list.
