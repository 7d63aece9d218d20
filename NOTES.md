# Notes

## Open questions about the spec
None.

## Rules that must always hold
1. No slide in my plan takes a piece through the inside of another piece of its subassembly.
2. A piece that only slides along another's edge, or brushes its corner, isn't blocked by it.
3. Each of my pieces ends in exactly one leaf of the tree.
4. A group is called locked only when no part of it can leave in any direction that I allowed.
5. What's shown as blocking a locked group really blocks it, and nothing that does is left out.
6. Played backward, the plan puts my assembly together again without a collision.
7. Pieces that overlap, or that aren't polygons, are refused rather than given a plan.
8. When I play a diagram's moves in order, or the assembly's moves from the finished diagram, no piece ever passes through the inside of any other, including those already moved aside and those of other subassemblies.
9. In the finished diagram, the upright rectangles around any two leaves are clear of each other.
10. No piece ever leaves the frame.
11. When I name no base, every assembly that was accepted before there were bases gets just the answers that it got then, and no slower.
12. A base that isn't one of my pieces never gets a plan or a diagram.
13. If each ring of a piece is sound by itself, an extra corner partway along a side never changes whether the piece is accepted, or my plan, moves or frame.
14. A group that can only come apart by moving the base is separated as if it had no base. It isn't called locked, and the call isn't refused.

## Other rules
- Any number of pieces may lie in line. Every strike among them is worked out, whatever that costs.
- The directions are those in which pieces may leave. They come back the way that they went, so assembly doesn't need the opposite directions to be allowed.
- A group's pieces, and those that `standing` returns, are in ascending order.
- A separation's parts are as small as its direction allows, so pieces only move together when they have to. The exception is the part that stays with a base. A locked group can be one of the parts.
- A group that has the base is separated in the first direction that lets some part go without it. Every piece that can go that way without the base does, and the rest stay with it as the last part.
- The parts that leave a base go in the order that they'd have in that direction with no base.
- A piece that's far from the others still gets a slide, and with no directions, any two or more pieces are locked.
- An assembly with no pieces has a plan with no groups.
- A ring may repeat a corner, touch itself at a point, or have a slit of no width, which may lead to a hole or nowhere. One whose own sides cross is refused, even if it has another corner there. So is one with a spike of no width, or with no area.
- A hole may meet its outline or another hole at points, even if their sides cross there. It may not share area with another hole, reach outside the outline or run along another ring, and has neither slits nor spikes.
- Pieces overlap only if they share some area. So two may cross at a point where each touches itself.
- Of several faults, one is reported, and a bad polygon comes before an overlap. Both come before a bad base, and that comes before a frame that doesn't fit.
- A direction that's listed twice has its strikes listed twice in a locked group.
- `standing` takes only a slide from the same plan. It panics for one that the plan doesn't list.
