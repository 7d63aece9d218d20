# Reviews

## 2027-01-09, of c973b93
**No bug found.**

### What I tried
All of it went through a separate program that added the package as a user would.
- **About 290,000 random assemblies, against an exact model of my own.** They were built from known triangles, with holes, pinches, repeated corners and planted overlaps. They were skewed and pushed to the limits on coordinates, with up to five directions, gaps from 0 to the largest, and a good base, a bad one or none. Every plan, lock, move, offset, frame and refusal agreed.
- **Edges:** no pieces, empty rings and holes, a pin in a slit keyhole, a piece as large as the plane, 90,000 copies of one piece, and the lowest Int as a base. README.md's three examples print what they say.
- **The wall of 90,000 bricks,** with three bases and six lists of directions that have up and down. Each diagram took under 4 s. On a smaller wall, 3,000 random choices of base and directions never needed more than three separations.
- **Other large shapes,** each in under 6 s: a plate with 90,000 holes, a spiral of 400,000 corners, 100,000 slits, 200,000 petals at one point, a staircase of 300,000 steps, a locked chain of 200,000 links, the wall locked in a frame, and 360 directions.

### For the owner to decide
The first two are gaps that README.md and NOTES.md name.
1. **A base can move, and nothing in the answer flags it.** Take boxes (0,0)-(10,1), (0,1)-(10,2) and (0,2)-(10,3), with only up, gap 1 and base 1. The call succeeds, and the base is shifted by (0, 1). It can happen with the ticket's right and up too. Make the bracket (3,0), (4,0), (4,3), (0,3), (0,2), (3,2) the base, over box (1,0)-(3,2), and it's pulled off by (4, 0). The ticket says that the base stays, and a caller only learns otherwise by searching the slides. Should such a call be refused? This is the open question in NOTES.md.
2. **Long rows and deep nests are costly, and there's no limit.** test/large.stet's rack, with 20,000 pegs, takes 0.1 s with up and then right. With right and then up, it takes 9 s and 4.5 GB, and with 10,000 pegs a quarter of that. So README.md's rack of 50,000 would need about 28 GB in that order, which I didn't run. 2,000 nested cups take 77 s. 1,000 take 8 s, or 21 s with the innermost as the base, which is more than README.md's "adds a pass" suggests. Do such sizes matter?
3. **Two holes may not cross at a pinch, though two pieces may.** In box (-9,-9)-(9,9), cut the holes (-4,0), (4,0), (4,-1), (0,0), (-4,-1) and (0,-4), (0,4), (1,4), (0,0), (1,-4). They share only the point (0, 0), and are refused with `:bad_hole(0)`. The same rings are accepted as two pieces, and as holes if the first one's long side has a corner at (0, 0). NOTES.md lets holes touch at points, and doesn't say whether this counts. The tests' model refuses crossing holes too, so I took it as meant.

## 2027-01-09, of 431784a
**No bug found.** The code is the same as in the review above, so I looked where that one didn't.

### What I tried
All of it went through separate programs that added the package as a user would.
- **The ticket's first "must hold", against the package as it was before bases (7577610).** With no base, 8,800 random assemblies got the same plans, moves, offsets, frames and errors from both. So did six large ones: the wall upright and on a slant, a stack, a nest, shelves, and 50,000 locked pairs. None of the six was slower, by the median of seven runs.
- **4,400 crowded assemblies of up to 416 pieces, against a model of my own that works on grid cells.** They had holes and pinches, were often skewed, and were run with a base and without. Every plan, lock, move, offset and frame agreed. I then nudged one piece of each. That made about 3,000 overlaps, and each error named a pair that really overlaps.
- **The package built for JavaScript and for WebAssembly.** Both gave the native build's answers and errors for 1,500 assemblies, with coordinates beyond 2^53, bad bases, and diagrams that don't fit.
- **The calls as an outsider sees them:** telling the three failures apart, their messages and their order, `Gap.of` and `Coordinate.of` at their limits, stages out of range, and exploding a finished diagram again. The compiler refuses to let a caller make a plan, or change a plan's groups or a diagram's moves.
- **More large shapes,** each in under 6 s: 360,000 calls of `with_hole`, the wall in shuffled order, a ragged star of 200,000 corners in a hole that fits it, 800,000 repeated corners, a pie of 8,000 slices, 1,000 washers within each other, 300 meshed layers of 2,000 corners, and a sheet cut into 40,000 uneven boxes, with a base.

### For the owner to decide
The three points above still stand. These two are also gaps that README.md names.
1. **With many directions, the choice of base can take the wall from a second to a minute.** Take test/large.stet's wall with gap 1, and allow every whole degree clockwise from up, as (1000 sin a, 1000 cos a) rounded. That includes up and down. The diagram takes about 1 s with no base or with base 0, but 64 s with base 89,850, in the middle of the top row. With that base, 8 evenly spaced directions take 2.5 s, and 36 take 8 s. The 360 take 2 s if down is moved to second place. The ticket asks for seconds with any base "and up and down allowed", and README.md says one to three. I took both to mean short lists, since README.md also says that each direction that's tried is paid for. Should the promise hold for long ones?
2. **A direction that's rounded from an angle can give a diagram that's nearly all empty.** Take boxes (0,0)-(4,1) and (0,1)-(4,2), with gap 1 and base 0. For 30 degrees written as (866, 500), the upper box goes by (433, 250). Written as (866025, 500000), it goes by (34641, 20000), where (7, 4) would have served. That follows the rule of whole steps, and README.md warns of it in bold. But the more exactly a caller gives an angle, the worse the drawing is. Is the warning enough?
