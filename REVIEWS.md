# Reviews

## 2027-01-09, of c973b93
**No bug found.**

### What I tried
All of it went through a separate program that added the package as a user would.
- **About 290,000 random assemblies, against an exact model of my own.** They were built from known triangles, with holes, pinches, repeated corners and planted overlaps. They were skewed and pushed to the limits on coordinates, with up to five directions, gaps from 0 to the largest, and a good base, a bad one or none. Every plan, lock, move, offset, frame and refusal agreed.
- **Edges:** no pieces, empty rings and holes, a pin in a slit keyhole, a piece as large as the plane, 90,000 copies of one piece, and the lowest Int as a base. README.md's three examples print what they say.
- **The wall of 90,000 bricks,** with three bases and six lists of directions that have up and down. Each diagram took under 4 s. On a smaller wall, 3,000 random choices of base and directions never needed more than three separations.
- **Other large shapes,** each in under 6 s: a plate with 90,000 holes, a spiral of 400,000 corners, 100,000 slits, 200,000 petals at one point, a staircase of 300,000 steps, a locked chain of 200,000 links, the wall locked in a frame, and 360 directions.

### For the owner to decide
The first two are gaps that README.md and NOTES.md name.
1. **A base can move, and nothing in the answer flags it.** Take boxes (0,0)-(10,1), (0,1)-(10,2) and (0,2)-(10,3), with only up, gap 1 and base 1. The call succeeds, and the base is shifted by (0, 1). It can happen with the ticket's right and up too. Make the bracket (3,0), (4,0), (4,3), (0,3), (0,2), (3,2) the base, over box (1,0)-(3,2), and it's pulled off by (4, 0). The ticket says that the base stays, and a caller only learns otherwise by searching the slides. Should such a call be refused? This is the open question in NOTES.md.
2. **Long rows and deep nests are costly, and there's no limit.** test/large.stet's rack, with 20,000 pegs, takes 0.1 s with up and then right. With right and then up, it takes 9 s and 4.5 GB, and with 10,000 pegs a quarter of that. So README.md's rack of 50,000 would need about 28 GB in that order, which I didn't run. 2,000 nested cups take 77 s. 1,000 take 8 s, or 21 s with the innermost as the base, which is more than README.md's "adds a pass" suggests. Do such sizes matter?
3. **Two holes may not cross at a pinch, though two pieces may.** In box (-9,-9)-(9,9), cut the holes (-4,0), (4,0), (4,-1), (0,0), (-4,-1) and (0,-4), (0,4), (1,4), (0,0), (1,-4). They share only the point (0, 0), and are refused with `:bad_hole(0)`. The same rings are accepted as two pieces, and as holes if the first one's long side has a corner at (0, 0). NOTES.md lets holes touch at points, and doesn't say whether this counts. The tests' model refuses crossing holes too, so I took it as meant.
