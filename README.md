# slideapart

Finds an order and directions in which flat pieces can be slid out of an assembly, singly or in groups, and shows what blocks the rest. It also lays out the exploded diagram. It's a Stet package, for instructions and fit-together designs. All of its arithmetic is exact.

Add it to your program with `stet add DIR local/slideapart`, where DIR is this folder.

```stet
import local/slideapart { Polygon, right, up }

fn main() {
  cup = Polygon.of([(0, 0), (6, 0), (6, 4), (4, 4), (4, 2), (2, 2), (2, 4), (0, 4)])
  block = Polygon.of([(2, 2), (4, 2), (4, 4), (2, 4)])

  // This prints "slide [1] along (0, 1), away from [0]".
  plan = slideapart.take_apart([cup, block], [right, up])
  for slide in plan.disassembly() {
    way = (slide.direction.x, slide.direction.y)
    Console.print("slide {slide.pieces} along {way}, away from {plan.standing(slide)}")
  }

  // Without `up`, this prints "[0, 1] is locked".
  for group in slideapart.take_apart([cup, block], [right]).locked_groups() {
    Console.print("{group.pieces} is locked")
  }
}
```

demo/main.stet is a longer example, with subassemblies, the reasons for a lock, and a drawing of the exploded diagram.

## What you pass
- **Pieces.** `Polygon.of(corners)` makes one, and `.with_hole(corners)` cuts a hole in it. Corners may run either way round. A hole may meet the outline or another hole at points, even if their sides cross there. Pieces may touch, and may lie in each other's holes. A piece is known by its position in your list.
- **Directions.** Any `Direction { x, y }` but (0, 0), or `up`, `down`, `left` and `right`, where y grows upward. Each group is separated in the first direction that lets any part of it go, so list them in the order that you prefer. The order doesn't change what ends up locked, but it can change the time a great deal, as [Speed](#speed) shows.

Each number is a `Coordinate`, which lies within `max_coordinate` (2^62 - 1) of 0. To check one from outside, use `Coordinate.of(n)`.

## What you get
| Call | What it returns |
|-|-|
| `take_apart(pieces, directions)` | A `Plan` |
| `strikes(pieces, direction)` | Each `Strike { piece, obstacle, direction }` in that direction, with no plan |
| `explode(pieces, directions, gap)` | A `Diagram`, as described below |
| `take_apart_with_base(pieces, directions, base)`, `explode_with_base(pieces, directions, gap, base)` | A `Plan` or a `Diagram` that keeps one piece on the bench, as described below |
| `plan.groups` | The tree, as a list of `Group { pieces, outcome }`. The first is the whole assembly |
| `plan.leaves()` | The single pieces and the locked groups |
| `plan.locked_groups()` | Just the locked groups |
| `plan.disassembly()` | The slides that take it apart, in order. Each has `pieces` and a `direction` |
| `plan.assembly()` | The same slides, in the opposite order and directions |
| `plan.standing(slide)` | The pieces that one of the plan's slides leaves behind, or joins |

A group's `outcome` is one of these:
- `:single`. It's one piece.
- `:separated(Separation { direction, parts })`. The parts slide away one after another, and the last stays. Each is a position in `plan.groups`.
- `:locked(strikes)`. No part of it can leave, and these are the strikes among its pieces in each direction.

A slide is straight and endless, and only has to clear its own subassembly, so a part that has left counts as out of the way. Sliding along an edge or past a corner is allowed. Nothing turns, and nothing changes direction partway, so a puzzle that needs such a move is locked.

For bad pieces, `take_apart` and `strikes` fail with a `LayoutError` that names them: `:overlap(a, b)`, `:bad_outline(piece)` or `:bad_hole(piece)`.

## The exploded diagram
`explode` makes the same plan as `take_apart`, and works out how far each part goes. The gap is a `Gap`, a whole number from 0 to `max_coordinate`. To check one from outside, use `Gap.of(n)`.

```stet
import local/slideapart { Polygon, right, up }

fn main() {
  cup = Polygon.of([(0, 0), (6, 0), (6, 4), (4, 4), (4, 2), (2, 2), (2, 4), (0, 4)])
  block = Polygon.of([(2, 2), (4, 2), (4, 4), (2, 4)])
  diagram = slideapart.explode([cup, block], [right, up], gap: 1)

  // This prints "shift [1] by (0, 3)".
  for move in diagram.moves {
    Console.print("shift {move.slide.pieces} by {(move.shift.x, move.shift.y)}")
  }

  // This prints "[(2, 5), (4, 5), (4, 7), (2, 7)]".
  Console.print("{diagram.placed()[1].outline.map(corner => (corner.x, corner.y))}")

  // This prints "draw from (0, 0) to (6, 7)".
  if diagram.frame is some(frame) {
    Console.print("draw from {(frame.left, frame.bottom)} to {(frame.right, frame.top)}")
  }
}
```

| Call | What it returns |
|-|-|
| `diagram.plan` | The `Plan` |
| `diagram.moves` | A `Move { slide, shift }` for each slide of the disassembly, in the same order. It shifts the slide's pieces together by `Shift { x, y }`, from wherever they then are |
| `diagram.assembly()` | The same moves in the opposite order, with opposite slides and shifts |
| `diagram.offsets()` | For each piece, the `Shift` from where it began to where it ends |
| `diagram.placed()` | The pieces at their final places, holes included, in your order |
| `diagram.offsets_after(n)`, `diagram.placed_after(n)` | The same after the first n moves, or none if n isn't from 0 to the number of moves |
| `diagram.frame` | The smallest upright `Rectangle { left, bottom, right, top }` that holds every piece at every stage, or none if there are no pieces |

How far a part goes:
- A move is a whole number of *steps*, so corners stay whole. A step is the direction in lowest terms: (0, 5) steps by (0, 1), and (-4, 6) by (-2, 3). **So a direction with large terms makes for long steps.** A part that has to move at all along (1000, 999) goes at least that far, where (1, 1) might have served.
- A part's *room* is the smallest upright rectangle that holds its pieces, both as they arrive and after each move within that part. It travels with the part.
- Two rectangles are *clear* of each other if one is at least the gap to the left of the other, or at least the gap below it.
- A part takes the fewest steps after which its room is clear of the room of every later part of its separation, where that part ends up, and would stay clear if it slid on by any distance. That may be no steps, and the move is still listed.

`explode` refuses bad pieces with the same `LayoutError`. Otherwise it fails just when the frame would reach past `max_coordinate`, with `DiagramTooLarge`. A shift or an offset may be up to twice as large as a coordinate.

## Keeping a base on the bench
To have one piece stay where it is while the others slide away from it, name it as the *base*, by its position in your list.

```stet
import local/slideapart { Polygon, right, up }

fn main() {
  chassis = Polygon.of([(0, 0), (10, 0), (10, 1), (0, 1)])
  blocks = [0, 4, 8].map(x => Polygon.of([(x, 1), (x + 2, 1), (x + 2, 3), (x, 3)]))
  pieces = [chassis] + blocks

  // This prints "shift [3] by (9, 0)", "shift [2] by (10, 0)" and "shift [1] by (11, 0)". With no
  // base, the first move would pull the chassis out from under the blocks.
  diagram = slideapart.explode_with_base(pieces, [right, up], gap: 1, base: 0)
  for move in diagram.moves {
    Console.print("shift {move.slide.pieces} by {(move.shift.x, move.shift.y)}")
  }

  // This prints "the chassis is in 0 slides".
  plan = slideapart.take_apart_with_base(pieces, [right, up], base: 0)
  Console.print("the chassis is in {plan.disassembly().count(slide => slide.pieces.has(0))} slides")
}
```

- A group that has the base is separated in the first direction that lets some part go without it. Every piece that can go that way without the base does, in parts as small as usual. The base and the pieces that can't are the last part, which stays, and is taken apart in its turn.
- Other groups are separated as usual, and the distances and the frame follow from the plan by the same rules. A base doesn't change what ends up locked.
- **The base does move if there's no other way to take its group apart.** A box that's the base still has to come up out of its cup, if the cup may not go down. Such a group isn't locked, so it's separated as if it had no base. To be sure that the base stays, allow the opposite of each of your directions too.

A base that isn't the position of one of your pieces fails with `BadBase { base }`. Bad pieces are reported first, with the usual `LayoutError`.

## Speed
The work grows in two ways:
- **With the corners,** as n log n, whatever the shapes are.
- **With the pairs of pieces that lie in line with each other.** A pair costs at most one pass over the sides of the two that are in line.

Both are paid again for each direction that's tried, and at each level of subassemblies. So a stack's time and memory grow as the square of its size, and a nest's time as the cube. There's no limit on either.

A diagram adds n log n for a separation of n parts, whatever the gap is. Each call for offsets or placed pieces plays the moves from the start, so to show every stage of a large diagram, apply the moves yourself.

### What directions and a base cost
- **Their number.** Each group tries your directions in order until one works, and one that fails costs about as much as one that works. Those after it cost nothing. A locked group pays for all of them twice.
- **Their order.** A direction that runs along a row of pieces puts every two of them in line. Trying it costs time and memory as the square of the row's length, even if nothing can leave that way.
- **A base.** Its cost isn't a fixed share. A group that has the base passes over each direction in which nothing can leave without it, so it can get much further down your list. If the base has to move or is locked in, the group tries the whole list and then starts again. The pieces that stay with the base are also looked at again, as one more level.

These times are rough, and hold only for the directions shown, in that order. The wall's are for a diagram, and the others are for a plan.

| Assembly | Directions | Base | Time |
|-|-|-|-|
| A wall of 90,000 bricks | Up first, then any others | None | 1 to 2 s |
| | Up, down | In the middle of the top row | 3 s |
| | Every 10 degrees, clockwise from up | The same | 10 s |
| | Every degree, clockwise from up | The same | **60 to 100 s** |
| | Every degree, with down moved to second place | The same | 3 s |
| A rack of 10,000 pegs in a level row | Up, right | None | 0.1 s |
| | Right, up | None | **6 s, and over 1 GB** |
| A rack of 20,000 pegs | Right, up | None | **20 s, and 4.5 GB** |
| A rack of 50,000 pegs | Up, right | None | 0.3 s |
| A stack of 20,000 plates | Right, up | None | 0.1 s |
| | Up | None | **10 s, and 3 GB** |
| | Up | The middle plate | **16 s, and 4.5 GB** |
| 1,000 nested cups, which open up and right in turn | Up, right | None, or the outermost | 14 s |
| | Up, right | The innermost | **38 s** |
| | Down, left, up, right | The innermost | 16 s |

### If it's too slow
- List only the directions that you need. A few are much cheaper than a fine fan.
- Put the directions that are likely to work first, and last any that run along a long row or stack.
- With a base, start with the directions in which the other pieces can leave it. If some lie behind it, as in the wall, put your first direction's opposite second. Or choose a base that would stay anyway, such as the outermost cup.

Another order can give another plan, but the same groups end up locked. Leaving a direction out can lock more.

test/large.stet times other large assemblies too. Two combs of 200,000 corners that part to the right, and a plate with 40,000 holes that cross, each take about a second or less.

## What's proved
These rules hold for every answer that you get, but don't rule out a wrong refusal or a panic. Two of them are checked on every call, as the next section says: that a slide is clear, and that a lock is real.

One piece *strikes* another when an endless slide would carry some point inside it to a point inside the other. A point is inside a piece if it's within the outline and in no hole, by the even-odd rule, and isn't on a side. src/insides.stet has those definitions, for all points with rational coordinates, and proved.stet has the rules that take several calls to state.

For every plan or list of strikes that's returned, with a base or without:
- No two of the pieces overlap.
- No listed slide strikes a piece that it leaves behind, and each is in an allowed direction. In assembly, no part strikes a piece that it joins.
- Only strikes block. A piece that just slides along edges or past corners is never listed as striking, and no lock depends on such a touch, whatever the shapes are.
- The groups form a tree, and each piece is in exactly one leaf.
- `locked_groups` lists just the leaves that have more than one piece. Any part of one that tried to leave, in any allowed direction, would strike a piece that stays.
- A locked group lists just the strikes among its pieces, and `strikes` lists just those of the assembly.
- In each separation, every part but the last has one slide. The assembly is those slides reversed, and `standing` panics for any other slide.

For every plan that has a base:
- The base is one of your pieces. `BadBase` is only ever reported for a base that isn't.
- If some part can leave the base's group without it, the group is separated in the first direction that allows that. Every piece that can go that way without the base does, and the rest stay with it.
- The base only slides if no part of its group could leave without it, in any allowed direction. If each direction's opposite is allowed too, it never slides.

The code finds strikes by comparing outlines, as src/meaning.stet describes. That this gives the same answer is proved for all pieces that aren't refused.

For every diagram that's returned, with a base or without:
- It has the plan that `take_apart` or `take_apart_with_base` gives, and one move for each slide, in order.
- At no time during any move is a point inside two pieces. The assembly is those moves undone in the opposite order, so it passes through the same positions.
- The upright rectangles around any two leaves end clear of each other.
- Every corner is in the frame at the start and after each move. Moves are straight, so no piece leaves it.
- The offsets and the placed pieces are where the moves put them, and there's an answer for just the numbers of moves from none to all.
- Each part goes a whole number of steps, and far enough to keep its room clear as described above. That it goes no further is only tested. The proof shows that the steps are the fewest for the rooms and the gap that the code uses, but those could be too large.

src/clearance.stet has the definition of clear, and the ends of src/diagram.stet and src/spacing.stet have the rest. Placing the pieces can't overflow. Nor can working out the distances, apart from one addition that's checked on every call.

`take_apart` and `explode`, and their forms with a base, are also proved never to loop forever.

## What's checked as it runs
The parts and their order come from the `graph` library. That the order is clear, and that a locked group can't be divided, is checked on every call by proved code, which would panic rather than return a wrong plan. The code also panics if it finds that two sides of an accepted outline cross, that its sweep has lost their order, or that an accepted piece has no width or height.

## What's only tested
- That every sound assembly gets a plan, and gets a diagram unless its frame doesn't fit.
- That polygons which break the rules in NOTES.md are refused, and that an error names pieces that really are at fault. The proofs do show that an accepted outline has no spike, and no hole along its edge. A separate exact model judges every small outline, and random layouts with slits, spikes, and holes and pieces that touch or cross at a point.
- That an extra corner partway along a side of a sound ring changes neither whether the pieces are accepted, nor the plan, the moves or the frame.
- That a group with no base to keep is separated in the first direction that works, and that the parts which leave are as small as they can be. Random assemblies are compared with another model, which sweeps triangles and tries every way to divide a group.
- That groups, their pieces and strikes are listed in order, and that no strike, or piece from `standing`, is listed twice by mistake.
- That a base doesn't change what ends up locked, that a group whose base has to move is separated as if it had none, and that bad pieces are reported before a bad base.
- That the work grows as described above. test/work.tests counts it at two sizes, for combs, racks, shelves and pinched pieces in random positions, for holes that cross, for the diagram of a pile, and for a rack with a base.
- That the moves, the rooms and the frame are no larger than they need to be. Random assemblies are compared with a model that tries every two parts, with frames that touch each limit, and with steps and gaps up to the largest.
