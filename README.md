# slideapart

This Stet package works out how an assembly of flat pieces can be taken apart by sliding. Use it to write assembly instructions, to draw an exploded diagram, or to check that a fit-together design can really be put together.

You give it the pieces, as polygons with whole coordinates, and the directions in which they may leave. It returns a *plan*, which says in what order and which way they come out, singly or in groups. If some can't be separated, the plan calls them *locked*, and shows what blocks them. All of its arithmetic is exact, and its main promises are [proved](#whats-proved).

## Getting started
Make a program and add the package to it, where DIR is the path of this folder.

```sh
stet new hello tool empty
cd hello
stet add DIR local/slideapart
```

Put this in src/main.stet, and run it with `stet run`. It takes a block out of a cup.

```stet
import local/slideapart { Polygon, right, up }

fn main() {
  cup = Polygon.of([(0, 0), (6, 0), (6, 4), (4, 4), (4, 2), (2, 2), (2, 4), (0, 4)])
  block = Polygon.of([(2, 2), (4, 2), (4, 4), (2, 4)])

  // This prints "slide [1] along (0, 1), away from [0]".
  plan = slideapart.take_apart([cup, block], [right, up])
  for slide in plan.disassembly() {
    way = (slide.direction.x, slide.direction.y)
    Console.print("slide {slide.pieces} along {way}, away from {plan.standing(slide)}")
  }

  // Without `up`, this prints "[0, 1] is locked".
  for group in slideapart.take_apart([cup, block], [right]).locked_groups() {
    Console.print("{group.pieces} is locked")
  }
}
```

For a longer example, run `stet run demo/main.stet` in this folder. It has subassemblies, the reasons for a lock, and a drawing of the exploded diagram.

## What you pass
- **Pieces.** `Polygon.of(corners)` makes one, and `.with_hole(corners)` cuts a hole in it. A piece is known by its position in your list, counting from 0.
- **Directions.** Pass `up`, `down`, `left` and `right`, where y grows upward, or any `Direction { x, y }` but (0, 0). Pieces leave in these directions and come back the way that they went, so assembly doesn't need the opposite ones. Each group is separated in the first direction that lets any part of it go, so list them in the order that you prefer. The order doesn't change what ends up locked, but it can change the time a great deal, as [Speed](#speed) shows.

Each number is a `Coordinate`, which lies within `max_coordinate` (2^62 - 1) of 0. To check one from outside, use `Coordinate.of(n)`.

### Which polygons it takes
Any ordinary polygon will do, with holes or without, so long as no two pieces overlap. The rest of this section is for shapes that touch themselves or each other.

A *ring* is a closed loop of corners, which is either a piece's outline or one of its holes. A ring is *pinched* where it touches itself at a point, as at the waist of an hourglass. A ring can also run out and back along one line. That makes a *slit* if it cuts into the area that the ring encloses, and a *spike* if it sticks out.

- **A ring** may run either way round, repeat a corner, and be pinched. It has to enclose some area, and none of it twice. It may not have a spike or cross itself. Two of its own sides may not cross even where it has another corner.
- **An outline** may also have a slit, which may lead to a hole or nowhere. A hole may not have one.
- **A hole** may meet the outline or another hole at points, even if their sides cross there. It may not reach outside the outline, share any area with another hole, or run along another ring.
- **Two pieces** overlap only if they share some area. So they may touch, one may lie in the other's hole, and they may cross at a point where both are pinched.

Pieces that break these rules are refused with a `LayoutError` that names them. It's `:bad_outline(piece)`, `:bad_hole(piece)` or `:overlap(a, b)`. If there are several faults, one is reported, and a bad outline or hole comes before an overlap.

## What you get
One piece *strikes* another when an endless slide would carry some point inside it to a point inside the other. Sliding along an edge or past a corner isn't a strike.

| Call | What it returns |
|-|-|
| `take_apart(pieces, directions)` | A `Plan` |
| `strikes(pieces, direction)` | Each `Strike { piece, obstacle, direction }` in that direction, with no plan |
| `explode(pieces, directions, gap)` | A `Diagram`, as described below |
| `take_apart_with_base(pieces, directions, base)`, `explode_with_base(pieces, directions, gap, base)` | A `Plan` or a `Diagram` that keeps one piece on the bench, as described below |
| `plan.groups` | The tree, as a list of `Group { pieces, outcome }`. The first is the whole assembly |
| `plan.leaves()` | The single pieces and the locked groups |
| `plan.locked_groups()` | Just the locked groups |
| `plan.disassembly()` | The slides that take it apart, in order. Each has `pieces` and a `direction` |
| `plan.assembly()` | The same slides, in the opposite order and directions |
| `plan.standing(slide)` | The pieces that a slide leaves behind, or joins. It panics for a slide that isn't from this plan |

A group's `outcome` is one of these:
- `:single`. It's one piece.
- `:separated(Separation { direction, parts })`. The parts slide away one after another, and the last stays. Each is a position in `plan.groups`. They're as small as the direction allows, so pieces only move together when they have to. A part may itself be a locked group.
- `:locked(strikes)`. No part of it can leave, and these are the strikes among its pieces in each direction.

A slide is straight and endless, and only has to clear its own subassembly, so a part that has left counts as out of the way. Nothing turns, and nothing changes direction partway, so a puzzle that needs such a move is locked.

## The exploded diagram
`explode` makes the same plan as `take_apart`, and works out how far each part goes. The gap is a `Gap`, a whole number from 0 to `max_coordinate`. To check one from outside, use `Gap.of(n)`.

```stet
import local/slideapart { Polygon, right, up }

fn main() {
  cup = Polygon.of([(0, 0), (6, 0), (6, 4), (4, 4), (4, 2), (2, 2), (2, 4), (0, 4)])
  block = Polygon.of([(2, 2), (4, 2), (4, 4), (2, 4)])
  diagram = slideapart.explode([cup, block], [right, up], gap: 1)

  // This prints "shift [1] by (0, 3)".
  for move in diagram.moves {
    Console.print("shift {move.slide.pieces} by {(move.shift.x, move.shift.y)}")
  }

  // This prints "[(2, 5), (4, 5), (4, 7), (2, 7)]".
  Console.print("{diagram.placed()[1].outline.map(corner => (corner.x, corner.y))}")

  // This prints "draw from (0, 0) to (6, 7)".
  if diagram.frame is some(frame) {
    Console.print("draw from {(frame.left, frame.bottom)} to {(frame.right, frame.top)}")
  }
}
```

| Call | What it returns |
|-|-|
| `diagram.plan` | The `Plan` |
| `diagram.moves` | A `Move { slide, shift }` for each slide of the disassembly, in the same order. It shifts the slide's pieces together by `Shift { x, y }`, from wherever they then are |
| `diagram.assembly()` | The same moves in the opposite order, with opposite slides and shifts |
| `diagram.offsets()` | For each piece, the `Shift` from where it began to where it ends |
| `diagram.placed()` | The pieces at their final places, holes included, in your order |
| `diagram.offsets_after(n)`, `diagram.placed_after(n)` | The same after the first n moves, or none if n isn't from 0 to the number of moves |
| `diagram.frame` | The smallest upright `Rectangle { left, bottom, right, top }` that holds every piece at every stage, or none if there are no pieces |

How far a part goes:
- A move is a whole number of *steps*, so corners stay whole. A step is the direction in lowest terms: (0, 5) steps by (0, 1), and (-4, 6) by (-2, 3). **So a direction with large terms makes for long steps.** A part that has to move at all along (1000, 999) goes at least that far, where (1, 1) might have served.
- A part's *room* is the smallest upright rectangle that holds its pieces, both as they arrive and after each move within that part. It travels with the part.
- Two rectangles are *clear* of each other if one is at least the gap to the left of the other, or at least the gap below it.
- A part takes the fewest steps after which its room is clear of the room of every later part of its separation, where that part ends up, and would stay clear if it slid on by any distance. That may be no steps, and the move is still listed.

`explode` refuses bad pieces with the same `LayoutError`. Otherwise it fails just when the frame would reach past `max_coordinate`, with `DiagramTooLarge`. A shift or an offset may be up to twice as large as a coordinate.

## Keeping a base on the bench
To have one piece stay where it is while the others slide away from it, name it as the *base*, by its position in your list.

```stet
import local/slideapart { Polygon, right, up }

fn main() {
  chassis = Polygon.of([(0, 0), (10, 0), (10, 1), (0, 1)])
  blocks = [0, 4, 8].map(x => Polygon.of([(x, 1), (x + 2, 1), (x + 2, 3), (x, 3)]))
  pieces = [chassis] + blocks

  // This prints "shift [3] by (9, 0)", "shift [2] by (10, 0)" and "shift [1] by (11, 0)". With no
  // base, the first move would pull the chassis out from under the blocks.
  diagram = slideapart.explode_with_base(pieces, [right, up], gap: 1, base: 0)
  for move in diagram.moves {
    Console.print("shift {move.slide.pieces} by {(move.shift.x, move.shift.y)}")
  }

  // This prints "the chassis is in 0 slides".
  plan = slideapart.take_apart_with_base(pieces, [right, up], base: 0)
  Console.print("the chassis is in {plan.disassembly().count(slide => slide.pieces.has(0))} slides")
}
```

- A group that has the base is separated in the first direction that lets some part go without it. Every piece that can go that way without the base does, in parts as small as usual. The base and the pieces that can't are the last part, which stays, and is taken apart in its turn.
- Other groups are separated as usual, and the distances and the frame follow from the plan by the same rules. A base doesn't change what ends up locked.
- **The base does move if there's no other way to take its group apart.** A box that's the base still has to come up out of its cup, if the cup may not go down. Such a group isn't locked, so it's separated as if it had no base. To be sure that the base stays, allow the opposite of each of your directions too.

A base that isn't the position of one of your pieces fails with `BadBase { base }`. Bad pieces are reported before that, with the usual `LayoutError`, and a diagram that's too large is reported last.

## What's proved
The compiler proves that no slide takes a piece through another piece of its subassembly, that no pieces collide in a diagram, that no piece is lost, and that a group is only called locked when it really is. Here are the promises in full, and then [their limits](#the-limits-of-the-proofs).

For every plan or list of strikes that's returned, with a base or without:
- No two of the pieces overlap.
- No listed slide strikes a piece that it leaves behind, and each is in an allowed direction. In assembly, no part strikes a piece that it joins.
- Only strikes block. A piece that just slides along edges or past corners is never listed as striking, and no lock depends on such a touch, whatever the shapes are.
- The groups form a tree, and each piece is in exactly one leaf.
- `locked_groups` lists just the leaves that have more than one piece. Any part of one that tried to leave, in any allowed direction, would strike a piece that stays.
- A locked group lists just the strikes among its pieces, and `strikes` lists just those of the assembly.
- In each separation, every part but the last has one slide. The assembly is those slides reversed, and `standing` panics for any other slide.

For every plan that has a base:
- The base is one of your pieces. `BadBase` is only ever reported for a base that isn't.
- If some part can leave the base's group without it, the group is separated in the first direction that allows that. Every piece that can go that way without the base does, and the rest stay with it.
- The base only slides if no part of its group could leave without it, in any allowed direction. If each direction's opposite is allowed too, it never slides.

For every diagram that's returned, with a base or without:
- It has the plan that `take_apart` or `take_apart_with_base` gives, and one move for each slide, in order.
- At no time during any move is a point inside two pieces. The assembly is those moves undone in the opposite order, so it passes through the same positions.
- The upright rectangles around any two leaves end clear of each other.
- Every corner is in the frame at the start and after each move. Moves are straight, so no piece leaves it.
- The offsets and the placed pieces are where the moves put them, and there's an answer for just the numbers of moves from none to all.
- Each part goes a whole number of steps, and far enough to keep its room clear as described above. That it goes no further is only tested. The proof shows that the steps are the fewest for the rooms and the gap that the code uses, but those could be too large.

`take_apart` and `explode`, and their forms with a base, are also proved never to loop forever. Placing the pieces can't overflow. Nor can working out the distances, apart from one addition that's checked on every call.

### The limits of the proofs
These promises hold for every answer that you get, but they don't rule out a wrong refusal or a panic.

Two of them are checked on every call: that a slide is clear, and that a lock is real. The parts and their order come from the `graph` library, and proved code checks its answer, and would panic rather than return a wrong plan. The code also panics if it finds that two sides of an accepted outline cross, that it has lost track of their order, or that an accepted piece has no width or height.

A proof is only as good as its definitions. A point is inside a piece if it's within the outline and in no hole, by the even-odd rule, and isn't on a side. That covers all points with rational coordinates. The code finds strikes by comparing outlines, which is proved to give the same answer for all pieces that aren't refused.

In your own program, `stet prove deps` proves these promises again. A claim of yours can't yet build on them, since some lemmas about the check of the pieces are only proved within this package.

## What's only tested
Tests cover the following, but no proof does.

- Every assembly of [polygons that it takes](#which-polygons-it-takes) gets a plan, and gets a diagram unless its frame doesn't fit.
- Other polygons are refused, and an error names pieces that really are at fault. The proofs do show that an accepted outline has no spike, and no hole along its edge. A separate exact model judges every small outline, and random layouts with slits, spikes, and holes and pieces that touch or cross at a point.
- If each ring keeps the rules by itself, an extra corner partway along a side changes neither whether the pieces are accepted, nor the plan, the moves or the frame.
- A group with no base to keep is separated in the first direction that works, and the parts which leave are as small as they can be. Random assemblies are compared with another model, which sweeps triangles and tries every way to divide a group.
- Groups, their pieces and strikes are listed in order, and no strike, or piece from `standing`, is listed twice by mistake.
- A base doesn't change what ends up locked, a group whose base has to move is separated as if it had none, and bad pieces are reported before a bad base.
- The work grows as [Speed](#speed) describes. test/work.tests counts it at two sizes, for combs, racks, shelves and pinched pieces in random positions, for holes that cross, for the diagram of a pile, and for a rack with a base.
- The moves, the rooms and the frame are no larger than they need to be. Random assemblies are compared with a model that tries every two parts, with frames that touch each limit, and with steps and gaps up to the largest.

## Speed
The work grows in two ways:
- **With the corners,** as n log n, whatever the shapes are.
- **With the pairs of pieces that lie in line with each other.** A pair costs at most one pass over the sides of the two that are in line.

Both are paid again for each direction that's tried, and at each level of subassemblies. So a stack's time and memory grow as the square of its size, and a nest's time as the cube. There's no limit on either.

A diagram adds n log n for a separation of n parts, whatever the gap is. Each call for offsets or placed pieces plays the moves from the start, so to show every stage of a large diagram, apply the moves yourself.

### What directions and a base cost
- **Their number.** Each group tries your directions in order until one works, and one that fails costs about as much as one that works. Those after it cost nothing. A locked group pays for all of them twice.
- **Their order.** A direction that runs along a row of pieces puts every two of them in line. Trying it costs time and memory as the square of the row's length, even if nothing can leave that way.
- **A base.** Its cost isn't a fixed share. A group that has the base passes over each direction in which nothing can leave without it, so it can get much further down your list. If the base has to move or is locked in, the group tries the whole list and then starts again. The pieces that stay with the base are also looked at again, as one more level.

These times are rough, and hold only for the directions shown, in that order. The wall's are for a diagram, and the others are for a plan.

| Assembly | Directions | Base | Time |
|-|-|-|-|
| A wall of 90,000 bricks | Up first, then any others | None | 1 to 2 s |
| | Up, down | In the middle of the top row | 3 s |
| | Every 10 degrees, clockwise from up | The same | 10 s |
| | Every degree, clockwise from up | The same | **60 to 100 s** |
| | Every degree, with down moved to second place | The same | 3 s |
| A rack of 10,000 pegs in a level row | Up, right | None | 0.1 s |
| | Right, up | None | **6 s, and over 1 GB** |
| A rack of 20,000 pegs | Right, up | None | **20 s, and 4.5 GB** |
| A rack of 50,000 pegs | Up, right | None | 0.3 s |
| A stack of 20,000 plates | Right, up | None | 0.1 s |
| | Up | None | **10 s, and 3 GB** |
| | Up | The middle plate | **16 s, and 4.5 GB** |
| 1,000 nested cups, which open up and right in turn | Up, right | None, or the outermost | 14 s |
| | Up, right | The innermost | **38 s** |
| | Down, left, up, right | The innermost | 16 s |

### If it's too slow
- List only the directions that you need. A few are much cheaper than a fine fan.
- Put the directions that are likely to work first, and last any that run along a long row or stack.
- With a base, start with the directions in which the other pieces can leave it. If some lie behind it, as in the wall, put your first direction's opposite second. Or choose a base that would stay anyway, such as the outermost cup.

Another order can give another plan, but the same groups end up locked. Leaving a direction out can lock more.

test/large.stet times other large assemblies too. Two combs of 200,000 corners that part to the right, and a plate with 40,000 holes that cross, each take about a second or less.

## Working on the package
Run `stet test` as you work. A change has to pass `stet prove --thorough`, and then `stet test --thorough --scripts`. NOTES.md lists the rules that it has to keep.

| Where | What's there |
|-|-|
| slideapart.stet | The public calls, and what they promise |
| proved.stet | The promises that take several calls to state |
| src/ | The code. layout.stet checks the pieces, blocking.stet finds the strikes, ordering.stet and plan.stet make the plan, and spacing.stet and diagram.stet lay it out |
| src/insides.stet, src/meaning.stet, src/clearance.stet | The definitions of an inside, a strike and clear rectangles, which the promises use |
| src/proofs/ | The lemmas |
| NAME.tests, beside NAME.stet | The tests of that module |
| test/ | The tests of the whole package, and large.stet, which times large assemblies |
| test/models/ | Slow, plain versions of the package's jobs, which share no code with it |
| test/helpers/ | The shapes, random cases and calls that tests share |
