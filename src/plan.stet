// The tree of separations. Each piece, including the base, is known by its number in the caller's
// list.

part proofs/plan, proofs/nesting, proofs/base

import ./blocking { Strike }
import ./geometry { Direction, Polygon }
import ./insides
import ./meaning
import ./ordering

// The tree is kept in a list, so that its depth costs no stack. The first group is the whole
// assembly, and each comes before its parts. An assembly with no pieces has no groups.
pub type Plan { pub readonly groups: List<Group> }

// Some pieces, by their positions in the caller's list, and what becomes of them.
pub data Group { pieces: List<Size>, outcome: Outcome }

// A locked group has every strike among its own pieces, in each of the allowed directions.
pub type Outcome = single | locked(List<Strike>) | separated(Separation)

// The parts slide away in this order, all in one direction, until the last is left by itself. Each
// is a position in the plan's groups.
pub data Separation { direction: Direction, parts: List<Size> }

// The base that was named isn't the position of a piece.
pub data BadBase { base: Int }

pub BadBase is Shown {
  fn text(self) -> Text { "the base, {@base}, isn't the position of a piece" }
}

// Separates each group in the first of the directions that lets any part of it go, and if it can,
// without the base. Removing pieces never blocks others, so that choice doesn't affect which groups
// end up locked.
pub fn build(pieces: [Polygon], directions: [Direction], base: Size? = none) -> Plan {
  claim terminates
  claim result.is_tree_of(pieces.size)
  claim every piece in 0..pieces.size { result.times_in_leaves(piece) == 1 }
  claim result.is_clear(pieces, directions)
  claim result.is_stuck(pieces, directions)
  claim if base is some(piece) { result.keeps_base(pieces, directions, piece) }

  if pieces.is_empty() { return Plan { groups: [] } }

  // This has the pieces of each group that's been found. Those beyond `groups` are still to do.
  var found: List<List<Size>> = [List.filled_by(pieces.size, piece => Size(piece))]
  var groups = List<Group>()
  while groups.size < found.size {
    decreases most_groups(found[groups.size..])
    invariant groups.size <= found.size
      and found.size > 0
      and found[0] == range_list(0, pieces.size)
    invariant every at, group in groups { group.pieces == found[at] }
    invariant every members in found { is_group(members, pieces.size) }
    invariant every at, group in groups { group.divides(at, found) }
    invariant every group in groups { group.is_clear(found, pieces, directions) }
    invariant every group in groups { group.is_stuck(pieces, directions) }
    invariant if base is some(piece) {
      every group in groups { group.keeps_base(found, pieces, directions, piece) }
    }

    invariant every child: Size {
      groups.count(group => group.has_part(child)) == Int(1 <= child < found.size)
    }

    invariant every piece in 0..pieces.size {
      groups.sum(group => group.times_in_leaf(piece))
          + found[groups.size..].sum(members => members.count_of(piece))
        == 1
    }

    spec before = found
    members = copy found[groups.size]
    outcome = settle(pieces, members, directions, base, edit found)
    prove every piece: Size {
      found[groups.size + 1..].sum(part => part.count_of(piece)) + members.count_of(piece)
        == before[groups.size..].sum(part => part.count_of(piece))
          + found[before.size..].sum(part => part.count_of(piece))
    } by {
      queue_moves_on(before, found, groups.size, piece)
    }

    proof queue_moves_on(before, found, groups.size, 0)
    groups.push(Group { pieces: members, outcome })
  }

  Plan { groups }
}

// Decides what becomes of a group, and adds any parts that it has to `found`.
fn settle(
  pieces: [Polygon],
  group: [Size],
  directions: [Direction],
  base: Size?,
  edit found: List<List<Size>>,
) -> Outcome {
  proved require is_group(group, pieces.size)
  spec settled = Group { pieces: group, outcome: result }
  claim (old found).is_prefix_of(found)
  claim every members in found[old found.size..] { is_group(members, pieces.size) }
  claim most_groups(found[old found.size..]) < 2 * group.size - 1
  claim settled.divides(old found.size - 1, found)
  claim every child: Size {
    settled.has_part(child) == (old found.size <= child < found.size)
  }

  claim settled.is_clear(found, pieces, directions) and settled.is_stuck(pieces, directions)
  claim if base is some(piece) { settled.keeps_base(found, pieces, directions, piece) }
  claim every piece: Size {
    settled.times_in_leaf(piece) + found[old found.size..].sum(members => members.count_of(piece))
      == group.count_of(piece)
  }

  if group.size == 1 { return :single }
  division = divide(pieces, group, directions, base) else return locked(pieces, group, directions)
  positions = List.filled_by(division.parts.size, turn => Size(found.size + turn))
  found.append(take division.parts)
  :separated(Separation { direction: division.direction, parts: positions })
}

fn locked(pieces: [Polygon], group: [Size], directions: [Direction]) -> Outcome {
  proved require is_group(group, pieces.size)

  :locked(directions.flat_map(direction => blocking.strikes(pieces, group, direction)))
}

// Like a separation, but with the pieces of each part, since the parts aren't in the plan yet.
data Division { direction: Direction, parts: List<List<Size>> }

// Divides the group around the base if it can. A group isn't locked while the base's own part can
// leave, so otherwise it's divided as if it had no base. Returns none if it's locked.
fn divide(pieces: [Polygon], group: [Size], directions: [Direction], base: Size?) -> Division? {
  proved require is_group(group, pieces.size)
  claim if result is some(division) { division.is_way_apart(pieces, group, directions) }
  claim if result is none {
    every direction in directions { meaning.is_locked(pieces, group, direction) }
  }

  claim if result is some(division) and base is some(piece) and group.has(piece) {
    (every way in directions { meaning.needs_base(pieces, group, piece, way) })
      or division.is_first_around(piece, pieces, group, directions)
  }

  if base is some(piece)
      and group.has(piece)
      and first_division(pieces, group, directions, base) is some(division) {
    return division
  }

  first_division(pieces, group, directions, base: none)
}

// Divides the group in the first direction that lets any part go, with the base, if there's one,
// staying where it is.
fn first_division(
  pieces: [Polygon],
  group: [Size],
  directions: [Direction],
  base: Size?,
) -> Division? {
  proved require is_group(group, pieces.size), if base is some(piece) { group.has(piece) }
  claim if result is some(division) { division.is_way_apart(pieces, group, directions) }
  claim if result is some(division) and base is some(piece) {
    division.is_first_around(piece, pieces, group, directions)
  }

  claim if result is none {
    every direction in directions { is_stuck_along(pieces, group, direction, base) }
  }

  for direction in directions {
    parts = parts_along(pieces, group, direction, base)
    if parts.size > 1 { return Division { direction, parts } }
  }

  none
}

// The group's parts in the order that they can leave, with the base, if there's one, in the last.
// It's all one part if none can.
fn parts_along(
  pieces: [Polygon],
  group: [Size],
  direction: Direction,
  base: Size?,
) -> List<List<Size>> {
  proved require is_group(group, pieces.size), if base is some(piece) { group.has(piece) }
  claim are_parts_along(result, pieces, group, direction)
  claim if base is some(piece) { ends_with_base(result, piece, pieces, group, direction) }
  claim if result.size < 2 { is_stuck_along(pieces, group, direction, base) }

  obstacles = blocking.obstacles(pieces, group, direction)
  parts = ordering.parts(group, obstacles, base)
  proof tangled_is_locked(obstacles, pieces, group, direction)
  proof if base is some(piece) {
    held_members_stay(obstacles, pieces, parts[parts.size - 1], piece, group, direction)
  }

  prove every piece in group { parts.size > 1 or parts[0].has(piece) }
  parts
}

// The groups that come apart no further, which are the single pieces and the locked groups.
pub fn Plan.leaves(self) -> List<Group> {
  claim every piece: Size {
    result.sum(leaf => leaf.pieces.count_of(piece)) == @times_in_leaves(piece)
  }

  claim every group: Group {
    result.count_of(group)
      == if group.outcome is :separated(_) { 0 } else { @groups.count_of(group) }
  }

  @groups.filter(group => group.outcome is not :separated(_))
}

// The leaves that have more than one piece, in the plan's order.
pub fn Plan.locked_groups(self) -> List<Group> {
  claim every group: Group {
    result.count_of(group) == if group.outcome is :locked(_) { @groups.count_of(group) } else { 0 }
  }

  @groups.filter(group => group.outcome is :locked(_))
}

// One move of a part. It's part number `turn`, from 0, of the subassembly at `group` in the plan.
pub data Slide { pieces: List<Size>, direction: Direction, group: Size, turn: Size }

pub fn Slide.reversed(self) -> Slide {
  claim result.direction.x + @direction.x == 0 and result.direction.y + @direction.y == 0
  claim result.pieces == @pieces and result.group == @group and result.turn == @turn

  Slide { ..self, direction: @direction.opposite() }
}

// The slides that take the assembly apart, in order. A part that has left is out of the way.
pub fn Plan.disassembly(self) -> List<Slide> {
  claim every slide: Slide { result.has(slide) == @has_slide(slide) }
  claim every j in 0..result.size {
    every i in 0..j {
      (result[i].group, result[i].turn) < (result[j].group, result[j].turn)
    }
  }

  var slides = List<Slide>()
  for group in 0..@groups.size {
    :separated(separation) = @groups[group].outcome else continue
    for turn in 0..separation.parts.size - 1 {
      invariant every slide: Slide {
        slides.has(slide) == ((slide.group, slide.turn) < (group, turn) and @has_slide(slide))
      }

      pieces = @groups[separation.parts[turn]].pieces
      slides.push(Slide { pieces, direction: separation.direction, group, turn })
    }
  }

  slides
}

// The slides that put the leaves together, in order. Each part comes in from far away, traveling
// in the slide's direction, and stops at its place.
pub fn Plan.assembly(self) -> List<Slide> {
  claim every slide in result { @has_slide(slide.reversed()) }
  claim result.size == @disassembly().size
  claim every at, slide in result { slide.reversed() == @disassembly()[result.size - 1 - at] }

  @disassembly().reversed().map(slide => slide.reversed())
}

// The pieces that a slide leaves behind, or in assembly, that it joins. They aren't stored in the
// slide, since those lists would take quadratic space. It panics for a slide that isn't this
// plan's.
pub fn Plan.standing(self, slide: Slide) -> List<Size> {
  claim @has_slide(slide) or @has_slide(slide.reversed())
  claim every piece: Size { result.has(piece) == @is_left_by(slide, piece) }
  claim result.is_sorted()

  separation = @separation_of(slide) else panic("the slide isn't from this plan")
  separation.parts[slide.turn + 1..].flat_map(part => @groups[part].pieces).sorted()
}

// The separation that has this slide, either way round.
fn Plan.separation_of(self, slide: Slide) -> read Separation? {
  :separated(separation) = (try @groups.get(slide.group)).outcome else return none
  is_listed = slide.turn < separation.parts.size - 1
    and slide.pieces == @groups[separation.parts[slide.turn]].pieces
    and [slide.direction, slide.direction.opposite()].has(separation.direction)
  if is_listed { separation } else { none }
}

// The claims are written in these terms.

// The first group is the whole assembly, and each other is a part of exactly one earlier group. A
// separation shares out its group's pieces among two or more parts.
pub spec fn Plan.is_tree_of(self, count: Int) -> Bool {
  @groups.is_empty() == (count == 0)
    and (count == 0 or @groups[0].pieces == range_list(0, count))
    and (every group in @groups { is_group(group.pieces, count) })
    and (every at, group in @groups { group.divides(at, @members()) })
    and every child: Size {
      @groups.count(group => group.has_part(child)) == Int(1 <= child < @groups.size)
    }
}

pub spec fn Plan.times_in_leaves(self, piece: Size) -> Int {
  @groups.sum(group => group.times_in_leaf(piece))
}

// Each separation is in an allowed direction, and no part strikes one that leaves after it.
pub spec fn Plan.is_clear(self, pieces: [Polygon], directions: [Direction]) -> Bool {
  every group in @groups { group.is_clear(@members(), pieces, directions) }
}

// No part of a locked group can leave in any allowed direction, and it lists just the strikes among
// its pieces in those directions.
pub spec fn Plan.is_stuck(self, pieces: [Polygon], directions: [Direction]) -> Bool {
  every group in @groups { group.is_stuck(pieces, directions) }
}

// A group that has the base is separated in the first direction that lets some part go without it,
// if there is one. The last part then has the base, and only pieces that can't go without it.
pub spec fn Plan.keeps_base(self, pieces: [Polygon], directions: [Direction], base: Size) -> Bool {
  every group in @groups { group.keeps_base(@members(), pieces, directions, base) }
}

// Whether this slide is that of one of a separation's parts, other than the last.
pub spec fn Plan.has_slide(self, slide: Slide) -> Bool {
  @groups.get(slide.group)?.outcome is some(:separated(Separation { direction, parts }))
    and slide.direction == direction
    and slide.turn + 1 < parts.size
    and @groups.get(parts[slide.turn])?.pieces == slide.pieces
}

// Whether a piece is in one of the parts that come after the slide's.
pub spec fn Plan.is_left_by(self, slide: Slide, piece: Size) -> Bool {
  @groups.get(slide.group)?.outcome is some(:separated(Separation { parts, .. }))
    and any later in slide.turn + 1..parts.size {
      parts[later] < @groups.size and @groups[parts[later]].pieces.has(piece)
    }
}

spec fn Plan.members(self) -> [List<Size>] { @groups.map(group => group.pieces) }

spec fn is_group(members: [Size], count: Int) -> Bool {
  members.size > 0 and every piece in members { piece < count }
}

spec fn Group.times_in_leaf(self, piece: Size) -> Int {
  if @outcome is :separated(_) { 0 } else { @pieces.count_of(piece) }
}

// A separation's parts are next to each other in the plan, as `divides` says.
spec fn Group.has_part(self, child: Size) -> Bool {
  @outcome is :separated(Separation { parts, .. })
    and parts.size > 0
    and parts[0] <= child < parts[0] + parts.size
}

spec fn Group.divides(self, at: Int, members: [List<Size>]) -> Bool {
  match @outcome {
    :single => @pieces.size == 1
    :locked(_) => @pieces.size > 1
    :separated(separation) => {
      parts = separation.parts
      parts.size > 1
        and at < parts[0]
        and parts[0] + parts.size <= members.size
        and (every turn, part in parts { part == parts[0] + turn })
        and every piece: Size {
          members[parts[0]..parts[0] + parts.size].sum(part => part.count_of(piece))
            == @pieces.count_of(piece)
        }
    }
  }
}

spec fn Group.is_clear(
  self,
  members: [List<Size>],
  pieces: [Polygon],
  directions: [Direction],
) -> Bool {
  :separated(Separation { direction, parts }) = @outcome else return true
  directions.has(direction)
    and (every part in parts { part < members.size })
    and every later in 0..parts.size {
      every turn in 0..later {
        meaning.can_slide(pieces, members[parts[turn]], members[parts[later]], direction)
      }
    }
}

spec fn Group.is_stuck(self, pieces: [Polygon], directions: [Direction]) -> Bool {
  :locked(strikes) = @outcome else return true
  (every direction in directions { meaning.is_locked(pieces, @pieces, direction) })
    and every strike: Strike {
      strikes.has(strike) == (directions.has(strike.direction) and strike.is_among(pieces, @pieces))
    }
}

spec fn Group.keeps_base(
  self,
  members: [List<Size>],
  pieces: [Polygon],
  directions: [Direction],
  base: Size,
) -> Bool {
  :separated(Separation { direction, parts }) = @outcome else return true
  if not @pieces.has(base) { return true }
  if every way in directions { meaning.needs_base(pieces, @pieces, base, way) } { return true }

  parts.last() is some(last)
    and last < members.size
    and members[last].has(base)
    and meaning.are_held(pieces, members[last], base, @pieces, direction)
    and any first in 0..directions.size {
      directions[first] == direction and every earlier in directions[..first] {
        meaning.needs_base(pieces, @pieces, base, earlier)
      }
    }
}

// Whether there are several parts, and they can leave in an allowed direction.
spec fn Division.is_way_apart(
  self,
  pieces: [Polygon],
  group: [Size],
  directions: [Direction],
) -> Bool {
  @parts.size > 1
    and directions.has(@direction)
    and are_parts_along(@parts, pieces, group, @direction)
}

// Whether the base stays, and nothing could have left it in an earlier direction.
spec fn Division.is_first_around(
  self,
  base: Size,
  pieces: [Polygon],
  group: [Size],
  directions: [Direction],
) -> Bool {
  ends_with_base(@parts, base, pieces, group, @direction) and any first in 0..directions.size {
    directions[first] == @direction
      and every earlier in directions[..first] { meaning.needs_base(pieces, group, base, earlier) }
  }
}

// Whether the parts share out the group's pieces, and each can slide away from the later ones.
spec fn are_parts_along(
  parts: [List<Size>],
  pieces: [Polygon],
  group: [Size],
  direction: Direction,
) -> Bool {
  (every part in parts { is_group(part, pieces.size) })
    and most_groups(parts) == 2 * group.size - parts.size
    and (every piece: Size {
      parts.sum(part => part.count_of(piece)) == group.count_of(piece)
    })
    and every later in 0..parts.size {
      every turn in 0..later {
        meaning.can_slide(pieces, parts[turn], parts[later], direction)
      }
    }
}

// Whether the last part has the base, and only pieces that can't go without it.
spec fn ends_with_base(
  parts: [List<Size>],
  base: Size,
  pieces: [Polygon],
  group: [Size],
  direction: Direction,
) -> Bool {
  parts.last() is some(last)
    and last.has(base)
    and meaning.are_held(pieces, last, base, group, direction)
}

// Whether no part of the group can leave, or with a base, none can leave without it.
spec fn is_stuck_along(
  pieces: [Polygon],
  group: [Size],
  direction: Direction,
  base: Size?,
) -> Bool {
  match base {
    none => meaning.is_locked(pieces, group, direction)
    some(piece) => meaning.needs_base(pieces, group, piece, direction)
  }
}
