// Divides a group into parts that can leave, one after another, in one direction.
//
// Pieces that block each other, directly or through others, can only move together. So the smallest
// parts are the strongly connected components of the graph of what strikes what. With a base, the
// components that can't go without it are joined into one part, which stays. The library that finds
// the components makes no claims about them, so its answer is checked here.
//
// A piece, including the base, is known by its number in the caller's list. A *member* is a
// position in the group, and those are the graph's nodes.

import graph

// `obstacles` has, for each member of the group, the members that it would strike. The parts are
// returned in an order in which each strikes none of the later ones. The base, if there's one, and
// all the pieces that can't go without it are together the last part.
pub fn parts(group: [Size], obstacles: [List<Size>], base: Size? = none) -> List<List<Size>> {
  require obstacles.size == group.size
  proved require is_graph(obstacles), if base is some(piece) { group.has(piece) }
  claim every part in result {
    not part.is_empty() and every piece in part { group.has(piece) }
  }

  claim every piece: Size {
    result.sum(part => part.count_of(piece)) == group.count_of(piece)
  }

  claim result.sum(part => part.size) == group.size
  claim every j in 0..result.size {
    every i in 0..j {
      every first in result[i] {
        every second in result[j] { passes(first, second, group, obstacles) }
      }
    }
  }

  claim if base is none and result.size < 2 { is_tangled(obstacles) }
  claim if base is some(piece) {
    result.last() is some(last)
      and last.has(piece)
      and every other in last { stays_with(other, piece, group, obstacles) }
  }

  turns = match base {
    none => free_turns(obstacles)
    some(piece) => turns_around(group.find(piece) else panic("the group has the base"), obstacles)
  }

  if not is_clear(turns.by_member, obstacles) { panic("a part comes after all that it strikes") }
  deal(group, turns)
}

// When each member leaves, from 0 up to `count`. Those with the same turn are one part.
data Turns { by_member: List<u32>, count: Size }

// The turns where no member has to stay. There's just one if nothing can leave.
fn free_turns(obstacles: [List<Size>]) -> Turns {
  proved require is_graph(obstacles)
  claim result.by_member.size == obstacles.size
  claim if result.count < 2 { is_tangled(obstacles) }

  turns = component_turns(obstacles)
  if turns.count < 2 and not is_strongly_connected(obstacles) {
    panic("a graph with one component is strongly connected")
  }

  turns
}

// The turns where one member has to stay. The last is for that one, and for those that it holds.
fn turns_around(holder: Size, obstacles: [List<Size>]) -> Turns {
  proved require is_graph(obstacles), holder < obstacles.size
  claim result.by_member.size == obstacles.size and result.is_last(holder)
  claim every member in 0..obstacles.size {
    if result.is_last(member) { is_held(member, holder, obstacles) }
  }

  held_to_last(component_turns(obstacles), held_by(holder, obstacles))
}

// Gives each component a turn, after those of all the components that it would strike.
fn component_turns(obstacles: [List<Size>]) -> Turns {
  claim result.by_member.size == obstacles.size

  components = graph.Graph
    .of(obstacles, (edit edges, struck) => for other in struck { edges.add(other) })
    .strongly_connected_components()
  Turns { by_member: components.labels, count: components.count }
}

// Marks the holder, and each member that would strike one that's marked.
fn held_by(holder: Size, obstacles: [List<Size>]) -> List<Bool> {
  proved require is_graph(obstacles), holder < obstacles.size
  claim result.size == obstacles.size and result[holder]
  claim every member in 0..result.size {
    if result[member] { is_held(member, holder, obstacles) }
  }

  reached_from(holder, reversed(obstacles))
}

// Gives the members that stay one last turn between them, and closes up the other turns in the same
// order.
fn held_to_last(turns: Turns, stays: [Bool]) -> Turns {
  require stays.size == turns.by_member.size
  claim result.by_member.size == stays.size
  claim every member in 0..stays.size { result.is_last(member) == stays[member] }

  var goes = List.filled(turns.count, false)
  for member, turn in turns.by_member {
    invariant every done in 0..member { stays[done] or goes[turns.by_member[done]] }

    if not stays[member] { goes[turn] = true }
  }

  var closed_up = List.filled(turns.count, u32(0)), last = u32(0)
  for turn in 0..turns.count {
    invariant every done in 0..turn {
      if goes[done] { closed_up[done] < last }
    }

    closed_up[turn] = last
    if goes[turn] { last += 1 }
  }

  by_member = List.filled_by(stays.size, member => {
    if stays[member] { last } else { closed_up[turns.by_member[member]] }
  })

  Turns { by_member, count: Size(last) + 1 }
}

// Deals the group's pieces out, into one part for each turn.
fn deal(group: [Size], turns: Turns) -> List<List<Size>> {
  proved require turns.by_member.size == group.size
  claim result.size == turns.count and every part in result { not part.is_empty() }
  claim are_dealt(result, group, turns)

  var found = List.filled(turns.count, List<Size>())
  for member, piece in group {
    invariant found.size == turns.count and are_dealt(found, group[..member], turns)

    found[turns.by_member[member]].push(piece)
  }

  if found.any(part => part.is_empty()) { panic("each turn has a member") }
  found
}

// Whether each member's turn is no earlier than those of its obstacles.
fn is_clear(turns: [u32], obstacles: [List<Size>]) -> Bool {
  every member in 0..obstacles.size {
    obstacles[member].all(other => turns[other] <= turns[member])
  }
}

fn is_strongly_connected(edges: [List<Size>]) -> Bool {
  proved require is_graph(edges)
  claim if result { is_tangled(edges) }

  if edges.is_empty() { return true }
  backward = reversed(edges)
  not reached_from(0, edges).has(false) and not reached_from(0, backward).has(false)
}

fn reversed(edges: [List<Size>]) -> List<List<Size>> {
  proved require is_graph(edges)
  claim result.size == edges.size and is_graph(result)
  claim every to, sources in result {
    every from in sources { edges[from].has(to) }
  }

  var backward = List.filled(edges.size, List<Size>())
  for from, targets in edges {
    for to in targets { backward[to].push(from) }
  }

  backward
}

// Marks the start, and each node that it leads to.
fn reached_from(start: Size, edges: [List<Size>]) -> List<Bool> {
  proved require is_graph(edges), start < edges.size
  claim are_on_side_of(start, result, edges) and result[start]

  var is_reached = List.filled(edges.size, false), waiting: List<Size> = [start]
  is_reached[start] = true
  while waiting.pop() is some(from) {
    decreases waiting.size + is_reached.count(reached => not reached)

    // Only nodes that the start leads to are marked.
    invariant are_on_side_of(start, is_reached, edges) and is_reached[start]

    for to in edges[from] {
      invariant is_reached.size == edges.size and is_reached[from] and is_reached[start]
      invariant every node in waiting { node < edges.size and is_reached[node] }

      if not is_reached[to] {
        is_reached[to] = true
        waiting.push(to)
      }
    }
  }

  is_reached
}

// The claims are written in these terms.

pub spec fn is_graph(edges: [List<Size>]) -> Bool {
  every targets in edges {
    every to in targets { to < edges.size }
  }
}

// Whether these are two members of the group, and the first wouldn't strike the second.
pub spec fn passes(first: Size, second: Size, group: [Size], obstacles: [List<Size>]) -> Bool {
  obstacles.size == group.size and any a in 0..group.size {
    any b in 0..group.size {
      a != b and group[a] == first and group[b] == second and not obstacles[a].has(b)
    }
  }
}

// Whether any choice of members to move, other than all or none, has one that's blocked by one
// that stays.
pub spec fn is_tangled(obstacles: [List<Size>]) -> Bool {
  every moves: List<Bool> {
    if moves.size == obstacles.size and moves.has(true) and moves.has(false) {
      is_blocked(moves, obstacles)
    }
  }
}

// Whether these are two of the group's pieces, and the first can't go without the base.
pub spec fn stays_with(piece: Size, base: Size, group: [Size], obstacles: [List<Size>]) -> Bool {
  any member in 0..group.size {
    any holder in 0..group.size {
      group[member] == piece and group[holder] == base and is_held(member, holder, obstacles)
    }
  }
}

// Whether any choice of members to move that has this one, but not the holder, is blocked.
pub spec fn is_held(member: Int, holder: Int, obstacles: [List<Size>]) -> Bool {
  0 <= member < obstacles.size and 0 <= holder < obstacles.size and every moves: List<Bool> {
    if moves.size == obstacles.size and moves[member] and not moves[holder] {
      is_blocked(moves, obstacles)
    }
  }
}

pub spec fn is_blocked(moves: [Bool], obstacles: [List<Size>]) -> Bool {
  moves.size == obstacles.size and any a in 0..moves.size {
    any b in 0..moves.size { moves[a] and not moves[b] and obstacles[a].has(b) }
  }
}

spec fn Turns.is_last(self, member: Int) -> Bool {
  @by_member.get(member) is some(turn) and turn == @count - 1
}

// Whether each of these pieces is in the part for its turn, and the parts have nothing else.
spec fn are_dealt(dealt: [List<Size>], group: [Size], turns: Turns) -> Bool {
  group.size <= turns.by_member.size
    and dealt.sum(part => part.size) == group.size
    and (every piece: Size {
      dealt.sum(part => part.count_of(piece)) == group.count_of(piece)
    })
    and (every member, piece in group {
      turns.by_member[member] < dealt.size and dealt[turns.by_member[member]].has(piece)
    })
    and every turn, part in dealt {
      every piece in part {
        any member in 0..group.size { group[member] == piece and turns.by_member[member] == turn }
      }
    }
}

// Whether the nodes are put on two sides so that no edge leads away from the start's side.
spec fn keeps_side_of(start: Size, sides: [Bool], edges: [List<Size>]) -> Bool {
  sides.size == edges.size and start < sides.size and every a in 0..sides.size {
    every b in 0..sides.size {
      if sides[a] == sides[start] and edges[a].has(b) { sides[b] == sides[start] }
    }
  }
}

spec fn are_on_side_of(start: Size, is_reached: [Bool], edges: [List<Size>]) -> Bool {
  is_reached.size == edges.size and every sides: List<Bool> {
    if keeps_side_of(start, sides, edges) {
      every node in 0..sides.size {
        if is_reached[node] { sides[node] == sides[start] }
      }
    }
  }
}
