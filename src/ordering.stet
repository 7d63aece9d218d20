// Divides a group into the smallest parts that can leave, one after another, in one direction.
//
// Pieces that block each other, directly or through others, can only move together. So the parts
// are the strongly connected components of the graph of what strikes what. The library that finds
// those makes no claims about them, so its answer is checked here.

import graph

// `obstacles` has, for each member of the group, the positions of the members that it would strike.
// The parts are returned in an order in which each strikes none of the later ones. If `base` is a
// member's position, that member and all those that can't go without it are together the last part.
pub fn parts(group: [Size], obstacles: [List<Size>], base: Size? = none) -> List<List<Size>> {
  require obstacles.size == group.size
  require if base is some(member) { member < group.size }
  proved require is_graph(obstacles)
  claim every part in result {
    not part.is_empty() and every piece in part { group.has(piece) }
  }

  claim every piece: Size {
    result.sum(part => part.count_of(piece)) == group.count_of(piece)
  }

  claim result.sum(part => part.size) == group.size
  claim every j in 0..result.size {
    every i in 0..j {
      every first in result[i] {
        every second in result[j] { passes(first, second, group, obstacles) }
      }
    }
  }

  claim if base is none and result.size < 2 { is_tangled(obstacles) }
  claim if base is some(member) {
    result.last() is some(last) and last.has(group[member]) and every piece in last {
      any at in 0..group.size { group[at] == piece and is_held(at, member, obstacles) }
    }
  }

  components = graph.Graph
    .of(obstacles, (edit edges, struck) => for other in struck { edges.add(other) })
    .strongly_connected_components()
  var turns = copy components.labels, count = components.count
  if base is some(member) {
    (turns, count) = held_to_last(components, held_by(member, obstacles))
  } else if count < 2 and not is_strongly_connected(obstacles) {
    panic("a graph with one component is strongly connected")
  }

  if not is_clear(turns, obstacles) { panic("a component comes after all that it leads to") }

  var found = List.filled(count, List<Size>())
  for at, piece in group {
    invariant found.size == count
    invariant found.sum(part => part.size) == at
    invariant every any_piece: Size {
      found.sum(part => part.count_of(any_piece)) == group[..at].count_of(any_piece)
    }

    invariant every turn, part in found {
      every placed in part {
        any from in 0..at { group[from] == placed and turns[from] == turn }
      }
    }

    invariant every done in 0..at { found[turns[done]].has(group[done]) }

    found[turns[at]].push(piece)
  }

  if found.any(part => part.is_empty()) { panic("a component has a member") }
  found
}

// Marks the base, and each member that would strike one that's marked.
fn held_by(base: Size, obstacles: [List<Size>]) -> List<Bool> {
  proved require is_graph(obstacles), base < obstacles.size
  claim result.size == obstacles.size and result[base]
  claim every member in 0..result.size {
    if result[member] { is_held(member, base, obstacles) }
  }

  reached_from(base, reversed(obstacles))
}

// Gives the members that are held one last turn between them, and closes up the other components'
// turns in the same order. Returns each member's turn, and the number of turns.
fn held_to_last(components: graph.Components, stays: [Bool]) -> (List<u32>, Size) {
  require stays.size == components.labels.size
  claim result.0.size == stays.size
  claim every member, turn in result.0 { (turn == result.1 - 1) == stays[member] }

  var goes = List.filled(components.count, false)
  for member, label in components.labels {
    invariant every done in 0..member { stays[done] or goes[components.labels[done]] }

    if not stays[member] { goes[label] = true }
  }

  var turn_of = List.filled(components.count, u32(0)), last = u32(0)
  for label in 0..components.count {
    invariant every done in 0..label {
      if goes[done] { turn_of[done] < last }
    }

    turn_of[label] = last
    if goes[label] { last += 1 }
  }

  turns = List.filled_by(stays.size, member => {
    if stays[member] { last } else { turn_of[components.labels[member]] }
  })

  (turns, Size(last) + 1)
}

// Whether each member's turn is no earlier than those of its obstacles.
fn is_clear(turns: [u32], obstacles: [List<Size>]) -> Bool {
  every member in 0..obstacles.size {
    obstacles[member].all(other => turns[other] <= turns[member])
  }
}

fn is_strongly_connected(edges: [List<Size>]) -> Bool {
  proved require is_graph(edges)
  claim if result { is_tangled(edges) }

  if edges.is_empty() { return true }
  backward = reversed(edges)
  not reached_from(0, edges).has(false) and not reached_from(0, backward).has(false)
}

fn reversed(edges: [List<Size>]) -> List<List<Size>> {
  proved require is_graph(edges)
  claim result.size == edges.size and is_graph(result)
  claim every to, sources in result {
    every from in sources { edges[from].has(to) }
  }

  var backward = List.filled(edges.size, List<Size>())
  for from, targets in edges {
    for to in targets { backward[to].push(from) }
  }

  backward
}

// Marks the start, and each node that it leads to.
fn reached_from(start: Size, edges: [List<Size>]) -> List<Bool> {
  proved require is_graph(edges), start < edges.size
  claim are_on_side_of(start, result, edges) and result[start]

  var is_reached = List.filled(edges.size, false), waiting: List<Size> = [start]
  is_reached[start] = true
  while waiting.pop() is some(from) {
    decreases waiting.size + is_reached.count(reached => not reached)
    invariant are_on_side_of(start, is_reached, edges) and is_reached[start]

    for to in edges[from] {
      invariant is_reached.size == edges.size and is_reached[from] and is_reached[start]
      invariant every node in waiting { node < edges.size and is_reached[node] }

      if not is_reached[to] {
        is_reached[to] = true
        waiting.push(to)
      }
    }
  }

  is_reached
}

// The claims are written in these terms.

pub spec fn is_graph(edges: [List<Size>]) -> Bool {
  every targets in edges {
    every to in targets { to < edges.size }
  }
}

// Whether these are two members of the group, and the first wouldn't strike the second.
pub spec fn passes(first: Size, second: Size, group: [Size], obstacles: [List<Size>]) -> Bool {
  obstacles.size == group.size and any a in 0..group.size {
    any b in 0..group.size {
      a != b and group[a] == first and group[b] == second and not obstacles[a].has(b)
    }
  }
}

// Whether any choice of members to move, other than all or none, has one that's blocked by one
// that stays.
pub spec fn is_tangled(obstacles: [List<Size>]) -> Bool {
  every moves: List<Bool> {
    if moves.size == obstacles.size and moves.has(true) and moves.has(false) {
      is_blocked(moves, obstacles)
    }
  }
}

// Whether any choice of members to move that has this one, but not the base, is blocked.
pub spec fn is_held(member: Int, base: Int, obstacles: [List<Size>]) -> Bool {
  0 <= member < obstacles.size and 0 <= base < obstacles.size and every moves: List<Bool> {
    if moves.size == obstacles.size and moves[member] and not moves[base] {
      is_blocked(moves, obstacles)
    }
  }
}

pub spec fn is_blocked(moves: [Bool], obstacles: [List<Size>]) -> Bool {
  moves.size == obstacles.size and any a in 0..moves.size {
    any b in 0..moves.size { moves[a] and not moves[b] and obstacles[a].has(b) }
  }
}

// Whether the nodes are put on two sides so that no edge leads away from the start's side.
spec fn keeps_side_of(start: Size, sides: [Bool], edges: [List<Size>]) -> Bool {
  sides.size == edges.size and start < sides.size and every a in 0..sides.size {
    every b in 0..sides.size {
      if sides[a] == sides[start] and edges[a].has(b) { sides[b] == sides[start] }
    }
  }
}

spec fn are_on_side_of(start: Size, is_reached: [Bool], edges: [List<Size>]) -> Bool {
  is_reached.size == edges.size and every sides: List<Bool> {
    if keeps_side_of(start, sides, edges) {
      every node in 0..sides.size {
        if is_reached[node] { sides[node] == sides[start] }
      }
    }
  }
}
