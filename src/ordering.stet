// Divides a group into the smallest parts that can leave, one after another, in one direction.
//
// Pieces that block each other, directly or through others, can only move together. So the parts
// are the strongly connected components of the graph of what strikes what.

import graph

// `obstacles` has, for each member of the group, the positions of the members that it would strike.
// The parts are returned in an order in which each strikes none of the later ones.
pub fn parts(group: [Size], obstacles: [List<Size>]) -> List<List<Size>> {
  require obstacles.size == group.size

  components = graph.Graph
    .of(obstacles, (edit edges, struck) => for other in struck { edges.add(other) })
    .strongly_connected_components()

  var found = List.filled(components.count, List<Size>())
  for at, piece in group { found[components.labels[at]].push(piece) }
  found
}
