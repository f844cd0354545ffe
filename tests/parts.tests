// Reads a trimmed tree as a caller does, from just the order of its parts and their depths.

import random
import subtree { Node, Part, Plan, Summary }
import ./model

// The index of the node that each part is drawn under, as in an indented list.
fn drawn_parents(parts: [Part]) -> List<Int?> {
  var path = List<Int>(), parents = List<Int?>()
  for part in parts {
    if not 0 <= part.depth <= path.size { panic("node {part.index} is drawn under nothing") }
    path.truncate(part.depth)
    parents.push(path.last())
    path.push(part.index)
  }

  parents
}

// Each parent is at most `reach` nodes back, so a short reach makes a deep tree. Most nodes are
// worth keeping, so that the trimmed tree is large too.
fn large_tree(seed: u32, reach: Int) -> List<Node> {
  var rng = random.new(seed)
  List.filled_by(300, index => {
    parent = index - 1 - rng.below(reach)
    Node {
      parent: if parent < 0 { none } else { parent },
      cost: if rng.below(8) == 0 { 1 } else { 0 },
      value: rng.below(10) - 1,
      summary: Summary { cost: 0, value: rng.below(4) - 1 },
    }
  })
}

test "parts follow their parent, whatever order the nodes were given in" {
  parents: List<Int?> = [none, none, 0, 1, 0, 2, none]
  nodes = parents.map(parent => Node { parent, cost: 1, value: 1 })
  parts = Plan(nodes).trim(7).parts
  expect parts.map(part => (part.index, part.depth))
    == [(0, 0), (2, 1), (5, 2), (4, 1), (1, 0), (3, 1), (6, 0)]
}

test "each part of a large tree is drawn under its own parent" (seed: u32) {
  nodes = large_tree(seed, reach: each(1, 4, 100))
  trimmed = Plan(nodes, 30).trim(30)
  expect drawn_parents(trimmed.parts) == trimmed.parts.map(part => nodes[part.index].parent)
  expect trimmed.parts == model.parts(nodes, trimmed.choices)
}
