// Makes valid trees of any shape from generated values.

import ./tree { Mark, Node, Summary }

// The ranges are small so that ties, free nodes and worthless nodes are common.
pub type Cost = Int where 0 <= it <= 6
pub type Value = Int where -3 <= it <= 9

pub data Sketch { link: u8, cost: Cost, value: Value, summary: (Cost, Value)? }

pub fn tree_of(sketches: [Sketch]) -> List<Node> {
  List.filled_by(sketches.size, index => {
    sketch = sketches[index]
    parent = index - 1 - Int(sketch.link) % (index + 1)
    Node {
      parent: if parent < 0 { none } else { parent },
      cost: sketch.cost,
      value: sketch.value,
      summary: sketch.summary.map(((cost, value)) => Summary { cost, value }),
    }
  })
}

// Each mark comes with a number that picks its node.
pub type Marking = (u8, Mark)

pub fn marked_tree_of(sketches: [Sketch], markings: [Marking]) -> List<Node> {
  var nodes = tree_of(sketches)
  if nodes.is_empty() { return nodes }
  for (pick, mark) in markings { nodes[Int(pick) % nodes.size].mark = mark }
  nodes
}

// A node's parent, its parent's parent, and so on.
pub fn ancestors(nodes: [Node], index: Int) -> List<Int> {
  parent = nodes[index].parent else return []
  [parent] + ancestors(nodes, parent)
}
