// Builds and alters trees. This isn't a .tests file, so that the scripts can use it too.

import /core/tree { Mark, Node }

pub fn marking(take nodes: List<Node>, indexes: [Int], mark: Mark) -> List<Node> {
  for index in indexes { nodes[index].mark = mark }
  nodes
}

pub fn withholding(take nodes: List<Node>, indexes: [Int]) -> List<Node> {
  for index in indexes { nodes[index].is_withheld = true }
  nodes
}

// A table for these doubles with each node, until it reaches the budget.
pub fn doubling(count: Int, parent: Int?) -> List<Node> {
  List.filled_by(count, bit => Node { parent, cost: 1 << bit, value: 1 << bit })
}
