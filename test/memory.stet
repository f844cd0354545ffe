// Checks that planning keeps nothing as large as a table for each node. No answer would show it if
// it did, so each tree is planned under limits, and the script fails if it goes over one.

import subtree { Node, Plan }
import tasks
import ../bench/shapes { Shape, random_tree }

const size = 10_000
const max_budget = 10_000

// These trees take at most about 30 MB and 1 s. Keeping a table for each node takes over 2,000 MB.
const limits = tasks.Limits { memory: 100_000_000, cpu: :total(20s) }

fn plan_within_limits(name: Str, nodes: [Node], budget: Int = max_budget) {
  Console.print("Planning the {name} tree")
  _ = tasks.isolated(limits, () => Plan(nodes, budget).trim(budget))
}

// The last few nodes are worth the most, and can use up any even budget. So each of the others is
// worth keeping only when the budget that's left is odd, and its best choice flips at every budget.
fn flipping_tree() -> List<Node> {
  large = List.filled_by(13, bit => Node { cost: 2 << bit, value: (10 * size) << bit })
  List.filled_by(size - large.size, index => Node { cost: 1, value: size - index }) + large
}

// The marks are spread to every depth, and each can be met within the budget.
fn marked_tree(shape: Shape) -> List<Node> {
  var nodes = random_tree(shape, size)
  for index in 99..size by 100 { nodes[index].mark = :must_be_covered }
  nodes[10].mark = :must_be_kept
  nodes[20].mark = :must_be_shown
  nodes
}

// Only late nodes are withheld, so that even a chain has enough left to fill its tables.
fn withheld_tree(shape: Shape) -> List<Node> {
  var nodes = random_tree(shape, size)
  for index in size / 2..size by 100 { nodes[index].is_withheld = true }
  nodes
}

// If the root weren't withheld, the table would double with each of its children.
fn withheld_doubling_tree() -> List<Node> {
  children = List.filled_by(40, bit => Node { parent: 0, cost: 1 << bit, value: 1 << bit })
  [Node { cost: 1, value: 1, is_withheld: true }] + children
}

// Most of a deep tree is out of any budget's reach, and gets no tables. Here all of it is in reach.
fn free_spine_tree() -> List<Node> {
  var nodes = random_tree(:comb, size)
  for index in 1..size by 2 { nodes[index].cost = 0 }
  nodes
}

fn main() {
  for shape in Shape.all { plan_within_limits(shape.name, random_tree(shape, size)) }
  for shape in Shape.all {
    plan_within_limits("marked {shape.name}", marked_tree(shape))
    plan_within_limits("withheld {shape.name}", withheld_tree(shape))
  }

  plan_within_limits("free spine", free_spine_tree())
  plan_within_limits("withheld doubling", withheld_doubling_tree(), Int.max_value())

  var flipping = flipping_tree()
  plan_within_limits("flipping", flipping)
  flipping.push(Node { cost: 100, value: -1, mark: :must_be_kept })
  plan_within_limits("marked flipping", flipping)

  // Wherever the budget has to go, the choices take as little room as they do without it.
  dear = Node { cost: 1_000_000_000, value: 1 }
  required = Node { ..dear, mark: :must_be_kept }
  children = flipping_tree().map(node => Node { ..node, parent: 0 })
  plan_within_limits("dear parent", [dear] + children, dear.cost + max_budget)
  plan_within_limits("required first", [required] + flipping_tree(), dear.cost + max_budget)
  plan_within_limits("required last", flipping_tree() + [required], dear.cost + max_budget)

  // These costs are too far apart for packing to hide a list of choices that's longer than it
  // needs to be.
  spread =
    random_tree(:flat, size).map(node => Node { ..node, cost: node.cost * 1000, summary: none })
  plan_within_limits("spread", spread, max_budget * 1000)
}
