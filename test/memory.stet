// Checks that planning keeps nothing as large as a table for each node.

import subtree { Node }
import tasks
import ../bench/shapes { Shape, random_tree }
import ./support/trees { doubling }
import ./support/trials { Trial }

const size = 10_000
const max_budget = 10_000

// These trees take at most about 30 MB and 1 s. Keeping a table for each node takes over 2,000 MB.
const limits = tasks.Limits { memory: 100_000_000, cpu: :total(20s) }

fn trial(name: Str, take nodes: List<Node>, budget: Int = max_budget) -> Trial {
  Trial { name, nodes, max_budget: budget }
}

// The last few nodes are worth the most, and can use up any even budget. So each of the others is
// worth keeping only when the budget that's left is odd, and its best choice flips at every budget.
fn flipping_tree() -> List<Node> {
  large = List.filled_by(13, bit => Node { cost: 2 << bit, value: (10 * size) << bit })
  List.filled_by(size - large.size, index => Node { cost: 1, value: size - index }) + large
}

// The marks are spread to every depth, and each can be met within the budget.
fn marked_tree(shape: Shape) -> List<Node> {
  var nodes = random_tree(shape, size)
  for index in 99..size by 100 { nodes[index].mark = :must_be_covered }
  nodes[10].mark = :must_be_kept
  nodes[20].mark = :must_be_shown
  nodes
}

// Only late nodes are withheld, so that even a chain has enough left to fill its tables.
fn withheld_tree(shape: Shape) -> List<Node> {
  var nodes = random_tree(shape, size)
  for index in size / 2..size by 100 { nodes[index].is_withheld = true }
  nodes
}

// If the root weren't withheld, the table would double with each of its children.
fn withheld_doubling_tree() -> List<Node> {
  [Node { cost: 1, value: 1, is_withheld: true }] + doubling(40, parent: 0)
}

// Most of a deep tree is out of any budget's reach, and gets no tables. Here all of it is in reach.
fn free_spine_tree() -> List<Node> {
  var nodes = random_tree(:comb, size)
  for index in 1..size by 2 { nodes[index].cost = 0 }
  nodes
}

// These costs are too far apart for packing to hide a list of choices that's longer than it needs
// to be.
fn spread_tree() -> List<Node> {
  random_tree(:flat, size).map(node => Node { ..node, cost: node.cost * 1000, summary: none })
}

fn shape_trials() -> List<Trial> {
  Shape.all.flat_map(shape => [
    trial(shape.name, random_tree(shape, size)),
    trial("marked {shape.name}", marked_tree(shape)),
    trial("withheld {shape.name}", withheld_tree(shape)),
  ])
}

// Wherever the budget has to go, the choices take as little room as they do without it.
fn flipping_trials() -> List<Trial> {
  flipping = flipping_tree()
  dear = Node { cost: 1_000_000_000, value: 1 }
  required = Node { ..dear, mark: :must_be_kept }
  children = flipping.map(node => Node { ..node, parent: 0 })
  [
    trial("flipping", flipping),
    trial("marked flipping", flipping + [Node { cost: 100, value: -1, mark: :must_be_kept }]),
    trial("dear parent", [dear] + children, dear.cost + max_budget),
    trial("required first", [required] + flipping, dear.cost + max_budget),
    trial("required last", flipping + [required], dear.cost + max_budget),
  ]
}

fn main() -> u8 {
  others = [
    trial("free spine", free_spine_tree()),
    trial("withheld doubling", withheld_doubling_tree(), Int.max_value()),
    trial("spread", spread_tree(), max_budget * 1000),
  ]

  trials.run(shape_trials() + flipping_trials() + others, limits)
}
