// Checks that planning lets go of the tables that it's done with. No answer would show it if they
// were kept, so each tree is planned under limits, and the script fails if it goes over one.

import subtree { Node, Plan }
import tasks
import ../bench/shapes { Shape, random_tree }

const size = 10_000
const max_budget = 10_000

// These trees take at most about 25 MB and 1 s. Keeping a table for each node takes over 2,000 MB.
const limits = tasks.Limits { memory: 100_000_000, cpu: :total(20s) }

fn plan_within_limits(name: Str, nodes: [Node]) {
  Console.print("Planning the {name} tree")
  _ = tasks.isolated(limits, () => Plan(nodes, max_budget).trim(max_budget))
}

fn main() {
  for shape in Shape.all { plan_within_limits(shape.name, random_tree(shape, size)) }
}
