// Chooses which parts of a tree to keep, summarize or drop, for the greatest value within a budget.
// A node can only be kept or summarized if its parent is kept.

pub module

import ./core/outline { Outline }
import ./core/search
import ./core/tables
import ./core/tree

pub type Node = tree.Node
pub type Summary = tree.Summary
pub type TreeError = tree.TreeError
pub type Step = tables.Step

pub type Budget = Int where it >= 0

// The best way to trim one tree, for every budget up to `max_budget`.
pub type Plan {
  pub readonly max_budget: Budget,
  // Budget 0, and then each budget at which a greater value becomes possible, in rising order.
  pub readonly steps: List<Step>,
}

// Its time grows with the number of nodes times the number of steps, so give a large tree the
// largest budget that you'll ask about.
export fn Plan.new(nodes: [Node], max_budget: Budget = Int.max_value()) -> Plan fails TreeError {
  tree.check(nodes)
  outline = Outline(nodes)
  solution = search.solve(nodes, outline, max_budget)
  Plan { max_budget, steps: solution.steps }
}

// The smallest budget that buys more than this one does, if there's one up to `max_budget`.
export fn Plan.next_step(self, budget: Budget) -> Step? {
  @steps.get(@steps.partition_point(step => step.budget <= budget))
}
