// Shows that the search makes nothing larger than the budget to spare. None of this is compiled.

part of search

// After its first step, a node's table has no more steps than there's budget to spare for the node.
spec fn table_is_small(nodes: [Node], index: Int, steps: [Step], max_budget: Int) -> Bool {
  require 0 <= index < nodes.size

  is_spare(nodes, index, max_budget, steps.size - 1)
}

// Each entry after a node's first stands for 32 of the budget that's to spare for the node.
spec fn decisions_are_small(
  nodes: [Node],
  index: Int,
  decisions: Decisions,
  max_budget: Int,
) -> Bool {
  require 0 <= index < nodes.size

  is_spare(nodes, index, max_budget, 32 * (decisions.size() - 1))
}

spec fn tables_are_within_spare(
  nodes: [Node],
  outline: Outline,
  steps_from: [List<Step>],
  max_budget: Int,
) -> Bool {
  require outline.fits(nodes), steps_from.size == nodes.size + 1

  every line, index in outline.order { table_is_small(nodes, index, steps_from[line], max_budget) }
}

pub spec fn are_within_spare(
  nodes: [Node],
  outline: Outline,
  decisions: [Decisions],
  max_budget: Int,
) -> Bool {
  outline.fits(nodes) and decisions.size == nodes.size and every line, index in outline.order {
    decisions_are_small(nodes, index, decisions[line], max_budget)
  }
}

proof fn both_are_small(
  nodes: [Node],
  outline: Outline,
  line: Int,
  steps: [Step],
  decisions: Decisions,
  max_budget: Int,
  limit: Int,
) {
  require outline.fits(nodes), no_mark_is_withheld(nodes), 0 <= line < nodes.size
  require is_table_for(nodes, outline, line, steps, limit),
    can_reach(nodes, outline, line, max_budget, limit)
  require decisions.size() == 0
    or (steps.size > 0 and 32 * (decisions.size() - 1) <= limit - steps[0].budget)
  claim table_is_small(nodes, outline.order[line], steps, max_budget)
  claim decisions_are_small(nodes, outline.order[line], decisions, max_budget)

  if steps.size > 0 {
    best_starts_at_least(nodes, outline, line, steps[0].budget)
    prove value_for(steps, steps[0].budget) is not none
    tables.steps_are_apart(steps, steps.size - 1)
  }

  the_rest_is_spare(nodes, outline, line, max_budget, limit, steps.size - 1)
  the_rest_is_spare(nodes, outline, line, max_budget, limit, 32 * (decisions.size() - 1))
}
