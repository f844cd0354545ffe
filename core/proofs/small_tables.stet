// Shows that the search makes nothing larger than the budget to spare. None of this is compiled.

part of search

pub spec fn are_within_spare(
  nodes: [Node],
  outline: Outline,
  decisions: [Decisions],
  max_budget: Int,
) -> Bool {
  outline.fits(nodes) and decisions.size == nodes.size and every line, index in outline.order {
    is_spare(nodes, index, max_budget, 32 * (decisions[line].size() - 1))
  }
}

proof fn sizes_are_within_spare(
  nodes: [Node],
  outline: Outline,
  line: Int,
  steps: [Step],
  decisions: Decisions,
  max_budget: Int,
  limit: Int,
) {
  require outline.fits(nodes), no_mark_is_withheld(nodes), 0 <= line < nodes.size
  require is_table_for(nodes, outline, line, steps, limit),
    can_reach(nodes, outline, line, max_budget, limit)
  require decisions.size() == 0
    or (steps.size > 0 and 32 * (decisions.size() - 1) <= limit - steps[0].budget)
  claim is_spare(nodes, outline.order[line], max_budget, steps.size - 1)
  claim is_spare(nodes, outline.order[line], max_budget, 32 * (decisions.size() - 1))

  if steps.size > 0 {
    best_starts_at_least(nodes, outline, line, steps[0].budget)
    prove value_for(steps, steps[0].budget) is not none
    tables.steps_are_apart(steps, steps.size - 1)
  }

  the_rest_is_spare(nodes, outline, line, max_budget, limit, steps.size - 1)
  the_rest_is_spare(nodes, outline, line, max_budget, limit, 32 * (decisions.size() - 1))
}
