// The terms and lemmas for the proofs in core/limits.stet. None of this is compiled.

part of limits

// Trimming starts within the first limit, and no choice can take it over a later one.
pub spec fn are_high_enough(
  nodes: [Node],
  outline: Outline,
  limits: [Int],
  max_budget: Int,
) -> Bool {
  require outline.fits(nodes)

  limits.size == nodes.size + 1
    and limits[0] == max_budget
    and (every limit in limits { 0 <= limit <= max_budget })
    and every line in 0..nodes.size { is_passed_on(nodes, outline, limits, line) }
}

pub spec fn is_passed_on(nodes: [Node], outline: Outline, limits: [Int], line: Int) -> Bool {
  require outline.fits(nodes), limits.size == nodes.size + 1, 0 <= line < nodes.size

  index = outline.order[line]
  every choice in Choice.all {
    if may_choose(nodes, index, choice) {
      limits[line] - nodes[index].price(choice) <= limits[line_after(nodes, outline, line, choice)]
    }
  }
}

// Unless `left` is nothing, some trimming gets to this line with that much of the budget.
pub spec fn can_reach(nodes: [Node], outline: Outline, line: Int, budget: Int, left: Int) -> Bool {
  opaque

  require outline.fits(nodes)

  left <= 0 or any choices: List<Choice> {
    is_done_until(nodes, outline, choices, line) and total_cost(nodes, choices) + left <= budget
  }
}

proof fn reaches_by(
  nodes: [Node],
  outline: Outline,
  choices: [Choice],
  line: Int,
  budget: Int,
  left: Int,
) {
  require outline.fits(nodes), is_done_until(nodes, outline, choices, line)
  require total_cost(nodes, choices) + left <= budget
  claim can_reach(nodes, outline, line, budget, left)
}

proof fn the_start_is_reached(nodes: [Node], outline: Outline, budget: Int) {
  require outline.fits(nodes)
  claim can_reach(nodes, outline, 0, budget, budget)

  reaches_by(nodes, outline, nodes.map(_ => Choice.dropped), 0, budget, budget)
}

proof fn choosing_reaches(
  nodes: [Node],
  outline: Outline,
  line: Int,
  budget: Int,
  left: Int,
  choice: Choice,
) {
  require outline.fits(nodes), 0 <= line < nodes.size, can_reach(nodes, outline, line, budget, left)

  spec index = outline.order[line]
  spec following = line_after(nodes, outline, line, choice)
  spec rest = left - nodes[index].price(choice)
  claim if may_choose(nodes, index, choice) {
    can_reach(nodes, outline, following, budget, rest)
  } by {
    prove every choices: List<Choice> {
      if is_done_until(nodes, outline, choices, line)
          and total_cost(nodes, choices) + left <= budget {
        can_reach(nodes, outline, following, budget, rest)
      }
    } by {
      choosing_goes_on(nodes, outline, choices, line, choice)
    }
  }
}

// What's left at a line is to spare, but for what the marks from there on need.
pub proof fn the_rest_is_spare(
  nodes: [Node],
  outline: Outline,
  line: Int,
  budget: Int,
  left: Int,
  amount: Int,
) {
  require outline.fits(nodes), no_mark_is_withheld(nodes), 0 <= line < nodes.size
  require can_reach(nodes, outline, line, budget, left)
  require amount <= max(0, left - least_from(nodes, outline, line))
  claim is_spare(nodes, outline.order[line], budget, amount)

  prove every choices: List<Choice> {
    if amount > 0
        and is_done_until(nodes, outline, choices, line)
        and total_cost(nodes, choices) + left <= budget {
      is_spare(nodes, outline.order[line], budget, amount)
    }
  } by {
    whole = finished(nodes, outline, choices, line)
    a_whole_walk_is_acceptable(nodes, outline, whole)
  }
}
