// Shows that the search's tables and decisions are right. None of this is compiled.

part of search

// No total of values can overflow, and the marks can be met at some budget.
pub spec fn is_solvable(nodes: [Node]) -> Bool {
  tree.is_well_formed(nodes) and rules.negative_values_fit(nodes) and no_mark_is_withheld(nodes)
}

// The most that a budget can buy from this line on, if the ancestors of its node are kept.
// It's none if the budget is too small to meet the marks.
pub spec fn best_from(nodes: [Node], outline: Outline, line: Int, budget: Int) -> Int? {
  require outline.fits(nodes), 0 <= line <= nodes.size
  decreases (nodes.size - line, 1)

  if budget < 0 { return none }
  if line == nodes.size { return 0 }
  kept = best_with(nodes, outline, line, budget, :kept)
  summarized = best_with(nodes, outline, line, budget, :summarized)
  dropped = best_with(nodes, outline, line, budget, :dropped)
  better(kept, better(summarized, dropped))
}

spec fn better(a: Int?, b: Int?) -> Int? {
  if is_at_most(a, b) { b } else { a }
}

// The same, given the choice for the line's own node.
pub spec fn best_with(
  nodes: [Node],
  outline: Outline,
  line: Int,
  budget: Int,
  choice: Choice,
) -> Int? {
  require outline.fits(nodes), 0 <= line < nodes.size
  decreases (nodes.size - line, 0)

  index = outline.order[line]
  node = nodes[index]
  if not may_choose(nodes, index, choice) { return none }
  following = line_after(nodes, outline, line, choice)
  rest = best_from(nodes, outline, following, budget - node.price(choice)) else return none
  node.worth(choice) + rest
}

// The fullest of the best choices for the node on this line.
pub spec fn preferred(nodes: [Node], outline: Outline, line: Int, budget: Int) -> Choice {
  require outline.fits(nodes), 0 <= line < nodes.size

  if is_best_choice(nodes, outline, line, budget, :kept) { return :kept }
  if is_best_choice(nodes, outline, line, budget, :summarized) { :summarized } else { :dropped }
}

pub spec fn is_best_choice(
  nodes: [Node],
  outline: Outline,
  line: Int,
  budget: Int,
  choice: Choice,
) -> Bool {
  require outline.fits(nodes), 0 <= line < nodes.size

  best_with(nodes, outline, line, budget, choice) is not none
    and best_with(nodes, outline, line, budget, choice) == best_from(nodes, outline, line, budget)
}

// What becomes of the node on the line `at`, if the preferred choice is made from `line` on.
pub spec fn preferred_from(
  nodes: [Node],
  outline: Outline,
  line: Int,
  budget: Int,
  at: Int,
) -> Choice {
  require outline.fits(nodes), 0 <= line <= nodes.size, at < nodes.size
  decreases nodes.size - line

  if at < line { return :dropped }
  choice = preferred(nodes, outline, line, budget)
  if at == line { return choice }
  index = outline.order[line]
  following = line_after(nodes, outline, line, choice)
  preferred_from(nodes, outline, following, budget - nodes[index].price(choice), at)
}

pub spec fn are_preferred(nodes: [Node], outline: Outline, choices: [Choice], budget: Int) -> Bool {
  require outline.fits(nodes)

  choices.size == nodes.size and every index, span in outline.spans {
    choices[index] == preferred_from(nodes, outline, 0, budget, span.start)
  }
}

pub spec fn is_table_for(
  nodes: [Node],
  outline: Outline,
  line: Int,
  steps: [Step],
  limit: Int,
) -> Bool {
  require outline.fits(nodes), 0 <= line <= nodes.size

  is_table(steps) and (every step in steps { step.budget <= limit }) and every budget in 0..=limit {
    value_for(steps, budget) == best_from(nodes, outline, line, budget)
  }
}

pub spec fn are_best_for(
  nodes: [Node],
  outline: Outline,
  line: Int,
  decisions: Decisions,
  limit: Int,
) -> Bool {
  require outline.fits(nodes), 0 <= line < nodes.size

  decisions.is_valid() and every budget in 0..=limit {
    is_right_choice(nodes, outline, line, budget, decisions.choice_for(budget))
  }
}

// The search has got back as far as this line, and has made no mistake.
spec fn are_right_from(
  nodes: [Node],
  outline: Outline,
  limits: [Int],
  line: Int,
  steps_from: [List<Step>],
  decisions: [Decisions],
) -> Bool {
  require outline.fits(nodes), 0 <= line <= nodes.size

  tables_are_right(nodes, outline, limits, line, steps_from)
    and decisions.size == nodes.size
    and every done in line..nodes.size {
      are_best_for(nodes, outline, done, decisions[done], limits[done])
    }
}

// The tables that the lines before this one will read are right, and none is over its ceiling.
spec fn tables_are_right(
  nodes: [Node],
  outline: Outline,
  limits: [Int],
  line: Int,
  steps_from: [List<Step>],
) -> Bool {
  require outline.fits(nodes), 0 <= line <= nodes.size

  limits.size == nodes.size + 1
    and steps_from.size == nodes.size + 1
    and is_table_for(nodes, outline, line, steps_from[line], limits[line])
    and (every span in outline.spans {
      if span.start < line <= span.end {
        is_table_for(nodes, outline, span.end, steps_from[span.end], limits[span.end])
      }
    })
    and every at, steps in steps_from { top_value(steps) <= ceiling(nodes, outline, at) }
}

// Any choice will do where the budget is too small, since trimming never gets there.
spec fn is_right_choice(
  nodes: [Node],
  outline: Outline,
  line: Int,
  budget: Int,
  choice: Choice,
) -> Bool {
  require outline.fits(nodes), 0 <= line < nodes.size

  best_from(nodes, outline, line, budget) is none
    or (is_best_choice(nodes, outline, line, budget, choice)
      and choice == preferred(nodes, outline, line, budget))
}

// From this line on, following the decisions makes the right choice for each node that's reached.
pub spec fn lead_right(
  nodes: [Node],
  outline: Outline,
  decisions: [Decisions],
  line: Int,
  budget: Int,
) -> Bool {
  require outline.fits(nodes), decisions.size == nodes.size, 0 <= line <= nodes.size
  decreases nodes.size - line

  if line == nodes.size or best_from(nodes, outline, line, budget) is none { return true }
  if not decisions[line].is_valid() { return false }
  index = outline.order[line]
  choice = decisions[line].choice_for(budget)
  following = line_after(nodes, outline, line, choice)
  is_right_choice(nodes, outline, line, budget, choice)
    and lead_right(nodes, outline, decisions, following, budget - nodes[index].price(choice))
}

// Trimming never asks a node about a budget above its line's limit.
proof fn limits_are_enough(
  nodes: [Node],
  outline: Outline,
  limits: [Int],
  decisions: [Decisions],
  line: Int,
  budget: Int,
) {
  require outline.fits(nodes), limits.size == nodes.size + 1, decisions.size == nodes.size
  require every at in 0..nodes.size { is_passed_on(nodes, outline, limits, at) }
  require every at in 0..nodes.size { are_best_for(nodes, outline, at, decisions[at], limits[at]) }
  require 0 <= line <= nodes.size, budget <= limits[line]
  claim lead_right(nodes, outline, decisions, line, budget)
  decreases nodes.size - line

  if line < nodes.size and best_from(nodes, outline, line, budget) is not none {
    index = outline.order[line]
    choice = decisions[line].choice_for(budget)
    following = line_after(nodes, outline, line, choice)
    limits_are_enough(
      nodes,
      outline,
      limits,
      decisions,
      following,
      budget - nodes[index].price(choice),
    )
  }
}

pub spec fn are_best(
  nodes: [Node],
  outline: Outline,
  decisions: [Decisions],
  max_budget: Int,
) -> Bool {
  outline.fits(nodes)
    and decisions.size == nodes.size
    and every budget in 0..=max_budget { lead_right(nodes, outline, decisions, 0, budget) }
}

// No table for this line can have a greater value.
spec fn ceiling(nodes: [Node], outline: Outline, line: Int) -> Int {
  require outline.fits(nodes)
  claim 0 <= result <= nodes.sum(node => node.most_worth())

  range_list(0, nodes.size)
    .sum(index => if outline.spans[index].start >= line { nodes[index].most_worth() } else { 0 })
}

proof fn ceiling_has_room(nodes: [Node], outline: Outline, line: Int, later: Int) {
  require outline.fits(nodes), 0 <= line < later <= nodes.size

  spec index = outline.order[line]
  claim ceiling(nodes, outline, later) + nodes[index].most_worth() <= ceiling(nodes, outline, line)
}

// No table for this line can have a lower value.
spec fn floor(nodes: [Node], outline: Outline, line: Int) -> Int {
  require outline.fits(nodes)
  claim range_list(0, nodes.size).sum(index => needed_loss(nodes, index)) <= result <= 0

  range_list(0, nodes.size)
    .sum(index => if outline.spans[index].start >= line { needed_loss(nodes, index) } else { 0 })
}

proof fn floor_has_room(nodes: [Node], outline: Outline, line: Int, later: Int) {
  require outline.fits(nodes), 0 <= line < later <= nodes.size

  spec index = outline.order[line]
  claim floor(nodes, outline, later) + needed_loss(nodes, index) >= floor(nodes, outline, line)

  prove range_list(0, nodes.size)
    == range_list(0, index) + [index] + range_list(index + 1, nodes.size)
}

// There's a best value for just the budgets that can meet the marks. Only the nodes that the marks
// need can pull it down, since any other may be dropped.
pub proof fn best_starts_at_least(nodes: [Node], outline: Outline, line: Int, budget: Int) {
  require outline.fits(nodes), no_mark_is_withheld(nodes), 0 <= line <= nodes.size

  spec best = best_from(nodes, outline, line, budget)
  claim (best is not none) == (budget >= least_from(nodes, outline, line))
  claim if best is some(value) { value >= floor(nodes, outline, line) }

  decreases nodes.size - line

  if line < nodes.size {
    index = outline.order[line]
    end = outline.spans[index].end
    best_starts_at_least(nodes, outline, line + 1, budget - nodes[index].price(:kept))
    best_starts_at_least(nodes, outline, end, budget - nodes[index].price(:summarized))
    best_starts_at_least(nodes, outline, end, budget)
    marks.needed_nodes_may_be_kept(nodes, index)
    cheapest.skipping_is_cheapest(nodes, outline, index, line + 1)
    floor_has_room(nodes, outline, line, line + 1)
  }
}

proof fn right_from_the_top(
  nodes: [Node],
  outline: Outline,
  limits: [Int],
  steps_from: [List<Step>],
  decisions: [Decisions],
  max_budget: Int,
) {
  require outline.fits(nodes), are_high_enough(nodes, outline, limits, max_budget)
  require no_mark_is_withheld(nodes), least_from(nodes, outline, 0) <= max_budget
  require are_right_from(nodes, outline, limits, 0, steps_from, decisions)

  spec steps = steps_from[0]
  claim steps.size > 0 and steps[0].budget == least_from(nodes, outline, 0)
  claim are_best(nodes, outline, decisions, max_budget)

  best_starts_at_least(nodes, outline, 0, least_from(nodes, outline, 0))
  best_starts_at_least(nodes, outline, 0, steps[0].budget)
  prove value_for(steps, steps[0].budget) is not none
  prove every budget in 0..=max_budget { lead_right(nodes, outline, decisions, 0, budget) } by {
    limits_are_enough(nodes, outline, limits, decisions, 0, budget)
  }
}

// Combining leaves out the totals that are too low for an Int, but the best is never among them.
proof fn combining_finds_the_best(
  nodes: [Node],
  outline: Outline,
  line: Int,
  next: [Step],
  after: [Step],
  combined: Combined,
  limits: [Int],
) {
  require outline.fits(nodes), rules.negative_values_fit(nodes), 0 <= line < nodes.size
  require no_mark_is_withheld(nodes)
  require limits.size == nodes.size + 1, is_passed_on(nodes, outline, limits, line)

  spec index = outline.order[line]
  spec end = outline.spans[index].end

  require is_table_for(nodes, outline, line + 1, next, limits[line + 1])
  require is_table_for(nodes, outline, end, after, limits[end])
  require every b in 0..=limits[line] {
    is_best(
      nodes[index],
      options_of(nodes, index),
      next,
      after,
      b,
      choice_for(combined.decisions, b),
      value_for(combined.steps, b),
    )
  }

  claim every b in 0..=limits[line] {
    value_for(combined.steps, b) == best_from(nodes, outline, line, b)
      and is_right_choice(nodes, outline, line, b, choice_for(combined.decisions, b))
  } by {
    best_starts_at_least(nodes, outline, line, b)
    left = b - nodes[index].price(:kept)
    prove if left <= limits[line + 1] {
      value_for(next, left) == best_from(nodes, outline, line + 1, left)
    }

    rest = b - nodes[index].price(:summarized)
    prove if rest <= limits[end] {
      value_for(after, rest) == best_from(nodes, outline, end, rest)
    }
  }
}
