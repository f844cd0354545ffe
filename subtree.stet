// Chooses which parts of a tree to keep, summarize or drop, for the greatest value within a budget.
// A node can only be kept or summarized if its parent is kept.

pub module

import ./core/bans { check_marks, find_bans }
import ./core/cheapest
import ./core/marks
import ./core/optimality { nothing_is_better, nothing_is_cheaper, ties_go_to_the_fuller }
import ./core/options { find_options }
import ./core/outline { Outline }
import ./core/rules {
  is_enough, is_acceptable, is_allowed, is_least_budget, meets_marks, negative_values_fit,
  no_mark_is_withheld, summaries_stand_alone, total_cost, total_value, wins_tie, withholds,
}
import ./core/search
import ./core/stored { Decisions }
import ./core/tables
import ./core/tree
import ./core/trimming

pub type Node = tree.Node
pub type Summary = tree.Summary
pub type Mark = tree.Mark
pub type TreeError = tree.TreeError
pub type Step = tables.Step
pub type Choice = tree.Choice
pub type Part = trimming.Part
pub type Trimmed = trimming.Trimmed

pub type Budget = Int where it >= 0

// The best way to trim one tree, for every budget up to `max_budget`.
pub type Plan {
  pub readonly nodes: List<Node>,
  pub readonly max_budget: Budget,
  steps: List<Step>,
  // The order in which parts are listed, and the one that the decisions follow.
  reading: Outline,
  outline: Outline,
  decisions: List<Decisions>,
}
  claim @reading.is_as_given(@nodes)
  claim @outline.has_largest_last(@nodes)
  claim search.are_best(@nodes, @outline, @decisions, @max_budget)
    and search.is_table_for(@nodes, @outline, 0, @steps, @max_budget)
  claim @steps.size > 0 and is_least_budget(@nodes, @steps[0].budget)
  // However often a node's best choice changes with the budget, little is kept for it. Each entry
  // after a node's first stands for 32 of the budget that's to spare for that node.
  claim search.are_within_spare(@nodes, @outline, @decisions, @max_budget)

// A plan was asked about a budget that it doesn't cover, where its answer might not be the best.
pub data BeyondPlan { budget: Int, max_budget: Int }

pub BeyondPlan is Shown {
  fn text(self) -> Text {
    "a budget of {@budget} is above the plan's max_budget, {@max_budget}"
  }
}

// No way of trimming the tree within this budget meets every mark.
pub data BudgetTooSmall { budget: Int, least_budget: Int }

pub BudgetTooSmall is Shown {
  fn text(self) -> Text {
    "a budget of {@budget} is below the least budget that meets the marks, {@least_budget}"
  }
}

// At worst, each node takes time in proportion to the budget that's left once its ancestors and the
// marks are paid for. That can happen even if the plan has few steps, so give a large tree no more
// than the largest budget that you'll ask about.
export fn Plan.new(nodes: [Node], max_budget: Budget = Int.max_value()) -> Plan fails TreeError {
  spec is_well_formed = tree.is_well_formed(nodes)

  // Nothing else is refused, and the plan is for the tree and the budget that were given.
  claim succeeds == (is_well_formed and negative_values_fit(nodes) and is_enough(nodes, max_budget))
  claim if succeeds { result.nodes == nodes and result.max_budget == max_budget }

  // A refusal is true, and gives the first reason that applies.
  claim if fails TreeError(error) { error.is_true_of(nodes) }
  claim if fails TreeError(error) {
    if not is_well_formed {
      error.is_first_in(nodes)
    } else if not negative_values_fit(nodes) {
      error == :values_too_negative
    } else if not no_mark_is_withheld(nodes) {
      error is :marked_but_withheld(index) and rules.is_first_withheld_mark(nodes, index)
    } else if not is_enough(nodes, Int.max_value()) {
      error == :least_budget_too_large
    } else {
      error is :max_budget_too_small(given, _) and given == max_budget
    }
  }

  claim never panics
  claim terminates

  tree.check(nodes)
  minimums = marks.find_minimums(nodes)
  marks.check_values(nodes, minimums)
  bans = find_bans(nodes)
  proof optimality.withheld_marks_are_never_met(nodes)
  check_marks(nodes, bans)

  options = find_options(nodes, minimums, bans)
  outline = Outline.largest_last(nodes)
  proof nothing_is_cheaper(nodes, outline)
  least_budget =
    cheapest.find_least_budget(nodes, outline, options) else fail :least_budget_too_large
  if max_budget < least_budget { fail :max_budget_too_small(max_budget, least_budget) }

  solution = search.solve(nodes, outline, options, max_budget)
  Plan {
    nodes,
    max_budget,
    steps: solution.steps,
    reading: Outline.as_given(nodes),
    outline,
    decisions: solution.decisions,
  }
}

// The most valuable trimmed tree that meets every mark within a budget, and the cheapest one if
// several are worth as much. Nothing that's withheld is in it, even by way of a summary.
export fn Plan.trim(self, budget: Budget) -> Trimmed fails BeyondPlan | BudgetTooSmall {
  // Every budget that the plan covers gets an answer, unless nothing within it meets the marks.
  claim fails == (budget > @max_budget or not is_enough(@nodes, budget))
  claim if fails BeyondPlan(error) { error == BeyondPlan { budget, max_budget: @max_budget } }
  claim (fails BeyondPlan) == (budget > @max_budget)
  claim if fails BudgetTooSmall(error) {
    error.budget == budget
      and budget < error.least_budget
      and is_least_budget(@nodes, error.least_budget)
  }

  claim never panics
  claim terminates

  // A node is only kept or summarized if its parent is kept.
  claim if succeeds { is_allowed(@nodes, result.choices) }

  // Every mark is met.
  claim if succeeds { meets_marks(@nodes, result.choices) }

  // It has no withheld node, nothing below one, and no summary that stands in for one.
  claim if succeeds { withholds(@nodes, result.choices) }

  // A summary never appears along with anything that it replaces.
  claim if succeeds { summaries_stand_alone(@nodes, result.choices) }

  // The parts show just what was chosen.
  claim if succeeds { trimming.are_parts_of(@nodes, result.choices, result.parts) }

  // Drawn by their order and their depths, the parts show each node under its own parent.
  claim if succeeds { trimming.are_drawn_right(@nodes, result.parts) }

  // Siblings stay in the order that they were given in.
  claim if succeeds { trimming.keep_sibling_order(@nodes, result.parts) }

  // The stated cost and value are the real ones, and the cost is within the budget.
  claim if succeeds { total_cost(@nodes, result.choices) == result.cost <= budget }
  claim if succeeds { total_value(@nodes, result.choices) == result.value }

  // No other acceptable way within the budget is worth more, and no cheaper way is worth as much.
  claim if succeeds {
    every other: List<Choice> {
      if is_acceptable(@nodes, other) and total_cost(@nodes, other) <= budget {
        total_value(@nodes, other) <= result.value
          and if total_cost(@nodes, other) < result.cost {
            total_value(@nodes, other) < result.value
          }
      }
    }
  }

  // Of the ways with the same cost and value, it's the fullest at the first node where they differ,
  // in the outline that has the largest branches last.
  claim if succeeds {
    every other: List<Choice> {
      if is_acceptable(@nodes, other)
          and total_cost(@nodes, other) == result.cost
          and total_value(@nodes, other) == result.value {
        wins_tie(@outline.order, result.choices, other)
      }
    }
  }

  // Its cost and value are those of the last step that the budget covers.
  claim if succeeds {
    @steps.has(Step { budget: result.cost, value: result.value })
      and every step in @steps { step.budget <= result.cost or step.budget > budget }
  }

  if budget > @max_budget { fail BeyondPlan { budget, max_budget: @max_budget } }
  if budget < @least_budget() {
    fail BudgetTooSmall { budget, least_budget: @least_budget() }
  }

  // Anything above the last step that's covered would be spent for no gain.
  step = tables.step_at(@steps, budget)
  prove every other: List<Choice> {
    if is_acceptable(@nodes, other) and total_cost(@nodes, other) <= budget {
      total_cost(@nodes, other) >= 0
        and tables.is_at_most(
          total_value(@nodes, other),
          tables.value_for(@steps, total_cost(@nodes, other)),
        )
    }
  } by {
    nothing_is_better(@nodes, @outline, other, total_cost(@nodes, other))
  }

  choices = trimming.choose(@nodes, @outline, @decisions, step.budget)

  // They can't cost less than the step, or a smaller budget would have bought its value.
  proof nothing_is_better(@nodes, @outline, choices, total_cost(@nodes, choices))
  prove every other: List<Choice> {
    if is_acceptable(@nodes, other)
        and total_cost(@nodes, other) == step.budget
        and total_value(@nodes, other) == step.value {
      wins_tie(@outline.order, choices, other)
    }
  } by {
    ties_go_to_the_fuller(@nodes, @outline, choices, other, step.budget)
  }

  proof rules.allowed_summaries_stand_alone(@nodes, choices)
  parts = trimming.list_parts(@nodes, @reading, choices)
  Trimmed { cost: step.budget, value: step.value, choices, parts }
}

// The smallest cost of any trimmed tree that meets every mark and gives away nothing withheld.
// It's 0 if there are no marks.
export fn Plan.least_budget(self) -> Budget {
  claim is_least_budget(@nodes, result) and result <= @max_budget
  claim never panics
  claim terminates

  @steps[0].budget
}

// The least budget, and then each one at which a greater value becomes possible, in rising order.
export fn Plan.steps(self) -> [Step] {
  claim tables.is_table(result)
  claim result.first()?.budget == @least_budget()
  claim never panics
  claim terminates

  @steps
}

// The smallest budget that buys more than this one does, if there's one up to `max_budget`.
// From below the least budget, that's the first step.
export fn Plan.next_step(self, budget: Budget) -> Step? {
  claim result == @steps().first_where(step => step.budget > budget)
  claim never panics
  claim terminates

  @steps.get(@steps.partition_point(step => step.budget <= budget))
}
