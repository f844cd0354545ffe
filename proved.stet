// Laws that compare several calls. This file is only here for its proofs.

import ./core/outline { Outline }
import ./core/rules { wins_tie }
import ./core/tree
import ./subtree { Budget, Choice, Node, Plan }

pub proof fn a_larger_budget_never_gives_less(plan: Plan, smaller: Budget, larger: Budget) {
  require plan.least_budget() <= smaller <= larger <= plan.max_budget
  claim plan.trim(smaller).value <= plan.trim(larger).value
}

pub proof fn steps_are_just_where_the_value_rises(plan: Plan, budget: Budget) {
  require plan.least_budget() < budget <= plan.max_budget
  claim (plan.trim(budget).value > plan.trim(budget - 1).value)
    == plan.steps().any(step => step.budget == budget)
}

pub proof fn each_step_can_be_had(plan: Plan, at: Int) {
  require 0 <= at < plan.steps().size

  spec step = plan.steps()[at]
  claim plan.trim(step.budget).cost == step.budget and plan.trim(step.budget).value == step.value
}

pub proof fn nothing_changes_between_steps(plan: Plan, budget: Budget) {
  require plan.least_budget() < budget <= plan.max_budget,
    not plan.steps().any(step => step.budget == budget)
  claim plan.trim(budget) == plan.trim(budget - 1)
}

pub proof fn max_budget_changes_no_result(
  nodes: [Node],
  budget: Budget,
  smaller: Budget,
  larger: Budget,
) {
  require budget <= smaller <= larger
  claim if Plan.new(nodes, smaller) returns a and Plan.new(nodes, larger) returns b {
    a.least_budget() == b.least_budget()
      and if budget >= a.least_budget() { a.trim(budget) == b.trim(budget) }
  }

  prove if Plan.new(nodes, smaller) returns a
      and Plan.new(nodes, larger) returns b
      and budget >= a.least_budget() {
    a.trim(budget).cost == b.trim(budget).cost
  }

  prove if Plan.new(nodes, smaller) returns a
      and Plan.new(nodes, larger) returns b
      and budget >= a.least_budget() {
    a.trim(budget).choices == b.trim(budget).choices
  } by {
    if Plan.new(nodes, smaller) returns first and Plan.new(nodes, larger) returns second {
      a_tie_has_one_winner(
        nodes,
        Outline.largest_last(nodes),
        first.trim(budget).choices,
        second.trim(budget).choices,
      )
    }
  }
}

proof fn a_tie_has_one_winner(nodes: [Node], outline: Outline, a: [Choice], b: [Choice]) {
  require outline.fits(nodes), a.size == nodes.size, b.size == nodes.size
  require wins_tie(outline.order, a, b), wins_tie(outline.order, b, a)
  claim a == b

  prove outline.order.find_where(index => a[index] != b[index]) is none
}

pub proof fn the_steps_run_from_least_to_max_budget(plan: Plan) {
  claim plan.steps()[0].budget == plan.least_budget()
  claim every step in plan.steps() { step.budget <= plan.max_budget }
}

pub proof fn only_marks_need_a_budget(nodes: List<Node>, max_budget: Budget) {
  require tree.is_well_formed(nodes), every node in nodes { node.mark is none }
  claim Plan.new(nodes, max_budget).least_budget() == 0
  claim Plan.new(nodes, max_budget).trim(0).value >= 0

  nothing = nodes.map(_ => Choice.dropped)
  prove every index in 0..nodes.size { rules.needed_loss(nodes, index) == 0 }
  prove rules.meets_marks(nodes, nothing)
    and rules.total_cost(nodes, nothing) == 0
    and rules.total_value(nodes, nothing) == 0
}

// A caller draws the parts, so this is what a reader sees.
pub proof fn no_part_gives_a_secret_away(plan: Plan, budget: Budget, secret: Int) {
  require plan.least_budget() <= budget <= plan.max_budget
  require 0 <= secret < plan.nodes.size, plan.nodes[secret].is_withheld
  claim every part in plan.trim(budget).parts {
    part.index != secret
      and not rules.is_below(plan.nodes, part.index, secret)
      and not (part.is_summary and rules.is_below(plan.nodes, secret, part.index))
  }
}

// So the claims on `Plan` ask of such a tree just what its marks do.
pub proof fn withholding_nothing_rules_nothing_out(nodes: [Node], choices: [Choice]) {
  require tree.is_tree(nodes), every node in nodes { not node.is_withheld }
  claim rules.is_acceptable(nodes, choices) == rules.meets_marks(nodes, choices)
  claim rules.no_mark_is_withheld(nodes)
}
