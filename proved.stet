// Laws that compare several calls. This file is only here for its proofs.

import ./subtree { Budget, Node, Plan }

pub proof fn a_larger_budget_never_gives_less(plan: Plan, smaller: Budget, larger: Budget) {
  require smaller <= larger <= plan.max_budget
  claim plan.trim(smaller).value <= plan.trim(larger).value
}

pub proof fn steps_are_just_where_the_value_rises(plan: Plan, budget: Budget) {
  require 0 < budget <= plan.max_budget
  claim (plan.trim(budget).value > plan.trim(budget - 1).value)
    == plan.steps().any(step => step.budget == budget)
}

pub proof fn each_step_can_be_had(plan: Plan, at: Int) {
  require 0 <= at < plan.steps().size

  spec step = plan.steps()[at]
  claim plan.trim(step.budget).cost == step.budget and plan.trim(step.budget).value == step.value
}

pub proof fn nothing_changes_between_steps(plan: Plan, budget: Budget) {
  require 0 < budget <= plan.max_budget, not plan.steps().any(step => step.budget == budget)
  claim plan.trim(budget) == plan.trim(budget - 1)
}

pub proof fn max_budget_changes_no_result(
  nodes: [Node],
  budget: Budget,
  smaller: Budget,
  larger: Budget,
) {
  require budget <= smaller <= larger
  claim if Plan.new(nodes, smaller) returns a and Plan.new(nodes, larger) returns b {
    a.trim(budget) == b.trim(budget)
  }

  prove if Plan.new(nodes, smaller) returns a and Plan.new(nodes, larger) returns b {
    a.trim(budget).cost == b.trim(budget).cost
  }

  prove if Plan.new(nodes, smaller) returns a and Plan.new(nodes, larger) returns b {
    every index in 0..nodes.size {
      a.trim(budget).choices[index] == b.trim(budget).choices[index]
    }
  }
}

pub proof fn the_steps_run_from_0_to_max_budget(plan: Plan) {
  claim plan.steps()[0].budget == 0
  claim every step in plan.steps() { step.budget <= plan.max_budget }
}

pub proof fn next_step_is_the_first_above(plan: Plan, budget: Budget) {
  claim plan.next_step(budget) == plan.steps().first_where(step => step.budget > budget)
}
