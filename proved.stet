// Laws that compare several calls. This file is only here for its proofs.

import ./subtree { Budget, Plan }

pub proof fn a_larger_budget_never_gives_less(plan: Plan, smaller: Budget, larger: Budget) {
  require smaller <= larger <= plan.max_budget
  claim plan.trim(smaller).value <= plan.trim(larger).value
}

pub proof fn steps_are_just_where_the_value_rises(plan: Plan, budget: Budget) {
  require 0 < budget <= plan.max_budget
  claim (plan.trim(budget).value > plan.trim(budget - 1).value)
    == plan.steps().any(step => step.budget == budget)
}

pub proof fn each_step_can_be_had(plan: Plan, at: Int) {
  require 0 <= at < plan.steps().size

  spec step = plan.steps()[at]
  claim plan.trim(step.budget).cost == step.budget and plan.trim(step.budget).value == step.value
}
