// A plan's answers, in forms that are short to write out.

import subtree { Choice, Plan }

// Each step is written as budget:value.
pub fn steps_of(plan: Plan) -> Text {
  plan.steps().map(step => "{step.budget}:{step.value}").join(", ")
}

// The cost, the value and the choices.
pub fn result_at(plan: Plan, budget: Int) -> (Int, Int, List<Choice>) {
  trimmed = plan.trim(budget)
  (trimmed.cost, trimmed.value, trimmed.choices)
}
