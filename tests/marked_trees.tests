// Tries marks on generated trees.

import subtree { BudgetTooSmall, Node, Plan }
import ../core/samples { Marking, Sketch, marked_tree_of, tree_of }
import ./model

test "the least budget and the steps match the model's" (
  sketches: List<Sketch>,
  markings: List<Marking>,
  spare: u8,
) {
  nodes = marked_tree_of(sketches.first_items(8), markings.first_items(each(1, 2, 8)))
  ways = model.all_ways(nodes)
  least = model.least_budget(ways)
  max_budget = least + Int(spare) % 40
  plan = Plan(nodes, max_budget)
  expect plan.least_budget() == least
  expect plan.steps() == model.steps(ways, max_budget)
  if least > 0 {
    expect plan.trim(least - 1) fails BudgetTooSmall { .. }
    expect Plan(nodes, least - 1) fails :max_budget_too_small(_, _)
  }
}

test "the trimmed tree is the model's, ties included" (
  sketches: List<Sketch>,
  markings: List<Marking>,
  spare: u8,
) {
  nodes = marked_tree_of(sketches.first_items(8), markings.first_items(each(1, 2, 8)))
  plan = Plan(nodes)
  budget = plan.least_budget() + Int(spare) % 20
  expect plan.trim(budget) == model.trim(nodes, budget)
}

test "a tree too large for the model has its marks met at every step" (
  sketches: List<Sketch>,
  markings: List<Marking>,
) {
  nodes = marked_tree_of(sketches, markings)
  plan = Plan(nodes)
  for step in plan.steps() {
    choices = plan.trim(step.budget).choices
    for index in 0..nodes.size { expect model.meets_mark(nodes, choices, index) }
  }
}

test "a plan with little to spare gives the same results as one with no limit" (
  sketches: List<Sketch>,
  markings: List<Marking>,
  spare: u8,
) {
  nodes = marked_tree_of(sketches, markings.first_items(each(0, 2, 8)))
  unlimited = Plan(nodes)
  max_budget = unlimited.least_budget() + Int(spare) % 20
  plan = Plan(nodes, max_budget)
  expect plan.steps() == unlimited.steps().filter(step => step.budget <= max_budget)
  for step in plan.steps() { expect plan.trim(step.budget) == unlimited.trim(step.budget) }
}

test "more points never take away a skill that's marked as bought" (
  sketches: List<Sketch>,
  limit: u8,
) {
  var skills = tree_of(sketches)
  points = Int(limit) % 30
  before = Plan(skills).trim(points)
  bought = before.parts.filter(part => not part.is_summary)
  for part in bought { skills[part.index].mark = :must_be_kept }

  plan = Plan(skills)
  expect plan.trim(points) == before
  after = plan.trim(points + 5)
  expect bought.all(part => after.parts.has(part))
}
