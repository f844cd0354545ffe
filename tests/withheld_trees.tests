// Tries withholding on generated trees, with marks and without.

import subtree { Node, Plan, Summary }
import ../core/samples { Marking, Sketch, ancestors, marked_tree_of, tree_of }
import ../test/support/trees { withholding }
import ./model

fn withholding_picked(nodes: [Node], picks: [u8]) -> List<Node> {
  if nodes.is_empty() { return [] }
  withholding(nodes, picks.map(pick => Int(pick) % nodes.size))
}

test "the refusal, the steps and the trimmed tree are the model's, ties included" (
  sketches: List<Sketch>,
  markings: List<Marking>,
  picks: List<u8>,
  spare: u8,
) {
  marked = marked_tree_of(sketches.first_items(8), markings.first_items(each(0, 1, 3)))
  nodes = withholding_picked(marked, picks.first_items(each(1, 3)))
  ways = model.all_ways(nodes)
  if ways.is_empty() {
    expect Plan(nodes) fails :marked_but_withheld(_)
    return
  }

  least = model.least_budget(ways)
  if least > 0 {
    expect Plan(nodes, least - 1) fails :max_budget_too_small(_, _)
  }

  budget = least + Int(spare) % 30
  plan = Plan(nodes, budget)
  expect plan.least_budget() == least
  expect plan.steps() == model.steps(ways, budget)
  expect plan.trim(budget) == model.trim(nodes, budget)
}

test "a tree too large for the model gives nothing away at any step" (
  sketches: List<Sketch>,
  picks: List<u8>,
) {
  nodes = withholding_picked(tree_of(sketches), picks.first_items(3))
  plan = Plan(nodes)
  for step in plan.steps() {
    expect not model.gives_away(nodes, plan.trim(step.budget).choices)
  }
}

test "no answer tells a reader what a withheld branch costs or is worth" (
  sketches: List<Sketch>,
  picks: List<u8>,
) {
  nodes = withholding_picked(tree_of(sketches), picks.first_items(3))
  var tempting = copy nodes
  for index, node in nodes {
    if node.is_withheld or ancestors(nodes, index).any(other => nodes[other].is_withheld) {
      tempting[index] = Node { ..node, cost: 0, value: 99, summary: Summary { cost: 0, value: 99 } }
    }
  }

  (plan, tempted) = (Plan(nodes), Plan(tempting))
  expect tempted.steps() == plan.steps()
  for step in plan.steps() { expect tempted.trim(step.budget) == plan.trim(step.budget) }
}
