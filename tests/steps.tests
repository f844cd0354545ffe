import subtree { Node, Plan, Step, Summary }
import ../core/samples { Sketch, tree_of }
import ./answers { steps_of }
import ./model

const chapter: List<Node> = [
  Node { cost: 4, value: 1, summary: Summary { cost: 2, value: 3 } },
  Node { parent: 0, cost: 3, value: 6 },
  Node { parent: 0, cost: 5, value: 7 },
]

test "the steps are the budgets at which the value rises" {
  expect steps_of(Plan(chapter)) == "0:0, 2:3, 7:7, 9:8, 12:14"
}

test "the next step is the first one above a budget" {
  plan = Plan(chapter)
  expect plan.next_step(each(2, 6)) == Step { budget: 7, value: 7 }
  expect plan.next_step(each(12, Int.max_value())) is none
  expect Plan(chapter, 11).next_step(9) is none
}

test "an empty tree has just the step at 0" {
  expect Plan([]).steps() == [Step { budget: 0, value: 0 }]
}

test "a malformed tree gets no plan" {
  expect Plan([Node { parent: 0, cost: 1, value: 1 }]) fails :bad_parent(0)
}

test "the steps match the model's" (sketches: List<Sketch>, limit: u8) {
  nodes = tree_of(sketches.first_items(8))
  max_budget = Int(limit) % 50
  expect Plan(nodes, max_budget).steps() == model.steps(model.all_ways(nodes), max_budget)
}
