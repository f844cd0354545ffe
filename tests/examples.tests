// Small trees in which several rules meet.

import subtree { BeyondPlan, BudgetTooSmall, Node, Plan, Summary }
import ../test/support/trees { marking, withholding }
import ./answers { steps_of }

test "a summary that costs more than its branch is used where it's the best" {
  plan = Plan([
    Node { cost: 2, value: 3, summary: Summary { cost: 9, value: 10 } },
    Node { parent: 0, cost: 1, value: 4 },
  ])

  expect steps_of(plan) == "0:0, 2:3, 3:7, 9:10"
  expect plan.trim(8).choices == [:kept, :kept]
  expect plan.trim(9).choices == [:summarized, :dropped]
}

test "the largest branch loses a tie, and of two as large, the last one does" {
  (root, child) = (Node { cost: 1, value: 1 }, Node { parent: 0, cost: 5, value: 0 })
  one_large = Plan([root, root, root, child])
  expect one_large.trim(1).choices == [:dropped, :kept, :dropped, :dropped]
  expect one_large.trim(2).choices == [:dropped, :kept, :kept, :dropped]

  two_large = Plan([root, root, root, child, Node { ..child, parent: 1 }])
  expect two_large.trim(1).choices == [:kept, :dropped, :dropped, :dropped, :dropped]
  expect two_large.trim(2).choices == [:kept, :dropped, :kept, :dropped, :dropped]
}

test "a budget of 0 buys a free summary, and a free child that makes up for its parent" {
  nodes: List<Node> = [
    Node { cost: 5, value: 9, summary: Summary { cost: 0, value: 2 } },
    Node { cost: 0, value: -1 },
    Node { parent: 1, cost: 0, value: 3 },
  ]

  plan = Plan(nodes, 0)
  expect steps_of(plan) == "0:4"
  expect plan.trim(0).choices == [:summarized, :kept, :kept]
}

test "above the plan's max_budget there's no next step, and trimming fails" {
  plan = Plan([Node { cost: 3, value: 1 }, Node { cost: 8, value: 5 }], 5)
  expect steps_of(plan) == "0:0, 3:1"
  expect plan.next_step(6) is none
  expect plan.trim(6) fails BeyondPlan { budget: 6, max_budget: 5 }
}

test "a node that must be shown has to be kept if its child is withheld" {
  nodes: List<Node> = [
    Node { cost: 4, value: 1, summary: Summary { cost: 1, value: 5 }, mark: :must_be_shown },
    Node { parent: 0, cost: 1, value: 9 },
  ]

  expect steps_of(Plan(nodes)) == "1:5, 5:10"

  plan = Plan(withholding(nodes, [1]))
  expect steps_of(plan) == "4:1"
  expect plan.trim(4).choices == [:kept, :dropped]
  expect plan.trim(3) fails BudgetTooSmall { budget: 3, least_budget: 4 }
}

test "a node that no budget can reach still has its mark met and its cost checked" {
  root = Node { cost: 100, value: 1, summary: Summary { cost: 2, value: 1 } }
  child = Node { parent: 0, cost: 1, value: 1 }
  expect steps_of(Plan(marking([root, child], [1], :must_be_covered), 5)) == "2:1"
  expect Plan(marking([root, child], [1], :must_be_shown), 5) fails :max_budget_too_small(5, 101)
  expect Plan([root, Node { ..child, cost: -1 }], 5) fails :negative_cost(1)
}
