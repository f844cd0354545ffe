import subtree { BeyondPlan, Node, Part, Plan, Summary, Trimmed }
import ../core/samples { Sketch, tree_of }
import ./model

test "a summary stands in for a branch until its parts are worth more" {
  plan = Plan([
    Node { cost: 4, value: 1, summary: Summary { cost: 2, value: 3 } },
    Node { parent: 0, cost: 3, value: 6 },
    Node { parent: 0, cost: 5, value: 7 },
  ])

  expect plan.trim(1).parts.is_empty()

  // The summary and the first child would fit together, and be worth 9.
  expect plan.trim(6) == Trimmed {
    cost: 2,
    value: 3,
    choices: [:summarized, :dropped, :dropped],
    parts: [Part { index: 0, depth: 0, is_summary: true }],
  }

  expect plan.trim(7).choices == [:kept, :kept, :dropped]
  expect plan.trim(9).choices == [:kept, :dropped, :kept]
  expect plan.trim(Int.max_value()).choices == [:kept, :kept, :kept]
}

test "a worthless parent is bought for the sake of its child" {
  plan = Plan([
    Node { cost: 1, value: 5 },
    Node { cost: 4, value: 0 },
    Node { parent: 1, cost: 1, value: 6 },
  ])

  expect plan.trim(4).choices == [:kept, :dropped, :dropped]
  expect plan.trim(5).choices == [:dropped, :kept, :kept]
}

test "a worthless node is kept only if it's free" {
  plan = Plan([Node { cost: 0, value: 0 }, Node { cost: 1, value: 0 }])
  expect plan.trim(9).choices == [:kept, :dropped]
}

test "a free, worthless node is summarized if that's worth more" {
  heading = Node { parent: 0, cost: 0, value: 0, summary: Summary { cost: 1, value: 1 } }
  plan = Plan([Node { cost: 1, value: 1 }, heading])
  expect plan.trim(1).choices == [:kept, :kept]
  expect plan.trim(2).choices == [:kept, :summarized]
}

test "of two equal nodes, the first is kept" {
  twin = Node { cost: 2, value: 2, summary: Summary { cost: 2, value: 2 } }
  expect Plan([twin, twin]).trim(3).choices == [:kept, :dropped]
}

test "an empty tree trims to nothing" {
  expect Plan([]).trim(5) == Trimmed { cost: 0, value: 0, choices: [], parts: [] }
}

test "a budget above the plan's is refused" {
  plan = Plan([Node { cost: 5, value: 1 }], max_budget: 5)
  expect plan.trim(5).value == 1
  expect plan.trim(6) fails BeyondPlan { budget: 6, max_budget: 5 }
}

expect "{BeyondPlan { budget: 6, max_budget: 5 }}"
  == "a budget of 6 is above the plan's max_budget, 5"

test "the largest and smallest numbers are exact" {
  largest = Int.max_value()
  plan = Plan([
    Node { cost: largest - 1, value: largest - 3 },
    Node { parent: 0, cost: 1, value: 1 },
    Node { parent: 0, cost: largest, value: 2 },
    Node { cost: 0, value: Int.min_value() },
    Node { parent: 3, cost: 0, value: Int.min_value() },
  ])

  trimmed = plan.trim(largest)
  expect (trimmed.cost, trimmed.value) == (largest, largest - 2)
}

test "the trimmed tree is the model's, ties included" (
  sketches: List<Sketch>,
  limit: u8,
  spare: u8,
) {
  nodes = tree_of(sketches.first_items(8))
  budget = Int(limit) % 30
  expect Plan(nodes, budget + spare).trim(budget) == model.trim(nodes, budget)
}

test "the value rises at each step, and stays level between them" (sketches: List<Sketch>) {
  plan = Plan(tree_of(sketches), 40)
  for budget in 1..=40 {
    (smaller, larger) = (plan.trim(budget - 1), plan.trim(budget))
    if plan.steps().first_where(step => step.budget == budget) is some(step) {
      expect larger.value > smaller.value
      expect (larger.cost, larger.value) == (step.budget, step.value)
    } else {
      expect larger == smaller
    }
  }
}

// These units change whether a node's choices are packed, and where its rows of 32 budgets end.
test "the unit of cost changes no choice" (sketches: List<Sketch>) {
  nodes = tree_of(sketches)
  unit = each(3, 31, 32, 33, 1000)
  scaled = nodes.map(node => Node {
    ..node,
    cost: node.cost * unit,
    summary: node.summary.map(summary => Summary { ..summary, cost: summary.cost * unit }),
  })

  (plan, scaled_plan) = (Plan(nodes), Plan(scaled))
  for budget in 0..=70 {
    expect scaled_plan.trim(budget * unit).choices == plan.trim(budget).choices
  }
}
