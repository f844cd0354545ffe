import subtree { Mark, Node, Plan, Summary, TreeError }

const largest = Int.max_value()
const smallest = Int.min_value()

// Report, Findings, Methods, Legal and Warning.
fn report(findings: Mark? = none, methods: Mark? = none, warning: Mark? = none) -> List<Node> {
  [
    Node { cost: 4, value: 1, summary: Summary { cost: 2, value: 3 } },
    Node { parent: 0, cost: 3, value: 6, mark: findings },
    Node { parent: 0, cost: 5, value: 7, summary: Summary { cost: 1, value: 2 }, mark: methods },
    Node { parent: 0, cost: 2, value: -1, summary: Summary { cost: 4, value: -2 } },
    Node { parent: 3, cost: 6, value: -4, summary: Summary { cost: 1, value: -3 }, mark: warning },
  ]
}

fn required(node: Node) -> Node { Node { ..node, mark: :must_be_kept } }

test "a max_budget below the least budget is refused, with both numbers" {
  expect Plan(report(warning: :must_be_kept), 5) fails :max_budget_too_small(5, 12)
  expect Plan(report(warning: :must_be_shown), 6) fails :max_budget_too_small(6, 7)
  expect Plan(report(warning: :must_be_covered), 0) fails :max_budget_too_small(0, 2)
}

test "the least budget has to fit in an Int" {
  (dear, cheap) = (Node { cost: largest, value: 1 }, Node { cost: 1, value: 1 })
  expect Plan([required(dear), required(cheap)], each(0, largest)) fails :least_budget_too_large
  expect Plan([required(dear), cheap], 0) fails :max_budget_too_small(0, largest)
}

test "the negative values of the marked nodes and their ancestors have to fit in an Int" {
  (bad, worst) = (Node { cost: 1, value: -1 }, Node { cost: 1, value: smallest })
  expect Plan([required(bad), required(worst)], each(0, largest)) fails :values_too_negative
  expect Plan([bad, Node { ..worst, parent: 0, mark: each(Mark.all) }]) fails :values_too_negative

  // A summary counts even if a mark rules it out, and a positive value makes no room.
  good = Node { cost: 1, value: 9 }
  badly_summarized = Node { ..good, summary: Summary { cost: 1, value: -1 } }
  expect Plan([good, badly_summarized, worst].map(required)) fails :values_too_negative
}

test "a malformed tree is refused first, then negative values, and then the least budget" {
  extreme = required(Node { cost: largest, value: smallest })
  priceless = Node { cost: 1, value: largest }
  expect Plan([extreme, extreme]) fails :values_too_negative
  expect Plan([extreme, extreme, Node { ..extreme, parent: 7 }]) fails :bad_parent(2)
  expect Plan([extreme, extreme, Node { ..extreme, cost: -1 }]) fails :negative_cost(2)
  expect Plan([extreme, extreme, priceless, priceless]) fails :values_too_large
}

expect "{TreeError.values_too_negative}"
  == "the negative values of the marked nodes and their ancestors add up to less than {smallest}"

expect "{TreeError.least_budget_too_large}" == "the marks need a budget of more than {largest}"

expect "{TreeError.max_budget_too_small(5, 12)}"
  == "a max_budget of 5 is below the least budget that meets the marks, 12"
