import subtree { BeyondPlan, BudgetTooSmall, Mark, Node, Plan, Step, Summary, TreeError }
import ../test/support/trees { marking }
import ./answers { result_at, steps_of }

const largest = Int.max_value()
const smallest = Int.min_value()

// Report, Findings, Methods, Legal and Warning.
fn report(findings: Mark? = none, methods: Mark? = none, warning: Mark? = none) -> List<Node> {
  [
    Node { cost: 4, value: 1, summary: Summary { cost: 2, value: 3 } },
    Node { parent: 0, cost: 3, value: 6, mark: findings },
    Node { parent: 0, cost: 5, value: 7, summary: Summary { cost: 1, value: 2 }, mark: methods },
    Node { parent: 0, cost: 2, value: -1, summary: Summary { cost: 4, value: -2 } },
    Node { parent: 3, cost: 6, value: -4, summary: Summary { cost: 1, value: -3 }, mark: warning },
  ]
}

test "without marks, the least budget is 0" {
  plan = Plan(report())
  expect plan.least_budget() == 0 and Plan([]).least_budget() == 0
  expect steps_of(plan) == "0:0, 2:3, 7:7, 8:9, 12:14"
}

test "a node that must be kept is, even at a loss" {
  plan = Plan(report(warning: :must_be_kept))
  expect plan.least_budget() == 12
  expect steps_of(plan) == "12:-4, 13:-2, 15:2, 16:4, 20:9"
  expect result_at(plan, 14) == (13, -2, [:kept, :dropped, :summarized, :kept, :kept])
}

test "below the least budget, trimming fails and the next step is the first" {
  plan = Plan(report(warning: :must_be_kept))
  expect plan.trim(11) fails BudgetTooSmall { budget: 11, least_budget: 12 }
  expect plan.next_step(each(0, 11)) == Step { budget: 12, value: -4 }
}

test "a plan may cover just the least budget" {
  plan = Plan(report(warning: :must_be_kept), 12)
  expect steps_of(plan) == "12:-4"
  expect plan.trim(13) fails BeyondPlan { budget: 13, max_budget: 12 }
}

test "a node that must be shown may be summarized" {
  plan = Plan(report(warning: :must_be_shown))
  expect plan.least_budget() == 7
  expect steps_of(plan) == "7:-3, 8:-1, 10:3, 11:5, 15:10"
  expect plan.trim(7).choices == [:kept, :dropped, :dropped, :kept, :summarized]
}

test "a node that must be covered may be left to an ancestor's summary" {
  plan = Plan(report(warning: :must_be_covered))
  expect plan.least_budget() == 2
  expect steps_of(plan) == "2:3, 11:5, 12:7, 15:10, 16:12"
  expect result_at(plan, 10) == (2, 3, [:summarized, :dropped, :dropped, :dropped, :dropped])
  expect plan.trim(12).choices == [:kept, :kept, :summarized, :summarized, :dropped]
  expect plan.trim(15).choices == [:kept, :kept, :kept, :kept, :summarized]
}

test "a node that must be shown rules out the summaries above it" {
  plan = Plan(report(methods: :must_be_shown, warning: :must_be_covered))
  expect plan.least_budget() == 8
  expect steps_of(plan) == "8:-1, 9:1, 11:5, 12:7, 15:10, 16:12"
  expect plan.trim(8).choices == [:kept, :dropped, :summarized, :kept, :summarized]
  expect plan.trim(9).choices == [:kept, :dropped, :summarized, :summarized, :dropped]
}

test "a node with no summary is shown by keeping it" {
  plan = Plan(report(findings: :must_be_shown, methods: :must_be_kept))
  expect plan.least_budget() == 12
  expect steps_of(plan) == "12:14"
  expect plan.trim(12).choices == [:kept, :kept, :kept, :dropped, :dropped]
}

test "a skill that's been bought isn't traded for a better one" {
  basics = Node { cost: 2, value: 1 }
  archery = Node { parent: 0, cost: 3, value: 4 }
  magic = Node { parent: 0, cost: 5, value: 9 }
  expect result_at(Plan([basics, archery, magic]), 7) == (7, 10, [:kept, :dropped, :kept])

  plan = Plan(marking([basics, archery, magic], [1], :must_be_kept))
  expect steps_of(plan) == "5:5, 10:14"
  expect result_at(plan, 7) == (5, 5, [:kept, :kept, :dropped])
}

test "a max_budget below the least budget is refused, with both numbers" {
  expect Plan(report(warning: :must_be_kept), 5) fails :max_budget_too_small(5, 12)
  expect Plan(report(warning: :must_be_shown), 6) fails :max_budget_too_small(6, 7)
  expect Plan(report(warning: :must_be_covered), 0) fails :max_budget_too_small(0, 2)
}

test "the least budget has to fit in an Int" {
  nodes: List<Node> = [Node { cost: largest, value: 1 }, Node { cost: 1, value: 1 }]
  expect Plan(marking(nodes, [0], :must_be_kept)).least_budget() == largest
  expect Plan(marking(nodes, [0, 1], :must_be_kept), each(0, largest)) fails :least_budget_too_large
  expect Plan(marking(nodes, [0], :must_be_kept), 0) fails :max_budget_too_small(0, largest)
}

test "a summary can cover a branch whose cost doesn't fit in an Int" {
  root = Node { cost: largest, value: 1, summary: Summary { cost: 3, value: 1 } }
  dear = Node { parent: 0, cost: largest, value: 9, mark: :must_be_covered }
  expect steps_of(Plan([root, dear, dear, dear])) == "3:1"
}

test "a result may be worth as little as an Int holds" {
  (bad, worst) = (Node { cost: 1, value: -1 }, Node { cost: 1, value: smallest })
  expect steps_of(Plan([bad, worst])) == "0:0"
  expect steps_of(Plan(marking([bad, worst], [0], :must_be_kept))) == "1:-1"

  plan = Plan(marking([bad, worst], [1], :must_be_kept))
  expect steps_of(plan) == "1:{smallest}"
  expect result_at(plan, 9) == (1, smallest, [:dropped, :kept])
}

test "a node's negative value counts once, whatever needs it" {
  root = Node { cost: 1, value: smallest, summary: Summary { cost: 1, value: smallest } }
  child = Node { parent: 0, cost: 1, value: 1 }
  expect steps_of(Plan(marking([root, child, child], [0, 1, 2], :must_be_kept)))
    == "3:{smallest + 2}"
}

test "the negative values of the marked nodes and their ancestors have to fit in an Int" {
  (bad, worst) = (Node { cost: 1, value: -1 }, Node { cost: 1, value: smallest })
  expect Plan(
    marking([bad, worst], [0, 1], :must_be_kept),
    each(0, largest),
  ) fails :values_too_negative
  expect Plan([bad, Node { ..worst, parent: 0, mark: each(Mark.all) }]) fails :values_too_negative

  // A summary counts even if a mark rules it out, and a positive value makes no room.
  good = Node { cost: 1, value: 9 }
  badly_summarized = Node { ..good, summary: Summary { cost: 1, value: -1 } }
  expect Plan(
    marking([good, badly_summarized, worst], [0, 1, 2], :must_be_kept)
  ) fails :values_too_negative
}

test "a malformed tree is refused first, then negative values, and then the least budget" {
  extreme = Node { cost: largest, value: smallest, mark: :must_be_kept }
  priceless = Node { cost: 1, value: largest }
  expect Plan([extreme, extreme]) fails :values_too_negative
  expect Plan([extreme, extreme, Node { ..extreme, parent: 7 }]) fails :bad_parent(2)
  expect Plan([extreme, extreme, Node { ..extreme, cost: -1 }]) fails :negative_cost(2)
  expect Plan([extreme, extreme, priceless, priceless]) fails :values_too_large
}

expect "{TreeError.values_too_negative}"
  == "the negative values of the marked nodes and their ancestors add up to less than {smallest}"

expect "{TreeError.least_budget_too_large}" == "the marks need a budget of more than {largest}"

expect "{TreeError.max_budget_too_small(5, 12)}"
  == "a max_budget of 5 is below the least budget that meets the marks, 12"

expect "{BudgetTooSmall { budget: 11, least_budget: 12 }}"
  == "a budget of 11 is below the least budget that meets the marks, 12"

test "a free child is kept as soon as what the marks leave can pay for its parent" {
  nodes: List<Node> = [
    Node { cost: 3, value: 2, mark: :must_be_kept },
    Node { cost: 10, value: 1 },
    Node { parent: 1, cost: 0, value: 5 },
    Node { parent: 1, cost: 1, value: 9 },
  ]

  expect steps_of(Plan(nodes, 12)) == "3:2"
  expect Plan(nodes, 12).trim(12).choices == [:kept, :dropped, :dropped, :dropped]
  expect steps_of(Plan(nodes, 13)) == "3:2, 13:8"
  expect Plan(nodes, 13).trim(13).choices == [:kept, :kept, :kept, :dropped]
  expect steps_of(Plan(nodes, 14)) == "3:2, 13:8, 14:17"
  expect Plan(nodes, 14).trim(14).choices == [:kept, :kept, :kept, :kept]
}
