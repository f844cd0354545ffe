import subtree { BudgetTooSmall, Choice, Mark, Node, Plan, Summary, TreeError, Trimmed }
import ../test/support/trees { marking, withholding }
import ./answers { result_at, steps_of }

const largest = Int.max_value()
const smallest = Int.min_value()

// The indexes of the report's sections. Node 2 is Staff, which has Salaries and Hiring.
const report = 0
const findings = 1
const salaries = 3
const bonuses = 4
const hiring = 5

fn report_without(withheld: [Int]) -> List<Node> {
  nodes: List<Node> = [
    Node { cost: 4, value: 1, summary: Summary { cost: 2, value: 3 } },
    Node { parent: 0, cost: 3, value: 6, summary: Summary { cost: 1, value: 2 } },
    Node { parent: 0, cost: 2, value: 2, summary: Summary { cost: 1, value: 4 } },
    Node { parent: 2, cost: 3, value: 9, summary: Summary { cost: 1, value: 5 } },
    Node { parent: 3, cost: 1, value: 8 },
    Node { parent: 2, cost: 4, value: 5, summary: Summary { cost: 2, value: 3 } },
  ]

  withholding(nodes, withheld)
}

test "nothing is withheld unless I say so" {
  expect steps_of(Plan(report_without([])))
    == "0:0, 2:3, 5:5, 6:7, 7:8, 8:11, 9:12, 10:20, 11:22, 12:23, 13:26, 15:29, 17:31"
}

test "a withheld branch is dropped, and its sibling may still be summarized" {
  sections: List<Int> = [salaries, bonuses]
  plan = Plan(report_without(sections.first_items(each(1, 2))))
  expect steps_of(plan) == "0:0, 4:1, 5:3, 7:7, 9:9, 11:12, 13:14"
  expect plan.trim(3).choices == List.filled(6, Choice.dropped)
  expect result_at(plan, 11) == (11, 12, [:kept, :kept, :kept, :dropped, :dropped, :summarized])
}

test "the ancestors of a withheld node may be kept, but not summarized" {
  plan = Plan(report_without([bonuses]))
  expect steps_of(plan) == "0:0, 4:1, 5:3, 7:7, 9:12, 10:14, 11:15, 12:18, 14:21, 16:23"
  expect plan.trim(10).choices == [:kept, :summarized, :kept, :kept, :dropped, :dropped]
}

test "a branch with nothing withheld may be summarized" {
  plan = Plan(report_without([findings]))
  expect steps_of(plan) == "0:0, 4:1, 5:5, 7:8, 9:12, 10:20, 12:23, 14:25"
  expect plan.trim(5).choices == [:kept, :dropped, :summarized, :dropped, :dropped, :dropped]
  expect result_at(plan, 20) == (14, 25, [:kept, :dropped, :kept, :kept, :kept, :kept])
}

test "a root may be withheld" {
  plan = Plan(report_without([report]))
  expect steps_of(plan) == "0:0"
  expect plan.next_step(0) is none
  expect plan.trim(20)
    == Trimmed { cost: 0, value: 0, choices: List.filled(6, Choice.dropped), parts: [] }
}

test "a free node that's withheld is dropped, but counts toward the size of its branch" {
  root = Node { cost: 1, value: 1 }
  plan = Plan([root, Node { parent: 0, cost: 0, value: 0, is_withheld: true }, root])
  expect plan.trim(1).choices == [:dropped, :dropped, :kept]
  expect plan.trim(2).choices == [:kept, :dropped, :kept]
}

test "a summary above a withheld node can't cover a marked one, so the least budget rises" {
  expect Plan(marking(report_without([]), [hiring], :must_be_covered)).least_budget() == 2

  nodes = marking(report_without([salaries]), [hiring], :must_be_covered)
  plan = Plan(nodes)
  expect steps_of(plan) == "8:6, 9:8, 11:12, 13:14"
  expect plan.trim(8).choices == [:kept, :dropped, :kept, :dropped, :dropped, :summarized]
  expect plan.trim(7) fails BudgetTooSmall { budget: 7, least_budget: 8 }
  expect Plan(nodes, 7) fails :max_budget_too_small(7, 8)
}

test "withholding can make the least budget too large for an Int" {
  nodes: List<Node> = [
    Node { cost: largest, value: 1, summary: Summary { cost: 3, value: 1 } },
    Node { parent: 0, cost: 1, value: 1, mark: :must_be_covered },
    Node { parent: 0, cost: 1, value: 1 },
  ]

  expect Plan(nodes).least_budget() == 3
  expect Plan(withholding(nodes, [2])) fails :least_budget_too_large
}

test "a fault in a withheld branch is still refused" {
  nodes = report_without([salaries])
  secret = nodes[bonuses]
  expect Plan(nodes[..4] + [Node { ..secret, cost: -1 }] + nodes[5..]) fails :negative_cost(4)
  expect Plan(nodes + [Node { ..secret, value: largest }]) fails :values_too_large
  expect Plan(nodes + [Node { ..secret, parent: 9, is_withheld: true }]) fails :bad_parent(6)
}

test "a mark on or below a withheld node is refused, and the first such node is named" {
  nodes = marking(report_without([salaries]), [bonuses], each(Mark.all))
  expect Plan(nodes) fails :marked_but_withheld(4)
  expect Plan(marking(nodes, [salaries], each(Mark.all))) fails :marked_but_withheld(3)
}

test "a withheld mark is refused after faults and negative values, and before the least budget" {
  dear = Node { cost: largest, value: -1, mark: :must_be_kept }
  withheld = Node { ..dear, is_withheld: true }
  expect Plan([withheld, Node { cost: -1, value: 1 }]) fails :negative_cost(1)
  expect Plan([withheld, Node { ..dear, value: smallest }]) fails :values_too_negative
  expect Plan([dear, dear, withheld]) fails :marked_but_withheld(2)
  expect Plan([dear, withheld], 0) fails :marked_but_withheld(1)
}

test "a mark below a withheld node is refused even if nothing fits in the budget" {
  nodes: List<Node> = [
    Node { cost: 1, value: 1 },
    Node { parent: 0, cost: 1, value: 1, is_withheld: true },
    Node { parent: 1, cost: 1, value: 1, mark: :must_be_covered },
  ]

  expect Plan(nodes, 0) fails :marked_but_withheld(2)
}

expect "{TreeError.marked_but_withheld(4)}"
  == "node 4 has a mark, but it or an ancestor is withheld"
