import subtree { Mark, Node, Plan, Summary, TreeError }
import ../core/samples { withholding }

const largest = Int.max_value()
const smallest = Int.min_value()

type Section = report | findings | staff | salaries | bonuses | hiring

fn report_without(withheld: [Section]) -> List<Node> {
  nodes: List<Node> = [
    Node { cost: 4, value: 1, summary: Summary { cost: 2, value: 3 } },
    Node { parent: 0, cost: 3, value: 6, summary: Summary { cost: 1, value: 2 } },
    Node { parent: 0, cost: 2, value: 2, summary: Summary { cost: 1, value: 4 } },
    Node { parent: 2, cost: 3, value: 9, summary: Summary { cost: 1, value: 5 } },
    Node { parent: 3, cost: 1, value: 8 },
    Node { parent: 2, cost: 4, value: 5, summary: Summary { cost: 2, value: 3 } },
  ]

  withholding(nodes, withheld.map(section => Int(section)))
}

fn marking(take nodes: List<Node>, section: Section, mark: Mark) -> List<Node> {
  nodes[Int(section)].mark = mark
  nodes
}

test "a fault in a withheld branch is still refused" {
  nodes = report_without([:salaries])
  bonuses = nodes[4]
  expect Plan(nodes[..4] + [Node { ..bonuses, cost: -1 }] + nodes[5..]) fails :negative_cost(4)
  expect Plan(nodes + [Node { ..bonuses, value: largest }]) fails :values_too_large
  expect Plan(nodes + [Node { ..bonuses, parent: 9, is_withheld: true }]) fails :bad_parent(6)
}

test "a mark on or below a withheld node is refused, and the first such node is named" {
  nodes = marking(report_without([:salaries]), :bonuses, each(Mark.all))
  expect Plan(nodes) fails :marked_but_withheld(4)
  expect Plan(marking(nodes, :salaries, each(Mark.all))) fails :marked_but_withheld(3)
}

test "a withheld mark is refused after faults and negative values, and before the least budget" {
  dear = Node { cost: largest, value: -1, mark: :must_be_kept }
  withheld = Node { ..dear, is_withheld: true }
  expect Plan([withheld, Node { cost: -1, value: 1 }]) fails :negative_cost(1)
  expect Plan([withheld, Node { ..dear, value: smallest }]) fails :values_too_negative
  expect Plan([dear, dear, withheld]) fails :marked_but_withheld(2)
  expect Plan([dear, withheld], 0) fails :marked_but_withheld(1)
}

expect "{TreeError.marked_but_withheld(4)}"
  == "node 4 has a mark, but it or an ancestor is withheld"
