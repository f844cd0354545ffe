import ./tree { Summary }
import ./marks
import ./bans

// Each of these trees is given in the order of its outline.
fn limits_of(nodes: [Node], max_budget: Int) -> List<Int> {
  outline = Outline.as_given(nodes)
  open = options.find_options(nodes, marks.find_minimums(nodes), bans.find_bans(nodes))
  find_limits(nodes, outline, open, max_budget)
}

test "a node's cost comes off its descendants' limits, and not its siblings'" {
  nodes: List<Node> = [
    Node { cost: 60, value: 1 },
    Node { parent: 0, cost: 30, value: 1 },
    Node { parent: 1, cost: Int.max_value(), value: 1 },
    Node { parent: 2, cost: 1, value: 1 },
    Node { parent: 0, cost: 1, value: 1 },
  ]

  expect limits_of(nodes, 100) == [100, 40, 10, 0, 40, 100]
}

test "the cheapest way to meet a mark comes off the limits after it" {
  node = Node { cost: 30, value: 1, summary: Summary { cost: 5, value: 1 } }
  expect limits_of([Node { ..node, mark: :must_be_kept }, node], 100) == [100, 70, 70]
  expect limits_of([Node { ..node, mark: :must_be_shown }, node], 100) == [100, 95, 95]
}

test "nothing is left inside a withheld branch" {
  nodes: List<Node> = [
    Node { cost: 1, value: 1, is_withheld: true },
    Node { parent: 0, cost: 1, value: 1 },
  ]

  expect limits_of(nodes, 100) == [100, 0, 100]
}
