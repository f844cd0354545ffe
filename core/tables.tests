import ./tree { Summary }

fn table_of(pairs: [(Int, Int)]) -> List<Step> {
  pairs.map(((budget, value)) => Step { budget, value })
}

const nothing = table_of([(0, 0)])

const keep_only = Options { may_keep: true, may_summarize: false, may_drop: false }
const keep_or_drop = Options { ..keep_only, may_drop: true }
const keep_or_summarize = Options { ..keep_only, may_summarize: true }
const any_choice = Options { ..keep_or_drop, may_summarize: true }

test "a node is dropped, then summarized and then kept as the budget grows" {
  node = Node { cost: 10, value: 8, summary: Summary { cost: 2, value: 3 } }
  combined = combine(node, any_choice, nothing, nothing, 99)
  expect combined.steps == table_of([(0, 0), (2, 3), (10, 8)])
  expect [1, 2, 9, 10].map(budget => step_at(combined.steps, budget).value) == [0, 3, 3, 8]
  expect [1, 2, 9, 10].map(budget => choice_at(combined.decisions, budget))
    == [:dropped, :summarized, :summarized, :kept]
}

test "a node with a drawback is only kept once its children make up for it" {
  combined = combine(
    Node { cost: 1, value: -2 },
    keep_or_drop,
    table_of([(0, 0), (1, 1), (4, 7)]),
    nothing,
    99,
  )
  expect combined.steps == table_of([(0, 0), (5, 5)])
}

test "a table goes up to the largest budget and no further" {
  node = Node { cost: 3, value: 5 }
  rest = table_of([(0, 0), (2, 1)])
  expect combine(node, keep_or_drop, rest, rest, 5).steps
    == table_of([(0, 0), (2, 1), (3, 5), (5, 6)])
  expect combine(node, keep_or_drop, rest, rest, 4).steps == table_of([(0, 0), (2, 1), (3, 5)])
}

test "costs whose sum doesn't fit in an Int are just too dear" {
  largest = Int.max_value()
  rest = table_of([(0, 0), (largest - 1, 1)])
  combined = combine(Node { cost: largest, value: 2 }, keep_or_drop, rest, rest, largest)
  expect combined.steps == table_of([(0, 0), (largest - 1, 1), (largest, 2)])
}

test "a table starts at the first budget that covers one of the node's options" {
  node = Node { cost: 10, value: -1, summary: Summary { cost: 2, value: -3 } }
  expect combine(node, keep_or_summarize, nothing, nothing, 99).steps
    == table_of([(2, -3), (10, -1)])
  expect combine(node, keep_only, nothing, nothing, 99).steps == table_of([(10, -1)])
  expect combine(node, keep_only, nothing, nothing, 9).steps.is_empty()
}
