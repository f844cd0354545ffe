import ./tree { Mark }

fn chain_of(marks: [Mark?]) -> List<Node> {
  List.filled_by(marks.size, index => Node {
    parent: if index == 0 { none } else { index - 1 },
    cost: 1,
    value: 1,
    mark: marks[index],
  })
}

test "a mark binds its node and its ancestors, and not its children" {
  expect find_minimums(chain_of([none, none, :must_be_kept, none]))
    == [:kept, :kept, :kept, :dropped]
  expect find_minimums(chain_of([none, none, :must_be_shown, none]))
    == [:kept, :kept, :summarized, :dropped]
  expect find_minimums(chain_of([none, none, :must_be_covered, none]))
    == [:summarized, :summarized, :summarized, :dropped]
}

test "a weaker mark doesn't undo a stronger one" {
  expect find_minimums(chain_of([:must_be_covered, :must_be_shown])) == [:kept, :summarized]
  expect find_minimums(chain_of([:must_be_kept, :must_be_covered])) == [:kept, :summarized]

  siblings = chain_of([none, :must_be_covered, :must_be_shown, :must_be_covered, none])
    .map(node => Node { ..node, parent: node.parent.map(_ => 0) })
  expect find_minimums(siblings) == [:kept, :summarized, :summarized, :summarized, :dropped]
}
