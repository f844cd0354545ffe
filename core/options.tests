import ./tree { Summary }

const plain = Node { cost: 2, value: 2 }
const with_summary = Node { ..plain, summary: Summary { cost: 1, value: 1 } }

fn open_to_root(nodes: [Node]) -> List<Choice> {
  found = find_options(nodes, marks.find_minimums(nodes), bans.find_bans(nodes))[0]
  is_open = [found.may_keep, found.may_summarize, found.may_drop]
  Choice.all.filter(choice => is_open[Int(choice)])
}

test "only a node with a summary may be summarized" {
  expect open_to_root([with_summary]) == [:kept, :summarized, :dropped]
  expect open_to_root([plain]) == [:kept, :dropped]
}

test "marks and withheld nodes each take choices away" {
  covered = Node { ..plain, parent: 0, mark: :must_be_covered }
  withheld = Node { ..plain, parent: 0, is_withheld: true }
  expect open_to_root([with_summary, covered]) == [:kept, :summarized]
  expect open_to_root([with_summary, withheld]) == [:kept, :dropped]
  expect open_to_root([with_summary, covered, withheld]) == [:kept]
  expect open_to_root([Node { ..with_summary, is_withheld: true }]) == [:dropped]
}
