import /test/support/trees { withholding }

// A chain of five, with a second child of node 1, and a second root.
const parents: List<Int?> = [none, 0, 1, 2, 3, 1, none]
const forest = parents.map(parent => Node { parent, cost: 1, value: 1 })

test "a withheld node bans its branch and the summaries above it, and nothing beside it" {
  expect find_bans(withholding(forest, [2]))
    == [:summary, :summary, :everything, :everything, :everything, :unbanned, :unbanned]
}

test "a node between two withheld ones is banned altogether" {
  expect find_bans(withholding(forest, [1, 3])) == find_bans(withholding(forest, [1]))
}
