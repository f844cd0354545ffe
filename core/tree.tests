const root = Node { cost: 1, value: 1 }

test "no nodes, several roots, free nodes and negative values are all accepted" {
  check([])
  check([root, root, Node { parent: 0, cost: 0, value: Int.min_value() }])
}

test "a parent has to be an earlier node" {
  child = Node { parent: each(-1, 1, 2, 99), cost: 1, value: 1 }
  expect check([root, child, root]) fails :bad_parent(1)
}

test "a cost can't be negative" {
  expect check([root, Node { cost: -1, value: 1 }]) fails :negative_cost(1)
  expect check([Node { ..root, summary: Summary { cost: -1, value: 1 } }]) fails :negative_cost(0)
}

test "the values have to fit in an Int together" {
  largest = Int.max_value()
  check([root, Node { cost: 1, value: largest - 1 }])
  expect check([root, Node { cost: 1, value: largest }]) fails :values_too_large

  summarized = Node { ..root, summary: Summary { cost: 0, value: largest } }
  expect check([root, summarized]) fails :values_too_large

  // A node counts once, but its summary counts along with its children.
  check([summarized])
  expect check([summarized, Node { ..root, parent: 0 }]) fails :values_too_large

  // A negative value makes no room, since its node may be dropped.
  expect check([Node { cost: 1, value: -9 }, root, summarized]) fails :values_too_large
}

test "the first node at fault is the one that's named" {
  orphan = Node { parent: 9, cost: 1, value: 1 }
  negative = Node { cost: -1, value: 1 }
  expect check([root, orphan, negative, orphan]) fails :bad_parent(1)
  expect check([root, negative, orphan, negative]) fails :negative_cost(1)

  priceless = Node { cost: 1, value: Int.max_value() }
  expect check([root, priceless, orphan, negative]) fails :values_too_large
  expect check([root, orphan, priceless]) fails :bad_parent(1)
}

expect "{TreeError.negative_cost(3)}" == "node 3 or its summary has a negative cost"
expect "{TreeError.values_too_large}" == "the values add up to more than 9223372036854775807"
expect "{TreeError.bad_parent(3)}" == "the parent of node 3 isn't an earlier node"
