// Runs trees that are too large for the ordinary tests, and whose answers are known by arithmetic.

import subtree { Node, Plan, Summary }

data WrongAnswer { tree: Text, cost: Int, value: Int, parts: Int }

fn check(name: Str, nodes: [Node], budget: Int, cost: Int, value: Int, parts: Int) {
  trimmed = Plan(nodes, budget).trim(budget)
  if (trimmed.cost, trimmed.value, trimmed.parts.size) != (cost, value, parts) {
    fail WrongAnswer {
      tree: name,
      cost: trimmed.cost,
      value: trimmed.value,
      parts: trimmed.parts.size,
    }
  }
}

fn main() {
  // The first 50 nodes are kept, and the next one's summary stands in for the rest.
  chain = List.filled_by(1_000_000, index => Node {
    parent: if index == 0 { none } else { index - 1 },
    cost: 2,
    value: 3,
    summary: Summary { cost: 1, value: 1 },
  })

  check("chain", chain, budget: 101, cost: 101, value: 151, parts: 51)

  free_chain = chain.map(node => Node { ..node, cost: 0 })
  check("free chain", free_chain, budget: 0, cost: 0, value: 3_000_000, parts: 1_000_000)

  // The nodes worth 5,000 to 9,999 are kept. The size of the unit of cost doesn't matter.
  unit = 1_000_000_000_000
  wide = List.filled_by(10_000, index => Node { cost: unit, value: index })
  check("wide", wide, budget: 5000 * unit + 7, cost: 5000 * unit, value: 37_497_500, parts: 5000)
}
