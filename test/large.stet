// Runs trees that are too large for the ordinary tests, and whose answers are known by arithmetic.

import subtree { Node, Plan, Summary }
import ./support/trees { marking, withholding }

data WrongAnswer { tree: Text, cost: Int, value: Int, parts: Int }
data NotRefused { tree: Text }

fn check(name: Str, nodes: [Node], budget: Int, cost: Int, value: Int, parts: Int, spare: Int = 0) {
  trimmed = Plan(nodes, budget + spare).trim(budget)
  if (trimmed.cost, trimmed.value, trimmed.parts.size) != (cost, value, parts) {
    fail WrongAnswer {
      tree: name,
      cost: trimmed.cost,
      value: trimmed.value,
      parts: trimmed.parts.size,
    }
  }
}

fn check_refused(name: Str, nodes: [Node], budget: Int, least_budget: Int) {
  _ = Plan(nodes, budget) catch error {
    if error == :max_budget_too_small(budget, least_budget) { return }
    fail error
  }

  fail NotRefused { tree: name }
}

fn main() {
  // The first 50 nodes are kept, and the next one's summary stands in for the rest.
  chain = List.filled_by(1_000_000, index => Node {
    parent: if index == 0 { none } else { index - 1 },
    cost: 2,
    value: 3,
    summary: Summary { cost: 1, value: 1 },
  })

  check("chain", chain, budget: 101, cost: 101, value: 151, parts: 51)

  free_chain = chain.map(node => Node { ..node, cost: 0 })
  check("free chain", free_chain, budget: 0, cost: 0, value: 3_000_000, parts: 1_000_000)

  last = chain.size - 1
  covered = marking(chain, [last], :must_be_covered)
  check("covered chain", covered, budget: 100, cost: 99, value: 148, parts: 50, spare: 1)
  check_refused("covered chain", covered, budget: 0, least_budget: 1)

  shown = marking(chain, [last], :must_be_shown)
  check_refused("shown chain", shown, budget: 101, least_budget: 1_999_999)
  check(
    "shown chain",
    shown,
    budget: 1_999_999,
    cost: 1_999_999,
    value: 2_999_998,
    parts: 1_000_000,
  )

  // Walking up from each of these marks would take quadratic time.
  kept = chain.map(node => Node { ..node, mark: :must_be_kept })
  check("kept chain", kept, budget: 2_000_000, cost: 2_000_000, value: 3_000_000, parts: 1_000_000)

  // Every summary would stand in for the last node.
  check("withheld end", withholding(chain, [last]), budget: 101, cost: 100, value: 150, parts: 50)

  // Walking up or down from each of these nodes would take quadratic time too.
  withheld = free_chain.map(node => Node { ..node, is_withheld: true })
  check("withheld chain", withheld, budget: Int.max_value(), cost: 0, value: 0, parts: 0)

  // The nodes worth 5,000 to 9,999 are kept. The size of the unit of cost doesn't matter.
  unit = 1_000_000_000_000
  wide = List.filled_by(10_000, index => Node { cost: unit, value: index })
  check("wide", wide, budget: 5000 * unit + 7, cost: 5000 * unit, value: 37_497_500, parts: 5000)
}
