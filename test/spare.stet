// Checks that planning is quick and small when little of a large budget is left to spare. No answer
// would show it if it weren't, so each tree is planned under limits. All are tried, and the script
// fails if any goes over.

import subtree { Mark, Node, Plan, Step, Summary }
import tasks

// These trees take at most about 30 MB and 0.1 s.
const limits = tasks.Limits { memory: 100_000_000, cpu: :total(2s) }

data Case { name: Text, nodes: List<Node>, max_budget: Int, steps: List<Step> }

fn Case.passes(self) -> Bool {
  plan = tasks.isolated(limits, () => Plan(@nodes, @max_budget)) catch tasks.StopReport(report) {
    Console.print("{@name}: {report}")
    return false
  }

  if plan.steps() != @steps { Console.print("{@name}: wrong steps") }
  plan.steps() == @steps
}

fn sections(count: Int, parent: Int?, mark: Mark? = none) -> List<Node> {
  List.filled_by(count, at => Node {
    parent,
    cost: 1 + 37 * at % 100,
    value: 1 + 7919 * at % 1000,
    mark,
  })
}

// A table for these doubles with each node, until it reaches the budget.
fn doubling(parent: Int?) -> List<Node> {
  List.filled_by(26, bit => Node { parent, cost: 1 << bit, value: 1 << bit })
}

// What 100 buys of 20,000 sections, on top of `base`. The best buys cost 1 and are worth 901, 801
// and so on, with 20 of each.
fn section_steps(base: Step) -> List<Step> {
  List.filled_by(101, count => Step {
    budget: base.budget + count,
    value: base.value + List.filled_by(count, at => 901 - at / 20 * 100).sum(),
  })
}

fn rising_by_one(base: Step, count: Int) -> List<Step> {
  List.filled_by(count, at => Step { budget: base.budget + at, value: base.value + at })
}

fn required_cases() -> List<Case> {
  root = Node { cost: 1, value: 1 }
  steps = section_steps(Step { budget: 1_010_001, value: 10_010_001 })
  var cases = List<Case>()
  for mark in Mark.all {
    (required, optional) = (sections(20_000, parent: 0, mark), sections(20_000, parent: 0))
    alternating = List.filled_by(20_000, at => [required[at], optional[at]]).flat_map(pair => pair)
    orders = [
      ("first", required + optional),
      ("last", optional + required),
      ("alternating", alternating),
    ]
    for (order, children) in take orders {
      cases.push(Case {
        name: "{mark} {order}",
        nodes: [root] + children,
        max_budget: 1_010_101,
        steps,
      })
    }
  }

  cases.push(Case {
    name: "covered by the root's summary",
    nodes: [Node { ..root, summary: Summary { cost: 5, value: 3 } }]
      + sections(20_000, parent: 0, mark: :must_be_covered)
      + sections(20_000, parent: 0),
    max_budget: 1_010_101,
    steps: [Step { budget: 5, value: 3 }] + steps,
  })

  cases.push(Case {
    name: "doubling after a required root",
    nodes: [Node { cost: 1_000_000_000, value: 1, mark: :must_be_kept }] + doubling(parent: none),
    max_budget: 1_000_000_100,
    steps: rising_by_one(Step { budget: 1_000_000_000, value: 1 }, 101),
  })

  cases
}

fn dear_ancestor_cases() -> List<Case> {
  nothing = Step { budget: 0, value: 0 }
  chapter = Node { parent: 0, cost: 2_000_000, value: 1, summary: Summary { cost: 50, value: 5 } }
  chain = List.filled_by(100, at => Node {
    parent: if at == 0 { none } else { at - 1 },
    cost: 9999,
    value: 1,
  })

  [
    Case {
      name: "a chapter that can't fit",
      nodes: [Node { cost: 1, value: 1 }, chapter] + sections(40_000, parent: 1),
      max_budget: 1_000_000,
      steps: [nothing, Step { budget: 1, value: 1 }, Step { budget: 51, value: 6 }],
    },
    Case {
      name: "doubling under a root that can't fit",
      nodes: [Node { cost: 10_000_000_000, value: 1 }] + doubling(parent: 0),
      max_budget: 1_000_000_000,
      steps: [nothing],
    },
    Case {
      name: "a root that just fits",
      nodes: [Node { cost: 999_900, value: 1 }] + sections(20_000, parent: 0),
      max_budget: 1_000_000,
      steps: [nothing] + section_steps(Step { budget: 999_900, value: 1 }),
    },
    Case {
      name: "a chain that just fits",
      nodes: chain + sections(20_000, parent: 99),
      max_budget: 1_000_000,
      steps: List.filled_by(100, count => Step { budget: count * 9999, value: count })
        + section_steps(Step { budget: 999_900, value: 100 }),
    },
  ]
}

fn main() -> u8 {
  var failed = 0
  for case in required_cases() + dear_ancestor_cases() {
    if not case.passes() { failed += 1 }
  }

  if failed == 0 { 0 } else { 1 }
}
