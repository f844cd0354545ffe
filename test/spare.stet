// Checks that planning is quick and small when little of a large budget is left to spare.

import subtree { Mark, Node, Plan, Step, Summary }
import tasks
import ./support/trees { doubling }
import ./support/trials { Trial }

// These trees take at most about 30 MB and 0.1 s.
const limits = tasks.Limits { memory: 100_000_000, cpu: :total(2s) }

fn sections(count: Int, parent: Int?, mark: Mark? = none) -> List<Node> {
  List.filled_by(count, at => Node {
    parent,
    cost: 1 + 37 * at % 100,
    value: 1 + 7919 * at % 1000,
    mark,
  })
}

// What 100 buys of 20,000 sections, on top of `base`. The best buys cost 1 and are worth 901, 801
// and so on, with 20 of each.
fn section_steps(base: Step) -> List<Step> {
  List.filled_by(101, count => Step {
    budget: base.budget + count,
    value: base.value + List.filled_by(count, at => 901 - at / 20 * 100).sum(),
  })
}

fn rising_by_one(base: Step, count: Int) -> List<Step> {
  List.filled_by(count, at => Step { budget: base.budget + at, value: base.value + at })
}

fn required_trials() -> List<Trial> {
  root = Node { cost: 1, value: 1 }
  steps = section_steps(Step { budget: 1_010_001, value: 10_010_001 })
  var all = List<Trial>()
  for mark in Mark.all {
    (required, optional) = (sections(20_000, parent: 0, mark), sections(20_000, parent: 0))
    alternating = List.filled_by(20_000, at => [required[at], optional[at]]).flat_map(pair => pair)
    orders = [
      ("first", required + optional),
      ("last", optional + required),
      ("alternating", alternating),
    ]
    for (order, children) in take orders {
      all.push(Trial {
        name: "{mark} {order}",
        nodes: [root] + children,
        max_budget: 1_010_101,
        steps,
      })
    }
  }

  all.push(Trial {
    name: "covered by the root's summary",
    nodes: [Node { ..root, summary: Summary { cost: 5, value: 3 } }]
      + sections(20_000, parent: 0, mark: :must_be_covered)
      + sections(20_000, parent: 0),
    max_budget: 1_010_101,
    steps: [Step { budget: 5, value: 3 }] + steps,
  })

  all.push(Trial {
    name: "doubling after a required root",
    nodes: [Node { cost: 1_000_000_000, value: 1, mark: :must_be_kept }]
      + doubling(26, parent: none),
    max_budget: 1_000_000_100,
    steps: rising_by_one(Step { budget: 1_000_000_000, value: 1 }, 101),
  })

  all
}

fn dear_ancestor_trials() -> List<Trial> {
  nothing = Step { budget: 0, value: 0 }
  chapter = Node { parent: 0, cost: 2_000_000, value: 1, summary: Summary { cost: 50, value: 5 } }
  chain = List.filled_by(100, at => Node {
    parent: if at == 0 { none } else { at - 1 },
    cost: 9999,
    value: 1,
  })

  [
    Trial {
      name: "a chapter that can't fit",
      nodes: [Node { cost: 1, value: 1 }, chapter] + sections(40_000, parent: 1),
      max_budget: 1_000_000,
      steps: [nothing, Step { budget: 1, value: 1 }, Step { budget: 51, value: 6 }],
    },
    Trial {
      name: "doubling under a root that can't fit",
      nodes: [Node { cost: 10_000_000_000, value: 1 }] + doubling(26, parent: 0),
      max_budget: 1_000_000_000,
      steps: [nothing],
    },
    Trial {
      name: "a root that just fits",
      nodes: [Node { cost: 999_900, value: 1 }] + sections(20_000, parent: 0),
      max_budget: 1_000_000,
      steps: [nothing] + section_steps(Step { budget: 999_900, value: 1 }),
    },
    Trial {
      name: "a chain that just fits",
      nodes: chain + sections(20_000, parent: 99),
      max_budget: 1_000_000,
      steps: List.filled_by(100, count => Step { budget: count * 9999, value: count })
        + section_steps(Step { budget: 999_900, value: 100 }),
    },
  ]
}

fn main() -> u8 {
  trials.run(required_trials() + dear_ancestor_trials(), limits)
}
