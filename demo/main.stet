// Fits a report into three different numbers of words.

import subtree { Node, Plan, Summary }

// The package only sees the nodes. Its answers give their indexes, which find the titles here.
const report: List<(Text, Node)> = [
  ("Outage report", Node { cost: 20, value: 10, summary: Summary { cost: 15, value: 25 } }),
  (
    "What happened",
    Node { parent: 0, cost: 30, value: 15, summary: Summary { cost: 25, value: 30 } },
  ),
  ("Timeline", Node { parent: 1, cost: 180, value: 25, summary: Summary { cost: 40, value: 12 } }),
  ("Root cause", Node { parent: 1, cost: 90, value: 60 }),
  ("Next steps", Node { parent: 0, cost: 10, value: 5, summary: Summary { cost: 20, value: 25 } }),
  ("Fixes", Node { parent: 4, cost: 70, value: 45 }),
  ("New alerts", Node { parent: 4, cost: 50, value: 20 }),
  ("Raw logs", Node { parent: 0, cost: 400, value: 5 }),
]

fn print_trimmed(plan: Plan, budget: Int) {
  trimmed = plan.trim(budget)
  Console.print("Within {budget} words: {trimmed.cost} used, worth {trimmed.value}")
  for part in trimmed.parts {
    (title, _) = report[part.index]
    note = if part.is_summary { " (summary)" } else { "" }
    Console.print("{"  ".repeat(part.depth + 1)}{title}{note}")
  }

  if plan.next_step(budget) is some(step) {
    Console.print("{step.budget} words would be worth {step.value}.")
  }
}

fn main() {
  plan = Plan(report.map(((_, node)) => node))
  for budget in [30, 100, 280] {
    print_trimmed(plan, budget)
    Console.print("")
  }

  Console.print("It gets better at {plan.steps()[1..].map(step => step.budget)} words.")
}
