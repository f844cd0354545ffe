// Times large trees of several shapes. Its arguments are a number of nodes and a budget.

import subtree { Plan }
import ./shapes { Shape, random_tree }

fn main() -> u8 {
  [some(size), some(budget)] = Env.args().map(arg => arg.to_int()) else {
    Log.line("usage: bench NODES BUDGET")
    return 2
  }

  for shape in Shape.all {
    nodes = random_tree(shape, size)
    start = Clock.monotonic()
    plan = Plan(nodes, budget)
    planned = Clock.monotonic()
    trimmed = plan.trim(budget)
    Console.print(
      "{shape}: {plan.steps().size} steps in {planned - start}, "
        + "{trimmed.parts.size} parts in {Clock.monotonic() - planned}"
    )
  }

  0
}
