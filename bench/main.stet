// Times large trees of several shapes. Its arguments are a number of nodes and a budget.

import random
import subtree { Node, Plan, Summary }

type Shape = flat | bushy | chain | comb

fn parent_in(shape: Shape, index: Int, edit rng: random.Rng) -> Int? {
  if index == 0 { return none }
  match shape {
    :flat => 0
    :bushy => rng.below(index)
    :chain => index - 1
    // Each node on the spine has the next one and then a leaf, which is the hardest shape on
    // memory.
    :comb => max(0, (index - 1) / 2 * 2 - 1)
  }
}

fn random_tree(shape: Shape, size: Int) -> List<Node> {
  var rng = random.new(1)
  List.filled_by(size, index => Node {
    parent: parent_in(shape, index, edit rng),
    cost: 1 + rng.below(100),
    value: rng.below(1000),
    summary: Summary { cost: 1 + rng.below(20), value: rng.below(200) },
  })
}

fn main() -> u8 {
  [some(size), some(budget)] = Env.args().map(arg => arg.to_int()) else {
    Log.line("usage: bench NODES BUDGET")
    return 2
  }

  for shape in Shape.all {
    nodes = random_tree(shape, size)
    start = Clock.monotonic()
    plan = Plan(nodes, budget)
    planned = Clock.monotonic()
    trimmed = plan.trim(budget)
    Console.print(
      "{shape}: {plan.steps().size} steps in {planned - start}, "
        + "{trimmed.parts.size} parts in {Clock.monotonic() - planned}"
    )
  }

  0
}
