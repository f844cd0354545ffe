// Proves that no way of trimming a tree is worth more than the search finds. None of this is
// compiled.

import ./outline { Outline }
import ./rules { change_one, is_allowed, total_cost, total_value }
import ./search { best_from, best_with }
import ./tree { Choice, Node }

pub proof fn nothing_is_better(nodes: [Node], outline: Outline, choices: [Choice], budget: Int) {
  require outline.fits(nodes), is_allowed(nodes, choices), total_cost(nodes, choices) <= budget
  claim budget >= 0 and total_value(nodes, choices) <= best_from(nodes, outline, 0, budget)

  nothing_is_better_from(nodes, outline, choices, 0, budget)
}

// What's left of an allowed way once the nodes before `line` have been set aside.
spec fn is_allowed_from(nodes: [Node], outline: Outline, choices: [Choice], line: Int) -> Bool {
  require outline.fits(nodes)

  choices.size == nodes.size and every index, node in nodes {
    if choices[index] != :dropped {
      outline.spans[index].start >= line
        and node.offers(choices[index])
        and if node.parent is some(parent) and outline.spans[parent].start >= line {
          choices[parent] == :kept
        }
    }
  }
}

// The search has tried whatever `choices` does with this line's node, so that node is set aside,
// and the rest follows by induction.
proof fn nothing_is_better_from(
  nodes: [Node],
  outline: Outline,
  choices: [Choice],
  line: Int,
  budget: Int,
) {
  require outline.fits(nodes), 0 <= line <= nodes.size
  require is_allowed_from(nodes, outline, choices, line), total_cost(nodes, choices) <= budget
  claim budget >= 0 and total_value(nodes, choices) <= best_from(nodes, outline, line, budget)
  decreases nodes.size - line

  if line < nodes.size {
    index = outline.order[line]
    choice = choices[index]
    following = if choice == :kept { line + 1 } else { outline.spans[index].end }
    prove every skipped in line + 1..following { choices[outline.order[skipped]] == :dropped }

    rest = choices.with_item_at(index, :dropped)
    change_one(nodes, choices, index, :dropped)
    nothing_is_better_from(nodes, outline, rest, following, budget - nodes[index].price(choice))
  } else {
    prove every index in 0..nodes.size { choices[index] == :dropped }
  }
}
