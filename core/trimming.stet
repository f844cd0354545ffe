// Follows a solution's decisions down the outline, to get the trimmed tree for one budget.

import ./outline { Outline }
import ./tables { Decision, choice_at }
import ./tree { Choice, Node }

pub data Trimmed {
  cost: Int,
  value: Int,
  // What became of each node, by its index.
  choices: List<Choice>,
  // What's left of the tree, in the order of an outline.
  parts: List<Part>,
}

// A node that's left, or its summary. `index` is the node's in the given tree, and a root's `depth`
// is 0.
pub data Part { index: Int, depth: Int, is_summary: Bool }

pub fn trim(nodes: [Node], outline: Outline, decisions: [List<Decision>], budget: Int) -> Trimmed {
  var choices = List.filled(nodes.size, Choice.dropped)
  var cost = 0, value = 0, line = 0
  var parts = List<Part>()
  while line < nodes.size {
    index = outline.order[line]
    span = outline.spans[index]
    choice = choice_at(decisions[line], budget - cost)
    choices[index] = choice
    cost += nodes[index].cost_if(choice)
    value += nodes[index].value_if(choice)
    if choice != :dropped {
      parts.push(Part { index, depth: outline.depths[index], is_summary: choice == :summarized })
    }

    line = if choice == :kept { line + 1 } else { span.end }
  }

  Trimmed { cost, value, choices, parts }
}
