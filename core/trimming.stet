// Follows a solution's decisions down the outline, to get the trimmed tree for one budget.

import ./outline { Outline }
import ./rules { is_allowed, total_cost, total_value }
import ./search { are_best, best_from }
import ./tables { Decision, choice_at }
import ./tree { Choice, Node }

pub data Trimmed {
  cost: Int,
  value: Int,
  // What became of each node, by its index.
  choices: List<Choice>,
  // What's left of the tree, in the order of an outline.
  parts: List<Part>,
}

// A node that's left, or its summary. `index` is the node's in the given tree, and a root's `depth`
// is 0.
pub data Part { index: Int, depth: Int, is_summary: Bool }

pub fn choose(
  nodes: [Node],
  outline: Outline,
  decisions: [List<Decision>],
  budget: Int,
) -> List<Choice> {
  proved require budget >= 0, are_best(nodes, outline, decisions, budget)
  claim is_allowed(nodes, result)
  claim total_cost(nodes, result) <= budget
  claim total_value(nodes, result) == best_from(nodes, outline, 0, budget)

  var choices = List.filled(nodes.size, Choice.dropped)
  var left = budget, line = 0
  while line < nodes.size {
    invariant 0 <= line <= nodes.size and 0 <= left <= budget
    invariant is_allowed(nodes, choices)
    invariant every other, span in outline.spans {
      (if span.start >= line { choices[other] == :dropped })
        and if span.start < line < span.end { choices[other] == :kept }
    }

    invariant total_cost(nodes, choices) + left == budget
    invariant total_value(nodes, choices) + best_from(nodes, outline, line, left)
      == best_from(nodes, outline, 0, budget)

    index = outline.order[line]
    choice = choice_at(decisions[line], left)
    proof rules.change_one(nodes, choices, index, choice)
    choices[index] = choice
    left -= nodes[index].cost_if(choice)
    line = if choice == :kept { line + 1 } else { outline.spans[index].end }
  }

  choices
}

// The parts are just the nodes that weren't dropped, each once and each after its parent.
pub spec fn are_parts_of(nodes: [Node], choices: [Choice], parts: [Part]) -> Bool {
  require choices.size == nodes.size

  (every part in parts {
    choices.get(part.index) == if part.is_summary { Choice.summarized } else { Choice.kept }
  })
    and (every index, choice in choices {
      choice == :dropped or any part in parts { part.index == index }
    })
    and every j in 0..parts.size {
      every i in 0..j {
        parts[i].index != parts[j].index and nodes[parts[i].index].parent != parts[j].index
      }
    }
}

pub fn list_parts(nodes: [Node], outline: Outline, choices: [Choice]) -> List<Part> {
  proved require outline.fits(nodes), choices.size == nodes.size
  claim are_parts_of(nodes, choices, result)

  depths = find_depths(nodes)
  outline.order
    .filter(index => choices[index] != :dropped)
    .map(index => Part { index, depth: depths[index], is_summary: choices[index] == :summarized })
}

fn find_depths(nodes: [Node]) -> List<Int> {
  proved require tree.is_tree(nodes)
  claim result.size == nodes.size

  var depths = List<Int>()
  for index, node in nodes {
    invariant depths.size == index and every depth in depths { depth < index }

    depths.push(if node.parent is some(parent) { depths[parent] + 1 } else { 0 })
  }

  depths
}
