// Follows a solution's decisions down the outline, to get the trimmed tree for one budget.

part proofs/trimming

import ./outline { Outline }
import ./rules { depth_of, is_acceptable, is_allowed, total_cost, total_value }
import ./search { are_best, are_preferred, best_from, lead_right, preferred_from }
import ./stored { Decisions }
import ./tree { Choice, Node }
import ./walk { a_whole_walk_is_acceptable, choosing_goes_on, is_done_until }

pub data Trimmed {
  cost: Int,
  value: Int,
  // What became of each node, by its index.
  choices: List<Choice>,
  // What's left of the tree, in the order of an outline.
  parts: List<Part>,
}

// A node that's left, or its summary. `index` is the node's in the given tree, and a root's `depth`
// is 0.
pub data Part { index: Int, depth: Int, is_summary: Bool }

pub fn choose(
  nodes: [Node],
  outline: Outline,
  decisions: [Decisions],
  budget: Int,
) -> List<Choice> {
  proved require budget >= 0, are_best(nodes, outline, decisions, budget)
  proved require best_from(nodes, outline, 0, budget) is not none
  claim is_acceptable(nodes, result)
  claim total_cost(nodes, result) <= budget
  claim total_value(nodes, result) == best_from(nodes, outline, 0, budget)
  claim are_preferred(nodes, outline, result, budget)

  var choices = List.filled(nodes.size, Choice.dropped)
  var left = budget, line = 0
  while line < nodes.size {
    invariant is_done_until(nodes, outline, choices, line)

    // Nothing is overspent.
    invariant 0 <= left <= budget and total_cost(nodes, choices) + left == budget

    // The choices so far begin the best trimming, and the decisions lead to the rest of it.
    invariant lead_right(nodes, outline, decisions, line, left)
    invariant best_from(nodes, outline, line, left) is some(rest)
      and best_from(nodes, outline, 0, budget) == total_value(nodes, choices) + rest

    invariant every at, other in outline.order {
      preferred_from(nodes, outline, 0, budget, at)
        == if at < line { choices[other] } else { preferred_from(nodes, outline, line, left, at) }
    }

    index = outline.order[line]
    choice = decisions[line].choice_at(left)
    proof rules.change_one(nodes, choices, index, choice)
    proof choosing_goes_on(nodes, outline, choices, line, choice)
    choices[index] = choice
    left -= nodes[index].cost_if(choice)
    line = if choice == :kept { line + 1 } else { outline.spans[index].end }
  }

  proof a_whole_walk_is_acceptable(nodes, outline, choices)
  choices
}

// The parts are just the nodes that weren't dropped, each once and each after its parent.
pub spec fn are_parts_of(nodes: [Node], choices: [Choice], parts: [Part]) -> Bool {
  require choices.size == nodes.size

  (every part in parts {
    choices.get(part.index) == if part.is_summary { Choice.summarized } else { Choice.kept }
  })
    and (every index, choice in choices {
      choice == :dropped or any part in parts { part.index == index }
    })
    and every j in 0..parts.size {
      every i in 0..j {
        parts[i].index != parts[j].index and nodes[parts[i].index].parent != parts[j].index
      }
    }
}

// In an indented list, a part is drawn under the nearest one before it that's less deep.
pub spec fn is_drawn_under(parts: [Part], at: Int, above: Int) -> Bool {
  require 0 <= above < at < parts.size

  parts[above].depth < parts[at].depth
    and every between in above + 1..at { parts[between].depth >= parts[at].depth }
}

// Each part is as deep as its node, and is drawn under that node's parent and nothing else.
pub spec fn are_drawn_right(nodes: [Node], parts: [Part]) -> Bool {
  require tree.is_tree(nodes)

  (every part in parts {
    0 <= part.index < nodes.size and part.depth == depth_of(nodes, part.index)
  })
    and every at, part in parts {
      every above in 0..at {
        is_drawn_under(parts, at, above) == (nodes[part.index].parent == parts[above].index)
      }
    }
}

// Siblings are in the order that they have in `nodes`. The roots count as siblings.
pub spec fn keep_sibling_order(nodes: [Node], parts: [Part]) -> Bool {
  require every part in parts { 0 <= part.index < nodes.size }

  every j in 0..parts.size {
    every i in 0..j {
      if nodes[parts[i].index].parent == nodes[parts[j].index].parent {
        parts[i].index < parts[j].index
      }
    }
  }
}

pub fn list_parts(nodes: [Node], outline: Outline, choices: [Choice]) -> List<Part> {
  proved require outline.is_as_given(nodes), is_allowed(nodes, choices)
  claim are_parts_of(nodes, choices, result)
  claim are_drawn_right(nodes, result)
  claim keep_sibling_order(nodes, result)

  depths = find_depths(nodes)
  parts = outline.order
    .filter(index => choices[index] != :dropped)
    .map(index => Part { index, depth: depths[index], is_summary: choices[index] == :summarized })
  proof outline_draws_right(nodes, outline, choices, parts)
  parts
}

fn find_depths(nodes: [Node]) -> List<Int> {
  proved require tree.is_tree(nodes)
  claim result.size == nodes.size
  claim every index, depth in result { depth == depth_of(nodes, index) }

  var depths = List<Int>()
  for node in nodes {
    invariant every done, depth in depths { depth == depth_of(nodes, done) }

    depths.push(if node.parent is some(parent) { depths[parent] + 1 } else { 0 })
  }

  depths
}
