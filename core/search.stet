// Combines the tables of a whole tree, from the last line of its outline to the first, so that
// children come before their parent.
//
// The table for a line covers all that follows it, and not just its own branch. A node then only
// has to merge tables, which takes linear time. Sharing a budget between the separate tables of two
// siblings would take quadratic time.

import ./outline { Outline }
import ./tables {
  Decision, Step, are_in_order, can_afford, choice_for, combine, is_table, value_for,
}
import ./tree { Choice, Node }

pub data Solution {
  // The table for the whole tree.
  steps: List<Step>,
  // For each line, what to do with its node, by the budget that's left when it's reached.
  decisions: List<List<Decision>>,
}

// The most that a budget can buy from this line on, if the ancestors of its node are kept.
pub spec fn best_from(nodes: [Node], outline: Outline, line: Int, budget: Int) -> Int {
  require outline.fits(nodes), 0 <= line <= nodes.size
  decreases (nodes.size - line, 1)

  if line == nodes.size { return 0 }
  kept = best_with(nodes, outline, line, budget, :kept)
  summarized = best_with(nodes, outline, line, budget, :summarized)
  dropped = best_with(nodes, outline, line, budget, :dropped)
  max(kept, max(summarized, dropped))
}

// The same, given the choice for the line's own node. It's 0 if that can't be afforded.
pub spec fn best_with(
  nodes: [Node],
  outline: Outline,
  line: Int,
  budget: Int,
  choice: Choice,
) -> Int {
  require outline.fits(nodes), 0 <= line < nodes.size
  decreases (nodes.size - line, 0)

  index = outline.order[line]
  node = nodes[index]
  if not can_afford(node, choice, budget) { return 0 }
  following = if choice == :kept { line + 1 } else { outline.spans[index].end }
  node.worth(choice) + best_from(nodes, outline, following, budget - node.price(choice))
}

pub spec fn is_table_for(
  nodes: [Node],
  outline: Outline,
  line: Int,
  steps: [Step],
  max_budget: Int,
) -> Bool {
  require outline.fits(nodes), 0 <= line <= nodes.size

  is_table(steps)
    and (every step in steps { step.budget <= max_budget })
    and every budget in 0..=max_budget {
      value_for(steps, budget) == best_from(nodes, outline, line, budget)
    }
}

pub spec fn are_best_for(
  nodes: [Node],
  outline: Outline,
  line: Int,
  decisions: [Decision],
  max_budget: Int,
) -> Bool {
  require outline.fits(nodes), 0 <= line < nodes.size

  are_in_order(decisions) and every budget in 0..=max_budget {
    choice = choice_for(decisions, budget)
    can_afford(nodes[outline.order[line]], choice, budget)
      and best_with(nodes, outline, line, budget, choice) == best_from(nodes, outline, line, budget)
  }
}

pub spec fn are_best(
  nodes: [Node],
  outline: Outline,
  decisions: [List<Decision>],
  max_budget: Int,
) -> Bool {
  outline.fits(nodes) and decisions.size == nodes.size and every line in 0..nodes.size {
    are_best_for(nodes, outline, line, decisions[line], max_budget)
  }
}

// No table for this line can have a greater value.
spec fn ceiling(nodes: [Node], outline: Outline, line: Int) -> Int {
  require outline.fits(nodes)
  claim 0 <= result <= nodes.sum(node => node.most_worth())

  range_list(0, nodes.size)
    .sum(index => if outline.spans[index].start >= line { nodes[index].most_worth() } else { 0 })
}

proof fn ceiling_has_room(nodes: [Node], outline: Outline, line: Int, later: Int) {
  require outline.fits(nodes), 0 <= line < later <= nodes.size

  spec index = outline.order[line]
  claim ceiling(nodes, outline, later) + nodes[index].most_worth() <= ceiling(nodes, outline, line)
}

pub fn solve(nodes: [Node], outline: Outline, max_budget: Int) -> Solution {
  proved require outline.fits(nodes), tree.values_fit(nodes), max_budget >= 0
  claim is_table_for(nodes, outline, 0, result.steps, max_budget)
  claim are_best(nodes, outline, result.decisions, max_budget)

  var decisions = List.filled(nodes.size, List<Decision>())
  var steps_from = List.filled(nodes.size + 1, List<Step>())
  steps_from[nodes.size] = [Step { budget: 0, value: 0 }]

  for line in reverse 0..nodes.size {
    invariant is_table_for(nodes, outline, line, steps_from[line], max_budget)
    invariant every span in outline.spans {
      if span.start < line <= span.end {
        is_table_for(nodes, outline, span.end, steps_from[span.end], max_budget)
      }
    }

    invariant every at, steps in steps_from {
      tables.top_value(steps) <= ceiling(nodes, outline, at)
    }

    invariant every done in line..nodes.size {
      are_best_for(nodes, outline, done, decisions[done], max_budget)
    }

    index = outline.order[line]
    node = nodes[index]
    end = outline.spans[index].end
    proof ceiling_has_room(nodes, outline, line, line + 1)
    proof ceiling_has_room(nodes, outline, line, end)
    combined = combine(node, steps_from[line + 1], steps_from[end], max_budget)
    prove is_table_for(nodes, outline, line, combined.steps, max_budget)
    prove are_best_for(nodes, outline, line, combined.decisions, max_budget)
    steps_from[line] = take combined.steps
    decisions[line] = take combined.decisions

    // Tables are large, so one is only kept while the branch of an ancestor ends at its line.
    // In an outline that has the largest branches last, those are few however deep the tree is.
    if line + 1 < end { steps_from[line + 1] = [] }
    is_last_child = node.parent is some(parent) and outline.spans[parent].end == end
    if not is_last_child { steps_from[end] = [] }
  }

  Solution { steps: steps_from[0], decisions }
}
