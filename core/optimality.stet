// Proves that no way of trimming a tree is worth more than the search finds, that none costs less
// than the least budget, and which way wins a tie. None of this is compiled.

import ./bans
import ./cheapest { finished, least_from }
import ./marks { minimums_stand_for_marks }
import ./options { may_choose }
import ./outline { Outline }
import ./rules {
  change_one, fullness, is_acceptable, is_least_budget, no_mark_is_withheld, total_cost,
  total_value, wins_tie,
}
import ./search { are_preferred, best_from, best_starts_at_least, best_with, preferred_from }
import ./tables { is_at_most }
import ./tree { Choice, Node }
import ./walk { a_whole_walk_is_acceptable, line_after }

pub proof fn nothing_is_better(nodes: [Node], outline: Outline, choices: [Choice], budget: Int) {
  require outline.fits(nodes), is_acceptable(nodes, choices), total_cost(nodes, choices) <= budget
  claim budget >= 0
    and is_at_most(total_value(nodes, choices), best_from(nodes, outline, 0, budget))

  minimums_stand_for_marks(nodes, choices)
  nothing_is_better_from(nodes, outline, choices, 0, budget)
}

// What's left of an acceptable way, once the nodes before `line` have been set aside.
spec fn is_allowed_from(nodes: [Node], outline: Outline, choices: [Choice], line: Int) -> Bool {
  require outline.fits(nodes)

  choices.size == nodes.size and every index, node in nodes {
    is_cut_off = node.parent is some(parent)
      and outline.spans[parent].start >= line
      and choices[parent] != :kept
    if outline.spans[index].start < line or is_cut_off {
      choices[index] == :dropped
    } else {
      may_choose(nodes, index, choices[index])
    }
  }
}

// The search has tried whatever `choices` does with this line's node, so that node is set aside,
// and the rest follows by induction.
proof fn nothing_is_better_from(
  nodes: [Node],
  outline: Outline,
  choices: [Choice],
  line: Int,
  budget: Int,
) {
  require outline.fits(nodes), 0 <= line <= nodes.size
  require is_allowed_from(nodes, outline, choices, line), total_cost(nodes, choices) <= budget
  claim budget >= 0
    and is_at_most(total_value(nodes, choices), best_from(nodes, outline, line, budget))
  decreases nodes.size - line

  if line < nodes.size {
    index = outline.order[line]
    choice = choices[index]
    following = line_after(nodes, outline, line, choice)
    prove every skipped in line + 1..following { choices[outline.order[skipped]] == :dropped }

    rest = choices.with_item_at(index, :dropped)
    change_one(nodes, choices, index, :dropped)
    nothing_is_better_from(nodes, outline, rest, following, budget - nodes[index].price(choice))
  } else {
    prove every index in 0..nodes.size { choices[index] == :dropped }
  }
}

pub proof fn ties_go_to_the_fuller(
  nodes: [Node],
  outline: Outline,
  chosen: [Choice],
  other: [Choice],
  budget: Int,
) {
  require outline.fits(nodes), are_preferred(nodes, outline, chosen, budget)
  require is_acceptable(nodes, other), total_cost(nodes, other) <= budget
  require total_value(nodes, other) == best_from(nodes, outline, 0, budget)
  claim wins_tie(outline.order, chosen, other)

  minimums_stand_for_marks(nodes, other)
  prove every at, index in outline.order {
    if every earlier in 0..at {
      chosen[outline.order[earlier]] == other[outline.order[earlier]]
    } {
      fullness(chosen[index]) >= fullness(other[index])
    }
  } by {
    ties_go_to_the_fuller_from(nodes, outline, other, 0, budget, at)
  }
}

// `other` is as good as the search's way from `line` on, and is the same until the line `at`. Its
// choice there is then one of the best, and the search took the fullest of those.
proof fn ties_go_to_the_fuller_from(
  nodes: [Node],
  outline: Outline,
  other: [Choice],
  line: Int,
  budget: Int,
  at: Int,
) {
  require outline.fits(nodes), 0 <= line <= at < nodes.size
  require is_allowed_from(nodes, outline, other, line), total_cost(nodes, other) <= budget
  require is_at_most(best_from(nodes, outline, line, budget), total_value(nodes, other))
  require every earlier in line..at {
    other[outline.order[earlier]] == preferred_from(nodes, outline, line, budget, earlier)
  }

  claim fullness(preferred_from(nodes, outline, line, budget, at))
    >= fullness(other[outline.order[at]])
  decreases nodes.size - line

  index = outline.order[line]
  choice = other[index]
  following = line_after(nodes, outline, line, choice)
  prove every skipped in line + 1..following { other[outline.order[skipped]] == :dropped }

  rest = other.with_item_at(index, :dropped)
  left = budget - nodes[index].price(choice)
  change_one(nodes, other, index, :dropped)
  nothing_is_better_from(nodes, outline, rest, following, left)

  // So what `other` does with this line's node is one of the best choices.
  prove best_with(nodes, outline, line, budget, choice) == best_from(nodes, outline, line, budget)
  if following <= at {
    ties_go_to_the_fuller_from(nodes, outline, rest, following, left, at)
  }
}

pub proof fn nothing_is_cheaper(nodes: [Node], outline: Outline) {
  require outline.fits(nodes), no_mark_is_withheld(nodes)
  claim is_least_budget(nodes, least_from(nodes, outline, 0))

  whole = finished(nodes, outline, nodes.map(_ => Choice.dropped), 0)
  a_whole_walk_is_acceptable(nodes, outline, whole)
  prove every other: List<Choice> {
    if is_acceptable(nodes, other) { total_cost(nodes, other) >= least_from(nodes, outline, 0) }
  } by {
    nothing_is_better(nodes, outline, other, total_cost(nodes, other))
    best_starts_at_least(nodes, outline, 0, total_cost(nodes, other))
  }
}

// A mark in a withheld branch can't be met at any budget.
pub proof fn withheld_marks_are_never_met(nodes: [Node]) {
  require tree.is_tree(nodes)
  claim every choices: List<Choice> {
    if is_acceptable(nodes, choices) { no_mark_is_withheld(nodes) }
  } by {
    prove every index in 0..nodes.size { not rules.is_marked_but_withheld(nodes, index) } by {
      bans.withholding_uncovers(nodes, choices, index)
    }
  }
}
