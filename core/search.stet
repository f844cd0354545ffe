// Combines the tables of a whole tree, from the last line of its outline to the first, so that
// children come before their parent.
//
// The table for a line covers all that follows it, and not just its own branch. A node then only
// has to merge tables, which takes linear time. Sharing a budget between the separate tables of two
// siblings would take quadratic time.

part proofs/search, proofs/few_tables, proofs/small_tables

import ./cheapest { least_from }
import ./limits { are_high_enough, can_reach, find_limits, is_passed_on, the_rest_is_spare }
import ./marks
import ./options { Options, are_options, may_choose, options_of }
import ./outline { Outline, as_much_follows }
import ./rules { is_spare, needed_loss, no_mark_is_withheld }
import ./stored { Decisions }
import ./tables {
  Combined, Step, choice_for, combine, is_at_most, is_best, is_table, top_value, value_for,
}
import ./tree { Choice, Node }
import ./walk { line_after }

pub data Solution {
  // The table for the whole tree.
  steps: List<Step>,
  // For each line, what to do with its node, by the budget that's left when it's reached.
  decisions: List<Decisions>,
}

pub fn solve(nodes: [Node], outline: Outline, options: [Options], max_budget: Int) -> Solution {
  proved require outline.has_largest_last(nodes), is_solvable(nodes), are_options(nodes, options)
  proved require 0 <= least_from(nodes, outline, 0) <= max_budget
  claim result.steps.size > 0 and result.steps[0].budget == least_from(nodes, outline, 0)
  claim is_table_for(nodes, outline, 0, result.steps, max_budget)
  claim are_best(nodes, outline, result.decisions, max_budget)
  claim are_within_spare(nodes, outline, result.decisions, max_budget)

  limits = find_limits(nodes, outline, options, max_budget)
  var decisions = List.filled(nodes.size, Decisions.listed([]))
  var steps_from = List.filled(nodes.size + 1, List<Step>())
  steps_from[nodes.size] = [Step { budget: 0, value: 0 }]

  for line in reverse 0..nodes.size {
    invariant are_right_from(nodes, outline, limits, line, steps_from, decisions)

    // No answer depends on the rest, but README.md's bounds on memory do. Few tables are held.
    invariant are_all_needed(outline, line, steps_from) and are_few(nodes, steps_from)

    // Each table is small, and so is what's kept of each node's choices.
    invariant tables_are_within_spare(nodes, outline, steps_from, max_budget)
      and are_within_spare(nodes, outline, decisions, max_budget)

    (steps_from[line], decisions[line]) =
      solve_line(nodes, outline, options, limits, line, steps_from)
    release_tables(nodes, outline, line, edit steps_from)
    proof few_are_needed(nodes, outline, line, steps_from)
  }

  proof right_from_the_top(nodes, outline, limits, steps_from, decisions, max_budget)
  Solution { steps: steps_from[0], decisions }
}

// Makes one line's table and decisions, from the tables of the lines that its choices lead to.
inline fn solve_line(
  nodes: [Node],
  outline: Outline,
  options: [Options],
  limits: [Int],
  line: Int,
  steps_from: [List<Step>],
) -> (List<Step>, Decisions) {
  proved require outline.fits(nodes), is_solvable(nodes), are_options(nodes, options)
  proved require 0 <= line < nodes.size,
    tables_are_right(nodes, outline, limits, line + 1, steps_from)

  spec max_budget = limits[0]

  proved require are_high_enough(nodes, outline, limits, max_budget)
  proved require can_reach(nodes, outline, line, max_budget, limits[line])

  // They're right.
  claim is_table_for(nodes, outline, line, result.0, limits[line])
  claim top_value(result.0) <= ceiling(nodes, outline, line)
  claim are_best_for(nodes, outline, line, result.1, limits[line])

  // They're small.
  claim table_is_small(nodes, outline.order[line], result.0, max_budget)
  claim decisions_are_small(nodes, outline.order[line], result.1, max_budget)

  index = outline.order[line]
  end = outline.spans[index].end
  next = steps_from[line + 1]
  after = steps_from[end]
  proof ceiling_has_room(nodes, outline, line, line + 1)
  proof ceiling_has_room(nodes, outline, line, end)
  combined = combine(nodes[index], options[index], next, after, limits[line])
  decisions = Decisions.of(combined.decisions)

  proof combining_finds_the_best(nodes, outline, line, next, after, combined, limits)
  proof both_are_small(nodes, outline, line, combined.steps, decisions, max_budget, limits[line])
  (take combined.steps, decisions)
}

// Tables are large, so once `line` has read one, it's only kept if the branch of an ancestor ends
// there. In an outline that has the largest branches last, those are few however deep the tree is.
inline fn release_tables(
  nodes: [Node],
  outline: Outline,
  line: Int,
  edit steps_from: [List<Step>],
) {
  proved require outline.fits(nodes), 0 <= line < nodes.size, steps_from.size == nodes.size + 1

  index = outline.order[line]
  end = outline.spans[index].end
  if line + 1 < end { steps_from[line + 1] = [] }
  is_last_child = nodes[index].parent is some(parent) and outline.spans[parent].end == end
  if not is_last_child { steps_from[end] = [] }
}
