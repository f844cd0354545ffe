// Combines the tables of a whole tree, from the last line of its outline to the first, so that
// children come before their parent.
//
// The table for a line covers all that follows it, and not just its own branch. A node then only
// has to merge tables, which takes linear time. Sharing a budget between the separate tables of two
// siblings would take quadratic time.

part proofs/search, proofs/few_tables, proofs/small_tables

import ./cheapest { least_from }
import ./limits { are_high_enough, can_reach, find_limits, is_passed_on, the_rest_is_spare }
import ./marks
import ./options { Options, are_options, may_choose, options_of }
import ./outline { Outline, as_much_follows }
import ./rules { is_spare, needed_loss, no_mark_is_withheld }
import ./stored { Decisions }
import ./tables { Combined, Step, choice_for, combine, is_at_most, is_best, is_table, value_for }
import ./tree { Choice, Node }
import ./walk { line_after }

pub data Solution {
  // The table for the whole tree.
  steps: List<Step>,
  // For each line, what to do with its node, by the budget that's left when it's reached.
  decisions: List<Decisions>,
}

pub fn solve(nodes: [Node], outline: Outline, options: [Options], max_budget: Int) -> Solution {
  proved require outline.has_largest_last(nodes), tree.values_fit(nodes), max_budget >= 0
  proved require are_options(nodes, options)
  proved require rules.negative_values_fit(nodes), no_mark_is_withheld(nodes)
  proved require least_from(nodes, outline, 0) <= max_budget
  claim result.steps.size > 0 and result.steps[0].budget == least_from(nodes, outline, 0)
  claim is_table_for(nodes, outline, 0, result.steps, max_budget)
  claim are_best(nodes, outline, result.decisions, max_budget)
  claim are_within_spare(nodes, outline, result.decisions, max_budget)

  limits = find_limits(nodes, outline, options, max_budget)
  var decisions = List.filled(nodes.size, Decisions.listed([]))
  var steps_from = List.filled(nodes.size + 1, List<Step>())
  steps_from[nodes.size] = [Step { budget: 0, value: 0 }]

  for line in reverse 0..nodes.size {
    // The tables that are still to be read are right.
    invariant is_table_for(nodes, outline, line, steps_from[line], limits[line])
    invariant every span in outline.spans {
      if span.start < line <= span.end {
        is_table_for(nodes, outline, span.end, steps_from[span.end], limits[span.end])
      }
    }

    invariant every at, steps in steps_from {
      tables.top_value(steps) <= ceiling(nodes, outline, at)
    }

    invariant every done in line..nodes.size {
      are_best_for(nodes, outline, done, decisions[done], limits[done])
    }

    // No answer depends on the next two, but memory does. Only the tables that will be read again
    // are held.
    invariant are_all_needed(outline, line, steps_from)

    // There are at most log2(nodes.size + 1) + 1 of them.
    invariant 2.power(count_held(steps_from)) <= 2 * (nodes.size + 1)

    // Time depends on this one too. After its first step, a node's table has no more steps than
    // there's budget to spare for that node.
    invariant every at, other in outline.order {
      is_spare(nodes, other, max_budget, steps_from[at].size - 1)
    }

    invariant every at, other in outline.order {
      is_spare(nodes, other, max_budget, 32 * (decisions[at].size() - 1))
    }

    index = outline.order[line]
    node = nodes[index]
    end = outline.spans[index].end
    proof ceiling_has_room(nodes, outline, line, line + 1)
    proof ceiling_has_room(nodes, outline, line, end)
    combined = combine(node, options[index], steps_from[line + 1], steps_from[end], limits[line])
    proof combining_finds_the_best(
      nodes,
      outline,
      line,
      steps_from[line + 1],
      steps_from[end],
      combined,
      limits,
    )
    prove is_table_for(nodes, outline, line, combined.steps, limits[line])
    steps_from[line] = take combined.steps
    decisions[line] = Decisions.of(combined.decisions)
    proof sizes_are_within_spare(
      nodes,
      outline,
      line,
      steps_from[line],
      decisions[line],
      max_budget,
      limits[line],
    )
    prove are_best_for(nodes, outline, line, decisions[line], limits[line])

    // Tables are large, so one is only kept while the branch of an ancestor ends at its line.
    // In an outline that has the largest branches last, those are few however deep the tree is.
    if line + 1 < end { steps_from[line + 1] = [] }
    is_last_child = node.parent is some(parent) and outline.spans[parent].end == end
    if not is_last_child { steps_from[end] = [] }
    proof few_are_needed(nodes, outline, line, steps_from)
  }

  proof table_starts_at_least(nodes, outline, steps_from[0], max_budget)
  prove every budget in 0..=max_budget { lead_right(nodes, outline, decisions, 0, budget) } by {
    limits_are_enough(nodes, outline, limits, decisions, 0, budget)
  }

  Solution { steps: steps_from[0], decisions }
}
