// Works out the most budget that can be left when each line of an outline is reached, so that the
// search makes no table for budgets that trimming never has there.
//
// Reaching a line takes keeping its node's ancestors, and meeting the marks before it. The marks
// after it are paid for in its table, which starts at what they cost. So a table only spans the
// budget that's to spare, whichever side of it the marks are on.

part proofs/limits

import ./cheapest { finished, least_from }
import ./options { Options, are_options, may_choose }
import ./outline { Outline }
import ./rules { is_spare, no_mark_is_withheld, total_cost }
import ./tree { Choice, Node }
import ./walk { a_whole_walk_is_acceptable, choosing_goes_on, is_done_until, line_after }

// Each line has a limit, and so does the outline's end. It's 0 for a line that's out of reach.
pub fn find_limits(
  nodes: [Node],
  outline: Outline,
  options: [Options],
  max_budget: Int,
) -> List<Int> {
  proved require outline.fits(nodes), are_options(nodes, options)
  proved require max_budget >= 0
  claim are_high_enough(nodes, outline, result, max_budget)
  claim every line, limit in result { can_reach(nodes, outline, line, max_budget, limit) }

  // Each choice leads to a later line, so a line's limit is final by the time that it's read.
  var limits = List.filled(nodes.size + 1, 0)
  limits[0] = max_budget
  proof the_start_is_reached(nodes, outline, max_budget)
  for line, index in outline.order {
    invariant every done in 0..line { is_passed_on(nodes, outline, limits, done) }
    invariant every at, limit in limits { can_reach(nodes, outline, at, max_budget, limit) }

    Options { may_keep, may_summarize, may_drop } = options[index]
    (node, limit, end) = (nodes[index], limits[line], outline.spans[index].end)
    proof choosing_reaches(nodes, outline, line, max_budget, limit, :kept)
    proof choosing_reaches(nodes, outline, line, max_budget, limit, :summarized)
    proof choosing_reaches(nodes, outline, line, max_budget, limit, :dropped)
    if may_keep { limits[line + 1] = max(limits[line + 1], limit - node.cost) }
    if may_summarize {
      limits[end] = max(limits[end], limit - node.cost_if(:summarized))
    }

    if may_drop { limits[end] = max(limits[end], limit) }
  }

  limits
}
