// Works out the least budget, which is the cost of the cheapest acceptable trimming.

part proofs/cheapest

import ./marks
import ./options { Options, are_options, may_choose }
import ./outline { Outline }
import ./rules { no_mark_is_withheld, total_cost }
import ./tree { Choice, Node }
import ./walk { choosing_goes_on, is_done_until, line_after }

// The smallest cost of meeting every mark despite the bans, or none if that doesn't fit in an Int.
pub fn find_least_budget(nodes: [Node], outline: Outline, options: [Options]) -> Int? {
  proved require outline.fits(nodes), are_options(nodes, options)
  claim if result is some(found) {
    found == least_from(nodes, outline, 0)
  } else {
    least_from(nodes, outline, 0) > Int.max_value()
  }

  // For each line, the same for all that follows it. One of these may be too large for an Int when
  // the answer isn't, since a summary can stand in for a dear branch.
  var least = List.filled(nodes.size + 1, i128(0))
  for line, index in reverse outline.order {
    invariant every done in line..=nodes.size {
      least[done] == least_from(nodes, outline, done)
        and least[done] <= (nodes.size - done) * Int.max_value()
    }

    node = nodes[index]
    kept = node.cost + least[line + 1]
    after = least[outline.spans[index].end]
    least[line] = if options[index].may_drop {
      after
    } else if options[index].may_summarize {
      min(kept, node.cost_if(:summarized) + after)
    } else {
      kept
    }
  }

  Int.of(least[0])
}
