// Works out what the marks ask of each node, so that the search can take one node at a time.
//
// A node's minimum is the least that may become of it if all of its ancestors are kept. Keeping is
// more than summarizing, which is more than dropping.

part proofs/marks

import ./bans { ban_of }
import ./rules {
  fullness, is_allowed, is_below, is_covered, is_needed, meets_mark, meets_marks, needed_loss,
}
import ./tree { Choice, Node, TreeError, is_tree }

pub fn find_minimums(nodes: [Node]) -> List<Choice> {
  proved require is_tree(nodes)
  claim are_minimums(nodes, result)

  // Children come after their parent, so each node has heard from all of its own when it's reached.
  var minimums = List.filled(nodes.size, Choice.dropped)
  for index, node in reverse nodes {
    invariant every other in 0..nodes.size {
      fullness(minimums[other]) <= fullness(minimum_of(nodes, other))
    }

    invariant every done in index..nodes.size { is_passed_up(nodes, minimums, done) }

    if node.mark is some(mark) {
      raise(edit minimums[index], must_keep: mark == :must_be_kept)
    }

    if minimums[index] != :dropped and node.parent is some(parent) {
      // The parent's summary would cover this branch, but would show none of it.
      must_appear = minimums[index] == :kept or node.mark == :must_be_shown
      raise(edit minimums[parent], must_keep: must_appear)
      proof parent_needs_as_much(nodes, index, parent)
    }
  }

  prove every index in 0..nodes.size { minimums[index] == minimum_of(nodes, index) } by {
    passing_up_is_enough(nodes, minimums, index)
  }

  minimums
}

// Rules out dropping, and summarizing too if `must_keep`.
fn raise(edit minimum: Choice, must_keep: Bool) {
  minimum = if must_keep or minimum == :kept { :kept } else { :summarized }
}

// A result may have to take on the negative value of each node that can't be dropped.
pub fn check_values(nodes: [Node], minimums: [Choice]) fails TreeError {
  proved require are_minimums(nodes, minimums)
  claim succeeds == rules.negative_values_fit(nodes)
  claim if fails TreeError(error) { error == :values_too_negative }

  var total = 0
  for index, node in nodes {
    invariant total == range_list(0, index).sum(done => needed_loss(nodes, done))

    proof loss_follows_minimum(nodes, index)
    if minimums[index] == :dropped { continue }
    total = total.checked_add(node.least_value()) else fail :values_too_negative
  }
}
