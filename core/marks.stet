// Works out what the marks ask of each node, so that the search can take one node at a time.
//
// A node's minimum is the least that may become of it if all of its ancestors are kept. Keeping is
// more than summarizing, which is more than dropping.

import ./outline { Outline }
import ./tree { Choice, Node, TreeError, is_tree }

pub fn find_minimums(nodes: [Node]) -> List<Choice> {
  proved require is_tree(nodes)

  // Children come after their parent, so each node has heard from all of its own when it's reached.
  var minimums = List.filled(nodes.size, Choice.dropped)
  for index, node in reverse nodes {
    if node.mark is some(mark) {
      raise(edit minimums[index], must_keep: mark == :must_be_kept)
    }

    if minimums[index] != :dropped and node.parent is some(parent) {
      // The parent's summary would cover this branch, but would show none of it.
      must_appear = minimums[index] == :kept or node.mark == :must_be_shown
      raise(edit minimums[parent], must_keep: must_appear)
    }
  }

  minimums
}

// Rules out dropping, and summarizing too if `must_keep`.
fn raise(edit minimum: Choice, must_keep: Bool) {
  minimum = if must_keep or minimum == :kept { :kept } else { :summarized }
}

// A result may have to take on the negative value of each node that can't be dropped.
pub fn check_values(nodes: [Node], minimums: [Choice]) fails TreeError {
  var total = 0
  for index, node in nodes {
    if minimums[index] == :dropped { continue }
    total = total.checked_add(node.least_value()) else fail :values_too_negative
  }
}

// The smallest cost of meeting every mark, or none if that doesn't fit in an Int.
pub fn find_least_budget(nodes: [Node], outline: Outline, minimums: [Choice]) -> Int? {
  // For each line, the same for all that follows it. One of these may be too large for an Int when
  // the answer isn't, since a summary can stand in for a dear branch.
  var least = List.filled(nodes.size + 1, i128(0))
  for line, index in reverse outline.order {
    node = nodes[index]
    after = least[outline.spans[index].end]
    var cheapest = node.cost + least[line + 1]
    if minimums[index] != :kept and node.summary is some(summary) {
      cheapest = min(cheapest, summary.cost + after)
    }

    least[line] = if minimums[index] == :dropped { after } else { cheapest }
  }

  Int.of(least[0])
}
