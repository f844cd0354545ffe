// Works out what the marks ask of each node, so that the search can take one node at a time.
//
// A node's minimum is the least that may become of it if all of its ancestors are kept. Keeping is
// more than summarizing, which is more than dropping.

import ./tree { Choice, Node, is_tree }

pub fn find_minimums(nodes: [Node]) -> List<Choice> {
  proved require is_tree(nodes)

  // Children come after their parent, so each node has heard from all of its own when it's reached.
  var minimums = List.filled(nodes.size, Choice.dropped)
  for index, node in reverse nodes {
    if node.mark is some(mark) {
      raise(edit minimums[index], must_keep: mark == :must_be_kept)
    }

    if minimums[index] != :dropped and node.parent is some(parent) {
      // The parent's summary would cover this branch, but would show none of it.
      must_appear = minimums[index] == :kept or node.mark == :must_be_shown
      raise(edit minimums[parent], must_keep: must_appear)
    }
  }

  minimums
}

// Rules out dropping, and summarizing too if `must_keep`.
fn raise(edit minimum: Choice, must_keep: Bool) {
  minimum = if must_keep or minimum == :kept { :kept } else { :summarized }
}
