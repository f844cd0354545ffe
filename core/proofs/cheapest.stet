// The terms and lemmas for the proofs in core/cheapest.stet. None of this is compiled.

part of cheapest

// The smallest cost of meeting the marks from this line on, if the ancestors of its node are kept.
pub spec fn least_from(nodes: [Node], outline: Outline, line: Int) -> Int {
  require outline.fits(nodes), 0 <= line <= nodes.size
  claim result >= 0
  decreases nodes.size - line

  if line == nodes.size { return 0 }
  index = outline.order[line]
  node = nodes[index]
  after = least_from(nodes, outline, outline.spans[index].end)
  if may_choose(nodes, index, :dropped) { return after }
  kept = node.price(:kept) + least_from(nodes, outline, line + 1)
  if not may_choose(nodes, index, :summarized) { return kept }
  min(kept, node.price(:summarized) + after)
}

// What to do with this line's node, to spend no more than that.
spec fn cheapest_choice(nodes: [Node], outline: Outline, line: Int) -> Choice {
  require outline.fits(nodes), 0 <= line < nodes.size

  index = outline.order[line]
  if may_choose(nodes, index, :dropped) { return :dropped }
  kept = nodes[index].cost + least_from(nodes, outline, line + 1)
  if least_from(nodes, outline, line) == kept { :kept } else { :summarized }
}

// Finishes a trimming as cheaply as the marks allow.
pub spec fn finished(nodes: [Node], outline: Outline, choices: [Choice], line: Int) -> [Choice] {
  require outline.fits(nodes), no_mark_is_withheld(nodes), 0 <= line <= nodes.size
  require is_done_until(nodes, outline, choices, line)
  claim is_done_until(nodes, outline, result, nodes.size)
  claim total_cost(nodes, result) == total_cost(nodes, choices) + least_from(nodes, outline, line)
  claim every index, choice in choices {
    if choice == :kept { result[index] == :kept }
  }

  decreases nodes.size - line

  if line == nodes.size { return choices }
  index = outline.order[line]
  choice = cheapest_choice(nodes, outline, line)
  proof marks.needed_nodes_may_be_kept(nodes, index)
  proof choosing_goes_on(nodes, outline, choices, line, choice)
  following = line_after(nodes, outline, line, choice)
  finished(nodes, outline, choices.with_item_at(index, choice), following)
}

// No choice inside a branch makes what follows the branch any cheaper.
pub proof fn skipping_is_cheapest(nodes: [Node], outline: Outline, index: Int, line: Int) {
  require outline.fits(nodes), 0 <= index < nodes.size
  require outline.spans[index].start < line <= outline.spans[index].end
  claim least_from(nodes, outline, outline.spans[index].end) <= least_from(nodes, outline, line)
  decreases nodes.size - line

  if line < outline.spans[index].end {
    skipping_is_cheapest(nodes, outline, index, line + 1)
    skipping_is_cheapest(nodes, outline, index, outline.spans[outline.order[line]].end)
  }
}
