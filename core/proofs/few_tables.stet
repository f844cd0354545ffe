// Shows that the search holds few tables at once. None of this is compiled.

part of search

// A table is only held for this line, or for the end of a branch that the line before it is in.
spec fn are_all_needed(outline: Outline, line: Int, steps_from: [List<Step>]) -> Bool {
  every at, steps in steps_from {
    steps.is_empty()
      or at == line
      or any span in outline.spans { span.start < line <= span.end == at }
  }
}

// At most log2(nodes.size + 1) + 1 tables are held.
spec fn are_few(nodes: [Node], steps_from: [List<Step>]) -> Bool {
  2.power(count_held(steps_from)) <= 2 * (nodes.size + 1)
}

spec fn count_held(steps_from: [List<Step>]) -> Int {
  steps_from.count(steps => not steps.is_empty())
}

// Each table that's held is at least twice as far from the line before this one as the last was.
spec fn are_spread_out(line: Int, steps_from: [List<Step>]) -> Bool {
  every far in 0..steps_from.size {
    if not steps_from[far].is_empty() {
      far >= line and every near in 0..far {
        if not steps_from[near].is_empty() { far - (line - 1) >= 2 * (near - (line - 1)) }
      }
    }
  }
}

proof fn few_are_needed(nodes: [Node], outline: Outline, line: Int, steps_from: [List<Step>]) {
  require outline.has_largest_last(nodes), 0 <= line <= nodes.size
  require steps_from.size == nodes.size + 1, are_all_needed(outline, line, steps_from)
  claim are_few(nodes, steps_from)

  prove every inner, span in outline.spans {
    every outer, around in outline.spans {
      if span.start < line <= span.end < around.end and around.start < line {
        around.end - span.end >= span.size()
      }
    }
  } by {
    if span.start < line <= span.end < around.end and around.start < line {
      as_much_follows(nodes, outline, inner, outer)
    }
  }

  // A table that's needed is at the end of one of those branches, so the distances double.
  prove are_spread_out(line, steps_from)

  few_fit(line, steps_from, nodes.size - line + 1)
}

// Few distances can double within `reach`.
proof fn few_fit(line: Int, steps_from: [List<Step>], reach: Int) {
  require are_spread_out(line, steps_from)
  require every at, steps in steps_from { steps.is_empty() or at - (line - 1) <= reach }
  claim 2.power(count_held(steps_from)) <= max(1, 2 * reach)
  decreases steps_from.size

  if steps_from.last() is some(steps) {
    last = steps_from.size - 1
    few_fit(
      line,
      steps_from[..last],
      if steps.is_empty() { reach } else { (last - (line - 1)) / 2 },
    )
  }
}
