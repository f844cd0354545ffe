// The terms and lemmas for the proofs in core/trimming.stet. None of this is compiled.

part of trimming

// The parts are in the order of the outline's lines, and have their nodes' depths.
spec fn follow_outline(nodes: [Node], outline: Outline, parts: [Part]) -> Bool {
  require outline.fits(nodes)

  (every part in parts {
    0 <= part.index < nodes.size and part.depth == depth_of(nodes, part.index)
  })
    and every j in 0..parts.size {
      every i in 0..j {
        outline.spans[parts[i].index].start < outline.spans[parts[j].index].start
      }
    }
}

proof fn outline_draws_right(nodes: [Node], outline: Outline, choices: [Choice], parts: [Part]) {
  require outline.fits(nodes), is_allowed(nodes, choices)
  require are_parts_of(nodes, choices, parts), follow_outline(nodes, outline, parts)
  claim are_drawn_right(nodes, parts)

  prove every at, part in parts {
    every above in 0..at {
      is_drawn_under(parts, at, above) == (nodes[part.index].parent == parts[above].index)
    }
  } by {
    if nodes[part.index].parent is some(parent) {
      if parts.find_where(other => other.index == parent) is some(parent_at) {
        drawn_under_parent(nodes, outline, parts, at, parent_at)
      }
    }
  }
}

// Whatever comes between a part and its parent is in the parent's branch, and so is deeper.
proof fn drawn_under_parent(nodes: [Node], outline: Outline, parts: [Part], at: Int, above: Int) {
  require outline.fits(nodes), follow_outline(nodes, outline, parts)
  require 0 <= at < parts.size, 0 <= above < parts.size
  require nodes[parts[at].index].parent == parts[above].index
  claim above < at and is_drawn_under(parts, at, above)

  prove every between in above + 1..at { parts[between].depth > parts[above].depth } by {
    inside_is_deeper(nodes, outline, parts[between].index, parts[above].index)
  }
}

proof fn inside_is_deeper(nodes: [Node], outline: Outline, inner: Int, outer: Int) {
  require outline.fits(nodes), 0 <= inner < nodes.size, 0 <= outer < nodes.size
  require outline.spans[outer].start < outline.spans[inner].start < outline.spans[outer].end
  claim depth_of(nodes, inner) > depth_of(nodes, outer)
  decreases inner

  if nodes[inner].parent is some(parent) and parent != outer {
    inside_is_deeper(nodes, outline, parent, outer)
  }
}
