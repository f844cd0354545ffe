// The terms and lemmas for the proofs in core/outline.stet. None of this is compiled.

part of outline

// How many nodes are in the branches of those children of `parent` whose index is at least `from`.
spec fn size_below(nodes: [Node], parent: Int, from: Int) -> Int {
  claim result >= 0
  decreases nodes.size - from

  if not 0 <= from < nodes.size { return 0 }
  is_child = (nodes[from].parent else nodes.size) == parent
  size_below(nodes, parent, from + 1)
    + if is_child { 1 + size_below(nodes, from, from + 1) } else { 0 }
}

// Each node comes before its later siblings, or after them all if it's marked to go last.
spec fn are_arranged(nodes: [Node], spans: [Span], goes_last: [Bool]) -> Bool {
  require spans.size <= nodes.size == goes_last.size

  every b in 0..spans.size {
    every a in 0..b {
      if nodes[a].parent == nodes[b].parent { spans[a].is_beside(spans[b], goes_last[a]) }
    }
  }
}

// A placed node's free lines are in its span, and are just enough for its children that are left.
spec fn has_room(nodes: [Node], spans: [Span], free: [Span]) -> Bool {
  require spans.size <= nodes.size < free.size

  top = free[nodes.size]
  0 <= top.start
    and top.end <= nodes.size
    and top.end - top.start == size_below(nodes, nodes.size, spans.size)
    and every index, span in spans {
      span.start < free[index].start
        and free[index].end <= span.end
        and free[index].end - free[index].start == size_below(nodes, index, spans.size)
    }
}

// Nothing that's been placed below a node is on that node's free lines.
spec fn is_unused(nodes: [Node], spans: [Span], free: [Span]) -> Bool {
  require spans.size <= nodes.size < free.size

  (every span in spans { span.avoids(free[nodes.size]) }) and every a, outer in spans {
    every b, inner in spans {
      if a != b and outer.start <= inner.start < outer.end { inner.avoids(free[a]) }
    }
  }
}

spec fn Span.avoids(self, other: Span) -> Bool { @end <= other.start or other.end <= @start }

// If a branch ends before one that's around it, at least as many lines follow it there as it has.
pub proof fn as_much_follows(nodes: [Node], outline: Outline, inner: Int, outer: Int) {
  require outline.has_largest_last(nodes), 0 <= inner < nodes.size, 0 <= outer < nodes.size

  spec span = outline.spans[inner]
  spec around = outline.spans[outer]

  require around.start <= span.start and span.end < around.end

  claim around.end - span.end >= span.size()

  decreases inner

  if nodes[inner].parent is some(parent) {
    if outline.spans[parent].end == span.end {
      as_much_follows(nodes, outline, parent, outer)
    } else {
      // The next line has a sibling, so this branch isn't the largest, and that one comes later.
      prove nodes[outline.order[span.end]].parent == parent
      prove span.end <= outline.spans[largest_sibling(nodes, inner)].start
    }
  }
}

spec fn largest_sibling(nodes: [Node], index: Int) -> Int {
  require 0 <= index < nodes.size
  claim 0 <= result < nodes.size and nodes[result].parent == nodes[index].parent
  claim is_largest(nodes, result)

  var largest = index
  for other, node in nodes {
    invariant 0 <= largest < nodes.size and nodes[largest].parent == nodes[index].parent
    invariant every done in 0..other {
      if nodes[done].parent == nodes[index].parent { not outranks(nodes, done, largest) }
    }

    if node.parent == nodes[index].parent and outranks(nodes, other, largest) { largest = other }
  }

  largest
}
