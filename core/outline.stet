// Puts a tree's nodes in the order of an outline, where each one is followed by its descendants.
// A branch is then a range of lines, and can be skipped in one move.

part proofs/outline

import ./tree { Node, is_tree }

pub data Outline {
  // The index of the node on each line.
  order: List<Int>,
  // Where each node's branch is, by the node's index. The node itself is on the span's first line.
  spans: List<Span>,
}

// The lines in `start..end`.
pub data Span { start: Int, end: Int }

pub spec fn Span.size(self) -> Int { @end - @start }

// Each node has a line of its own, and its span holds just its branch.
pub spec fn Outline.fits(self, nodes: [Node]) -> Bool {
  is_tree(nodes)
    and @order.size == nodes.size
    and @spans.size == nodes.size
    and are_nested(nodes, @spans)
    and (every line, index in @order { 0 <= index < nodes.size and @spans[index].start == line })
    and every index, span in @spans { @order[span.start] == index }
}

// Each span is inside its parent's, and inside no other that starts later than its parent's.
pub spec fn are_nested(nodes: [Node], spans: [Span]) -> Bool {
  spans.size <= nodes.size
    and (every index, span in spans {
      0 <= span.start < span.end <= nodes.size
        and if nodes[index].parent is some(parent) {
          0 <= parent < index and spans[parent].start < span.start and span.end <= spans[parent].end
        }
    })
    and every a, outer in spans {
      every b, inner in spans {
        if a != b and outer.start <= inner.start < outer.end {
          inner.end <= outer.end
            and nodes[b].parent is some(parent)
            and outer.start <= spans[parent].start
        }
      }
    }
}

// Siblings are in the order that they have in `nodes`. The roots count as siblings.
pub spec fn Outline.is_as_given(self, nodes: [Node]) -> Bool {
  @fits(nodes) and every b in 0..nodes.size {
    every a in 0..b {
      if nodes[a].parent == nodes[b].parent { @spans[a].end <= @spans[b].start }
    }
  }
}

pub fn Outline.as_given(nodes: [Node]) -> Outline {
  proved require is_tree(nodes)
  claim result.is_as_given(nodes)

  lay_out(nodes, List.filled(nodes.size, false))
}

// Siblings are in their given order, except that the largest branch comes after the others.
pub spec fn Outline.has_largest_last(self, nodes: [Node]) -> Bool {
  @fits(nodes)
    and (every index, span in @spans { span.size() == branch_size(nodes, index) })
    and every b in 0..nodes.size {
      every a in 0..b {
        if nodes[a].parent == nodes[b].parent {
          @spans[a].is_beside(@spans[b], is_after: is_largest(nodes, a))
        }
      }
    }
}

// No sibling has more descendants, and no later one has as many.
spec fn is_largest(nodes: [Node], index: Int) -> Bool {
  require 0 <= index < nodes.size

  every other, node in nodes {
    if node.parent == nodes[index].parent { not outranks(nodes, other, index) }
  }
}

spec fn outranks(nodes: [Node], a: Int, b: Int) -> Bool {
  branch_size(nodes, a) > branch_size(nodes, b)
    or (branch_size(nodes, a) == branch_size(nodes, b) and a > b)
}

spec fn branch_size(nodes: [Node], index: Int) -> Int { 1 + size_below(nodes, index, index + 1) }

// The largest branch among siblings is moved after the others. Each of the others then has at most
// half of its parent's nodes, so the branches around any line end in only about log2(size) places.
pub fn Outline.largest_last(nodes: [Node]) -> Outline {
  proved require is_tree(nodes)
  claim result.has_largest_last(nodes)

  lay_out(nodes, mark_largest(nodes))
}

spec fn Span.is_beside(self, other: Span, is_after: Bool) -> Bool {
  if is_after { other.end <= @start } else { @end <= other.start }
}

fn lay_out(nodes: [Node], goes_last: [Bool]) -> Outline {
  proved require is_tree(nodes), goes_last.size == nodes.size
  claim result.fits(nodes) and are_arranged(nodes, result.spans, goes_last)
  claim every index, span in result.spans { span.size() == branch_size(nodes, index) }

  spans = place_branches(nodes, goes_last)
  proof pigeonhole_in_range(spans, span => span.start, 0, nodes.size)
  var order = List.filled(nodes.size, 0)
  for index, span in spans { order[span.start] = index }

  Outline { order, spans }
}

// A node's parent. The roots are treated as the children of one extra node, after the real ones.
fn owner(nodes: [Node], index: Int) -> Int { nodes[index].parent else nodes.size }

// How many descendants each node has, including the extra one.
fn count_descendants(nodes: [Node]) -> List<Int> {
  proved require is_tree(nodes)
  claim result.size == nodes.size + 1
  claim every index in 0..nodes.size { result[index] == size_below(nodes, index, index + 1) }
  claim size_below(nodes, nodes.size, 0) == nodes.size

  var counts = List.filled(nodes.size + 1, 0)
  for index in reverse 0..nodes.size {
    invariant every other in 0..nodes.size {
      counts[other] == size_below(nodes, other, max(index, other + 1))
    }

    invariant counts[nodes.size] == size_below(nodes, nodes.size, index)
    invariant counts[..index].sum() + counts[nodes.size] == nodes.size - index

    counts[owner(nodes, index)] += 1 + counts[index]
  }

  counts
}

// Marks the child of each node that has the most descendants, or the last of those that tie.
fn mark_largest(nodes: [Node]) -> List<Bool> {
  proved require is_tree(nodes)
  claim result.size == nodes.size
  claim every index in 0..nodes.size { result[index] == is_largest(nodes, index) }

  descendants = count_descendants(nodes)
  var largest_child: List<Int?> = List.filled(nodes.size + 1, none)
  for index in 0..nodes.size {
    invariant every parent, found in largest_child {
      if found is some(child) { 0 <= child < index and owner(nodes, child) == parent }
    }

    invariant every done in 0..index {
      largest_child[owner(nodes, done)] is some(child) and not outranks(nodes, done, child)
    }

    edit largest = largest_child[owner(nodes, index)]
    if largest is some(sibling) and descendants[sibling] > descendants[index] { continue }
    largest = index
  }

  List.filled_by(nodes.size, index => largest_child[owner(nodes, index)] == index)
}

fn place_branches(nodes: [Node], goes_last: [Bool]) -> List<Span> {
  proved require is_tree(nodes), goes_last.size == nodes.size
  claim result.size == nodes.size and are_nested(nodes, result)
  claim are_arranged(nodes, result, goes_last)
  claim every index, span in result { span.size() == branch_size(nodes, index) }

  descendants = count_descendants(nodes)

  // For each node that's been placed, the lines that are left for the rest of its children.
  var free = List.filled(nodes.size + 1, Span { start: 0, end: nodes.size })
  var spans = List<Span>()
  for index in 0..nodes.size {
    invariant spans.size == index and free.size == nodes.size + 1
    invariant are_nested(nodes, spans)
    invariant has_room(nodes, spans, free)
    invariant is_unused(nodes, spans, free)
    invariant every done, span in spans {
      span.is_beside(free[owner(nodes, done)], goes_last[done])
    }

    prove descendants[index] < size_below(nodes, owner(nodes, index), index) <= nodes.size
    size = 1 + descendants[index]
    span = free[owner(nodes, index)].split_off(size, goes_last[index])
    free[index] = Span { start: span.start + 1, end: span.end }
    spans.push(span)
  }

  spans
}

fn Span.split_off(edit self, size: Int, from_end: Bool) -> Span {
  if from_end {
    @end -= size
    Span { start: @end, end: @end + size }
  } else {
    @start += size
    Span { start: @start - size, end: @start }
  }
}
