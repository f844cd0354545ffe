// Puts a tree's nodes in the order of an outline, where each one is followed by its descendants.
// A branch is then a range of lines, and can be skipped in one move.

import ./tree { Node }

pub data Outline {
  // The index of the node on each line.
  order: List<Int>,
  // Where each node's branch is, by the node's index. The node itself is on the span's first line.
  spans: List<Span>,
}

// The lines in `start..end`.
pub data Span { start: Int, end: Int }

// Siblings stay in the order that they have in `nodes`.
pub fn Outline.as_given(nodes: [Node]) -> Outline { lay_out(nodes, List.filled(nodes.size, false)) }

// The largest branch among siblings is moved after the others. Each of the others then has at most
// half of its parent's nodes, so the branches around any line end in only about log2(size) places.
pub fn Outline.largest_last(nodes: [Node]) -> Outline { lay_out(nodes, mark_largest(nodes)) }

fn lay_out(nodes: [Node], goes_last: [Bool]) -> Outline {
  spans = place_branches(nodes, goes_last)
  var order = List.filled(nodes.size, 0)
  for index, span in spans { order[span.start] = index }
  Outline { order, spans }
}

// A node's parent. The roots are treated as the children of one extra node, after the real ones.
fn owner(nodes: [Node], index: Int) -> Int { nodes[index].parent else nodes.size }

// How many descendants each node has, including the extra one.
fn count_descendants(nodes: [Node]) -> List<Int> {
  var counts = List.filled(nodes.size + 1, 0)
  for index in reverse 0..nodes.size { counts[owner(nodes, index)] += 1 + counts[index] }
  counts
}

// Marks the child of each node that has the most descendants, or the last of those that tie.
fn mark_largest(nodes: [Node]) -> List<Bool> {
  descendants = count_descendants(nodes)
  var largest_child: List<Int?> = List.filled(nodes.size + 1, none)
  for index in 0..nodes.size {
    edit largest = largest_child[owner(nodes, index)]
    if largest is some(sibling) and descendants[sibling] > descendants[index] { continue }
    largest = index
  }

  List.filled_by(nodes.size, index => largest_child[owner(nodes, index)] == index)
}

fn place_branches(nodes: [Node], goes_last: [Bool]) -> List<Span> {
  descendants = count_descendants(nodes)

  // For each node that's been placed, the lines that are left for the rest of its children.
  var free = List.filled(nodes.size + 1, Span { start: 0, end: nodes.size })
  var spans = List<Span>()
  for index in 0..nodes.size {
    size = 1 + descendants[index]
    span = free[owner(nodes, index)].split_off(size, goes_last[index])
    free[index] = Span { start: span.start + 1, end: span.end }
    spans.push(span)
  }

  spans
}

fn Span.split_off(edit self, size: Int, from_end: Bool) -> Span {
  if from_end {
    @end -= size
    Span { start: @end, end: @end + size }
  } else {
    @start += size
    Span { start: @start - size, end: @start }
  }
}
