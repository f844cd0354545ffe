// Puts a tree's nodes in the order of an outline, where each one is followed by its descendants.
// A branch is then a range of lines, and can be skipped in one move.

import ./tree { Node }

pub data Outline {
  // The index of the node on each line.
  order: List<Int>,
  // Where each node's branch is, by the node's index.
  spans: List<Span>,
  // How many ancestors each node has, by its index.
  depths: List<Int>,
}

// A node is on line `start`, and its descendants are on the rest of `start..end`.
pub data Span { start: Int, end: Int }

// Siblings stay in the order that they have in `nodes`.
pub fn Outline.new(nodes: [Node]) -> Outline {
  spans = place_branches(nodes)
  var order = List.filled(nodes.size, 0)
  for index, span in spans { order[span.start] = index }
  Outline { order, spans, depths: find_depths(nodes) }
}

fn find_depths(nodes: [Node]) -> List<Int> {
  var depths = List<Int>()
  for node in nodes {
    depths.push(if node.parent is some(parent) { depths[parent] + 1 } else { 0 })
  }

  depths
}

// A node's parent. The roots are treated as the children of one extra node, after the real ones.
fn owner(nodes: [Node], index: Int) -> Int { nodes[index].parent else nodes.size }

// How many descendants each node has, including the extra one.
fn count_descendants(nodes: [Node]) -> List<Int> {
  var counts = List.filled(nodes.size + 1, 0)
  for index in reverse 0..nodes.size { counts[owner(nodes, index)] += 1 + counts[index] }
  counts
}

fn place_branches(nodes: [Node]) -> List<Span> {
  descendants = count_descendants(nodes)

  // For each node, the line on which its next child goes.
  var next_line = List.filled(nodes.size + 1, 0)
  var spans = List<Span>()
  for index in 0..nodes.size {
    parent = owner(nodes, index)
    start = next_line[parent]
    end = start + 1 + descendants[index]
    next_line[parent] = end
    next_line[index] = start + 1
    spans.push(Span { start, end })
  }

  spans
}
