import ./samples { Sketch, ancestors, tree_of }

test "children follow their parent, in the given order or with the largest last" {
  parents: List<Int?> = [none, none, 0, 1, 0, 2]
  nodes = parents.map(parent => Node { parent, cost: 0, value: 0 })
  expect Outline.as_given(nodes).order == [0, 2, 5, 4, 1, 3]
  expect Outline.largest_last(nodes).order == [1, 3, 0, 4, 2, 5]
}

test "a span has a node, its descendants and nothing else" (sketches: List<Sketch>) {
  nodes = tree_of(sketches)
  outline = if each(false, true) { Outline.largest_last(nodes) } else { Outline.as_given(nodes) }
  expect outline.order.size == nodes.size and outline.spans.size == nodes.size
  for index, span in outline.spans {
    expect outline.order[span.start] == index
    for line, other in outline.order {
      expect (span.start < line < span.end) == ancestors(nodes, other).has(index)
    }
  }
}
