import ./samples { Sketch, ancestors, tree_of }

test "children follow their parent, and siblings keep their order" {
  parents: List<Int?> = [none, none, 0, 1, 0, 2]
  outline = Outline(parents.map(parent => Node { parent, cost: 0, value: 0 }))
  expect outline.order == [0, 2, 5, 4, 1, 3]
  expect outline.depths == [0, 0, 1, 1, 1, 2]
}

test "a span has a node, its descendants and nothing else" (sketches: List<Sketch>) {
  nodes = tree_of(sketches)
  outline = Outline(nodes)
  expect outline.order.size == nodes.size and outline.spans.size == nodes.size
  for index, span in outline.spans {
    expect outline.order[span.start] == index
    for line, other in outline.order {
      expect (span.start < line < span.end) == ancestors(nodes, other).has(index)
    }
  }
}
