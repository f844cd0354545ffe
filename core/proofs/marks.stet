// The terms and lemmas for the proofs in core/marks.stet. None of this is compiled.

part of marks

pub spec fn minimum_of(nodes: [Node], index: Int) -> Choice {
  opaque

  require is_tree(nodes), 0 <= index < nodes.size
  claim if nodes[index].mark is not none { result != :dropped }
  claim if nodes[index].mark == :must_be_kept { result == :kept }

  if nodes[index].mark == :must_be_kept or has_shown_below(nodes, index) { return :kept }
  if is_needed(nodes, index) { :summarized } else { :dropped }
}

// Something below this node has a mark that the node's summary wouldn't meet.
spec fn has_shown_below(nodes: [Node], index: Int) -> Bool {
  require is_tree(nodes)

  any other in 0..nodes.size {
    nodes[other].mark is some(:must_be_kept | :must_be_shown) and is_below(nodes, other, index)
  }
}

pub spec fn are_minimums(nodes: [Node], minimums: [Choice]) -> Bool {
  is_tree(nodes)
    and minimums.size == nodes.size
    and every index in 0..nodes.size { minimums[index] == minimum_of(nodes, index) }
}

// A node's minimum covers its own mark, and its parent's covers the node's.
spec fn is_passed_up(nodes: [Node], minimums: [Choice], index: Int) -> Bool {
  require is_tree(nodes), minimums.size == nodes.size, 0 <= index < nodes.size

  node = nodes[index]
  (if node.mark is not none { minimums[index] != :dropped })
    and (if node.mark == :must_be_kept { minimums[index] == :kept })
    and if node.parent is some(parent) {
      fullness(minimums[parent]) >= fullness(minimums[index])
        and if node.mark == :must_be_shown { minimums[parent] == :kept }
    }
}

proof fn parent_needs_as_much(nodes: [Node], index: Int, parent: Int) {
  require is_tree(nodes), 0 <= index < nodes.size, nodes[index].parent == parent
  claim fullness(minimum_of(nodes, parent)) >= fullness(minimum_of(nodes, index))
  claim if nodes[index].mark == :must_be_shown { minimum_of(nodes, parent) == :kept }

  prove every other in 0..nodes.size {
    if is_below(nodes, other, index) { is_below(nodes, other, parent) }
  }
}

proof fn passing_up_is_enough(nodes: [Node], minimums: [Choice], index: Int) {
  require is_tree(nodes), minimums.size == nodes.size, 0 <= index < nodes.size
  require every other in 0..nodes.size { is_passed_up(nodes, minimums, other) }
  claim fullness(minimums[index]) >= fullness(minimum_of(nodes, index))

  prove every other in 0..nodes.size {
    if is_below(nodes, other, index) {
      fullness(minimums[index]) >= fullness(minimums[other])
        and if nodes[other].mark == :must_be_shown { minimums[index] == :kept }
    }
  }
}

pub spec fn meets_minimums(nodes: [Node], choices: [Choice]) -> Bool {
  require is_tree(nodes), choices.size == nodes.size

  every index in 0..nodes.size { gets_its_minimum(nodes, choices, index) }
}

// A minimum only binds a root, or the child of a kept node.
pub spec fn gets_its_minimum(nodes: [Node], choices: [Choice], index: Int) -> Bool {
  require is_tree(nodes), choices.size == nodes.size, 0 <= index < nodes.size

  not has_its_parent(nodes, choices, index)
    or fullness(choices[index]) >= fullness(minimum_of(nodes, index))
}

spec fn has_its_parent(nodes: [Node], choices: [Choice], index: Int) -> Bool {
  require is_tree(nodes), choices.size == nodes.size, 0 <= index < nodes.size

  if nodes[index].parent is some(parent) { choices[parent] == :kept } else { true }
}

// The search only knows the minimums, and the package's claims only speak of the marks.
pub proof fn minimums_stand_for_marks(nodes: [Node], choices: [Choice]) {
  require is_tree(nodes), is_allowed(nodes, choices)
  claim meets_marks(nodes, choices) == meets_minimums(nodes, choices)

  if meets_marks(nodes, choices) {
    prove every index in 0..nodes.size { gets_its_minimum(nodes, choices, index) } by {
      marks_give_minimum(nodes, choices, index)
    }
  }

  if meets_minimums(nodes, choices) {
    prove every index in 0..nodes.size { meets_mark(nodes, choices, index) } by {
      minimums_give_mark(nodes, choices, index)
    }
  }
}

proof fn ancestors_are_kept(nodes: [Node], choices: [Choice], index: Int) {
  require is_tree(nodes), is_allowed(nodes, choices), 0 <= index < nodes.size
  require has_its_parent(nodes, choices, index)
  claim every other in 0..nodes.size {
    if is_below(nodes, index, other) { choices[other] == :kept }
  }

  decreases index

  if nodes[index].parent is some(parent) { ancestors_are_kept(nodes, choices, parent) }
}

// Nothing is covered in a branch that's dropped from a kept parent.
proof fn dropping_uncovers(nodes: [Node], choices: [Choice], index: Int, top: Int) {
  require is_tree(nodes), is_allowed(nodes, choices), 0 <= index < nodes.size, 0 <= top < nodes.size
  require has_its_parent(nodes, choices, top), choices[top] == :dropped
  require index == top or is_below(nodes, index, top)
  claim not is_covered(nodes, choices, index)
  decreases index

  if index == top {
    ancestors_are_kept(nodes, choices, top)
  } else if nodes[index].parent is some(parent) {
    dropping_uncovers(nodes, choices, parent, top)
  }
}

proof fn marks_give_minimum(nodes: [Node], choices: [Choice], index: Int) {
  require meets_marks(nodes, choices), 0 <= index < nodes.size
  claim gets_its_minimum(nodes, choices, index)

  prove every other in 0..nodes.size {
    if is_below(nodes, other, index) and choices[other] != :dropped { choices[index] == :kept }
  }

  prove every other in 0..nodes.size {
    if (other == index or is_below(nodes, other, index))
        and has_its_parent(nodes, choices, index)
        and choices[index] == :dropped {
      not is_covered(nodes, choices, other)
    }
  } by {
    dropping_uncovers(nodes, choices, other, index)
  }
}

proof fn minimums_give_mark(nodes: [Node], choices: [Choice], index: Int) {
  require is_tree(nodes), is_allowed(nodes, choices), meets_minimums(nodes, choices)
  require 0 <= index < nodes.size
  claim if minimum_of(nodes, index) == :kept { choices[index] == :kept }
  claim if minimum_of(nodes, index) != :dropped { is_covered(nodes, choices, index) }
  claim meets_mark(nodes, choices, index)
  decreases index

  if nodes[index].parent is some(parent) {
    parent_needs_as_much(nodes, index, parent)
    minimums_give_mark(nodes, choices, parent)
  }
}

proof fn loss_follows_minimum(nodes: [Node], index: Int) {
  require is_tree(nodes), 0 <= index < nodes.size

  spec worst = min(0, min(nodes[index].worth(:kept), nodes[index].worth(:summarized)))
  claim needed_loss(nodes, index) == if minimum_of(nodes, index) == :dropped { 0 } else { worst }
}

// So the minimums and the bans leave each node at least one choice.
pub proof fn needed_nodes_may_be_kept(nodes: [Node], index: Int) {
  require is_tree(nodes), rules.no_mark_is_withheld(nodes), 0 <= index < nodes.size
  claim minimum_of(nodes, index) == :dropped or ban_of(nodes, index) != :everything

  prove every top in 0..nodes.size {
    every other in 0..nodes.size {
      if is_below(nodes, other, index) and is_below(nodes, index, top) {
        is_below(nodes, other, top)
      }
    }
  }
}
