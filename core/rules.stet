// The terms that the package's claims are stated in. None of this is compiled.

import ./tree { Choice, Node, is_tree }

// One way to trim a tree. A node is only kept or summarized if its parent is kept.
pub spec fn is_allowed(nodes: [Node], choices: [Choice]) -> Bool {
  choices.size == nodes.size and every index, node in nodes {
    node.offers(choices[index])
      and if choices[index] != :dropped and node.parent is some(parent) {
        choices.get(parent) == :kept
      }
  }
}

pub spec fn total_cost(nodes: [Node], choices: [Choice]) -> Int {
  require choices.size == nodes.size

  range_list(0, nodes.size).sum(index => nodes[index].price(choices[index]))
}

pub spec fn total_value(nodes: [Node], choices: [Choice]) -> Int {
  require choices.size == nodes.size

  range_list(0, nodes.size).sum(index => nodes[index].worth(choices[index]))
}

// At the first node in `order` where two ways differ, `chosen` has the fuller choice.
pub spec fn wins_tie(order: [Int], chosen: [Choice], other: [Choice]) -> Bool {
  require other.size == chosen.size, every index in order { 0 <= index < chosen.size }

  every at, index in order {
    if every earlier in 0..at { chosen[order[earlier]] == other[order[earlier]] } {
      fullness(chosen[index]) >= fullness(other[index])
    }
  }
}

pub spec fn fullness(choice: Choice) -> Int {
  match choice {
    :kept => 2
    :summarized => 1
    :dropped => 0
  }
}

pub spec fn is_below(nodes: [Node], index: Int, ancestor: Int) -> Bool {
  require is_tree(nodes), 0 <= index < nodes.size
  decreases index

  parent = nodes[index].parent else return false
  parent == ancestor or is_below(nodes, parent, ancestor)
}

// An allowed way to trim the tree, which also does what each node's mark asks.
pub spec fn meets_marks(nodes: [Node], choices: [Choice]) -> Bool {
  is_tree(nodes)
    and is_allowed(nodes, choices)
    and every index in 0..nodes.size { meets_mark(nodes, choices, index) }
}

pub spec fn meets_mark(nodes: [Node], choices: [Choice], index: Int) -> Bool {
  require is_tree(nodes), choices.size == nodes.size, 0 <= index < nodes.size

  mark = nodes[index].mark else return true
  match mark {
    :must_be_kept => choices[index] == :kept
    :must_be_shown => choices[index] != :dropped
    :must_be_covered => is_covered(nodes, choices, index)
  }
}

pub spec fn is_covered(nodes: [Node], choices: [Choice], index: Int) -> Bool {
  require is_tree(nodes), choices.size == nodes.size, 0 <= index < nodes.size

  choices[index] != :dropped or any ancestor in 0..nodes.size {
    choices[ancestor] == :summarized and is_below(nodes, index, ancestor)
  }
}

// It's a withheld node, or is below one.
pub spec fn is_in_withheld_branch(nodes: [Node], index: Int) -> Bool {
  require is_tree(nodes), 0 <= index < nodes.size

  any top in 0..nodes.size {
    nodes[top].is_withheld and (top == index or is_below(nodes, index, top))
  }
}

// A withheld node is dropped, and so is everything below it. No ancestor of it is summarized.
pub spec fn withholds(nodes: [Node], choices: [Choice]) -> Bool {
  require is_tree(nodes), choices.size == nodes.size

  every index in 0..nodes.size {
    if nodes[index].is_withheld {
      choices[index] == :dropped and every other in 0..nodes.size {
        (if is_below(nodes, other, index) { choices[other] == :dropped })
          and if is_below(nodes, index, other) { choices[other] != :summarized }
      }
    }
  }
}

// One of the ways that a result is chosen from.
pub spec fn is_acceptable(nodes: [Node], choices: [Choice]) -> Bool {
  meets_marks(nodes, choices) and withholds(nodes, choices)
}

pub spec fn is_marked_but_withheld(nodes: [Node], index: Int) -> Bool {
  require is_tree(nodes)

  0 <= index < nodes.size and nodes[index].mark is not none and is_in_withheld_branch(nodes, index)
}

pub spec fn no_mark_is_withheld(nodes: [Node]) -> Bool {
  require is_tree(nodes)

  every index in 0..nodes.size { not is_marked_but_withheld(nodes, index) }
}

pub spec fn is_first_withheld_mark(nodes: [Node], index: Int) -> Bool {
  require is_tree(nodes)

  is_marked_but_withheld(nodes, index)
    and every earlier in 0..index { not is_marked_but_withheld(nodes, earlier) }
}

// The marks can be met within the budget, without giving away anything that's withheld.
pub spec fn is_enough(nodes: [Node], budget: Int) -> Bool {
  any choices: List<Choice> {
    is_acceptable(nodes, choices) and total_cost(nodes, choices) <= budget
  }
}

pub spec fn is_least_budget(nodes: [Node], budget: Int) -> Bool {
  is_enough(nodes, budget) and not is_enough(nodes, budget - 1)
}

// This much of the budget can be left for a node, once its ancestors have been paid for and every
// mark is met. It doesn't depend on the order of siblings.
pub spec fn is_spare(nodes: [Node], index: Int, budget: Int, amount: Int) -> Bool {
  opaque

  require 0 <= index < nodes.size

  amount <= 0 or any choices: List<Choice> {
    is_acceptable(nodes, choices)
      and (if nodes[index].parent is some(parent) { choices[parent] == :kept })
      and total_cost(nodes, choices) + amount <= budget
  }
}

// It's a marked node, or an ancestor of one.
pub spec fn is_needed(nodes: [Node], index: Int) -> Bool {
  require is_tree(nodes)

  any marked in 0..nodes.size {
    nodes[marked].mark is not none and (marked == index or is_below(nodes, marked, index))
  }
}

pub spec fn negative_values_fit(nodes: [Node]) -> Bool {
  require is_tree(nodes)

  range_list(0, nodes.size).sum(index => needed_loss(nodes, index)) >= Int.min_value()
}

// The negative value that the marks could force on a result through this node.
pub spec fn needed_loss(nodes: [Node], index: Int) -> Int {
  opaque

  require is_tree(nodes), 0 <= index < nodes.size
  claim result <= 0

  if not is_needed(nodes, index) { return 0 }
  min(0, min(nodes[index].worth(:kept), nodes[index].worth(:summarized)))
}

// How many ancestors a node has.
pub spec fn depth_of(nodes: [Node], index: Int) -> Int {
  require is_tree(nodes), 0 <= index < nodes.size
  claim 0 <= result <= index
  decreases index

  parent = nodes[index].parent else return 0
  depth_of(nodes, parent) + 1
}

// Nothing is left below a summary, at any depth.
pub spec fn summaries_stand_alone(nodes: [Node], choices: [Choice]) -> Bool {
  require is_tree(nodes), choices.size == nodes.size

  every index in 0..nodes.size {
    every ancestor in 0..nodes.size {
      if choices[ancestor] == :summarized and is_below(nodes, index, ancestor) {
        choices[index] == :dropped
      }
    }
  }
}

pub proof fn allowed_summaries_stand_alone(nodes: [Node], choices: [Choice]) {
  require is_tree(nodes), is_allowed(nodes, choices)
  claim summaries_stand_alone(nodes, choices)
}

// Changing one node's choice changes the totals by just that node's share.
pub proof fn change_one(nodes: [Node], choices: [Choice], at: Int, choice: Choice) {
  require choices.size == nodes.size, 0 <= at < nodes.size

  spec changed = choices.with_item_at(at, choice)
  claim total_cost(nodes, changed)
    == total_cost(nodes, choices) - nodes[at].price(choices[at]) + nodes[at].price(choice)
  claim total_value(nodes, changed)
    == total_value(nodes, choices) - nodes[at].worth(choices[at]) + nodes[at].worth(choice)

  prove range_list(0, nodes.size) == range_list(0, at) + [at] + range_list(at + 1, nodes.size)
}
