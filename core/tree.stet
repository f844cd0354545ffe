// The tree that a caller gives, and what makes one well formed.

import ./rules

// A stand-in for a whole branch: a node and everything below it.
pub data Summary { cost: Int, value: Int }

// What a result has to do with a node. It asks nothing of the node's children.
// A node is shown if it's kept or its own summary appears. It's covered if it's shown, or if the
// summary of one of its ancestors appears.
pub type Mark = must_be_kept | must_be_shown | must_be_covered

// A tree is a list of nodes. `parent` is the index of an earlier node, or none for a root.
// `cost` and `value` are the node's own, and don't include its children's.
pub data Node {
  cost: Int,
  value: Int,
  parent: Int? = none,
  summary: Summary? = none,
  mark: Mark? = none,
  // No result has this node, anything below it, or a summary that stands in for it.
  is_withheld: Bool = false,
}

// What becomes of a node. The nodes below a summarized one are dropped.
pub type Choice = kept | summarized | dropped

pub spec fn Node.offers(self, choice: Choice) -> Bool {
  choice != :summarized or @summary is not none
}

// The cost and the value of a choice, for claims. They share no code with what they judge.
pub spec fn Node.price(self, choice: Choice) -> Int {
  match choice {
    :kept => @cost
    :summarized => @summary?.cost else 0
    :dropped => 0
  }
}

pub spec fn Node.worth(self, choice: Choice) -> Int {
  match choice {
    :kept => @value
    :summarized => @summary?.value else 0
    :dropped => 0
  }
}

pub fn Node.cost_if(self, choice: Choice) -> Int {
  match choice {
    :kept => @cost
    :summarized => @summary?.cost else panic("only a node with a summary is summarized")
    :dropped => 0
  }
}

// Why a tree was refused. A number with no name is the index of the node at fault.
pub type TreeError =
  | bad_parent(Int)
  | negative_cost(Int)
  | values_too_large
  // Only a well-formed tree with marks gets these.
  | values_too_negative
  | least_budget_too_large
  | max_budget_too_small(max_budget: Int, least_budget: Int)
  | marked_but_withheld(Int)

pub TreeError is Shown {
  fn text(self) -> Text {
    match self {
      :bad_parent(index) => "the parent of node {index} isn't an earlier node"
      :negative_cost(index) => "node {index} or its summary has a negative cost"
      :values_too_large => "the values add up to more than {Int.max_value()}"
      :values_too_negative =>
        "the negative values of the marked nodes and their ancestors add up to less than "
          + "{Int.min_value()}"
      :marked_but_withheld(index) => "node {index} has a mark, but it or an ancestor is withheld"
      :least_budget_too_large => "the marks need a budget of more than {Int.max_value()}"
      :max_budget_too_small(max_budget, least_budget) =>
        "a max_budget of {max_budget} is below the least budget that meets the marks, "
          + "{least_budget}"
    }
  }
}

pub spec fn is_tree(nodes: [Node]) -> Bool {
  every index, node in nodes {
    (if node.parent is some(parent) { 0 <= parent < index }) and node.has_valid_costs()
  }
}

pub spec fn Node.has_valid_costs(self) -> Bool {
  @cost >= 0 and if @summary is some(summary) { summary.cost >= 0 }
}

pub spec fn is_well_formed(nodes: [Node]) -> Bool { is_tree(nodes) and values_fit(nodes) }

pub spec fn values_fit(nodes: [Node]) -> Bool {
  nodes.sum(node => node.most_worth()) <= Int.max_value()
}

pub spec fn Node.most_worth(self) -> Int { max(0, max(@worth(:kept), @worth(:summarized))) }

// What a refusal says is wrong really is, and of the node that it names.
pub spec fn TreeError.is_true_of(self, nodes: [Node]) -> Bool {
  match self {
    :bad_parent(index) => nodes.get(index)?.parent is some(parent) and not 0 <= parent < index
    :negative_cost(index) => nodes.get(index) is some(node) and not node.has_valid_costs()
    :values_too_large => not values_fit(nodes)
    :values_too_negative => is_well_formed(nodes) and not rules.negative_values_fit(nodes)
    :marked_but_withheld(index) =>
      is_well_formed(nodes) and rules.is_marked_but_withheld(nodes, index)
    :least_budget_too_large => is_well_formed(nodes) and not rules.is_enough(nodes, Int.max_value())
    :max_budget_too_small(given, least) =>
      is_well_formed(nodes) and given < least and rules.is_least_budget(nodes, least)
  }
}

// Going through the nodes in order, this fault is there as soon as any is.
pub spec fn TreeError.is_first_in(self, nodes: [Node]) -> Bool {
  every count in 0..=nodes.size {
    is_well_formed(nodes[..count]) or @is_true_of(nodes[..count])
  }
}

pub fn check(nodes: [Node]) fails TreeError {
  claim succeeds == is_well_formed(nodes)
  claim if fails TreeError(error) { error.is_true_of(nodes) and error.is_first_in(nodes) }

  var total = 0
  for index, node in nodes {
    invariant is_tree(nodes[..index]) and total == nodes[..index].sum(done => done.most_worth())

    if node.parent is some(parent) and not 0 <= parent < index { fail :bad_parent(index) }
    if node.cost < 0 { fail :negative_cost(index) }
    if node.summary is some(summary) and summary.cost < 0 { fail :negative_cost(index) }
    total = total.checked_add(node.greatest_value()) else fail :values_too_large
  }
}

// The least that this node can add to a result, whether it's kept, summarized or dropped.
pub fn Node.least_value(self) -> Int { min(min(@value, @summary?.value else 0), 0) }

// The most that this node can add to a result, whether it's kept, summarized or dropped.
fn Node.greatest_value(self) -> Int { max(max(@value, @summary?.value else 0), 0) }
