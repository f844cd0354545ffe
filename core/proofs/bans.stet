// The terms and lemmas for the proofs in core/bans.stet. None of this is compiled.

part of bans

pub spec fn Ban.allows(self, choice: Choice) -> Bool {
  match self {
    :unbanned => true
    :summary => choice != :summarized
    :everything => choice == :dropped
  }
}

pub spec fn ban_of(nodes: [Node], index: Int) -> Ban {
  opaque

  require is_tree(nodes), 0 <= index < nodes.size
  claim (result == :everything) == is_in_withheld_branch(nodes, index)

  if is_in_withheld_branch(nodes, index) { return :everything }
  if has_withheld_below(nodes, index) { :summary } else { :unbanned }
}

spec fn has_withheld_below(nodes: [Node], index: Int) -> Bool {
  require is_tree(nodes)

  any other in 0..nodes.size { nodes[other].is_withheld and is_below(nodes, other, index) }
}

pub spec fn are_bans(nodes: [Node], bans: [Ban]) -> Bool {
  is_tree(nodes)
    and bans.size == nodes.size
    and every index in 0..nodes.size { bans[index] == ban_of(nodes, index) }
}

proof fn ban_passes_up(nodes: [Node], index: Int) {
  require is_tree(nodes), 0 <= index < nodes.size
  claim if ban_of(nodes, index) != :unbanned and nodes[index].parent is some(parent) {
    ban_of(nodes, parent) != :unbanned
  }

  if nodes[index].parent is some(parent) {
    prove every other in 0..nodes.size {
      if is_below(nodes, other, index) { is_below(nodes, other, parent) }
    }
  }
}

spec fn is_passed_up(nodes: [Node], bans: [Ban], index: Int) -> Bool {
  require is_tree(nodes), bans.size == nodes.size, 0 <= index < nodes.size

  if bans[index] != :unbanned and nodes[index].parent is some(parent) { bans[parent] != :unbanned }
}

proof fn passing_up_is_enough(nodes: [Node], bans: [Ban], index: Int) {
  require is_tree(nodes), bans.size == nodes.size, 0 <= index < nodes.size
  require every other in 0..nodes.size { is_passed_up(nodes, bans, other) }
  require every other in 0..nodes.size {
    if nodes[other].is_withheld { bans[other] != :unbanned }
  }

  claim if ban_of(nodes, index) == :summary { bans[index] != :unbanned }

  prove every other in 0..nodes.size {
    if is_below(nodes, other, index) and bans[other] != :unbanned { bans[index] != :unbanned }
  }
}

pub spec fn obeys_bans(nodes: [Node], choices: [Choice]) -> Bool {
  require is_tree(nodes), choices.size == nodes.size

  every index in 0..nodes.size { ban_of(nodes, index).allows(choices[index]) }
}

// The search only knows the bans, and the package's claims only speak of the withheld nodes.
pub proof fn bans_stand_for_withholding(nodes: [Node], choices: [Choice]) {
  require is_tree(nodes), choices.size == nodes.size
  claim withholds(nodes, choices) == obeys_bans(nodes, choices)
}

// Nothing in a withheld branch is covered, even by a summary from above the branch.
pub proof fn withholding_uncovers(nodes: [Node], choices: [Choice], index: Int) {
  require is_tree(nodes), choices.size == nodes.size, 0 <= index < nodes.size
  require withholds(nodes, choices)
  claim if is_in_withheld_branch(nodes, index) { not rules.is_covered(nodes, choices, index) }
}
