// The terms and lemmas for the proofs in core/bans.stet. None of this is compiled.

part of bans

pub spec fn Ban.allows(self, choice: Choice) -> Bool {
  match self {
    :nothing => true
    :summary => choice != :summarized
    :everything => choice == :dropped
  }
}

pub spec fn ban_of(nodes: [Node], index: Int) -> Ban {
  opaque

  require is_tree(nodes), 0 <= index < nodes.size

  if is_in_withheld_branch(nodes, index) { return :everything }
  if has_withheld_below(nodes, index) { :summary } else { :nothing }
}

spec fn has_withheld_below(nodes: [Node], index: Int) -> Bool {
  require is_tree(nodes)

  any other in 0..nodes.size { nodes[other].is_withheld and is_below(nodes, other, index) }
}
