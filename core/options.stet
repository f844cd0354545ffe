// Puts a node's minimum and its ban together, so that the search only has to ask what the node may
// do, and not why.

import ./bans { Ban, are_bans, ban_of }
import ./marks { are_minimums, minimum_of }
import ./rules { fullness }
import ./tree { Choice, Node, is_tree }

// The choices that are open to a node if all of its ancestors are kept.
pub data Options { may_keep: Bool, may_summarize: Bool, may_drop: Bool }

pub fn find_options(nodes: [Node], minimums: [Choice], bans: [Ban]) -> List<Options> {
  proved require are_minimums(nodes, minimums), are_bans(nodes, bans)
  claim are_options(nodes, result)

  List.filled_by(nodes.size, index => {
    (minimum, ban) = (minimums[index], bans[index])
    Options {
      may_keep: ban != :everything,
      may_summarize: minimum != :kept and ban == :unbanned and nodes[index].summary is not none,
      may_drop: minimum == :dropped,
    }
  })
}

pub spec fn Options.allows(self, choice: Choice) -> Bool {
  match choice {
    :kept => @may_keep
    :summarized => @may_summarize
    :dropped => @may_drop
  }
}

pub spec fn options_of(nodes: [Node], index: Int) -> Options {
  require is_tree(nodes), 0 <= index < nodes.size

  Options {
    may_keep: may_choose(nodes, index, :kept),
    may_summarize: may_choose(nodes, index, :summarized),
    may_drop: may_choose(nodes, index, :dropped),
  }
}

pub spec fn may_choose(nodes: [Node], index: Int, choice: Choice) -> Bool {
  require is_tree(nodes), 0 <= index < nodes.size

  nodes[index].offers(choice)
    and fullness(choice) >= fullness(minimum_of(nodes, index))
    and ban_of(nodes, index).allows(choice)
}

pub spec fn are_options(nodes: [Node], options: [Options]) -> Bool {
  is_tree(nodes)
    and options.size == nodes.size
    and every index in 0..nodes.size { options[index] == options_of(nodes, index) }
}
