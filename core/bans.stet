// Works out what the withheld nodes rule out for each node, so that the search can take one node at
// a time.

part proofs/bans

import ./rules { is_below, is_in_withheld_branch }
import ./tree { Choice, Node, TreeError, is_tree }

// Nothing of a withheld branch may appear. A node above one may be kept, but not summarized.
pub type Ban = nothing | summary | everything

pub fn find_bans(nodes: [Node]) -> List<Ban> {
  proved require is_tree(nodes)

  // Banning the top of a branch would keep the rest out of a result. Banning all of it also keeps
  // the search from growing tables for it.
  var bans = List.filled(nodes.size, Ban.nothing)
  for index, node in nodes {
    if node.is_withheld or (node.parent is some(parent) and bans[parent] == :everything) {
      bans[index] = :everything
    }
  }

  for index, node in reverse nodes {
    if bans[index] != :nothing and node.parent is some(parent) and bans[parent] == :nothing {
      bans[parent] = :summary
    }
  }

  bans
}

// No mark in a withheld branch can be met, since even a summary that would cover it is banned.
pub fn check_marks(nodes: [Node], bans: [Ban]) fails TreeError {
  for index, node in nodes {
    if node.mark is not none and bans[index] == :everything { fail :marked_but_withheld(index) }
  }
}
