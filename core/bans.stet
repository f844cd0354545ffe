// Works out what the withheld nodes rule out for each node, so that the search can take one node at
// a time.

part proofs/bans

import ./rules { is_below, is_in_withheld_branch, withholds }
import ./tree { Choice, Node, TreeError, is_tree }

// Nothing of a withheld branch may appear. A node above one may be kept, but not summarized.
pub type Ban = unbanned | summary | everything

pub fn find_bans(nodes: [Node]) -> List<Ban> {
  proved require is_tree(nodes)
  claim are_bans(nodes, result)

  // Banning the top of a branch would keep the rest out of a result. Banning all of it also shows
  // which marks are in it.
  var bans = List.filled(nodes.size, Ban.unbanned)
  for index, node in nodes {
    invariant every other in 0..nodes.size {
      bans[other]
        == if other < index and ban_of(nodes, other) == :everything {
          Ban.everything
        } else {
          Ban.unbanned
        }
    }

    if node.is_withheld or (node.parent is some(parent) and bans[parent] == :everything) {
      bans[index] = :everything
    }
  }

  for index, node in reverse nodes {
    invariant every other in 0..nodes.size {
      bans[other] == ban_of(nodes, other)
        or (bans[other] == :unbanned and ban_of(nodes, other) == :summary)
    }

    invariant every done in index..nodes.size { is_passed_up(nodes, bans, done) }

    proof ban_passes_up(nodes, index)
    if bans[index] != :unbanned and node.parent is some(parent) and bans[parent] == :unbanned {
      bans[parent] = :summary
    }
  }

  prove every index in 0..nodes.size { bans[index] == ban_of(nodes, index) } by {
    passing_up_is_enough(nodes, bans, index)
  }

  bans
}

// No mark in a withheld branch can be met, since even a summary that would cover it is banned.
pub fn check_marks(nodes: [Node], bans: [Ban]) fails TreeError {
  proved require are_bans(nodes, bans)
  claim succeeds == rules.no_mark_is_withheld(nodes)
  claim if fails TreeError(error) {
    error is :marked_but_withheld(index) and rules.is_first_withheld_mark(nodes, index)
  }

  // The ban is tested first, so that most nodes don't have to be read.
  for index, node in nodes {
    if bans[index] == :everything and node.mark is not none { fail :marked_but_withheld(index) }
  }
}
