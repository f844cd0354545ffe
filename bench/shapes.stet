// Random trees of several shapes. A shape and a size always give the same tree.

import random
import subtree { Node, Summary }

pub type Shape = flat | forest | bushy | chain | comb

fn parent_in(shape: Shape, index: Int, edit rng: random.Rng) -> Int? {
  if index == 0 { return none }
  match shape {
    :flat => 0
    :forest => none
    :bushy => rng.below(index)
    :chain => index - 1
    // Each node on the spine has the next one and then a leaf. A budget only reaches as far down
    // the spine as it can pay for, so most of a large comb gets no tables.
    :comb => max(0, (index - 1) / 2 * 2 - 1)
  }
}

pub fn random_tree(shape: Shape, size: Int) -> List<Node> {
  var rng = random.new(1)
  List.filled_by(size, index => Node {
    parent: parent_in(shape, index, edit rng),
    cost: 1 + rng.below(100),
    value: rng.below(1000),
    summary: Summary { cost: 1 + rng.below(20), value: rng.below(200) },
  })
}
