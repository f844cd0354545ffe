// Any trimming can be made by one walk down an outline, which makes a choice for each node that it
// reaches. These are the proofs' terms for that walk. None of this is compiled.

import ./bans { bans_stand_for_withholding, obeys_bans }
import ./marks { gets_its_minimum, minimums_stand_for_marks }
import ./options { may_choose }
import ./outline { Outline }
import ./rules { is_acceptable, is_allowed, total_cost }
import ./tree { Choice, Node }

// Keeping a node leads into its branch, and any other choice skips the branch.
pub spec fn line_after(nodes: [Node], outline: Outline, line: Int, choice: Choice) -> Int {
  require outline.fits(nodes), 0 <= line < nodes.size

  if choice == :kept { line + 1 } else { outline.spans[outline.order[line]].end }
}

// A trimming that has got as far as this line, and has broken no rule yet.
pub spec fn is_done_until(nodes: [Node], outline: Outline, choices: [Choice], line: Int) -> Bool {
  require outline.fits(nodes)

  is_allowed(nodes, choices)
    and obeys_bans(nodes, choices)
    and (every index, span in outline.spans {
      (if span.start >= line { choices[index] == :dropped })
        and if span.start < line < span.end { choices[index] == :kept }
    })
    and every index, span in outline.spans {
      if span.start < line { gets_its_minimum(nodes, choices, index) }
    }
}

pub proof fn choosing_goes_on(
  nodes: [Node],
  outline: Outline,
  choices: [Choice],
  line: Int,
  choice: Choice,
) {
  require outline.fits(nodes), 0 <= line < nodes.size, is_done_until(nodes, outline, choices, line)

  spec index = outline.order[line]
  spec following = line_after(nodes, outline, line, choice)
  spec longer = choices.with_item_at(index, choice)

  require may_choose(nodes, index, choice)

  claim is_done_until(nodes, outline, longer, following)
  claim total_cost(nodes, longer) == total_cost(nodes, choices) + nodes[index].price(choice)

  rules.change_one(nodes, choices, index, choice)
}

pub proof fn a_whole_walk_is_acceptable(nodes: [Node], outline: Outline, choices: [Choice]) {
  require outline.fits(nodes), is_done_until(nodes, outline, choices, nodes.size)
  claim is_acceptable(nodes, choices)

  minimums_stand_for_marks(nodes, choices)

  // It obeys the bans, so it gives nothing away.
  bans_stand_for_withholding(nodes, choices)
}
