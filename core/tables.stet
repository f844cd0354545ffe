// Tables of the best value for each budget, and how one node combines them.
//
// A table is a list of steps that starts at budget 0. It only has the budgets at which the value
// rises, so its size doesn't depend on the unit of cost.

import ./tree { Choice, Node }

// `value` is the best that `budget` can buy, and no smaller budget buys as much.
pub data Step { budget: Int, value: Int }

// The best choice for a node, from this budget until that of its next decision.
pub data Decision { budget: Int, choice: Choice }

pub data Combined { steps: List<Step>, decisions: List<Decision> }

// Makes the table for the part of an outline that begins with `node`. `next` is the table for what
// follows the node itself, and `after` is the one for what follows its whole branch.
pub fn combine(node: Node, next: [Step], after: [Step], max_budget: Int) -> Combined {
  var keep = Offer { cost: node.cost, value: node.value, rest: next }
  var summarize = node.summary.map(s => Offer { cost: s.cost, value: s.value, rest: after })
  var drop = Offer { cost: 0, value: 0, rest: after }

  var steps = List<Step>(), decisions = List<Decision>(), budget = 0
  loop {
    var best = Best { choice: :dropped, value: 0, until: max_budget }
    best.consider(:dropped, edit drop, budget)
    if edit summarize is some(offer) { best.consider(:summarized, edit offer, budget) }
    best.consider(:kept, edit keep, budget)

    if steps.last()?.value != best.value { steps.push(Step { budget, value: best.value }) }
    if decisions.last()?.choice != best.choice {
      decisions.push(Decision { budget, choice: best.choice })
    }

    if best.until == max_budget { return Combined { steps, decisions } }
    budget = best.until + 1
  }
}

// One way to treat a node: pay `cost` for `value`, and spend what's left by the table `rest`.
// `reached` counts the steps of that table which the budget covers so far.
data Offer { cost: Int, value: Int, rest: [Step], reached: Int = 0 }

// The best offer at some budget. No offer changes between that budget and `until`, inclusive.
data Best { choice: Choice, value: Int, until: Int }

// Moves an offer on to `budget`, and takes it if it's at least as good as the best so far.
inline fn Best.consider(edit self, choice: Choice, edit offer: Offer, budget: Int) {
  if offer.rest.get(offer.reached) is some(step) and step.budget <= budget - offer.cost {
    offer.reached += 1
  }

  // The cost is subtracted in the test because the sum may not fit in an Int.
  if offer.rest.get(offer.reached) is some(step) and step.budget <= @until - offer.cost {
    @until = offer.cost + step.budget - 1
  }

  if offer.reached == 0 { return }
  value = offer.value + offer.rest[offer.reached - 1].value
  if value >= @value { (@choice, @value) = (choice, value) }
}

// The last step that a budget covers.
pub fn step_at(steps: [Step], budget: Int) -> Step {
  steps[steps.partition_point(step => step.budget <= budget) - 1]
}

pub fn choice_at(decisions: [Decision], budget: Int) -> Choice {
  decisions[decisions.partition_point(decision => decision.budget <= budget) - 1].choice
}
