// Tables of the best value for each budget, and how one node combines them.
//
// A table is a list of steps. It starts at the least budget that meets the marks, and is empty if
// that's too large. After that it only has the budgets at which the value rises, so its size
// doesn't depend on the unit of cost.

part proofs/tables

import ./options { Options }
import ./tree { Choice, Node }

// `value` is the best that `budget` can buy, and no smaller budget buys as much.
pub data Step { budget: Int, value: Int }

// The best choice for a node, from this budget until that of its next decision. A node's decisions
// start where its table does, since trimming never has less than that.
pub data Decision { budget: Int, choice: Choice }

pub data Combined { steps: List<Step>, decisions: List<Decision> }

// Makes the table for the part of an outline that begins with `node`. `next` is the table for what
// follows the node itself, and `after` is the one for what follows its whole branch. The table
// stops at `limit`, which is the most budget that can reach the node.
pub fn combine(node: Node, options: Options, next: [Step], after: [Step], limit: Int) -> Combined {
  proved require node.has_valid_costs(), is_table(next), is_table(after), limit >= 0
  proved require if options.may_summarize { node.offers(:summarized) }
  proved require max(top_value(next), top_value(after)) + node.most_worth() <= Int.max_value()
  claim is_table(result.steps)
    and top_value(result.steps) <= max(top_value(next), top_value(after)) + node.most_worth()
  claim are_in_order(result.decisions)
  claim every decision in result.decisions {
    result.steps.size > 0 and result.steps[0].budget <= decision.budget <= limit
  }

  claim every step in result.steps { step.budget <= limit }
  claim every b in 0..=limit {
    is_best(
      node,
      options,
      next,
      after,
      b,
      choice_for(result.decisions, b),
      value_for(result.steps, b),
    )
  }

  var keep = Offer {}, summarize = Offer {}, drop = Offer {}
  if options.may_keep {
    keep = Offer { cost: node.cost, value: node.value, rest: next }
  }

  if options.may_summarize {
    summary = node.summary else panic("only a node with a summary may be summarized")
    summarize = Offer { cost: summary.cost, value: summary.value, rest: after }
  }

  if options.may_drop { drop = Offer { cost: 0, value: 0, rest: after } }

  // Each pass jumps to the next budget at which one of the offers changes.
  var steps = List<Step>(), decisions = List<Decision>(), budget = 0
  loop {
    invariant 0 <= budget <= limit

    // Each offer stands for one choice, and has kept up with the budget.
    invariant keep.is_for(node, options, :kept, next)
      and keep.is_ready_for(budget)
      and summarize.is_for(node, options, :summarized, after)
      and summarize.is_ready_for(budget)
      and drop.is_for(node, options, :dropped, after)
      and drop.is_ready_for(budget)

    invariant is_table(steps)
    invariant top_value(steps) <= max(top_value(next), top_value(after)) + node.most_worth()
    invariant every step in steps { step.budget < budget }

    // The decisions rise in budget, and none comes before the first step.
    invariant are_in_order(decisions)
    invariant every decision in decisions {
      steps.size > 0 and steps[0].budget <= decision.budget < budget
    }

    invariant every b in 0..budget {
      is_best(node, options, next, after, b, choice_for(decisions, b), value_for(steps, b))
    }

    decreases limit - budget

    // A later offer wins a tie.
    var best = Best { choice: none, value: Int.min_value(), until: limit }
    best.consider(:dropped, edit drop, budget)
    best.consider(:summarized, edit summarize, budget)
    best.consider(:kept, edit keep, budget)

    spec found = best.choice.map(_ => best.value)
    prove every b in budget..=best.until {
      is_best(node, options, next, after, b, best.choice else :dropped, found)
    }

    // The value can't fall, since the last choice can still be afforded.
    prove if steps.last() is some(last) { is_at_most(last.value, found) } by {
      spec earlier = choice_for(decisions, budget - 1)
      spec left = budget - node.price(earlier)
      value_never_falls(if earlier == :kept { next } else { after }, left - 1, left)
    }

    if best.choice is some(choice) {
      if steps.last()?.value != best.value { steps.push(Step { budget, value: best.value }) }
      if decisions.last()?.choice != choice { decisions.push(Decision { budget, choice }) }
    }

    if best.until == limit { return Combined { steps, decisions } }
    budget = best.until + 1
  }
}

// One way to treat a node: pay `cost` for `value`, and spend what's left by the table `rest`.
// `reached` counts the steps of that table which the budget covers so far. An offer with an empty
// table is never taken.
data Offer { cost: Int = 0, value: Int = 0, rest: [Step] = [], reached: Int = 0 }

// The best offer at some budget, if it covers any. No offer changes between that budget and
// `until`, inclusive.
data Best { choice: Choice?, value: Int, until: Int }

// Moves an offer on to `budget`, and takes it if it's at least as good as the best so far.
inline fn Best.consider(edit self, choice: Choice, edit offer: Offer, budget: Int) {
  proved require is_table(offer.rest), offer.is_ready_for(budget), budget <= @until
  proved require offer.value + top_value(offer.rest) <= Int.max_value()
  claim offer == Offer { ..old offer, reached: offer.reached }
  claim budget <= @until <= old @until
  claim offer.is_ready_for(budget + 1) and offer.is_ready_for(@until + 1)
  claim every b in budget..=@until {
    if total_with(offer.value, offer.rest, b - offer.cost) is some(total) and total >= old @value {
      @choice == choice and @value == total
    } else {
      @choice == old @choice and @value == old @value
    }
  }

  if offer.rest.get(offer.reached) is some(step) and step.budget <= budget - offer.cost {
    offer.reached += 1
  }

  // The cost is subtracted in the test because the sum may not fit in an Int.
  if offer.rest.get(offer.reached) is some(step) and step.budget <= @until - offer.cost {
    @until = offer.cost + step.budget - 1
  }

  if offer.reached == 0 { return }

  // A sum that's too negative for an Int can't be the best, as `marks.check_values` has made sure.
  value = offer.value.checked_add(offer.rest[offer.reached - 1].value) else return
  if value >= @value { (@choice, @value) = (choice, value) }
}

// The last step that a budget covers.
pub fn step_at(steps: [Step], budget: Int) -> Step {
  proved require is_table(steps), steps.size > 0, budget >= steps[0].budget
  claim steps.has(result) and result.budget <= budget
  claim every step in steps { step.budget <= result.budget or step.budget > budget }
  claim every b in result.budget..=budget { value_for(steps, b) == result.value }
  claim every b in 0..result.budget { is_at_most(value_for(steps, b), result.value - 1) }

  steps[steps.partition_point(step => step.budget <= budget) - 1]
}

pub fn choice_at(decisions: [Decision], budget: Int) -> Choice {
  proved require are_in_order(decisions)
  claim result == choice_for(decisions, budget)

  at = decisions.partition_point(decision => decision.budget <= budget) - 1
  if at < 0 { :dropped } else { decisions[at].choice }
}
