// Tables of the best value for each budget, and how one node combines them.
//
// A table is a list of steps that starts at budget 0. It only has the budgets at which the value
// rises, so its size doesn't depend on the unit of cost.

import ./tree { Choice, Node }

// `value` is the best that `budget` can buy, and no smaller budget buys as much.
pub data Step { budget: Int, value: Int }

// The best choice for a node, from this budget until that of its next decision.
pub data Decision { budget: Int, choice: Choice }

pub data Combined { steps: List<Step>, decisions: List<Decision> }

pub spec fn is_table(steps: [Step]) -> Bool {
  steps.size > 0 and steps[0].budget == 0 and steps[0].value >= 0 and every j in 0..steps.size {
    every i in 0..j {
      steps[i].budget < steps[j].budget and steps[i].value < steps[j].value
    }
  }
}

pub spec fn top_value(steps: [Step]) -> Int { steps.last()?.value else 0 }

pub spec fn are_in_order(decisions: [Decision]) -> Bool {
  decisions.size > 0 and decisions[0].budget == 0 and every j in 0..decisions.size {
    every i in 0..j { decisions[i].budget < decisions[j].budget }
  }
}

pub spec fn value_for(steps: [Step], budget: Int) -> Int {
  last = steps.last() else return 0
  if last.budget <= budget { last.value } else { value_for(steps[..steps.size - 1], budget) }
}

pub spec fn choice_for(decisions: [Decision], budget: Int) -> Choice {
  last = decisions.last() else return :dropped
  if last.budget <= budget {
    last.choice
  } else {
    choice_for(decisions[..decisions.size - 1], budget)
  }
}

pub spec fn can_afford(node: Node, choice: Choice, budget: Int) -> Bool {
  node.offers(choice) and node.price(choice) <= budget
}

// What a choice is worth along with the rest of the outline, or 0 if it can't be afforded.
pub spec fn outcome(node: Node, next: [Step], after: [Step], budget: Int, choice: Choice) -> Int {
  if not can_afford(node, choice, budget) { return 0 }
  node.worth(choice)
    + value_for(if choice == :kept { next } else { after }, budget - node.price(choice))
}

pub spec fn is_best(
  node: Node,
  next: [Step],
  after: [Step],
  budget: Int,
  choice: Choice,
  value: Int,
) -> Bool {
  can_afford(node, choice, budget)
    and value == outcome(node, next, after, budget, choice)
    and value >= outcome(node, next, after, budget, :kept)
    and value >= outcome(node, next, after, budget, :summarized)
    and value >= outcome(node, next, after, budget, :dropped)
}

// Makes the table for the part of an outline that begins with `node`. `next` is the table for what
// follows the node itself, and `after` is the one for what follows its whole branch.
pub fn combine(node: Node, next: [Step], after: [Step], max_budget: Int) -> Combined {
  proved require node.has_valid_costs(), is_table(next), is_table(after), max_budget >= 0
  proved require max(top_value(next), top_value(after)) + node.most_worth() <= Int.max_value()
  claim is_table(result.steps)
    and top_value(result.steps) <= max(top_value(next), top_value(after)) + node.most_worth()
  claim are_in_order(result.decisions)
  claim every step in result.steps { step.budget <= max_budget }
  claim every b in 0..=max_budget {
    is_best(node, next, after, b, choice_for(result.decisions, b), value_for(result.steps, b))
  }

  var keep = Offer { cost: node.cost, value: node.value, rest: next }
  var summarize = node.summary.map(s => Offer { cost: s.cost, value: s.value, rest: after })
  var drop = Offer { cost: 0, value: 0, rest: after }

  var steps = List<Step>(), decisions = List<Decision>(), budget = 0
  loop {
    invariant 0 <= budget <= max_budget
    invariant keep.is_for(node, :kept, next) and keep.is_ready_for(budget)
    invariant drop.is_for(node, :dropped, after) and drop.is_ready_for(budget)
    invariant if summarize is some(offer) {
      node.summary is not none
        and offer.is_for(node, :summarized, after)
        and offer.is_ready_for(budget)
    } else {
      node.summary is none
    }

    invariant if budget == 0 { steps.is_empty() } else { is_table(steps) }
    invariant every step in steps { step.budget < budget }
    invariant if budget == 0 { decisions.is_empty() } else { are_in_order(decisions) }
    invariant every decision in decisions { decision.budget < budget }
    invariant every b in 0..budget {
      is_best(node, next, after, b, choice_for(decisions, b), value_for(steps, b))
    }

    decreases max_budget - budget

    var best = Best { choice: :dropped, value: 0, until: max_budget }
    best.consider(:dropped, edit drop, budget)
    if edit summarize is some(offer) { best.consider(:summarized, edit offer, budget) }
    best.consider(:kept, edit keep, budget)

    prove budget <= best.until <= max_budget and best.value >= 0
    prove every b in budget..=best.until { is_best(node, next, after, b, best.choice, best.value) }
    prove if steps.last() is some(last) { last.value <= best.value } by {
      spec earlier = choice_for(decisions, budget - 1)
      spec left = budget - node.price(earlier)
      prove is_best(node, next, after, budget - 1, earlier, value_for(steps, budget - 1))
      value_never_falls(if earlier == :kept { next } else { after }, left - 1, left)
    }

    if steps.last()?.value != best.value { steps.push(Step { budget, value: best.value }) }
    if decisions.last()?.choice != best.choice {
      decisions.push(Decision { budget, choice: best.choice })
    }

    if best.until == max_budget { return Combined { steps, decisions } }
    budget = best.until + 1
  }
}

// One way to treat a node: pay `cost` for `value`, and spend what's left by the table `rest`.
// `reached` counts the steps of that table which the budget covers so far.
data Offer { cost: Int, value: Int, rest: [Step], reached: Int = 0 }

spec fn Offer.is_for(self, node: Node, choice: Choice, rest: [Step]) -> Bool {
  @cost == node.price(choice) and @value == node.worth(choice) and @rest == rest
}

// It has reached just the steps that a smaller budget covers.
spec fn Offer.is_ready_for(self, budget: Int) -> Bool {
  0 <= @reached <= @rest.size
    and (@reached == 0 or @cost + @rest[@reached - 1].budget < budget)
    and (@reached == @rest.size or @cost + @rest[@reached].budget >= budget)
}

// The best offer at some budget. No offer changes between that budget and `until`, inclusive.
data Best { choice: Choice, value: Int, until: Int }

// Moves an offer on to `budget`, and takes it if it's at least as good as the best so far.
inline fn Best.consider(edit self, choice: Choice, edit offer: Offer, budget: Int) {
  proved require is_table(offer.rest), offer.is_ready_for(budget), budget <= @until
  claim offer == Offer { ..old offer, reached: offer.reached }
  claim budget <= @until <= old @until
  claim offer.is_ready_for(budget + 1) and offer.is_ready_for(@until + 1)
  claim every b in budget..=@until {
    if offer.cost <= b and offer.value + value_for(offer.rest, b - offer.cost) >= old @value {
      @choice == choice and @value == offer.value + value_for(offer.rest, b - offer.cost)
    } else {
      @choice == old @choice and @value == old @value
    }
  }

  if offer.rest.get(offer.reached) is some(step) and step.budget <= budget - offer.cost {
    offer.reached += 1
  }

  // The cost is subtracted in the test because the sum may not fit in an Int.
  if offer.rest.get(offer.reached) is some(step) and step.budget <= @until - offer.cost {
    @until = offer.cost + step.budget - 1
  }

  if offer.reached == 0 { return }
  proof value_is_level(offer.rest, offer.reached - 1)
  value = offer.value + offer.rest[offer.reached - 1].value
  if value >= @value { (@choice, @value) = (choice, value) }
}

// The last step that a budget covers.
pub fn step_at(steps: [Step], budget: Int) -> Step {
  proved require is_table(steps), budget >= 0
  claim steps.has(result) and result.budget <= budget
  claim every step in steps { step.budget <= result.budget or step.budget > budget }
  claim every b in result.budget..=budget { value_for(steps, b) == result.value }
  claim every b in 0..result.budget { value_for(steps, b) < result.value }

  steps[steps.partition_point(step => step.budget <= budget) - 1]
}

pub fn choice_at(decisions: [Decision], budget: Int) -> Choice {
  proved require are_in_order(decisions)
  claim result == choice_for(decisions, budget)

  at = decisions.partition_point(decision => decision.budget <= budget) - 1
  proof choice_is_level(decisions, at)
  decisions[at].choice
}

// A step's value holds until the next step.
pub proof fn value_is_level(steps: [Step], at: Int) {
  require is_table(steps)
  claim every budget: Int {
    if 0 <= at < steps.size
        and steps[at].budget <= budget
        and (at + 1 == steps.size or budget < steps[at + 1].budget) {
      value_for(steps, budget) == steps[at].value
    }
  }

  if 0 <= at < steps.size - 1 { value_is_level(steps[..steps.size - 1], at) }
}

proof fn choice_is_level(decisions: [Decision], at: Int) {
  require are_in_order(decisions)
  claim every budget: Int {
    if 0 <= at < decisions.size
        and decisions[at].budget <= budget
        and (at + 1 == decisions.size or budget < decisions[at + 1].budget) {
      choice_for(decisions, budget) == decisions[at].choice
    }
  }

  if 0 <= at < decisions.size - 1 { choice_is_level(decisions[..decisions.size - 1], at) }
}

pub proof fn value_never_falls(steps: [Step], smaller: Int, larger: Int) {
  require is_table(steps), smaller <= larger
  claim 0 <= value_for(steps, smaller) <= value_for(steps, larger) <= steps[steps.size - 1].value

  if steps.size > 1 { value_never_falls(steps[..steps.size - 1], smaller, larger) }
}
