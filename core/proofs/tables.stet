// The terms and lemmas for the proofs in core/tables.stet. None of this is compiled.

part of tables

pub spec fn is_table(steps: [Step]) -> Bool {
  (every step in steps { step.budget >= 0 }) and every j in 0..steps.size {
    every i in 0..j {
      steps[i].budget < steps[j].budget and steps[i].value < steps[j].value
    }
  }
}

pub spec fn top_value(steps: [Step]) -> Int { max(0, steps.last()?.value else 0) }

pub spec fn are_in_order(decisions: [Decision]) -> Bool {
  (every decision in decisions { decision.budget >= 0 }) and every j in 0..decisions.size {
    every i in 0..j { decisions[i].budget < decisions[j].budget }
  }
}

// It's none where the budget is too small to meet the marks.
pub spec fn value_for(steps: [Step], budget: Int) -> Int? {
  claim if result is not none {
    any step in steps { step.budget <= budget }
  }

  last = steps.last() else return none
  if last.budget <= budget { last.value } else { value_for(steps[..steps.size - 1], budget) }
}

pub spec fn choice_for(decisions: [Decision], budget: Int) -> Choice {
  last = decisions.last() else return :dropped
  if last.budget <= budget {
    last.choice
  } else {
    choice_for(decisions[..decisions.size - 1], budget)
  }
}

// Any value is better than none.
pub spec fn is_at_most(a: Int?, b: Int?) -> Bool {
  if a is some(low) { b is some(high) and low <= high } else { true }
}

// What `value` comes to along with what's bought from `rest`, unless that's too low for an Int.
spec fn total_with(value: Int, rest: [Step], budget: Int) -> Int? {
  bought = value_for(rest, budget) else return none
  if value + bought >= Int.min_value() { value + bought } else { none }
}

// What a choice is worth along with the rest of the outline, if it can be made.
pub spec fn outcome(
  node: Node,
  options: Options,
  next: [Step],
  after: [Step],
  budget: Int,
  choice: Choice,
) -> Int? {
  if not options.allows(choice) { return none }
  total_with(
    node.worth(choice),
    if choice == :kept { next } else { after },
    budget - node.price(choice),
  )
}

// No choice is worth more, and no fuller one is worth as much.
pub spec fn is_best(
  node: Node,
  options: Options,
  next: [Step],
  after: [Step],
  budget: Int,
  choice: Choice,
  value: Int?,
) -> Bool {
  kept = outcome(node, options, next, after, budget, :kept)
  summarized = outcome(node, options, next, after, budget, :summarized)
  dropped = outcome(node, options, next, after, budget, :dropped)
  is_at_most(kept, value)
    and is_at_most(summarized, value)
    and is_at_most(dropped, value)
    and (value is none or match choice {
      :kept => value == kept
      :summarized => value == summarized and value != kept
      :dropped => value == dropped and value != kept and value != summarized
    })
}

spec fn Offer.is_for(self, node: Node, options: Options, choice: Choice, rest: [Step]) -> Bool {
  if not options.allows(choice) { return @cost == 0 and @value == 0 and @rest.is_empty() }

  @cost == node.price(choice) and @value == node.worth(choice) and @rest == rest
}

// It has reached just the steps that a smaller budget covers.
spec fn Offer.is_ready_for(self, budget: Int) -> Bool {
  0 <= @reached <= @rest.size
    and (@reached == 0 or @cost + @rest[@reached - 1].budget < budget)
    and (@reached == @rest.size or @cost + @rest[@reached].budget >= budget)
}

proof fn value_never_falls(steps: [Step], smaller: Int, larger: Int) {
  require is_table(steps), smaller <= larger
  claim is_at_most(value_for(steps, smaller), value_for(steps, larger))
  claim is_at_most(value_for(steps, larger), steps.last()?.value)

  if steps.size > 1 { value_never_falls(steps[..steps.size - 1], smaller, larger) }
}

pub proof fn steps_are_apart(steps: [Step], at: Int) {
  require is_table(steps), 0 <= at < steps.size
  claim steps[at].budget - steps[0].budget >= at
  decreases at

  if at > 0 { steps_are_apart(steps, at - 1) }
}
