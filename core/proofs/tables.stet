// The terms and lemmas for the proofs in core/tables.stet. None of this is compiled.

part of tables

pub spec fn is_table(steps: [Step]) -> Bool {
  steps.size > 0 and steps[0].budget == 0 and steps[0].value >= 0 and every j in 0..steps.size {
    every i in 0..j {
      steps[i].budget < steps[j].budget and steps[i].value < steps[j].value
    }
  }
}

pub spec fn top_value(steps: [Step]) -> Int { steps.last()?.value else 0 }

pub spec fn are_in_order(decisions: [Decision]) -> Bool {
  decisions.size > 0 and decisions[0].budget == 0 and every j in 0..decisions.size {
    every i in 0..j { decisions[i].budget < decisions[j].budget }
  }
}

pub spec fn value_for(steps: [Step], budget: Int) -> Int {
  last = steps.last() else return 0
  if last.budget <= budget { last.value } else { value_for(steps[..steps.size - 1], budget) }
}

pub spec fn choice_for(decisions: [Decision], budget: Int) -> Choice {
  last = decisions.last() else return :dropped
  if last.budget <= budget {
    last.choice
  } else {
    choice_for(decisions[..decisions.size - 1], budget)
  }
}

pub spec fn can_afford(node: Node, choice: Choice, budget: Int) -> Bool {
  node.offers(choice) and node.price(choice) <= budget
}

// What a choice is worth along with the rest of the outline, or 0 if it can't be afforded.
spec fn outcome(node: Node, next: [Step], after: [Step], budget: Int, choice: Choice) -> Int {
  if not can_afford(node, choice, budget) { return 0 }
  node.worth(choice)
    + value_for(if choice == :kept { next } else { after }, budget - node.price(choice))
}

// No choice is worth more, and no fuller one is worth as much.
spec fn is_best(
  node: Node,
  next: [Step],
  after: [Step],
  budget: Int,
  choice: Choice,
  value: Int,
) -> Bool {
  can_afford(node, choice, budget)
    and value == outcome(node, next, after, budget, choice)
    and value >= outcome(node, next, after, budget, :kept)
    and value >= outcome(node, next, after, budget, :summarized)
    and value >= outcome(node, next, after, budget, :dropped)
    and (if choice != :kept and can_afford(node, :kept, budget) {
      value > outcome(node, next, after, budget, :kept)
    })
    and if choice == :dropped and can_afford(node, :summarized, budget) {
      value > outcome(node, next, after, budget, :summarized)
    }
}

spec fn Offer.is_for(self, node: Node, choice: Choice, rest: [Step]) -> Bool {
  @cost == node.price(choice) and @value == node.worth(choice) and @rest == rest
}

// It has reached just the steps that a smaller budget covers.
spec fn Offer.is_ready_for(self, budget: Int) -> Bool {
  0 <= @reached <= @rest.size
    and (@reached == 0 or @cost + @rest[@reached - 1].budget < budget)
    and (@reached == @rest.size or @cost + @rest[@reached].budget >= budget)
}

proof fn value_never_falls(steps: [Step], smaller: Int, larger: Int) {
  require is_table(steps), smaller <= larger
  claim 0 <= value_for(steps, smaller) <= value_for(steps, larger) <= steps[steps.size - 1].value

  if steps.size > 1 { value_never_falls(steps[..steps.size - 1], smaller, larger) }
}
