// The terms for the proofs in core/stored.stet. None of this is compiled.

part of stored

pub spec fn Decisions.is_valid(self) -> Bool {
  match self {
    :listed(changes) => are_in_order(changes)
    :packed(start, rows) => start >= 0 and rows.size > 0
  }
}

pub spec fn Decisions.choice_for(self, budget: Int) -> Choice {
  require @is_valid(), budget >= 0

  match self {
    :listed(changes) => choice_for(changes, budget)
    :packed(start, rows) => if budget < start {
      :dropped
    } else {
      unpack(rows, min(budget, Int.max_value()) - start)
    }
  }
}

// How many entries are kept. Either kind is smaller than a table's step.
pub spec fn Decisions.size(self) -> Int {
  match self {
    :listed(changes) => changes.size
    :packed(_, rows) => rows.size
  }
}
