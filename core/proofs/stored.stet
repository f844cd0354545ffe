// The terms for the proofs in core/stored.stet. None of this is compiled.

part of stored

pub spec fn Decisions.is_valid(self) -> Bool {
  match self {
    :listed(changes) => are_in_order(changes)
    :packed(rows) => rows.size > 0
  }
}

pub spec fn Decisions.choice_for(self, budget: Int) -> Choice {
  require @is_valid(), budget >= 0

  match self {
    :listed(changes) => choice_for(changes, budget)
    :packed(rows) => unpack(rows, min(budget, Int.max_value()))
  }
}

// How many entries are kept. Either kind is smaller than a table's step.
pub spec fn Decisions.size(self) -> Int {
  match self {
    :listed(changes) => changes.size
    :packed(rows) => rows.size
  }
}
