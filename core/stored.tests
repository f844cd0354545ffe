fn changes_at(budgets: [Int]) -> List<Decision> {
  List.filled_by(budgets.size, at => Decision { budget: budgets[at], choice: Choice.all[at % 3] })
}

test "changes are only packed where that's smaller" {
  expect Decisions.of(changes_at([0, 1, 63])) is :packed(0, rows) and rows.size == 2
  expect Decisions.of(changes_at([0, 1, each(64, Int.max_value())])) is :listed(_)
}

test "a choice holds until the next change, across rows and past the last" {
  budgets = [0, 1, 2, 3, 4, each(5, 31, 32, 33), each(34, 63, 64, 127, 128, 1000)]
  changes = changes_at(budgets)
  decisions = Decisions.of(changes)
  for budget in List.filled_by(1100, at => at) + [Int.max_value()] {
    expect decisions.choice_at(budget) == changes.last_where(c => c.budget <= budget)?.choice
  }
}

test "changes are packed as tightly wherever they start" {
  start = each(1, 31, 1_000_000_000, Int.max_value() - 99)
  changes = changes_at([0, 1, 31, 32, 63].map(offset => start + offset))
  decisions = Decisions.of(changes)
  expect decisions is :packed(_, rows) and rows.size == 2
  for offset in 0..=99 {
    budget = start + offset
    expect decisions.choice_at(budget) == changes.last_where(c => c.budget <= budget)?.choice
  }
}
