// What a plan keeps for each node: its best choice at every budget, in the smaller of two forms.

part proofs/stored

import ./tables { Decision, are_in_order, choice_for }
import ./tree { Choice }

// A choice that seldom changes is listed by its changes. One that changes often is packed into two
// bits for each budget, from its first change, at `start`, to its last.
pub type Decisions = listed(List<Decision>) | packed(start: Int, rows: List<Row>)

pub fn Decisions.of(changes: [Decision]) -> Decisions {
  proved require are_in_order(changes)
  claim result.is_valid()
  claim every budget in 0..=Int.max_value() {
    result.choice_for(budget) == choice_for(changes, budget)
  }

  claim result.size()
    == if changes.is_empty() {
      0
    } else {
      min(changes.size, (changes[changes.size - 1].budget - changes[0].budget) / 32 + 1)
    }

  start = changes.first()?.budget else return :listed([])
  row_count = (changes[changes.size - 1].budget - start) / row_size + 1
  if row_count < changes.size {
    :packed(start, pack(changes, start, row_count))
  } else {
    :listed(changes)
  }
}

pub fn Decisions.choice_at(self, budget: Int) -> Choice {
  proved require @is_valid(), budget >= 0
  claim result == @choice_for(budget)

  match self {
    :listed(changes) => tables.choice_at(changes, budget)
    :packed(start, rows) => if budget < start { :dropped } else { unpack(rows, budget - start) }
  }
}

fn pack(changes: [Decision], start: Int, row_count: Int) -> List<Row> {
  proved require are_in_order(changes), changes.first()?.budget == start
  proved require row_count == (changes[changes.size - 1].budget - start) / row_size + 1
  claim result.size == row_count
  claim every budget in start..=Int.max_value() {
    unpack(result, budget - start) == choice_for(changes, budget)
  }

  var rows = List<Row>(), current = Choice.dropped
  rows.reserve(row_count)
  for at, change in changes {
    invariant if at == 0 {
      rows.is_empty()
    } else {
      rows.size == (changes[at - 1].budget - start) / row_size + 1
        and current == changes[at - 1].choice
        and every budget in start..=Int.max_value() {
          unpack(rows, budget - start) == choice_for(changes[..at], budget)
        }
    }

    offset = change.budget - start
    row = offset / row_size
    rows.grow_to(row + 1, Row.filled(current))
    rows[row].fill_from(offset % row_size, change.choice)
    current = change.choice
  }

  rows
}

// The last choice holds for every budget after it.
fn unpack(rows: [Row], offset: Int) -> Choice {
  proved require rows.size > 0, offset >= 0

  if rows.get(offset / row_size) is some(row) { return row.get(offset % row_size) }
  rows[rows.size - 1].get(row_size - 1)
}

const row_size = 32

// The choices for `row_size` budgets, with a bit for each. One that's in neither mask is dropped.
pub type Row { kept: u32 = 0, summarized: u32 = 0 }

type Place = Int where 0 <= it < row_size

fn Row.filled(choice: Choice) -> Row {
  var row = Row {}
  row.fill_from(0, choice)
  row
}

fn Row.get(self, at: Place) -> Choice {
  bit = u32(1) << at
  if (@kept & bit) != 0 { return :kept }
  if (@summarized & bit) != 0 { :summarized } else { :dropped }
}

fn Row.fill_from(edit self, start: Place, choice: Choice) {
  claim every at in 0..row_size {
    @get(at) == if at >= start { choice } else { (old self).get(at) }
  }

  rest = u32.max_value() <<% start
  @kept = if choice == :kept { @kept | rest } else { @kept & ~rest }
  @summarized = if choice == :summarized { @summarized | rest } else { @summarized & ~rest }
}
