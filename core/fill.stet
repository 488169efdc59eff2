// Spends the time that mandatory checks leave over. Whatever ranks the checks only proposes an
// order, and this decides what runs.

import ./checks { Entry }

// The microseconds that the mandatory and chosen checks take together.
pub spec fn time_taken(entries: [Entry]) -> Int {
  entries.sum(entry => if entry.decision is :skipped | :audited {
    0
  } else {
    entry.duration.micros()
  })
}

// Returns the microseconds that are left of the budget, which is negative if it's overrun.
pub fn time_left(entries: [Entry], budget: Duration) -> i128 {
  claim result == budget.micros() - time_taken(entries)

  var left = i128(budget.micros())
  for entry in entries {
    if not entry.decision.is_left_out { left -= entry.duration.micros() }
  }

  left
}

// Goes through the positions in order, and chooses each check that was left out and still fits.
pub fn fill(edit entries: List<Entry>, budget: Duration, order: [Int]) {
  proved require every entry in entries { entry.duration >= 0s }

  claim only_chose(old entries, entries)
  claim entries == old entries or time_taken(entries) <= budget.micros()
  claim every at in order {
    0 <= at < entries.size and is_settled(entries[at], budget.micros() - time_taken(entries))
  }

  var left = time_left(entries, budget)
  for step, at in order {
    invariant left == budget.micros() - time_taken(entries)
    invariant every done in order[..step] {
      0 <= done < entries.size and is_settled(entries[done], left)
    }

    edit entry = entries.get(at) else panic("an order only has the entries' positions")
    cost = entry.duration.micros()
    if entry.decision.is_left_out and cost <= left {
      entry.decision = :chosen
      left -= cost
    }
  }
}

// No check is chosen unless the budget holds it, and none that would still fit is left out.
pub spec fn fills_budget(entries: [Entry], budget: Duration) -> Bool {
  left = budget.micros() - time_taken(entries)
  every entry in entries {
    (entry.decision is not :chosen or left >= 0) and is_settled(entry, left)
  }
}

// The check is either within the budget or too long for the time that's left.
pub spec fn is_settled(entry: Entry, left: Int) -> Bool {
  entry.decision is not :skipped | :audited or entry.duration.micros() > left
}

// Nothing differs, except that some checks that were left out have been chosen.
pub spec fn only_chose(before: [Entry], after: [Entry]) -> Bool {
  after.size == before.size and every at, entry in before {
    after[at] == entry
      or (entry.decision.is_left_out and after[at] == Entry { ..entry, decision: :chosen })
  }
}
