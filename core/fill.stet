// Spends the time that mandatory checks leave over. The ranking only gives its preferences, and
// this decides what runs.

import ./checks { Entry }
import ./needs { Needs, are_needs_of, meets_needs }

// The microseconds that the mandatory and chosen checks take together.
pub spec fn time_taken(entries: [Entry]) -> Int {
  entries.sum(entry => if entry.decision is :skipped | :audited {
    0
  } else {
    entry.duration.micros()
  })
}

// Returns the microseconds that are left of the budget, which is negative if it's overrun.
pub fn time_left(entries: [Entry], budget: Duration) -> i128 {
  claim result == budget.micros() - time_taken(entries)

  var left = i128(budget.micros())
  for entry in entries {
    if not entry.decision.is_left_out { left -= entry.duration.micros() }
  }

  left
}

// Goes through the preferred positions, and then through every check. Chooses each that was left
// out, still fits, and has all its needs in.
pub fn fill(edit entries: List<Entry>, needs: Needs, budget: Duration, preferences: [Int]) {
  proved require every entry in entries { entry.duration >= 0s }
  proved require are_needs_of(needs.direct, entries) and meets_needs(entries)

  claim only_chose(old entries, entries) and meets_needs(entries)
  claim entries == old entries or time_taken(entries) <= budget.micros()
  claim every entry in entries {
    is_settled(entries, entry, budget.micros() - time_taken(entries))
  }

  var left = time_left(entries, budget)
  for at in preferences {
    invariant only_chose(old entries, entries) and meets_needs(entries)
    invariant left == budget.micros() - time_taken(entries)
      and (entries == old entries or left >= 0)

    offer(edit entries, needs, at, edit left)
  }

  for step, at in needs.order {
    invariant only_chose(old entries, entries) and meets_needs(entries)
    invariant left == budget.micros() - time_taken(entries)
      and (entries == old entries or left >= 0)
    invariant every done, entry in entries {
      needs.places[done] >= step
        or not entry.decision.is_left_out
        or entry.duration.micros() > left
        or any need in needs.direct[done] { entries[need].decision.is_left_out }
    }

    offer(edit entries, needs, at, edit left)
  }
}

fn offer(edit entries: List<Entry>, needs: Needs, at: Int, edit left: i128) {
  proved require every entry in entries { entry.duration >= 0s }
  proved require are_needs_of(needs.direct, entries) and meets_needs(entries)
  claim meets_needs(entries) and left + time_taken(entries) == old left + time_taken(old entries)

  if not 0 <= at < entries.size { panic("a preference is an entry's position") }
  if can_choose(entries, needs, at, left) {
    left -= entries[at].duration.micros()
    entries[at].decision = :chosen
  }
}

pub fn can_choose(entries: [Entry], needs: Needs, at: Int, left: i128) -> Bool {
  proved require are_needs_of(needs.direct, entries) and 0 <= at < entries.size
  claim result == not is_settled(entries, entries[at], left)

  entries[at].decision.is_left_out
    and entries[at].duration.micros() <= left
    and needs.direct[at].all(need => not entries[need].decision.is_left_out)
}

// No check is chosen unless the budget holds it, and none that would still fit is left out.
pub spec fn fills_budget(entries: [Entry], budget: Duration) -> Bool {
  left = budget.micros() - time_taken(entries)
  every entry in entries {
    (entry.decision is not :chosen or left >= 0) and is_settled(entries, entry, left)
  }
}

// The check is within the budget, or is too long for the time that's left, or needs one that's left
// out. If a check would fit with all that it needs, then the first of them isn't settled.
pub spec fn is_settled(entries: [Entry], entry: Entry, left: Int) -> Bool {
  entry.decision is not :skipped | :audited
    or entry.duration.micros() > left
    or any other in entries {
      entry.needs.has(other.name) and other.decision is :skipped | :audited
    }
}

// Nothing differs, except that some checks that were left out have been chosen.
pub spec fn only_chose(before: [Entry], after: [Entry]) -> Bool {
  after.size == before.size and every at, entry in before {
    after[at] == entry
      or (entry.decision.is_left_out and after[at] == Entry { ..entry, decision: :chosen })
  }
}
