// Works out which checks need which, and the order that they can run in.

import ./checks { Entry }

// The place of a check that isn't in the order yet.
pub const unlisted = -1

// Why some checks can't be put in order.
pub type Tangle = unknown(check: Text, need: Text) | cycle(Text)

// Checks are known here by their positions in the plan.
pub type Needs {
  // What each check needs directly.
  pub readonly direct: List<List<Int>>,

  // Every check, with each the earliest whose needs are all before it.
  pub readonly order: List<Int>,

  // Where each check is in that order.
  pub readonly places: List<Int>,
}
  claim are_positions(@direct) and are_placed_after_needs(@direct, @order, @places)
  claim every place in @places { place != unlisted }
  claim takes_earliest(@direct, @order, @places)

pub fn Needs.new(entries: [Entry]) -> Needs fails Tangle {
  proved require entries.all_distinct(entry => entry.name)
  claim succeeds == can_be_ordered(entries)
  claim if succeeds { are_needs_of(result.direct, entries) }

  direct = look_up(entries)
  (order, places) = in_order(direct)
  if places.find(unlisted) is some(stuck) {
    prove every levels: List<Int> { not are_levels(entries, levels) } by {
      no_levels(entries, direct, places, levels, stuck)
    }

    fail :cycle(entries[on_a_cycle(direct, places, stuck)].name)
  }

  // Their places serve as levels, which shows that there's no cycle.
  prove are_levels(entries, places)
  Needs { direct, order, places }
}

pub fn Needs.of_plan(entries: [Entry]) -> Needs {
  proved require entries.all_distinct(entry => entry.name) and can_be_ordered(entries)
  claim are_needs_of(result.direct, entries)

  Needs(entries) catch _ {
    panic("a plan's needs were checked when it was made or loaded")
  }
}

pub fn Needs.of(self, at: Int) -> [Int] { @direct.get(at) else panic("it's a check's position") }

// Whether each check within the budget has its needs within it too.
pub fn Needs.are_met_in(self, entries: [Entry]) -> Bool {
  proved require are_needs_of(@direct, entries)
  claim result == meets_needs(entries)

  every at, entry in entries {
    entry.decision.is_left_out or @direct[at].all(need => not entries[need].decision.is_left_out)
  }
}

// Makes all that the mandatory checks need mandatory too.
pub fn Needs.mark_needed(self, edit entries: List<Entry>) {
  proved require are_needs_of(@direct, entries)
  proved require every entry in entries { entry.decision is not :chosen }
  claim only_marked(old entries, entries) and meets_needs(entries)
  claim every at, entry in entries { entry == (old entries)[at] or is_needed(entries, entry.name) }

  for step, at in reverse @order {
    invariant every done, entry in entries {
      @places[done] < step
        or entry.decision.is_left_out
        or every need in @direct[done] { not entries[need].decision.is_left_out }
    }

    if not entries[at].decision.is_left_out { mark_each(edit entries, @direct[at]) }
  }
}

fn mark_each(edit entries: List<Entry>, positions: [Int]) {
  proved require every at in positions { 0 <= at < entries.size }
  claim entries.size == old entries.size and every at, entry in old entries {
    entries[at]
      == if positions.has(at) and entry.decision.is_left_out {
        Entry { ..entry, decision: :needed }
      } else {
        entry
      }
  }

  for at in positions {
    if entries[at].decision.is_left_out { entries[at].decision = :needed }
  }
}

fn look_up(entries: [Entry]) -> List<List<Int>> fails Tangle {
  proved require entries.all_distinct(entry => entry.name)
  claim succeeds == are_known(entries)
  claim if succeeds { are_positions(result) and are_needs_of(result, entries) }

  if entries.all(entry => entry.needs.is_empty()) { return List.filled(entries.size, []) }

  var positions = Map<Str, Int>()
  for at, entry in entries {
    invariant every name, position in positions {
      0 <= position < at and entries[position].name == name
    }

    invariant every done in 0..at { positions.get(entries[done].name) == done }

    positions[entry.name] = at
  }

  var direct = List<List<Int>>()
  for at, entry in entries {
    invariant direct.size == at and every done, found in direct {
      found.size == entries[done].needs.size and every index, need in found {
        0 <= need < entries.size and entries[need].name == entries[done].needs[index]
      }
    }

    var found = List<Int>()
    for count, need in entry.needs {
      invariant found.size == count and every index, position in found {
        0 <= position < entries.size and entries[position].name == entry.needs[index]
      }

      found.push(positions.get(need) else fail :unknown(entry.name, need))
    }

    direct.push(found)
  }

  direct
}

fn is_earlier(a: Int, b: Int) -> Bool { a < b }

// Returns the order, and each check's place in it. It leaves out the checks that are on a cycle, or
// need one that is.
//
// A check that can't be listed yet waits for the first need that holds it up, and is woken when
// that's listed. The woken ones are all earlier than those that haven't been looked at.
pub fn in_order(direct: [List<Int>]) -> (List<Int>, List<Int>) {
  proved require are_positions(direct)
  claim are_placed_after_needs(direct, result.0, result.1)
    and takes_earliest(direct, result.0, result.1)
  claim are_held_up(direct, result.1)

  var order = List<Int>(), places = List.filled(direct.size, unlisted)
  var needs_met = List.filled(direct.size, 0), waiting = Map<Int, List<Int>>()
  var woken = Heap<Int>(), unseen = 0
  while unseen < direct.size or not woken.is_empty() {
    invariant 0 <= unseen <= direct.size and needs_met.size == direct.size
    invariant are_placed_after_needs(direct, order, places)
    invariant is_heap(woken.items(), is_earlier)
    invariant every other in woken.items() { 0 <= other < unseen }
    invariant every _, others in waiting {
      every other in others { 0 <= other < unseen }
    }

    invariant every other, count in needs_met {
      0 <= count <= direct[other].size
        and every index in 0..count { places[direct[other][index]] != unlisted }
    }

    invariant every other in 0..unseen {
      places[other] != unlisted
        or woken.items().has(other)
        or (direct[other].get(needs_met[other]) is some(need)
          and places[need] == unlisted
          and waiting.get(need) is some(others)
          and others.has(other))
    }

    at = woken.pop(is_earlier) else unseen
    if at == unseen { unseen += 1 }
    if places[at] != unlisted { panic("a check is only woken while it waits") }

    needs_met[at] = count_listed(direct[at], places, needs_met[at])
    if direct[at].get(needs_met[at]) is some(need) {
      waiting.get_or_insert(need, []).push(at)
    } else {
      // An earlier check that was ready would have been woken, and come off the heap first.
      prove every other in 0..at {
        places[other] != unlisted or any need in direct[other] { places[need] == unlisted }
      }

      places[at] = order.size
      order.push(at)
      if waiting.swap_remove(at) is some(others) { wake(edit woken, others) }
    }
  }

  (order, places)
}

// How many of the first needs are listed, given that this many are known to be.
fn count_listed(needs: [Int], places: [Int], known: Int) -> Int {
  proved require 0 <= known <= needs.size and every need in needs { 0 <= need < places.size }
  claim known <= result <= needs.size
  claim every index in known..result { places[needs[index]] != unlisted }
  claim result == needs.size or places[needs[result]] == unlisted

  for index in known..needs.size {
    if places[needs[index]] == unlisted { return index }
  }

  needs.size
}

fn wake(edit woken: Heap<Int>, checks: [Int]) {
  proved require is_heap(woken.items(), is_earlier)
  claim is_heap(woken.items(), is_earlier)
  claim every at: Int {
    woken.items().has(at) == ((old woken).items().has(at) or checks.has(at))
  }

  for at in checks { woken.push(at, is_earlier) }
}

// Each unlisted check needs another, so following those leads round.
fn on_a_cycle(direct: [List<Int>], places: [Int], stuck: Int) -> Int {
  proved require are_positions(direct) and places.size == direct.size and 0 <= stuck < direct.size
  claim 0 <= result < direct.size

  var at = stuck, seen = Set<Int>()
  while not seen.has(at) {
    seen.add(at)
    at = direct[at].first_where(need => places[need] == unlisted) else panic("a need holds it up")
  }

  at
}

// The claims are written in these terms.

// Every need is among the checks, and there's no cycle.
pub spec fn can_be_ordered(entries: [Entry]) -> Bool {
  opaque
  are_known(entries) and any levels: List<Int> { are_levels(entries, levels) }
}

pub spec fn are_known(entries: [Entry]) -> Bool {
  every entry in entries {
    every need in entry.needs {
      any other in entries { other.name == need }
    }
  }
}

// Each check has a level, which is higher than those of its needs.
pub spec fn are_levels(entries: [Entry], levels: [Int]) -> Bool {
  levels.size == entries.size and every at, entry in entries {
    levels[at] >= 0 and every need, other in entries {
      if entry.needs.has(other.name) { levels[need] < levels[at] }
    }
  }
}

// Nothing within the budget needs a check that's skipped or audited.
pub spec fn meets_needs(entries: [Entry]) -> Bool {
  every entry in entries, other in entries {
    if entry.needs.has(other.name) and other.decision is :skipped | :audited {
      entry.decision is :skipped | :audited
    }
  }
}

// A mandatory check needs it directly.
pub spec fn is_needed(entries: [Entry], name: Str) -> Bool {
  any entry in entries {
    entry.decision is :required | :new | :overdue | :needed and entry.needs.has(name)
  }
}

// Nothing differs, except that some checks that were left out are now needed.
pub spec fn only_marked(before: [Entry], after: [Entry]) -> Bool {
  after.size == before.size and every at, entry in before {
    after[at] == entry
      or (entry.decision.is_left_out and after[at] == Entry { ..entry, decision: :needed })
  }
}

pub spec fn are_needs_of(direct: [List<Int>], entries: [Entry]) -> Bool {
  direct.size == entries.size and every at, entry in entries {
    every need, other in entries { direct[at].has(need) == entry.needs.has(other.name) }
  }
}

pub spec fn are_positions(direct: [List<Int>]) -> Bool {
  every needs in direct {
    every need in needs { 0 <= need < direct.size }
  }
}

// The order and the places agree, and each check that's listed comes after its needs.
pub spec fn are_placed_after_needs(direct: [List<Int>], order: [Int], places: [Int]) -> Bool {
  places.size == direct.size
    and (every step, at in order { 0 <= at < places.size and places[at] == step })
    and every at, place in places {
      place == unlisted
        or (0 <= place < order.size
          and order[place] == at
          and every need in direct[at] { 0 <= need < places.size and 0 <= places[need] < place })
    }
}

// No check was passed over for a later one, unless it still had a need to come.
pub spec fn takes_earliest(direct: [List<Int>], order: [Int], places: [Int]) -> Bool {
  every step, taken in order {
    every at in 0..taken {
      0 <= places[at] < step or any need in direct[at] { not 0 <= places[need] < step }
    }
  }
}

pub spec fn are_held_up(direct: [List<Int>], places: [Int]) -> Bool {
  every at, place in places {
    place != unlisted or any need in direct[at] { places[need] == unlisted }
  }
}

// Whether checks can be ordered only depends on their names and needs.
pub proof fn ordered_alike(these: [Entry], those: [Entry]) {
  require these.size == those.size and every at, entry in these {
    entry.name == those[at].name
      and every need: Text { entry.needs.has(need) == those[at].needs.has(need) }
  }

  claim can_be_ordered(these) == can_be_ordered(those)
}

// If each unlisted check needs another, their levels would have to fall for ever.
proof fn no_levels(
  entries: [Entry],
  direct: [List<Int>],
  places: [Int],
  levels: [Int],
  stuck: Int,
) {
  require are_positions(direct) and are_needs_of(direct, entries) and places.size == direct.size
  require are_held_up(direct, places) and 0 <= stuck < places.size and places[stuck] == unlisted
  claim not are_levels(entries, levels)
  decreases if are_levels(entries, levels) { levels[stuck] } else { 0 }

  if are_levels(entries, levels)
      and direct[stuck].first_where(need => places[need] == unlisted) is some(need) {
    no_levels(entries, direct, places, levels, need)
  }
}
