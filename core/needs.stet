// Works out which checks need which, and the order that they can run in.

import ./checks { Entry }

// Why some checks can't be put in order.
pub type Tangle = unknown(check: Text, need: Text) | cycle(Text)

// Checks are known here by their positions in the plan.
pub type Needs {
  // What each check needs directly.
  pub readonly direct: List<List<Int>>,

  // Every check, with each the earliest whose needs are all before it.
  pub readonly order: List<Int>,
}

pub fn Needs.new(entries: [Entry]) -> Needs fails Tangle {
  direct = look_up(entries)
  order = in_order(direct)
  if order.size < entries.size { fail :cycle(entries[on_a_cycle(direct, order)].name) }
  Needs { direct, order }
}

pub fn Needs.of_plan(entries: [Entry]) -> Needs {
  Needs(entries) catch _ {
    panic("a plan's needs were checked when it was made or loaded")
  }
}

pub fn Needs.of(self, at: Int) -> [Int] { @direct.get(at) else panic("it's a check's position") }

// Whether each check within the budget has its needs within it too.
pub fn Needs.are_met_in(self, entries: [Entry]) -> Bool {
  every at, entry in entries {
    entry.decision.is_left_out or @direct[at].all(need => not entries[need].decision.is_left_out)
  }
}

// Makes all that the mandatory checks need mandatory too.
pub fn Needs.mark_needed(self, edit entries: List<Entry>) {
  for at in reverse @order {
    if entries[at].decision.is_left_out { continue }
    for need in @direct[at] {
      if entries[need].decision.is_left_out { entries[need].decision = :needed }
    }
  }
}

fn look_up(entries: [Entry]) -> List<List<Int>> fails Tangle {
  if entries.all(entry => entry.needs.is_empty()) { return List.filled(entries.size, []) }

  var positions = Map<Str, Int>()
  for at, entry in entries { positions[entry.name] = at }

  var direct = List<List<Int>>()
  for entry in entries {
    var found = List<Int>()
    for need in entry.needs {
      found.push(positions.get(need) else fail :unknown(entry.name, need))
    }

    direct.push(found)
  }

  direct
}

// Leaves out the checks that are on a cycle, or need one that is.
//
// A check that can't be listed yet waits for the first need that holds it up, and is woken when
// that's listed. The woken ones are all earlier than those that haven't been looked at.
fn in_order(direct: [List<Int>]) -> List<Int> {
  var order = List<Int>(), is_listed = List.filled(direct.size, false)
  var needs_met = List.filled(direct.size, 0), waiting = Map<Int, List<Int>>()
  var woken = Heap<Int>(), unseen = 0
  while unseen < direct.size or not woken.is_empty() {
    at = woken.pop((a, b) => a < b) else unseen
    if at == unseen { unseen += 1 }

    while direct[at].get(needs_met[at]) is some(need) and is_listed[need] { needs_met[at] += 1 }
    if direct[at].get(needs_met[at]) is some(need) {
      waiting.get_or_insert(need, []).push(at)
    } else {
      order.push(at)
      is_listed[at] = true
      for other in waiting.swap_remove(at) else [] { woken.push(other, (a, b) => a < b) }
    }
  }

  order
}

// Each check that's missing from the order needs another that is, so following those leads round.
fn on_a_cycle(direct: [List<Int>], order: [Int]) -> Int {
  listed = Set.of(order)
  var at = 0, seen = Set<Int>()
  while listed.has(at) { at += 1 }
  while not seen.has(at) {
    seen.add(at)
    at = direct[at].first_where(need => not listed.has(need)) else panic("a need holds it up")
  }

  at
}
