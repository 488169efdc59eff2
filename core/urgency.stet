// Puts the checks that a plan runs in order, so that the likeliest failures come first.
//
// The "lineup" is those checks' positions, from the least urgent to the most, whatever their needs.
// A check's "slot" is its index in the lineup.

import ./checks { Entry }
import ./needs {
  Needs, are_held_up, are_known, are_needs_of, are_placed_after_needs, are_positions,
  can_be_ordered, in_order, meets_needs, takes_earliest, unlisted,
}

// The names of the checks to run. The most urgent is as early as its needs allow, then the next
// most urgent, and so on. `risks` has one for each entry, which is none if it isn't known yet.
pub fn most_urgent_first(entries: [Entry], risks: [F64?]) -> List<Text> {
  proved require entries.all_distinct(entry => entry.name) and risks.size == entries.size
  proved require can_be_ordered(entries) and meets_needs(entries)
  proved require (every entry in entries { entry.decision is not :skipped })
    or every entry in entries { entry.decision is not :audited }
  claim is_run_order(entries, result)

  needs = Needs.of_plan(entries)
  lineup = least_urgent_first(entries, risks)
  order = soonest_order(needs, lineup)
  names = order.map(at => entries[at].name)
  proof named(entries, needs.direct, lineup, order, names)
  names
}

// The positions of the checks to run, from the least urgent to the most.
fn least_urgent_first(entries: [Entry], risks: [F64?]) -> List<Int> {
  proved require risks.size == entries.size
  claim result.all_distinct(at => at)
  claim every at: Int {
    result.has(at) == (0 <= at < entries.size and entries[at].decision.runs)
  }

  urgencies = List.filled_by(entries.size, at => urgency(risks[at], entries[at].duration))
  var lineup = List.filled_by(entries.size, at => at).filter(at => entries[at].decision.runs)
  lineup.reverse()  // The sort is stable, and among equals the latest given is the least urgent.
  lineup.sort_by(at => urgencies[at])
  lineup
}

fn urgency(risk: F64?, duration: Duration) -> F64 {
  known = risk else return F64.infinity()
  known / F64(max(duration.micros(), 1))
}

// Works from the end, where it keeps putting the least urgent check that none of the rest needs.
// Taking the most urgent that's ready, from the start, would leave an urgent check waiting for as
// long as its build isn't urgent.
fn soonest_order(needs: Needs, lineup: [Int]) -> List<Int> {
  proved require is_closed(needs.direct, lineup)
  claim is_run_order_by_position(needs.direct, lineup, result)
  claim every other: List<Int> {
    if is_run_order_by_position(needs.direct, lineup, other) { is_no_sooner(lineup, other, result) }
  }

  dependents = dependents_by_slot(needs, lineup)
  (backward, places) = in_order(dependents)
  prove every slot in 0..lineup.size { places[slot] != unlisted } by {
    is_listed(needs, lineup, dependents, places, slot)
  }

  order = backward.reversed().map(slot => lineup[slot])
  proof mirrored(needs.direct, lineup, dependents, backward, places, order)
  prove every other: List<Int> {
    if is_run_order_by_position(needs.direct, lineup, other) { is_no_sooner(lineup, other, order) }
  } by {
    none_is_sooner(needs.direct, lineup, order, other)
  }

  order
}

// For each check in the lineup, the slots of those that need it directly.
fn dependents_by_slot(needs: Needs, lineup: [Int]) -> List<List<Int>> {
  proved require is_closed(needs.direct, lineup)
  claim are_dependents(result, needs.direct, lineup)

  var slots = List.filled(needs.direct.size, unlisted)
  for slot, at in lineup {
    invariant every done in 0..slot { slots[lineup[done]] == done }

    slots[at] = slot
  }

  var dependents = List.filled(lineup.size, List<Int>())
  for slot, at in lineup {
    for count, need in needs.direct[at] {
      invariant dependents.size == lineup.size and every own, others in dependents {
        every other: Int {
          others.has(other)
            == ((0 <= other < slot and needs.direct[lineup[other]].has(lineup[own]))
              or (other == slot and needs.direct[at][..count].has(lineup[own])))
        }
      }

      dependents[slots[need]].push(slot)
    }
  }

  dependents
}

// Whether a runner could go down this list, such as one that was loaded.
pub fn can_run_in(entries: [Entry], names: [Text]) -> Bool {
  proved require entries.all_distinct(entry => entry.name)
  claim result == is_run_order(entries, names)

  var steps = Map<Str, Int>()
  for step, name in names {
    invariant every listed, at in steps { 0 <= at < step and names[at] == listed }
    invariant every done in 0..step { steps.get(names[done]) == done }

    if steps.has(name) { return false }
    steps[name] = step
  }

  var running = Set<Str>()
  for at, entry in entries {
    invariant every name in running {
      any done in entries[..at] { done.name == name and done.decision.runs }
    }

    invariant every done in entries[..at] {
      not done.decision.runs
        or (running.has(done.name)
          and steps.get(done.name) is some(step)
          and every need in done.needs { names[..step].has(need) })
    }

    if not entry.decision.runs { continue }
    step = steps.get(entry.name) else return false
    if not entry.needs.all(need => steps.get(need) is some(earlier) and earlier < step) {
      return false
    }

    running.add(entry.name)
  }

  names.all(name => running.has(name))
}

// The claims are written in these terms.

// It has just the checks that aren't skipped, once each and after their needs.
pub spec fn is_run_order(entries: [Entry], names: [Text]) -> Bool {
  names.all_distinct(name => name)
    and (every entry in entries { entry.decision is :skipped or names.has(entry.name) })
    and (every name in names {
      any entry in entries { entry.name == name and entry.decision is not :skipped }
    })
    and every step, name in names {
      every entry in entries {
        entry.name != name or every need in entry.needs { names[..step].has(need) }
      }
    }
}

// These are different checks' positions, and all that they need is among them.
spec fn is_closed(direct: [List<Int>], checks: [Int]) -> Bool {
  checks.all_distinct(at => at) and every at in checks {
    0 <= at < direct.size and every need in direct[at] { checks.has(need) }
  }
}

// This is `is_run_order` for positions: the order has just the checks in the lineup, once each and
// after their needs.
spec fn is_run_order_by_position(direct: [List<Int>], lineup: [Int], order: [Int]) -> Bool {
  order.all_distinct(at => at)
    and (every at in lineup { order.has(at) })
    and every step, at in order {
      lineup.has(at)
        and 0 <= at < direct.size
        and every need in direct[at] { order[..step].has(need) }
    }
}

// The other order has no check sooner than this one does, unless it moves one that's more urgent.
spec fn is_no_sooner(lineup: [Int], other: [Int], order: [Int]) -> Bool {
  every slot, at in lineup {
    every step in 0..order.size {
      if order[step] == at and other.first_items(step).has(at) {
        any moved, urgent in order {
          lineup[slot + 1..].has(urgent) and other.get(moved) != urgent
        }
      }
    }
  }
}

spec fn are_dependents(dependents: [List<Int>], direct: [List<Int>], lineup: [Int]) -> Bool {
  dependents.size == lineup.size and every own, others in dependents {
    every other: Int {
      others.has(other)
        == (0 <= other < lineup.size
          and direct.get(lineup[other]) is some(its)
          and its.has(lineup[own]))
    }
  }
}

// Each check that's before this step is more urgent than the one at it, or is needed by then.
spec fn waits_for_cause(
  direct: [List<Int>],
  lineup: [Int],
  order: [Int],
  slot: Int,
  step: Int,
) -> Bool {
  0 <= slot < lineup.size and 0 <= step < order.size and every earlier in 0..step {
    lineup[slot + 1..].has(order[earlier]) or any later in earlier + 1..step + 1 {
      direct.get(order[later]) is some(its) and its.has(order[earlier])
    }
  }
}

// If a check were left out, so would be one that needs it, and so on for ever.
proof fn is_listed(needs: Needs, lineup: [Int], dependents: [List<Int>], places: [Int], slot: Int) {
  require is_closed(needs.direct, lineup) and are_dependents(dependents, needs.direct, lineup)
  require are_positions(dependents) and places.size == lineup.size
  require are_held_up(dependents, places) and 0 <= slot < lineup.size
  claim places[slot] != unlisted
  decreases needs.order.size - needs.places[lineup[slot]]

  if dependents[slot].first_where(other => places[other] == unlisted) is some(other) {
    is_listed(needs, lineup, dependents, places, other)
  }
}

// What `in_order` claims of the dependents, read from the other end.
proof fn mirrored(
  direct: [List<Int>],
  lineup: [Int],
  dependents: [List<Int>],
  backward: [Int],
  places: [Int],
  order: [Int],
) {
  require is_closed(direct, lineup) and are_dependents(dependents, direct, lineup)
  require are_placed_after_needs(dependents, backward, places)
    and takes_earliest(dependents, backward, places)
  require every place in places { place != unlisted }
  require order.size == backward.size
    and every step, at in order { at == lineup[backward[order.size - 1 - step]] }
  claim is_run_order_by_position(direct, lineup, order)
  claim every slot, at in lineup {
    every step in 0..order.size {
      order[step] != at or waits_for_cause(direct, lineup, order, slot, step)
    }
  }

  prove every slot, at in lineup { order[order.size - 1 - places[slot]] == at }
  prove every slot in 0..lineup.size, other in 0..lineup.size {
    if direct[lineup[other]].has(lineup[slot]) {
      dependents[slot].has(other) and places[other] < places[slot]
    }
  }
}

// To have a check sooner, with the more urgent ones where they were, another order would have to
// fit it and all that's before it into one step fewer.
proof fn none_is_sooner(direct: [List<Int>], lineup: [Int], order: [Int], other: [Int]) {
  require is_run_order_by_position(direct, lineup, order)
    and is_run_order_by_position(direct, lineup, other)
  require every slot, at in lineup {
    every step in 0..order.size {
      order[step] != at or waits_for_cause(direct, lineup, order, slot, step)
    }
  }

  claim is_no_sooner(lineup, other, order)

  prove every slot in 0..lineup.size, step in 0..order.size {
    if order[step] == lineup[slot] and other.first_items(step).has(order[step]) {
      any moved, urgent in order {
        lineup[slot + 1..].has(urgent) and other.get(moved) != urgent
      }
    }
  } by {
    if every moved, urgent in order {
      not lineup[slot + 1..].has(urgent) or other.get(moved) == urgent
    } {
      all_are_sooner(direct, lineup, order, other, slot, step, 0)
      pigeonhole(order[..step + 1], at => at, other.first_items(step))
    }
  }
}

proof fn all_are_sooner(
  direct: [List<Int>],
  lineup: [Int],
  order: [Int],
  other: [Int],
  slot: Int,
  step: Int,
  first: Int,
) {
  require is_run_order_by_position(direct, lineup, other)
    and waits_for_cause(direct, lineup, order, slot, step)
  require 0 <= first <= step and other.first_items(step).has(order[step])
  require every moved, urgent in order {
    not lineup[slot + 1..].has(urgent) or other.get(moved) == urgent
  }

  claim every earlier in first..step + 1 { other.first_items(step).has(order[earlier]) }
  decreases step - first

  if first < step {
    all_are_sooner(direct, lineup, order, other, slot, step, first + 1)
  }
}

proof fn named(entries: [Entry], direct: [List<Int>], lineup: [Int], order: [Int], names: [Text]) {
  require entries.all_distinct(entry => entry.name) and are_known(entries)
  require are_needs_of(direct, entries) and is_run_order_by_position(direct, lineup, order)
  require every at: Int {
    lineup.has(at) == (0 <= at < entries.size and entries[at].decision.runs)
  }

  require names.size == order.size and every step, at in order { names[step] == entries[at].name }
  claim is_run_order(entries, names)

  prove every step in 0..order.size, need in 0..entries.size {
    if entries[order[step]].needs.has(entries[need].name) {
      order[..step].has(need) and names[..step].has(entries[need].name)
    }
  }
}
