// Puts the checks that a plan runs in order, so that the likeliest failures come first.

import ./checks { Entry }
import ./needs { Needs, in_order, unlisted }

// The names of the checks to run. The most urgent is as early as its needs allow, then the next
// most urgent, and so on. `risks` has one for each entry, which is none if it isn't known yet.
pub fn most_urgent_first(entries: [Entry], risks: [F64?]) -> List<Text> {
  soonest_order(Needs.of_plan(entries), by_urgency(entries, risks)).map(at => entries[at].name)
}

// The positions of the checks to run, from the least urgent to the most.
fn by_urgency(entries: [Entry], risks: [F64?]) -> List<Int> {
  urgencies = List.filled_by(entries.size, at => urgency(risks[at], entries[at].duration))
  var ranked = List.filled_by(entries.size, at => at).filter(at => entries[at].decision.runs)
  ranked.reverse()  // The sort is stable, and among equals the latest given is the least urgent.
  ranked.sort_by(at => urgencies[at])
  ranked
}

fn urgency(risk: F64?, duration: Duration) -> F64 {
  known = risk else return F64.infinity()
  known / F64(max(duration.micros(), 1))
}

// Works from the end, where it keeps putting the least urgent check that none of the rest needs.
// Taking the most urgent that's ready, from the start, would leave an urgent check waiting for as
// long as its build isn't urgent.
fn soonest_order(needs: Needs, ranked: [Int]) -> List<Int> {
  (backward, _) = in_order(dependents_by_rank(needs, ranked))
  backward.reversed().map(rank => ranked[rank])
}

// For each ranked check, the ranks of those that need it directly.
fn dependents_by_rank(needs: Needs, ranked: [Int]) -> List<List<Int>> {
  var ranks = List.filled(needs.direct.size, unlisted)
  for rank, at in ranked { ranks[at] = rank }

  var dependents = List.filled(ranked.size, List<Int>())
  for rank, at in ranked {
    for need in needs.direct[at] { dependents[ranks[need]].push(rank) }
  }

  dependents
}

// Whether a runner could go down this list, such as one that was loaded.
pub fn can_run_in(entries: [Entry], names: [Text]) -> Bool {
  claim result == is_run_order(entries, names)

  var steps = Map<Str, Int>()
  for step, name in names {
    if steps.has(name) { return false }
    steps[name] = step
  }

  var running = Set<Str>()
  for entry in entries {
    if not entry.decision.runs { continue }
    step = steps.get(entry.name) else return false
    if not entry.needs.all(need => steps.get(need) is some(earlier) and earlier < step) {
      return false
    }

    running.add(entry.name)
  }

  names.all(name => running.has(name))
}

// The claims are written in these terms.

// It has just the checks that aren't skipped, once each and after their needs.
pub spec fn is_run_order(entries: [Entry], names: [Text]) -> Bool {
  names.all_distinct(name => name)
    and (every entry in entries { entry.decision is :skipped or names.has(entry.name) })
    and (every name in names {
      any entry in entries { entry.name == name and entry.decision is not :skipped }
    })
    and every step, name in names {
      every entry in entries {
        entry.name != name or every need in entry.needs { names[..step].has(need) }
      }
    }
}
