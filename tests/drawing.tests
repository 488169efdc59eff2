// Draws checks with needs, and results for them, for the tests against plain versions.

import random
import worthwhile { Check, Outcome, Plan }

pub const drawn_names: List<Text> = ["a", "b", "c", "d", "e", "f", "g"]

// Needs mostly lead one way through a shuffle, so that there's a cycle only now and then.
pub fn draw_checks(edit rng: random.Rng) -> List<Check> {
  var shuffled = copy drawn_names
  rng.shuffle(edit shuffled)
  var checks = List.filled_by(shuffled.size, at => Check {
    name: shuffled[at],
    duration: 1m * rng.below(4),
    is_required: rng.below(12) == 0,
    needs: shuffled[..at].filter(_ => rng.below(4) == 0)
      + shuffled.filter(_ => rng.below(100) == 0),
  })

  rng.shuffle(edit checks)
  checks
}

// All that the check needs, directly or not.
pub fn all_needs(checks: [Check], name: Str) -> Set<Text> {
  var found = Set<Text>()
  for _ in checks {
    for check in checks {
      if check.name == name or found.has(check.name) { found.extend(check.needs) }
    }
  }

  found
}

// The runner nearly always stops at a need that didn't pass, and now and then loses a result.
pub fn draw_results(edit rng: random.Rng, plan: Plan) -> Map<Text, Outcome> {
  var results = Map<Text, Outcome>()
  for name in plan.to_run() {
    entry = plan.entries.first_where(other => other.name == name) else panic("it's in the plan")
    can_run = entry.needs.all(need => results.get(need) is some(:passed | :flaky))
    if rng.below(20) < if can_run { 1 } else { 18 } { continue }
    results[name] = [Outcome.failed, :flaky, :passed, :passed, :passed][rng.below(5)]
  }

  results
}
