// A plan that's still open counts as a skip, however many are waiting for results.

import worthwhile { Check, Outcome, Plan, Planner, Settings }
import ./helpers { decisions, fixed_budget, minute_checks, results_of, run_change }

test "a late result doesn't excuse the skips that came after its plan" {
  var planner = Planner(fixed_budget(0s, max_skips: 2))
  suite = minute_checks(["a"])
  slow = planner.plan([], suite)
  _ = run_change(edit planner, [], suite, [])
  for _ in 0..2 { expect decisions(planner.plan([], suite)) == [:skipped] }
  _ = planner.record(slow, results_of(slow, []))
  expect decisions(planner.plan([], suite)) == [:overdue]
}

// README.md gives this cost and its remedy.
test "open plans count as skips, unless max_skips is raised by their number" {
  (max_skips, runs_everything) = each((30, true), (30 + 31, false))
  suite = List.filled_by(40, at => Check { name: "{at}", duration: 1m })
  var planner = Planner(Settings { min_budget: 2m, max_budget: 2m, max_skips })
  var open = List<Plan>(), runs = 0
  for number in 0..1000 {
    plan = planner.plan([], suite)
    if number >= 500 { runs += plan.to_run().size }
    open.push(plan)
    if open.size < 32 { continue }
    oldest = open.remove(0)
    _ = planner.record(oldest, Map.of(oldest.to_run(), name => (name, Outcome.passed)))
  }

  expect if runs_everything { runs == 500 * 40 } else { runs < 500 * 40 / 8 }
}
