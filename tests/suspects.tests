// A check that keeps failing in full runs is suspect, and its failures make no catches.

import worthwhile { Check, MissRate, Planner, Report, Settings }
import ./helpers { results_of, run_change }

const settings = Settings {
  min_budget: 60s,
  max_budget: 220s,
  max_skips: 1000,
  full_run_every: none,
}

const suite: List<Check> = [
  Check { name: "smoke", duration: 10s, is_required: true },
  Check { name: "unit", duration: 10s, is_required: true },
  Check { name: "slow", duration: 1h },
]

fn at_start() -> Planner {
  var planner = Planner(settings)
  _ = run_change(edit planner, [], suite, [])
  planner
}

fn full_run(edit planner: Planner, broken: [Text]) -> Report {
  plan = planner.plan([], suite, full: true)
  planner.record(plan, results_of(plan, broken))
}

// The misses, the runs that they're out of, and the budget.
fn reading(planner: Planner) -> (Int, Int, Duration) {
  MissRate { missed, out_of } = planner.miss_rate()
  (missed, out_of, planner.budget())
}

// Three failures of smoke, which are catches, make it suspect.
fn after_three() -> Planner {
  var planner = at_start()
  for _ in 0..3 { expect full_run(edit planner, ["smoke"]).finding == :caught }
  expect reading(planner) == (0, 3, 190s)
  planner
}

test "a suspect check's failure moves neither the miss rate nor the budget" {
  var planner = after_three()
  report = full_run(edit planner, ["smoke"])
  expect report.verdict == :failed and report.failed == ["smoke"]
  expect reading(planner) == (0, 3, 190s)
}

test "a suspect check's failure doesn't hide a miss" {
  var planner = after_three()
  report = full_run(edit planner, ["smoke", "slow"])
  expect report.finding == :missed
  expect reading(planner) == (1, 4, 220s)
}
