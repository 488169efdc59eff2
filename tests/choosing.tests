// The budget goes to the checks with the most risk for their time.

import worthwhile { Check, Settings }
import ./helpers {
  decisions, fixed_budget, make_catches, minute_checks, run_change, settled_planner,
}

test "the budget goes to the checks that have failed after the same tags" {
  suite = minute_checks(["idle", "queries", "screens"])
  var planner = settled_planner(fixed_budget(1m), suite)
  _ = run_change(edit planner, ["db"], suite, ["queries"], full: true)
  _ = run_change(edit planner, ["ui"], suite, ["screens"], full: true)
  expect planner.plan(["db"], suite).to_run() == ["queries"]
  expect planner.plan(["ui", "ui", "unheard of"], suite).to_run() == ["screens"]
}

test "the ranking is for the budget of the moment, and not its upper bound" {
  suite = [Check { name: "quick", duration: 1s }, Check { name: "slow", duration: 1m }]
  var planner =
    settled_planner(Settings { min_budget: 1m, max_budget: 2m, full_run_every: none }, suite)
  _ = run_change(edit planner, ["db"], suite, ["quick"], full: true)
  for _ in 0..20 {
    _ = run_change(edit planner, ["db"], suite, ["slow"], full: true)
  }

  make_catches(edit planner, 16)

  // With room for both, the quick one would go first, and then leave none for the riskier.
  expect planner.budget() == 1m and planner.plan(["db"], suite).to_run() == ["slow"]
}

test "the time goes to the most risk per second" {
  suite = [
    Check { name: "slow", duration: 1h },
    Check { name: "quick 1", duration: 30m },
    Check { name: "quick 2", duration: 30m },
  ]

  var planner = settled_planner(fixed_budget(1h), suite)
  for _ in 0..10 {
    for broken in ["quick 1", "quick 2", "slow", "quick 1", "slow", "quick 2", "slow"] {
      _ = run_change(edit planner, ["db"], suite, [broken], full: true)
      _ = run_change(edit planner, ["ui"], suite, [], full: true)
    }
  }

  expect planner.plan(["db"], suite).to_run() == ["quick 1", "quick 2"]
}

test "a new check doesn't keep those after it from being ranked" {
  suite = minute_checks(["added", "idle", "queries"])
  var planner = settled_planner(fixed_budget(2m), suite[1..])
  _ = run_change(edit planner, ["db"], suite[1..], ["queries"], full: true)
  expect decisions(planner.plan(["db"], suite)) == [:new, :skipped, :chosen]
}

test "any of a change's tags brings in the checks that it's linked to" {
  suite = minute_checks(["idle", "queries"])
  var planner = settled_planner(fixed_budget(1m), suite)
  _ = run_change(edit planner, ["docs", "db"], suite, ["queries"], full: true)
  for _ in 0..20 {
    _ = run_change(edit planner, ["docs"], suite, [], full: true)
  }

  expect planner.risk("queries", ["docs", "db"]) == planner.risk("queries", ["db"])
  expect planner.plan(["unheard of", "db"], suite).to_run() == ["queries"]
}
