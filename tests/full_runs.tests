// Full runs measure the miss rate, which moves the budget.

import random
import worthwhile { Check, Finding, MissRate, Outcome, Planner, Settings }
import ./helpers {
  decisions, fixed_budget, make_catches, minute_checks, results_of, run_change, warm_planner,
}

const suite: List<Check> = [
  Check { name: "build", duration: 1m, is_required: true },
  Check { name: "slow", duration: 1h },
]

// No budget here has room for the slow check.
const settings = Settings { min_budget: 1m, max_budget: 17m, max_skips: 1000, full_run_every: none }

test "a full run also runs what the budget leaves out" {
  var planner = warm_planner(settings, suite)
  plan = planner.plan([], suite, full: true)
  expect decisions(plan) == [:required, :audited]
  expect plan.to_run() == ["build", "slow"] and plan.duration() == 61m
}

test "a change is missed if only the checks that were left out fail" {
  var planner = warm_planner(settings, suite)
  expect run_change(edit planner, [], suite, [], full: true).finding == :nothing_failed
  expect run_change(edit planner, [], suite, ["slow"], full: true).finding == :missed
  expect run_change(edit planner, [], suite, ["build", "slow"], full: true).finding == :caught
}

test "a flaky result neither misses nor catches a change" {
  var planner = warm_planner(settings, suite)
  (build, slow, finding) = each(
    (Outcome.passed, Outcome.flaky, Finding.nothing_failed),
    (Outcome.flaky, Outcome.failed, Finding.missed),
  )

  plan = planner.plan([], suite, full: true)
  expect planner.record(plan, Map.of_pairs([("build", build), ("slow", slow)])).finding == finding
}

test "a full run that was cut short measures nothing" {
  var planner = warm_planner(settings, suite)
  plan = planner.plan([], suite, full: true)
  results: Map<Text, Outcome> = Map.of_pairs([(each("build", "slow"), Outcome.failed)])
  expect planner.record(plan, results).finding == :not_measured
  expect planner.miss_rate().fraction() is none and planner.budget() == 17m
}

test "an ordinary plan measures nothing, even if every check was run" {
  var planner = warm_planner(settings, suite)
  plan = planner.plan([], suite)
  results: Map<Text, Outcome> = Map.of_pairs([("build", Outcome.passed), ("slow", Outcome.failed)])
  expect planner.record(plan, results).finding == :not_measured
  expect planner.miss_rate().fraction() is none and planner.budget() == 17m
}

test "one plan in twenty is a full run, however many are waiting for results" {
  var planner = Planner(Settings { min_budget: 1m, max_budget: 1m }), full_runs = 0
  for _ in 0..100 {
    if planner.plan([], suite).is_full { full_runs += 1 }
  }

  expect full_runs == 5
}

test "a full run that's asked for doesn't move or replace a scheduled one" {
  asks_for_first = each(false, true)
  var planner = Planner(Settings { min_budget: 1m, max_budget: 1m }), full_runs = List<Int>()
  for number in 1..=60 {
    plan = planner.plan([], minute_checks(["a"]), full: asks_for_first and number == 1)
    if plan.is_full { full_runs.push(plan.number) }
    _ = planner.record(plan, results_of(plan, []))
  }

  expect if asks_for_first { full_runs == [1, 13, 35, 43] } else { full_runs == [13, 35, 43] }
}

test "a check that's forgotten while a full run is open is still a miss, and stays new" {
  checks = minute_checks(["a", "b"])
  var planner = warm_planner(fixed_budget(0s), checks)
  plan = planner.plan([], checks, full: true)
  planner.retain(name => name != "b")
  expect planner.record(plan, results_of(plan, ["b"])).finding == :missed
  expect planner.miss_rate() == MissRate { missed: 1, out_of: 1 } and planner.risk("b", []) is none
}

test "catches lower the budget, and misses raise it, as far as its bounds" {
  var planner = warm_planner(settings, suite)
  _ = run_change(edit planner, [], suite, ["build"], full: true)
  expect planner.budget() == 16m
  make_catches(edit planner, 16)
  expect planner.budget() == 1m

  for budget in [5m, 9m, 13m, 17m, 17m] {
    _ = run_change(edit planner, [], suite, ["slow"], full: true)
    expect planner.budget() == budget
  }

  expect planner.miss_rate() == MissRate { missed: 5, out_of: 22 }
}

test "a full run with no failure says nothing about misses" {
  var planner = warm_planner(settings, suite)
  _ = run_change(edit planner, [], suite, [], full: true)
  expect planner.miss_rate().out_of == 0 and planner.budget() == 17m
}

test "the budget doesn't fall while the miss rate is over its target" {
  var planner = warm_planner(settings, suite)
  _ = run_change(edit planner, [], suite, ["slow"], full: true)
  make_catches(edit planner, 18)
  expect planner.budget() == 17m
  _ = run_change(edit planner, [], suite, ["build"], full: true)
  expect planner.miss_rate().fraction() == 0.05 and planner.budget() == 16m
}

test "a miss within the target leaves the budget alone, and drops out of the window in time" {
  var planner = warm_planner(settings, suite)
  make_catches(edit planner, 19)
  _ = run_change(edit planner, [], suite, ["slow"], full: true)
  expect planner.budget() == 1m
  make_catches(edit planner, 39)
  expect planner.miss_rate() == MissRate { missed: 1, out_of: 40 }
  _ = run_change(edit planner, [], suite, ["build"], full: true)
  expect planner.miss_rate() == MissRate { missed: 0, out_of: 40 }
}

// Otherwise the miss rate would be of some other choice than the one that users rely on.
test "a full run chooses just what an ordinary plan would have" {
  var rng = random.new(each(0..20))
  tight = Settings { min_budget: 2m, max_budget: 9m, max_skips: 6, full_run_every: 10 }
  checks = List.filled_by(10, at => Check { name: "{at}", duration: 1m * rng.below(4) })
  var planner = Planner(tight)
  for _ in 0..100 {
    tags = List.filled_by(rng.below(6), _ => "{rng.below(10)}")
    var never_full = Planner.load(Settings { ..tight, full_run_every: none }, planner.save())
    plan = planner.plan(tags, checks, full: rng.below(10) == 0)
    expect decisions(never_full.plan(tags, checks))
      == decisions(plan).map(decision => if decision is :audited { :skipped } else { decision })

    // A check is broken by the tag of its own name, and some plans are left open.
    broken = tags.filter(_ => rng.below(3) == 0)
    if rng.below(5) > 0 { _ = planner.record(plan, results_of(plan, broken)) }
  }
}
