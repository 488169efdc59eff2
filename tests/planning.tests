// Which checks a plan has to run, what the calls refuse, and the verdict.

import worthwhile { Check, Outcome, Planner, Problem, Settings, Verdict }
import ./helpers { decisions, fixed_budget, minute_checks, results_of, run_change, warm_planner }

test "required and new checks run even with no budget" {
  var planner = Planner(fixed_budget(0s))
  suite = [
    Check { name: "build", duration: 1m, is_required: true },
    Check { name: "a", duration: 2m },
  ]
  first = planner.plan([], suite)
  expect decisions(first) == [:required, :new] and first.duration() == 3m
  _ = planner.record(first, results_of(first, []))
  expect decisions(planner.plan([], suite)) == [:required, :skipped]
}

test "a check that was skipped too often stays in every plan until it has a result" {
  suite = minute_checks(["a"])
  var planner = warm_planner(fixed_budget(0s, max_skips: 2), suite)
  for _ in 0..2 {
    expect run_change(edit planner, [], suite, []).skipped == ["a"]
  }

  abandoned = planner.plan([], suite)
  expect decisions(abandoned) == [:overdue]
  expect planner.record(abandoned, Map()).verdict == :incomplete
  expect run_change(edit planner, [], suite, []).passed == ["a"]
  expect run_change(edit planner, [], suite, []).skipped == ["a"]
}

test "spare time goes to the checks that have waited longest" {
  suite = minute_checks(["a", "b", "c"])
  var planner = warm_planner(fixed_budget(1m), suite)
  for name in ["a", "b", "c", "a"] {
    expect run_change(edit planner, [], suite, []).passed == [name]
  }
}

test "a forgotten check is new again" {
  suite = minute_checks(["a", "b"])
  var planner = warm_planner(fixed_budget(0s), suite)
  planner.retain(name => name != "b")
  expect decisions(planner.plan([], suite)) == [:skipped, :new]
}

test "a rewritten check stays new, even if a plan from before then brings a result for it" {
  var planner = Planner(fixed_budget(0s))
  suite = minute_checks(["a", "b"])
  if each(false, true) { _ = run_change(edit planner, [], suite, []) }
  earlier = planner.plan([], suite, full: true)
  planner.retain(name => name != "b")
  expect planner.record(earlier, results_of(earlier, [])).passed == ["a", "b"]
  expect decisions(planner.plan([], suite)) == [:skipped, :new]
}

test "a late failure of a check's old version isn't held against the new one" {
  var planner = Planner(fixed_budget(0s))
  suite = minute_checks(["a"])
  earlier = planner.plan(["db"], suite)
  planner.retain(_ => false)
  _ = run_change(edit planner, [], suite, [])
  expect planner.record(earlier, results_of(earlier, ["a"])).verdict == :failed
  expect planner.risk("a", ["db"]) == 0.0
}

test "an empty list of checks makes an empty plan" {
  var planner = Planner(fixed_budget(1m))
  expect planner.plan(["a"], []).to_run().is_empty()
}

test "bad checks are refused" {
  var planner = Planner(fixed_budget(1m))
  expect planner.plan([], minute_checks(["a", "b", "a"])) fails :duplicate_check("a")
  expect planner.plan([], [Check { name: "a", duration: -1s }]) fails :negative_duration("a")
  expect planner.plan([], []).number == 1
}

test "a plan is recorded once, and only with its own checks" {
  var planner = Planner(fixed_budget(1m))
  plan = planner.plan([], minute_checks(["a"]))
  expect planner.record(plan, Map.of_pairs([("b", Outcome.passed)])) fails :unknown_check("b")
  expect planner.record(plan, results_of(plan, [])).verdict == :all_passed
  expect planner.record(plan, results_of(plan, [])) fails :plan_not_open(1)
}

test "a refusal says what was wrong" {
  (problem, words) = each(
    (Problem.duplicate_check("a"), `two checks are named "a"`),
    (Problem.negative_duration("a"), `the check "a" has a negative duration`),
    (Problem.unknown_need("a", "b"), `the check "a" needs "b", which isn't among the checks`),
    (Problem.cycle("a"), `the check "a" needs itself, directly or through others`),
    (Problem.unknown_check("a"), `there's a result for "a", which isn't in the plan`),
    (Problem.plan_not_open(3), "plan 3 is already recorded, or isn't one that this planner made"),
    (Problem.damaged("it has a tag twice"), "the saved text can't be read: it has a tag twice"),
  )

  expect "{problem}" == words
}

test "a plan that skips every check isn't a pass" {
  suite = [Check { name: "a", duration: 10m }, Check { name: "b", duration: 10m }]
  var planner = warm_planner(fixed_budget(5m), suite)
  report = run_change(edit planner, [], suite, [])
  expect report.skipped == ["a", "b"] and report.passed.is_empty()
  expect report.verdict == :nothing_ran
}

test "a plan with no checks isn't a pass" {
  var planner = Planner(fixed_budget(5m))
  plan = planner.plan([], [], full: each(false, true))
  expect planner.record(plan, Map()).verdict == :nothing_ran
}

test "the verdict is only nothing_ran if there was nothing to run and no result" {
  settings = Settings { min_budget: 60s, max_budget: 220s, max_skips: 1000, full_run_every: none }
  slow = Check { name: "slow", duration: 1h }
  suite = [
    Check { name: "smoke", duration: 10s, is_required: true },
    Check { name: "unit", duration: 10s, is_required: true },
    slow,
  ]

  var planner = warm_planner(settings, suite)
  report = planner.record(planner.plan([], [slow]), Map())
  expect report.verdict == :nothing_ran and report.skipped == ["slow"]
  expect planner.record(planner.plan([], suite), Map()).verdict == :incomplete

  (outcome, verdict) = each(
    (Outcome.passed, Verdict.all_passed),
    (Outcome.flaky, Verdict.all_passed),
    (Outcome.failed, Verdict.failed),
  )

  plan = planner.plan([], [slow])
  expect decisions(plan) == [:skipped]
  expect planner.record(plan, Map.of_pairs([("slow", outcome)])).verdict == verdict
}
