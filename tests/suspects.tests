// A check that keeps failing in full runs is suspect, and its failures make no catches.

import worthwhile { Check, Finding, MissRate, Outcome, Plan, Planner, Report, Settings }
import ./helpers { results_of, run_change, warm_planner }

const settings = Settings {
  min_budget: 60s,
  max_budget: 220s,
  max_skips: 1000,
  full_run_every: none,
}

const suite: List<Check> = [
  Check { name: "smoke", duration: 10s, is_required: true },
  Check { name: "unit", duration: 10s, is_required: true },
  Check { name: "slow", duration: 1h },
]

// The misses, the runs that they're out of, and the budget.
fn reading(planner: Planner) -> (Int, Int, Duration) {
  MissRate { missed, out_of } = planner.miss_rate()
  (missed, out_of, planner.budget())
}

// Three failures of smoke, which are catches, make it suspect.
fn after_three() -> Planner {
  var planner = warm_planner(settings, suite)
  for _ in 0..3 {
    expect run_change(edit planner, [], suite, ["smoke"], full: true).finding == :caught
  }

  expect reading(planner) == (0, 3, 190s)
  planner
}

test "a suspect check's failure moves neither the miss rate nor the budget" {
  var planner = after_three()
  report = run_change(edit planner, [], suite, ["smoke"], full: true)
  expect report.verdict == :failed and report.failed == ["smoke"]
  expect report.finding == :inconclusive and report.set_aside == ["smoke"]
  expect reading(planner) == (0, 3, 190s)
}

test "a suspect check's failure doesn't hide a miss" {
  var planner = after_three()
  report = run_change(edit planner, [], suite, ["smoke", "slow"], full: true)
  expect report.finding == :missed and report.set_aside == ["smoke"]
  expect reading(planner) == (1, 4, 220s)
}

test "a check is still suspect if the planner is saved and loaded between all the calls" {
  var saved = warm_planner(settings, suite).save(), reports = List<Report>()
  for run in 0..4 {
    var planner = Planner.load(settings, saved)
    plan = Plan.load(planner.plan([], suite, full: true).save())
    planner = Planner.load(settings, planner.save())
    broken: List<Text> = if run < 3 { ["smoke"] } else { ["smoke", "slow"] }
    reports.push(planner.record(plan, results_of(plan, broken)))
    saved = planner.save()
  }

  expect reports.map(report => report.finding) == [:caught, :caught, :caught, :missed]
  expect reports[3].set_aside == ["smoke"]
  expect reading(Planner.load(settings, saved)) == (1, 4, 220s)
}

test "a sound check still makes a catch beside a suspect one" {
  var planner = after_three()
  report = run_change(edit planner, [], suite, ["smoke", "unit", "slow"], full: true)
  expect report.finding == :caught and report.set_aside == ["smoke"]
  expect reading(planner) == (0, 4, 180s)
}

test "a failure counts until 20 more results have come from full runs" {
  (clean_runs, finding, expected) =
    each((17, Finding.inconclusive, (0, 3, 190s)), (18, Finding.caught, (0, 4, 180s)))
  var planner = after_three()
  for _ in 0..clean_runs { _ = run_change(edit planner, [], suite, [], full: true) }
  expect run_change(edit planner, [], suite, ["smoke"], full: true).finding == finding
  expect reading(planner) == expected
}

test "failures in ordinary plans don't make a check suspect" {
  var planner = warm_planner(settings, suite)
  for _ in 0..5 { _ = run_change(edit planner, [], suite, ["smoke"]) }
  expect run_change(edit planner, [], suite, ["smoke"], full: true).finding == :caught
  expect reading(planner) == (0, 1, 210s)
}

test "a forgotten check is no longer suspect" {
  var planner = after_three()
  planner.retain(name => name != "smoke")
  report = run_change(edit planner, [], suite, ["smoke"], full: true)
  expect report.finding == :caught and report.set_aside.is_empty()
}

test "an audited check's failure is a miss, even if it's suspect" {
  var planner = warm_planner(settings, suite)
  for _ in 0..5 {
    report = run_change(edit planner, [], suite, ["slow"], full: true)
    expect report.finding == :missed and report.set_aside.is_empty()
  }

  expect reading(planner) == (5, 5, 220s)
}

test "full runs that were cut short can make a check suspect" {
  var planner = warm_planner(settings, suite)
  for _ in 0..3 {
    plan = planner.plan([], suite, full: true)
    report = planner.record(plan, Map.of_pairs([("smoke", Outcome.failed)]))
    expect report.finding == :not_measured and report.set_aside.is_empty()
  }

  expect run_change(edit planner, [], suite, ["smoke"], full: true).finding == :inconclusive
  expect reading(planner) == (0, 0, 220s)
}

test "a flaky result is no failure, but takes the place of an old one" {
  var planner = after_three()
  for _ in 0..18 {
    plan = planner.plan([], suite, full: true)
    var results = results_of(plan, [])
    results["smoke"] = :flaky
    _ = planner.record(plan, results)
  }

  expect run_change(edit planner, [], suite, ["smoke"], full: true).finding == :caught
}

test "failures of a check's old version don't make the new one suspect" {
  var planner = warm_planner(settings, suite)
  earlier = List.filled_by(3, _ => planner.plan([], suite, full: true))
  planner.retain(name => name != "smoke")
  _ = run_change(edit planner, [], suite, [])
  for plan in earlier { _ = planner.record(plan, results_of(plan, ["smoke"])) }
  expect run_change(edit planner, [], suite, ["smoke"], full: true).finding == :caught
}

test "suspicion goes by the order of recording, and not of planning" {
  var planner = warm_planner(settings, suite)
  first = planner.plan([], suite, full: true)
  for _ in 0..3 {
    _ = run_change(edit planner, [], suite, ["smoke", "unit"], full: true)
  }

  report = planner.record(first, results_of(first, ["unit", "smoke"]))
  expect report.finding == :inconclusive and report.set_aside == ["smoke", "unit"]
}
