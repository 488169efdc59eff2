// A check may need others to pass before it can run.

import random
import worthwhile { Check, Finding, MissRate, Outcome, Plan, Planner, Report, Settings }
import ./helpers { decisions, fixed_budget, minute_checks, results_of, run_change, warm_planner }

const suite: List<Check> = [
  Check { name: "e2e", duration: 60s, needs: ["deploy"] },
  Check { name: "lint", duration: 10s, is_required: true },
  Check { name: "deploy", duration: 100s, needs: ["build"] },
  Check { name: "unit", duration: 20s, needs: ["build"] },
  Check { name: "build", duration: 50s },
]

fn with_e2e_required() -> List<Check> { [Check { ..suite[0], is_required: true }] + suite[1..] }

fn suite_where(name: Str, needs: List<Text>) -> List<Check> {
  suite.map(check => if check.name == name { Check { ..check, needs } } else { check })
}

test "checks run after their needs, and entries keep the given order" {
  var planner = Planner(fixed_budget(80s))
  plan = planner.plan([], each(suite, suite_where("unit", ["build", "build"])))
  expect plan.to_run() == ["lint", "build", "deploy", "e2e", "unit"] and plan.duration() == 240s
  expect plan.entries.map(entry => entry.name) == ["e2e", "lint", "deploy", "unit", "build"]
  expect plan.entries.map(entry => entry.needs) == [["deploy"], [], ["build"], ["build"], []]
  expect decisions(plan) == [:new, :required, :new, :new, :new]
}

test "an entry has its needs once each, in the order that they were first named" {
  var checks = minute_checks(["a", "b", "c"]), planner = Planner(fixed_budget(1m))
  checks[0].needs = ["c", "b", "c"]
  plan = planner.plan([], checks)
  expect plan.entries[0].needs == ["c", "b"] and plan.to_run() == ["b", "c", "a"]
}

test "an unknown need and a cycle are refused, and change nothing" {
  var planner = Planner(fixed_budget(80s))
  before = planner.save()
  expect planner.plan([], suite_where("unit", ["compile"])) fails :unknown_need("unit", "compile")
  expect planner.plan([], suite_where("lint", ["lint"])) fails :cycle("lint")
  expect planner.plan([], suite_where("build", ["e2e"])) fails :cycle(name)
    and name is "build" | "e2e" | "deploy"
  expect planner.save() == before
}

test "a negative duration is reported first, then an unknown need, and a cycle last" {
  var planner = Planner(fixed_budget(1m))
  var checks: List<Check> = [
    Check { name: "a", duration: 1m, needs: ["a"] },
    Check { name: "b", duration: 1m, needs: ["x"] },
    Check { name: "c", duration: -1s },
  ]

  expect planner.plan([], checks) fails :negative_duration("c")
  checks[2].duration = 1m
  expect planner.plan([], checks) fails :unknown_need("b", "x")
  checks[1].needs = []
  expect planner.plan([], checks) fails :cycle("a")
}

test "the check that's named is in the cycle, and not just held up by it" {
  var planner = Planner(fixed_budget(80s))
  expect planner.plan([], suite_where("build", ["lint", "unit"])) fails :cycle(name)
    and name is "build" | "unit"
}

test "all that a required check needs is mandatory, even over the budget" {
  var planner = warm_planner(fixed_budget(80s), suite)
  plan = planner.plan([], with_e2e_required())
  expect plan.to_run() == ["lint", "build", "deploy", "e2e"] and plan.duration() == 220s
  expect decisions(plan) == [:required, :required, :needed, :skipped, :needed]
}

test "a need that's mandatory anyway keeps its own reason" {
  var planner = warm_planner(fixed_budget(80s), suite)
  planner.retain(name => name != "build")
  expect decisions(planner.plan([], with_e2e_required()))
    == [:required, :required, :needed, :skipped, :new]
}

test "all that a new check needs is mandatory" {
  var planner = warm_planner(fixed_budget(80s), suite)
  planner.retain(name => name != "e2e")
  expect decisions(planner.plan([], suite)) == [:new, :required, :needed, :skipped, :needed]
}

test "all that an overdue check needs is mandatory" {
  var planner = warm_planner(fixed_budget(0s, max_skips: 1), suite)
  _ = run_change(edit planner, [], with_e2e_required(), [])
  expect decisions(planner.plan([], suite)) == [:skipped, :required, :skipped, :overdue, :needed]
}

test "a needed check's failure is a catch, until it's suspect" {
  var planner = warm_planner(fixed_budget(80s), suite)
  for finding in [Finding.caught, :caught, :caught, :inconclusive] {
    report = run_change(edit planner, [], with_e2e_required(), ["build"], full: true)
    expect report.finding == finding
  }
}

test "an optional check is only chosen with all that it needs" {
  (budget, names, duration) = each(
    (80s, "lint build unit", 80s),
    (79s, "lint build", 60s),
    (59s, "lint", 10s),
    (220s, "lint build deploy e2e", 220s),
    (240s, "lint build deploy e2e unit", 240s),
  )

  var planner = warm_planner(fixed_budget(budget), suite)
  plan = planner.plan([], suite)
  expect plan.to_run().join(" ") == names and plan.duration() == duration
  expect plan.entries.all(entry => entry.name == "lint" or entry.decision is :chosen | :skipped)
}

test "a full run makes the ordinary choice first" {
  var planner = warm_planner(fixed_budget(80s), suite)
  plan = planner.plan([], suite, full: true)
  expect decisions(plan) == [:audited, :required, :audited, :chosen, :chosen]
  expect plan.to_run() == ["lint", "build", "deploy", "e2e", "unit"]
}

test "needs may differ from one plan to the next" {
  var planner = warm_planner(fixed_budget(59s), suite)
  expect planner.plan([], suite_where("unit", [])).to_run() == ["lint", "unit"]
  expect planner.plan([], suite).to_run() == ["lint"]
}

test "a saved plan keeps its needs and its order" {
  var planner = warm_planner(fixed_budget(80s), suite)
  plan = planner.plan([], with_e2e_required())
  loaded = Plan.load(plan.save())
  expect loaded.entries == plan.entries and loaded.to_run() == ["lint", "build", "deploy", "e2e"]
  expect planner.record(loaded, results_of(loaded, [])).verdict == :passed_with_skips
}

test "a plan that leaves out a quick check for want of its need is loaded" {
  var planner = warm_planner(fixed_budget(59s), suite)
  expect Plan.load(planner.plan([], suite, full: each(false, true)).save()).budget == 59s
}

test "a plan whose needs can't be met is refused" {
  build = `"duration":50,"decision":"needed"`
  (full, now, reason) = each(
    (false, build.replace("needed", "skipped"), "it runs a check, but skips one that it needs"),
    (true, build.replace("needed", "audited"), "a check within its budget needs an audited one"),
    (
      false,
      build + `,"needs":["cc"]`,
      `the check "build" needs "cc", which isn't among the checks`,
    ),
    (
      true,
      build + `,"needs":["build"]`,
      `the check "build" needs itself, directly or through others`,
    ),
  )

  var planner = warm_planner(fixed_budget(80s), suite)
  saved = planner.plan([], with_e2e_required(), full).save()
  expect Plan.load(saved.replace(build, now)) fails :damaged(text) and text == reason
}

test "a plan whose needs were edited can't be recorded" {
  var planner = warm_planner(fixed_budget(80s), suite)
  saved = planner.plan([], with_e2e_required()).save()
  now = each("", `,"needs":["lint"]`, `,"needs":["build","lint"]`, `,"needs":["build","build"]`)
  edited = Plan.load(saved.replace(`"skipped","needs":["build"]`, `"skipped"` + now))
  expect planner.record(edited, results_of(edited, [])) fails :plan_not_open(2)
}

test "a risky test is worth its build, even if the build has never failed" {
  checks = [
    Check { name: "docs", duration: 70s },
    Check { name: "build", duration: 50s },
    Check { name: "unit", duration: 20s, needs: ["build"] },
  ]

  var planner = Planner(fixed_budget(70s))
  for _ in 0..10 {
    _ = run_change(edit planner, [], checks, [], full: true)
    _ = run_change(edit planner, ["db"], checks, ["unit"], full: true)
  }

  expect planner.plan(["db"], checks).to_run() == ["build", "unit"]
}

fn record_full_run(edit planner: Planner, results: List<(Text, Outcome)>) -> Report {
  plan = planner.plan([], suite, full: true)
  planner.record(plan, Map.of_pairs(results))
}

test "a failure blocks all that need it, and nothing is learned about those" {
  var planner = Planner(fixed_budget(80s))
  plan = planner.plan([], suite)
  report = planner.record(plan, Map.of_pairs([("lint", Outcome.passed), ("build", Outcome.failed)]))
  expect report.verdict == :failed and report.failed == ["build"] and report.passed == ["lint"]
  expect report.blocked == ["e2e", "deploy", "unit"] and report.unreported.is_empty()
  expect decisions(planner.plan([], suite)) == [:new, :required, :new, :new, :needed]
}

test "a flaky need blocks nothing" {
  var planner = Planner(fixed_budget(80s))
  plan = planner.plan([], suite)
  report = planner.record(plan, Map.of_pairs([("lint", Outcome.passed), ("build", Outcome.flaky)]))
  expect report.verdict == :incomplete
  expect report.unreported == ["e2e", "deploy", "unit"] and report.blocked.is_empty()
}

test "a result is accepted whatever became of the check's needs" {
  var planner = Planner(fixed_budget(80s))
  results: List<(Text, Outcome)> = [("lint", :passed), ("build", :failed), ("deploy", :passed)]
  report = planner.record(planner.plan([], suite), Map.of_pairs(results))
  expect report.blocked == ["unit"] and report.unreported == ["e2e"]
  expect report.passed == ["lint", "deploy"] and planner.risk("deploy", []) is not none
}

test "a skipped check isn't blocked" {
  var planner = warm_planner(fixed_budget(80s), suite)
  report = planner.record(planner.plan([], suite), Map.of_pairs([("build", Outcome.failed)]))
  expect report.skipped == ["e2e", "deploy"] and report.blocked == ["unit"]
}

test "an overdue check stays overdue while it's blocked" {
  var planner = warm_planner(fixed_budget(0s, max_skips: 1), suite)
  _ = run_change(edit planner, [], suite, [])
  _ = planner.record(planner.plan([], suite), Map.of_pairs([("build", Outcome.failed)]))
  expect decisions(planner.plan([], suite)) == [:overdue, :required, :overdue, :overdue, :needed]
}

test "an audited failure that blocks a check is a miss" {
  var planner = warm_planner(fixed_budget(80s), suite)
  report = record_full_run(edit planner, [
    ("lint", :passed),
    ("build", :passed),
    ("unit", :passed),
    ("deploy", :failed),
  ])
  expect report.finding == :missed and report.blocked == ["e2e"]
  expect planner.miss_rate() == MissRate { missed: 1, out_of: 1 }
}

test "a chosen build that blocks the rest is a catch, until it's suspect" {
  var planner = warm_planner(fixed_budget(80s), suite)
  results: List<(Text, Outcome)> = [("lint", :passed), ("build", :failed)]
  for run in 1..=3 {
    expect record_full_run(edit planner, results).finding == :caught
    expect planner.miss_rate() == MissRate { missed: 0, out_of: run }
  }

  report = record_full_run(edit planner, results)
  expect report.finding == :inconclusive and report.set_aside == ["build"]
}

test "a full run isn't measured if a check that isn't blocked has no result" {
  var planner = warm_planner(fixed_budget(80s), suite)
  report = record_full_run(edit planner, [("build", :failed)])
  expect report.finding == :not_measured and report.unreported == ["lint"]
  expect planner.miss_rate().out_of == 0
}

// Each module has a 90-second build and ten tests. A change touches up to two modules, and one
// change in three breaks a test in one of those.
test "modules that share out their builds' time keep to the budget, and miss few changes" {
  set_time_limit(120s)
  var rng = random.new(each(0..2)), checks = List<Check>()
  for module in 0..20 {
    checks.push(Check { name: "build {module}", duration: 90s })
    for index in 0..10 {
      checks.push(Check {
        name: "test {module}.{index}",
        duration: 1s * (1 + rng.below(15)),
        needs: ["build {module}"],
      })
    }
  }

  var planner = Planner(Settings { min_budget: 900s, max_budget: 900s }), broken = 0, missed = 0
  for number in 0..3000 {
    modules = [rng.below(20), rng.below(20)]
    victims: List<Text> = if rng.below(3) == 0 { ["test {modules[0]}.{rng.below(3)}"] } else { [] }
    plan = planner.plan(modules.map(module => "module {module}"), checks)
    report = planner.record(plan, results_of(plan, victims))
    if number < 2000 or plan.is_full { continue }
    expect plan.duration() <= 900s
    if not victims.is_empty() {
      broken += 1
      if report.verdict is not :failed { missed += 1 }
    }
  }

  expect missed < broken / 8
}
