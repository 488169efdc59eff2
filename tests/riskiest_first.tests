// A plan can list the likeliest failures first.

import worthwhile { Check, Plan, Planner }
import ./helpers { decisions, fixed_budget, minute_checks, results_of, run_change }

const suite: List<Check> = [
  Check { name: "lint", duration: 10s, is_required: true },
  Check { name: "api", duration: 40s },
  Check { name: "docs", duration: 10s },
  Check { name: "unit", duration: 20s },
]

fn trained(budget: Duration = 80s) -> Planner {
  var planner = Planner(fixed_budget(budget))
  for _ in 0..10 {
    _ = run_change(edit planner, [], suite, [], full: true)
    _ = run_change(edit planner, ["db"], suite, ["api", "unit"], full: true)
    _ = run_change(edit planner, ["text"], suite, ["docs"], full: true)
  }

  planner
}

fn db_plan(edit planner: Planner, checks: [Check] = suite) -> Plan {
  planner.plan(["db"], checks, riskiest_first: true)
}

test "checks that are all new, or have never failed, keep the given order" {
  var planner = Planner(fixed_budget(80s))
  first = db_plan(edit planner)
  expect first.to_run() == ["lint", "api", "docs", "unit"]
  _ = planner.record(first, results_of(first, []))
  expect db_plan(edit planner).to_run() == ["lint", "api", "docs", "unit"]
}

test "the option changes the order, and not the entries" {
  var planner = trained()
  plan = db_plan(edit planner)
  plain = planner.plan(["db"], suite)
  expect plan.to_run() == ["unit", "api", "docs", "lint"]
  expect plain.to_run() == ["lint", "api", "docs", "unit"]
  expect plan.entries == plain.entries and plan.duration() == 80s and plain.duration() == 80s
}

test "the order goes by this change's tags" {
  var planner = trained()
  expect planner.plan(["text"], suite, riskiest_first: true).to_run()
    == ["docs", "unit", "api", "lint"]
}

test "the order goes by the durations that are offered now, and ties by the given order" {
  (lint, api) = each((10s, 20s), (0s, 0s))
  checks = [Check { ..suite[0], duration: lint }, Check { ..suite[1], duration: api }] + suite[2..]
  var planner = trained()
  expect db_plan(edit planner, checks).to_run() == ["api", "unit", "docs", "lint"]
}

test "a check that takes no time ties with one that takes a microsecond" {
  (duration, order) = each((2us, "b a"), (1us, "a b"))
  var planner = Planner(fixed_budget(1m))
  _ = run_change(edit planner, ["db"], minute_checks(["a", "b"]), ["a", "b"])
  checks = [Check { name: "a", duration }, Check { name: "b", duration: 0s }]
  expect db_plan(edit planner, checks).to_run().join(" ") == order
}

test "a new check comes first, whether or not it's required" {
  var planner = trained(110s)
  fuzz = Check { name: "fuzz", duration: 30s, is_required: each(false, true) }
  expect db_plan(edit planner, suite + [fuzz]).to_run() == ["fuzz", "unit", "api", "docs", "lint"]
}

test "skipped checks stay out" {
  var planner = trained(30s)
  plan = db_plan(edit planner)
  expect plan.to_run() == ["unit", "lint"]
  expect decisions(plan) == [:required, :skipped, :skipped, :chosen]
}

test "audited checks take their turn, and the report keeps the given order" {
  var planner = trained(30s)
  plan = planner.plan(["db"], suite, full: true, riskiest_first: true)
  expect plan.to_run() == ["unit", "api", "docs", "lint"]
  expect decisions(plan) == [:required, :audited, :audited, :chosen]

  report = planner.record(plan, results_of(plan, ["api"]))
  expect report.finding == :missed and report.passed == ["lint", "docs", "unit"]
}

test "a saved plan keeps its order, whatever is forgotten afterward" {
  var planner = trained()
  saved = db_plan(edit planner).save()
  planner.retain(name => name != "docs")
  expect db_plan(edit planner).to_run() == ["docs", "unit", "api", "lint"]

  plan = Plan.load(saved)
  expect plan.to_run() == ["unit", "api", "docs", "lint"] and plan.save() == saved
  planner = Planner.load(planner.settings, planner.save())
  expect planner.record(plan, results_of(plan, [])).verdict == :all_passed
}

// A planner and its open plan, as the last release without the option saved them.
const older_planner = `{"plans_made":2,"open_plans":[2],"fingerprints":[[2,"302fc3ba15e52446"]],`
  + `"histories":{"unit":{"last_plan":1,"failed_in":[1],"full_results":0,"links":{"db":{`
  + `"with_tag":{"runs":1000,"failures":1000},"without_tag":{"runs":0,"failures":0}}},`
  + `"strays":{"runs":1000,"failures":1000},"last_unlinked_plan":1,"linked_runs":0,`
  + `"linked_full_runs":0,"flakes":{"runs":1000,"failures":0}}},`
  + `"first_plans":{"lint":1,"api":1,"unit":1},"gauge":{"budget":80,"misses":[]}}`

const older_plan = `{"number":2,"tags":["db"],"budget":80,"is_full":false,"entries":[`
  + `{"name":"lint","duration":10,"decision":"required"},`
  + `{"name":"api","duration":40,"decision":"new","needs":["unit"]},`
  + `{"name":"unit","duration":20,"decision":"needed"}]}`

test "a plan from before the option keeps its order and its text, and is recorded" {
  var planner = Planner.load(fixed_budget(80s), older_planner)
  plan = Plan.load(older_plan)
  expect plan.to_run() == ["lint", "unit", "api"] and plan.save() == older_plan
  expect planner.record(plan, results_of(plan, [])).verdict == :all_passed
}

// `unit` needs `lint`. With 40 seconds, `api` is skipped.
const linted: List<Check> = suite[..3] + [Check { ..suite[3], needs: ["lint"] }]
const linted_order = `,"order":["lint","unit","docs"]`

test "the most urgent check comes straight after its needs" {
  var planner = trained()
  expect db_plan(edit planner, linted).to_run() == ["lint", "unit", "api", "docs"]
}

test "an order that a runner couldn't go down is refused" {
  var planner = trained(40s)
  saved = db_plan(edit planner, linted).save()
  names = each(
    `"unit","lint","docs"`,
    `"lint","unit"`,
    `"lint","unit","unit"`,
    `"lint","unit","docs","docs"`,
    `"lint","unit","docs","api"`,
    `"lint","unit","docs","fuzz"`,
    "",
  )

  expect Plan.load(saved.replace(linted_order, `,"order":[` + names + "]")) fails :damaged(text)
    and text == "its order doesn't list just the checks to run, once each and after their needs"
}

test "a plan whose order was edited, removed or added can't be recorded" {
  var planner = trained(40s)
  ordered = db_plan(edit planner, linted).save()
  plain = planner.plan(["db"], linted).save()
  edited = Plan.load(
    each(
      ordered.replace(linted_order, `,"order":["docs","lint","unit"]`),
      ordered.replace(linted_order, ""),
      plain.trim_suffix("}") + linted_order + "}",
    )
  )

  expect planner.record(edited, results_of(edited, [])) fails :plan_not_open(_)
}

test "a plan with nothing to run has an empty order" {
  var planner = trained(0s)
  plan = Plan.load(db_plan(edit planner, suite[each(1, 4)..]).save())
  expect plan.to_run().is_empty() and planner.record(plan, Map()).verdict == :nothing_ran
}
