// A plan can list the likeliest failures first.

import random
import worthwhile { Check, Plan, Planner, Settings }
import ./drawing { all_needs, draw_checks, draw_results, drawn_names }
import ./helpers { decisions, fixed_budget, minute_checks, results_of, run_change }

const suite: List<Check> = [
  Check { name: "lint", duration: 10s, is_required: true },
  Check { name: "api", duration: 40s },
  Check { name: "docs", duration: 10s },
  Check { name: "unit", duration: 20s },
]

fn trained(budget: Duration = 80s) -> Planner {
  var planner = Planner(fixed_budget(budget))
  for _ in 0..10 {
    _ = run_change(edit planner, [], suite, [], full: true)
    _ = run_change(edit planner, ["db"], suite, ["api", "unit"], full: true)
    _ = run_change(edit planner, ["text"], suite, ["docs"], full: true)
  }

  planner
}

fn db_plan(edit planner: Planner, checks: [Check] = suite) -> Plan {
  planner.plan(["db"], checks, riskiest_first: true)
}

test "checks that are all new, or have never failed, keep the given order" {
  var planner = Planner(fixed_budget(80s))
  first = db_plan(edit planner)
  expect first.to_run() == ["lint", "api", "docs", "unit"]
  _ = planner.record(first, results_of(first, []))
  expect db_plan(edit planner).to_run() == ["lint", "api", "docs", "unit"]
}

test "the option changes the order, and not the entries" {
  var planner = trained()
  plan = db_plan(edit planner)
  plain = planner.plan(["db"], suite)
  expect plan.to_run() == ["unit", "api", "docs", "lint"]
  expect plain.to_run() == ["lint", "api", "docs", "unit"]
  expect plan.entries == plain.entries and plan.duration() == 80s and plain.duration() == 80s
}

test "the order goes by this change's tags" {
  var planner = trained()
  expect planner.plan(["text"], suite, riskiest_first: true).to_run()
    == ["docs", "unit", "api", "lint"]
}

test "the order goes by the durations that are offered now, and ties by the given order" {
  (lint, api) = each((10s, 20s), (0s, 0s))
  checks = [Check { ..suite[0], duration: lint }, Check { ..suite[1], duration: api }] + suite[2..]
  var planner = trained()
  expect db_plan(edit planner, checks).to_run() == ["api", "unit", "docs", "lint"]
}

test "a check that takes no time ties with one that takes a microsecond" {
  (duration, order) = each((2us, "b a"), (1us, "a b"))
  var planner = Planner(fixed_budget(1m))
  _ = run_change(edit planner, ["db"], minute_checks(["a", "b"]), ["a", "b"])
  checks = [Check { name: "a", duration }, Check { name: "b", duration: 0s }]
  expect db_plan(edit planner, checks).to_run().join(" ") == order
}

test "a new check comes first, whether or not it's required" {
  var planner = trained(110s)
  fuzz = Check { name: "fuzz", duration: 30s, is_required: each(false, true) }
  expect db_plan(edit planner, suite + [fuzz]).to_run() == ["fuzz", "unit", "api", "docs", "lint"]
}

test "skipped checks stay out" {
  var planner = trained(30s)
  plan = db_plan(edit planner)
  expect plan.to_run() == ["unit", "lint"]
  expect decisions(plan) == [:required, :skipped, :skipped, :chosen]
}

test "audited checks take their turn, and the report keeps the given order" {
  var planner = trained(30s)
  plan = planner.plan(["db"], suite, full: true, riskiest_first: true)
  expect plan.to_run() == ["unit", "api", "docs", "lint"]
  expect decisions(plan) == [:required, :audited, :audited, :chosen]

  report = planner.record(plan, results_of(plan, ["api"]))
  expect report.finding == :missed and report.passed == ["lint", "docs", "unit"]
}

test "a saved plan keeps its order, whatever is forgotten afterward" {
  var planner = trained()
  saved = db_plan(edit planner).save()
  planner.retain(name => name != "docs")
  expect db_plan(edit planner).to_run() == ["docs", "unit", "api", "lint"]

  plan = Plan.load(saved)
  expect plan.to_run() == ["unit", "api", "docs", "lint"] and plan.save() == saved
  planner = Planner.load(planner.settings, planner.save())
  expect planner.record(plan, results_of(plan, [])).verdict == :all_passed
}

// `unit` needs `lint`. With 40 seconds, `api` is skipped.
const linted: List<Check> = suite[..3] + [Check { ..suite[3], needs: ["lint"] }]
const linted_order = `,"order":["lint","unit","docs"]`

test "the most urgent check comes straight after its needs" {
  var planner = trained()
  expect db_plan(edit planner, linted).to_run() == ["lint", "unit", "api", "docs"]
}

test "an order that a runner couldn't go down is refused" {
  var planner = trained(40s)
  saved = db_plan(edit planner, linted).save()
  names = each(
    `"unit","lint","docs"`,
    `"lint","unit"`,
    `"lint","unit","unit"`,
    `"lint","unit","docs","docs"`,
    `"lint","unit","docs","api"`,
    `"lint","unit","docs","fuzz"`,
    "",
  )

  expect Plan.load(saved.replace(linted_order, `,"order":[` + names + "]")) fails :damaged(text)
    and text == "its order doesn't list just the checks to run, once each and after their needs"
}

test "a plan whose order was edited, removed or added can't be recorded" {
  var planner = trained(40s)
  ordered = db_plan(edit planner, linted).save()
  plain = planner.plan(["db"], linted).save()
  edited = Plan.load(
    each(
      ordered.replace(linted_order, `,"order":["docs","lint","unit"]`),
      ordered.replace(linted_order, ""),
      plain.trim_suffix("}") + linted_order + "}",
    )
  )

  expect planner.record(edited, results_of(edited, [])) fails :plan_not_open(_)
}

test "a plan with nothing to run has an empty order" {
  var planner = trained(0s)
  plan = Plan.load(db_plan(edit planner, suite[each(1, 4)..]).save())
  expect plan.to_run().is_empty() and planner.record(plan, Map()).verdict == :nothing_ran
}

// A plain version of the order, from the README's words. The most urgent comes as early as it can,
// so just after all that it needs. Then the same goes for those, and for the rest.
fn plain_soonest(checks: [Check], most_urgent_first: [Text]) -> List<Text> {
  [first, ..] = most_urgent_first else return []
  needs = all_needs(checks, first)
  rest = most_urgent_first[1..]
  plain_soonest(checks, rest.filter(name => needs.has(name)))
    + [first]
    + plain_soonest(checks, rest.filter(name => not needs.has(name)))
}

fn plain_urgency(planner: Planner, plan: Plan) -> List<Text> {
  running = plan.entries.filter(entry => entry.decision is not :skipped)
  sorted = running.sorted_by(entry => {
    risk = planner.risk(entry.name, plan.tags) else return (0, 0.0)
    (1, -risk / F64(if entry.duration == 0s { 1 } else { entry.duration.micros() }))
  })

  sorted.map(entry => entry.name)
}

test "riskiest_first gives the order by urgency for good, and changes nothing else" {
  var rng = random.new(each(0..40))
  settings = Settings { min_budget: 2m, max_budget: 8m, max_skips: 5, full_run_every: 3 }
  var planner = Planner(settings), twin = Planner(settings)
  for _ in 0..40 {
    checks = draw_checks(edit rng)
    if drawn_names.any(name => all_needs(checks, name).has(name)) {
      expect planner.plan([], checks, riskiest_first: true) fails :cycle(_)
      continue
    }

    tags: List<Text> = ["{rng.below(3)}"]
    plan = planner.plan(tags, checks, riskiest_first: true)
    plain = twin.plan(tags, checks)
    order = plain_soonest(checks, plain_urgency(planner, plan))
    expect plan.to_run() == order and plan.entries == plain.entries

    results = draw_results(edit rng, plan)
    expect planner.record(Plan.load(plan.save()), results) == twin.record(plain, results)
    expect planner.save() == twin.save()
    expect Plan.load(Plan.load(plan.save()).save()).to_run() == order

    forgotten = drawn_names.filter(_ => rng.below(15) == 0)
    planner.retain(name => not forgotten.has(name))
    twin.retain(name => not forgotten.has(name))
  }
}
