// Texts that earlier releases saved still load. The oldest come first.

import worthwhile { Finding, Outcome, Plan, Planner, Settings }
import ./helpers { fixed_budget, minute_checks, results_of, run_change }

const settings = Settings { min_budget: 1m, max_budget: 2m, full_run_every: 2 }

// A plan that chooses "a" and skips "b", as the first release saved it.
pub const first_release_plan = `{"number":2,"tags":["db"],"budget":120,"is_full":false,"entries":[`
  + `{"name":"a","duration":120,"decision":"chosen"},`
  + `{"name":"b","duration":60,"decision":"skipped"}]}`

// The planner that's waiting for that plan, as the first release saved it.
pub const first_release_planner =
  `{"plans_made":2,"open_plans":[2],"histories":{"a":{"last_plan":1,`
    + `"failed_in":[1],"links":{"db":{"with_tag":{"runs":1000,"failures":1000},`
    + `"without_tag":{"runs":0,"failures":0}}},"strays":{"runs":1000,"failures":1000},`
    + `"last_unlinked_plan":1,"linked_runs":0,"flakes":{"runs":1000,"failures":0}},`
    + `"b":{"last_plan":1,"failed_in":[],"links":{},"strays":{"runs":1000,"failures":0},`
    + `"last_unlinked_plan":1,"linked_runs":0,"flakes":{"runs":1000,"failures":0}}},`
    + `"gauge":{"budget":120,"misses":[]}}`

// If this fails, an upgrade would strand the plans that users have open.
test "a plan that an earlier release left open is recorded once, with or without a fingerprint" {
  fingerprints = each("", `"fingerprints":[[2,"871d025efcd6d99f"]],`)
  var planner = Planner.load(
    settings,
    first_release_planner.replace(`"histories"`, fingerprints + `"histories"`),
  )
  plan = Plan.load(first_release_plan)
  expect planner.record(plan, results_of(plan, [])).verdict == :passed_with_skips
  expect planner.record(plan, results_of(plan, [])) fails :plan_not_open(2)
}

test "a check that an earlier release knew goes on being learned about, until it's forgotten" {
  var planner = Planner.load(settings, first_release_planner)
  plan = Plan.load(first_release_plan)
  planner.retain(name => name == "b")
  _ = planner.record(plan, Map.of_pairs([("a", Outcome.failed), ("b", Outcome.failed)]))
  expect planner.risk("a", ["db"]) is none and planner.risk("b", ["db"]) == 1.0 / 3.0
}

test "no check is suspect in an earlier release's text, however often it has failed" {
  text = first_release_planner
    .replace(`"plans_made":2`, `"plans_made":4`)
    .replace(`"last_plan":1,"failed_in":[1]`, `"last_plan":4,"failed_in":[1,3,4]`)

  var planner = Planner.load(settings, text)
  for finding in [Finding.caught, :caught, :caught, :inconclusive] {
    expect run_change(edit planner, [], minute_checks(["a"]), ["a"], full: true).finding == finding
  }
}

// A planner and its open plan, as the last release without needs saved them.
const planner_before_needs =
  `{"plans_made":1,"open_plans":[1],"fingerprints":[[1,"9266efe680c82931"]],`
    + `"histories":{},"first_plans":{"lint":1,"build":1},"gauge":{"budget":80,"misses":[]}}`

const plan_before_needs = `{"number":1,"tags":[],"budget":80,"is_full":false,"entries":[`
  + `{"name":"lint","duration":10,"decision":"required"},`
  + `{"name":"build","duration":50,"decision":"new"}]}`

test "a plan from before there were needs is recorded, and is saved as it was" {
  var planner = Planner.load(fixed_budget(80s), planner_before_needs)
  plan = Plan.load(plan_before_needs)
  expect plan.save() == plan_before_needs
  expect planner.record(plan, results_of(plan, [])).verdict == :all_passed
}

// A planner and its open plan, as the last release without riskiest_first saved them.
const planner_before_orders =
  `{"plans_made":2,"open_plans":[2],"fingerprints":[[2,"302fc3ba15e52446"]],`
    + `"histories":{"unit":{"last_plan":1,"failed_in":[1],"full_results":0,"links":{"db":{`
    + `"with_tag":{"runs":1000,"failures":1000},"without_tag":{"runs":0,"failures":0}}},`
    + `"strays":{"runs":1000,"failures":1000},"last_unlinked_plan":1,"linked_runs":0,`
    + `"linked_full_runs":0,"flakes":{"runs":1000,"failures":0}}},`
    + `"first_plans":{"lint":1,"api":1,"unit":1},"gauge":{"budget":80,"misses":[]}}`

const plan_before_orders = `{"number":2,"tags":["db"],"budget":80,"is_full":false,"entries":[`
  + `{"name":"lint","duration":10,"decision":"required"},`
  + `{"name":"api","duration":40,"decision":"new","needs":["unit"]},`
  + `{"name":"unit","duration":20,"decision":"needed"}]}`

test "a plan from before riskiest_first keeps its order and its text, and is recorded" {
  var planner = Planner.load(fixed_budget(80s), planner_before_orders)
  plan = Plan.load(plan_before_orders)
  expect plan.to_run() == ["lint", "unit", "api"] and plan.save() == plan_before_orders
  expect planner.record(plan, results_of(plan, [])).verdict == :all_passed
}

// A planner with a link, and its open plan, as the release that added riskiest_first saved them.
const linked_planner = `{"plans_made":16,"open_plans":[16],"fingerprints":[[16,`
  + `"14f7b238c3ba2237"]],"histories":{"idle":{"last_plan":15,"failed_in":[],"full_results":0,`
  + `"links":{},"strays":{"runs":14648,"failures":0},"last_unlinked_plan":15,"linked_runs":0,`
  + `"linked_full_runs":0,"flakes":{"runs":14648,"failures":0}},"queries":{"last_plan":15,`
  + `"failed_in":[3,6,9,12,15],"full_results":4681,"links":{"db":{"with_tag":{"runs":4965,`
  + `"failures":4965},"without_tag":{"runs":9847,"failures":0}}},"strays":{"runs":10814,`
  + `"failures":968},"last_unlinked_plan":14,"linked_runs":1,"linked_full_runs":1,`
  + `"flakes":{"runs":14648,"failures":0}}},"first_plans":{"idle":1,"queries":1},`
  + `"gauge":{"budget":60,"misses":[true,false,false]}}`

const linked_plan = `{"number":16,"tags":["db"],"budget":60,"is_full":false,`
  + `"entries":[{"name":"idle","duration":60,"decision":"skipped"},{"name":"queries",`
  + `"duration":60,"decision":"chosen"}]}`

test "a planner that an earlier release taught keeps its links and its open plan" {
  var planner = Planner.load(Settings { min_budget: 1m, max_budget: 1m }, linked_planner)
  plan = Plan.load(linked_plan)
  expect planner.risk("queries", ["db"]) == 0.7128499641062455
  expect plan.to_run() == ["queries"]
  expect planner.record(plan, results_of(plan, ["queries"])).verdict == :failed
  expect planner.risk("queries", ["db"]) is some(risk) and risk > 0.74
}

test "a loaded planner is saved with its fields' names, order and values, even the retired one" {
  expect Planner.load(fixed_budget(1m), linked_planner).save()
    == linked_planner.replace(`"gauge"`, `"last_tags":[],"gauge"`)
}
