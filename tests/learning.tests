import worthwhile { Check, Planner, Settings }
import ./helpers { minute_checks, results_of }

// A planner that has seen every check pass many times.
fn settled_planner(suite: [Check], budget: Duration) -> Planner {
  var planner = Planner(Settings { min_budget: budget, max_budget: budget, full_run_every: none })
  for _ in 0..100 { teach(edit planner, [], suite, []) }
  planner
}

fn teach(edit planner: Planner, tags: [Text], suite: [Check], broken: [Text]) {
  plan = planner.plan(tags, suite, full: true)
  _ = planner.record(plan, results_of(plan, broken))
}

test "the budget goes to the checks that have failed after the same tags" {
  suite = minute_checks(["idle", "queries", "screens"])
  var planner = settled_planner(suite, 1m)
  teach(edit planner, ["db"], suite, ["queries"])
  teach(edit planner, ["ui"], suite, ["screens"])
  expect planner.plan(["db"], suite).to_run() == ["queries"]
  expect planner.plan(["ui", "ui", "unheard of"], suite).to_run() == ["screens"]
}

test "skipping a check doesn't make it look safer" {
  suite = minute_checks(["queries"])
  var planner = settled_planner(suite, 0s)
  teach(edit planner, ["db"], suite, ["queries"])
  risk = planner.risk("queries", ["db"])
  for _ in 0..20 {
    plan = planner.plan(["db"], suite)
    expect planner.record(plan, results_of(plan, [])).skipped == ["queries"]
  }

  expect planner.risk("queries", ["db"]) == risk and risk is some(chance) and chance > 0.2
  expect planner.risk("unheard of", ["db"]) is none
}

test "a check that fails erratically loses to one that fails less often, for a reason" {
  suite = minute_checks(["erratic", "queries"])
  var planner = settled_planner(suite, 1m)
  for change in 0..210 {
    is_db = change % 5 == 0
    var broken = List<Text>()
    if change % 7 < 4 { broken.push("erratic") }
    if is_db and change % 3 == 0 { broken.push("queries") }
    teach(edit planner, [if is_db { "db" } else { "ui" }], suite, broken)
  }

  expect planner.plan(["db"], suite).to_run() == ["queries"]
}

test "checks that always fail together leave room for one that fails by itself" {
  suite = minute_checks(["twin 1", "twin 2", "twin 3", "loner"])
  var planner = settled_planner(suite, 2m)
  for _ in 0..8 {
    for _ in 0..2 {
      teach(edit planner, ["db"], suite, ["twin 1", "twin 2", "twin 3"])
    }

    teach(edit planner, ["db"], suite, ["loner"])
    for _ in 0..3 { teach(edit planner, ["ui"], suite, []) }
  }

  expect planner.plan(["db"], suite).to_run() == ["twin 1", "loner"]
}
