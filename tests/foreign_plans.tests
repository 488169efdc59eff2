// A planner only records the plans that it made, just as it made them.

import worthwhile { Check, Plan, Planner, Settings }
import ./helpers { minute_checks, results_of, warm_planner }

const settings = Settings { min_budget: 1m, max_budget: 2m, full_run_every: none }

test "another planner's plan is refused, even if a plan of that number is open" {
  suite = minute_checks(["a"])
  var mine = Planner(settings), theirs = Planner(settings)
  own = mine.plan([], suite)
  foreign = theirs.plan([], suite, full: true)
  if each(false, true) { mine = Planner.load(settings, mine.save()) }

  before = mine.save()
  expect mine.record(foreign, results_of(foreign, ["a"])) fails :plan_not_open(1)
  expect mine.save() == before
  expect mine.record(own, results_of(own, [])).verdict == :all_passed
}

test "of two jobs that planned from one saved text, only the one that was saved is recorded" {
  suite = minute_checks(["a"])
  saved = Planner(settings).save()
  var first = Planner.load(settings, saved), second = Planner.load(settings, saved)
  lost = first.plan(["db"], suite)
  kept = second.plan(["ui"], suite)

  var planner = Planner.load(settings, second.save())
  expect planner.record(lost, results_of(lost, ["a"])) fails :plan_not_open(1)
  expect planner.record(kept, results_of(kept, [])).verdict == :all_passed
}

test "a plan that was edited into another possible plan is refused" {
  suite = [Check { name: "a", duration: 1m, is_required: true }, Check { name: "b", duration: 1m }]

  var planner = warm_planner(settings, suite)
  plan = planner.plan(["db", "ui"], suite)
  _ = planner.plan(["docs"], suite)
  (was, now) = each(
    (`"number":2`, `"number":3`),
    (`"is_full":false`, `"is_full":true`),
    (`"budget":120`, `"budget":121`),
    (`"db","ui"`, `"db","ux"`),
    (`"db","ui"`, `"d","bui"`),
    (`"name":"b"`, `"name":"c"`),
    (`"duration":60`, `"duration":59.999999`),
    ("required", "chosen"),
    (`,{"name":"b","duration":60,"decision":"chosen"}`, ""),
  )

  edited = Plan.load(plan.save().replace(was, now))
  expect planner.record(edited, results_of(edited, [])) fails :plan_not_open(_)
  expect planner.record(Plan.load(plan.save()), results_of(plan, [])).verdict == :all_passed
}
