// Planners and plans are saved as text, and carry on from it.

import worthwhile { Check, MissRate, Plan, Planner, Settings }
import ./earlier_releases { first_release_plan, first_release_planner }
import ./helpers { fixed_budget, make_catches, minute_checks, results_of, run_change }

const settings = Settings { min_budget: 1m, max_budget: 2m, full_run_every: 2 }

// A planner with links, a miss rate and a budget that has moved.
fn used_planner(suite: [Check]) -> Planner {
  var planner = Planner(settings)
  for _ in 0..40 {
    _ = run_change(edit planner, ["ui"], suite, [])
    _ = run_change(edit planner, ["db"], suite, ["c"])
  }

  make_catches(edit planner, 20)
  planner
}

test "a planner and its open plan carry on after being saved" {
  suite = minute_checks(["a", "b", "c"])
  var planner = used_planner(suite)
  plan = planner.plan(["db"], suite)
  var loaded = Planner.load(settings, planner.save())
  results = results_of(plan, ["c"])
  expect loaded.record(Plan.load(plan.save()), results) == planner.record(plan, results)
  expect loaded.plan(["db"], suite).save() == planner.plan(["db"], suite).save()
  expect loaded.save() == planner.save() and loaded.budget() < 2m
}

test "any duration is saved exactly" (duration: Duration) {
  var planner = Planner(Settings { min_budget: 0s, max_budget: duration.abs() })
  plan = planner.plan([], [Check { name: "a", duration: duration.abs() }])
  expect Plan.load(plan.save()).duration() == duration.abs()
  expect Planner.load(planner.settings, planner.save()).budget() == duration.abs()
}

test "new settings apply to a loaded planner" {
  saved = used_planner(minute_checks(["a", "b", "c"])).save()
  loaded = Planner.load(Settings { min_budget: 5m, max_budget: 9m, miss_window: 2 }, saved)
  expect loaded.budget() == 5m and loaded.miss_rate() == MissRate { missed: 0, out_of: 2 }
}

test "a loaded budget is brought to the nearer of its new bounds" {
  saved = Planner(settings).save()
  expect Planner.load(Settings { min_budget: 10s, max_budget: 20s }, saved).budget() == 20s
  expect Planner.load(Settings { min_budget: 10s, max_budget: 1h }, saved).budget() == 2m
}

test "a check keeps the links over a lower max_links until its next result" {
  suite = minute_checks(["a"])
  var planner = Planner(fixed_budget(1m))
  for _ in 0..100 { _ = run_change(edit planner, [], suite, []) }
  for tag in ["x", "y", "z"] { _ = run_change(edit planner, [tag], suite, ["a"]) }
  var loaded = Planner.load(Settings { ..fixed_budget(1m), max_links: 1 }, planner.save())
  for tag in ["x", "y", "z"] {
    expect loaded.risk("a", [tag]) is some(risk) and risk > 0.2 and planner.risk("a", [tag]) == risk
  }

  _ = run_change(edit loaded, [], suite, [])
  expect loaded.risk("a", ["z"]) is some(kept) and kept > 0.2
  for tag in ["x", "y"] { expect loaded.risk("a", [tag]) is some(risk) and risk < 0.01 }
}

test "a damaged text is refused" {
  saved = used_planner(minute_checks(["a", "b", "c"])).save()
  damaged: Text = each(
    "",
    "\{}",
    saved[..saved.size - 1],
    saved.replace(`"plans_made":100`, `"plans_made":3`),
    saved.replace(`"open_plans":[]`, `"open_plans":[101]`),
    saved.replace(`"fingerprints":[]`, `"fingerprints":[[100,"0"]]`),
    saved.replace(`"first_plans":{"a":1`, `"first_plans":{"a":101`),
    saved.replace(`"plans_made"`, `"owner":1,"plans_made"`),
    saved.replace(`"full_results":0`, `"full_results":1048576`),
    saved.replace(`"failures":0`, `"failures":99999`),
  )

  expect Planner.load(settings, damaged) fails :damaged(_)
  expect Plan.load(saved) fails :damaged(_)
}

test "a plan that no planner could have made is refused" {
  expect Plan.load(first_release_plan).to_run() == ["a"]
  (was, now, reason) = each(
    (`"name":"b"`, `"name":"a"`, "it has two checks with one name"),
    (`"duration":120`, `"duration":-120`, "it has a negative time"),
    (`"budget":120`, `"budget":-120`, "it has a negative time"),
    (`"is_full":false`, `"is_full":true`, "it's a full run, but skips a check"),
    ("skipped", "audited", "it audits a check, but isn't a full run"),
    ("skipped", "chosen", "its chosen checks overrun its budget"),
    ("chosen", "skipped", "it leaves out a check that fits its budget"),
    (`"number":2`, `"number":0`, "plans are numbered from 1"),
    (`["db"]`, `["db","db"]`, "it has a tag twice"),
    (`"number":2`, `"number":2,"owner":1`, "line 1: the name at column 13 isn't allowed here"),
  )

  expect Plan.load(first_release_plan.replace(was, now)) fails :damaged(text) and text == reason
}

test "a text that speaks of a plan that was never made is refused" {
  (was, now) = each(
    (`"failed_in":[1]`, `"failed_in":[3]`),
    (`"last_unlinked_plan":1`, `"last_unlinked_plan":3`),
    (`"last_plan":1`, `"last_plan":0`),
    (`"histories":{`, `"histories":{"never run":{},`),
    (`"open_plans":[2]`, `"open_plans":[0,2]`),
  )

  expect Planner.load(settings, first_release_planner.replace(was, now)) fails :damaged(_)
}

test "a plan whose durations add up to more than any Duration is loaded" {
  longest = Duration.from_seconds(Int.max_value())
  suite = List.filled_by(20, at => Check { name: "{at}", duration: longest })
  var planner = Planner(settings)
  plan = planner.plan(["db", "db"], suite)
  expect Plan.load(plan.save()).entries == plan.entries and plan.duration() == longest
}
