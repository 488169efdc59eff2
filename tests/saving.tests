import worthwhile { Check, Finding, MissRate, Outcome, Plan, Planner, Settings }
import ./helpers { fixed_budget, make_catches, minute_checks, results_of, run_change }

const settings = Settings { min_budget: 1m, max_budget: 2m, full_run_every: 2 }

// A planner with links, a miss rate and a budget that has moved.
fn used_planner(suite: [Check]) -> Planner {
  var planner = Planner(settings)
  for _ in 0..40 {
    _ = run_change(edit planner, ["ui"], suite, [])
    _ = run_change(edit planner, ["db"], suite, ["c"])
  }

  make_catches(edit planner, 20)
  planner
}

test "a planner and its open plan carry on after being saved" {
  suite = minute_checks(["a", "b", "c"])
  var planner = used_planner(suite)
  plan = planner.plan(["db"], suite)
  var loaded = Planner.load(settings, planner.save())
  results = results_of(plan, ["c"])
  expect loaded.record(Plan.load(plan.save()), results) == planner.record(plan, results)
  expect loaded.plan(["db"], suite).save() == planner.plan(["db"], suite).save()
  expect loaded.save() == planner.save() and loaded.budget() < 2m
}

test "any duration is saved exactly" (duration: Duration) {
  var planner = Planner(Settings { min_budget: 0s, max_budget: duration.abs() })
  plan = planner.plan([], [Check { name: "a", duration: duration.abs() }])
  expect Plan.load(plan.save()).duration() == duration.abs()
  expect Planner.load(planner.settings, planner.save()).budget() == duration.abs()
}

test "new settings apply to a loaded planner" {
  saved = used_planner(minute_checks(["a", "b", "c"])).save()
  loaded = Planner.load(Settings { min_budget: 5m, max_budget: 9m, miss_window: 2 }, saved)
  expect loaded.budget() == 5m and loaded.miss_rate() == MissRate { missed: 0, out_of: 2 }
}

test "a loaded budget is brought to the nearer of its new bounds" {
  saved = Planner(settings).save()
  expect Planner.load(Settings { min_budget: 10s, max_budget: 20s }, saved).budget() == 20s
  expect Planner.load(Settings { min_budget: 10s, max_budget: 1h }, saved).budget() == 2m
}

test "a check keeps the links over a lower max_links until its next result" {
  suite = minute_checks(["a"])
  var planner = Planner(fixed_budget(1m))
  for _ in 0..100 { _ = run_change(edit planner, [], suite, []) }
  for tag in ["x", "y", "z"] { _ = run_change(edit planner, [tag], suite, ["a"]) }
  var loaded = Planner.load(Settings { ..fixed_budget(1m), max_links: 1 }, planner.save())
  for tag in ["x", "y", "z"] {
    expect loaded.risk("a", [tag]) is some(risk) and risk > 0.2 and planner.risk("a", [tag]) == risk
  }

  _ = run_change(edit loaded, [], suite, [])
  expect loaded.risk("a", ["z"]) is some(kept) and kept > 0.2
  for tag in ["x", "y"] { expect loaded.risk("a", [tag]) is some(risk) and risk < 0.01 }
}

test "a damaged text is refused" {
  saved = used_planner(minute_checks(["a", "b", "c"])).save()
  damaged: Text = each(
    "",
    "\{}",
    saved[..saved.size - 1],
    saved.replace(`"plans_made":100`, `"plans_made":3`),
    saved.replace(`"open_plans":[]`, `"open_plans":[101]`),
    saved.replace(`"fingerprints":[]`, `"fingerprints":[[100,"0"]]`),
    saved.replace(`"first_plans":{"a":1`, `"first_plans":{"a":101`),
    saved.replace(`"plans_made"`, `"owner":1,"plans_made"`),
    saved.replace(`"full_results":0`, `"full_results":1048576`),
    saved.replace(`"failures":0`, `"failures":99999`),
  )

  expect Planner.load(settings, damaged) fails :damaged(_)
  expect Plan.load(saved) fails :damaged(_)
}

// A plan that chooses "a" and skips "b", as the first release saved it.
const saved_plan = `{"number":2,"tags":["db"],"budget":120,"is_full":false,"entries":[`
  + `{"name":"a","duration":120,"decision":"chosen"},`
  + `{"name":"b","duration":60,"decision":"skipped"}]}`

test "a plan that no planner could have made is refused" {
  expect Plan.load(saved_plan).to_run() == ["a"]
  (was, now, reason) = each(
    (`"name":"b"`, `"name":"a"`, "it has two checks with one name"),
    (`"duration":120`, `"duration":-120`, "it has a negative time"),
    (`"budget":120`, `"budget":-120`, "it has a negative time"),
    (`"is_full":false`, `"is_full":true`, "it's a full run, but skips a check"),
    ("skipped", "audited", "it audits a check, but isn't a full run"),
    ("skipped", "chosen", "its chosen checks overrun its budget"),
    ("chosen", "skipped", "it leaves out a check that fits its budget"),
    (`"number":2`, `"number":0`, "plans are numbered from 1"),
    (`["db"]`, `["db","db"]`, "it has a tag twice"),
    (`"number":2`, `"number":2,"owner":1`, "line 1: the name at column 13 isn't allowed here"),
  )

  expect Plan.load(saved_plan.replace(was, now)) fails :damaged(text) and text == reason
}

// The planner that's waiting for that plan, as the first release saved it.
const saved_planner = `{"plans_made":2,"open_plans":[2],"histories":{"a":{"last_plan":1,`
  + `"failed_in":[1],"links":{"db":{"with_tag":{"runs":1000,"failures":1000},`
  + `"without_tag":{"runs":0,"failures":0}}},"strays":{"runs":1000,"failures":1000},`
  + `"last_unlinked_plan":1,"linked_runs":0,"flakes":{"runs":1000,"failures":0}},`
  + `"b":{"last_plan":1,"failed_in":[],"links":{},"strays":{"runs":1000,"failures":0},`
  + `"last_unlinked_plan":1,"linked_runs":0,"flakes":{"runs":1000,"failures":0}}},`
  + `"gauge":{"budget":120,"misses":[]}}`

test "a text that speaks of a plan that was never made is refused" {
  (was, now) = each(
    (`"failed_in":[1]`, `"failed_in":[3]`),
    (`"last_unlinked_plan":1`, `"last_unlinked_plan":3`),
    (`"last_plan":1`, `"last_plan":0`),
    (`"histories":{`, `"histories":{"never run":{},`),
    (`"open_plans":[2]`, `"open_plans":[0,2]`),
  )

  expect Planner.load(settings, saved_planner.replace(was, now)) fails :damaged(_)
}

// If this fails, an upgrade would strand the plans that users have open.
test "a plan that an earlier release left open is recorded once, with or without a fingerprint" {
  fingerprints = each("", `"fingerprints":[[2,"871d025efcd6d99f"]],`)
  var planner =
    Planner.load(settings, saved_planner.replace(`"histories"`, fingerprints + `"histories"`))
  plan = Plan.load(saved_plan)
  expect planner.record(plan, results_of(plan, [])).verdict == :passed_with_skips
  expect planner.record(plan, results_of(plan, [])) fails :plan_not_open(2)
}

test "a check that an earlier release knew goes on being learned about, until it's forgotten" {
  var planner = Planner.load(settings, saved_planner)
  plan = Plan.load(saved_plan)
  planner.retain(name => name == "b")
  _ = planner.record(plan, Map.of_pairs([("a", Outcome.failed), ("b", Outcome.failed)]))
  expect planner.risk("a", ["db"]) is none and planner.risk("b", ["db"]) == 1.0 / 3.0
}

// A planner with a link, and its open plan, as the release that added riskiest_first saved them.
const linked_planner = `{"plans_made":16,"open_plans":[16],"fingerprints":[[16,`
  + `"14f7b238c3ba2237"]],"histories":{"idle":{"last_plan":15,"failed_in":[],"full_results":0,`
  + `"links":{},"strays":{"runs":14648,"failures":0},"last_unlinked_plan":15,"linked_runs":0,`
  + `"linked_full_runs":0,"flakes":{"runs":14648,"failures":0}},"queries":{"last_plan":15,`
  + `"failed_in":[3,6,9,12,15],"full_results":4681,"links":{"db":{"with_tag":{"runs":4965,`
  + `"failures":4965},"without_tag":{"runs":9847,"failures":0}}},"strays":{"runs":10814,`
  + `"failures":968},"last_unlinked_plan":14,"linked_runs":1,"linked_full_runs":1,`
  + `"flakes":{"runs":14648,"failures":0}}},"first_plans":{"idle":1,"queries":1},`
  + `"gauge":{"budget":60,"misses":[true,false,false]}}`

const linked_plan = `{"number":16,"tags":["db"],"budget":60,"is_full":false,`
  + `"entries":[{"name":"idle","duration":60,"decision":"skipped"},{"name":"queries",`
  + `"duration":60,"decision":"chosen"}]}`

test "a planner that an earlier release taught keeps its links and its open plan" {
  var planner = Planner.load(Settings { min_budget: 1m, max_budget: 1m }, linked_planner)
  plan = Plan.load(linked_plan)
  expect planner.risk("queries", ["db"]) == 0.7128499641062455
  expect plan.to_run() == ["queries"]
  expect planner.record(plan, results_of(plan, ["queries"])).verdict == :failed
  expect planner.risk("queries", ["db"]) is some(risk) and risk > 0.74
}

test "no check is suspect in an earlier release's text, however often it has failed" {
  text = saved_planner
    .replace(`"plans_made":2`, `"plans_made":4`)
    .replace(`"last_plan":1,"failed_in":[1]`, `"last_plan":4,"failed_in":[1,3,4]`)

  var planner = Planner.load(settings, text)
  for finding in [Finding.caught, :caught, :caught, :inconclusive] {
    expect run_change(edit planner, [], minute_checks(["a"]), ["a"], full: true).finding == finding
  }
}

test "a plan whose durations add up to more than any Duration is loaded" {
  longest = Duration.from_seconds(Int.max_value())
  suite = List.filled_by(20, at => Check { name: "{at}", duration: longest })
  var planner = Planner(settings)
  plan = planner.plan(["db", "db"], suite)
  expect Plan.load(plan.save()).entries == plan.entries and plan.duration() == longest
}
