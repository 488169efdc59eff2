import random
import worthwhile { Check, Count, Decision, Outcome, Planner, Settings }
import ./helpers {
  decisions, fixed_budget, make_catches, minute_checks, run_change, settled_planner,
}

test "the budget goes to the checks that have failed after the same tags" {
  suite = minute_checks(["idle", "queries", "screens"])
  var planner = settled_planner(fixed_budget(1m), suite)
  _ = run_change(edit planner, ["db"], suite, ["queries"], full: true)
  _ = run_change(edit planner, ["ui"], suite, ["screens"], full: true)
  expect planner.plan(["db"], suite).to_run() == ["queries"]
  expect planner.plan(["ui", "ui", "unheard of"], suite).to_run() == ["screens"]
}

test "skipping a check doesn't make it look safer" {
  suite = minute_checks(["queries"])
  var planner = settled_planner(fixed_budget(0s), suite)
  _ = run_change(edit planner, ["db"], suite, ["queries"], full: true)
  risk = planner.risk("queries", ["db"])
  for _ in 0..20 {
    expect run_change(edit planner, ["db"], suite, []).skipped == ["queries"]
  }

  expect planner.risk("queries", ["db"]) == risk and risk is some(chance) and chance > 0.2
  expect planner.risk("unheard of", ["db"]) is none
}

test "a check that fails erratically loses to one that fails less often, for a reason" {
  suite = minute_checks(["erratic", "queries"])
  var planner = settled_planner(fixed_budget(1m), suite)
  for change in 0..210 {
    is_db = change % 5 == 0
    var broken = List<Text>()
    if change % 7 < 4 { broken.push("erratic") }
    if is_db and change % 3 == 0 { broken.push("queries") }
    _ = run_change(edit planner, [if is_db { "db" } else { "ui" }], suite, broken, full: true)
  }

  expect planner.plan(["db"], suite).to_run() == ["queries"]
}

test "an erratic check is discounted even if every change has a tag in common" {
  suite = minute_checks(["erratic", "queries", "screens"])
  var planner = settled_planner(fixed_budget(1m), suite)
  for change in 0..3000 {
    is_db = change % 2 == 0
    var broken = List<Text>()
    if change % 7 < 2 { broken.push("erratic") }
    if is_db and change % 11 < 8 { broken.push("queries") }
    if not is_db and change % 13 < 2 { broken.push("screens") }
    tags: List<Text> = ["src", if is_db { "db" } else { "ui" }]
    _ = run_change(edit planner, tags, suite, broken, full: change % 19 == 0)
  }

  expect planner.plan(["src", "ui"], suite).to_run() == ["screens"]
}

// Makes changes that have the tag "src" and one of five others. The check fails at one percentage
// after "0", and at another after the rest. Outside full runs, it has a result for each "0", and
// for one other change in `gap`.
fn live(edit planner: Planner, seed: Int, runs: Int, gap: Int, after_zero: Int, after_others: Int) {
  var rng = random.new(seed), left = runs
  while left > 0 {
    tag = rng.below(5)
    plan = planner.plan(["src", "{tag}"], minute_checks(["a"]))
    is_broken = rng.below(100) < if tag == 0 { after_zero } else { after_others }
    has_result = plan.is_full or tag == 0 or rng.below(gap) == 0
    var results = Map<Text, Outcome>()
    if has_result {
      results["a"] = if is_broken { :failed } else { :passed }
    }

    _ = planner.record(plan, results)
    left -= results.size
  }
}

test "noise is told from a link, however often the check runs now or used to" {
  seed = each(0..3)
  (full_run_every, gap): (Count?, Int) =
    each((some(20), 1), (some(20), 2), (some(20), 8), (none, 1))
  var erratic = Planner(Settings { min_budget: 1m, max_budget: 1m, full_run_every })
  if each(false, true) {
    _ = run_change(edit erratic, ["src"], minute_checks(["a"]), ["a"], full: true)
    live(edit erratic, seed, runs: 500, gap: 20, after_zero: 0, after_others: 0)
  }

  var linked = copy erratic
  live(edit erratic, seed, runs: 2000, gap: gap, after_zero: 30, after_others: 30)
  live(edit linked, seed, runs: 2000, gap: gap, after_zero: 30, after_others: 0)
  expect erratic.risk("a", ["src", "0"]) is some(risk) and risk < 0.1
  expect linked.risk("a", ["src", "0"]) is some(real) and real > 0.15
}

test "a link isn't taken for noise for the runs that it brought about itself" {
  suite = minute_checks(["queries"])
  var planner = settled_planner(fixed_budget(1m), suite)
  for _ in 0..200 {
    _ = run_change(edit planner, ["db"], suite, ["queries"])
    _ = run_change(edit planner, ["ui"], [], [])
  }

  expect planner.risk("queries", ["db"]) is some(risk) and risk > 0.9
}

test "checks that always fail together leave room for one that fails by itself" {
  suite = minute_checks(["twin 1", "twin 2", "twin 3", "loner"])
  var planner = settled_planner(fixed_budget(2m), suite)
  teach_twins(edit planner, suite, ["twin 1", "twin 2", "twin 3"])
  expect planner.plan(["db"], suite).to_run() == ["twin 1", "loner"]
}

// After "db", the twins fail together twice as often as the loner fails by itself.
fn teach_twins(edit planner: Planner, suite: [Check], twins: [Text]) {
  for _ in 0..8 {
    for _ in 0..2 {
      _ = run_change(edit planner, ["db"], suite, twins, full: true)
    }

    _ = run_change(edit planner, ["db"], suite, ["loner"], full: true)
    for _ in 0..3 { _ = run_change(edit planner, ["ui"], suite, [], full: true) }
  }
}

test "a required check stands in for those that fail with it" {
  var suite = minute_checks(["twin 1", "twin 2", "loner"])
  suite[0].is_required = true
  var planner = settled_planner(fixed_budget(2m), suite)
  teach_twins(edit planner, suite, ["twin 1", "twin 2"])
  left_out: Decision = each(:skipped, :audited)
  expect decisions(planner.plan(["db"], suite, full: left_out is :audited))
    == [:required, left_out, :chosen]
}

test "an overdue check stands in for those that fail with it" {
  // The first twin is the slower, so the ranking wouldn't have started with it.
  var suite = minute_checks(["twin 1", "twin 2", "loner"])
  suite[0].duration = 2m
  var planner = settled_planner(fixed_budget(3m), suite)
  teach_twins(edit planner, suite, ["twin 1", "twin 2"])
  for _ in 0..30 { _ = run_change(edit planner, [], suite[1..], [], full: true) }
  expect decisions(planner.plan(["db"], suite)) == [:overdue, :skipped, :chosen]
}

test "a check that's too long for the time that's left stands in for no other" {
  // The first twin would fit the whole budget, and would then push the second behind the loner.
  suite = [
    Check { name: "twin 1", duration: 61s },
    Check { name: "twin 2", duration: 1m },
    Check { name: "loner", duration: 1m },
  ]

  var planner = settled_planner(fixed_budget(10m), suite)
  for _ in 0..4 {
    _ = run_change(edit planner, ["db"], suite, ["twin 1"], full: true)
  }

  teach_twins(edit planner, suite, ["twin 1", "twin 2"])
  build = Check { name: "build", duration: 9m, is_required: each(false, true) }
  expect planner.plan(["db"], [build] + suite).to_run() == ["build", "twin 2"]
}

test "the ranking is for the budget of the moment, and not its upper bound" {
  suite = [Check { name: "quick", duration: 1s }, Check { name: "slow", duration: 1m }]
  var planner =
    settled_planner(Settings { min_budget: 1m, max_budget: 2m, full_run_every: none }, suite)
  _ = run_change(edit planner, ["db"], suite, ["quick"], full: true)
  for _ in 0..20 {
    _ = run_change(edit planner, ["db"], suite, ["slow"], full: true)
  }

  make_catches(edit planner, 16)

  // With room for both, the quick one would go first, and then leave none for the riskier.
  expect planner.budget() == 1m and planner.plan(["db"], suite).to_run() == ["slow"]
}

test "the time goes to the most risk per second" {
  suite = [
    Check { name: "slow", duration: 1h },
    Check { name: "quick 1", duration: 30m },
    Check { name: "quick 2", duration: 30m },
  ]

  var planner = settled_planner(fixed_budget(1h), suite)
  for _ in 0..10 {
    for broken in ["quick 1", "quick 2", "slow", "quick 1", "slow", "quick 2", "slow"] {
      _ = run_change(edit planner, ["db"], suite, [broken], full: true)
      _ = run_change(edit planner, ["ui"], suite, [], full: true)
    }
  }

  expect planner.plan(["db"], suite).to_run() == ["quick 1", "quick 2"]
}

test "a new check doesn't keep those after it from being ranked" {
  suite = minute_checks(["added", "idle", "queries"])
  var planner = settled_planner(fixed_budget(2m), suite[1..])
  _ = run_change(edit planner, ["db"], suite[1..], ["queries"], full: true)
  expect decisions(planner.plan(["db"], suite)) == [:new, :skipped, :chosen]
}

test "any of a change's tags brings in the checks that it's linked to" {
  suite = minute_checks(["idle", "queries"])
  var planner = settled_planner(fixed_budget(1m), suite)
  _ = run_change(edit planner, ["docs", "db"], suite, ["queries"], full: true)
  for _ in 0..20 {
    _ = run_change(edit planner, ["docs"], suite, [], full: true)
  }

  expect planner.risk("queries", ["docs", "db"]) == planner.risk("queries", ["db"])
  expect planner.plan(["unheard of", "db"], suite).to_run() == ["queries"]
}

fn is_linked(planner: Planner, tag: Text) -> Bool {
  planner.risk("queries", [tag]) != planner.risk("queries", [])
}

test "max_links sets the widest change that adds links, and how many are kept" {
  (settings, most) = each(
    (Settings { min_budget: 0s, max_budget: 0s, max_links: 2 }, 2),
    (Settings { min_budget: 0s, max_budget: 0s }, 100),
    (Settings { min_budget: 0s, max_budget: 0s, max_links: 150 }, 150),
  )

  suite = minute_checks(["queries"])
  tags = List.filled_by(most + 1, at => "file {at}")
  var planner = settled_planner(settings, suite)
  _ = run_change(edit planner, tags, suite, ["queries"], full: true)
  expect not tags.any(tag => is_linked(planner, tag))

  _ = run_change(edit planner, tags[..most], suite, ["queries"], full: true)
  expect tags.filter(tag => is_linked(planner, tag)) == tags[..most]

  _ = run_change(edit planner, tags[most..], suite, ["queries"], full: true)
  expect tags.filter(tag => is_linked(planner, tag)) == tags[1..]
}

test "a wide change that fails twice doesn't stop the check from learning for good" {
  suite = minute_checks(["idle", "queries"])
  var planner = settled_planner(fixed_budget(1m), suite)
  files = List.filled_by(100, at => "file {at}")
  for _ in 0..2 {
    _ = run_change(edit planner, files, suite, ["queries"], full: true)
  }

  for _ in 0..10 {
    _ = run_change(edit planner, ["db"], suite, ["queries"], full: true)
    for _ in 0..4 { _ = run_change(edit planner, ["ui"], suite, [], full: true) }
  }

  expect planner.risk("queries", ["db"]) is some(risk) and risk > 0.5
  expect planner.plan(["db"], suite).to_run() == ["queries"]
}
