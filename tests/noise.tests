// A check that fails whatever the change is discounted, even if it has links to every change. One
// that only fails after certain tags isn't, even if most changes have them.

import random
import worthwhile { Count, Outcome, Planner, Settings }
import ./helpers {
  broken_if, fixed_budget, got_through, minute_checks, numbered_checks, run_change, settled_planner,
}

const settings = Settings { min_budget: 1m, max_budget: 1m }

test "a check that fails erratically loses to one that fails less often, for a reason" {
  suite = minute_checks(["erratic", "queries"])
  var planner = settled_planner(fixed_budget(1m), suite)
  for change in 0..210 {
    is_db = change % 5 == 0
    var broken = List<Text>()
    if change % 7 < 4 { broken.push("erratic") }
    if is_db and change % 3 == 0 { broken.push("queries") }
    _ = run_change(edit planner, [if is_db { "db" } else { "ui" }], suite, broken, full: true)
  }

  expect planner.plan(["db"], suite).to_run() == ["queries"]
}

test "an erratic check is discounted even if every change has a tag in common" {
  suite = minute_checks(["erratic", "queries", "screens"])
  var planner = settled_planner(fixed_budget(1m), suite)
  for change in 0..3000 {
    is_db = change % 2 == 0
    var broken = List<Text>()
    if change % 7 < 2 { broken.push("erratic") }
    if is_db and change % 11 < 8 { broken.push("queries") }
    if not is_db and change % 13 < 2 { broken.push("screens") }
    tags: List<Text> = ["src", if is_db { "db" } else { "ui" }]
    _ = run_change(edit planner, tags, suite, broken, full: change % 19 == 0)
  }

  expect planner.plan(["src", "ui"], suite).to_run() == ["screens"]
}

// Makes changes that have the tag "src" and one of five others. The check fails at one percentage
// after "0", and at another after the rest. Outside full runs, it has a result for each "0", and
// for one other change in `gap`.
fn live(edit planner: Planner, seed: Int, runs: Int, gap: Int, after_zero: Int, after_others: Int) {
  var rng = random.new(seed), left = runs
  while left > 0 {
    tag = rng.below(5)
    plan = planner.plan(["src", "{tag}"], minute_checks(["a"]))
    is_broken = rng.below(100) < if tag == 0 { after_zero } else { after_others }
    has_result = plan.is_full or tag == 0 or rng.below(gap) == 0
    var results = Map<Text, Outcome>()
    if has_result {
      results["a"] = if is_broken { :failed } else { :passed }
    }

    _ = planner.record(plan, results)
    left -= results.size
  }
}

test "noise is told from a link, however often the check runs now or used to" {
  seed = each(0..3)
  (full_run_every, gap): (Count?, Int) =
    each((some(20), 1), (some(20), 2), (some(20), 8), (none, 1))
  var erratic = Planner(Settings { min_budget: 1m, max_budget: 1m, full_run_every })
  if each(false, true) {
    _ = run_change(edit erratic, ["src"], minute_checks(["a"]), ["a"], full: true)
    live(edit erratic, seed, runs: 500, gap: 20, after_zero: 0, after_others: 0)
  }

  var linked = copy erratic
  live(edit erratic, seed, runs: 2000, gap: gap, after_zero: 30, after_others: 30)
  live(edit linked, seed, runs: 2000, gap: gap, after_zero: 30, after_others: 0)
  expect erratic.risk("a", ["src", "0"]) is some(risk) and risk < 0.1
  expect linked.risk("a", ["src", "0"]) is some(real) and real > 0.15
}

test "a link isn't taken for noise for the runs that it brought about itself" {
  suite = minute_checks(["queries"])
  var planner = settled_planner(fixed_budget(1m), suite)
  for _ in 0..200 {
    _ = run_change(edit planner, ["db"], suite, ["queries"])
    _ = run_change(edit planner, ["ui"], [], [])
  }

  expect planner.risk("queries", ["db"]) is some(risk) and risk > 0.9
}

test "a check that fails at random is discounted, even if every change is tagged src" {
  var planner = Planner(settings), rng = random.new(each(0..5))
  has_modules = each(false, true)
  changes: List<List<Text>> =
    List.filled_by(5, at => if has_modules { ["src", "m{at}"] } else { ["src"] })
  for number in 0..2000 {
    broken = broken_if(rng.below(100) < 30, "c0")
    _ = run_change(edit planner, changes[number % 5], numbered_checks(1), broken)
  }

  for tags in changes { expect planner.risk("c0", tags) is some(risk) and risk < 0.1 }
}

test "a sound check keeps its link when four changes in five have the tag" {
  starts_with_full_runs = each(false, true)
  suite = numbered_checks(10)
  var planner = Planner(settings), src_changes = 0, missed = 0
  for number in 0..10_000 {
    is_src = number % 5 < 4
    if is_src { src_changes += 1 }
    tag = if is_src { "src" } else { "docs" }
    broken = broken_if(is_src and src_changes % 20 == 0, "c5")
    full = starts_with_full_runs and number < 2000
    report = run_change(edit planner, [tag], suite, broken, full)
    if got_through(report, broken) and number >= 2000 { missed += 1 }
  }

  expect planner.risk("c5", ["src"]) is some(risk) and 0.03 < risk < 0.08
  expect planner.risk("c5", ["docs"]) is some(other) and other < 0.01
  expect missed <= 16
}

test "a sound check keeps its link through long spells of work on its module" {
  suite = numbered_checks(20)
  var planner = Planner(Settings { min_budget: 3m, max_budget: 3m }), missed = 0
  for number in 0..12_000 {
    module = number / 200 % 5
    broken = broken_if(number % 20 == 19, "c{module}")
    full = number < 2000
    report = run_change(edit planner, ["m{module}"], suite, broken, full)
    if got_through(report, broken) and not full { missed += 1 }
  }

  expect missed <= 25
}

test "a nightly full run with all of the day's tags doesn't make sound checks look erratic" {
  suite = numbered_checks(5)
  modules = List.filled_by(5, at => "m{at}")
  var planner = Planner(fixed_budget(1m)), missed = 0
  for day in 0..200 {
    for round in 0..4 {
      for at, module in modules {
        broken = broken_if(round % 2 == 0, "c{at}")
        report = run_change(edit planner, [module], suite, broken)
        if got_through(report, broken) and day >= 10 { missed += 1 }
      }
    }

    _ = run_change(edit planner, modules, suite, [], full: true)
  }

  for at, module in modules {
    expect planner.risk("c{at}", [module]) is some(risk) and 0.3 < risk < 0.5
  }

  expect missed <= 19
}

test "when one link is taken for noise, what was seen without the other is forgotten" {
  (rounds, after_db, after_ui) = each((40, "0.922", "0.447"), (100, "0.354", "0.049"))
  suite = minute_checks(["a"])
  var planner = Planner(fixed_budget(1m))
  for _ in 0..300 { _ = run_change(edit planner, [], suite, []) }
  for round in 1..=rounds {
    _ = run_change(edit planner, ["db"], suite, ["a"])
    _ = run_change(edit planner, ["ui"], suite, broken_if(round % 2 == 1, "a"))
  }

  expect planner.risk("a", ["db"]) is some(db) and db.to_fixed(3) == after_db
  expect planner.risk("a", ["ui"]) is some(ui) and ui.to_fixed(3) == after_ui
}

test "a change with no results brings a link back at the next result, even across a save" {
  has_other_change = each(false, true)
  suite = minute_checks(["a"])
  var planner = Planner(fixed_budget(1m))
  for _ in 0..500 { _ = run_change(edit planner, ["db"], suite, ["a"]) }
  before = planner.risk("a", ["db"])
  expect before is some(low) and low < 0.1
  if has_other_change { _ = planner.record(planner.plan(["ui"], suite), Map()) }
  expect planner.risk("a", ["db"]) == before

  planner = Planner.load(fixed_budget(1m), planner.save())
  _ = run_change(edit planner, ["db"], suite, ["a"])
  expect planner.risk("a", ["db"]) is some(risk)
    and if has_other_change { risk > 0.99 } else { risk < 0.1 }
}
