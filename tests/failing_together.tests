// However many checks always fail together, they leave room for one that fails by itself.

import random
import worthwhile { Check, Decision, Planner, Settings }
import ./helpers {
  broken_if, decisions, fixed_budget, got_through, minute_checks, run_change, settled_planner,
}

// After "db", the twins fail together twice as often as the loner fails by itself.
fn teach_twins(edit planner: Planner, suite: [Check], twins: [Text]) {
  for _ in 0..8 {
    for _ in 0..2 {
      _ = run_change(edit planner, ["db"], suite, twins, full: true)
    }

    _ = run_change(edit planner, ["db"], suite, ["loner"], full: true)
    for _ in 0..3 { _ = run_change(edit planner, ["ui"], suite, [], full: true) }
  }
}

test "checks that always fail together leave room for one that fails by itself" {
  suite = minute_checks(["twin 1", "twin 2", "twin 3", "loner"])
  var planner = settled_planner(fixed_budget(2m), suite)
  teach_twins(edit planner, suite, ["twin 1", "twin 2", "twin 3"])
  expect planner.plan(["db"], suite).to_run() == ["twin 1", "loner"]
}

test "a required check stands in for those that fail with it" {
  var suite = minute_checks(["twin 1", "twin 2", "loner"])
  suite[0].is_required = true
  var planner = settled_planner(fixed_budget(2m), suite)
  teach_twins(edit planner, suite, ["twin 1", "twin 2"])
  left_out: Decision = each(:skipped, :audited)
  expect decisions(planner.plan(["db"], suite, full: left_out is :audited))
    == [:required, left_out, :chosen]
}

test "an overdue check stands in for those that fail with it" {
  // The first twin is the slower, so the ranking wouldn't have started with it.
  var suite = minute_checks(["twin 1", "twin 2", "loner"])
  suite[0].duration = 2m
  var planner = settled_planner(fixed_budget(3m), suite)
  teach_twins(edit planner, suite, ["twin 1", "twin 2"])
  for _ in 0..30 { _ = run_change(edit planner, [], suite[1..], [], full: true) }
  expect decisions(planner.plan(["db"], suite)) == [:overdue, :skipped, :chosen]
}

test "a check that's too long for the time that's left stands in for no other" {
  // The first twin would fit the whole budget, and would then push the second behind the loner.
  suite = [
    Check { name: "twin 1", duration: 61s },
    Check { name: "twin 2", duration: 1m },
    Check { name: "loner", duration: 1m },
  ]

  var planner = settled_planner(fixed_budget(10m), suite)
  for _ in 0..4 {
    _ = run_change(edit planner, ["db"], suite, ["twin 1"], full: true)
  }

  teach_twins(edit planner, suite, ["twin 1", "twin 2"])
  build = Check { name: "build", duration: 9m, is_required: each(false, true) }
  expect planner.plan(["db"], [build] + suite).to_run() == ["build", "twin 2"]
}

fn cases(count: Int) -> List<Text> { List.filled_by(count, at => "case {at}") }

fn suite_of(twins: [Text], each_twin: Duration, migrate: Duration) -> List<Check> {
  twins.map(name => Check { name, duration: each_twin })
    + [Check { name: "migrate", duration: migrate }]
}

test "twenty cases that fail together don't crowd out a migration" {
  twins = cases(20)
  suite = suite_of(twins, 1s, 30s)
  var planner = Planner(Settings { min_budget: 40s, max_budget: 40s }), missed = 0
  for round in 0..1000 {
    expect run_change(edit planner, ["db"], suite, twins).verdict is :failed or round < 100
    report = run_change(edit planner, ["db"], suite, ["migrate"])
    if got_through(report, ["migrate"]) and round >= 100 { missed += 1 }
    for _ in 0..3 { _ = run_change(edit planner, ["docs"], suite, []) }
  }

  expect missed <= 45
}

test "nor do two hundred, when the changes come at random" {
  set_time_limit(120s)
  twins = cases(200)
  suite = suite_of(twins, 2s, 2m)
  var planner = Planner(Settings { min_budget: 5m, max_budget: 5m }), rng = random.new(each(0..2))
  var twins_missed = List<Bool>(), migrate_missed = List<Bool>()
  for number in 0..8000 {
    is_db = rng.below(10) < 4
    tenth = rng.below(10)
    breaks_twins = is_db and tenth == 0
    broken = if breaks_twins { twins } else { broken_if(is_db and tenth == 1, "migrate") }
    tag = if is_db { "db" } else { "docs" }
    report = run_change(edit planner, [tag], suite, broken, full: number < 1000)
    if number < 1000 or broken.is_empty() { continue }
    is_missed = got_through(report, broken)
    if breaks_twins { twins_missed.push(is_missed) } else { migrate_missed.push(is_missed) }
  }

  for missed in [twins_missed, migrate_missed] {
    expect missed.count(is_missed => is_missed) * 20 <= missed.size
  }
}
