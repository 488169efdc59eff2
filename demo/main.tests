import random
import worthwhile { Check }

// Scores a planner with a fixed budget of about a fifth of the checks' time, once it has learned.
fn settled_score(seed: Int, sees_tags: Bool) -> Score {
  var project = Project(modules: 8, seed: seed)
  var planner = Planner(Settings { min_budget: 2m, max_budget: 2m }), score = Score {}
  for number in 0..2000 {
    change = project.next_change()
    plan = planner.plan(if sees_tags { change.tags[..] } else { [] }, project.checks)
    report = planner.record(plan, Map.of(plan.to_run(), name => (name, run_check(name, change))))
    if number >= 1000 and not change.broken.is_empty() {
      score.broken += 1
      if report.verdict is not :failed { score.missed += 1 }
    }
  }

  score
}

test "knowing the tags at least halves the misses" {
  set_time_limit(120s)
  seed = each(0..3)
  expect settled_score(seed, true).missed * 2 < settled_score(seed, false).missed
}

test "the budget settles between its bounds, with the true miss rate near its target" {
  set_time_limit(120s)
  var project = Project(modules: 8, seed: each(0..3))
  var planner = Planner(Settings { min_budget: 30s, max_budget: 10m, target_miss_percent: 10 })
  _ = work(edit planner, edit project, 2000)
  score = work(edit planner, edit project, 6000)
  expect score.broken / 20 < score.missed < score.broken / 5
  expect 1m < score.time / 6000 < 5m
}

test "a required check that fails for no reason doesn't let broken changes through" {
  set_time_limit(120s)
  seed = each(0..3)
  percent_failing = each(50, 100)
  var project = Project(modules: 8, seed: seed), rng = random.new(seed), score = Score {}
  var planner = Planner(Settings { min_budget: 30s, max_budget: 10m, target_miss_percent: 10 })
  checks = project.checks + [Check { name: "bad", duration: 1s, is_required: true }]
  for number in 0..8000 {
    change = project.next_change()
    plan = planner.plan(change.tags, checks)
    var results = Map.of(plan.to_run(), name => (name, run_check(name, change)))
    if rng.below(100) < percent_failing { results["bad"] = :failed }
    report = planner.record(plan, results)
    if number < 2000 { continue }
    if change.broken.is_empty() {
      expect report.finding is not :caught
    } else {
      score.broken += 1
      if report.failed.all(name => name == "bad") { score.missed += 1 }
    }
  }

  expect score.missed < score.broken / 5
}
