// However many checks always fail together, they leave room for one that fails by itself.

import random
import worthwhile { Check, Planner, Settings }
import ./helpers { broken_if, got_through, run_change }

fn cases(count: Int) -> List<Text> { List.filled_by(count, at => "case {at}") }

fn suite_of(twins: [Text], each_twin: Duration, migrate: Duration) -> List<Check> {
  twins.map(name => Check { name, duration: each_twin })
    + [Check { name: "migrate", duration: migrate }]
}

test "twenty cases that fail together don't crowd out a migration" {
  twins = cases(20)
  suite = suite_of(twins, 1s, 30s)
  var planner = Planner(Settings { min_budget: 40s, max_budget: 40s }), missed = 0
  for round in 0..1000 {
    expect run_change(edit planner, ["db"], suite, twins).verdict is :failed or round < 100
    report = run_change(edit planner, ["db"], suite, ["migrate"])
    if got_through(report, ["migrate"]) and round >= 100 { missed += 1 }
    for _ in 0..3 { _ = run_change(edit planner, ["docs"], suite, []) }
  }

  expect missed <= 45
}

test "nor do two hundred, when the changes come at random" {
  set_time_limit(120s)
  twins = cases(200)
  suite = suite_of(twins, 2s, 2m)
  var planner = Planner(Settings { min_budget: 5m, max_budget: 5m }), rng = random.new(each(0..2))
  var twins_missed = List<Bool>(), migrate_missed = List<Bool>()
  for number in 0..8000 {
    is_db = rng.below(10) < 4
    tenth = rng.below(10)
    breaks_twins = is_db and tenth == 0
    broken = if breaks_twins { twins } else { broken_if(is_db and tenth == 1, "migrate") }
    tag = if is_db { "db" } else { "docs" }
    report = run_change(edit planner, [tag], suite, broken, full: number < 1000)
    if number < 1000 or broken.is_empty() { continue }
    is_missed = got_through(report, broken)
    if breaks_twins { twins_missed.push(is_missed) } else { migrate_missed.push(is_missed) }
  }

  for missed in [twins_missed, migrate_missed] {
    expect missed.count(is_missed => is_missed) * 20 <= missed.size
  }
}
