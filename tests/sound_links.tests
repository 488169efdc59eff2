// A check that only fails after certain tags has to be run after them, whatever the mix of changes.

import worthwhile { Planner, Settings }
import ./helpers { broken_if, gets_through, numbered_checks }

const settings = Settings { min_budget: 1m, max_budget: 1m }

test "a sound check keeps its link when four changes in five have the tag" {
  starts_with_full_runs = each(false, true)
  suite = numbered_checks(10)
  var planner = Planner(settings), src_changes = 0, missed = 0
  for number in 0..10_000 {
    is_src = number % 5 < 4
    if is_src { src_changes += 1 }
    tag = if is_src { "src" } else { "docs" }
    broken = broken_if(is_src and src_changes % 20 == 0, "c5")
    full = starts_with_full_runs and number < 2000
    if gets_through(edit planner, [tag], suite, broken, full) and number >= 2000 { missed += 1 }
  }

  expect planner.risk("c5", ["src"]) is some(risk) and 0.03 < risk < 0.08
  expect planner.risk("c5", ["docs"]) is some(other) and other < 0.01
  expect missed <= 16
}

test "a sound check keeps its link through long spells of work on its module" {
  suite = numbered_checks(20)
  var planner = Planner(Settings { min_budget: 3m, max_budget: 3m }), missed = 0
  for number in 0..12_000 {
    module = number / 200 % 5
    broken = broken_if(number % 20 == 19, "c{module}")
    full = number < 2000
    if gets_through(edit planner, ["m{module}"], suite, broken, full) and not full { missed += 1 }
  }

  expect missed <= 25
}

test "a nightly full run with all of the day's tags doesn't make sound checks look erratic" {
  suite = numbered_checks(5)
  modules = List.filled_by(5, at => "m{at}")
  var planner = Planner(Settings { ..settings, full_run_every: none }), missed = 0
  for day in 0..200 {
    for round in 0..4 {
      for at, module in modules {
        broken = broken_if(round % 2 == 0, "c{at}")
        if gets_through(edit planner, [module], suite, broken) and day >= 10 { missed += 1 }
      }
    }

    _ = gets_through(edit planner, modules, suite, [], full: true)
  }

  for at, module in modules {
    expect planner.risk("c{at}", [module]) is some(risk) and 0.3 < risk < 0.5
  }

  expect missed <= 19
}
