// A check that fails whatever the change is discounted, even if it has links to every change.

import worthwhile { Planner }
import ./helpers { broken_if, fixed_budget, minute_checks, run_change }

test "when one link is taken for noise, what was seen without the other is forgotten" {
  (rounds, after_db, after_ui) = each((40, "0.922", "0.447"), (100, "0.354", "0.049"))
  suite = minute_checks(["a"])
  var planner = Planner(fixed_budget(1m))
  for _ in 0..300 { _ = run_change(edit planner, [], suite, []) }
  for round in 1..=rounds {
    _ = run_change(edit planner, ["db"], suite, ["a"])
    _ = run_change(edit planner, ["ui"], suite, broken_if(round % 2 == 1, "a"))
  }

  expect planner.risk("a", ["db"]) is some(db) and db.to_fixed(3) == after_db
  expect planner.risk("a", ["ui"]) is some(ui) and ui.to_fixed(3) == after_ui
}

test "a change with no results brings a link back at the next result, even across a save" {
  has_other_change = each(false, true)
  suite = minute_checks(["a"])
  var planner = Planner(fixed_budget(1m))
  for _ in 0..500 { _ = run_change(edit planner, ["db"], suite, ["a"]) }
  before = planner.risk("a", ["db"])
  expect before is some(low) and low < 0.1
  if has_other_change { _ = planner.record(planner.plan(["ui"], suite), Map()) }
  expect planner.risk("a", ["db"]) == before

  planner = Planner.load(fixed_budget(1m), planner.save())
  _ = run_change(edit planner, ["db"], suite, ["a"])
  expect planner.risk("a", ["db"]) is some(risk)
    and if has_other_change { risk > 0.99 } else { risk < 0.1 }
}
