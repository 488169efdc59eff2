// A check that only fails after certain tags has to be run after them, whatever the mix of changes.

import random
import worthwhile { Count, Planner, Settings }
import ./helpers {
  broken_if, fixed_budget, got_through, minute_checks, numbered_checks, results_of, run_change,
}

const settings = Settings { min_budget: 1m, max_budget: 1m }

test "a sound check keeps its link when four changes in five have the tag" {
  starts_with_full_runs = each(false, true)
  suite = numbered_checks(10)
  var planner = Planner(settings), src_changes = 0, missed = 0
  for number in 0..10_000 {
    is_src = number % 5 < 4
    if is_src { src_changes += 1 }
    tag = if is_src { "src" } else { "docs" }
    broken = broken_if(is_src and src_changes % 20 == 0, "c5")
    full = starts_with_full_runs and number < 2000
    report = run_change(edit planner, [tag], suite, broken, full)
    if got_through(report, broken) and number >= 2000 { missed += 1 }
  }

  expect planner.risk("c5", ["src"]) is some(risk) and 0.03 < risk < 0.08
  expect planner.risk("c5", ["docs"]) is some(other) and other < 0.01
  expect missed <= 16
}

test "a sound check keeps its link through long spells of work on its module" {
  suite = numbered_checks(20)
  var planner = Planner(Settings { min_budget: 3m, max_budget: 3m }), missed = 0
  for number in 0..12_000 {
    module = number / 200 % 5
    broken = broken_if(number % 20 == 19, "c{module}")
    full = number < 2000
    report = run_change(edit planner, ["m{module}"], suite, broken, full)
    if got_through(report, broken) and not full { missed += 1 }
  }

  expect missed <= 25
}

test "a nightly full run with all of the day's tags doesn't make sound checks look erratic" {
  suite = numbered_checks(5)
  modules = List.filled_by(5, at => "m{at}")
  var planner = Planner(fixed_budget(1m)), missed = 0
  for day in 0..200 {
    for round in 0..4 {
      for at, module in modules {
        broken = broken_if(round % 2 == 0, "c{at}")
        report = run_change(edit planner, [module], suite, broken)
        if got_through(report, broken) and day >= 10 { missed += 1 }
      }
    }

    _ = run_change(edit planner, modules, suite, [], full: true)
  }

  for at, module in modules {
    expect planner.risk("c{at}", [module]) is some(risk) and 0.3 < risk < 0.5
  }

  expect missed <= 19
}

type Spell = Int where 1 <= it <= 250
type Few = Int where 1 <= it <= 20

// How the planner gets to see the check after other changes, if it ever does.
type Audit = never_audited | scheduled | with_every_tag | always_run

// Spells of changes to "db" alternate with other changes, and every `period`th of them breaks the
// check. Its risk has to be near the share of its results with that tag that were failures.
test "a check that only fails after one tag has that risk, in any mix of changes" (
  spell: Spell,
  others: Few,
  period: Few,
  audit: Audit,
) {
  suite = numbered_checks(1)
  full_run_every: Count? = if audit is :scheduled { 20 } else { none }
  var planner = Planner(Settings { ..settings, full_run_every })
  var changes = 0
  var runs = 0
  var failures = 0
  while changes < 800 {
    for _ in 0..others {
      plan = planner.plan(["ui"], suite)
      has_result = plan.is_full or audit is :always_run
      _ = planner.record(plan, if has_result { results_of(plan, []) } else { Map() })
    }

    if audit is :with_every_tag {
      _ = run_change(edit planner, ["ui", "db"], suite, [], full: true)
      runs += 1
    }

    for _ in 0..spell {
      changes += 1
      runs += 1
      broken = broken_if(changes % period == 0, "c0")
      failures += broken.size
      _ = run_change(edit planner, ["db"], suite, broken)
    }
  }

  rate = F64(failures) / F64(runs)
  expect planner.risk("c0", ["db"]) is some(risk) and rate * 0.85 < risk < rate * 1.15
}

// The other side of that: it's still noise if no change is free of it.
test "a check that fails at random is discounted, even if every change is tagged src" {
  var planner = Planner(settings), rng = random.new(each(0..5))
  has_modules = each(false, true)
  changes: List<List<Text>> =
    List.filled_by(5, at => if has_modules { ["src", "m{at}"] } else { ["src"] })
  for number in 0..2000 {
    broken = broken_if(rng.below(100) < 30, "c0")
    _ = run_change(edit planner, changes[number % 5], numbered_checks(1), broken)
  }

  for tags in changes { expect planner.risk("c0", tags) is some(risk) and risk < 0.1 }
}

test "a module's link is learned, though its whole folder used to get the blame" {
  suite = minute_checks(["e2e", "unit"])
  var planner = Planner(settings)
  for round in 0..1030 {
    for module in 0..5 {
      broken = if round >= 30 {
        broken_if(module == 0, "e2e") + broken_if(module == 0 and round % 3 == 0, "unit")
      } else {
        broken_if(if module == 0 { round == 0 } else { round % 5 == module }, "e2e")
      }

      plan = planner.plan(["src", "m{module}"], suite, full: true)
      if round >= 230 and module == 0 { expect plan.entries[0].decision == :chosen }
      _ = planner.record(plan, results_of(plan, broken))
    }

    _ = run_change(edit planner, ["docs"], suite, [], full: true)
  }

  expect planner.risk("e2e", ["src", "m0"]) is some(risk) and risk > 0.9
  expect planner.risk("e2e", ["src", "m1"]) is some(other) and other < 0.1
}

type Module = Int where 0 <= it <= 3
type Share = Int where 0 <= it <= 10

// A time in which the check fails after this many changes in ten to each module, and then to docs.
type Era { rounds: Spell, shares: [Share; 5] }

// The last of a round's changes is to docs, and the others are to the modules of src.
fn tags_at(step: Int) -> List<Text> {
  if step < 4 { ["src", "m{step}"] } else { ["docs"] }
}

fn Era.teach(self, edit planner: Planner, edit rng: random.Rng) {
  for _ in 0..@rounds {
    for step, share in @shares {
      broken = broken_if(rng.below(10) < share, "c0")
      _ = run_change(edit planner, tags_at(step), numbered_checks(1), broken)
    }
  }
}

test "whatever was learned before, a check that keeps failing after one tag is linked to it" (
  eras: [Era; 3],
  guilty: Module,
  seed: Int,
) {
  var planner = Planner(settings), rng = random.new(seed)
  for era in eras { era.teach(edit planner, edit rng) }
  var latest = Era { rounds: 250, shares: [0; 5] }
  latest.shares[guilty] = 10
  for _ in 0..5 { latest.teach(edit planner, edit rng) }
  expect planner.risk("c0", ["m{guilty}"]) is some(risk) and risk > 0.9
  for step in 0..5 {
    expect step == guilty or (planner.risk("c0", tags_at(step)) is some(other) and other < 0.1)
  }
}

test "a check that used to fail every time comes to be linked to a tag on 19 changes in 20" {
  suite = numbered_checks(1)
  var planner = Planner(settings)
  for number in 0..1000 {
    _ = run_change(edit planner, [if number % 2 == 0 { "docs" } else { "src" }], suite, ["c0"])
  }

  for number in 0..2000 {
    is_src = number % 20 > 0
    tag = if is_src { "src" } else { "docs" }
    _ = run_change(edit planner, [tag], suite, broken_if(is_src, "c0"))
  }

  expect planner.risk("c0", ["src"]) is some(risk) and risk > 0.9
}

// It takes about as long to learn however few of the changes lack the tag.
test "whatever noise came before, a link to a busy tag is learned within 3,000 results" (
  src_before: Share,
  docs_before: Share,
  spell: Few,
  seed: Int,
) {
  suite = numbered_checks(1)
  var planner = Planner(settings), rng = random.new(seed)
  for _ in 0..300 {
    for (tag, share) in [("docs", docs_before), ("src", src_before)] {
      _ = run_change(edit planner, [tag], suite, broken_if(rng.below(10) < share, "c0"))
    }
  }

  for number in 0..3000 {
    is_src = number % (spell + 1) > 0
    tag = if is_src { "src" } else { "docs" }
    _ = run_change(edit planner, [tag], suite, broken_if(is_src, "c0"))
  }

  expect planner.risk("c0", ["src"]) is some(risk) and risk > 0.8
}

test "stale links don't keep a new one from being learned, while a rival takes the budget" {
  suite = numbered_checks(10)
  var planner = Planner(settings), rng = random.new(each(0..3))
  for number in 0..5500 {
    module = rng.below(5)
    is_early = number < 1500
    broken = broken_if(is_early or (module == 0 and rng.below(5) < 2), "c0")
      + broken_if(module > 0 and rng.below(5) == 0, "c1")
    _ = run_change(edit planner, ["m{module}"], suite, broken, full: is_early)
  }

  expect planner.risk("c0", ["m0"]) is some(risk) and risk > 0.3
}
