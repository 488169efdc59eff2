// A check comes to be linked to the tags that it fails after, whatever was learned before.

import random
import worthwhile { Count, Planner, Settings }
import ./helpers {
  broken_if, fixed_budget, minute_checks, numbered_checks, results_of, run_change, settled_planner,
}

const settings = Settings { min_budget: 1m, max_budget: 1m }

test "skipping a check doesn't make it look safer" {
  suite = minute_checks(["queries"])
  var planner = settled_planner(fixed_budget(0s), suite)
  _ = run_change(edit planner, ["db"], suite, ["queries"], full: true)
  risk = planner.risk("queries", ["db"])
  for _ in 0..20 {
    expect run_change(edit planner, ["db"], suite, []).skipped == ["queries"]
  }

  expect planner.risk("queries", ["db"]) == risk and risk is some(chance) and chance > 0.2
  expect planner.risk("unheard of", ["db"]) is none
}

fn is_linked(planner: Planner, tag: Text) -> Bool {
  planner.risk("queries", [tag]) != planner.risk("queries", [])
}

test "max_links sets the widest change that adds links, and how many are kept" {
  (limited, most) = each(
    (Settings { min_budget: 0s, max_budget: 0s, max_links: 2 }, 2),
    (Settings { min_budget: 0s, max_budget: 0s }, 100),
    (Settings { min_budget: 0s, max_budget: 0s, max_links: 150 }, 150),
  )

  suite = minute_checks(["queries"])
  tags = List.filled_by(most + 1, at => "file {at}")
  var planner = settled_planner(limited, suite)
  _ = run_change(edit planner, tags, suite, ["queries"], full: true)
  expect not tags.any(tag => is_linked(planner, tag))

  _ = run_change(edit planner, tags[..most], suite, ["queries"], full: true)
  expect tags.filter(tag => is_linked(planner, tag)) == tags[..most]

  _ = run_change(edit planner, tags[most..], suite, ["queries"], full: true)
  expect tags.filter(tag => is_linked(planner, tag)) == tags[1..]
}

test "a wide change that fails twice doesn't stop the check from learning for good" {
  suite = minute_checks(["idle", "queries"])
  var planner = settled_planner(fixed_budget(1m), suite)
  files = List.filled_by(100, at => "file {at}")
  for _ in 0..2 {
    _ = run_change(edit planner, files, suite, ["queries"], full: true)
  }

  for _ in 0..10 {
    _ = run_change(edit planner, ["db"], suite, ["queries"], full: true)
    for _ in 0..4 { _ = run_change(edit planner, ["ui"], suite, [], full: true) }
  }

  expect planner.risk("queries", ["db"]) is some(risk) and risk > 0.5
  expect planner.plan(["db"], suite).to_run() == ["queries"]
}

type Spell = Int where 1 <= it <= 250
type Few = Int where 1 <= it <= 20

// How the planner gets to see the check after other changes, if it ever does.
type Audit = never_audited | scheduled | with_every_tag | always_run

// Spells of changes to "db" alternate with other changes, and every `period`th of them breaks the
// check. Its risk has to be near the share of its results with that tag that were failures.
test "a check that only fails after one tag has that risk, in any mix of changes" (
  spell: Spell,
  others: Few,
  period: Few,
  audit: Audit,
) {
  suite = numbered_checks(1)
  full_run_every: Count? = if audit is :scheduled { 20 } else { none }
  var planner = Planner(Settings { ..settings, full_run_every })
  var changes = 0
  var runs = 0
  var failures = 0
  while changes < 800 {
    for _ in 0..others {
      plan = planner.plan(["ui"], suite)
      has_result = plan.is_full or audit is :always_run
      _ = planner.record(plan, if has_result { results_of(plan, []) } else { Map() })
    }

    if audit is :with_every_tag {
      _ = run_change(edit planner, ["ui", "db"], suite, [], full: true)
      runs += 1
    }

    for _ in 0..spell {
      changes += 1
      runs += 1
      broken = broken_if(changes % period == 0, "c0")
      failures += broken.size
      _ = run_change(edit planner, ["db"], suite, broken)
    }
  }

  rate = F64(failures) / F64(runs)
  expect planner.risk("c0", ["db"]) is some(risk) and rate * 0.85 < risk < rate * 1.15
}

test "a module's link is learned, though its whole folder used to get the blame" {
  suite = minute_checks(["e2e", "unit"])
  var planner = Planner(settings)
  for round in 0..1030 {
    for module in 0..5 {
      broken = if round >= 30 {
        broken_if(module == 0, "e2e") + broken_if(module == 0 and round % 3 == 0, "unit")
      } else {
        broken_if(if module == 0 { round == 0 } else { round % 5 == module }, "e2e")
      }

      plan = planner.plan(["src", "m{module}"], suite, full: true)
      if round >= 230 and module == 0 { expect plan.entries[0].decision == :chosen }
      _ = planner.record(plan, results_of(plan, broken))
    }

    _ = run_change(edit planner, ["docs"], suite, [], full: true)
  }

  expect planner.risk("e2e", ["src", "m0"]) is some(risk) and risk > 0.9
  expect planner.risk("e2e", ["src", "m1"]) is some(other) and other < 0.1
}

type Module = Int where 0 <= it <= 3
type Share = Int where 0 <= it <= 10

// A time in which the check fails after this many changes in ten to each module, and then to docs.
type Era { rounds: Spell, shares: [Share; 5] }

// The last of a round's changes is to docs, and the others are to the modules of src.
fn tags_at(step: Int) -> List<Text> {
  if step < 4 { ["src", "m{step}"] } else { ["docs"] }
}

fn Era.teach(self, edit planner: Planner, edit rng: random.Rng) {
  for _ in 0..@rounds {
    for step, share in @shares {
      broken = broken_if(rng.below(10) < share, "c0")
      _ = run_change(edit planner, tags_at(step), numbered_checks(1), broken)
    }
  }
}

test "whatever was learned before, a check that keeps failing after one tag is linked to it" (
  eras: [Era; 3],
  guilty: Module,
  seed: Int,
) {
  var planner = Planner(settings), rng = random.new(seed)
  for era in eras { era.teach(edit planner, edit rng) }
  var latest = Era { rounds: 250, shares: [0; 5] }
  latest.shares[guilty] = 10
  for _ in 0..5 { latest.teach(edit planner, edit rng) }
  expect planner.risk("c0", ["m{guilty}"]) is some(risk) and risk > 0.9
  for step in 0..5 {
    expect step == guilty or (planner.risk("c0", tags_at(step)) is some(other) and other < 0.1)
  }
}

test "a check that used to fail every time comes to be linked to a tag on 19 changes in 20" {
  suite = numbered_checks(1)
  var planner = Planner(settings)
  for number in 0..1000 {
    _ = run_change(edit planner, [if number % 2 == 0 { "docs" } else { "src" }], suite, ["c0"])
  }

  for number in 0..2000 {
    is_src = number % 20 > 0
    tag = if is_src { "src" } else { "docs" }
    _ = run_change(edit planner, [tag], suite, broken_if(is_src, "c0"))
  }

  expect planner.risk("c0", ["src"]) is some(risk) and risk > 0.9
}

// It takes about as long to learn however few of the changes lack the tag.
test "whatever noise came before, a link to a busy tag is learned within 3,000 results" (
  src_before: Share,
  docs_before: Share,
  spell: Few,
  seed: Int,
) {
  suite = numbered_checks(1)
  var planner = Planner(settings), rng = random.new(seed)
  for _ in 0..300 {
    for (tag, share) in [("docs", docs_before), ("src", src_before)] {
      _ = run_change(edit planner, [tag], suite, broken_if(rng.below(10) < share, "c0"))
    }
  }

  for number in 0..3000 {
    is_src = number % (spell + 1) > 0
    tag = if is_src { "src" } else { "docs" }
    _ = run_change(edit planner, [tag], suite, broken_if(is_src, "c0"))
  }

  expect planner.risk("c0", ["src"]) is some(risk) and risk > 0.8
}

test "stale links don't keep a new one from being learned, while a rival takes the budget" {
  suite = numbered_checks(10)
  var planner = Planner(settings), rng = random.new(each(0..3))
  for number in 0..5500 {
    module = rng.below(5)
    is_early = number < 1500
    broken = broken_if(is_early or (module == 0 and rng.below(5) < 2), "c0")
      + broken_if(module > 0 and rng.below(5) == 0, "c1")
    _ = run_change(edit planner, ["m{module}"], suite, broken, full: is_early)
  }

  expect planner.risk("c0", ["m0"]) is some(risk) and risk > 0.3
}
