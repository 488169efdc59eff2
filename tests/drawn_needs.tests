// Runs a planner on drawn needs, beside the rules written out plainly.

import random
import worthwhile { Check, Entry, Outcome, Plan, Planner, Settings }
import ./drawing { all_needs, draw_checks, draw_results, drawn_names }

fn plain_order(entries: [Entry]) -> List<Text> {
  var listed = List<Text>()
  loop {
    next = entries.first_where(entry => {
      entry.decision is not :skipped
        and not listed.has(entry.name)
        and entry.needs.all(need => listed.has(need))
    }) else return listed

    listed.push(next.name)
  }
}

fn expect_sound(plan: Plan, checks: [Check]) {
  expect plan.to_run() == plain_order(plan.entries)
  expect plan.to_run().size == plan.entries.count(entry => entry.decision is not :skipped)
  obliged = plan.entries.filter(entry => entry.decision is :required | :new | :overdue)
  out = plan.entries.filter(entry => entry.decision is :skipped | :audited)
  left = plan.budget.seconds()
    - plan.entries.sum(entry => if out.has(entry) { 0 } else { entry.duration.seconds() })
  for entry in plan.entries {
    is_needed = obliged.any(other => all_needs(checks, other.name).has(entry.name))
    expect (entry.decision is :needed) == (is_needed and not obliged.has(entry))
    if entry.decision is :chosen { expect left >= 0 }

    needs = all_needs(checks, entry.name)
    missing = out.filter(other => needs.has(other.name))
    if out.has(entry) {
      expect entry.duration.seconds() + missing.sum(other => other.duration.seconds()) > left
    } else {
      expect missing.is_empty()
    }
  }
}

fn is_blocked(plan: Plan, results: Map<Text, Outcome>, entry: Entry) -> Bool {
  entry.decision is not :skipped and not results.has(entry.name) and plan.entries.any(other => {
    entry.needs.has(other.name)
      and (results.get(other.name) == :failed or is_blocked(plan, results, other))
  })
}

test "plans and reports keep the rules, whatever the needs" {
  var rng = random.new(each(0..60))
  settings = Settings { min_budget: 2m, max_budget: 8m, max_skips: 5, full_run_every: 3 }
  var planner = Planner(settings)
  for _ in 0..40 {
    checks = draw_checks(edit rng)
    on_cycles = drawn_names.filter(name => all_needs(checks, name).has(name))
    if not on_cycles.is_empty() {
      expect planner.plan([], checks) fails :cycle(name) and on_cycles.has(name)
      continue
    }

    plan = Plan.load(planner.plan(["{rng.below(3)}"], checks).save())
    expect_sound(plan, checks)

    results = draw_results(edit rng, plan)
    before = copy planner
    report = planner.record(plan, results)
    lacking =
      plan.entries.filter(entry => entry.decision is not :skipped and not results.has(entry.name))
    expect report.blocked
      == lacking.filter(entry => is_blocked(plan, results, entry)).map(entry => entry.name)
    expect report.unreported
      == lacking.map(entry => entry.name).filter(name => not report.blocked.has(name))
    expect (report.finding is not :not_measured) == (plan.is_full and report.unreported.is_empty())
    for name in report.blocked {
      expect planner.risk(name, plan.tags) == before.risk(name, plan.tags)
    }
  }
}
