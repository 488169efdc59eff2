// Runs a planner on drawn needs, beside the rules written out plainly.

import random
import worthwhile { Check, Entry, Outcome, Plan, Planner, Settings }
import ./helpers { results_of }

const names: List<Text> = ["a", "b", "c", "d", "e", "f", "g"]

// Needs mostly lead one way through a shuffle, so that there's a cycle only now and then.
fn draw_checks(edit rng: random.Rng) -> List<Check> {
  var shuffled = copy names
  rng.shuffle(edit shuffled)
  var checks = List.filled_by(shuffled.size, at => Check {
    name: shuffled[at],
    duration: 1m * rng.below(4),
    is_required: rng.below(12) == 0,
    needs: shuffled[..at].filter(_ => rng.below(4) == 0)
      + shuffled.filter(_ => rng.below(100) == 0),
  })

  rng.shuffle(edit checks)
  checks
}

// All that the check needs, directly or not.
fn all_needs(checks: [Check], name: Str) -> Set<Text> {
  var found = Set<Text>()
  for _ in checks {
    for check in checks {
      if check.name == name or found.has(check.name) { found.extend(check.needs) }
    }
  }

  found
}

fn plain_order(entries: [Entry]) -> List<Text> {
  var listed = List<Text>()
  loop {
    next = entries.first_where(entry => {
      entry.decision is not :skipped
        and not listed.has(entry.name)
        and entry.needs.all(need => listed.has(need))
    }) else return listed

    listed.push(next.name)
  }
}

fn expect_sound(plan: Plan, checks: [Check]) {
  expect plan.to_run() == plain_order(plan.entries)
  expect plan.to_run().size == plan.entries.count(entry => entry.decision is not :skipped)
  obliged = plan.entries.filter(entry => entry.decision is :required | :new | :overdue)
  out = plan.entries.filter(entry => entry.decision is :skipped | :audited)
  left = plan.budget.seconds()
    - plan.entries.sum(entry => if out.has(entry) { 0 } else { entry.duration.seconds() })
  for entry in plan.entries {
    is_needed = obliged.any(other => all_needs(checks, other.name).has(entry.name))
    expect (entry.decision is :needed) == (is_needed and not obliged.has(entry))
    if entry.decision is :chosen { expect left >= 0 }

    needs = all_needs(checks, entry.name)
    missing = out.filter(other => needs.has(other.name))
    if out.has(entry) {
      expect entry.duration.seconds() + missing.sum(other => other.duration.seconds()) > left
    } else {
      expect missing.is_empty()
    }
  }
}

fn is_blocked(plan: Plan, results: Map<Text, Outcome>, entry: Entry) -> Bool {
  entry.decision is not :skipped and not results.has(entry.name) and plan.entries.any(other => {
    entry.needs.has(other.name)
      and (results.get(other.name) == :failed or is_blocked(plan, results, other))
  })
}

// The runner nearly always stops at a need that didn't pass, and now and then loses a result.
fn draw_results(edit rng: random.Rng, plan: Plan) -> Map<Text, Outcome> {
  var results = Map<Text, Outcome>()
  for name in plan.to_run() {
    entry = plan.entries.first_where(other => other.name == name) else panic("it's in the plan")
    can_run = entry.needs.all(need => results.get(need) is some(:passed | :flaky))
    if rng.below(20) < if can_run { 1 } else { 18 } { continue }
    results[name] = [Outcome.failed, :flaky, :passed, :passed, :passed][rng.below(5)]
  }

  results
}

test "plans and reports keep the rules, whatever the needs" {
  var rng = random.new(each(0..60))
  settings = Settings { min_budget: 2m, max_budget: 8m, max_skips: 5, full_run_every: 3 }
  var planner = Planner(settings)
  for _ in 0..40 {
    checks = draw_checks(edit rng)
    on_cycles = names.filter(name => all_needs(checks, name).has(name))
    if not on_cycles.is_empty() {
      expect planner.plan([], checks) fails :cycle(name) and on_cycles.has(name)
      continue
    }

    plan = Plan.load(planner.plan(["{rng.below(3)}"], checks).save())
    expect_sound(plan, checks)

    results = draw_results(edit rng, plan)
    before = copy planner
    report = planner.record(plan, results)
    lacking =
      plan.entries.filter(entry => entry.decision is not :skipped and not results.has(entry.name))
    expect report.blocked
      == lacking.filter(entry => is_blocked(plan, results, entry)).map(entry => entry.name)
    expect report.unreported
      == lacking.map(entry => entry.name).filter(name => not report.blocked.has(name))
    expect (report.finding is not :not_measured) == (plan.is_full and report.unreported.is_empty())
    for name in report.blocked {
      expect planner.risk(name, plan.tags) == before.risk(name, plan.tags)
    }
  }
}

// Lists these checks as the ticket words it. The most urgent comes as early as it can, so just
// after all that it needs. Then the same goes for those, and for the rest.
fn plain_soonest(checks: [Check], most_urgent_first: [Text]) -> List<Text> {
  [first, ..] = most_urgent_first else return []
  needs = all_needs(checks, first)
  rest = most_urgent_first[1..]
  plain_soonest(checks, rest.filter(name => needs.has(name)))
    + [first]
    + plain_soonest(checks, rest.filter(name => not needs.has(name)))
}

fn plain_urgency(planner: Planner, plan: Plan) -> List<Text> {
  running = plan.entries.filter(entry => entry.decision is not :skipped)
  sorted = running.sorted_by(entry => {
    risk = planner.risk(entry.name, plan.tags) else return (0, 0.0)
    (1, -risk / F64(if entry.duration == 0s { 1 } else { entry.duration.micros() }))
  })

  sorted.map(entry => entry.name)
}

test "riskiest_first gives the order by urgency for good, and changes nothing else" {
  var rng = random.new(each(0..40))
  settings = Settings { min_budget: 2m, max_budget: 8m, max_skips: 5, full_run_every: 3 }
  var planner = Planner(settings), twin = Planner(settings)
  for _ in 0..40 {
    checks = draw_checks(edit rng)
    if names.any(name => all_needs(checks, name).has(name)) {
      expect planner.plan([], checks, riskiest_first: true) fails :cycle(_)
      continue
    }

    tags: List<Text> = ["{rng.below(3)}"]
    plan = planner.plan(tags, checks, riskiest_first: true)
    plain = twin.plan(tags, checks)
    order = plain_soonest(checks, plain_urgency(planner, plan))
    expect plan.to_run() == order and plan.entries == plain.entries

    results = draw_results(edit rng, plan)
    expect planner.record(Plan.load(plan.save()), results) == twin.record(plain, results)
    expect planner.save() == twin.save()
    expect Plan.load(Plan.load(plan.save()).save()).to_run() == order

    forgotten = names.filter(_ => rng.below(15) == 0)
    planner.retain(name => not forgotten.has(name))
    twin.retain(name => not forgotten.has(name))
  }
}

// Each module has a 90-second build and ten tests. A change touches up to two modules, and one
// change in three breaks a test in one of those.
test "modules that share out their builds' time keep to the budget, and miss few changes" {
  set_time_limit(120s)
  var rng = random.new(each(0..2)), checks = List<Check>()
  for module in 0..20 {
    checks.push(Check { name: "build {module}", duration: 90s })
    for index in 0..10 {
      checks.push(Check {
        name: "test {module}.{index}",
        duration: 1s * (1 + rng.below(15)),
        needs: ["build {module}"],
      })
    }
  }

  var planner = Planner(Settings { min_budget: 900s, max_budget: 900s }), broken = 0, missed = 0
  for number in 0..3000 {
    modules = [rng.below(20), rng.below(20)]
    victims: List<Text> = if rng.below(3) == 0 { ["test {modules[0]}.{rng.below(3)}"] } else { [] }
    plan = planner.plan(modules.map(module => "module {module}"), checks)
    report = planner.record(plan, results_of(plan, victims))
    if number < 2000 or plan.is_full { continue }
    expect plan.duration() <= 900s
    if not victims.is_empty() {
      broken += 1
      if report.verdict is not :failed { missed += 1 }
    }
  }

  expect missed < broken / 8
}
