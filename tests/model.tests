// Runs a planner beside a plain model of it, which is a log of what happened, with many plans
// waiting for results at once.

import random
import worthwhile { Check, MissRate, Outcome, Plan, Planner, Settings }

type Small = Int where 0 <= it <= 3
type Name = a | b | c | d
type Offer { minutes: Small, is_required: Bool }

type Step =
  | plan(Name, Bool)
  | record(Small, [Outcome?; 4])  // Picks one of the latest plans, which may be recorded already.
  | forget(Name)
  | reload

type Log {
  plans: List<Plan> = [],
  recorded: Set<Int> = Set(),
  results: List<(Text, Int)> = [],
  misses: List<Bool> = [],

  // Each result that was learned from a full run, in the order of recording.
  full_results: List<(Text, Outcome)> = [],

  // How many plans had been made when each check was last forgotten.
  forgotten_after: Map<Text, Int> = Map(),
}

fn Log.expect_sound(self, plan: Plan, suite: [Check], max_skips: Int) {
  var spent = 0s
  for entry in plan.entries {
    if entry.decision is not :skipped | :audited { spent += entry.duration }
  }

  for at, check in suite {
    decision = plan.entries[at].decision
    ran_lately =
      @results.any(((name, number)) => name == check.name and number >= @plans.size + 1 - max_skips)
    is_optional = ran_lately and not check.is_required
    expect is_optional == (decision is :chosen | :skipped | :audited)
    has_run = @results.any(((name, _)) => name == check.name)
    expect (decision is :new) == not (has_run or check.is_required)
    expect plan.to_run().has(check.name) or (is_optional and not plan.is_full)
    if decision is :chosen { expect spent <= plan.budget }
    if decision is :skipped | :audited { expect spent + check.duration > plan.budget }
  }
}

fn Log.is_suspect(self, check: Str) -> Bool {
  own = @full_results.filter(((name, _)) => name == check)
  own.last_items(20).count(((_, outcome)) => outcome is :failed) >= 3
}

fn Log.set_aside(self, plan: Plan, results: Map<Text, Outcome>) -> List<Text> {
  if not plan.is_full or results.size < plan.entries.size { return [] }
  within_budget =
    plan.entries.filter(entry => entry.decision is not :audited).map(entry => entry.name)
  within_budget.filter(name => results[name] == :failed and @is_suspect(name))
}

fn Log.note(edit self, plan: Plan, results: Map<Text, Outcome>) {
  failures = plan.entries.filter(entry => results.get(entry.name) == :failed)
  if plan.is_full and results.size == plan.entries.size {
    if failures.any(entry => entry.decision is not :audited and not @is_suspect(entry.name)) {
      @misses.push(false)
    } else if failures.any(entry => entry.decision is :audited) {
      @misses.push(true)
    }
  }

  @recorded.add(plan.number)
  for name, outcome in results {
    if plan.number <= (@forgotten_after.get(name) else 0) { continue }
    @results.push((name, plan.number))
    if plan.is_full { @full_results.push((name, outcome)) }
  }
}

test "the rules hold however plans and results interleave" (
  offers: [Offer; 4],
  max_skips: Small,
  steps: List<Step>,
) {
  expect_rules_hold(offers, max_skips, steps)
}

// Generated lists are too short for a check to become suspect and then be cleared.
test "the rules hold over a long history" (offers: [Offer; 4], max_skips: Small, seed: Int) {
  var rng = random.new(seed)
  expect_rules_hold(offers, max_skips, List.filled_by(300, _ => draw_step(edit rng)))
}

fn draw_step(edit rng: random.Rng) -> Step {
  name = Name.all[rng.below(4)]
  match rng.below(50) {
    0 => :forget(name)
    1 => :reload
    2..=20 => :plan(name, rng.below(3) > 0)
    else => {
      var outcomes: [Outcome?; 4] = [none; 4]
      for edit outcome in outcomes { outcome = draw_outcome(edit rng) }
      :record(rng.below(4), outcomes)
    }
  }
}

// Failures come about as often as it takes to be suspect.
fn draw_outcome(edit rng: random.Rng) -> Outcome? {
  match rng.below(20) {
    0 => none
    1..=3 => :failed
    4..=5 => :flaky
    else => :passed
  }
}

fn expect_rules_hold(offers: [Offer; 4], max_skips: Small, steps: [Step]) {
  settings = Settings {
    min_budget: 1m,
    max_budget: 4m,
    max_skips,
    full_run_every: 3,
    miss_window: 2,
  }

  suite = List.filled_by(4, at => Check {
    name: Name.all[at].name,
    duration: offers[at].minutes * 1m,
    is_required: offers[at].is_required,
  })

  var planner = Planner(settings), log = Log {}
  for step in steps {
    budget = planner.budget()
    measured = log.misses.size
    match step {
      :plan(tag, full) => {
        plan = planner.plan([tag.name], suite, full)
        log.expect_sound(plan, suite, max_skips)
        log.plans.push(plan)
      }
      :record(age, outcomes) => if log.plans.get(log.plans.size - 1 - age) is some(plan) {
        var results = Map<Text, Outcome>()
        for at, outcome in outcomes {
          if outcome is some(known) { results[suite[at].name] = known }
        }

        if log.recorded.has(plan.number) {
          expect planner.record(plan, results) fails :plan_not_open(_)
        } else {
          report = planner.record(plan, results)
          expect report.passed == results.filter((_, outcome) => outcome is :passed).keys()
          expect report.set_aside == log.set_aside(plan, results)
          log.note(plan, results)
        }
      }
      :forget(gone) => {
        planner.retain(name => name != gone.name)
        log.results.retain(((name, _)) => name != gone.name)
        log.full_results.retain(((name, _)) => name != gone.name)
        log.forgotten_after[gone.name] = log.plans.size
      }
      :reload => planner = Planner.load(settings, planner.save())
    }

    window = log.misses.last_items(2)
    expect planner.miss_rate()
      == MissRate { missed: window.count(is_miss => is_miss), out_of: window.size }
    expect 1m <= planner.budget() <= 4m
    if planner.budget() != budget {
      expect log.misses.size > measured and log.misses.last() == (planner.budget() > budget)
    }
  }
}
