// Picks the checks that are worth running after a change, within a time budget.
//
// Ask a Planner for a plan, run the checks that it names, and record their results.
//
// This file has every call on a Planner and on a Plan. The rest of the module is in parts/:
// - state.stet is what a planner remembers, and saves.
// - choosing.stet decides what a plan does with each check.
// - saved_plan.stet has a plan's saved form and its fingerprint.
// - terms.stet has the terms that the claims are written in.

pub module

must only panic explicitly

part parts/choosing, parts/saved_plan, parts/state, parts/terms

import json { Json }
import time
import ./core/checks
import ./core/fill { can_choose, fill, fills_budget, time_left }
import ./core/fingerprint { Fingerprint }
import ./core/gauge { Gauge }
import ./core/history { History }
import ./core/needs { Needs, can_be_ordered, is_needed, meets_needs, ordered_alike }
import ./core/problem { problem_of }
import ./core/ranking { Candidate, propose }
import ./core/reports { is_report_on, report_on }
import ./core/schedule { is_full_run_due }
import ./core/selection { Selection }
import ./core/settings
import ./core/suspects { FullResults, are_suspect }
import ./core/urgency { can_run_in, is_run_order, most_urgent_first }

pub type Count = settings.Count

pub type Check = checks.Check
pub type Decision = checks.Decision
pub type Entry = checks.Entry
pub type Finding = reports.Finding
pub type MissRate = gauge.MissRate
pub type Outcome = checks.Outcome
pub type Percent = settings.Percent
pub type Problem = problem.Problem
pub type Report = reports.Report
pub type Settings = settings.Settings
pub type Verdict = reports.Verdict

// Makes plans, and learns from their results.
pub type Planner { pub readonly settings: Settings, state: State }
  claim @settings.min_budget <= @state.gauge.budget <= @settings.max_budget
  claim @state.gauge.misses.size <= @settings.miss_window
  claim every method { @settings == old @settings }

pub fn Planner.new(settings: Settings) -> Planner { Planner { settings, state: State(settings) } }

// Decides what to run after a change that touches these tags. The checks may differ from one call
// to the next, and several plans may be waiting for their results at once. Pass `full` to ask
// for a full run besides the scheduled ones, and `riskiest_first` to have `to_run` list the same
// checks with the likeliest failures for their time first.
pub fn Planner.plan(
  edit self,
  tags: [Text],
  all_checks: [Check],
  full: Bool = false,
  riskiest_first: Bool = false,
) -> Plan fails Problem {
  spec before = old @state

  claim fails == not are_valid(all_checks)
  claim if fails { identical(self, old self) }
  claim identical(@state.histories, before.histories) and identical(@state.gauge, before.gauge)
  claim if succeeds {
    result.number == @state.plans_made == before.plans_made + 1
      and @state.open_plans.has(result.number)
      and @state.fingerprints.get(result.number) == result.fingerprint()
      and @state.keeps_other_plans(before, result.number)
      and result.budget == @budget()
      and (old self).is_sound(result.entries, all_checks, result.is_full)
      and result.is_full == (full or is_full_run_due(before.plans_made, @settings.full_run_every))
      and every tag: Text { result.tags.has(tag) == tags.has(tag) }
      and every check in all_checks { @state.learns_from(result.number, check.name) }
  }

  // The option gives the plan an order, and has no say in its entries or its tags.
  claim if succeeds { (result.order is not none) == riskiest_first }
  claim if succeeds {
    result.entries == (old self).decide(Set.of(tags), all_checks, result.is_full)
      and result.tags == Set.of(tags).keys()
  }

  // Making a plan doesn't change which checks an earlier one can teach about.
  claim every number: Size, name: Text {
    number > before.plans_made
      or @state.learns_from(number, name) == before.learns_from(number, name)
  }

  validate(all_checks)
  is_full = full or is_full_run_due(@state.plans_made, @settings.full_run_every)
  tag_set = Set.of(tags)
  entries = @decide(tag_set, all_checks, is_full)
  order = if riskiest_first {
    risks = entries.map(entry => @state.histories.get(entry.name)?.risk(tag_set))
    some(most_urgent_first(entries, risks))
  } else {
    none
  }

  @state.plans_made += 1
  number = @state.plans_made
  made = Plan { number, tags: tag_set.keys(), budget: @budget(), is_full, entries, order }
  @state.open(made)
  made
}

// Learns from a plan's results, which are keyed by the checks' names. Leave out any check that
// didn't run. To abandon a plan, record it with no results.
pub fn Planner.record(edit self, plan: Plan, results: Map<Text, Outcome>) -> Report fails Problem {
  spec before = old @state

  claim fails
    == (not before.open_plans.has(plan.number)
      or (before.fingerprints.get(plan.number) is some(own) and own != plan.fingerprint())
      or any name, _ in results { not plan.entries.any(entry => entry.name == name) })
  claim if fails { identical(self, old self) }
  claim if succeeds {
    @state.has_closed(before, plan.number)
      and (old self).is_right_report(result, plan, results)
      and @state.gauge.follows(before.gauge, result.finding, @settings)
      and @state.has_learned(before, plan, results, @settings.max_links)
  }

  // Neither the report nor what's learned depends on the plan's order.
  claim if succeeds {
    result == (old self).report_for(plan.entries, plan.is_full, results)
  }

  claim if succeeds {
    every name, outcome in results {
      if before.learns_from(plan.number, name) {
        after = before.history_after(
          name, outcome, plan.number, plan.tags, plan.is_full, @settings.max_links,
        )
        identical(@state.histories.get(name), some(after))
      }
    }
  }

  if not @state.is_waiting_for(plan) { fail :plan_not_open(plan.number) }
  names = Set.of(plan.entries.map(entry => entry.name))
  for name, _ in results {
    if not names.has(name) { fail :unknown_check(name) }
  }

  // This comes before the learning, since a run isn't judged by the suspects that it makes.
  report = @report_for(plan.entries, plan.is_full, results)
  @state.close(plan)
  @state.learn(plan, results, @settings.max_links)
  @state.gauge.observe(report.finding, @settings)
  report
}

// Returns all that has been learned, as JSON. Save after each plan as well as after each record.
pub fn Planner.save(self) -> Text { json.encode(@state) }

// Carries on from a saved planner. The settings needn't be the ones that it had.
pub fn Planner.load(settings: Settings, saved: [u8]) -> Planner fails Problem {
  var state = json.decode_strict<State>(saved) catch e { fail :damaged("{e}") }
  state.gauge = state.gauge.fitted_to(settings)
  Planner { settings, state }
}

// The budget that the next plan gets.
pub fn Planner.budget(self) -> Duration {
  claim @settings.min_budget <= result <= @settings.max_budget

  @state.gauge.budget
}

pub fn Planner.miss_rate(self) -> MissRate {
  claim result.missed == @state.gauge.misses.count_of(true)
    and result.out_of == @state.gauge.misses.size

  @state.gauge.miss_rate()
}

// Estimates, from 0 to 1, the chance that a change to these tags breaks a check, less a discount
// for failing erratically. Returns none if the check is new.
pub fn Planner.risk(self, name: Str, tags: [Text]) -> F64? {
  past = try @state.histories.get(name)
  past.risk(Set.of(tags))
}

// Forgets each check whose name isn't kept, such as one that was deleted or rewritten. If it's
// passed in again, it's new, and plans that were made before now teach nothing about it.
pub fn Planner.retain(edit self, keep: fn(Str) -> Bool) {
  claim identical(@state, State {
    ..old @state,
    histories: @state.histories,
    first_plans: @state.first_plans,
  })

  claim every name, past in @state.histories {
    identical(some(past), (old @state.histories).get(name))
  }

  claim every name, _ in old @state.histories { @state.histories.has(name) == keep(name) }
  claim every name: Text {
    @state.first_plans.get(name)
      == if keep(name) { (old @state.first_plans).get(name) } else { none }
  }

  @state.histories.retain((name, _) => keep(name))
  @state.first_plans.retain((name, _) => keep(name))
}

// What to run after one change. The claims hold of a plan that's loaded as well as one that's made.
pub type Plan {
  pub readonly number: Size,
  pub readonly tags: List<Text>,
  pub readonly budget: time.Seconds,
  pub readonly is_full: Bool,

  // One for each check, in the order that they were given.
  pub readonly entries: List<Entry>,

  // What `to_run` lists, if the plan was made with `riskiest_first`. It's kept, since the risks
  // that it came from will change.
  pub readonly order: List<Text>?,
}
  claim @number >= 1 and @budget >= 0s
  claim @tags.all_distinct(tag => tag) and @entries.all_distinct(entry => entry.name)
  claim every entry in @entries {
    entry.duration >= 0s and entry.decision != if @is_full { :skipped } else { :audited }
  }

  claim fills_budget(@entries, @budget)
  claim can_be_ordered(@entries) and meets_needs(@entries)
  claim if @order is some(names) { is_run_order(@entries, names) }

// The names of the checks to run, each after its needs. Unless the plan was made with
// `riskiest_first`, each is the earliest given whose needs are all listed before it.
pub fn Plan.to_run(self) -> List<Text> {
  claim is_run_order(@entries, result)
  claim if @order is some(kept) {
    result == kept
  } else {
    every step, name in result { is_next(@entries, result[..step], name) }
  }

  if @order is some(kept) { return kept }
  needs = Needs.of_plan(@entries)
  var names = List<Text>()
  for step, at in needs.order {
    invariant every other, entry in @entries {
      names.has(entry.name) == (needs.places[other] < step and entry.decision.runs)
    }

    if @entries[at].decision.runs {
      prove is_next(@entries, names, @entries[at].name)
      names.push(@entries[at].name)
    }
  }

  names
}

// How long those take, one after another.
pub fn Plan.duration(self) -> Duration {
  spec exact =
    @entries.sum(entry => if entry.decision is :skipped { 0 } else { entry.duration.micros() })
  claim result.micros() == min(exact, 1 << 60)  // No Duration is longer.

  var total = 0s
  for entry in @entries {
    if entry.decision.runs { total += entry.duration }
  }

  total
}

// Returns the plan as JSON, for when its results will be recorded by another process.
pub fn Plan.save(self) -> Text {
  Plan { number, tags, budget, is_full, entries, order } = self
  json.encode(SavedPlan { number, tags, budget, is_full, entries, order })
}

// Refuses a text that breaks a Plan's claims. Any other edit is for `record` to catch.
pub fn Plan.load(saved: [u8]) -> Plan fails Problem {
  plan = json.decode_strict<SavedPlan>(saved) catch e { fail :damaged("{e}") }
  if plan.flaw() is some(reason) { fail :damaged(reason) }
  SavedPlan { number, tags, budget, is_full, entries, order } = take plan
  Plan { number, tags, budget, is_full, entries, order }
}
