// Laws about several calls, worded as the harm that a user must never meet. Nothing imports this.

import ./core/reports { members_of }
import ./core/suspects { are_suspect, three_failures_suffice, with_result }
import ./worthwhile { Check, Outcome, Plan, Planner, Report, have_sound_needs }

// Whatever the planner has learned, it never calls a change clean without a required check's
// result.
pub fn plan_and_record(
  edit planner: Planner,
  tags: [Text],
  checks: [Check],
  results: Map<Text, Outcome>,
) -> Bool {
  claim if succeeds and result {
    every check in checks {
      if check.is_required {
        results.get(check.name) == :passed or results.get(check.name) == :flaky
      }
    }
  }

  plan = planner.plan(tags, checks)
  planner.record(plan, results).verdict is :all_passed | :passed_with_skips
}

// No change passes untested.
pub fn record_a_pass(edit planner: Planner, plan: Plan, results: Map<Text, Outcome>) -> Bool {
  claim if succeeds and result {
    any entry in plan.entries {
      results.get(entry.name) == :passed or results.get(entry.name) == :flaky
    }
  }

  planner.record(plan, results).verdict is :all_passed | :passed_with_skips
}

// A clean change is never refused or called broken, even if a later plan is recorded first.
pub fn pass_out_of_order(
  edit planner: Planner,
  tags: [Text],
  checks: [Check],
  results: Map<Text, Outcome>,
) -> Bool {
  proved require checks.all_distinct(check => check.name)
  proved require have_sound_needs(checks)
  require not checks.is_empty()
  require every check in checks { check.duration >= 0s and results.get(check.name) == :passed }
  require every name, _ in results { checks.any(check => check.name == name) }

  claim succeeds and result

  first = planner.plan(tags, checks)
  second = planner.plan(tags, checks)
  _ = planner.record(second, Map())
  planner.record(first, results).verdict is :all_passed
}

// A check that nobody ran is never passed, and a run that lacks it is never all_passed. That run is
// only measured if the check is blocked.
pub fn record_without(
  edit planner: Planner,
  plan: Plan,
  results: Map<Text, Outcome>,
  name: Text,
) -> Report {
  require plan.entries.any(entry => entry.name == name) and not results.has(name)

  claim if succeeds {
    not result.passed.has(name) and result.verdict is not :all_passed
  }

  claim (succeeds and result.blocked.has(name))
    or (planner.budget() == (old planner).budget()
      and planner.miss_rate() == (old planner).miss_rate())

  planner.record(plan, results)
}

// A runner that goes down the list never starts a check before all that it needs.
pub fn list_checks(
  edit planner: Planner,
  tags: [Text],
  checks: [Check],
  full: Bool,
  riskiest_first: Bool,
) -> List<Text> {
  claim if succeeds {
    every step, name in result {
      every check in checks {
        check.name != name or every need in check.needs { result[..step].has(need) }
      }
    }
  }

  planner.plan(tags, checks, full, riskiest_first).to_run()
}

// Asking for the riskiest first never changes what runs, or why.
pub fn plan_both_ways(planner: Planner, tags: [Text], checks: [Check], full: Bool) -> Bool {
  claim if succeeds { result }

  var with_option = copy planner, without = copy planner
  ordered = with_option.plan(tags, checks, full, riskiest_first: true)
  plain = without.plan(tags, checks, full)
  ordered.entries == plain.entries and ordered.is_full == plain.is_full
}

// Nor does it change the report, or anything that's learned.
pub fn record_both_ways(
  planner: Planner,
  tags: [Text],
  checks: [Check],
  full: Bool,
  results: Map<Text, Outcome>,
) -> ProofOnly<Bool> {
  claim if succeeds { result }

  var with_option = copy planner, without = copy planner
  ordered = with_option.plan(tags, checks, full, riskiest_first: true)
  plain = without.plan(tags, checks, full)
  report = with_option.record(ordered, results)
  plain_report = without.record(plain, results)
  proof_only(
    report == plain_report
      and with_option.budget() == without.budget()
      and with_option.miss_rate() == without.miss_rate()
      and every name: Text { with_option.remembers_alike(without, name) }
  )
}

// A check that never got to run isn't credited or blamed, and can't let a change pass.
pub fn record_blocked(
  edit planner: Planner,
  plan: Plan,
  results: Map<Text, Outcome>,
  name: Text,
) -> Report {
  claim if succeeds and result.blocked.has(name) {
    not (result.passed.has(name)
        or result.flaky.has(name)
        or result.failed.has(name)
        or result.set_aside.has(name))
      and result.verdict is :failed
      and planner.remembers_alike(old planner, name)
  }

  planner.record(plan, results)
}

// A broken build that the budget left out is a miss, though nothing that needs it could run.
pub fn record_a_broken_build(
  edit planner: Planner,
  plan: Plan,
  results: Map<Text, Outcome>,
  build: Text,
) -> Report {
  require plan.is_full and results.get(build) == :failed
  require every entry in plan.entries {
    if entry.name == build {
      entry.decision is :audited
    } else {
      results.get(entry.name) == :passed or (entry.needs.has(build) and not results.has(entry.name))
    }
  }

  claim if succeeds { result.finding is :missed }

  planner.record(plan, results)
}

// Delivering a plan's results again never gets them counted again.
pub fn record_twice(edit planner: Planner, plan: Plan, results: Map<Text, Outcome>) {
  claim fails

  _ = planner.record(plan, results)
  _ = planner.record(plan, results)
}

// The budget is never cut unless one of the checks that it picked has caught a failure.
pub fn record_without_a_catch(edit planner: Planner, plan: Plan, results: Map<Text, Outcome>) {
  require every entry in plan.entries {
    entry.decision is :audited or results.get(entry.name) != :failed
  }

  claim planner.budget() >= (old planner).budget()

  _ = planner.record(plan, results)
}

// A check that fails in one full run after another can cut the budget three times at most.
pub fn fail_a_fourth_time(
  edit planner: Planner,
  tags: [Text],
  checks: [Check],
  results: Map<Text, Outcome>,
  broken: Text,
) -> Bool {
  require results.get(broken) == :failed
  require every name, outcome in results { name == broken or outcome is not :failed }

  claim if succeeds { result }

  proof three_failures_suffice()
  _ = fail_in_full_run(edit planner, tags, checks, results, broken)
  _ = fail_in_full_run(edit planner, tags, checks, results, broken)
  _ = fail_in_full_run(edit planner, tags, checks, results, broken)
  budget = planner.budget()
  report = fail_in_full_run(edit planner, tags, checks, results, broken)
  report.verdict is :failed and report.finding is not :caught and planner.budget() >= budget
}

fn fail_in_full_run(
  edit planner: Planner,
  tags: [Text],
  checks: [Check],
  results: Map<Text, Outcome>,
  broken: Text,
) -> Report {
  require results.get(broken) == :failed
  require every name, outcome in results { name == broken or outcome is not :failed }

  spec before = (old planner).full_results(broken)
  claim if succeeds { planner.full_results(broken) == with_result(before, true) }
  claim if succeeds and are_suspect(before) {
    result.verdict is :failed
      and result.finding is not :caught
      and planner.budget() >= (old planner).budget()
  }

  plan = planner.plan(tags, checks, full: true)
  report = planner.record(plan, results)
  prove plan.entries.any(entry => entry.name == broken)
  report
}

// Setting failures aside never hides a miss or a failure, and never cuts the budget.
pub fn record_only_suspects(
  edit planner: Planner,
  plan: Plan,
  results: Map<Text, Outcome>,
) -> Report {
  require plan.is_full and every entry in plan.entries { results.has(entry.name) }

  claim if succeeds {
    every name in result.set_aside { result.failed.has(name) and result.verdict is :failed }
  }

  claim if succeeds and every entry in plan.entries {
    entry.decision is :audited
      or results.get(entry.name) != :failed
      or result.set_aside.has(entry.name)
  } {
    result.finding is not :caught
      and planner.budget() >= (old planner).budget()
      and (result.finding is :missed) == any entry in plan.entries {
        entry.decision is :audited and results.get(entry.name) == :failed
      }
  }

  report = planner.record(plan, results)
  proof members_of(report.failed, plan.entries, entry => results.get(entry.name) == :failed)
  proof members_of(report.set_aside, plan.entries, entry => {
    report.finding is not :not_measured
      and entry.decision is :required | :new | :overdue | :needed | :chosen
      and results.get(entry.name) == :failed
      and are_suspect((old planner).full_results(entry.name))
  })

  report
}

// A check that was rewritten is never left out on the word of its old version.
pub fn forget_while_open(
  edit planner: Planner,
  tags: [Text],
  checks: [Check],
  results: Map<Text, Outcome>,
  rewritten: Text,
  is_offered_again: Bool,
) -> Plan {
  claim if succeeds {
    every entry in result.entries {
      entry.name != rewritten or entry.decision is :required | :new
    }
  }

  earlier = planner.plan(tags, checks)
  planner.retain(name => name != rewritten)
  if is_offered_again { _ = planner.plan(tags, checks) }
  _ = planner.record(earlier, results)
  planner.plan(tags, checks)
}

// Forgetting one check never costs another its result.
pub fn keep_while_open(
  edit planner: Planner,
  tags: [Text],
  checks: [Check],
  results: Map<Text, Outcome>,
  rewritten: Text,
) -> Plan {
  claim if succeeds {
    every entry in result.entries {
      entry.name == rewritten or not results.has(entry.name) or entry.decision is not :new
    }
  }

  earlier = planner.plan(tags, checks)
  planner.retain(name => name != rewritten)
  _ = planner.plan(tags, checks)
  _ = planner.record(earlier, results)
  planner.plan(tags, checks)
}

// Loading never refuses a plan that was saved, or changes it.
pub fn a_plan_reads_back(plan: Plan) -> Plan {
  claim succeeds and identical(result, plan)

  Plan.load(plan.save())
}

// Saving and loading a planner loses nothing, so no rule can be got round by a restart.
pub fn save_and_load(planner: Planner) -> Planner {
  claim succeeds and identical(result, planner)

  proof maps_go_by_entries()
  Planner.load(planner.settings, planner.save())
}
