// The terms that the calls' claims are written in. No call runs any of this.

part of worthwhile

spec fn are_valid(all_checks: [Check]) -> Bool {
  are_well_formed(all_checks) and have_sound_needs(all_checks)
}

// Every need is among the checks, and there's no cycle.
internal spec fn have_sound_needs(all_checks: [Check]) -> Bool {
  can_be_ordered(as_entries(all_checks))
}

spec fn as_entries(all_checks: [Check]) -> [Entry] {
  all_checks.map(check => Entry {
    name: check.name,
    duration: check.duration,
    decision: :new,
    needs: check.needs,
  })
}

spec fn are_well_formed(all_checks: [Check]) -> Bool {
  every at, check in all_checks {
    check.duration >= 0s and every earlier in 0..at { all_checks[earlier].name != check.name }
  }
}

// All of this check's needs are listed, and that's so of no earlier check that's still to be.
spec fn is_next(entries: [Entry], listed: [Text], name: Str) -> Bool {
  every at, entry in entries {
    if entry.name == name {
      (every need in entry.needs { listed.has(need) }) and every earlier in 0..at {
        other = entries[earlier]
        other.decision is :skipped
          or listed.has(other.name)
          or any need in other.needs { not listed.has(need) }
      }
    }
  }
}

// No plan but this one has been opened, closed or exchanged for another.
spec fn State.keeps_other_plans(self, before: State, number: Size) -> Bool {
  every other: Size {
    other == number
      or (@open_plans.has(other) == before.open_plans.has(other)
        and @fingerprints.get(other) == before.fingerprints.get(other))
  }
}

// This plan is no longer open, and all else that's known of plans is as it was.
spec fn State.has_closed(self, before: State, number: Size) -> Bool {
  not @open_plans.has(number)
    and @keeps_other_plans(before, number)
    and @plans_made == before.plans_made
    and identical(@first_plans, before.first_plans)
}

// The report is right, going by the checks that this planner holds suspect.
spec fn Planner.is_right_report(
  self,
  report: Report,
  plan: Plan,
  results: Map<Text, Outcome>,
) -> Bool {
  is_report_on(
    report,
    plan.entries,
    plan.is_full,
    results,
    name => are_suspect(@full_results(name)),
  )
}

// Each result has been learned from exactly once, unless its check was forgotten after the plan was
// made. Nothing has changed about any other check.
spec fn State.has_learned(
  self,
  before: State,
  plan: Plan,
  results: Map<Text, Outcome>,
  max_links: Size,
) -> Bool {
  (every name: Text {
    (results.has(name) and before.learns_from(plan.number, name))
      or identical(@histories.get(name), before.histories.get(name))
  })
    and every name, outcome in results {
      earlier = before.histories.get(name) else History()
      if before.learns_from(plan.number, name) {
        @histories.get(name) is some(past)
          and past.follows(earlier, plan.number, outcome, max_links, plan.is_full)
      }
    }
}

internal spec fn Planner.remembers_alike(self, before: Planner, name: Str) -> Bool {
  identical(@state.histories.get(name), before.state.histories.get(name))
}

// Leaving the check out of the next plan would still put it within max_skips plans of a result.
spec fn Planner.may_leave_out(self, check: Check) -> Bool {
  not check.is_required
    and @state.histories.get(check.name) is some(past)
    and @state.plans_made + 1 <= past.last_plan + @settings.max_skips
}

// What has to be true of the next plan's entries.
spec fn Planner.is_sound(self, entries: [Entry], all_checks: [Check], is_full: Bool) -> Bool {
  entries.size == all_checks.size
    and fills_budget(entries, @budget())
    and can_be_ordered(entries)
    and meets_needs(entries)
    and every at, check in all_checks {
      entry = entries[at]
      entry.name == check.name
        and entry.duration == check.duration
        and (entry.decision is :required | :new | :overdue) == not @may_leave_out(check)
        and entry.needs.all_distinct(need => need)
        and (every need: Text { entry.needs.has(need) == check.needs.has(need) })
        and (entry.decision is :needed)
          == (@may_leave_out(check) and is_needed(entries, check.name))
        and (entry.decision is :required) == check.is_required
        and (entry.decision is :new) == not (check.is_required or @state.histories.has(check.name))
        and entry.decision != if is_full { :skipped } else { :audited }
    }
}

// A check's history after one more result. Claims can't call a method that edits, so they call
// this.
fn State.history_after(
  self,
  name: Str,
  outcome: Outcome,
  number: Size,
  tags: [Text],
  is_full: Bool,
  max_links: Size,
) -> History {
  var after = copy (@histories.get(name) else History())
  after.learn(number, Set.of(tags), @last_tags, outcome, max_links, is_full)
  after
}
