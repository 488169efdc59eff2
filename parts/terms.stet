// The terms that the calls' claims are written in. No call runs any of this.

part of worthwhile

spec fn are_valid(all_checks: [Check]) -> Bool {
  are_well_formed(all_checks) and have_sound_needs(all_checks)
}

// Every need is among the checks, and there's no cycle.
internal spec fn have_sound_needs(all_checks: [Check]) -> Bool {
  can_be_ordered(as_entries(all_checks))
}

spec fn as_entries(all_checks: [Check]) -> [Entry] {
  all_checks.map(check => Entry {
    name: check.name,
    duration: check.duration,
    decision: :new,
    needs: check.needs,
  })
}

spec fn are_well_formed(all_checks: [Check]) -> Bool {
  every at, check in all_checks {
    check.duration >= 0s and every earlier in 0..at { all_checks[earlier].name != check.name }
  }
}

// All of this check's needs are listed, and that's so of no earlier check that's still to be.
spec fn is_next(entries: [Entry], listed: [Text], name: Str) -> Bool {
  every at, entry in entries {
    if entry.name == name {
      (every need in entry.needs { listed.has(need) }) and every earlier in 0..at {
        other = entries[earlier]
        other.decision is :skipped
          or listed.has(other.name)
          or any need in other.needs { not listed.has(need) }
      }
    }
  }
}

// No plan but this one has been opened, closed or exchanged for another.
spec fn Planner.keeps_other_plans(self, before: Planner, number: Size) -> Bool {
  every other: Size {
    other == number
      or (@state.open_plans.has(other) == before.state.open_plans.has(other)
        and @state.fingerprints.get(other) == before.state.fingerprints.get(other))
  }
}

internal spec fn Planner.remembers_alike(self, before: Planner, name: Str) -> Bool {
  identical(@state.histories.get(name), before.state.histories.get(name))
}

// Leaving the check out of the next plan would still put it within max_skips plans of a result.
spec fn Planner.may_leave_out(self, check: Check) -> Bool {
  not check.is_required
    and @state.histories.get(check.name) is some(past)
    and @state.plans_made + 1 <= past.last_plan + @settings.max_skips
}

// What has to be true of the next plan's entries.
spec fn Planner.is_sound(self, entries: [Entry], all_checks: [Check], is_full: Bool) -> Bool {
  entries.size == all_checks.size
    and fills_budget(entries, @budget())
    and can_be_ordered(entries)
    and meets_needs(entries)
    and every at, check in all_checks {
      entry = entries[at]
      entry.name == check.name
        and entry.duration == check.duration
        and (entry.decision is :required | :new | :overdue) == not @may_leave_out(check)
        and entry.needs.all_distinct(need => need)
        and (every need: Text { entry.needs.has(need) == check.needs.has(need) })
        and (entry.decision is :needed)
          == (@may_leave_out(check) and is_needed(entries, check.name))
        and (entry.decision is :required) == check.is_required
        and (entry.decision is :new) == not (check.is_required or @state.histories.has(check.name))
        and entry.decision != if is_full { :skipped } else { :audited }
    }
}

// A history after one more result. It's only for claims, which can't call a method that edits.
fn learned(
  before: History,
  number: Size,
  tags: [Text],
  tags_before: Set<Text>,
  outcome: Outcome,
  max_links: Size,
  is_full: Bool,
) -> History {
  var after = copy before
  after.learn(number, Set.of(tags), tags_before, outcome, max_links, is_full)
  after
}
