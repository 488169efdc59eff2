// Says what a plan's results show about its change.

import ./checks { Entry, Outcome }
import ./needs { Needs, can_be_ordered }

pub type Verdict =
  | all_passed         // Every check ran and passed, at once or on a retry. There's at least one.
  | passed_with_skips  // Some checks ran and they all passed, but the plan skipped others.
  | incomplete         // None failed, but one that was to run has no result.
  | failed
  | nothing_ran  // The plan had nothing to run, and no result. It's neither a pass nor a failure.

// What a run showed about the checks that the budget picked.
pub type Finding =
  | not_measured  // It wasn't a full run, or some check that isn't blocked has no result.
  | nothing_failed
  | caught        // One of them that isn't suspect failed.
  | missed        // It wasn't caught, and an audited check failed.
  | inconclusive  // Only suspect ones among them failed.

// Each of the plan's checks is in exactly one of the lists from `passed` to `unreported`.
pub data Report {
  verdict: Verdict,
  finding: Finding,
  passed: List<Text>,
  failed: List<Text>,
  flaky: List<Text>,
  skipped: List<Text>,

  // The checks that were to run and have no result. Those with a direct need that failed or is
  // blocked are blocked, and the others are unreported.
  blocked: List<Text> = [],
  unreported: List<Text>,

  // The suspect checks within the budget that failed in a measured full run. They're in `failed`
  // too.
  set_aside: List<Text>,
}

pub fn report_on(
  entries: [Entry],
  is_full: Bool,
  results: Map<Text, Outcome>,
  is_suspect: pure fn(Str) -> Bool,
) -> Report {
  proved require entries.all_distinct(entry => entry.name) and can_be_ordered(entries)

  claim is_report_on(result, entries, is_full, results, is_suspect)

  passed = names_where(entries, entry => results.get(entry.name) == :passed)
  failed = names_where(entries, entry => results.get(entry.name) == :failed)
  flaky = names_where(entries, entry => results.get(entry.name) == :flaky)
  skipped = names_where(entries, entry => not results.has(entry.name) and not entry.decision.runs)
  held_up = blocked_among(entries, results)
  blocked = names_where(entries, entry => held_up.has(entry.name))
  prove every name: Text { blocked.has(name) == held_up.has(name) }
  prove every entry in entries {
    blocked.has(entry.name) == is_blocked(entry, results, name => blocked.has(name))
  }

  unreported = names_where(
    entries,
    entry => not results.has(entry.name) and entry.decision.runs and not held_up.has(entry.name),
  )
  prove failed.is_empty() == every entry in entries { results.get(entry.name) != :failed }
  prove not failed.is_empty() or held_up.is_empty()
  prove not failed.is_empty() or blocked.is_empty()
  prove if failed.is_empty() {
    unreported.is_empty()
      == every entry in entries { results.has(entry.name) or entry.decision is :skipped }
  }

  verdict: Verdict = if not failed.is_empty() {
    :failed
  } else if not unreported.is_empty() {
    :incomplete
  } else if passed.is_empty() and flaky.is_empty() {
    :nothing_ran
  } else if not skipped.is_empty() {
    :passed_with_skips
  } else {
    :all_passed
  }

  finding = finding_of(entries, is_full, results, held_up, is_suspect)
  set_aside = names_where(entries, entry => {
    finding is not :not_measured
      and not entry.decision.is_left_out
      and results.get(entry.name) == :failed
      and is_suspect(entry.name)
  })

  prove lists(blocked, entries, entry => blocked.has(entry.name))
  prove lists(unreported, entries, entry => {
    entry.decision is not :skipped and not results.has(entry.name) and not blocked.has(entry.name)
  })

  prove lists(skipped, entries, entry => entry.decision is :skipped and not results.has(entry.name))
  report = Report {
    verdict,
    finding,
    passed,
    failed,
    flaky,
    skipped,
    blocked,
    unreported,
    set_aside,
  }

  prove report.has_right_lists(entries, results)
  prove report.has_right_verdict(entries, results)
  report
}

fn blocked_among(entries: [Entry], results: Map<Text, Outcome>) -> Set<Text> {
  proved require entries.all_distinct(entry => entry.name) and can_be_ordered(entries)
  claim every entry in entries {
    result.has(entry.name) == is_blocked(entry, results, name => result.has(name))
  }

  claim every name in result {
    any entry in entries { entry.name == name }
  }

  claim result.is_empty() or any entry in entries { results.get(entry.name) == :failed }

  var blocked = Set<Text>()
  if entries.all(entry => entry.needs.is_empty()) { return blocked }
  needs = Needs.of_plan(entries)
  for step, at in needs.order {
    invariant every done, entry in entries {
      blocked.has(entry.name)
        == (needs.places[done] < step and is_blocked(entry, results, name => blocked.has(name)))
    }

    entry = entries[at]
    if entry.needs.any(need => results.get(need) == :failed or blocked.has(need))
        and entry.decision.runs
        and not results.has(entry.name) {
      blocked.add(entry.name)
    }
  }

  blocked
}

// A full run that was cut short isn't measured even if a check failed. Runs that stop at their
// first failure would otherwise count only when they were caught. A blocked check doesn't cut it
// short, or a broken build that the budget left out would never count as a miss.
fn finding_of(
  entries: [Entry],
  is_full: Bool,
  results: Map<Text, Outcome>,
  blocked: Set<Text>,
  is_suspect: pure fn(Str) -> Bool,
) -> Finding {
  claim is_finding(result, entries, is_full, results, name => blocked.has(name), is_suspect)

  if not is_full
      or entries.any(entry => not results.has(entry.name) and not blocked.has(entry.name)) {
    return :not_measured
  }

  failures = entries.filter(entry => results.get(entry.name) == :failed)
  if failures.is_empty() { return :nothing_failed }
  if failures.any(entry => not entry.decision.is_left_out and not is_suspect(entry.name)) {
    return :caught
  }

  if failures.any(entry => entry.decision.is_left_out) { :missed } else { :inconclusive }
}

fn names_where(entries: [Entry], matches: pure fn(Entry) -> Bool) -> List<Text> {
  entries.filter(entry => matches(entry)).map(entry => entry.name)
}

// The claims are written in these terms. Those of other modules can't call `report_on` itself,
// since it isn't proved to return.

pub spec fn is_report_on(
  report: Report,
  entries: [Entry],
  is_full: Bool,
  results: Map<Text, Outcome>,
  is_suspect: fn(Str) -> Bool,
) -> Bool {
  is_finding(
    report.finding,
    entries,
    is_full,
    results,
    name => report.blocked.has(name),
    is_suspect,
  )
    and report.has_right_verdict(entries, results)
    and report.has_right_lists(entries, results)
    and lists(report.set_aside, entries, entry => {
      report.finding is not :not_measured
        and entry.decision is :required | :new | :overdue | :needed | :chosen
        and results.get(entry.name) == :failed
        and is_suspect(entry.name)
    })
}

spec fn Report.has_right_verdict(self, entries: [Entry], results: Map<Text, Outcome>) -> Bool {
  (@verdict is :failed) == entries.any(entry => results.get(entry.name) == :failed)
    and (@verdict is :all_passed)
      == (not entries.is_empty() and every entry in entries {
        results.get(entry.name) == :passed or results.get(entry.name) == :flaky
      })
    and (@verdict is :nothing_ran)
      == (every entry in entries { entry.decision is :skipped and not results.has(entry.name) })
    and (@verdict is :incomplete)
      == (@verdict is not :failed and any entry in entries {
        entry.decision is not :skipped and not results.has(entry.name)
      })
    and (@verdict is not :passed_with_skips
      or every entry in entries { results.has(entry.name) or entry.decision is :skipped })
    and (@verdict is :failed or @blocked.is_empty())
}

// Each list has just the checks that belong in it.
spec fn Report.has_right_lists(self, entries: [Entry], results: Map<Text, Outcome>) -> Bool {
  (every name in @passed { results.get(name) == :passed })
    and lists(@passed, entries, entry => results.get(entry.name) == :passed)
    and lists(@failed, entries, entry => results.get(entry.name) == :failed)
    and lists(@flaky, entries, entry => results.get(entry.name) == :flaky)
    and lists(
      @skipped,
      entries,
      entry => entry.decision is :skipped and not results.has(entry.name),
    )
    and lists(@blocked, entries, entry => @blocked.has(entry.name))
    and (every entry in entries {
      @blocked.has(entry.name) == is_blocked(entry, results, name => @blocked.has(name))
    })
    and lists(@unreported, entries, entry => {
      entry.decision is not :skipped
        and not results.has(entry.name)
        and not @blocked.has(entry.name)
    })
}

spec fn is_finding(
  finding: Finding,
  entries: [Entry],
  is_full: Bool,
  results: Map<Text, Outcome>,
  is_among_blocked: fn(Text) -> Bool,
  is_suspect: fn(Str) -> Bool,
) -> Bool {
  is_measured = is_full
    and every entry in entries { results.has(entry.name) or is_among_blocked(entry.name) }
  if not is_measured { return finding is :not_measured }
  finding is not :not_measured
    and (finding is :nothing_failed)
      == (every entry in entries { results.get(entry.name) != :failed })
    and (finding is :caught) == (any entry in entries {
      entry.decision is :required | :new | :overdue | :needed | :chosen
        and results.get(entry.name) == :failed
        and not is_suspect(entry.name)
    })
    and (finding is :missed)
      == (finding is not :caught and any entry in entries {
        entry.decision is :audited | :skipped and results.get(entry.name) == :failed
      })
}

// The names are those of the entries that belong, in the plan's order.
pub spec fn lists(names: [Text], entries: [Entry], belongs: fn(Entry) -> Bool) -> Bool {
  names == entries.filter(belongs).map(entry => entry.name)
}

// It was to run and has no result, and one of its direct needs failed or is among the blocked.
spec fn is_blocked(
  entry: Entry,
  results: Map<Text, Outcome>,
  is_among_blocked: fn(Text) -> Bool,
) -> Bool {
  entry.decision is not :skipped
    and not results.has(entry.name)
    and any need in entry.needs { results.get(need) == :failed or is_among_blocked(need) }
}

pub proof fn members_of(names: [Text], entries: [Entry], belongs: fn(Entry) -> Bool) {
  require lists(names, entries, belongs)
  claim every entry in entries { not belongs(entry) or names.has(entry.name) }
  claim every name in names {
    any entry in entries { entry.name == name and belongs(entry) }
  }
}
