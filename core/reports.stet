// Says what a plan's results show about its change.

import ./checks { Entry, Outcome }
import ./needs { Needs }

pub type Verdict =
  | all_passed         // Every check ran and passed, at once or on a retry. There's at least one.
  | passed_with_skips  // Some checks ran and they all passed, but the plan skipped others.
  | incomplete         // None failed, but one that was to run has no result.
  | failed
  | nothing_ran  // The plan had nothing to run, and no result. It's neither a pass nor a failure.

// What a run showed about the checks that the budget picked.
pub type Finding =
  | not_measured  // It wasn't a full run, or some check that isn't blocked has no result.
  | nothing_failed
  | caught        // One of them that isn't suspect failed.
  | missed        // It wasn't caught, and an audited check failed.
  | inconclusive  // Only suspect ones among them failed.

// Each of the plan's checks is in exactly one of the lists from `passed` to `unreported`.
pub data Report {
  verdict: Verdict,
  finding: Finding,
  passed: List<Text>,
  failed: List<Text>,
  flaky: List<Text>,
  skipped: List<Text>,

  // The checks that were to run and have no result. Those with a direct need that failed or is
  // blocked are blocked, and the others are unreported.
  blocked: List<Text> = [],
  unreported: List<Text>,

  // The suspect checks within the budget that failed in a measured full run. They're in `failed`
  // too.
  set_aside: List<Text>,
}

pub fn report_on(
  entries: [Entry],
  is_full: Bool,
  results: Map<Text, Outcome>,
  is_suspect: pure fn(Str) -> Bool,
) -> Report {
  claim result.finding == finding_of(entries, is_full, results, Set.of(result.blocked), is_suspect)
  claim every name in result.passed { results.get(name) == :passed }
  claim (result.verdict is :failed) == entries.any(entry => results.get(entry.name) == :failed)
  claim (result.verdict is :all_passed)
    == (not entries.is_empty() and every entry in entries {
      results.get(entry.name) == :passed or results.get(entry.name) == :flaky
    })

  claim (result.verdict is :nothing_ran)
    == every entry in entries { entry.decision is :skipped and not results.has(entry.name) }

  claim (result.verdict is :incomplete)
    == (result.verdict is not :failed and any entry in entries {
      entry.decision is not :skipped and not results.has(entry.name)
    })

  // Each list has just the checks that belong in it.
  claim lists(result.passed, entries, entry => results.get(entry.name) == :passed)
  claim lists(result.failed, entries, entry => results.get(entry.name) == :failed)
  claim lists(result.flaky, entries, entry => results.get(entry.name) == :flaky)
  claim lists(result.skipped, entries, entry => {
    entry.decision is :skipped and not results.has(entry.name)
  })

  claim lists(result.unreported, entries, entry => {
    entry.decision is not :skipped
      and not results.has(entry.name)
      and not result.blocked.has(entry.name)
  })

  claim lists(result.set_aside, entries, entry => {
    result.finding is not :not_measured
      and entry.decision is :required | :new | :overdue | :needed | :chosen
      and results.get(entry.name) == :failed
      and is_suspect(entry.name)
  })

  claim if result.verdict is :passed_with_skips {
    every entry in entries { results.has(entry.name) or entry.decision is :skipped }
  }

  passed = names_where(entries, entry => results.get(entry.name) == :passed)
  failed = names_where(entries, entry => results.get(entry.name) == :failed)
  flaky = names_where(entries, entry => results.get(entry.name) == :flaky)
  skipped = names_where(entries, entry => not results.has(entry.name) and not entry.decision.runs)
  held_up = blocked_among(entries, results)
  blocked = names_where(entries, entry => held_up.has(entry.name))
  unreported = names_where(
    entries,
    entry => not results.has(entry.name) and entry.decision.runs and not held_up.has(entry.name),
  )
  verdict: Verdict = if not failed.is_empty() {
    :failed
  } else if not unreported.is_empty() {
    :incomplete
  } else if passed.is_empty() and flaky.is_empty() {
    :nothing_ran
  } else if not skipped.is_empty() {
    :passed_with_skips
  } else {
    :all_passed
  }

  finding = finding_of(entries, is_full, results, held_up, is_suspect)
  set_aside = names_where(entries, entry => {
    finding is not :not_measured
      and not entry.decision.is_left_out
      and results.get(entry.name) == :failed
      and is_suspect(entry.name)
  })

  Report { verdict, finding, passed, failed, flaky, skipped, blocked, unreported, set_aside }
}

fn blocked_among(entries: [Entry], results: Map<Text, Outcome>) -> Set<Text> {
  var blocked = Set<Text>()
  for at in Needs.of_plan(entries).order {
    entry = entries[at]
    if entry.needs.any(need => results.get(need) == :failed or blocked.has(need))
        and entry.decision.runs
        and not results.has(entry.name) {
      blocked.add(entry.name)
    }
  }

  blocked
}

// A full run that was cut short isn't measured even if a check failed. Runs that stop at their
// first failure would otherwise count only when they were caught. A blocked check doesn't cut it
// short, or a broken build that the budget left out would never count as a miss.
pub fn finding_of(
  entries: [Entry],
  is_full: Bool,
  results: Map<Text, Outcome>,
  blocked: Set<Text>,
  is_suspect: pure fn(Str) -> Bool,
) -> Finding {
  claim (result is not :not_measured)
    == (is_full and every entry in entries { results.has(entry.name) or blocked.has(entry.name) })
  claim if result is not :not_measured {
    (result is :nothing_failed) == (every entry in entries { results.get(entry.name) != :failed })
      and (result is :caught) == (any entry in entries {
        entry.decision is :required | :new | :overdue | :needed | :chosen
          and results.get(entry.name) == :failed
          and not is_suspect(entry.name)
      })
      and (result is :missed)
        == (result is not :caught and any entry in entries {
          entry.decision is :audited | :skipped and results.get(entry.name) == :failed
        })
  }

  if not is_full
      or entries.any(entry => not results.has(entry.name) and not blocked.has(entry.name)) {
    return :not_measured
  }

  failures = entries.filter(entry => results.get(entry.name) == :failed)
  if failures.is_empty() { return :nothing_failed }
  if failures.any(entry => not entry.decision.is_left_out and not is_suspect(entry.name)) {
    return :caught
  }

  if failures.any(entry => entry.decision.is_left_out) { :missed } else { :inconclusive }
}

pub fn names_where(entries: [Entry], matches: pure fn(Entry) -> Bool) -> List<Text> {
  entries.filter(entry => matches(entry)).map(entry => entry.name)
}

// The names are those of the entries that belong, in the plan's order.
pub spec fn lists(names: [Text], entries: [Entry], belongs: fn(Entry) -> Bool) -> Bool {
  names == entries.filter(belongs).map(entry => entry.name)
}
