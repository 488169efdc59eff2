// Says what a plan's results show about its change.

import ./checks { Entry, Outcome }

pub type Verdict =
  | all_passed         // Every check ran and passed, at once or on a retry.
  | passed_with_skips  // Every check that ran passed, but the plan skipped some.
  | incomplete         // None failed, but one that was to run has no result.
  | failed

// Each of the plan's checks is in exactly one of the lists.
pub data Report {
  verdict: Verdict,
  passed: List<Text>,
  failed: List<Text>,
  flaky: List<Text>,
  skipped: List<Text>,
  unreported: List<Text>,
}

pub fn report_on(entries: [Entry], results: Map<Text, Outcome>) -> Report {
  claim every name in result.passed { results.get(name) == :passed }
  claim (result.verdict is :failed) == entries.any(entry => results.get(entry.name) == :failed)
  claim (result.verdict is :all_passed) == every entry in entries {
    results.get(entry.name) == :passed or results.get(entry.name) == :flaky
  }

  claim if result.verdict is :passed_with_skips {
    every entry in entries { results.has(entry.name) or entry.decision is :skipped }
  }

  passed = names_where(entries, entry => results.get(entry.name) == :passed)
  failed = names_where(entries, entry => results.get(entry.name) == :failed)
  flaky = names_where(entries, entry => results.get(entry.name) == :flaky)
  skipped = names_where(entries, entry => not results.has(entry.name) and not entry.decision.runs)
  unreported = names_where(entries, entry => not results.has(entry.name) and entry.decision.runs)
  verdict: Verdict = if not failed.is_empty() {
    :failed
  } else if not unreported.is_empty() {
    :incomplete
  } else if not skipped.is_empty() {
    :passed_with_skips
  } else {
    :all_passed
  }

  Report { verdict, passed, failed, flaky, skipped, unreported }
}

pub fn names_where(entries: [Entry], matches: pure fn(Entry) -> Bool) -> List<Text> {
  entries.filter(entry => matches(entry)).map(entry => entry.name)
}
