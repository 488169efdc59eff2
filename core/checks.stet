// The words that the rest of the package shares.

// One of the user's checks. Its name is what ties it to its history.
pub data Check { name: Text, duration: Duration, is_required: Bool = false }

// What a plan does with a check, and why.
pub table Decision | runs: Bool | is_mandatory: Bool {
  required         | true       | true
  new              | true       | true
  overdue          | true       | true
  chosen           | true       | false
  skipped          | false      | false
}

pub data Entry { name: Text, duration: Duration, decision: Decision }

// How a check ended. A flaky one failed and then passed on a retry, with nothing changed between.
// A check that didn't run has no outcome.
pub type Outcome = passed | failed | flaky
