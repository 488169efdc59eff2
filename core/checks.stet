// The words that the rest of the package shares.

import json { Json }
import time

// One of the user's checks. Its name is what ties it to its history. `needs` has the names of the
// other checks that must pass before it can run.
pub data Check { name: Text, duration: Duration, is_required: Bool = false, needs: List<Text> = [] }

// What a plan does with a check, and why. A needed one is only mandatory because another mandatory
// check needs it. A check that the budget leaves out is skipped, unless the plan is a full run,
// which audits it to see what skipping it would have missed.
pub table Decision | runs: Bool | is_left_out: Bool {
  required         | true       | false
  new              | true       | false
  overdue          | true       | false
  needed           | true       | false
  chosen           | true       | false
  audited          | true       | true
  skipped          | false      | true
}

pub data Entry { name: Text, duration: time.Seconds, decision: Decision, needs: List<Text> = [] }

// A plan with no needs is written just as it was before checks had them.
pub Entry is Json { omits_defaults = true }

// How a check ended. A flaky one failed and then passed on a retry, with nothing changed between.
// A check that didn't run has no outcome.
pub type Outcome = passed | failed | flaky
