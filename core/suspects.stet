// Says whether a check has failed in so many full runs that its failures can't be taken as catches.

// This many of its latest results count, and this many failures among them make it suspect.
const window = 20
const suspect_failures = 3

// A check's latest results from full runs, with the latest in the lowest bit. A failure is a 1.
// A list would be far larger when saved, even for a check that never fails.
pub type FullResults = u32 where it < 1 << window

// Adds a result, and drops the oldest.
pub fn with_result(results: FullResults, is_failure: Bool) -> FullResults {
  claim failed_at(result, 0) == is_failure
  claim every age in 1..20 { failed_at(result, age) == failed_at(results, age - 1) }

  (results * 2 + u32(is_failure)) % (1 << window)
}

pub fn are_suspect(results: FullResults) -> Bool {
  claim result == (range_list(0, 20).count(age => failed_at(results, age)) >= 3)

  results.count_ones() >= suspect_failures
}

// Whether the result that came this many before the latest was a failure.
spec fn failed_at(results: FullResults, age: Int) -> Bool {
  0 <= age < 20 and (results >> age) % 2 == 1
}

pub proof fn three_failures_suffice() {
  claim every results: FullResults {
    are_suspect(with_result(with_result(with_result(results, true), true), true))
  }
}
