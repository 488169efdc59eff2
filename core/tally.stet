// A count of runs and failures in which old results fade, so that what's learned can change.

import json { Json }

// Counts are kept in thousandths of a result.
const one = 1000

// Each run takes away one part in this many, so a tally reflects about that many runs.
const memory = 300

// With no results to replace them, the old ones only fade to this many, so that the rate is kept.
const least_runs = 30

type Weight = Int where 0 <= it <= one * memory

pub type Tally { run_weight: Weight, failure_weight: Weight } where failure_weight <= run_weight

pub Tally is Json {
  run_weight as "runs"
  failure_weight as "failures"
}

pub fn Tally.new() -> Tally { Tally { run_weight: 0, failure_weight: 0 } }

pub fn Tally.runs(self) -> F64 { F64(@run_weight) / F64(one) }
pub fn Tally.failures(self) -> F64 { F64(@failure_weight) / F64(one) }

pub fn Tally.add(edit self, is_failure: Bool) {
  claim @follows(old self, is_failure)

  self = Tally {
    run_weight: faded(@run_weight) + one,
    failure_weight: faded(@failure_weight) + if is_failure { one } else { 0 },
  }
}

// For a run that this tally doesn't count. Later results then count for more.
pub fn Tally.fade(edit self) {
  if @run_weight <= least_runs * one { return }
  self = Tally { run_weight: faded(@run_weight), failure_weight: faded(@failure_weight) }
}

// The share of runs that failed. One more run is counted, so that an empty tally has a rate.
pub fn Tally.rate(self) -> F64 { @failures() / (@runs() + 1.0) }

fn faded(weight: Weight) -> Int { weight * (memory - 1) / memory }

// The old counts have faded by one part in 300, and just one result has been added.
pub spec fn Tally.follows(self, before: Tally, is_failure: Bool) -> Bool {
  @run_weight == before.run_weight * 299 / 300 + 1000
    and @failure_weight == before.failure_weight * 299 / 300 + if is_failure { 1000 } else { 0 }
}
