// Measures the miss rate, and moves the budget by it.

import json { Json }
import time
import ./reports { Finding }
import ./settings { Settings }

// A step is the distance between the budget's bounds, divided by one of these. Missing a broken
// change costs more than running a few more checks, so the budget rises faster than it falls.
const steps_up = 4
const steps_down = 16

// Of the latest full runs that were caught or missed, how many were missed.
pub data MissRate { missed: Size, out_of: Size }

// Returns none until a full run has been caught or missed.
pub fn MissRate.fraction(self) -> F64? {
  if @out_of == 0 { none } else { F64(@missed) / F64(@out_of) }
}

pub type Gauge {
  pub readonly budget: time.Seconds,

  // For each of the latest full runs that were caught or missed, whether it was missed. Oldest
  // first.
  pub readonly misses: List<Bool> = [],
}

pub Gauge is Json

// The budget starts at its most generous, since nothing is known yet.
pub fn Gauge.new(settings: Settings) -> Gauge { Gauge { budget: settings.max_budget } }

// Returns the gauge with its budget and its window brought within these settings.
pub fn Gauge.fitted_to(self, settings: Settings) -> Gauge {
  claim result.budget == min(max(@budget, settings.min_budget), settings.max_budget)
  claim result.misses == @misses[max(@misses.size - settings.miss_window, 0)..]
  claim settings.allows(result.budget)
  claim if settings.allows(@budget) and @misses.size <= settings.miss_window { result == self }

  Gauge {
    budget: @budget.clamp(settings.min_budget, settings.max_budget),
    misses: @misses.last_items(settings.miss_window),
  }
}

pub fn Gauge.miss_rate(self) -> MissRate {
  claim result.missed == @misses.count(is_miss => is_miss) and result.out_of == @misses.size

  MissRate { missed: @misses.count(is_miss => is_miss), out_of: @misses.size }
}

// The budget moves only when the finding and the rate agree. The rate lags, so by itself it would
// go on raising the budget for one old miss.
pub fn Gauge.observe(edit self, finding: Finding, settings: Settings) {
  require settings.allows(@budget)

  claim settings.allows(@budget)
  claim @follows(old self, finding, settings)

  if finding is not :caught | :missed { return }
  @misses.push(finding is :missed)
  @misses.remove_range(0, max(@misses.size - settings.miss_window, 0))

  rate = @miss_rate()
  is_over_target = rate.missed * 100 > rate.out_of * settings.target_miss_percent
  span = (settings.max_budget - settings.min_budget).micros()
  if finding is :missed and is_over_target {
    @budget = min(@budget + span.ceil_div(steps_up) * 1us, settings.max_budget)
  } else if finding is :caught and not is_over_target {
    @budget = max(@budget - span.ceil_div(steps_down) * 1us, settings.min_budget)
  }
}

// What a finding may and must do to a gauge.
pub spec fn Gauge.follows(self, before: Gauge, finding: Finding, settings: Settings) -> Bool {
  all = before.misses + [finding is :missed]
  is_over = @misses.count(is_miss => is_miss) * 100 > @misses.size * settings.target_miss_percent
  low = settings.min_budget.micros()
  high = settings.max_budget.micros()
  span = high - low
  rise = @budget.micros() - before.budget.micros()
  if finding is :not_measured | :nothing_failed | :inconclusive { return identical(self, before) }
  @misses == all[max(all.size - settings.miss_window, 0)..]
    and (@budget > before.budget)
      == (finding is :missed and is_over and before.budget < settings.max_budget)
    and (@budget < before.budget)
      == (finding is :caught and not is_over and before.budget > settings.min_budget)
    and (rise <= 0 or rise == min(span.ceil_div(4), high - before.budget.micros()))
    and (rise >= 0 or -rise == min(span.ceil_div(16), before.budget.micros() - low))
}
