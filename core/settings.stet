// What the user chooses.

pub type Count = Int where 1 <= it <= 1 << 56
pub type Percent = Int where 0 <= it <= 100

pub data Settings {
  // The bounds that the budget moves between.
  min_budget: Duration,
  max_budget: Duration,

  // The most plans in a row that may leave a check out.
  max_skips: Size = 30,

  // One plan in this many is a full run. With none, only those that the caller asks for are.
  full_run_every: Count? = 20,

  // The miss rate that the budget is steered toward.
  target_miss_percent: Percent = 5,

  // The miss rate is over this many of the latest full runs that were caught or missed.
  miss_window: Count = 40,

  // The most tags that one check stays linked to, which bounds the memory that it takes. A change
  // that touches more tags than this adds no links.
  max_links: Count = 100,
} where 0s <= min_budget <= max_budget

pub fn Settings.allows(self, budget: Duration) -> Bool { @min_budget <= budget <= @max_budget }
