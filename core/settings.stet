// What the user chooses.

pub type Count = Int where 1 <= it <= 1 << 56

pub data Settings {
  max_budget: Duration,

  // The most plans in a row that may leave a check out.
  max_skips: Size = 30,

  // One plan in this many is a full run. With none, only those that the caller asks for are.
  full_run_every: Count? = 20,
} where 0s <= max_budget
