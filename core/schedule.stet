// Decides which plans are full runs.

import random
import ./settings { Count }

// Each block of plans has one full run, at a place that looks random and is always the
// same. A fixed place could keep landing on the same kind of change, or just as many checks fall
// overdue, and the miss rate would then say little about the other plans.
pub fn is_full_run_due(plans_made: Size, block_size: Count?) -> Bool {
  size = block_size else return false
  var rng = random.new(plans_made / size)
  plans_made % size == rng.below(size)
}
