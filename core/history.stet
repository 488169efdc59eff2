// What has been learned about one check.

pub type History {
  // The number of the latest plan that it has a result from.
  pub readonly last_plan: Size = 0,
}

pub fn History.new() -> History { History {} }

// Plans may be recorded in any order.
pub fn History.learn(edit self, plan: Size) {
  claim @last_plan == max(old @last_plan, plan)

  @last_plan = max(@last_plan, plan)
}
