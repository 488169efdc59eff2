// The ways in which a call can be refused.

import ./needs { Tangle }

// Why a call was refused. It has changed nothing.
pub type Problem =
  | duplicate_check(Text)
  | negative_duration(Text)
  | unknown_need(check: Text, need: Text)
  | cycle(Text)  // One of the checks that are in it.
  | unknown_check(Text)
  | plan_not_open(Int)
  | damaged(Text)

pub Problem is Shown {
  fn text(self) -> Text {
    match self {
      :duplicate_check(name) => "two checks are named \"{name}\""
      :negative_duration(name) => "the check \"{name}\" has a negative duration"
      :unknown_need(check, need) =>
        "the check \"{check}\" needs \"{need}\", which isn't among the checks"
      :cycle(name) => "the check \"{name}\" needs itself, directly or through others"
      :unknown_check(name) => "there's a result for \"{name}\", which isn't in the plan"
      :plan_not_open(number) =>
        "plan {number} is already recorded, or isn't one that this planner made"
      :damaged(reason) => "the saved text can't be read: {reason}"
    }
  }
}

pub fn problem_of(tangle: Tangle) -> Problem {
  match tangle {
    :unknown(check, need) => :unknown_need(check, need)
    :cycle(name) => :cycle(name)
  }
}
