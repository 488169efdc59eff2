import random

fn proposed(checks: [(Int, F64)], left: i128) -> List<Int> {
  propose(
    [],
    List.filled_by(checks.size, at => Candidate {
      at,
      micros: checks[at].0,
      risk: checks[at].1,
      failed_in: [],
    }),
    left,
  )
}

test "two quick checks beat a slow one that's a little riskier" {
  expect proposed([(100, 0.4), (50, 0.25), (50, 0.3)], 100) == [2, 1]
}

test "a quick check doesn't shut out a slow one that's far riskier" {
  expect proposed([(1, 0.02), (100, 0.9)], 100) == [1]
}

test "a check that takes no time is always worth proposing" {
  expect proposed([(1, 0.9), (0, 0.01)], 0) == [1]
}

test "a faint risk isn't proposed" { expect proposed([(1, 0.001)], 100).is_empty() }

fn failing(at: Size, risk: F64, failed_in: [Size]) -> Candidate {
  Candidate { at, micros: 10, risk, failed_in }
}

const these: List<Size> = [1, 2, 3, 4]
const those: List<Size> = [5, 6, 7, 8]

test "of two checks that always fail together, the second waits behind one that adds something" {
  optional = [failing(0, 0.8, these), failing(1, 0.8, these), failing(2, 0.3, those)]
  expect propose([], optional, 20) == [0, 2]
  expect propose([], optional, 30) == [0, 2, 1]
}

test "a mandatory check stands in for those that fail with it" {
  optional = [failing(1, 0.8, these), failing(2, 0.3, those)]
  expect propose([failing(0, 0.8, these)], optional, 10) == [2]
}

test "a check doesn't stand in for another if this change is unlikely to break it" {
  optional = [failing(1, 0.8, these), failing(2, 0.3, those)]
  expect propose([failing(0, 0.02, these)], optional, 10) == [1]
}

test "a check that doesn't fit doesn't stand in for another" {
  long = Candidate { at: 0, micros: 11, risk: 1.0, failed_in: these }
  expect propose([], [long, failing(1, 0.8, these), failing(2, 0.3, those)], 10) == [1]
}

// A slow version of the ranking, which weighs every check afresh at each step, and shares no code
// with it. `included` has the positions of the mandatory checks, and then of those picked.
type Picks { included: List<Int>, left: Int, worth: F64 = 0.0 }

fn Picks.worth_of(self, checks: [Candidate], at: Int) -> F64 {
  Candidate { risk, failed_in, .. } = checks[at]
  latest = failed_in[max(failed_in.size - 8, 0)..]
  var covered = 0.0
  for plan in latest {
    var stand_in = 0.0
    for other in @included {
      if checks[other].failed_in.has(plan) { stand_in = max(stand_in, checks[other].risk) }
    }

    covered += min(stand_in, risk)
  }

  risk - covered / F64(latest.size + 1)
}

fn Picks.choices(self, checks: [Candidate]) -> List<Int> {
  List.filled_by(checks.size, at => at).filter(at => {
    not @included.has(at) and checks[at].micros <= @left and @worth_of(checks, at) >= 0.005
  })
}

fn Picks.pick(edit self, checks: [Candidate], at: Int) {
  @worth += @worth_of(checks, at)
  @left -= checks[at].micros
  @included.push(at)
}

fn Picks.fill(edit self, checks: [Candidate]) {
  loop {
    choices = @choices(checks)
    next = choices.min_by(at => -@worth_of(checks, at) / F64(checks[at].micros + 1)) else return
    @pick(checks, next)
  }
}

fn plain_proposal(checks: [Candidate], mandatory: Int, left: Int) -> List<Int> {
  var greedy = Picks { included: List.filled_by(mandatory, at => at), left }, other = copy greedy
  greedy.fill(checks)
  passed_over = other.choices(checks).filter(at => not greedy.included.has(at))
  if passed_over.min_by(at => -greedy.worth_of(checks, at)) is some(first) {
    other.pick(checks, first)
    other.fill(checks)
  }

  if other.worth > greedy.worth {
    other.included[mandatory..]
  } else {
    greedy.included[mandatory..]
  }
}

test "the ranking agrees with a plain version" {
  var rng = random.new(each(0..1000))
  risks = [0.0, 0.004, 0.006, 0.02, 0.1, 0.3, 0.5, 0.5, 0.9]
  plans = List.filled_by(14, at => Size(at))
  failures = List.filled_by(8, _ => {
    share = rng.below(5)
    plans.filter(_ => rng.below(4) < share)
  })

  checks = List.filled_by(8, at => Candidate {
    at,
    micros: rng.below(10),
    risk: risks[rng.below(risks.size)],
    failed_in: failures[at],
  })

  split = rng.below(3)
  left = rng.below(25) - 1
  expect propose(checks[..split], checks[split..], left) == plain_proposal(checks, split, left)
}
