import random
import ./checks { Entry }
import ./needs { Needs }

// A check, whose needs are given by their positions.
data Offer { micros: Int, risk: F64, failed_in: List<Size> = [], needs: List<Int> = [] }

// The positions that are proposed, if this many of the first checks are mandatory.
fn proposal(offers: [Offer], mandatory: Int, left: i128) -> List<Int> {
  entries = List.filled_by(offers.size, at => Entry {
    name: "{at}",
    duration: 1us * offers[at].micros,
    decision: if at < mandatory { :required } else { :skipped },
    needs: offers[at].needs.map(need => "{need}"),
  })

  needs = Needs.of_plan(entries)
  all = List.filled_by(offers.size, at => Candidate {
    at,
    micros: offers[at].micros,
    risk: offers[at].risk,
    failed_in: offers[at].failed_in,
  })

  propose(all[..mandatory], all[mandatory..], Selection(entries, needs, left)).positions
}

fn proposed(checks: [(Int, F64)], left: i128) -> List<Int> {
  proposal(checks.map(((micros, risk)) => Offer { micros, risk }), 0, left)
}

test "two quick checks beat a slow one that's a little riskier" {
  expect proposed([(100, 0.4), (50, 0.25), (50, 0.3)], 100) == [2, 1]
}

test "a quick check doesn't shut out a slow one that's far riskier" {
  expect proposed([(1, 0.02), (100, 0.9)], 100) == [1]
}

test "a check that takes no time is always worth proposing" {
  expect proposed([(1, 0.9), (0, 0.01)], 0) == [1]
}

test "a faint risk isn't proposed" { expect proposed([(1, 0.001)], 100).is_empty() }

fn failing(risk: F64, failed_in: [Size]) -> Offer { Offer { micros: 10, risk, failed_in } }

const these: List<Size> = [1, 2, 3, 4]
const those: List<Size> = [5, 6, 7, 8]

test "of two checks that always fail together, the second waits behind one that adds something" {
  optional = [failing(0.8, these), failing(0.8, these), failing(0.3, those)]
  expect proposal(optional, 0, 20) == [0, 2]
  expect proposal(optional, 0, 30) == [0, 2, 1]
}

test "a mandatory check stands in for those that fail with it" {
  optional = [failing(0.8, these), failing(0.3, those)]
  expect proposal([failing(0.8, these)] + optional, 1, 10) == [2]
}

test "a check doesn't stand in for another if this change is unlikely to break it" {
  optional = [failing(0.8, these), failing(0.3, those)]
  expect proposal([failing(0.02, these)] + optional, 1, 10) == [1]
}

test "a check that doesn't fit doesn't stand in for another" {
  long = Offer { micros: 11, risk: 1.0, failed_in: these }
  expect proposal([long, failing(0.8, these), failing(0.3, those)], 0, 10) == [1]
}

test "a check's time includes that of the need that it would bring in" {
  build = Offer { micros: 90, risk: 0.0 }
  offers = [build, Offer { micros: 10, risk: 0.5, needs: [0] }]
    + List.filled(2, Offer { micros: 50, risk: 0.3 })
  expect proposal(offers, 0, 100) == [2, 3]
  expect proposal(offers, 0, 200) == [2, 3, 0, 1]
  expect proposal(offers, 1, 60) == [1, 2]
}

test "a need that's in makes all that need it cheaper, however indirectly" {
  offers = [
    Offer { micros: 90, risk: 0.0 },
    Offer { micros: 10, risk: 0.9, needs: [0] },
    Offer { micros: 5, risk: 0.0, needs: [0] },
    Offer { micros: 5, risk: 0.1, needs: [2] },
    Offer { micros: 10, risk: 0.05 },
  ]

  expect proposal(offers, 0, 110) == [0, 1, 2, 3]
}

// A slow version of the ranking, which weighs every check afresh at each step, and shares no code
// with it. `included` has the positions of the mandatory checks, and then of those picked.
type Picks { included: List<Int>, left: Int, worth: F64 = 0.0 }

fn Picks.worth_of(self, checks: [Offer], at: Int) -> F64 {
  Offer { risk, failed_in, .. } = checks[at]
  latest = failed_in[max(failed_in.size - 8, 0)..]
  var worth = risk
  for plan in latest {
    var stand_in = 0.0, stand_ins = 0
    for other in @included {
      if not checks[other].failed_in.has(plan) { continue }
      stand_in = max(stand_in, checks[other].risk)
      stand_ins += 1
    }

    kept = (1.0 / F64(latest.size + 1)).powi(stand_ins)
    worth -= (1.0 - kept) / F64(latest.size) * min(stand_in, risk)
  }

  worth
}

// The check and all that it needs, less those that are included, with the last need first.
fn Picks.brought_by(self, checks: [Offer], at: Int) -> List<Int> {
  var found = List<Int>()
  if @included.has(at) { return found }
  for need in reverse checks[at].needs {
    for other in @brought_by(checks, need) { _ = found.push_unique(other) }
  }

  found + [at]
}

fn Picks.cost_of(self, checks: [Offer], at: Int) -> Int {
  @brought_by(checks, at).sum(other => checks[other].micros)
}

fn Picks.choices(self, checks: [Offer]) -> List<Int> {
  List.filled_by(checks.size, at => at).filter(at => {
    not @included.has(at) and @cost_of(checks, at) <= @left and @worth_of(checks, at) >= 0.005
  })
}

fn Picks.pick(edit self, checks: [Offer], at: Int) {
  for other in @brought_by(checks, at) {
    @worth += @worth_of(checks, other)
    @left -= checks[other].micros
    @included.push(other)
  }
}

fn Picks.fill(edit self, checks: [Offer]) {
  loop {
    choices = @choices(checks)
    next = choices.min_by(at => -@worth_of(checks, at) / F64(@cost_of(checks, at) + 1)) else return
    @pick(checks, next)
  }
}

fn plain_proposal(checks: [Offer], mandatory: Int, left: Int) -> List<Int> {
  var greedy = Picks { included: List.filled_by(mandatory, at => at), left }, other = copy greedy
  greedy.fill(checks)
  passed_over = other.choices(checks).filter(at => not greedy.included.has(at))
  if passed_over.min_by(at => -greedy.worth_of(checks, at)) is some(first) {
    other.pick(checks, first)
    other.fill(checks)
  }

  if other.worth > greedy.worth {
    other.included[mandatory..]
  } else {
    greedy.included[mandatory..]
  }
}

test "the ranking agrees with a plain version" {
  var rng = random.new(each(0..1000))
  risks = [0.0, 0.004, 0.006, 0.02, 0.1, 0.3, 0.5, 0.5, 0.9]
  plans = List.filled_by(14, at => Size(at))
  failures = List.filled_by(8, _ => {
    share = rng.below(5)
    plans.filter(_ => rng.below(4) < share)
  })

  var checks = List.filled_by(8, at => Offer {
    micros: rng.below(10),
    risk: risks[rng.below(risks.size)],
    failed_in: failures[at],
  })

  split = rng.below(3)
  left = rng.below(25) - 1
  expect proposal(checks, split, left) == plain_proposal(checks, split, left)

  // Now each optional check may need any that's earlier in a shuffle.
  var order = List.filled_by(8, at => at)
  rng.shuffle(edit order[split..])
  for step in split..8 {
    checks[order[step]].needs = order[..step].filter(_ => rng.below(3) == 0)
  }

  room = left + rng.below(20)
  expect proposal(checks, split, room) == plain_proposal(checks, split, room)
}

type Twins = Int where 1 <= it <= 300
type Shared = Int where 4 <= it <= 64
type Percent = Int where 25 <= it <= 90
type Micros = Int where 0 <= it <= 1000

// One of the twins and the loner catch all that there is to catch, and there's room for those.
test "no number of checks that always fail together shuts out one that fails alone" (
  twins: Twins,
  shared: Shared,
  percents: (Percent, Percent),
  micros: (Micros, Micros),
  spare: Micros,
) {
  failed_in = List.filled_by(shared, at => Size(at + 1))
  twin = Offer { micros: micros.0, risk: F64(percents.0) / 100.0, failed_in }
  loner = Offer { micros: micros.1, risk: F64(percents.1) / 100.0, failed_in: [0] }
  chosen = proposal(List.filled(twins, twin) + [loner], 0, twin.micros + loner.micros + spare)
  expect chosen.has(twins) and chosen.size > 1
}
