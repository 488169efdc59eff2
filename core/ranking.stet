// Proposes which optional checks to run. It's a heuristic, and the rules of a plan don't rest on
// it.

// A check that's worth less than this waits its turn with those that have never failed. Otherwise
// faint links would take all the time, and the other checks would all fall overdue together.
const least_worth = 0.005

// `at` is the check's position in the plan.
pub data Candidate { at: Size, micros: Int, risk: F64 }

type Proposal { positions: List<Int> = [], worth: F64 = 0.0, left: i128 }

// Returns the positions of the optional checks that are most worth the microseconds that are left.
pub fn propose(optional: [Candidate], left: i128) -> List<Int> {
  candidates =
    optional.filter(candidate => candidate.risk >= least_worth and candidate.micros <= left)
  start = Proposal { left }
  plain = extended(start, candidates)

  // Going by worth per second, a few quick checks can shut out a long one that's worth far more.
  // So this also tries starting from the best check that was left out.
  taken = Set.of(plain.positions)
  rest = candidates.filter(candidate => not taken.has(candidate.at))
  best = rest.max_by(candidate => candidate.risk) else return plain.positions
  var seeded = start
  seeded.add(best)
  other = extended(seeded, candidates.filter(candidate => candidate.at != best.at))
  if other.worth > plain.worth { other.positions } else { plain.positions }
}

fn Proposal.add(edit self, candidate: Candidate) {
  @positions.push(candidate.at)
  @worth += candidate.risk
  @left -= candidate.micros
}

// Adds the candidates that fit, in order of their worth per second.
fn extended(start: Proposal, candidates: [Candidate]) -> Proposal {
  var proposal = copy start
  for candidate in candidates.sorted_by(each => -each.risk / F64(each.micros + 1)) {
    if candidate.micros <= proposal.left { proposal.add(candidate) }
  }

  proposal
}
