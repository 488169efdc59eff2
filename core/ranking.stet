// Proposes which optional checks to run. It's a heuristic, and a plan's rules don't rest on it.

// A check that's worth less than this waits its turn with those that have never failed. Otherwise
// faint links would take all the time, and the other checks would all fall overdue together.
const least_worth = 0.005

// Whether a check fails together with others is judged by this many of its latest failures.
const judged_failures = 8

// `at` is the check's position in the plan, and `failed_in` has the numbers of the latest plans in
// which it failed.
pub data Candidate { at: Size, micros: Int, risk: F64, failed_in: [Size] }

type Proposal {
  positions: List<Int> = [],
  worth: F64 = 0.0,
  left: i128,

  // For each past plan, the highest risk among the included checks that failed in it.
  cover: Map<Size, F64> = Map(),
}

// Returns the positions of the optional checks that are most worth the microseconds that are left.
pub fn propose(mandatory: [Candidate], optional: [Candidate], left: i128) -> List<Int> {
  var start = Proposal { left }
  for candidate in mandatory { start.cover_failures_of(candidate) }
  candidates = optional.filter(candidate => start.would_take(candidate))
  plain = extended(start, candidates)

  // Going by worth per second, a few quick checks can shut out a long one that's worth far more.
  // So this also tries starting from the best check that was left out.
  taken = Set.of(plain.positions)
  rest = candidates.filter(candidate => not taken.has(candidate.at))
  best = rest.max_by(candidate => plain.worth_of(candidate)) else return plain.positions
  start.add(best)
  other = extended(start, candidates.filter(candidate => candidate.at != best.at))
  if other.worth > plain.worth { other.positions } else { plain.positions }
}

// A check's risk, less the share of its failures that the included checks would have shown anyway.
// One that's unlikely to fail after this change only stands in for that much of it, so an erratic
// check's chance overlaps count for little. The share is out of one extra failure, so that
// a single coincidence can't write a check off.
fn Proposal.worth_of(self, candidate: Candidate) -> F64 {
  latest = candidate.failed_in.last_items(judged_failures)
  var covered = 0.0
  for plan in latest {
    if @cover.get(plan) is some(risk) { covered += min(risk, candidate.risk) }
  }

  candidate.risk - covered / F64(latest.size + 1)
}

fn Proposal.would_take(self, candidate: Candidate) -> Bool {
  candidate.micros <= @left and @worth_of(candidate) >= least_worth
}

fn Proposal.add(edit self, candidate: Candidate) {
  @positions.push(candidate.at)
  @worth += @worth_of(candidate)
  @left -= candidate.micros
  @cover_failures_of(candidate)
}

fn Proposal.cover_failures_of(edit self, candidate: Candidate) {
  for plan in candidate.failed_in {
    edit risk = @cover.get_or_insert(plan, 0.0)
    risk = max(risk, candidate.risk)
  }
}

// A candidate, and its worth per microsecond when that was last worked out.
type Bid { candidate: Candidate, density: F64 }

fn Proposal.density_of(self, candidate: Candidate) -> F64 {
  @worth_of(candidate) / (F64(candidate.micros) + 1.0)
}

fn outbids(a: Bid, b: Bid) -> Bool {
  a.density > b.density or (a.density == b.density and a.candidate.at < b.candidate.at)
}

// Keeps adding the candidate that's worth most for its time. Adding one can only lower the worth of
// the others, so just the leading bid has to be brought up to date.
fn extended(start: Proposal, candidates: [Candidate]) -> Proposal {
  var proposal = copy start
  opening = candidates.map(candidate => Bid { candidate, density: start.density_of(candidate) })
  var bids = Heap.of(opening, outbids)
  while bids.pop(outbids) is some(leader) {
    candidate = leader.candidate
    if not proposal.would_take(candidate) { continue }
    fresh = Bid { candidate, density: proposal.density_of(candidate) }
    if fresh.density < leader.density { bids.push(fresh, outbids) } else { proposal.add(candidate) }
  }

  proposal
}
