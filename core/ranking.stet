// The ranking, which proposes the optional checks that are worth most for their time. It's a
// heuristic, and a plan's rules don't rest on it. parts/choosing.stet says where it fits in.

import ./selection { Selection }

// A check that's worth less than this waits its turn with those that have never failed. Otherwise
// faint links would take all the time, and the other checks would all fall overdue together.
const least_worth = 0.005

// Whether a check fails together with others is judged by this many of its latest failures.
const judged_failures = 8

// `at` is the check's position in the plan, and `failed_in` has the numbers of the latest plans in
// which it failed.
pub data Candidate { at: Size, micros: Int, risk: F64, failed_in: [Size] }

type Proposal {
  selection: Selection,
  worth: F64 = 0.0,

  // For each past plan, the included checks that failed in it.
  cover: Map<Size, Cover> = Map(),
}

type Cover { checks: Size = 0, highest_risk: F64 = 0.0 }

// Brings in the optional checks that are most worth the time that's left, with what they need.
// `optional` has each check that's still out, in the plan's order.
pub fn propose(
  mandatory: [Candidate],
  optional: [Candidate],
  take selection: Selection,
) -> Selection {
  var start = Proposal { selection }
  for candidate in mandatory { start.cover_failures_of(candidate) }
  candidates = optional.filter(candidate => start.would_take(candidate))
  if candidates.is_empty() { return take start.selection }
  plain = extended(start, candidates, optional)

  // Going by worth per second, a few quick checks can shut out a long one that's worth far more.
  // So this also tries starting from the best check that was left out, of those that fit.
  rest = candidates.filter(candidate => not plain.selection.has(candidate.at))
  var bids =
    Heap.of(rest.map(candidate => Bid { candidate, amount: plain.worth_of(candidate) }), outbids)
  while start.selection.positions.is_empty() {
    best = bids.pop(outbids) else return take plain.selection
    _ = start.add(best.candidate, optional)
  }

  other = extended(start, candidates, optional)
  if other.worth > plain.worth { take other.selection } else { take plain.selection }
}

fn candidate_at(optional: [Candidate], at: Int) -> Candidate {
  index = optional.partition_point(candidate => candidate.at < at)
  optional.get(index) else panic("each check that's out is optional")
}

// A check's risk, less the share of its failures that the included checks would have shown anyway.
// One that's unlikely to fail after this change only stands in for that much of it, so an erratic
// check's chance overlaps count for little.
fn Proposal.worth_of(self, candidate: Candidate) -> F64 {
  latest = candidate.failed_in.last_items(judged_failures)

  // A single coincidence can't write a check off, so a shared failure keeps this much of its worth.
  // That's taken again for each check that shared it, or enough of them would add up to any worth.
  kept_share = 1.0 / F64(latest.size + 1)
  var worth = candidate.risk
  for plan in latest {
    cover = @cover.get(plan) else continue
    share = (1.0 - kept_share.powi(cover.checks)) / F64(latest.size)
    worth -= share * min(cover.highest_risk, candidate.risk)
  }

  worth
}

// The check's own time is tried first, since that turns most away without a lookup.
fn Proposal.would_take(self, candidate: Candidate) -> Bool {
  candidate.micros <= @selection.left()
    and @selection.may_take(candidate.at)
    and @worth_of(candidate) >= least_worth
}

// Adds the check and all that it needs, if they fit, and returns their positions.
fn Proposal.add(edit self, candidate: Candidate, optional: [Candidate]) -> List<Int> {
  brought = @selection.bring(candidate.at)
  for at in brought {
    added = if at == candidate.at { candidate } else { candidate_at(optional, at) }
    @worth += @worth_of(added)
    @cover_failures_of(added)
  }

  brought
}

fn Proposal.cover_failures_of(edit self, candidate: Candidate) {
  for plan in candidate.failed_in {
    edit cover = @cover.get_or_insert(plan, Cover {})
    cover.checks += 1
    cover.highest_risk = max(cover.highest_risk, candidate.risk)
  }
}

// A candidate, and what it's ranked by, as of when that was last worked out.
type Bid { candidate: Candidate, amount: F64 }

// Its worth per microsecond, counting the time of what it would bring in.
fn Proposal.bid_of(self, take candidate: Candidate) -> Bid {
  from candidate

  Bid { candidate, amount: @worth_of(candidate) / (F64(@selection.cost_of(candidate.at)) + 1.0) }
}

fn outbids(a: Bid, b: Bid) -> Bool {
  a.amount > b.amount or (a.amount == b.amount and a.candidate.at < b.candidate.at)
}

// Keeps adding the candidate that's worth most for its time. Those whose needs that brings in get
// cheaper, and bid again. The others can only lose worth, so just the leading bid has to be brought
// up to date.
fn extended(take start: Proposal, candidates: [Candidate], optional: [Candidate]) -> Proposal {
  var proposal = start
  proposal.selection.weigh(candidates.map(candidate => candidate.at))
  var bids = Heap.of(candidates.map(candidate => proposal.bid_of(candidate)), outbids)
  while bids.pop(outbids) is some(leader) {
    candidate = leader.candidate
    if not proposal.would_take(candidate) { continue }
    proposal.selection.weigh([candidate.at])
    fresh = proposal.bid_of(candidate)
    if fresh.amount < leader.amount {
      bids.push(fresh, outbids)
      continue
    }

    brought = proposal.add(candidate, optional)
    for at in proposal.selection.made_cheaper_by(brought) {
      cheaper = candidate_at(optional, at)
      if proposal.would_take(cheaper) { bids.push(proposal.bid_of(cheaper), outbids) }
    }
  }

  proposal
}
