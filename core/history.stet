// What has been learned about one check. Only results change it, so a skip teaches it nothing.

import json { Json }
import ./checks { Outcome }
import ./tally { Tally }

// A link is judged as if it had this many more runs, so that one failure isn't a certainty.
const doubt = 2.0

// A link only counts the failures that are this many standard deviations over the check's noise.
const deviations = 2.0

// How much a failure that no tag foretold is worth. It's not nothing, since some are real.
const stray_credit = 0.1

// It takes this many linked runs in a row to decide that a check's links point to everything.
const blanket_runs = 30

// A check that stands in for others fails far more often than they get to, so it has to remember
// many more failures than they're judged by.
const remembered_failures = 64

pub type History {
  // The number of the latest plan that it has a result from.
  pub readonly last_plan: Size = 0,

  // The numbers of the latest plans in which it failed.
  pub readonly failed_in: List<Size> = [],

  // For each tag that it has failed after, its results after that tag from then on. Counting the
  // earlier passes too would take a tally for every pair of a check and a tag.
  links: Map<Text, Tally> = Map(),

  // Its results after changes that no link pointed to at the time. Their rate is its noise.
  strays: Tally = Tally(),

  // The latest plan with such a change, and how many results it has had since.
  last_unlinked_plan: Size = 0,
  linked_runs: Size = 0,

  // Its results, with the flaky ones as the failures. The other tallies don't count those.
  flakes: Tally = Tally(),
}

pub History is Json

pub fn History.new() -> History { History {} }

// Estimates, from 0 to 1, the chance that a change to these tags breaks the check, less a discount
// for failing erratically.
pub fn History.risk(self, tags: Set<Text>) -> F64 {
  chance = max(@strongest_link(tags), @strays.rate() * stray_credit)
  if chance == 0.0 { return 0.0 }

  // This is the share of the check's alarms that wouldn't go away on a retry.
  trust = chance / (chance + @flakes.rate())
  chance * trust
}

// How often the check fails after these tags, beyond what noise explains. It goes by the strongest
// link, since tags such as a file and its folder would count the same failures twice.
fn History.strongest_link(self, tags: Set<Text>) -> F64 {
  noise = @strays.rate()
  var strongest = 0.0
  for tag, link in @links {
    if not tags.has(tag) { continue }
    expected = link.runs() * noise
    excess = link.failures() - expected - deviations * expected.sqrt()
    strongest = max(strongest, excess / (link.runs() + doubt))
  }

  strongest
}

// Whether the links have lately pointed to at least three changes in four. Such links foretell
// nothing, and a check that has turned erratic could hide behind them.
fn History.has_blanket_links(self) -> Bool {
  @linked_runs >= blanket_runs and @linked_runs * 4 >= (@last_plan - @last_unlinked_plan) * 3
}

// Plans may be recorded in any order.
pub fn History.learn(edit self, plan: Size, tags: Set<Text>, outcome: Outcome, max_links: Size) {
  claim @last_plan == max(old @last_plan, plan)

  is_failure = outcome is :failed
  @last_plan = max(@last_plan, plan)
  is_linked = @strongest_link(tags) > 0.0
  if not is_linked or @has_blanket_links() { @strays.add(is_failure) }
  if is_linked {
    @linked_runs += 1
  } else {
    @linked_runs = 0
    @last_unlinked_plan = @last_plan
  }

  @flakes.add(outcome is :flaky)

  if is_failure {
    @failed_in.push(plan)
    if @failed_in.size > remembered_failures { _ = @failed_in.remove(0) }
  }

  // A very wide change says little about any one tag, and would push out the links that do.
  if is_failure and tags.size <= max_links {
    for tag in tags { _ = @links.get_or_insert(tag, Tally()) }
  }

  for tag in tags {
    if edit @links.get(tag) is some(link) { link.add(is_failure) }
  }

  if @links.size > max_links { drop_weakest(edit @links, @links.size - max_links) }
}

// Drops the links with the fewest failures, and the oldest of those first.
fn drop_weakest(edit links: Map<Text, Tally>, count: Size) {
  ranked = links.entry_list().sorted_by(link => link.value.failures())
  weakest = Set.of(ranked[..count].map(link => link.key))
  links.retain((tag, _) => not weakest.has(tag))
}
