// What has been learned about one check. Only results change it, so a skip teaches it nothing.

import ./checks { Outcome }
import ./tally { Tally }

// A link is judged as if it had this many more runs, so that one failure isn't a certainty.
const doubt = 2.0

pub type History {
  // The number of the latest plan that it has a result from.
  pub readonly last_plan: Size = 0,

  // For each tag that it has failed after, its results after that tag from then on. Counting the
  // earlier passes too would take a tally for every pair of a check and a tag.
  links: Map<Text, Tally> = Map(),
}

pub fn History.new() -> History { History {} }

// Estimates, from 0 to 1, the chance that a change to these tags breaks the check. It goes by the
// strongest link, since tags such as a file and its folder would count the same failures twice.
pub fn History.risk(self, tags: Set<Text>) -> F64 {
  var strongest = 0.0
  for tag, link in @links {
    if tags.has(tag) {
      strongest = max(strongest, link.failures() / (link.runs() + doubt))
    }
  }

  strongest
}

// Plans may be recorded in any order.
pub fn History.learn(edit self, plan: Size, tags: Set<Text>, outcome: Outcome, max_links: Size) {
  claim @last_plan == max(old @last_plan, plan)

  is_failure = outcome is :failed
  @last_plan = max(@last_plan, plan)

  // A very wide change says little about any one tag, and would push out the links that do.
  if is_failure and tags.size <= max_links {
    for tag in tags { _ = @links.get_or_insert(tag, Tally()) }
  }

  for tag in tags {
    if edit @links.get(tag) is some(link) { link.add(is_failure) }
  }

  if @links.size > max_links { drop_weakest(edit @links, @links.size - max_links) }
}

// Drops the links with the fewest failures, and the oldest of those first.
fn drop_weakest(edit links: Map<Text, Tally>, count: Size) {
  ranked = links.entry_list().sorted_by(link => link.value.failures())
  weakest = Set.of(ranked[..count].map(link => link.key))
  links.retain((tag, _) => not weakest.has(tag))
}
