// A link ties one check's failures to one tag.

import json { Json }
import ./tally { Tally }

// A link is judged as if it had this many more runs, so that one failure isn't a certainty.
const extra_runs = 2.0

// A link only counts the failures that are this many standard deviations over what's expected.
const deviations = 2.0

// The more links there are, the further luck takes the best of them. This times the logarithm of
// their count is about one standard deviation for 10 links, and two for 100.
const luck = 0.4

pub type Link {
  // The check's results after the tag, from the failure that made the link on. Counting the earlier
  // passes too would take a tally for every pair of a check and a tag. It leaves out the failures
  // that the tag was a bystander to.
  pub readonly with_tag: Tally,

  // Its stray results without the tag. If the tag's own failures were part of what's expected, a
  // weak link to a busy tag would look like noise for good. It's none while the link is taken for
  // noise, which leaves it no strength.
  pub readonly without_tag: Tally?,

  // The same as `with_tag`, with no failure left out. It's none until one has been.
  all_with_tag: Tally? = none,
}

pub Link is Json { omits_defaults = true }

// A new link takes the check's stray results so far as what it has seen without the tag.
fn Link.new(strays: Tally) -> Link { Link { with_tag: Tally(), without_tag: strays } }

// How often the check fails after the tag, beyond what its failures elsewhere explain.
pub fn Link.strength(self) -> F64 { @strength_by(@with_tag) }

fn Link.strength_by(self, results: Tally) -> F64 {
  without = @without_tag else return 0.0
  expected = results.runs() * without.rate()
  excess = results.failures() - expected - deviations * expected.sqrt()
  max(excess, 0.0) / (results.runs() + extra_runs)
}

// The link counts for nothing until it's brought back, but goes on counting the tag's results.
pub fn Link.take_for_noise(edit self) { @without_tag = none }

// Undoes `take_for_noise`, and leaves any other link alone.
pub fn Link.bring_back(edit self) {
  if @without_tag is none { @without_tag = Tally() }
}

pub fn Link.forget_results_without_tag(edit self) {
  if @without_tag is not none { @without_tag = Tally() }
}

// Counts a result of a change that has the tag. `surest` is from that change's links.
fn Link.add_with_tag(edit self, is_failure: Bool, surest: F64) {
  is_left_out = is_failure and @is_bystander(surest)
  if is_left_out and @all_with_tag is none { @all_with_tag = @with_tag }
  if edit @all_with_tag is some(all) { all.add(is_failure) }
  if not is_left_out { @with_tag.add(is_failure) }

  // If most changes have the tag, the few that don't would take ages to outweigh the old results.
  if edit @without_tag is some(without) { without.fade() }
}

// Counts a result of a change that lacks the tag, unless that change's own links foretold a
// failure. Those well under the noise don't count, or they could keep it from being seen to end.
fn Link.add_without_tag(edit self, is_failure: Bool, foretold: F64) {
  if edit @without_tag is some(without) and foretold <= without.rate() / 2.0 {
    without.add(is_failure)
  }
}

// Whether a failure is much better explained by the surest link among the change's tags. The
// failures that were left out have a say, or a link that once fell behind could never catch up.
fn Link.is_bystander(self, surest: F64) -> Bool {
  @with_tag.runs() > 0.0
    and @strength() < surest / 2.0
    and @strength_by(@all_with_tag else @with_tag) < surest
}

// The rest work on all of one check's links, which are keyed by their tags.

// Whether a link points to a change with these tags, as it does if it's to one of them and has any
// strength.
pub fn any_points_to(links: Map<Text, Link>, tags: Set<Text>) -> Bool {
  links.any((tag, link) => link.strength() > 0.0 and tags.has(tag))
}

// Links aren't added up, since tags such as a file and its folder would count the same failures.
pub fn highest_strength(links: Map<Text, Link>, tags: Set<Text>) -> F64 {
  var highest = 0.0
  for tag, link in links {
    if tags.has(tag) { highest = max(highest, link.strength()) }
  }

  highest
}

// The highest strength among the links to these tags, once what luck could have added is taken off.
// Of a folder's many files, some are bound to be there for a failure or two, and that's no reason
// to take the blame from the folder.
pub fn surest_strength(links: Map<Text, Link>, tags: Set<Text>) -> F64 {
  var surest = 0.0
  for tag, link in links {
    if not tags.has(tag) { continue }
    deviation = link.with_tag.failures().sqrt() / (link.with_tag.runs() + extra_runs)
    surest = max(surest, link.strength() - deviation * luck * F64(links.size).ln())
  }

  surest
}

// Makes these tags' links the latest, and starts any that are missing.
pub fn link_to(edit links: Map<Text, Link>, tags: Set<Text>, strays: Tally) {
  claim every tag, _ in links { (old links).has(tag) or tags.has(tag) }

  known = links.filter((tag, _) => tags.has(tag))
  links.retain((tag, _) => not tags.has(tag))
  for tag in tags { links[tag] = known.get(tag) else Link(strays) }
}

// Counts a result toward each link, and so shares out the blame for a failure. `foretold` and
// `surest` are the highest and the surest strength of this change's links, from before the result.
pub fn count_result(
  edit links: Map<Text, Link>,
  tags: Set<Text>,
  is_failure: Bool,
  foretold: F64,
  surest: F64,
) {
  for tag, edit link in links {
    if tags.has(tag) {
      link.add_with_tag(is_failure, surest)
    } else {
      link.add_without_tag(is_failure, foretold)
    }
  }
}

// Keeps at most `room` links, by dropping those with the fewest failures, oldest first. The latest
// `spared` are kept however few they have.
pub fn drop_least_failed(edit links: Map<Text, Link>, room: Size, spared: Size) {
  require spared <= room

  claim links.size <= room
  claim every tag, _ in links { (old links).has(tag) }

  if links.size <= room { return }
  all = links.entry_list()
  by_failures = all[..all.size - spared].sorted_by(link => link.value.with_tag.failures())
  dropped = Set.of(by_failures[..all.size - room].map(link => link.key))
  links.retain((tag, _) => not dropped.has(tag))

  // Each link that's left is further on in that order, or is spared.
  spec kept = (by_failures[all.size - room..] + all[all.size - spared..]).map(link => link.key)
  proof pigeonhole(links.entry_list(), link => link.key, kept)
}
