// What has been learned about one check. Only results change it, so a skip teaches it nothing.

import json { Json }
import ./checks { Outcome }
import ./links { Link, drop_least_failed, surest_strength }
import ./suspects { FullResults, with_result }
import ./tally { Tally }

// How much a failure that no tag foretold is worth. It's not nothing, since some are real.
const stray_credit = 0.1

// Once a check's links point to everything, each is taken for noise after this many runs times its
// strength. It's longer if the tag has neither come nor gone, since a spell of work may yet end.
const blanket_runs = 50
const spell_runs = 400

// A check that stands in for others fails far more often than they get to, so it has to remember
// many more failures than they're judged by.
const remembered_failures = 64

pub type History {
  // The number of the latest plan that it has a result from.
  pub readonly last_plan: Size = 0,

  // The numbers of the plans of its latest failures, in the order that they were recorded.
  pub readonly failed_in: List<Size> = [],

  // Its latest results from full runs, in the order that they were recorded.
  pub readonly full_results: FullResults = 0,

  // One for each tag that it has failed after, with the latest last.
  links: Map<Text, Link> = Map(),

  // Its results after changes that no link pointed to at the time. Their rate is its noise.
  strays: Tally = Tally(),

  // A stretch in which a link has pointed to every change that the check has heard of: the plan
  // before it, and how many runs there have been since its links became a blanket.
  stretch_start: Size = 0,
  linked_runs: Size = 0,

  // Nothing reads this. It's here so that older texts load.
  linked_full_runs: Size = 0,

  // Its results, with the flaky ones as the failures. The other tallies don't count those.
  flakes: Tally = Tally(),
}

pub History is Json { stretch_start as "last_unlinked_plan" }

pub fn History.new() -> History { History {} }

// Whether it has a result, and all that it remembers is from the plans up to this one.
pub fn History.is_from_plans(self, latest: Size) -> Bool {
  1 <= @last_plan <= latest
    and @stretch_start <= @last_plan
    and @failed_in.all(plan => plan <= @last_plan)
}

// Estimates, from 0 to 1, the chance that a change to these tags breaks the check, less a discount
// for failing erratically.
pub fn History.risk(self, tags: Set<Text>) -> F64 {
  chance = max(@strongest_link(tags), @strays.rate() * stray_credit)
  if chance == 0.0 { return 0.0 }

  // This is the share of the check's alarms that wouldn't go away on a retry.
  trust = chance / (chance + @flakes.rate())
  chance * trust
}

// Links aren't added up, since tags such as a file and its folder would count the same failures.
fn History.strongest_link(self, tags: Set<Text>) -> F64 {
  var strongest = 0.0
  for tag, link in @links {
    if tags.has(tag) { strongest = max(strongest, link.strength()) }
  }

  strongest
}

fn History.is_linked_to(self, tags: Set<Text>) -> Bool {
  @links.any((tag, link) => link.strength() > 0.0 and tags.has(tag))
}

// Whether the links have pointed to every change, for all the failures that are remembered. Such
// links foretell nothing, and a check that has turned erratic could hide behind them. Going by
// failures lets a check that seldom fails keep its link through a long spell of one tag.
fn History.has_blanket_links(self) -> Bool {
  @failed_in.size >= remembered_failures and @failed_in.all(plan => plan > @stretch_start)
}

// Plans may be recorded in any order. `tags_before` are those of the plan that was recorded just
// before this one, whether or not the check ran in it.
pub fn History.learn(
  edit self,
  plan: Size,
  tags: Set<Text>,
  tags_before: Set<Text>,
  outcome: Outcome,
  max_links: Size,
  is_full: Bool = false,
) {
  claim @last_plan == max(old @last_plan, plan)
  claim @follows(old self, plan, outcome, max_links, is_full)
  claim if plan >= 1 and (old self == History() or (old self).is_from_plans(old @last_plan)) {
    @is_from_plans(@last_plan)
  }

  // A link only comes of failing after its tag, in a change that isn't too wide.
  claim every tag, _ in @links {
    (old @links).has(tag) or (outcome is :failed and tags.has(tag) and tags.size <= max_links)
  }

  is_failure = outcome is :failed
  @last_plan = max(@last_plan, plan)
  @flakes.add(outcome is :flaky)
  if is_full { @full_results = with_result(@full_results, is_failure) }
  if is_failure {
    @failed_in.push(plan)
    @failed_in.remove_range(0, max(@failed_in.size - remembered_failures, 0))
  }

  // The check's own runs can't show that its links point to everything, since they choose its runs.
  if not @is_linked_to(tags_before) { @note_unlinked_change(tags_before) }
  if is_failure and @has_blanket_links() { @take_weakest_for_noise(tags, tags_before) }
  foretold = @strongest_link(tags)
  surest = if is_failure { surest_strength(@links, tags) } else { 0.0 }
  if foretold == 0.0 {
    @note_unlinked_change(tags)
  } else if @has_blanket_links() {
    @linked_runs += 1
  }

  // A very wide change says little about any one tag, and would push out the links that do.
  if is_failure and tags.size <= max_links { @link_to(tags) }

  for tag, edit link in @links {
    if tags.has(tag) {
      link.add_with_tag(is_failure, surest)
    } else {
      link.add_without_tag(is_failure, foretold)
    }
  }

  // A new link has the fewest failures, so it needs room of its own in which to prove itself.
  drop_least_failed(
    edit @links,
    max_links,
    spared: if is_failure { max_links.ceil_div(2) } else { 0 },
  )
  if foretold == 0.0 { @strays.add(is_failure) }
}

// Makes these tags' links the latest, and starts any that are missing.
fn History.link_to(edit self, tags: Set<Text>) {
  claim every tag, _ in @links { (old @links).has(tag) or tags.has(tag) }

  known = @links.filter((tag, _) => tags.has(tag))
  @links.retain((tag, _) => not tags.has(tag))
  for tag in tags { @links[tag] = known.get(tag) else Link(@strays) }
}

// The weakest go first, since a stronger link may be real, and they stop going once a change is
// unlinked. What was seen without the others is out of date, and would outweigh what's seen next.
fn History.take_weakest_for_noise(edit self, tags: Set<Text>, tags_before: Set<Text>) {
  weakest = @links.filter((tag, link) => {
    wait = if tags.has(tag) == tags_before.has(tag) { spell_runs } else { blanket_runs }
    0.0 < link.strength() * F64(wait) <= F64(@linked_runs)
  })

  if weakest.is_empty() { return }
  @strays = Tally()
  for tag, edit link in @links {
    if weakest.has(tag) {
      link.take_for_noise()
    } else if link.strength() > 0.0 {
      link.forget_results_without_tag()
    }
  }
}

// The links do tell changes apart, so those to tags that this one lacks are brought back. The
// check may have been skipped, so no result is counted.
fn History.note_unlinked_change(edit self, tags: Set<Text>) {
  @stretch_start = @last_plan
  @linked_runs = 0
  for tag, edit link in @links {
    if not tags.has(tag) { link.bring_back() }
  }
}

// What a result has to do to a history.
pub spec fn History.follows(
  self,
  before: History,
  plan: Size,
  outcome: Outcome,
  max_links: Size,
  is_full: Bool,
) -> Bool {
  opaque
  failures = before.failed_in + [plan]
  latest = failures[max(failures.size - 64, 0)..]
  @last_plan == max(before.last_plan, plan)
    and @failed_in == (if outcome is :failed { latest } else { before.failed_in })
    and @full_results
      == (if is_full {
        with_result(before.full_results, outcome is :failed)
      } else {
        before.full_results
      })
    and @flakes.follows(before.flakes, outcome is :flaky)
    and @links.size <= max_links
}
