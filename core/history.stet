// What has been learned about one check. Only results change it, so a skip teaches it nothing.

part noise

import json { Json }
import ./checks { Outcome }
import ./links {
  Link, any_points_to, count_result, drop_least_failed, highest_strength, link_to, surest_strength,
}
import ./suspects { FullResults, with_result }
import ./tally { Tally }

// How much a failure that no tag foretold is worth. It's not nothing, since some are real.
const stray_credit = 0.1

// This has two jobs. A check that stands in for others fails far more often than they get to, so it
// has to remember many more failures than the ranking judges them by. It's also how many failures
// the links have to point to every change for, before any is taken for noise (noise.stet).
const remembered_failures = 64

// The fields are saved in this order, so moving one would change the saved text.
pub type History {
  // The number of the latest plan that it has a result from.
  pub readonly last_plan: Size = 0,

  // The numbers of the plans of its latest failures, in the order that they were recorded.
  pub readonly failed_in: List<Size> = [],

  // Its latest results from full runs, in the order that they were recorded.
  pub readonly full_results: FullResults = 0,

  // One for each tag that it has failed after, with the latest last.
  links: Map<Text, Link> = Map(),

  // Its results after changes that no link pointed to at the time. Their rate is its noise.
  strays: Tally = Tally(),

  // The stretch in which a link has pointed to every change (noise.stet): the plan before it, and
  // how many runs there have been since its links became a blanket.
  stretch_start: Size = 0,
  runs_under_blanket: Size = 0,

  // Earlier releases kept a count here. It's only loaded and saved again.
  retired: Size = 0,

  // Its results, with the flaky ones as the failures. The other tallies don't count those.
  flakes: Tally = Tally(),
}

pub History is Json {
  stretch_start as "last_unlinked_plan"
  runs_under_blanket as "linked_runs"
  retired as "linked_full_runs"
}

pub fn History.new() -> History { History {} }

// Whether it has a result, and all that it remembers is from the plans up to this one.
pub fn History.is_from_plans(self, latest: Size) -> Bool {
  1 <= @last_plan <= latest
    and @stretch_start <= @last_plan
    and @failed_in.all(plan => plan <= @last_plan)
}

// Estimates, from 0 to 1, the chance that a change to these tags breaks the check, less a discount
// for failing erratically.
pub fn History.risk(self, tags: Set<Text>) -> F64 {
  chance = max(highest_strength(@links, tags), @strays.rate() * stray_credit)
  if chance == 0.0 { return 0.0 }

  // This is the share of the check's alarms that wouldn't go away on a retry.
  trust = chance / (chance + @flakes.rate())
  chance * trust
}

// Plans may be recorded in any order. `tags_before` are those of the plan that was recorded just
// before this one, whether or not the check ran in it.
pub fn History.learn(
  edit self,
  plan: Size,
  tags: Set<Text>,
  tags_before: Set<Text>,
  outcome: Outcome,
  max_links: Size,
  is_full: Bool = false,
) {
  claim @last_plan == max(old @last_plan, plan)
  claim @follows(old self, plan, outcome, max_links, is_full)
  claim if plan >= 1 and (old self == History() or (old self).is_from_plans(old @last_plan)) {
    @is_from_plans(@last_plan)
  }

  // A link only comes of failing after its tag, in a change that isn't too wide.
  claim every tag, _ in @links {
    (old @links).has(tag) or (outcome is :failed and tags.has(tag) and tags.size <= max_links)
  }

  // The counts come first, since the links are judged by the latest failures, with this one.
  is_failure = outcome is :failed
  @update_counts(plan, outcome, is_full)

  // Then the judging, so that a link foretells nothing if it has just been taken for noise.
  @judge_links(tags, tags_before, is_failure)
  foretold = highest_strength(@links, tags)
  @extend_or_end_stretch(tags, foretold)

  // Only then do the links learn, since a result mustn't be foretold by a link that it has made.
  @update_links(tags, is_failure, foretold, max_links)

  // A new link starts from the strays, and this result isn't one without its tag. So this is last.
  if foretold == 0.0 { @strays.add(is_failure) }
}

// The counts that don't depend on the change's tags.
fn History.update_counts(edit self, plan: Size, outcome: Outcome, is_full: Bool) {
  is_failure = outcome is :failed
  @last_plan = max(@last_plan, plan)
  @flakes.add(outcome is :flaky)
  if is_full { @full_results = with_result(@full_results, is_failure) }
  if is_failure {
    @failed_in.push(plan)
    @failed_in.remove_range(0, max(@failed_in.size - remembered_failures, 0))
  }
}

// Adds the links that a failure calls for, counts the result toward each link, and drops any that
// there's no room for.
fn History.update_links(
  edit self,
  tags: Set<Text>,
  is_failure: Bool,
  foretold: F64,
  max_links: Size,
) {
  // The blame goes by the links as they stood, and adding any would change the allowance for luck.
  surest = if is_failure { surest_strength(@links, tags) } else { 0.0 }

  // A very wide change says little about any one tag, and would push out the links that do.
  if is_failure and tags.size <= max_links { link_to(edit @links, tags, @strays) }
  count_result(edit @links, tags, is_failure, foretold, surest)

  // This goes by failures, so it waits until this one is counted. A new link still has the fewest,
  // so it needs room of its own in which to prove itself.
  spared = if is_failure { max_links.ceil_div(2) } else { 0 }
  drop_least_failed(edit @links, max_links, spared)
}

// What a result has to do to a history.
pub spec fn History.follows(
  self,
  before: History,
  plan: Size,
  outcome: Outcome,
  max_links: Size,
  is_full: Bool,
) -> Bool {
  opaque
  failures = before.failed_in + [plan]
  latest = failures[max(failures.size - 64, 0)..]
  @last_plan == max(before.last_plan, plan)
    and @failed_in == (if outcome is :failed { latest } else { before.failed_in })
    and @full_results
      == (if is_full {
        with_result(before.full_results, outcome is :failed)
      } else {
        before.full_results
      })
    and @flakes.follows(before.flakes, outcome is :flaky)
    and @links.size <= max_links
}
