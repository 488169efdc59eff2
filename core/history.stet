// What has been learned about one check. Only results change it, so a skip teaches it nothing.

import json { Json }
import ./checks { Outcome }
import ./links { Link, drop_weakest, surest_strength }
import ./suspects { FullResults, with_result }
import ./tally { Tally }

// How much a failure that no tag foretold is worth. It's not nothing, since some are real.
const stray_credit = 0.1

// It takes this many linked runs in a row to decide that a check's links point to everything.
const blanket_runs = 30

// If the check is skipped too often for those to tell, it also takes this many full runs in a row.
const blanket_full_runs = 8

// A check that stands in for others fails far more often than they get to, so it has to remember
// many more failures than they're judged by.
const remembered_failures = 64

pub type History {
  // The number of the latest plan that it has a result from.
  pub readonly last_plan: Size = 0,

  // The numbers of the plans of its latest failures, in the order that they were recorded.
  pub readonly failed_in: List<Size> = [],

  // Its latest results from full runs, in the order that they were recorded.
  pub readonly full_results: FullResults = 0,

  // One for each tag that it has failed after, with the latest last.
  links: Map<Text, Link> = Map(),

  // Its results after changes that no link pointed to at the time. Their rate is its noise.
  strays: Tally = Tally(),

  // A stretch in which a link pointed to each of its runs: the plan before it, and how many runs.
  stretch_start: Size = 0,
  linked_runs: Size = 0,

  // How many of its runs since its last unlinked one were in full runs.
  linked_full_runs: Size = 0,

  // Its results, with the flaky ones as the failures. The other tallies don't count those.
  flakes: Tally = Tally(),
}

pub History is Json { stretch_start as "last_unlinked_plan" }

pub fn History.new() -> History { History {} }

// Whether it has a result, and all that it remembers is from the plans up to this one.
pub fn History.is_from_plans(self, latest: Size) -> Bool {
  1 <= @last_plan <= latest
    and @stretch_start <= @last_plan
    and @failed_in.all(plan => plan <= @last_plan)
}

// Estimates, from 0 to 1, the chance that a change to these tags breaks the check, less a discount
// for failing erratically.
pub fn History.risk(self, tags: Set<Text>) -> F64 {
  chance = max(@strongest_link(tags), @strays.rate() * stray_credit)
  if chance == 0.0 { return 0.0 }

  // This is the share of the check's alarms that wouldn't go away on a retry.
  trust = chance / (chance + @flakes.rate())
  chance * trust
}

// Links aren't added up, since tags such as a file and its folder would count the same failures.
fn History.strongest_link(self, tags: Set<Text>) -> F64 {
  var strongest = 0.0
  for tag, link in @links {
    if tags.has(tag) { strongest = max(strongest, link.strength()) }
  }

  strongest
}

// The least strength among the links to these tags that have any.
fn History.weakest_link(self, tags: Set<Text>) -> F64 {
  var weakest = 1.0
  for tag, link in @links {
    if tags.has(tag) and link.strength() > 0.0 { weakest = min(weakest, link.strength()) }
  }

  weakest
}

// Whether the links have lately pointed to at least three changes in four. Such links foretell
// nothing, and a check that has turned erratic could hide behind them. Full runs show this even if
// the check is often skipped, since they don't depend on its links.
fn History.has_blanket_links(self) -> Bool {
  runs_in_most_plans = @linked_runs * 4 >= (@last_plan - @stretch_start) * 3
  @linked_runs >= blanket_runs and (runs_in_most_plans or @linked_full_runs >= blanket_full_runs)
}

// Plans may be recorded in any order.
pub fn History.learn(
  edit self,
  plan: Size,
  tags: Set<Text>,
  outcome: Outcome,
  max_links: Size,
  is_full: Bool = false,
) {
  claim @last_plan == max(old @last_plan, plan)
  claim @follows(old self, plan, outcome, max_links, is_full)
  claim if plan >= 1 and (old self == History() or (old self).is_from_plans(old @last_plan)) {
    @is_from_plans(@last_plan)
  }

  // A link only comes of failing after its tag, in a change that isn't too wide.
  claim every tag, _ in @links {
    (old @links).has(tag) or (outcome is :failed and tags.has(tag) and tags.size <= max_links)
  }

  is_failure = outcome is :failed
  @last_plan = max(@last_plan, plan)
  @flakes.add(outcome is :flaky)
  if is_full { @full_results = with_result(@full_results, is_failure) }
  if is_failure {
    @failed_in.push(plan)
    @failed_in.remove_range(0, max(@failed_in.size - remembered_failures, 0))
  }

  is_linked = @strongest_link(tags) > 0.0
  surest = surest_strength(@links, tags)

  // A very wide change says little about any one tag, and would push out the links that do.
  if is_failure and tags.size <= max_links { @link_to(tags) }

  for tag, edit link in @links {
    if tags.has(tag) and not (is_failure and link.is_bystander(surest)) {
      link.with_tag.add(is_failure)
    }
  }

  // A new link has the fewest failures, so it needs room of its own in which to prove itself.
  drop_weakest(edit @links, max_links, spared: if is_failure { max_links.ceil_div(2) } else { 0 })
  if is_linked {
    @note_linked_run(tags, is_failure, is_full)
  } else {
    @note_unlinked_run(tags, is_failure)
  }
}

// Makes these tags' links the latest, and starts any that are missing.
fn History.link_to(edit self, tags: Set<Text>) {
  claim every tag, _ in @links { (old @links).has(tag) or tags.has(tag) }

  known = @links.filter((tag, _) => tags.has(tag))
  @links.retain((tag, _) => not tags.has(tag))
  for tag in tags {
    @links[tag] = known.get(tag) else Link { with_tag: Tally(), without_tag: @strays }
  }
}

fn History.note_linked_run(edit self, tags: Set<Text>, is_failure: Bool, is_full: Bool) {
  @linked_runs += 1
  if is_full { @linked_full_runs += 1 }
  if @has_blanket_links() {
    @strays.add(is_failure)

    // Of the change's own tags, only the weakest link is doubted. A stronger one may be real, and
    // be the very reason that the check was run.
    weakest = @weakest_link(tags)
    for tag, edit link in @links {
      if not tags.has(tag) or link.strength() <= weakest { link.without_tag.add(is_failure) }
    }
  } else if @linked_runs >= blanket_runs {
    // Otherwise the plans that skipped it long ago would count against every later run.
    @start_stretch()
  }
}

fn History.note_unlinked_run(edit self, tags: Set<Text>, is_failure: Bool) {
  @start_stretch()
  @linked_full_runs = 0
  @strays.add(is_failure)
  for tag, edit link in @links {
    if not tags.has(tag) { link.without_tag.add(is_failure) }
  }
}

fn History.start_stretch(edit self) {
  @stretch_start = @last_plan
  @linked_runs = 0
}

// What a result has to do to a history.
pub spec fn History.follows(
  self,
  before: History,
  plan: Size,
  outcome: Outcome,
  max_links: Size,
  is_full: Bool,
) -> Bool {
  opaque
  failures = before.failed_in + [plan]
  latest = failures[max(failures.size - 64, 0)..]
  @last_plan == max(before.last_plan, plan)
    and @failed_in == (if outcome is :failed { latest } else { before.failed_in })
    and @full_results
      == (if is_full {
        with_result(before.full_results, outcome is :failed)
      } else {
        before.full_results
      })
    and @flakes.follows(before.flakes, outcome is :flaky)
    and @links.size <= max_links
}
