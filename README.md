# worthwhile

This is a Stet package for projects in which running every check after every change is too slow. A check may be a test, a build or anything else that passes or fails. The package learns which checks tend to fail after which kinds of change, picks the ones that are worth running within a time budget, and measures how often it picks wrongly.

It runs nothing and reads no files. You tell it what a change touches and how long each check takes, and later how the checks turned out.

## The words it uses

- A **tag** is any text that says what a change touches, such as a folder, a table, an author or a kind of file.
- A **plan** says which checks to run after one change. A **planner** makes the plans, and learns from their results.
- The **budget** is the time that a plan may fill, counted as if the checks ran one at a time.
- A **mandatory** check is in the plan even if it overruns the budget. A check is mandatory if you mark it as *required*, if it's *new* because the planner has no result for it, if it's *overdue* because it has been skipped too many times in a row, or if another mandatory check needs it. The others are **optional**.
- A **link** is what the planner has learned about one check and one tag: how much more often the check fails after that tag than otherwise. A check's **risk** for a change comes mostly from its links to that change's tags.
- A **full run** is a plan that also runs the checks that it would have skipped, which are then called *audited*. By default, one plan in 20 is a full run.
- A **miss** is a broken change that the checks within the budget didn't catch, so that only an audited check showed it. Only full runs can reveal one. The **miss rate** is the share of broken changes that were missed in recent full runs, and it moves the budget between the bounds that you set.

## Getting started

Add the package to your project with `stet add DIR local/worthwhile`, where DIR is this folder. Then do four things for each change: load the planner, ask it for a plan, record the results of running that plan, and save the planner for the next change.

```stet
import local/worthwhile { Check, Outcome, Planner, Settings }

const settings = Settings { min_budget: 5m, max_budget: 10m }

const checks: List<Check> = [
  Check { name: "build", duration: 1m, is_required: true },
  Check { name: "queries", duration: 4m, needs: ["build"] },
  Check { name: "screens", duration: 9m, needs: ["build"] },
]

// Your own runner goes here. This one is told which checks the change breaks.
fn run(name: Str, broken: [Text]) -> Outcome {
  if broken.has(name) { :failed } else { :passed }
}

// Checks one change, and returns the text to keep until the next.
fn check_change(saved: Str, tags: [Text], broken: [Text]) -> Text {
  var planner = Planner.load(settings, saved)
  plan = planner.plan(tags, checks)
  results = Map.of(plan.to_run(), name => (name, run(name, broken)))
  report = planner.record(plan, results)
  Console.print("{report.verdict.name}: ran {plan.to_run()}, skipped {report.skipped}")
  planner.save()
}

fn main() {
  // Start with a new planner. A real program would keep this text in a file or a cache.
  var saved = Planner(settings).save()
  saved = check_change(saved, ["src/db"], broken: ["queries"])
  _ = check_change(saved, ["src/db"], broken: [])
}
```

It prints this:

```text
failed: ran ["build", "queries", "screens"], skipped []
passed_with_skips: ran ["build", "queries"], skipped ["screens"]
```

The first change runs everything, since every check is new. It breaks `queries`, which links that check to `src/db`. The second change has that tag too, so the budget goes to `queries`, and `screens` no longer fits. A skipped check never counts as a pass, so the verdict is `passed_with_skips` and not `all_passed`.

For a longer example, demo/main.stet puts 4,000 changes to a made-up codebase through a planner. Build it with `stet build demo/main.stet -o tmp/demo`, and run `tmp/demo`. It starts out missing 37% of the broken changes, and ends missing 4%, in about a quarter of the time that all the checks take.

## Using it well

**Prefer coarse tags, such as folders.** A link is only learned by seeing the check fail. Adding fine tags can do harm, since each file that's there for a failure looks guilty until it has been seen again. On a made-up codebase with a fixed budget, tagging files as well as modules raised the misses from 6% to 19%.

**Leave out any tag that's on every change.** It slows the learning of sound checks, as well as the discounting of erratic ones. In one trial, five checks had room for one, and each was broken by a tenth of its own module's changes. Adding `src` to every change raised the misses from 6% to 26% in the first 2,000 changes, and from 0% to 8% in the next 2,000.

**Report a flaky check as `flaky` if you can.** A check's outcome is `passed`, `failed`, or `flaky` if it failed and then passed on a retry. A random failure that's reported as `failed` may count as a miss or a catch.

**Let a full run finish.** It's only measured if every check has a result, or is blocked by a need that failed. So if your runner stops at the first failure, have it carry on when `plan.is_full`. A runner that cuts full runs short can skew the miss rate. Such a run is measured only when the failure happens to block all that's left, so the rate then speaks for builds, and not for most tests. With no needs, there's little or no miss rate, and the budget seldom moves.

**Take a lock if jobs share a saved planner.** Both `plan` and `record` change the planner, so each job should load, call and save under that lock. Several plans may wait for results at once, and be recorded in any order. If another process will record a plan, save the plan too.

**Raise `max_skips` by the number of other plans that are open at a time.** Otherwise overlapping plans run more and catch less, since a plan that's still open counts as a skip. Checks fall overdue sooner, and take the time from those at risk. On the demo's 200 checks with a budget of 300 s, keeping 20 plans open took the mean run from 445 s to 823 s, and the misses from 9% to 29%. With 32 open, every plan ran every check. Raising `max_skips` brought both back to 459 s and under 10%.

## What you can rely on

It's proved that a plan never leaves out a mandatory check, that optional checks only use the time that's left, that a skipped check never counts as a pass, and that results only move the miss rate and the budget if they're from a full run. It's only tested that the planner picks the checks that will fail, and that has been done on made-up codebases, and not on a real one. [What's proved](#whats-proved) and [What's only tested](#whats-only-tested) give the full lists.

## Calls

| Call | What it does |
|-|-|
| `Planner(settings)` | It makes a planner that has learned nothing yet. |
| `planner.plan(tags, checks)` | It decides what to run. Add `full: true` to ask for a full run, and `riskiest_first: true` to [list the likeliest failures first](#the-likeliest-failures-first). It refuses two checks with one name, a negative duration, a [need](#checks-that-need-others) that isn't among the checks, or a cycle of needs. |
| `plan.to_run()`, `plan.duration()` | These give the names to run, each after its needs, and their total time. `plan.entries` gives each check's needs and its reason, which is `required`, `new`, `overdue`, `needed`, `chosen`, `audited` or `skipped`. |
| `planner.record(plan, results)` | It learns from the results, and returns a report. Leave out any check that didn't run. It refuses a plan that's already recorded, one that another planner made or that was edited, and a name that isn't in the plan. |
| `report.verdict` | This is `all_passed`, `passed_with_skips`, `incomplete`, `failed` or `nothing_ran`. The last is neither a pass nor a failure: the plan had nothing to run, and no result was recorded. The report also lists the checks that are `passed`, `failed`, `flaky`, `skipped`, `blocked` and `unreported`. |
| `report.finding` | For a full run that was measured, this is `caught`, `missed`, `inconclusive` or `nothing_failed`. Otherwise it's `not_measured`. |
| `report.set_aside` | This lists the [suspect checks](#suspect-checks) within the budget that failed in a measured full run, in the plan's order. They're in `failed` too. |
| `planner.miss_rate()`, `planner.budget()` | These give the measured misses, and the next plan's budget. |
| `planner.risk(name, tags)` | It estimates how likely such a change is to break that check. |
| `planner.retain(keep)` | It forgets the checks whose names `keep` rejects, such as those that were deleted or rewritten. Each is then new until it has a result from a later plan, whatever the plans that are already open bring. |
| `planner.save()`, `Planner.load(settings, text)` | These write and read the planner as JSON. Earlier releases can't load its text. |
| `plan.save()`, `Plan.load(text)` | These do the same for a plan. `Plan.load` refuses a text that breaks a plan's rules, such as a full run that skips a check, or a check to run whose need is skipped. |

## Settings

| Setting | Default | Meaning |
|-|-|-|
| `min_budget`, `max_budget` | | The budget stays between these, and starts at the upper one. |
| `max_skips` | 30 | At most this many plans in a row may leave a check out. |
| `full_run_every` | 20 | One plan in this many is a full run. With `none`, only those that you ask for are. |
| `target_miss_percent` | 5 | The budget is steered toward this miss rate. |
| `miss_window` | 40 | The miss rate is over this many of the latest full runs that were `caught` or `missed`. |
| `max_links` | 100 | A check stays linked to at most this many tags. A change with more tags than this adds no links. |

That's all that you need to start. The rest of this page is the fine print, and [NOTES.md](NOTES.md) has the smaller rules.

## How it chooses

1. Required, new and overdue checks go in, with all that they need, even if they overrun the budget.
2. The time that's left goes to the checks with the most risk per second, counting the time of any needs that they'd bring in. Risk is how much more often a check fails after one of the change's tags than otherwise. Failures that no tag foretells count for a tenth, flaky results lower it, and so do past failures shared with a check that's already in. A risk under 0.005, after those discounts, counts for nothing in the choice, however quick the check is.
3. Any time after that goes to the checks that have waited longest, and that fit with their needs.

A full run makes the same choice, and then runs the rest too. It's `caught` if a check within the budget fails and isn't suspect. Otherwise it's `missed` if one of the rest fails. A miss raises the budget if the miss rate is over its target, and a catch lowers it if it isn't.

Checks that always fail together count for little more than one of them, however many they are. But they're only seen to fail together when they run together. With room for just ten of a group of 100 beside another check, the group still crowded that check out of one plan in nine. With room for 20, it never did.

## Links and noise

Results can't always tell a link from noise, which is failure that has nothing to do with the change. A check that fails after every recent change may be erratic, or all of those changes may have had its tag. A link *points to* a change if the change has its tag. The rule is that **a link stands as long as some changes have no link to the check,** even if they skip it. Once the links have pointed to every change for 64 of its failures, the weakest are taken for noise, and then stronger ones, until some change is left with none. The failures then count for a tenth. Such a link is back as soon as the check runs on, or just after, a change that has neither its tag nor another link.

The rule has limits, both ways:

- A long enough spell of one tag looks like noise until it ends. That takes about 1,300 changes in a row if the check fails after 5% of them, and no fewer than about 320 at any rate. An erratic check takes as long to be discounted if every change has one tag.
- If nearly every change has a tag, only the check's few results without it can show that it's erratic. If only full runs give those, that can take thousands of changes. So can learning a link for a check that used to be erratic.
- A sound check that has links to every kind of change is taken for erratic.

When several of a change's tags are linked, a failure is put down to the one that's much the strongest. That moves to another tag once it's followed by failure as often, as from a folder to one of its modules.

## Checks that need others

A check's `needs` are the names of other checks in the same call that must pass before it can run. Those may have needs too, to any depth, and needs may differ from one plan to the next. A name that's given twice counts once.

- What a required, new or overdue check needs is mandatory too. Its reason is `needed`, unless it's required, new or overdue itself, and it counts as within the budget for catches and suspects.
- An optional check is only `chosen` along with all that it needs. Each check's time counts once, however many need it.
- Without `riskiest_first`, `to_run` repeatedly takes the earliest given check whose needs are all listed already. The entries and the report's lists keep the given order. A parallel runner can read each entry's `needs`.
- Leave out the result of a check that couldn't run. It's `blocked` if it was to run and one of its direct needs failed or is blocked. A flaky need has passed. Nothing is learned about a blocked check, so it stays new or overdue. A result that you do give is accepted, whatever became of the check's needs.

To stay quick, the ranking by risk per second stops keeping each check's cost exact after a million steps along needs, and ten more for each need. That can make its choices worse in a large, deep graph, and one of 5,000 checks has been seen to reach the limit. Every proved rule still holds.

## The likeliest failures first

If your runner goes down the list one check at a time, `planner.plan(tags, checks, riskiest_first: true)` gets you the first failure sooner. The most urgent check comes as early as it can in `to_run`, then the next most urgent, and so on.

1. Checks that the planner has no risk for yet are the most urgent.
2. The others go by `planner.risk(name, tags)` when the plan is made, over the check's own duration, highest first. A duration of zero counts as a microsecond.
3. Among equals, the earliest given is the more urgent.

A check's reason makes no difference, so required and audited checks take their turn. A check still comes after its needs, so an urgent test brings its build forward, however long that takes.

The option never changes which checks run, their reasons, the report or what's learned, and the entries and the report's lists keep the given order. The order is kept in the plan, as `plan.order`, which is none without the option. So `Plan.load(text).to_run()` gives the same list for good, with no planner at hand, and the saved text has it as `"order"`. Earlier releases can't load such a text.

## Suspect checks

A check that keeps failing would make every full run a catch, and hide the misses. So a check is *suspect* if at least 3 of its latest 20 results from full runs are `failed`, and a suspect check's failure makes no catch. That goes by the order of recording, and leaves out the run that's being recorded. Full runs that were cut short count, and `flaky` is a result but no failure. Forgetting a check clears its count.

If only suspect checks within the budget fail, the finding is `inconclusive`, which moves neither the miss rate nor the budget. The verdict is still `failed`, and the results are still learned from.

Results alone can't tell whether a failure is real, so the rule has limits:

- Rarer random failures can still count as catches, as do a bad check's first three. They hide real misses, and can take the budget down to its lower bound.
- A sound check that's often broken loses its catches, so the miss rate reads high and more checks run.
- An audited check's random failures still count as misses, even if it's suspect.

## What's proved

Stet's compiler proves these rules for every input, so they hold however well or badly the planner judges risk. That it picks the checks that will fail is [only tested](#whats-only-tested).

**Plans**

- A plan always includes each required check, each new one, each one with no result from the last `max_skips` plans, and all that those need. It gives the right reason for each.
- If any optional check is chosen, the mandatory and chosen checks together fit the budget. No check is left out that would still have fit with its needs.
- A full run skips no check, and only a full run audits any.
- No plan runs a check without all that it needs, and nothing within the budget needs an audited check.
- `plan` refuses exactly when two checks have one name, a duration is negative, a need isn't among the checks or there's a cycle. Each entry has its check's needs, once each.
- `to_run` lists just the checks that aren't skipped, once each and after their needs, and `duration` is their total time. Without `riskiest_first`, each is the earliest given whose needs are all listed.
- With `riskiest_first`, a plan lists the same order for good, whatever is learned or saved afterward. That the most urgent checks come first in it is only tested.
- With or without `riskiest_first`, a plan has the same entries. The same results then give the same report, miss rate and budget, and teach the same about each check.

**Reports**

- Each of a report's lists has just the checks that belong in it, so a check is only reported as passed if you said that it passed.
- The verdict is `failed` exactly when a check failed. It's `all_passed` exactly when there are checks and every one passed, at once or on a retry. It's `nothing_ran` exactly when the plan had nothing to run and has no result.
- The verdict is never either kind of pass unless at least one check passed, and every required one did.
- A check is `blocked` exactly by [its rule](#checks-that-need-others). It then counts as neither a pass nor a failure, and the verdict is `failed`.
- `record` refuses exactly when the plan isn't open, its fingerprint (a hash of all that it holds) isn't the open plan's, or a result names a check that isn't in it. So a planner can't record a plan twice.
- Neither `plan` nor `record` opens or closes any other plan, and a call that's refused changes nothing.

**The miss rate and the budget**

- Planning and recording only move them for a full run in which every check has a result or is blocked. They move by [their rule](#how-it-chooses), in the steps that [NOTES.md](NOTES.md#recording) gives, and the budget stays within its bounds.
- Such a run is `caught`, `missed` or `inconclusive` exactly by that rule too. So a failure that's set aside never makes a catch, lowers the budget or hides an audited check's failure.
- A check is suspect exactly by [its rule](#suspect-checks), and only results from full runs count toward that. One that fails alone in four full runs in a row gets no catch in the fourth, unless you forget it in between.

**Learning**

- Making a plan changes nothing that has been learned. Recording one changes nothing about a check that it has no result for, such as a blocked one.
- If a check is forgotten after a plan was made, that plan's result teaches nothing about it, so it stays new. Every other result is learned from, except in one case with an older saved text, which [NOTES.md](NOTES.md#loading) gives.
- A result that's learned from counts once in how often its check is flaky. A `failed` result, and no other, joins the check's latest 64 failures, which show what it fails together with. How a result counts toward the check's risk is only tested.
- After each result that's learned from, the check has at most `max_links` links.

**Saving**

- A saved plan loads unchanged, and so does a saved planner with the same settings.
- Any plan that `Plan.load` accepts keeps the rules above on the budget, full runs and needs. It has no two checks with one name, and no negative duration.
- Any planner that `Planner.load` accepts has its budget within its bounds, and no result from a plan that it hasn't yet made.

The proofs cover calls that return, and trust Stet's libraries, such as its JSON. They're about one planner, so if you load an older saved text, the plans that were open then can be recorded again.

## What's only tested

- **That the choices are good.** That covers every number that `planner.risk` gives: which links are learned, how strong they get, and how failures that no tag foretells are counted. It also covers the discounts for checks that fail erratically or together, the ranking by risk per second, and steering the true miss rate toward its target. These are heuristics, tested on examples, on drawn histories and mixes of changes, against a plain version of the ranking and on the made-up codebase, and not on a real one.
- That `riskiest_first` puts the most urgent checks first. Once the checks are sorted by urgency, the step that fits them around their needs is proved to put each as early as it can go. The sorting, and using that step's answer in the plan, are tested against a plain version, on drawn needs and results.
- That a full run chooses just what an ordinary plan would have, which the miss rate rests on, and that full runs come as often as you set.
- That a refusal names the right checks, such as one that's in the cycle.
- That another planner's plan, or one whose needs, order or other parts were edited, has a different fingerprint. It's a 64-bit hash, which catches mix-ups but not forgery. A plan that's the same as the open one in every part is accepted, whoever made it. A plan that was open in a text saved before fingerprints were kept is known only by its number.
- That `retain` keeps just the checks that you choose. That's only proved for forgetting one check by its name.
- That loading with other settings keeps the budget and the miss rate, as far as those settings allow, and that texts saved by earlier releases still load. No check is suspect in a text that was saved before suspects were kept.
- That `Planner.load` refuses a text that's malformed. It can't tell if a count or a link was edited.

A few things are checked at run time. `Settings` whose bounds are negative or out of order cause a panic. So would a ranking that named a check that isn't in the plan, a slip that put a check in order twice, or a count of plans or runs that passed 2^56.

## Time and space

These figures are for 100,000 checks.

- When a tenth of the checks had 100 links, a plan took 0.1 s and a record 0.2 s. When all of them had 100 links, as one wide change that breaks everything can cause, those took 0.4 s and 2 s, and the saved text was 1 GB. A lower `max_links` bounds that. A link takes about 100 bytes when saved, or 150 once one of its failures has been put down to another tag.
- Planning took up to 0.3 s when each check needed one of 1,000 builds, and up to 1.3 s when the checks formed one chain.
- The slowest shape that was tried has 20 needs for each check, with every check at risk. It took 3.9 s to plan, and about 5 s in another trial, whose needs were drawn at random.
- `riskiest_first` added under 0.1 s to planning and listing, with or without needs, and up to 0.4 s when every check had 100 links.
