# Reviews

Bugs 1 to 4 have since been fixed, and the owner accepts the gaps.

## 2027-01-09, of commit 7124472

Two bugs, both in what's learned about links, which isn't proved. Neither breaks a rule on required checks, budgets or verdicts.

### Bug 1: a link is never learned once a broader tag has taken the blame

**Input.** The checks are `e2e` and `unit`, a minute each. Both of the budget's bounds are a minute, and the other settings are the defaults. A round is six changes, tagged `[src, m0]`, `[src, m1]` and so on to `[src, m4]`, and then `[docs]`. Every plan has `full: true`, so the planner sees every result. All pass except as follows.

1. In rounds 0 to 29, `e2e` fails after `m0` in round 0, and after `mK` (K from 1 to 4) when the round modulo 5 is K.
2. In 1,000 more rounds, `e2e` fails after every `m0`, and never otherwise. `unit` fails after every third `m0`.

**Right answer.** `risk("e2e", ["src", "m0"])` nears 1, and such a change chooses `e2e`. SPEC.md says that the package learns links between tags and failures. README.md says that risk is how much more often a check fails after one of the change's tags than otherwise, and NOTES.md that old results fade over about 300 runs. A planner that's given only step 2 says 0.993, and always chooses `e2e`.

**What it did.** After 1,000 failures out of 1,000, the risk is 0.197. That's the same as for `[src, m1]`, which passed 1,000 times out of 1,000. The risk for `[m0]` alone is 0.029, just as before step 2. `unit`, at 0.331, is chosen instead, and `e2e` is left out of the budget for 997 of the 1,000 changes that break it. With ordinary plans in step 2, it's left out of 726 before the planner recovers.

It needs no special history. Take two folders of ten modules, with each change tagged by its folder and its module, and a check that fails at random after 10% of one folder's changes. After 1,000 changes, one of that folder's modules starts to break it every time. 5,000 changes later, the risk for that module's changes was still under 0.5 for 16 seeds of 40. NOTES.md says that a failure doesn't strengthen a much weaker link, but not that the link can then never be learned.

### Bug 2: a nightly full run makes sound checks look erratic

**Input.** The checks are `c0` to `c4`, a minute each. Both bounds are a minute, and `full_run_every` is `none`. A day is four rounds of five ordinary plans, tagged `[m0]` to `[m4]`. In the first and third rounds, `mK` breaks `cK`, and nothing else ever fails. Each day ends with a `full: true` plan that has the day's five tags, in which all pass. Go on for 200 days.

**Right answer.** `risk("c0", ["m0"])` is about 0.4, since `c0` fails in two of every five plans with that tag and in no others, and each change runs its own check. NOTES.md only treats a check as erratic if it keeps failing after nearly every change, and this one fails after one in ten. With `full_run_every: 20` the risk is 0.39, and with no tags on the nightly run it's 0.49. Either way, no broken check is skipped after day 10.

**What it did.** The risk was 0.028 on day 20, and under 0.05 on every 20th day after that. After day 10, 127 of the 1,900 broken changes skipped the check that they broke.

### Known gaps that could hurt, for the owner to decide

README.md or NOTES.md names each of these. The first three are on the demo's codebase, over 10,000 changes.

- **Rare random failures hide misses.** With 30 more required checks that each fail 3% of the time, reported as `failed`, the budget fell to its lower bound. The measured miss rate was 1 in 40, while 17% of broken changes skipped every check that they broke. Without those checks, 6% did.
- **A runner that stops at the first failure gets no miss rate.** With `riskiest_first`, which invites such a runner, the rate stayed at 0 of 0 and the budget never moved.
- **A check that always fails and never fits the budget** made the miss rate 29 in 40, though the true one was 2%. The budget was at its upper bound.
- **The ranking's limit on steps is met by 5,000 checks.** Take 1,000 builds that each need five earlier ones, with four tests each, all at some risk, and a budget of 15% of their time. Four changes in ten skipped the one test that's linked to their own tag. A copy without the limit ran all ten, and took 0.25 s for a plan instead of 0.1 s.
- **A change with more than `max_links` tags teaches no link, with no warning.** Ten failures of ten gave a risk of 0.83 with 100 tags. With 101 it was 0.047, the same as for an unrelated change.
- **Loading an older saved planner lets a plan be recorded again.** So jobs that share one without a lock aren't told of it.

README.md's "slowest shape that was tried took 2.4 s" is out of date: 100,000 checks with 20 needs each, all at risk, took 4.3 s to plan.

### Tried, and found right

- `riskiest_first` on 3,000 drawn plans with needs, ties, zero durations and new checks, against a search of every order. With 100,000 checks, it added 0.13 s at most.
- Saving, loading and recording with 11,807 durations from zero to the longest, with odd names and tags (empty, NUL, quotes, 2 MB), and with settings at their limits. Every text that was cut short was refused. An 890 MB planner loaded in 1.6 s.
- Planners and open plans that four earlier versions saved.
- Checks that fail at random 5% to 50% of the time, with 1 to 2,000 tags in use. All were discounted.
- README.md's example, from another project, and its figures for the demo.

## 2027-01-09, a second review, of commit 12b5dae

This one looked where the first didn't: at the ranking, the discount for failing together, uneven mixes of changes, overlapping plans and the steering of the budget. It found two more bugs, both in choices that aren't proved. Neither breaks a rule on required checks, budgets or verdicts. Below, settings that aren't given are the defaults, and every check that a plan runs gets its result.

### Bug 3: many checks that always fail together crowd out one that fails alone

**Input.** The checks are `case 0` to `case 19`, a second each, and then `migrate`, 30 seconds. Both of the budget's bounds are 40 seconds. A round is five ordinary plans: one tagged `db` that breaks all 20 cases, one tagged `db` that breaks only `migrate`, and three tagged `docs` that break nothing. Go on for 1,000 rounds.

**Right answer.** A `db` change runs `migrate` and up to ten of the cases, which fits and catches every broken change. SPEC.md says that the package discounts checks that always fail together. No case ever fails without the other 19, so after the first they catch nothing more. With 15 cases, that's just what the planner does.

**What it did.** It ran all 20 cases, left 20 seconds unused and skipped `migrate`, though its own risk for `migrate` was the highest, at 0.54 against 0.50. After round 100, 841 of the 900 changes that broke `migrate` got `passed_with_skips`. It's the same if the first 100 rounds are all full runs.

A test with many parameters has this shape. Take 200 cases of 2 seconds, a `migrate` of 2 minutes and a budget of 5 minutes, where a random tenth of `db` changes break the cases, and another tenth `migrate`. After 5,000 full runs to learn from, 265 of 280 changes that broke `migrate` still passed.

### Bug 4: a sound check loses its link if most changes have the tag

**Input.** The checks are `c0` to `c9`, a minute each, and both bounds are a minute. Four changes tagged `src` are followed by one tagged `docs`, for 10,000 ordinary plans. Every 20th `src` change breaks `c5`, and nothing else ever fails.

**Right answer.** `risk("c5", ["src"])` is about 0.05, and a `src` change runs `c5`, the only check that has ever failed. README.md says that risk is how much more often a check fails after one of the change's tags than otherwise. NOTES.md only treats a check as erratic if it keeps failing after nearly every change, and this one fails after one in 25. If two changes in five are `src`, the risk is 0.051, and no broken change is missed after the first 2,000 plans.

**What it did.** The risk ended at 0.003, the same as for `docs`. After the first 2,000 plans, 267 of the 320 broken changes got `passed_with_skips`, while the budget went to checks that had never failed. A link that's already learned is lost too: after 2,000 full runs the risk was 0.051, and ordinary plans then took it to 0.003.

With random changes, of which 5% of the `src` ones break `c5`, 20 seeds missed 51% of them when `src` was 70% of changes, and 73% when it was 80%. When it was half or fewer, they missed under 1%. Spells of work on one module also do it. Take 20 such checks, a budget of 3 minutes, and five modules that each break their own check 5% of the time. With 200 changes in a row to each, 198 of 732 broken changes were missed, and with 20 in a row, none was.

The harm is like bug 2's, but this needs no special setting, and no full run that the caller asks for.

### More gaps that could hurt, for the owner to decide

README.md or NOTES.md names each of these but the last.

- **Overlapping plans run more and catch less.** Plans that are still open count as skips. On the demo's codebase with a budget of 300 s, recording each plan at once took 444 s a change and missed 11% of the broken ones. With 20 plans open at a time, recorded oldest first, it took 818 s and missed 31%. With 32, every plan ran every check.
- **Sound checks that are often broken keep the budget at its upper bound.** When 15% of changes broke the same 100 checks of 200, the measured miss rate was 27 in 40, though none of 1,244 broken changes got through. The budget ended at 60 minutes. When 5% did, it ended at its lower bound of 5.
- **A broken change can pass if it's just sent again.** Failing last time doesn't put a check in the next plan. On the demo's codebase, each failed change was planned again at once, with the same tags and still broken. Of 11,994, 42 got `passed_with_skips`.
- **Failures shared after one tag discount a check after another.** `api` and `ui` fail together after `schema`. After `auth`, which is an eighth as common, just one of three fails: `api` 50% of the time, `ui` 40% and `lint` 10%. With room for two, the planner chose `api` and `lint`, and missed 302 of 800. `api` and `ui` would have missed 80.
- **A risk under 0.005 counts for nothing in the choice.** Only a comment in the code says so, and README.md says that the time goes to the most risk per second. With a budget of a minute, a check of a minute that had never failed was chosen over one of a second that had failed 40 times in 1,000, with no tags.

### Tried, and found right

- The measured miss rate against the true one, over 18,000 of the demo's changes, with targets of 1%, 5% and 20%, other values of `max_skips` and `max_links`, and results in random order. They stayed close, allowing for how few full runs there are.
- A check that's broken for up to 300 changes in a row, and then mended, kept its real link. An outage in which everything failed for ten full runs tripled the misses over the next 3,000 changes, and then wore off.
- 100,000 checks in eight shapes, among them a tree, stages and checks that need all the others, at six budgets. No plan took over 1.4 s. Making, saving and recording 200,000 open plans took 0.8 s.
- 236,726 changes of one byte to saved plans: no plan that differed could be recorded. 509,226 to saved planners: none led to a panic, or to a risk outside 0 to 1.
- `stet release` passes.
