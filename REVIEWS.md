# Reviews

## 2027-01-09, of commit 7124472

Two bugs, both in what's learned about links, which isn't proved. Neither breaks a rule on required checks, budgets or verdicts.

### Bug 1: a link is never learned once a broader tag has taken the blame

**Input.** The checks are `e2e` and `unit`, a minute each. Both of the budget's bounds are a minute, and the other settings are the defaults. A round is six changes, tagged `[src, m0]`, `[src, m1]` and so on to `[src, m4]`, and then `[docs]`. Every plan has `full: true`, so the planner sees every result. All pass except as follows.

1. In rounds 0 to 29, `e2e` fails after `m0` in round 0, and after `mK` (K from 1 to 4) when the round modulo 5 is K.
2. In 1,000 more rounds, `e2e` fails after every `m0`, and never otherwise. `unit` fails after every third `m0`.

**Right answer.** `risk("e2e", ["src", "m0"])` nears 1, and such a change chooses `e2e`. SPEC.md says that the package learns links between tags and failures. README.md says that risk is how much more often a check fails after one of the change's tags than otherwise, and NOTES.md that old results fade over about 300 runs. A planner that's given only step 2 says 0.993, and always chooses `e2e`.

**What it did.** After 1,000 failures out of 1,000, the risk is 0.197. That's the same as for `[src, m1]`, which passed 1,000 times out of 1,000. The risk for `[m0]` alone is 0.029, just as before step 2. `unit`, at 0.331, is chosen instead, and `e2e` is left out of the budget for 997 of the 1,000 changes that break it. With ordinary plans in step 2, it's left out of 726 before the planner recovers.

It needs no special history. Take two folders of ten modules, with each change tagged by its folder and its module, and a check that fails at random after 10% of one folder's changes. After 1,000 changes, one of that folder's modules starts to break it every time. 5,000 changes later, the risk for that module's changes was still under 0.5 for 16 seeds of 40. NOTES.md says that a failure doesn't strengthen a much weaker link, but not that the link can then never be learned.

### Bug 2: a nightly full run makes sound checks look erratic

**Input.** The checks are `c0` to `c4`, a minute each. Both bounds are a minute, and `full_run_every` is `none`. A day is four rounds of five ordinary plans, tagged `[m0]` to `[m4]`. In the first and third rounds, `mK` breaks `cK`, and nothing else ever fails. Each day ends with a `full: true` plan that has the day's five tags, in which all pass. Go on for 200 days.

**Right answer.** `risk("c0", ["m0"])` is about 0.4, since `c0` fails in two of every five plans with that tag and in no others, and each change runs its own check. NOTES.md only treats a check as erratic if it keeps failing after nearly every change, and this one fails after one in ten. With `full_run_every: 20` the risk is 0.39, and with no tags on the nightly run it's 0.49. Either way, no broken check is skipped after day 10.

**What it did.** The risk was 0.028 on day 20, and under 0.05 on every 20th day after that. After day 10, 127 of the 1,900 broken changes skipped the check that they broke.

### Known gaps that could hurt, for the owner to decide

README.md or NOTES.md names each of these. The first three are on the demo's codebase, over 10,000 changes.

- **Rare random failures hide misses.** With 30 more required checks that each fail 3% of the time, reported as `failed`, the budget fell to its lower bound. The measured miss rate was 1 in 40, while 17% of broken changes skipped every check that they broke. Without those checks, 6% did.
- **A runner that stops at the first failure gets no miss rate.** With `riskiest_first`, which invites such a runner, the rate stayed at 0 of 0 and the budget never moved.
- **A check that always fails and never fits the budget** made the miss rate 29 in 40, though the true one was 2%. The budget was at its upper bound.
- **The ranking's limit on steps is met by 5,000 checks.** Take 1,000 builds that each need five earlier ones, with four tests each, all at some risk, and a budget of 15% of their time. Four changes in ten skipped the one test that's linked to their own tag. A copy without the limit ran all ten, and took 0.25 s for a plan instead of 0.1 s.
- **A change with more than `max_links` tags teaches no link, with no warning.** Ten failures of ten gave a risk of 0.83 with 100 tags. With 101 it was 0.047, the same as for an unrelated change.
- **Loading an older saved planner lets a plan be recorded again.** So jobs that share one without a lock aren't told of it.

README.md's "slowest shape that was tried took 2.4 s" is out of date: 100,000 checks with 20 needs each, all at risk, took 4.3 s to plan.

### Tried, and found right

- `riskiest_first` on 3,000 drawn plans with needs, ties, zero durations and new checks, against a search of every order. With 100,000 checks, it added 0.13 s at most.
- Saving, loading and recording with 11,807 durations from zero to the longest, with odd names and tags (empty, NUL, quotes, 2 MB), and with settings at their limits. Every text that was cut short was refused. An 890 MB planner loaded in 1.6 s.
- Planners and open plans that four earlier versions saved.
- Checks that fail at random 5% to 50% of the time, with 1 to 2,000 tags in use. All were discounted.
- README.md's example, from another project, and its figures for the demo.
