# Notes

## Open questions
None.

## Rules that must always hold
1. A required check, a new or forgotten one, or one that has been skipped too many times in a row is never left out, and nor is anything that it needs.
2. Optional checks, with all that they bring in, only use the time that those leave over.
3. A check that didn't run never counts as a pass, in a report or in what is learned.
4. Only a full run in which every check has a result or is blocked changes the miss rate or the budget.
5. The budget stays within my bounds, never rises without a miss, and never falls on one.
6. No result counts twice, and a call that is refused changes nothing.
7. A planner only records a plan that it made, as it made it.
8. A plan that's loaded keeps rules 2 and 12, names no check twice, has no negative duration, and skips nothing if it's a full run.
9. A suspect check's failure never counts as a catch, so it never lowers the budget by itself.
10. Setting a failure aside never hides a miss, and never turns a failed verdict into anything else.
11. No verdict is a pass of either kind unless at least one check ran and passed, at once or on a retry.
12. No plan runs a check without everything that it needs, listed before it. Nothing within the budget needs an audited check.
13. A blocked check never counts as a pass or a failure, in a report or in what's learned.
14. `riskiest_first` never changes which checks run, their reasons, the report or what's learned.
15. A plan lists the same order for good, whatever is learned afterward, and however often it's saved and loaded.
16. Whatever was learned before, a check that keeps failing after one tag, and passing without it, comes to have a high risk for that tag.
17. A check that often fails at random, whatever the change, is discounted.

## Other rules
- A miss is a broken change that no check within the budget caught. It's counted once, however many checks failed.
- Mandatory checks run even if they overrun the budget, and then no optional check does.
- A check is new until its first result that's learned from. If it was forgotten, that has to be from a plan made since.
- A check that was to run and has no result is blocked if one of its direct needs failed or is blocked. A skipped check is never blocked.
- A full run that lacks a result for a check that isn't blocked isn't measured.
- What a required, new or overdue check needs is `needed`, unless it's one of those itself, and counts as within the budget.
- In choosing what runs, a check's risk per second is its own risk, over its time and that of the needs that aren't in yet. The risk of those needs doesn't add to it.
- What a check fails together with is judged by its latest 8 failures. If it has n of those, one that it shares with a check that's already in keeps one part in n + 1 of its worth, and that again for each further such check.
- In a large, deep graph of needs, the ranking may go by costs that are out of date. The budget and the needs are still kept exactly.
- A need that isn't among the checks is refused, and so is a cycle. Duplicate names and negative durations are reported first, and cycles last.
- An entry shows each of its needs once, in the order that they were first named.
- Every plan since a check's latest result counts as a skip of it, even a plan that wasn't offered the check, or that never got its result. So an overdue check stays in every plan until a result comes.
- A result for a check that the plan skipped is accepted and learned from. That doesn't make the plan a full run.
- A flaky result counts as a pass in the verdict, and is neither a miss nor a catch.
- Whether a check is suspect is decided by its name, when a run is recorded. So if it's forgotten while a plan is open, that plan's failure of it can be a catch, unless the new version has become suspect by then.
- A scheduled full run falls at a different place in each block of `full_run_every` plans, so two may be up to twice that far apart. One that's cut short isn't repeated, and one that the caller asks for doesn't replace it.
- A full run in which nothing fails moves neither the miss rate nor the budget. Its finding is `nothing_failed` even if it has no checks.
- The budget rises by a quarter of the distance between its bounds, and falls by a sixteenth.
- Loading with other settings brings the budget within the new bounds, and cuts the miss rate's window to the new size. A check keeps any links over the new `max_links` until its next result.
- Durations add up as if checks ran one at a time. Without `riskiest_first`, `to_run` repeatedly takes the earliest given check whose needs are all listed already.
- With `riskiest_first`, a check still comes after its needs (rule 12). So the most urgent has just its needs before it, however long or safe they are, and those go in order by the same rule. A skipped check's urgency brings nothing forward.
- Urgency goes by a check's own duration, without its needs'. A required check with no result yet is as urgent as any other new one.
- An order from `riskiest_first` is part of the plan. `Plan.load` refuses one that doesn't list each check to run just once, after its needs. It's `record` that refuses any other edit to it.
- Old results fade over about 300 runs of the check, and not with time. A link to a tag that isn't touched doesn't fade. Results without a tag fade with the runs that have it too, but to no less than 30 runs' worth.
- A result without a tag isn't counted toward that tag's noise if another link points to it, unless that link is no more than half as strong as the noise.
- A failure doesn't strengthen a tag's link if another of the change's tags has a link that's over twice as strong, by more than luck would explain. It does once the weaker link would be as strong as that one, had it counted every failure.
- When a check has `max_links` links, half of them, rounded up, are kept for the tags that it failed after most recently, and the rest for those with the most failures. So a change with more tags than that half may only link its last ones.
- A check's links have pointed to every change if they did to each plan that it has a result from, and to the plan that was recorded just before each. Once that has held for its latest 64 failures, a link is taken for noise at a failure that's 50 times its strength in runs later, or 400 times if its tag is on both or neither of that change and the one before. What was seen without the check's other links is then forgotten. The link is back once the check has a result from, or just after, a change that lacks the tag and that no link points to.
- Failing last time doesn't by itself put a check in the next plan.
- A link that an earlier release took for noise isn't restored by loading. It's learned again as the check passes without the tag.
- No check is suspect in a text that was saved before suspects were kept, whatever its past failures.
- A plan that's never recorded stays open, at the cost of its number and fingerprint. Recording it with no results closes it.
- A plan is known by its number and a 64-bit fingerprint of all that it holds. So another planner's plan is only accepted if it's the same as the open one in every part. A plan that was left open in a text saved before fingerprints were kept is known by its number alone.
- `Plan.load` doesn't ask why a check is `needed`, just as it doesn't ask why one is `required`. It's `record` that refuses such an edit.
- If a check is forgotten while a plan is open, that plan's result for it is reported and counts toward the miss rate, but isn't learned from, and does nothing to make the check suspect or to clear it. The same goes for a check that had no result yet in a text saved before each check's first plan was kept.
