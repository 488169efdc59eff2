# Notes

## Open questions
None.

## Rules that must always hold
1. A required check, a new or forgotten one, or one that has been skipped too many times in a row is never left out.
2. No plan runs a check without everything that it needs, listed before it. Nothing within the budget needs an audited check.
3. Optional checks, with all that they bring in, only use the time that the mandatory ones leave over.
4. A check that didn't run, such as a skipped or blocked one, never counts as a pass or a failure, in a report or in what's learned. No verdict is a pass of either kind unless at least one check ran and passed, at once or on a retry.
5. Only a full run in which every check has a result or is blocked changes the miss rate or the budget.
6. The budget stays within the user's bounds, never rises without a miss, and never falls on one.
7. A suspect check's failure never counts as a catch, so it never lowers the budget by itself. Setting it aside never hides a miss, and never turns a failed verdict into anything else.
8. No result counts twice, and a call that is refused changes nothing.
9. A planner only records a plan that it made, as it made it.
10. A plan that's loaded keeps rules 2 and 3, names no check twice, has no negative duration, and skips nothing if it's a full run.
11. A plan lists the same order for good, whatever is learned afterward, and however often it's saved and loaded.
12. `riskiest_first` never changes which checks run, their reasons, the report or what's learned.
13. Whatever was learned before, a check that keeps failing after one tag, and passing without it, comes to have a high risk for that tag.
14. A check that often fails at random, whatever the change, is discounted.

## Other rules

### Planning
- `plan` reports a duplicate name or a negative duration first, then a need that isn't among the checks, and a cycle last.
- An entry shows its needs in the order that they were first named.
- Every plan since a check's latest result counts as a skip of it, even a plan that wasn't offered the check, or that never got its result. So an overdue check stays in every plan until a result comes.
- Failing last time doesn't by itself put a check in the next plan.
- In choosing what runs, the risk of a check's needs doesn't add to its own.
- What a check fails together with is judged by its latest 8 failures, whatever their tags. If it has n of those, one that it shares with a check that's already in keeps one part in n + 1 of its worth, and that again for each further such check.
- With `riskiest_first`, the most urgent check has just its needs before it, and those go in order by the same rule. A skipped check's urgency brings nothing forward.
- A scheduled full run falls at a different place in each block of `full_run_every` plans, so two may be up to twice that far apart. One that's cut short isn't repeated, and one that the caller asks for doesn't replace it.

### Recording
- A plan that's never recorded stays open, at the cost of its number and fingerprint. Recording it with no results closes it.
- A result for a check that the plan skipped is accepted and learned from. That doesn't make the plan a full run.
- A flaky result is neither a miss nor a catch. A full run in which nothing fails moves neither the miss rate nor the budget, and its finding is `nothing_failed` even if it has no checks.
- The budget rises by a quarter of the distance between its bounds, and falls by a sixteenth.
- If a check is forgotten while a plan is open, that plan's result for it is still reported and counts toward the miss rate, but does nothing to make the check suspect or to clear it. Suspicion goes by the name when the run is recorded, so that failure can be a catch, unless the new version has become suspect by then.

### Links
- Old results fade over about 300 runs of the check, and not with time. A link to a tag that isn't touched doesn't fade. Results without a tag fade with the runs that have it too, but to no less than 30 runs' worth.
- A result without a tag isn't counted toward that tag's noise if another link points to it, unless that link is no more than half as strong as the noise.
- A failure doesn't strengthen a tag's link if another of the change's tags has a link that's over twice as strong, by more than luck would explain. It does once the weaker link would be as strong as that one, had it counted every failure.
- When a check has `max_links` links, half of them, rounded up, are kept for the tags that it failed after most recently, and the rest for those with the most failures. So a change with more tags than that half may only link its last ones.
- A check's links have pointed to every change if they did to each plan that it has a result from, and to the plan that was recorded just before each. Once that has held for its latest 64 failures, a link is taken for noise at a failure that's 50 times its strength in runs later, or 400 times if its tag is on both or neither of that change and the one before. What was seen without the check's other links is then forgotten.

### Loading
- Loading with other settings brings the budget within the new bounds, and cuts the miss rate's window to the new size. A check keeps any links over the new `max_links` until its next result.
- `Plan.load` refuses an order that doesn't list each check to run just once, after its needs. It doesn't ask why a check is `required` or `needed`, or why an order is as it is. It's `record` that refuses such an edit.
- In a text that was saved before each check's first plan was kept, a check with no result yet counts as forgotten while the text's plans were open.
- A link that an earlier release took for noise only comes back as the check passes without the tag.
