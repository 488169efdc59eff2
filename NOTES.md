# Notes

## Open questions
- **What is a miss?** Here it's a change that broke some check while every check chosen for the budget passed. If a chosen check failed too, the change was caught. Counting each failing check instead would be at odds with discounting checks that fail together.
- **What if the checks that are always included overrun the budget?** They all still run, and no optional check does.
- **How long is a check new?** Until its first result is recorded.

## Rules that must always hold
1. A required check, a new one, or one that has been skipped too many times in a row is never left out.
2. Optional checks only use the time that those leave over.
3. A check that didn't run never counts as a pass, in a report or in what is learned.
4. Only a full run with every result in changes the miss rate or the budget.
5. The budget stays within my bounds, never rises without a miss, and never falls on one.
6. No result counts twice, and a call that is refused changes nothing.
