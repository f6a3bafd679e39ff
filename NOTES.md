# Notes

## Open questions
SPEC.md is a short brief. Each of these is answered as it says here until the owner says otherwise.

- **What does an approval limit allow?** A planner approves every adjustment. The author's limit is
  the most agents that it may move before a manager has to sign too. Nothing applies by itself.
- **What is "large", and what is "late"?** Large is over the author's limit in any half hour, alone
  or together with what is already applied. Late is less than 48 hours before the period begins.
- **What is "the same cause and period"?** The same name from a list that planners keep, and at
  least one half hour in common. Approving both isn't a ruling: a ruling names the pair.
- **How is credit shared?** Each author is asked one question: how far off would the forecast have
  been without their changes? So a good change can lose credit if someone else's has already
  overshot, and two opposite changes can both gain. Each author of a merge answers for all of it.
- **Does a record fade?** No. It covers all of an author's scored half hours.
- **Is a new baseline a manual change?** No, it's taken to come from the forecasting system, so its
  size isn't reviewed. Replacing one late does take a manager.
- **Is there more than one queue?** No. One server holds one forecast, in half hours.

## Rules that must always hold
1. The same rush is never counted twice: two adjustments for the same cause and period are never
   both applied without a planner's ruling.
2. Nobody rewrites the forecast after the fact: authors are scored against it as it stood before
   the calls arrived.
3. No call is lost or invented: an adjustment spread across intervals keeps its exact total.
4. No large or late change reaches the forecast without a manager.
5. Nobody approves, signs, rules on or reports the counts for their own adjustment.
6. My limit rises only if my changes made the forecast more accurate, and each count is scored once.
7. The forecast never has a negative number of calls.
