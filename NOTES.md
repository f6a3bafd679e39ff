# Notes

## Open questions
SPEC.md is a short brief. Each of these is answered as it says here until the owner says otherwise.

- **What does an approval limit allow?** A planner approves every adjustment. The author's limit is
  the most agents that it may move before a manager has to sign too. Nothing applies by itself.
- **What is "large", and what is "late"?** Large is over the author's limit in any half hour, alone
  or together with what is already applied. Late is less than 48 hours before the period begins.
- **What is "the same cause and period"?** The same name from a list that planners keep, and at
  least one half hour in common. Approving both isn't a ruling: a ruling names the pair.
- **How is credit shared?** Each author is asked one question: how far off would the forecast have
  been without their changes? So a good change can lose credit if someone else's has already
  overshot, and two opposite changes can both gain. Each author of a merge answers for all of it.
- **Does a record fade?** No. It covers all of an author's scored half hours.
- **Is a new baseline a manual change?** No, it's taken to come from the forecasting system, so its
  size isn't reviewed. Replacing one late does take a manager.
- **Is there more than one queue?** No. One server holds one forecast, in half hours.

## Rules that must always hold
1. The same rush is never counted twice: two adjustments for the same cause and period are never
   both applied without a planner's ruling.
2. Nobody rewrites the forecast after the fact: authors are scored against it as it stood before
   the calls arrived.
3. No call is lost or invented: an adjustment spread across intervals keeps its exact total.
4. No large or late adjustment enters or leaves the forecast without a manager.
5. Nobody approves, signs, cancels, rules on or reports the counts for their own adjustment.
6. My limit rises only if my changes made the forecast more accurate, and each count is scored once.
7. The forecast never has a negative number of calls.

## Other rules
- Lateness and size are judged when an adjustment is approved, signed or canceled, and not when it's
  submitted. Exactly 48 hours' notice isn't late.
- A manager may sign an adjustment that they approved. Approving one again replaces its approval.
- An adjustment's shares are fixed when it's submitted, and a new baseline doesn't move them. If the
  whole period's baseline is 0, they're equal.
- An adjustment freezes whole as its first half hour begins. To undo the rest of one that's under
  way, submit an opposite adjustment.
- If the server's clock is set back, a half hour that had begun can change again, unless it or a
  later one has been counted.
- A ruling is final, and covers one pair. A merge doesn't inherit its sources' rulings.
- A merge's sources go the same way, and each overlaps the first. They may have different causes,
  and the merge then has them all. It follows their shares, and has no more calls than their sum.
  It's held to its authors' lowest limit, and can't be applied once a source has been dropped.
  Canceling it doesn't bring them back.
- A baseline can't be loaded for a half hour that has begun, but a first one can be loaded late by a
  planner. Numbers that are sent again unchanged are always accepted.
- A half hour is scored for an author only if their applied adjustments don't add up to 0 in it. If
  the forecast without them would have been negative, it's taken as 0.
- A new policy applies at once to every limit, and to the agents shown for past half hours. It
  doesn't undo what's applied.
- Losing a role doesn't undo what someone submitted, approved or ruled.
- Everyone with a role can read everything, including each other's records.
- Nothing is deleted. An admin's role can't be lowered, even by another admin.
