# Notes

## Open questions
SPEC.md is a short brief. Each of these is answered as it says here until the owner says otherwise.

### Where today's answer can do harm
- **Is a new baseline a manual change?** No, it's taken to come from the forecasting system, so only
  replacing one late takes a manager. But any planner can load one, of any size. A planner who adds
  10 calls throughout a month and lowers its baseline by 10 changes nothing, and earns the highest
  limit. A role just for the forecasting system would stop that.
- **How much may one person do alone?** A manager may sign what they approved, and may loosen the
  policy so that their own large adjustment needs only a planner. A planner may approve a merge that
  they proposed, and may reject one that would cut their own adjustment. Each could take a second
  person.
- **Can the server's clock be trusted?** It's taken to be right. If it's set back, a half hour that
  had begun can change again, unless it or a later one has been counted. Saving the latest time seen
  would narrow that, but then a clock that was once fast would freeze the days ahead.
- **How long is data kept?** Forever, in memory. An author can add about 14 MB a day. A planner's
  baselines, counts, causes and rulings have no quota.

### Definitions
- **What does an approval limit allow?** A planner approves every adjustment. The author's limit is
  the most agents that it may move before a manager has to sign too. Nothing applies by itself.
- **What is "large", and what is "late"?** Large is over the author's limit in any half hour, alone
  or together with what is already applied. Late is less than 48 hours before the period begins.
- **What is "the same cause and period"?** The same name from a list that planners keep, and at
  least one half hour in common. Approving both isn't a ruling: a ruling names the pair.
- **Does a record fade?** No. It covers all of an author's scored half hours.
- **Is there more than one queue?** No. One server holds one forecast, in half hours.

## Rules that must always hold
1. The same rush is never counted twice: two adjustments for the same cause and period are never
   both applied without a planner's ruling.
2. Nobody rewrites the forecast after the fact: authors are scored against it as it stood before
   the calls arrived.
3. No call is lost or invented: an adjustment spread across intervals keeps its exact total.
4. No large or late adjustment enters or leaves the forecast without a manager, and what a manager
   signed leaves it only by a manager.
5. Nobody approves, signs, cancels, rules on or reports the counts for their own adjustment.
6. My limit rises only if my own changes brought the baseline closer to the real counts, and I never
   gain or lose more calls than I asked for. Each count is scored once.
7. The forecast never has a negative number of calls.
8. Nobody submits more than 1,000 adjustments in 24 hours, whatever becomes of them.
9. Only an admin creates an account, and there's always an admin.
10. Only whoever submitted an adjustment may withdraw it. For a merge, that's the planner.

## Other rules
- Lateness and size are judged when an adjustment is approved, signed or canceled, and not when it's
  submitted. Exactly 48 hours' notice isn't late.
- Approving an adjustment again replaces its approval.
- An adjustment's shares are fixed when it's submitted, and a new baseline doesn't move them. If the
  whole period's baseline is 0, they're equal.
- An adjustment freezes whole as its first half hour begins. To undo the rest of one that's under
  way, its own author should submit an opposite adjustment, so that the two are scored together.
- A good change can lose credit if someone else's has already overshot.
- A ruling is final, and covers one pair. A merge doesn't inherit its sources' rulings.
- A merge's sources go the same way, and each overlaps the first. They may have different causes,
  and the merge then has them all. It follows their shares, and has no more calls than their sum.
  It's held to its authors' lowest limit, and can't be applied once a source has been dropped.
  Canceling it doesn't bring them back.
- A baseline can't be loaded for a half hour that has begun, but a first one can be loaded late by a
  planner. Numbers that are sent again unchanged are always accepted.
- Nobody reports a new count for a half hour where they have a part, or where the applied adjustments
  that name them as an author don't add up to 0.
- A new policy applies at once to every limit, and to the agents shown for past half hours. It
  doesn't undo what's applied.
- Losing a role doesn't undo what someone submitted, approved or ruled.
- Everyone with a role can read everything, including each other's records.
