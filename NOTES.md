# Notes

## Open questions
Each of these is answered as it says here until the owner says otherwise.

- **Does a merge inherit its sources' need for a manager?** No, only a signature counts, and a merge
  is measured by what it changes. So a planner can cancel a small merge that replaced a signed
  adjustment before that took a manager. They can also merge down and cancel one that was never
  signed, and has since become large by a lower limit or a new baseline.
- **Should a new person have to change their password?** They don't have to. The admin who chose it
  knows it until they do, even after that admin's role is lowered.

## Rules that must always hold
1. The same rush is never counted twice: two adjustments for the same cause and period are never
   both applied without a planner's ruling.
2. Nobody rewrites the forecast after the fact: authors are scored against it as it stood before
   the calls arrived.
3. No call is lost or invented: an adjustment spread across intervals keeps its exact total.
4. No large or late adjustment enters or leaves the forecast without a manager, and what a manager
   signed leaves it only by a manager.
5. Nobody approves, signs, cancels, rules on or reports the counts for their own adjustment.
6. My limit rises only if my own changes brought the baseline closer to the real counts, and I never
   gain or lose more calls than I asked for. Each count is scored once.
7. The forecast never has a negative number of calls.
8. Nobody submits more than 1,000 adjustments in 24 hours, whatever becomes of them.
9. Only an admin creates an account, and there's always an admin.
10. Only whoever submitted an adjustment may withdraw it. For a merge, that's the planner.

## Other rules
- Planners are trusted with baselines. A new one isn't reviewed, whatever its size, and only replacing
  one late takes a manager.
- Managers are trusted with the policy, even where it decides their own adjustment.
- The server's clock is trusted. If it's set back, a half hour that had begun can change again, unless
  it or a later one has been counted.
- A planner approves every adjustment. Nothing applies by itself, whatever its author's limit.
- A manager may sign what they approved. A planner may approve a merge that they proposed, and may
  reject one that would cut their own adjustment.
- "The same cause and period" is the same name from the planners' list, and at least one half hour in
  common. Approving both isn't a ruling.
- A record never fades. Data is kept forever, in memory, and no account is removed. A planner's
  baselines, counts, causes and rulings have no quota.
- One server holds one forecast, for one queue.
- Lateness and size are judged when an adjustment is approved, signed or canceled, and not when it's
  submitted. Exactly 48 hours' notice isn't late.
- Approving an adjustment again replaces its approval.
- An adjustment's shares are fixed when it's submitted, and a new baseline doesn't move them. If the
  whole period's baseline is 0, they're equal.
- An adjustment freezes whole as its first half hour begins. To undo the rest of one that's under
  way, its own author should submit an opposite adjustment, so that the two are scored together.
- A good change can lose credit if someone else's has already overshot.
- A ruling is final, and covers one pair. A merge doesn't inherit its sources' rulings.
- A merge's sources go the same way, and each overlaps the first. They may have different causes,
  and the merge then has them all. It follows their shares, and has no more calls than their sum.
  It's held to its authors' lowest limit, and can't be applied once a source has been dropped.
  Canceling it doesn't bring them back.
- A baseline can't be loaded for a half hour that has begun, but a first one can be loaded late by a
  planner. Numbers that are sent again unchanged are always accepted.
- Nobody reports a new count for a half hour where they have a part, or where the applied adjustments
  that name them as an author don't add up to 0.
- A new policy applies at once to every limit, and to the agents shown for past half hours. It
  doesn't undo what's applied.
- Losing a role doesn't undo what someone submitted, approved, signed or ruled, or the accounts and
  roles that they gave out.
- Giving the role of admin to someone who has it gets 403 `outranked`.
- Everyone with a role can read everything, including each other's records.
