# Notes

## Rules that must always hold
1. The same rush is never counted twice: two adjustments for the same cause and period are never
   both applied without a planner's ruling, on them or on what they were revised from.
2. Nobody rewrites the forecast after the fact: authors are scored against it as it stood before the
   calls arrived. A revision is applied only while its `changes_from` is ahead, and changes no
   forecast, no author's part and no score before that. A correction changes none of them at all.
3. No call is lost or invented: an adjustment spread across intervals keeps its exact total. A
   revision has exactly the calls kept plus the calls asked for, and is never in the forecast beside
   its original.
4. No large or late adjustment enters or leaves the forecast without a manager, and what a manager
   signed leaves it only by a manager.
5. Nobody approves, signs, cancels, rules on or reports the counts for their own adjustment.
6. My record is the sum of my scores for the counts that remain, each scored once. My limit rises only
   if my own changes brought the baseline closer to those counts. I never gain or lose more calls than
   I asked for, and nobody else's revision adds calls in my name.
7. A half hour's count changes only in the name of whoever changed it, and keeps the first one. Only
   an admin removes a count, and never once its half hour has ended.
8. A cause is changed or dropped only by a correction that the adjustment shows, even where a merge or
   a revision takes its place. A correction is in the name of a planner who isn't one of its authors,
   and never removes a cause that it shares, for the same period, with one of theirs that's applied or
   waiting.
9. The forecast never has a negative number of calls.
10. Nobody submits more than 1,000 adjustments in 24 hours, whatever becomes of them.
11. Only whoever submitted an adjustment may withdraw it. For a merge, that's the planner.
12. Only an admin creates an account, and there's always an admin.

## Other rules
- Planners are trusted with baselines. A new one isn't reviewed, whatever its size, and only replacing
  one late takes a manager.
- A new baseline changes what authors are scored against, even if one of them loads it.
- Managers are trusted with the policy, even where it decides their own adjustment.
- The server's clock is trusted. If it's set back, a half hour that had begun can change again, unless
  it or a later one has a count.
- An admin may discard a count where they have no part, even as an author of a merge that covers it.
- What a discard unfreezes is waiting again, if it's still pending or awaiting a manager.
- A planner approves every adjustment. Nothing applies by itself, whatever its author's limit.
- A manager may sign what they approved. A planner may approve a merge or a cut that they proposed,
  and may reject one that would cut their own adjustment.
- A merge or a revision is measured by what it changes. Of what it replaces, only a signature makes it
  take a manager. So a planner can cancel a small, unsigned merge of a signed adjustment, which an
  earlier version allowed, or merge down and cancel an unsigned one that has since become large.
- A new person needn't change their password. The admin who chose it knows it until they do, even
  after that admin's role is lowered.
- "The same cause and period" is the same name from the planners' list, and at least one half hour in
  common. Approving both isn't a ruling.
- A record never fades. Data is kept forever, in memory, apart from discarded counts, and no account
  is removed. A planner's baselines, counts, causes and rulings have no quota, and nor do their
  corrections, apart from each adjustment's 10.
- One server holds one forecast, for one queue.
- Lateness and size are judged when an adjustment is approved, signed or canceled, and not when it's
  submitted. Exactly 48 hours' notice isn't late.
- Approving an adjustment again replaces its approval.
- An adjustment's shares are fixed when it's submitted, and a new baseline doesn't move them. If the
  whole period's baseline is 0, they're equal.
- Once an adjustment's first half hour begins, only a revision can change the rest of its calls.
- A request for a revision gets the first of these that applies: `wrong_status`, `not_yours`, `frozen`,
  `too_many`, `bad_revision`, `bad_period` and `no_baseline`.
- A revision's `is_frozen` goes by its `changes_from` while it's pending or awaiting a manager, and
  otherwise by its start.
- A revision whose total is 0 may be revised either way by its author, and merges only with others
  whose total is 0.
- A review's `overlaps` go by each adjustment's own period. So a waiting revision's leave out what's
  only in the half hours that it drops, though its `intervals` cover those too.
- An author's part is 0 in a share that goes against what they asked for.
- In a correction, an `old` or a `new` that couldn't be a cause's name gets 400, as in a submission.
- A planner can't rule on two adjustments ahead of a correction that would give them the same cause.
  While their causes differ, that gets `not_duplicates`. So if both are applied, and it's too late to
  revise either one, that correction can't be made.
- A merge or a revision that gets `cause_corrected` and has no corrections left is still shown as
  waiting. It has to be asked for again.
- A planner may correct a merge or a cut that they proposed, and what a manager signed.
- A good change can lose credit if someone else's has already overshot.
- A ruling is final. It covers one pair and every revision descended from either, whatever their causes
  are corrected to, and another on any of those gets `already_ruled`. One on a revision doesn't cover
  the adjustment that it would replace. A merge doesn't inherit its sources' rulings.
- A merge's sources go the same way, and each overlaps the first. They may have different causes,
  and the merge then has them all. It follows their shares, and has no more calls than their sum.
  It's held to its authors' lowest limit, and can't be applied once a source has been dropped.
  Canceling it doesn't bring them back.
- A baseline can't be loaded for a half hour that has begun, but a first one can be loaded late by a
  planner. Numbers that are sent again unchanged are always accepted.
- Nobody reports a new count for a half hour where they have a part, or where the applied adjustments
  that name them as an author don't add up to 0.
- A new policy applies at once to every limit, and to the agents shown for past half hours. It
  doesn't undo what's applied.
- Losing a role doesn't undo what someone submitted, approved, signed, ruled or corrected, or the
  accounts and roles that they gave out.
- Giving the role of admin to someone who has it gets 403 `outranked`.
- Everyone with a role can read everything, including each other's records.
