# Notes

## Rules that must always hold
1. The same rush is never counted twice: two adjustments for the same cause and period are never
   both applied without a planner's ruling, on them or on what they were revised from.
2. Nobody rewrites the forecast after the fact: authors are scored against it as it stood before the
   calls arrived. A revision is applied only while its `changes_from` is ahead, and changes no
   forecast, no author's part and no score before that. A correction changes none of them at all.
3. No call is lost or invented: an adjustment spread across intervals keeps its exact total. A
   revision has exactly the calls kept plus the calls asked for, and is never in the forecast beside
   its original.
4. No large or late adjustment enters or leaves the forecast without a manager, and what a manager
   signed leaves it only by a manager.
5. Nobody approves, signs, cancels, rules on or reports the counts for their own adjustment.
6. My record is the sum of my scores for the counts that remain, each scored once. My limit rises only
   if my own changes brought the baseline closer to those counts. I never gain or lose more calls than
   I asked for, and nobody else's revision adds calls in my name.
7. A half hour's count changes only in the name of whoever changed it, and keeps the first one. Only
   an admin removes a count, and never once its half hour has ended.
8. A cause is changed or dropped only by a correction that the adjustment shows, even where a merge or
   a revision takes its place. A correction is in the name of a planner who isn't one of its authors,
   and never removes a cause that it shares, for the same period, with one of theirs that's applied or
   waiting.
9. The forecast never has a negative number of calls.
10. Nobody submits more than 1,000 adjustments in 24 hours, whatever becomes of them.
11. Only whoever submitted an adjustment may withdraw it. For a merge, that's the planner.
12. Only an admin creates an account, and there's always an admin.

## Other rules
### What's trusted
- Planners are trusted with baselines. A new one isn't reviewed, whatever its size, and only replacing
  one late takes a manager. So a planner can offset a signed adjustment by lowering the baseline.
- A new baseline changes what authors are scored against, even if one of them loads it. Nothing warns
  if it allows for a rush that an adjustment has already added.
- Planners are trusted with counts. One with no stake may replace a count at any time, which moves
  limits, and only the first and the latest are kept.
- Managers are trusted with the policy, even where it decides their own adjustment.
- The server's clock is trusted. If it's set back, a half hour that had begun can change again, unless
  it or a later one has a count.

### Submitting and approving
- "The same cause and period" is the same name from the planners' list, and at least one half hour in
  common. Approving both isn't a ruling.
- An adjustment's shares are fixed when it's submitted, and a new baseline doesn't move them. If the
  whole period's baseline is 0, they're equal.
- A planner approves every adjustment. Nothing applies by itself, whatever its author's limit.
- Lateness and size are judged when an adjustment is approved, signed or canceled, and not when it's
  submitted. Exactly 48 hours' notice isn't late.
- Approving an adjustment again replaces its approval.
- A manager may sign what they approved. A planner may approve or correct a merge or a cut that they
  proposed, and may reject one that would cut their own adjustment.
- An adjustment that goes against a signed one leaves that in, and is judged by size and lateness alone.
- A review's `overlaps` go by each adjustment's own period. So a waiting revision's leave out what's
  only in the half hours that it drops, though its `intervals` cover those too.
- A new policy applies at once to every limit, and to the agents shown for past half hours. It
  doesn't undo what's applied.

### Rulings and merges
- A ruling is final. It covers one pair and every revision descended from either, whatever their causes
  and periods become, and another on any of those gets `already_ruled`. One on a revision doesn't cover
  the adjustment that it would replace. A merge doesn't inherit its sources' rulings.
- A merge's sources go the same way, and each overlaps the first. They may have different causes,
  and the merge then has them all. It follows their shares, and has no more calls than their sum.
  It's held to its authors' lowest limit.
- A merge or a revision is measured by what it changes. Of what it replaces, only a signature makes it
  take a manager. So a planner can cancel a small, unsigned merge of a signed adjustment, which an
  earlier version allowed, or merge down and cancel an unsigned one that has since become large.
- Canceling a merge or a revision doesn't bring back what it replaced.

### Revisions
- A revision is a new adjustment with its original's start, authors and causes. Its `replaces` lists
  the original, its `changes_from` is the request's `from`, and its `calls` is the sum of all its shares.
- The original stays in the forecast until the revision is applied, and then becomes `revised`, with
  `revised_into`. The revision can then be revised, or canceled or merged if it hasn't begun.
- A sole author's calls are spread by the current baseline. A planner's cut follows the old shares. It
  has no `to`, and its `calls` are smaller in size than the old shares from `from` on.
- Anyone else gets 403 `not_yours`, including a planner who is one of several authors.
- A planner who asks for more gets 409 `bad_revision`. So does a `from` before the old start or after the
  old end, `calls` of the opposite sign to the old total, and 0 calls with a `to` or from either end.
- A request for a revision gets the first of these that applies: `wrong_status`, `not_yours`, `frozen`,
  `too_many`, `bad_revision`, `bad_period` and `no_baseline`.
- Its lateness is judged at `changes_from`, and its size by the half hours that change, including those
  that it drops.
- Its `is_frozen` goes by its `changes_from` while it's open, and otherwise by its start.
- A revision whose total is 0 may be revised either way by its author, and merges only with others
  whose total is 0.

### Corrections
- In an adjustment's `causes`, `new` takes the place of `old`, or if `new` is already there, `old` is
  just removed. It keeps its status, approval, signature and rulings, and this counts toward no quota.
- Its `corrections` are shown oldest first, each with `old`, `new`, `by`, `at` and `note`.
- A correction gets the first of these that applies:
  - 400, if `old` or `new` couldn't be a cause's name, and then 404 for an unknown id
  - 403 `own_adjustment`, if the planner is an author of it, or of another that's applied or waiting,
    shares a half hour with it and has the cause `old`, ruled on or not. That doesn't stop a planner who
    corrects first and submits afterward
  - 409 `wrong_status`, unless it's open or applied
  - 409 `unknown_cause`, if `new` isn't on the planners' list
  - 409 `bad_correction`, if `old` isn't one of its causes, or is the same as `new`
  - 409 `too_many`, if it already has 10 corrections or more
  - 409 `duplicate`, if it's applied and would break rule 1. One that isn't applied yet gets this when
    it's approved or signed instead
- A ruling on two whose causes still differ gets `not_duplicates`. So to get past `duplicate`, ask for a
  revision, correct that, and have it ruled on before it's approved. If it's too late to revise either
  one, that correction can't be made.
- A merge or a revision that's asked for afterward takes the corrected causes, and starts with no
  `corrections`. An earlier one has to be corrected too. Until then it's still waiting, but approving or
  signing it gets 409 `cause_corrected`, which comes just before `duplicate`. If it has no corrections
  left, it has to be asked for again.

### Baselines, counts and scores
- A baseline can't be loaded for a half hour that has begun, but a first one can be loaded late by a
  planner. Numbers that are sent again unchanged are always accepted.
- Nobody reports a new count for a half hour where they have a part, or where the applied adjustments
  that name them as an author don't add up to 0.
- `first_actual`, `counted_by` and `counted_at` are null where there's no count, and sending the same
  count again changes none of them. In an earlier version's data, `first_actual` is the count that was
  saved last.
- An admin who's scored on a count that a discard would remove gets 403 `own_adjustment`, and nothing is
  removed, so it takes another admin. One who has no part there may discard it, even as an author of a
  merge that covers it.
- What a discard unfreezes is waiting again, if it's still open.
- An author's part in a merge is the smaller in size of its share and the sum of the shares that they
  submitted, through any earlier merges. It's 0 in a share that goes against what they asked for. With
  no part, they're still authors of the merge for every other rule.
- From its `changes_from` on, an author's own revision is what they asked for. In a planner's, each has
  asked for the smaller in size of the new share and what they'd asked for before. Later merges and
  revisions go by those amounts.
- A record never fades, and a good change can lose credit if someone else's has already overshot.

### Accounts and data
- Everyone but a visitor can read everything, including each other's records.
- A new person needn't change their password. The admin who chose it knows it until they do, even
  after that admin's role is lowered.
- Losing a role doesn't undo what someone submitted, approved, signed, ruled or corrected, or the
  accounts and roles that they gave out.
- Giving the role of admin to someone who has it gets 403 `outranked`.
- Data is kept forever, in memory, apart from discarded counts, and no account is removed. A planner's
  baselines, counts, causes and rulings have no quota.
- One server holds one forecast, for one queue.
