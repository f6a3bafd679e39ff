# Reviews

## 2027-01-09, of 5c2ab9f
**No bug was found.** I read the program's code, and tried these on the built server:
- Malformed JSON, odd notes, names and cursors, time zones, the years 1970 and 9999, and the largest
  totals. Requests from a stranger, and one idempotency key repeated, shared and used after a crash.
- 300 duplicates approved by 16 callers at once, and one correction sent 40 times. Just one of each
  took effect.
- Corrections together with merges, revisions and rulings.
- A half hour on the real clock: changes once it had begun, ending an adjustment early, and counts
  that were repeated or corrected. Then a correction and a crash, which left the records as they were.
- 1,500 staffing answers under random policies, which all matched a separate Erlang C.
- 4,000 applied month-long adjustments. A review, a merge of 20 and a new baseline each took under
  half a second.

I didn't try setting the clock back, a failing disk or an earlier version's data.

### Gaps for the owner to decide
Each does what the ticket, README.md or NOTES.md says, but could hurt someone. The worst come first.
The examples have a baseline of 100 in each of four half hours, a week away, and the starting policy.

1. **A planner can clear the way for their own duplicate.** Ann's 16 calls for `bill-run` are applied.
   Quinn's 16 for `bill-run` get `duplicate`, and Quinn may not rule on the pair. But Quinn may correct
   Ann's to `outage`. Pat's approval then applies Quinn's, and the forecast is 108 with no ruling.
   Correcting Ann's back gets `duplicate`, and a ruling gets `not_duplicates`. Should that correction
   take a planner who wrote neither?
2. **An earlier revision undoes a correction without warning.** Ann's 16 for `bill-run` are applied,
   and she asks to end them half an hour early. The original is corrected to `outage`, so Bo's 16 for
   `outage` get `duplicate`. Approving Ann's revision brings back `bill-run`, with no `corrections`.
   Bo's are then applied with no ruling, for 108, 108, 108, 104. An earlier merge also keeps the old
   cause. Should approving one warn that what it replaces has been corrected since?
3. **A wrong cause can still stay for good.** Two applied adjustments share a half hour, and one should
   have had the other's cause. Once its last half hour has begun, correcting it gets `duplicate`, a
   ruling gets `not_duplicates`, and revising that half hour gets `frozen`. NOTES.md asks about this.
4. **A ruling outlives what it was about.** Two that were ruled distinct for `bill-run` can both be
   corrected to `outage`, and stay applied. One that was ruled on for a single half hour can be revised
   to cover all four, with no new ruling.
5. **Corrections have no quota, and can fill the disk.** One planner's 2,400 corrections of one
   adjustment, with the longest notes, took 28 seconds. They left 3 GB on disk for 5 MB of data, and
   a restart didn't free it.
6. **Enough waiting adjustments stop every review that they overlap.** With 11,000 month-long ones from
   22 authors, each within their quota, the review of a two-hour adjustment got 507. With 10,000 it
   worked. Approving still works.

The owner has already accepted these, and they're still so:
- A planner who may not cancel a signed 400 calls can load a baseline of 0 under them, which takes the
  forecast from 200 back to 100.
- A manager can raise the limits, have a planner approve the manager's own 4,000 calls, and put the
  limits back. The forecast is 1,100, with no signature.
- Ann's unsigned 60 calls take a manager to cancel once her limit falls to 2. A planner alone can merge
  them down to 30, with a one-call adjustment of Bo's, and cancel that.
