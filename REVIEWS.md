# Reviews

## 2027-01-09, of 5c2ab9f
**No bug was found.** I read the program's code, and tried these on the built server:
- Malformed JSON, odd notes, names and cursors, time zones, the years 1970 and 9999, and the largest
  totals. Requests from a stranger, and one idempotency key repeated, shared and used after a crash.
- 300 duplicates approved by 16 callers at once, and one correction sent 40 times. Just one of each
  took effect.
- Corrections together with merges, revisions and rulings.
- A half hour on the real clock: changes once it had begun, ending an adjustment early, and counts
  that were repeated or corrected. Then a correction and a crash, which left the records as they were.
- 1,500 staffing answers under random policies, which all matched a separate Erlang C.
- 4,000 applied month-long adjustments. A review, a merge of 20 and a new baseline each took under
  half a second.

I didn't try setting the clock back, a failing disk or an earlier version's data.

### Gaps for the owner to decide
Each does what the ticket, README.md or NOTES.md says, but could hurt someone. The worst come first.
The examples have a baseline of 100 in each of four half hours, a week away, and the starting policy.

1. **A planner can clear the way for their own duplicate.** Ann's 16 calls for `bill-run` are applied.
   Quinn's 16 for `bill-run` get `duplicate`, and Quinn may not rule on the pair. But Quinn may correct
   Ann's to `outage`. Pat's approval then applies Quinn's, and the forecast is 108 with no ruling.
   Correcting Ann's back gets `duplicate`, and a ruling gets `not_duplicates`. Should that correction
   take a planner who wrote neither?
2. **An earlier revision undoes a correction without warning.** Ann's 16 for `bill-run` are applied,
   and she asks to end them half an hour early. The original is corrected to `outage`, so Bo's 16 for
   `outage` get `duplicate`. Approving Ann's revision brings back `bill-run`, with no `corrections`.
   Bo's are then applied with no ruling, for 108, 108, 108, 104. An earlier merge also keeps the old
   cause. Should approving one warn that what it replaces has been corrected since?
3. **A wrong cause can still stay for good.** Two applied adjustments share a half hour, and one should
   have had the other's cause. Once its last half hour has begun, correcting it gets `duplicate`, a
   ruling gets `not_duplicates`, and revising that half hour gets `frozen`. NOTES.md asks about this.
4. **A ruling outlives what it was about.** Two that were ruled distinct for `bill-run` can both be
   corrected to `outage`, and stay applied. One that was ruled on for a single half hour can be revised
   to cover all four, with no new ruling.
5. **Corrections have no quota, and can fill the disk.** One planner's 2,400 corrections of one
   adjustment, with the longest notes, took 28 seconds. They left 3 GB on disk for 5 MB of data, and
   a restart didn't free it.
6. **Enough waiting adjustments stop every review that they overlap.** With 11,000 month-long ones from
   22 authors, each within their quota, the review of a two-hour adjustment got 507. With 10,000 it
   worked. Approving still works.

The owner has already accepted these, and they're still so:
- A planner who may not cancel a signed 400 calls can load a baseline of 0 under them, which takes the
  forecast from 200 back to 100.
- A manager can raise the limits, have a planner approve the manager's own 4,000 calls, and put the
  limits back. The forecast is 1,100, with no signature.
- Ann's unsigned 60 calls take a manager to cancel once her limit falls to 2. A planner alone can merge
  them down to 30, with a one-call adjustment of Bo's, and cancel that.

## 2027-01-09, of ca516be
**No bug was found.** The code is the same as in the review above, so I tried what that left out, on
the built server. To move the date, I changed what that one process read from the clock.
- 120 random histories of 450 steps or more, against a separate model, with crashes and a clock that
  went both ways. 112 began on one of four earlier versions, and were upgraded along the way. On this
  version, every refusal, forecast, record, review and list matched.
- An upgrade that rescored five years, with 20,000 adjustments, in under 2 seconds. Killing it at ten
  different times left the same records.
- A full disk, failing writes and syncs, and the data folder replaced while in use. No write that had
  been acknowledged was lost, and no retry was done twice. Also files cut short, changed or removed,
  a linked folder, and a second server on the same one.
- 200 races in which one adjustment was revised, merged and canceled at once. Just one ever won.
- A chain of merges with 1,000 authors, cut three times, under 4,000 more month-long adjustments.
  Counting that month took 0.3 seconds.
- Misspelled fields, names that look alike, and tokens and idempotency keys used after a demotion.
  Ended sessions stayed ended after a crash.

I didn't try running out of memory, or the toolchain's backup and restore.

**One sentence in README.md says too much:** "An earlier version won't open data that this one has
saved." c94e9e0 and 2848295 both opened data that had no revision or correction, and going back to
2848295 and forward again lost nothing. c94e9e0 refused once there was a correction.

### Gaps for the owner to decide
These are in addition to the six above, with the same set-up, and the worst come first. The first two
follow from trusting planners with baselines and the server with its clock, which the owner has
accepted, but NOTES.md doesn't give these results of it.

1. **A new baseline changes what an author is scored on, even their own.**
   - Quinn, a planner, has 720 calls applied over a day of 100s, and then loads a baseline of 85 for
     that day. The forecast is 100 again, and so is each count. Quinn gains 720, and goes from a limit
     of 3 to 10, for a rush that never came. Should it take someone else to replace that baseline?
   - Ann's 400 are signed, and Pat then loads a baseline of 200 that allows for the same rush. The
     forecast is 300, with no warning. Each count is 200, just as Ann said, and her limit falls to 0.
2. **One count on a fast clock freezes the forecast until that date.** With the clock a year ahead, a
   planner counts the half hour that has just ended, as a feed on the same machine might. After the
   clock is put right and the server restarted, next week's baselines, submissions, revisions and
   cancellations all get `frozen`, even an admin's baseline. No route undoes it.
3. **Any planner with no stake can replace a count at any time, and nobody can see that.** Counts of 200
   give Ann's signed 400 a limit of 7. Quinn replaces them with 100 after 200 days, and her limit is 0.
   No route shows the earlier counts or who changed them, and the log has only who sent a request.
4. **A planner can reject a manager's cut of their own adjustment.** A manager asks to end Quinn's signed
   400 early, and Pat approves. Quinn rejects that, signing it gets `wrong_status`, and the forecast
   stays at 200. NOTES.md allows this.
5. **After a crash, a journal that's cut short still opens.** With half of it gone, as from a bad copy,
   the server started with none of its 31 adjustments, and logged only that it had removed 95 bytes.
   After a clean stop it refuses such a file. README.md says to take a backup, but not how.

The owner has already accepted these, and they're still so:
- With the clock set back before any count, a manager signed Ann's 400 after their calls had arrived,
  and her limit rose to 7.
- A planner alone can cancel a small, unsigned merge of a signed adjustment that an earlier version made.
