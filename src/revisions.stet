// Proposing to change the rest of an applied adjustment, which may be under way.
import error
import server/saved_state { Tx }
import ./access { acts_as }
import ./adjustment { Adjustment, Note, Terms, act }
import ./period { Interval, Period, period_from }
import ./proposals { spread_by_baseline }
import ./refusals { applied_adjustment, refuse_if_begun, refuse_if_over_quota }
import ./spread { Change, Spread }
import ./state { State }

// `calls` is the new total from `from` until `to`, or until the old end. If it's 0, the adjustment
// ends at `from`.
pub data Revision { from: Interval, calls: Change, to: Interval? = none, note: Note = "" }

// Proposes an adjustment in place of the original. It's approved like any other, and until then the
// original stays as it is.
pub fn revise(edit state: State, tx: Tx, id: Str, original_id: Str, revision: Revision) {
  // It has exactly the calls kept, plus those that were asked for.
  claim if succeeds {
    (old state).adjustments.row(original_id) is some(original)
      and state.adjustments.row(id) is some(saved)
      and saved.terms.replaces == [original_id]
      and saved.terms.changes_from == revision.from
      and saved.terms.authors == original.terms.authors
      and saved.terms.causes == original.terms.causes
      and is_exact(saved.terms.spread, original.terms.spread, revision)
  }

  // Nobody but its sole author can add a call to any half hour.
  claim if succeeds
      and (old state).adjustments.row(original_id) is some(original)
      and original.terms.authors != [tx.user_id] {
    state.adjustments.row(id) is some(saved)
      and is_within(saved.terms.spread, original.terms.spread)
  }

  original = applied_adjustment(state, original_id)
  is_author = original.is_by(tx.user_id)
  may_revise = if is_author { original.terms.authors.size == 1 } else { acts_as(tx, :planner) }
  if not may_revise {
    fail error.forbidden(
      "only its sole author can revise it, or a planner who isn't an author",
      code: "not_yours",
    )
  }

  refuse_if_begun(state, revision.from, tx.now)
  refuse_if_over_quota(state, tx)
  terms = Terms {
    ..original.terms,
    spread: revised_spread(state, original.terms.spread, revision, is_author),
    submission: act(tx, revision.note),
    replaces: [original_id],
    changes_from: revision.from,
  }

  state.adjustments.insert(id, Adjustment { terms })
}

spec fn is_exact(revised: Spread, original: Spread, revision: Revision) -> Bool {
  kept = revision.from - original.period.from
  revised.period.from == original.period.from
    and 0 <= kept <= min(original.shares.size, revised.shares.size)
    and revised.shares[..kept] == original.shares[..kept]
    and revised.total == original.shares[..kept].sum() + revision.calls
}

spec fn is_within(revised: Spread, original: Spread) -> Bool {
  every interval: Interval {
    revised.calls_at(interval).abs() <= original.calls_at(interval).abs()
  }
}

fn revised_spread(state: State, original: Spread, revision: Revision, is_author: Bool) -> Spread {
  claim if succeeds {
    is_exact(result, original, revision) and (is_author or is_within(result, original))
  }

  Revision { from, calls, to, .. } = revision
  Period { from: start, to: end } = original.period
  if not (start <= from <= end) { fail bad_revision("`from` is outside its period") }
  if calls.sign() * original.total.sign() < 0 { fail bad_revision("it has to go the same way") }
  if calls == 0 and (to is not none or from == start or from == end) {
    fail bad_revision("ending it takes a `from` between its start and its end, and no `to`")
  }

  if not is_author { return cut_spread(original, revision) }
  if calls == 0 { return original.until(from) }
  period = period_from(from, (to else end) - from)
  _ = period_from(start, period.to - start)  // The whole of it has to be a period too.
  original.followed_by(spread_by_baseline(state, period, calls))
}

// The calls follow the old shares and not the baseline, so that no half hour gains any.
fn cut_spread(original: Spread, revision: Revision) -> Spread {
  claim if succeeds {
    is_exact(result, original, revision) and is_within(result, original)
  }

  Revision { from, calls, to, .. } = revision
  weights = original.shares[from - original.period.from..].map(share => Size(share.abs()))
  if to is not none or calls.abs() >= weights.sum() {
    fail bad_revision("a planner may only cut its calls, with no `to`")
  }

  if calls == 0 { return original.until(from) }
  original.followed_by(Spread(Period { from, to: original.period.to }, calls, weights))
}

fn bad_revision(take reason: error.Sentence) -> error.Error {
  error.conflict(reason, code: "bad_revision")
}
