// Submitting an adjustment, and dropping one that hasn't been applied.
import error
import server/saved_state { Tx }
import ./adjustment { Adjustment, Note, Terms, act }
import ./period { Period }
import ./refusals { open_adjustment, refuse_if_begun, refuse_if_over_quota, refuse_if_unknown }
import ./spread { Change, Spread }
import ./state { State }

pub data Proposal { cause: Text, period: Period, calls: Change, note: Note = "" }

// Spreads the calls in proportion to the baseline.
pub fn submit(edit state: State, tx: Tx, id: Str, proposal: Proposal) {
  // What's saved is what was asked for, in the name of whoever asked.
  claim if succeeds {
    state.adjustments.row(id) is some(saved)
      and saved.terms.spread.total == proposal.calls
      and saved.period() == proposal.period
      and saved.terms.causes == [proposal.cause]
      and saved.terms.authors == [tx.user_id]
  }

  Proposal { cause, period, calls, note } = proposal
  refuse_if_unknown(state, cause)
  refuse_if_begun(state, period.from, tx.now)
  refuse_if_over_quota(state, tx)
  terms = Terms {
    authors: [tx.user_id],
    causes: [cause],
    spread: spread_by_baseline(state, period, calls),
    submission: act(tx, note),
  }

  state.adjustments.insert(id, Adjustment { terms })
}

pub fn spread_by_baseline(state: State, period: Period, calls: Change) -> Spread {
  var weights = List<Size>()
  for interval in period.from..period.to {
    weights.push(
      state.baselines.get(interval)
        else fail error.conflict("part of the period has no baseline", code: "no_baseline")
    )
  }

  Spread(period, calls, weights)
}

pub fn withdraw(edit state: State, tx: Tx, id: Str, note: Note) {
  found = open_adjustment(state, id)
  if found.terms.submission.by != tx.user_id {
    fail error.forbidden("only whoever submitted it can withdraw it", code: "not_yours")
  }

  state.adjustments.put(id, Adjustment { ..found, status: :withdrawn, ending: act(tx, note) })
}

pub fn reject(edit state: State, tx: Tx, id: Str, note: Note) {
  found = open_adjustment(state, id)
  state.adjustments.put(id, Adjustment { ..found, status: :rejected, ending: act(tx, note) })
}
