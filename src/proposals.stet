// Submitting an adjustment, and dropping one that hasn't been applied.
import error
import server/saved_state { Tx }
import ./adjustment { Act, Adjustment, Note, Terms }
import ./forecast { refuse_if_begun }
import ./period { Period, current_interval }
import ./spread { Change, Spread }
import ./state { State, max_submissions_per_day }

const max_waiting_per_person = 500

pub fn act(tx: Tx, note: Note) -> Act { Act { by: tx.user_id, at: tx.now, note } }

pub data Proposal { cause: Text, period: Period, calls: Change, note: Note = "" }

// Spreads the calls in proportion to the baseline.
pub fn submit(edit state: State, tx: Tx, id: Str, proposal: Proposal) {
  // What's saved is what was asked for, in the name of whoever asked.
  claim if succeeds {
    state.adjustments.row(id) is some(saved)
      and saved.terms.spread.total == proposal.calls
      and saved.period() == proposal.period
      and saved.terms.causes == [proposal.cause]
      and saved.terms.authors == [tx.user_id]
  }

  Proposal { cause, period, calls, note } = proposal
  refuse_if_unknown(state, cause)
  refuse_if_begun(state, period.from, tx.now)
  refuse_if_over_quota(state, tx)
  terms = Terms {
    authors: [tx.user_id],
    causes: [cause],
    spread: spread_by_baseline(state, period, calls),
    submission: act(tx, note),
  }

  state.adjustments.insert(id, Adjustment { terms })
}

pub fn refuse_if_unknown(state: State, cause: Str) {
  if not state.causes.has(cause) {
    fail error.conflict("a planner has to add that cause first", code: "unknown_cause")
  }
}

pub fn spread_by_baseline(state: State, period: Period, calls: Change) -> Spread {
  var weights = List<Size>()
  for interval in period.from..period.to {
    weights.push(
      state.baselines.get(interval)
        else fail error.conflict("part of the period has no baseline", code: "no_baseline")
    )
  }

  Spread(period, calls, weights)
}

pub fn refuse_if_over_quota(state: State, tx: Tx) {
  theirs = state.adjustments.all_by(it => it.open_by_submitter).under(tx.user_id)
  if theirs.from((tx.user_id, current_interval(tx.now) + 1)).count() >= max_waiting_per_person {
    fail error.conflict(
      "you already have {max_waiting_per_person} adjustments waiting",
      code: "too_many",
    )
  }

  if state.submissions_in_a_day(tx.user_id, tx.now) >= max_submissions_per_day {
    fail error.conflict(
      "you've already submitted {max_submissions_per_day} adjustments in 24 hours",
      code: "too_many",
    )
  }
}

// Returns an adjustment that's still waiting for a decision.
pub fn open_adjustment(state: State, id: Str) -> Adjustment {
  found = error.found(state.adjustments.get(id))
  if not found.status.is_open {
    fail error.conflict("it's already {found.status}", code: "wrong_status")
  }

  found
}

pub fn applied_adjustment(state: State, id: Str) -> Adjustment {
  found = error.found(state.adjustments.get(id))
  if found.status is not :applied {
    fail error.conflict("it's {found.status}, and not applied", code: "wrong_status")
  }

  found
}

pub fn withdraw(edit state: State, tx: Tx, id: Str, note: Note) {
  found = open_adjustment(state, id)
  if found.terms.submission.by != tx.user_id {
    fail error.forbidden("only whoever submitted it can withdraw it", code: "not_yours")
  }

  state.adjustments.put(id, Adjustment { ..found, status: :withdrawn, ending: act(tx, note) })
}

pub fn reject(edit state: State, tx: Tx, id: Str, note: Note) {
  found = open_adjustment(state, id)
  state.adjustments.put(id, Adjustment { ..found, status: :rejected, ending: act(tx, note) })
}
