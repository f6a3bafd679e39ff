// The refusals that several requests share. One that only a single request gets is with that
// request, and `refuse_unless`, for roles, is in access.stet.
import error
import server/saved_state { Tx }
import ./adjustment { Adjustment, Status }
import ./erlang { max_calls }
import ./period { Interval }
import ./state { State, max_open_ahead_per_person, max_submissions_per_day }

// Returns an adjustment that's pending or awaiting a manager. It may no longer be waiting, but it
// can still be withdrawn or rejected.
pub fn open_adjustment(state: State, id: Str) -> Adjustment {
  found = error.found(state.adjustments.get(id))
  if not found.status.is_open { fail already(found.status) }
  found
}

pub fn applied_adjustment(state: State, id: Str) -> Adjustment {
  found = error.found(state.adjustments.get(id))
  if found.status is not :applied {
    fail error.conflict("it's {found.status}, and not applied", code: "wrong_status")
  }

  found
}

// Returns an adjustment by someone else that is in the forecast, or may yet be.
pub fn live_adjustment(state: State, tx: Tx, id: Str) -> Adjustment {
  found = error.found(state.adjustments.get(id))
  refuse_if_own(found, tx)
  if not found.status.is_live() {
    fail error.conflict("one of them is already {found.status}", code: "wrong_status")
  }

  found
}

pub fn refuse_if_not_live(adjustment: Adjustment) {
  if not adjustment.status.is_live() { fail already(adjustment.status) }
}

fn already(status: Status) -> error.Error {
  error.conflict("it's already {status}", code: "wrong_status")
}

pub fn refuse_if_own(adjustment: Adjustment, tx: Tx) {
  if adjustment.is_by(tx.user_id) {
    fail error.forbidden("nobody decides on their own adjustment", code: "own_adjustment")
  }
}

pub fn refuse_if_begun(state: State, from: Interval, now: Moment) {
  if state.has_begun(from, now) {
    fail error.conflict("the forecast can't change once its calls have begun", code: "frozen")
  }
}

pub fn refuse_if_unknown(state: State, cause: Str) {
  if not state.causes.has(cause) {
    fail error.conflict("a planner has to add that cause first", code: "unknown_cause")
  }
}

pub fn refuse_if_duplicate(state: State, id: Str, adjustment: Adjustment) {
  claim if succeeds { state.has_room_for(id, adjustment) }

  if not state.unruled_duplicates(id, adjustment).is_empty() {
    fail error.conflict(
      "one with the same cause and period is applied, so it needs a ruling",
      code: "duplicate",
    )
  }
}

pub fn refuse_if_over_quota(state: State, tx: Tx) {
  if state.open_ahead(tx.user_id, tx.now) >= max_open_ahead_per_person {
    fail error.conflict(
      "you already have {max_open_ahead_per_person} adjustments waiting",
      code: "too_many",
    )
  }

  if state.submissions_in_a_day(tx.user_id, tx.now) >= max_submissions_per_day {
    fail error.conflict(
      "you've already submitted {max_submissions_per_day} adjustments in 24 hours",
      code: "too_many",
    )
  }
}

pub fn out_of_range() -> error.Error {
  error.conflict("a half hour's forecast has to be 0 to {max_calls} calls", code: "out_of_range")
}
