// Putting an adjustment into the forecast, and taking it out again.
import error
import server/saved_state { Tx }
import ./access { acts_as }
import ./adjustment { Adjustment, Note, Status }
import ./forecast { out_of_range, refuse_if_begun }
import ./proposals { act, open_adjustment }
import ./review { assess }
import ./staffing { Assessment }
import ./state { State }

pub fn refuse_if_own(adjustment: Adjustment, tx: Tx) {
  if adjustment.is_by(tx.user_id) {
    fail error.forbidden("nobody decides on their own adjustment", code: "own_adjustment")
  }
}

// Fails unless this person could apply the adjustment now, with a manager's signature if need be.
fn check_applying(state: State, tx: Tx, id: Str, adjustment: Adjustment) -> Assessment {
  refuse_if_own(adjustment, tx)
  refuse_if_begun(state, adjustment.period().from, tx.now)
  if not state.unruled_duplicates(id, adjustment).is_empty() {
    fail error.conflict(
      "one with the same cause and period is applied, so it needs a ruling",
      code: "duplicate",
    )
  }

  assess(state, adjustment, :apply, tx.now) else fail out_of_range()
}

// One that's awaiting a manager may be approved again, since its author's limit may have risen.
pub fn approve(edit state: State, tx: Tx, id: Str, note: Note) {
  found = open_adjustment(state, id)
  assessment = check_applying(state, tx, id, found)
  status: Status = if assessment.needs_manager() { :awaiting_manager } else { :applied }
  state.adjustments.put(id, Adjustment { ..found, status, assessment, approval: act(tx, note) })
}

// Everything is checked again, since the forecast may have changed after the approval.
pub fn sign(edit state: State, tx: Tx, id: Str, note: Note) {
  found = open_adjustment(state, id)
  if found.approval is none {
    fail error.conflict("a planner has to approve it first", code: "wrong_status")
  }

  assessment = check_applying(state, tx, id, found)
  signed = Adjustment { ..found, status: :applied, assessment, signature: act(tx, note) }
  state.adjustments.put(id, signed)
}

// Taking an adjustment out changes the staffing too, so it's held to the same limits.
pub fn cancel(edit state: State, tx: Tx, id: Str, note: Note) {
  found = error.found(state.adjustments.get(id))
  if found.status is not :applied {
    fail error.conflict("it's {found.status}, and not applied", code: "wrong_status")
  }

  refuse_if_own(found, tx)
  refuse_if_begun(state, found.period().from, tx.now)
  assessment = assess(state, found, :cancel, tx.now) else fail out_of_range()
  if assessment.needs_manager() and not acts_as(tx, :manager) {
    fail error.forbidden("a large or late cancellation takes a manager", code: "manager_needed")
  }

  state.adjustments.put(id, Adjustment { ..found, status: :canceled, ending: act(tx, note) })
}
