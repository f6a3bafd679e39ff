// Putting an adjustment into the forecast.
import error
import server/saved_state { Tx }
import ./adjustment { Adjustment, Note }
import ./forecast { refuse_if_begun, refuse_if_out_of_range }
import ./proposals { act, open_adjustment }
import ./state { State }

pub fn refuse_if_own(adjustment: Adjustment, tx: Tx) {
  if adjustment.is_by(tx.user_id) {
    fail error.forbidden("nobody decides on their own adjustment", code: "own_adjustment")
  }
}

pub fn approve(edit state: State, tx: Tx, id: Str, note: Note) {
  found = open_adjustment(state, id)
  refuse_if_own(found, tx)
  refuse_if_begun(state, found.period().from, tx.now)
  if not state.duplicates_of(id, found).is_empty() {
    fail error.conflict("one with the same cause and period is already applied", code: "duplicate")
  }

  state.adjustments.put(id, Adjustment { ..found, status: :applied, approval: act(tx, note) })
  refuse_if_out_of_range(state, found.period())
}
