// Correcting a cause that was picked by mistake.
import error
import server/saved_state { Tx }
import ./access { refuse_unless }
import ./adjustment { Correction, Note }
import ./decisions { refuse_if_duplicate, refuse_if_own }
import ./proposals { act, refuse_if_unknown }
import ./state { State }

// No calls move, so it needs no approval, and the adjustment may have begun.
pub fn correct(edit state: State, tx: Tx, id: Str, old_cause: Str, new_cause: Str, note: Note) {
  refuse_unless(tx, :planner)
  found = error.found(state.adjustments.get(id))
  refuse_if_own(found, tx)
  if not found.status.is_live() {
    fail error.conflict("it's already {found.status}", code: "wrong_status")
  }

  refuse_if_unknown(state, new_cause)
  if not found.terms.causes.has(old_cause) or old_cause == new_cause {
    fail error.conflict(
      "`old` has to be one of its causes, and differ from `new`",
      code: "bad_correction",
    )
  }

  corrected = found.corrected(Correction { old_cause, new_cause, act: act(tx, note) })

  // One that isn't applied yet is checked when it's approved or signed.
  if corrected.status is :applied { refuse_if_duplicate(state, id, corrected) }
  state.adjustments.put(id, corrected)
}
