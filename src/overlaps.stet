// What a planner can do about adjustments that overlap.
import error
import server/saved_state { Tx }
import ./adjustment { Adjustment, Note }
import ./decisions { refuse_if_own }
import ./proposals { act }
import ./state { State }

fn live_adjustment(state: State, tx: Tx, id: Str) -> Adjustment {
  found = error.found(state.adjustments.get(id))
  refuse_if_own(found, tx)
  if not found.status.is_live() {
    fail error.conflict("one of them is already {found.status}", code: "wrong_status")
  }

  found
}

// Records that two adjustments with the same cause and period are about different calls, so that
// both may be applied. Each still needs its approval.
pub fn rule_distinct(edit state: State, tx: Tx, id: Str, other_id: Str, reason: Note) {
  (one, other) = (live_adjustment(state, tx, id), live_adjustment(state, tx, other_id))
  if id == other_id or not one.duplicates(other) {
    fail error.conflict("it takes two with the same cause and period", code: "not_duplicates")
  }

  if state.ruling_on(id, other_id) is not none {
    fail error.conflict("there's already a ruling on those two", code: "already_ruled")
  }

  state.rulings.insert((id, other_id), act(tx, reason))
}
