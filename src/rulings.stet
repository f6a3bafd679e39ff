// Ruling that two adjustments aren't duplicates. duplicates.stet finds the rulings for a pair.
import error
import server/saved_state { Tx }
import ./access { refuse_unless }
import ./adjustment { Note, act }
import ./refusals { live_adjustment }
import ./state { State }

// Records that two adjustments with the same cause and period are about different calls, so that
// both may be applied. Each still needs its approval.
pub fn rule_distinct(edit state: State, tx: Tx, id: Str, other_id: Str, reason: Note) {
  refuse_unless(tx, :planner)
  (one, other) = (live_adjustment(state, tx, id), live_adjustment(state, tx, other_id))
  if id == other_id or not one.duplicates(other) {
    fail error.conflict("it takes two with the same cause and period", code: "not_duplicates")
  }

  if state.ruling_among(state.rulings_for(id), other_id) is not none {
    fail error.conflict("there's already a ruling on those two", code: "already_ruled")
  }

  state.rulings.insert((id, other_id), act(tx, reason))
}
