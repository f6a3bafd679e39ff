// Correcting a cause that was picked by mistake.
import error
import server/saved_state { Tx }
import ./access { refuse_unless }
import ./adjustment { Adjustment, Correction, Note, Terms, act }
import ./period { Interval }
import ./refusals { refuse_if_duplicate, refuse_if_not_live, refuse_if_own, refuse_if_unknown }
import ./state { State }
import ./totals { Whose, has_every_source, parts_agree, totals_agree }

// Each one saves the whole adjustment again. An earlier version's data may have more.
const max_corrections = 10

// No calls move, so it needs no approval, and the adjustment may have begun.
pub fn correct(edit state: State, tx: Tx, id: Str, old_cause: Str, new_cause: Str, note: Note) {
  // It moves no calls, in any half hour, and nobody's record.
  claim identical(state.records, (old state).records)
  claim every interval: Interval { state.calls_at(interval) == (old state).calls_at(interval) }

  // Nor does it change what anyone will be scored on.
  claim if has_every_source((old state).adjustments.contents()) {
    every interval: Interval, author: Text {
      state.part_at(author, interval) == (old state).part_at(author, interval)
    }
  }

  // Only the adjustment that's named changes.
  claim identical(state, State { ..old state, adjustments: state.adjustments })
  claim state.adjustments.differs_only_at((old state).adjustments, id)

  // It gains the new cause, loses the old one and shows who did that. All else about it stays.
  claim if succeeds {
    (old state).adjustments.row(id) is some(was)
      and state.adjustments.row(id) is some(saved)
      and identical(saved, Adjustment {
        ..was,
        terms: Terms { ..was.terms, causes: saved.terms.causes },
        corrections: was.corrections + [Correction { old_cause, new_cause, act: act(tx, note) }],
      })
      and every cause: Text {
        saved.terms.causes.has(cause)
          == (cause == new_cause or (cause != old_cause and was.terms.causes.has(cause)))
      }
  }

  refuse_unless(tx, :planner)
  found = error.found(state.adjustments.get(id))
  refuse_if_own(found, tx)
  if state.has_stake(tx.user_id, id, old_cause, found.period(), tx.now) {
    fail error.forbidden(
      "one of your own adjustments has that cause in the same period",
      code: "own_adjustment",
    )
  }

  refuse_if_not_live(found)
  refuse_if_unknown(state, new_cause)
  if not found.terms.causes.has(old_cause) or old_cause == new_cause {
    fail error.conflict(
      "`old` has to be one of its causes, and differ from `new`",
      code: "bad_correction",
    )
  }

  if found.corrections.size >= max_corrections {
    fail error.conflict("an adjustment may have {max_corrections} corrections", code: "too_many")
  }

  corrected = found.corrected(Correction { old_cause, new_cause, act: act(tx, note) })

  // One that isn't applied yet is checked when it's approved or signed.
  if corrected.status is :applied { refuse_if_duplicate(state, id, corrected) }
  state.adjustments.put(id, corrected)

  spec rows = (old state).adjustments.contents()
  spec later_rows = state.adjustments.contents()
  prove every whose: Whose, interval: Interval {
    state.added_at(whose, interval) == (old state).added_at(whose, interval)
  } by {
    totals_agree(later_rows, rows, whose, interval)
  }

  prove every interval: Interval, author: Text {
    if has_every_source(rows) {
      state.part_at(author, interval) == (old state).part_at(author, interval)
    }
  } by {
    parts_agree(rows, later_rows, author, interval)
  }
}
