// Putting an adjustment into the forecast, and taking it out again.
import error
import server/saved_state { Tx }
import ./access { acts_as, refuse_unless }
import ./adjustment { Adjustment, Note, act }
import ./parts { revised_requests }
import ./refusals {
  applied_adjustment, live_adjustment, open_adjustment, out_of_range, refuse_if_begun,
  refuse_if_duplicate, refuse_if_own,
}
import ./review { assess }
import ./staffing { Assessment }
import ./state {
  State, a_revision_keeps_the_past, has_frozen_rows, keeps_the_past, rulings_keep_their_cover,
}
import ./totals { has_same_terms, keeps_requests }

// Fails unless this person may have it take the place of all that it replaces.
fn check_sources(state: State, tx: Tx, adjustment: Adjustment) {
  claim if succeeds {
    every source_id in adjustment.terms.replaces {
      state.adjustments.row(source_id) is some(source)
        and not source.is_by(tx.user_id)
        and adjustment.accounts_for_causes(source)
    }
  }

  sources = adjustment.terms.replaces.map(source_id => live_adjustment(state, tx, source_id))
  if not sources.all(source => adjustment.accounts_for_causes(source)) {
    fail error.conflict(
      "what it replaces has been corrected, so it needs that correction too",
      code: "cause_corrected",
    )
  }
}

// Fails unless this person could apply the adjustment now, with a manager's signature if need be.
fn check_applying(state: State, tx: Tx, id: Str, adjustment: Adjustment) -> Assessment {
  claim if succeeds { state.has_room_for(id, adjustment) }

  refuse_if_own(adjustment, tx)
  refuse_if_begun(state, adjustment.first_change(), tx.now)
  check_sources(state, tx, adjustment)
  refuse_if_duplicate(state, id, adjustment)
  assess(state, adjustment, :apply, tx.now) else fail out_of_range()
}

// One that's awaiting a manager may be approved again, since its author's limit may have risen.
pub fn approve(edit state: State, tx: Tx, id: Str, note: Note) {
  refuse_unless(tx, :planner)
  found = open_adjustment(state, id)
  assessment = check_applying(state, tx, id, found)
  approved = Adjustment { ..found, assessment, approval: act(tx, note) }
  if assessment.needs_manager() {
    state.adjustments.put(id, Adjustment { ..approved, status: :awaiting_manager })
  } else {
    apply(edit state, tx, id, approved)
  }
}

// Everything is checked again, since the forecast may have changed after the approval.
pub fn sign(edit state: State, tx: Tx, id: Str, note: Note) {
  refuse_unless(tx, :manager)
  found = open_adjustment(state, id)
  if found.approval is none {
    fail error.conflict("a planner has to approve it first", code: "wrong_status")
  }

  assessment = check_applying(state, tx, id, found)
  apply(edit state, tx, id, Adjustment { ..found, assessment, signature: act(tx, note) })
}

fn apply(edit state: State, tx: Tx, id: Str, adjustment: Adjustment) {
  if adjustment.is_revision() {
    apply_revision(edit state, id, adjustment)
  } else {
    apply_whole(edit state, tx, id, adjustment)
  }
}

// The original may be under way, so this checks again that the revision keeps its past.
fn apply_revision(edit state: State, id: Str, revision: Adjustment) {
  claim if succeeds
      and (old state).adjustments.row(id)?.terms == revision.terms
      and (old state).counts_nothing_twice()
      and (old state).has_room_for(id, revision) {
    state.counts_nothing_twice()
  }

  // It changes nothing before its `changes_from`, whether or not that has begun.
  claim if succeeds and (old state).adjustments.row(id)?.status != :applied {
    every now: Moment {
      (old state).has_begun(revision.first_change(), now) or keeps_the_past(old state, state, now)
    }
  }

  [original_id] = revision.terms.replaces else panic("a revision replaces one adjustment")
  original = applied_adjustment(state, original_id)
  if not revision.terms.continues(original.terms) { panic("a revision keeps its original's past") }
  requests = revised_requests(state, original, revision)
  state.adjustments.put(original_id, Adjustment { ..original, status: :revised, revised_into: id })
  state.adjustments.put(id, Adjustment { ..revision, status: :applied, requests })
  proof rulings_keep_their_cover(old state, state)
  prove every now: Moment {
    if (old state).adjustments.row(id)?.status != :applied
        and not (old state).has_begun(revision.first_change(), now) {
      keeps_the_past(old state, state, now)
    }
  } by {
    a_revision_keeps_the_past(old state, state, original_id, id, now)
  }
}

// A merge goes in as its sources come out, so the forecast never has both or neither.
fn apply_whole(edit state: State, tx: Tx, id: Str, adjustment: Adjustment) {
  claim if succeeds
      and (old state).adjustments.row(id)?.terms == adjustment.terms
      and (old state).counts_nothing_twice()
      and (old state).has_room_for(id, adjustment) {
    state.counts_nothing_twice()
  }

  claim if succeeds
      and not (old state).has_begun(adjustment.period().from, tx.now)
      and (old state).adjustments.row(id)?.status != :applied {
    has_frozen_rows(old state, state, tx.now)
  }

  claim if succeeds and (old state).adjustments.row(id)?.terms == adjustment.terms {
    has_same_terms((old state).adjustments.contents(), state.adjustments.contents())
  }

  claim if succeeds
      and (old state).adjustments.row(id) is some(row)
      and identical(row.requests, adjustment.requests) {
    keeps_requests((old state).adjustments.contents(), state.adjustments.contents())
  }

  // Any other row that it changes is one of its sources, and is just marked as merged.
  claim if succeeds {
    identical(state.adjustments.row(id), some(Adjustment { ..adjustment, status: :applied }))
      and every other_id: Text {
        other_id == id or is_kept_or_merged(old state, state, other_id, id, adjustment)
      }
  }

  for done, source_id in adjustment.terms.replaces {
    invariant every other_id: Text {
      is_kept_or_merged(old state, state, other_id, id, adjustment)
    }

    invariant keeps_requests((old state).adjustments.contents(), state.adjustments.contents())
    invariant has_same_terms((old state).adjustments.contents(), state.adjustments.contents())
    invariant every other_id: Text {
      if state.adjustments.row(other_id) is some(other) and other.status is :applied {
        (old state).adjustments.row(other_id) == some(other)
          and not adjustment.terms.replaces[..done].has(other_id)
      }
    }

    source = live_adjustment(state, tx, source_id)
    refuse_if_begun(state, source.period().from, tx.now)
    state.adjustments.put(source_id, Adjustment { ..source, status: :merged, merged_into: id })
  }

  state.adjustments.put(id, Adjustment { ..adjustment, status: :applied })
  proof rulings_keep_their_cover(old state, state)
}

spec fn is_kept_or_merged(
  before: State,
  after: State,
  id: Text,
  merge_id: Text,
  merge: Adjustment,
) -> Bool {
  identical(after.adjustments.row(id), before.adjustments.row(id))
    or (merge.terms.replaces.has(id)
      and before.adjustments.row(id) is some(source)
      and source.status.is_live()
      and identical(
        after.adjustments.row(id),
        some(Adjustment { ..source, status: :merged, merged_into: merge_id }),
      ))
}

// Taking an adjustment out changes the staffing too, so it's held to the same limits.
pub fn cancel(edit state: State, tx: Tx, id: Str, note: Note) {
  refuse_unless(tx, :planner)
  found = applied_adjustment(state, id)
  refuse_if_own(found, tx)
  refuse_if_begun(state, found.period().from, tx.now)
  assessment = assess(state, found, :cancel, tx.now) else fail out_of_range()
  if assessment.needs_manager() and not acts_as(tx, :manager) {
    fail error.forbidden(
      "it takes a manager to cancel what's large, late or signed",
      code: "manager_needed",
    )
  }

  state.adjustments.put(id, Adjustment { ..found, status: :canceled, ending: act(tx, note) })
}
