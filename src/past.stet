// What claims mean by a frozen past, and why each change keeps it so. None of this runs.
part of state

// Once an interval has begun, its baseline and its forecast stay as they stood, and so does what
// each author's adjustments add to it.
pub spec fn keeps_the_past(before: State, after: State, now: Moment) -> Bool {
  every interval: Interval {
    if before.has_begun(interval, now) {
      after.baselines.row(interval) == before.baselines.row(interval)
        and after.calls_at(interval) == before.calls_at(interval)
        and every person: Text {
          after.added_at(:author(person), interval) == before.added_at(:author(person), interval)
            and after.added_at(:part(person, before.adjustments.contents()), interval)
              == before.part_at(person, interval)
        }
    }
  }
}

// So does the part that each author is scored on, whatever is merged or submitted later.
pub spec fn keeps_the_parts(before: State, after: State, now: Moment) -> Bool {
  every interval: Interval, author: Text {
    if before.has_begun(interval, now) {
      after.part_at(author, interval) == before.part_at(author, interval)
    }
  }
}

// The same row by row, which is what each route shows.
pub spec fn has_frozen_rows(before: State, after: State, now: Moment) -> Bool {
  baselines = every interval: Interval {
    if before.has_begun(interval, now) {
      after.baselines.row(interval) == before.baselines.row(interval)
    }
  }

  baselines and every id: Text {
    identical(
      frozen_row(before, before.adjustments.row(id), now),
      frozen_row(before, after.adjustments.row(id), now),
    )
  }
}

// Returns an adjustment that's applied and has begun, without what a correction may still change.
spec fn frozen_row(state: State, row: Adjustment?, now: Moment) -> Adjustment? {
  if row is some(applied)
      and applied.status is :applied
      and state.has_begun(applied.period().from, now) {
    Adjustment { ..applied, terms: Terms { ..applied.terms, causes: [] }, corrections: [] }
  } else {
    none
  }
}

proof fn frozen_rows_keep_the_past(before: State, after: State, now: Moment) {
  claim if has_frozen_rows(before, after, now) { keeps_the_past(before, after, now) }

  if has_frozen_rows(before, after, now) {
    prove every interval: Interval, whose: Whose {
      if before.has_begun(interval, now) {
        after.added_at(whose, interval) == before.added_at(whose, interval)
      }
    } by {
      totals_agree(after.adjustments.contents(), before.adjustments.contents(), whose, interval)
    }
  }
}

// In each interval that has begun, a revision adds just what its original did.
pub proof fn a_revision_keeps_the_past(
  before: State,
  after: State,
  original_id: Text,
  id: Text,
  now: Moment,
) {
  require identical(after.baselines, before.baselines)
  require every other: Text {
    other == id
      or other == original_id
      or identical(after.adjustments.row(other), before.adjustments.row(other))
  }

  require before.adjustments.row(id)?.status != :applied,
    after.adjustments.row(original_id)?.status != :applied
  require before.adjustments.row(original_id) is some(original)
    and original.status is :applied
    and after.adjustments.row(id) is some(revision)
    and revision.status is :applied
    and revision.terms.changes_from is some(from)
    and not before.has_begun(from, now)
    and revision.terms.authors == original.terms.authors
    and (every interval in 0..from {
      revision.terms.spread.calls_at(interval) == original.terms.spread.calls_at(interval)
    })
    and has_true_requests(
      before.adjustments.contents(),
      original,
      revision.terms,
      revision.requests,
    )
  claim keeps_the_past(before, after, now)

  spec rows = before.adjustments.contents()
  spec later_rows = after.adjustments.contents()
  prove every interval: Interval {
    if before.has_begun(interval, now) {
      after.added_at(:everyone, interval) == before.added_at(:everyone, interval)
    }
  } by {
    two_rows_change(rows, later_rows, original_id, id, :everyone, interval)
  }

  prove every interval: Interval, person: Text {
    if before.has_begun(interval, now) {
      after.added_at(:author(person), interval) == before.added_at(:author(person), interval)
        and after.added_at(:part(person, rows), interval) == before.part_at(person, interval)
    }
  } by {
    two_rows_change(rows, later_rows, original_id, id, :author(person), interval)
    two_rows_change(rows, later_rows, original_id, id, :part(person, rows), interval)
  }
}

proof fn fixed_terms_keep_the_parts(before: State, after: State, now: Moment) {
  spec rows = before.adjustments.contents()
  spec later_rows = after.adjustments.contents()
  spec is_fixed = keeps_the_past(before, after, now)
    and has_every_source(rows)
    and keeps_terms(rows, later_rows)
    and keeps_requests(rows, later_rows)
    and adds_none_applied(rows, later_rows)
  claim if is_fixed { keeps_the_parts(before, after, now) }

  if is_fixed {
    prove every interval: Interval, author: Text {
      if before.has_begun(interval, now) {
        after.part_at(author, interval) == before.part_at(author, interval)
      }
    } by {
      parts_agree(rows, later_rows, author, interval)
    }
  }
}
