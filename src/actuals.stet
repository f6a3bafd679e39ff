// The calls that really arrived, by which authors are scored.
import error
import server/saved_state { Tx }
import ./access { refuse_unless }
import ./adjustment { Terms }
import ./erlang { Calls }
import ./period { Interval, Period, current_interval }
import ./scoring { Measure, Record, score }
import ./state { Count, State, one_count_changes }
import ./totals { added }

// A count that's sent again replaces the earlier one, and so does its score.
pub fn report(edit state: State, tx: Tx, period: Period, counts: [Calls]) {
  require counts.size == period.size()
  claim if succeeds and (old state).scores_fairly() { state.scores_fairly() }

  // Whoever reports a new count isn't scored on it.
  claim if succeeds {
    every interval: Interval {
      state.actuals.row(interval) == (old state).actuals.row(interval)
        or (old state).added_at(:author(tx.user_id), interval) == 0
    }
  }

  // The counts that are saved are those that were sent.
  claim if succeeds {
    every offset, calls in counts { state.actuals.row(period.from + offset)?.calls == calls }
  }

  refuse_unless(tx, :planner)
  if period.to > current_interval(tx.now) {
    fail error.conflict("a half hour is counted once it has ended", code: "not_over")
  }

  records = rescored(state, period, counts)
  for author, record in records {
    invariant every other: Text {
      state.stored_record(other)
        == if records.get(other) is some(saved) and not _rest.has(other) {
          saved
        } else {
          (old state).stored_record(other)
        }
    }

    if author == tx.user_id {
      fail error.forbidden(
        "nobody reports the counts that they're scored on",
        code: "own_adjustment",
      )
    }

    state.records.put(author, record)
  }

  prove not records.has(tx.user_id)
  for offset, calls in counts {
    invariant every other: Interval {
      period.from <= other < period.from + offset
        or state.actuals.row(other) == (old state).actuals.row(other)
    }

    invariant every author: Text, measure: Measure {
      (old state).earnings(state.actuals.contents(), author, measure)
        == (old state).earnings((old state).actuals.contents(), author, measure)
          + recounted(old state, author, measure, period, counts[..offset])
    }

    interval = period.from + offset
    if state.actuals.get(interval)?.calls == calls { continue }
    spec earlier = state.actuals.contents()
    state.actuals.put(interval, Count { calls, by: tx.user_id, at: tx.now })
    proof one_count_changes(old state, earlier, state.actuals.contents(), interval)
  }

  state.counted_until = max(state.counted_until, period.to)
  prove every author: Text, measure: Measure {
    state.earnings(state.actuals.contents(), author, measure)
      == (old state).earnings(state.actuals.contents(), author, measure)
  }
}

// Returns the new record of each author whom these counts affect. The period has ended, so its
// forecast is frozen as it stood before the calls, and an earlier score can be worked out again.
fn rescored(state: State, period: Period, counts: [Calls]) -> Map<Text, Record> {
  require counts.size == period.size()
  claim every author: Text, measure: Measure {
    (result.get(author) else state.stored_record(author)).amount(measure)
      == state.stored_record(author).amount(measure)
        + recounted(state, author, measure, period, counts)
  }

  claim every author: Text {
    result.has(author) or is_unaffected(state, author, period, counts)
  }

  forecast = state.forecast(period)
  earlier_counts =
    List.filled_by(period.size(), offset => state.actuals.get(period.from + offset)?.calls)
  all_changes = changes_by_author(state, period)
  var records = Map<Text, Record>()
  for author, changes in all_changes {
    invariant every other: Text {
      _rest.has(other) or records.has(other) or is_unaffected(state, other, period, counts)
    }

    invariant every other: Text {
      if _rest.has(other) or not all_changes.has(other) { not records.has(other) }
    }

    invariant every other: Text, measure: Measure {
      if all_changes.has(other) and not _rest.has(other) {
        (records.get(other) else state.stored_record(other)).amount(measure)
          == state.stored_record(other).amount(measure)
            + recounted(state, other, measure, period, counts)
      }
    }

    var record = state.record_of(author), is_affected = false
    for offset, own in changes {
      invariant is_affected or is_unaffected(state, author, period, counts[..offset])
      invariant is_affected or record == state.stored_record(author)
      invariant every measure: Measure {
        record.amount(measure)
          == state.stored_record(author).amount(measure)
            + recounted(state, author, measure, period, counts[..offset])
      }

      if own == 0 or earlier_counts[offset] == counts[offset] { continue }
      baseline = state.baseline_under_adjustment(period.from + offset)
      earlier = earlier_counts[offset].map(calls => score(calls, baseline, forecast[offset], own))
        else Record {}
      record.rescore(earlier, score(counts[offset], baseline, forecast[offset], own))
      is_affected = true
    }

    if is_affected { records[author] = record }
  }

  records
}

// What each author's applied adjustments add to each of the period's intervals.
fn changes_by_author(state: State, period: Period) -> Map<Text, List<Int>> {
  claim every _, changes in result { changes.size == period.size() }
  claim every author: Text {
    every offset in 0..period.size() {
      change_at(result, author, offset) == state.added_at(:author(author), period.from + offset)
    }
  }

  applied = state.applied_during(period)
  var changes = Map<Text, List<Int>>()
  spec var done = 0
  for _, adjustment in applied {
    invariant every author: Text {
      every offset in 0..period.size() {
        change_at(changes, author, offset)
          == added(applied.entry_list()[..done], :author(author), period.from + offset)
      }
    }

    add_for_authors(edit changes, adjustment.terms, period)
    spec done += 1
  }

  changes
}

fn add_for_authors(edit changes: Map<Text, List<Int>>, terms: Terms, period: Period) {
  proved require every _, theirs in changes { theirs.size == period.size() }
  claim every _, theirs in changes { theirs.size == period.size() }
  claim every person: Text {
    every offset in 0..period.size() {
      change_at(changes, person, offset)
        == change_at(old changes, person, offset)
          + if terms.authors.has(person) { terms.spread.calls_at(period.from + offset) } else { 0 }
    }
  }

  authors = Set.of(terms.authors)
  for author in authors {
    invariant every _, theirs in changes { theirs.size == period.size() }
    invariant every person: Text {
      every offset in 0..period.size() {
        change_at(changes, person, offset)
          == change_at(old changes, person, offset)
            + if terms.authors.has(person) and not _rest.has(person) {
              terms.spread.calls_at(period.from + offset)
            } else {
              0
            }
      }
    }

    edit theirs = changes.get_or_insert_by(author, () => List.filled(period.size(), 0))
    terms.spread.add_to(edit theirs, period)
  }
}

spec fn change_at(changes: Map<Text, List<Int>>, author: Text, offset: Int) -> Int {
  if changes.get(author) is some(theirs) and 0 <= offset < theirs.size { theirs[offset] } else { 0 }
}

// How far these counts, for the start of the period, move one of an author's totals.
spec fn recounted(
  state: State,
  author: Text,
  measure: Measure,
  period: Period,
  counts: [Calls],
) -> Int {
  if not (0 < counts.size <= period.size()) { return 0 }
  last = counts.size - 1
  earlier = state.actuals.row(period.from + last)?.calls
  recounted(state, author, measure, period, counts[..last])
    + state.would_earn(author, measure, period.from + last, counts[last])
    - state.would_earn(author, measure, period.from + last, earlier)
}

// None of these counts is new for an interval that the author changed.
spec fn is_unaffected(state: State, author: Text, period: Period, counts: [Calls]) -> Bool {
  counts.size <= period.size() and every offset, calls in counts {
    state.added_at(:author(author), period.from + offset) == 0
      or state.actuals.row(period.from + offset)?.calls == calls
  }
}
