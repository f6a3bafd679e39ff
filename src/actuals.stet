// The calls that really arrived, by which authors are scored.
import error
import server/saved_state { Tx }
import ./access { refuse_unless }
import ./erlang { Calls }
import ./parts { parts_by_author }
import ./period { Interval, Period, current_interval, max_intervals }
import ./scoring { Measure, Record, score }
import ./state { Count, State, one_count_changes }
import ./totals { added }

// A different count replaces the earlier one, and so does its score. The first is remembered.
pub fn report(edit state: State, tx: Tx, period: Period, counts: [Calls]) {
  require counts.size == period.size()
  claim if succeeds and (old state).scores_fairly() { state.scores_fairly() }

  // Whoever reports a new count has no stake in it.
  claim if succeeds {
    every interval: Interval {
      state.actuals.row(interval) == (old state).actuals.row(interval)
        or (old state).is_impartial(tx.user_id, interval)
    }
  }

  // The counts that are saved are those that were sent.
  claim if succeeds {
    every offset, calls in counts { state.actuals.row(period.from + offset)?.calls == calls }
  }

  refuse_unless(tx, :planner)
  if period.to > current_interval(tx.now) {
    fail error.conflict("a half hour is counted once it has ended", code: "not_over")
  }

  if changes_own_count(state, tx.user_id, period, counts) { fail own_count() }
  recount(edit state, tx, period, counts.map(calls => some(calls)))
}

// Removes the counts that a fast clock let in, with their scores, and returns how many there were.
pub fn discard(edit state: State, tx: Tx) -> Int {
  claim if succeeds and (old state).scores_fairly() { state.scores_fairly() }

  // Each count that hasn't ended goes, unless they're scored on one, and the others stay.
  claim if succeeds {
    every interval: Interval {
      if tx.now.seconds() >= (interval + 1) * 1_800 {
        state.actuals.row(interval) == (old state).actuals.row(interval)
      } else {
        state.actuals.row(interval) is none
          and ((old state).actuals.row(interval) is none
            or (old state).part_at(tx.user_id, interval) == 0)
      }
    }
  }

  refuse_unless(tx, :admin)
  size = state.actuals.size()
  first = max(current_interval(tx.now), 0)
  while state.end_of_counts() > first {
    to = state.end_of_counts()
    period = Period { from: max(first, to - max_intervals), to }
    recount(edit state, tx, period, List.filled(period.size(), none))
  }

  size - state.actuals.size()
}

// Gives each of the period's intervals this count, or none, and moves the scores and the freeze to
// match. It fails if that would change the caller's own record.
fn recount(edit state: State, tx: Tx, period: Period, counts: [Calls?]) {
  require counts.size == period.size()
  claim if succeeds and (old state).scores_fairly() { state.scores_fairly() }
  claim if succeeds {
    is_unaffected(old state, tx.user_id, period, counts)
      and state.records.row(tx.user_id) == (old state).records.row(tx.user_id)
  }

  claim if succeeds {
    every offset, calls in counts { state.actuals.row(period.from + offset)?.calls == calls }
  }

  claim if succeeds {
    every interval: Interval {
      state.actuals.row(interval) == (old state).actuals.row(interval)
        or (period.from <= interval < period.to
          and state.actuals.row(interval)?.calls != (old state).actuals.row(interval)?.calls)
    }
  }

  records = rescored(state, period, counts)
  for author, record in records {
    invariant every other: Text {
      state.stored_record(other)
        == if records.get(other) is some(saved) and not _rest.has(other) {
          saved
        } else {
          (old state).stored_record(other)
        }
    }

    if author == tx.user_id { fail own_count() }
    state.records.put(author, record)
  }

  prove not records.has(tx.user_id)
  for offset, count in counts {
    invariant every other: Interval {
      period.from <= other < period.from + offset
        or state.actuals.row(other) == (old state).actuals.row(other)
    }

    invariant every author: Text, measure: Measure {
      (old state).earnings(state.actuals.contents(), author, measure)
        == (old state).earnings((old state).actuals.contents(), author, measure)
          + recounted(old state, author, measure, period, counts[..offset])
    }

    interval = period.from + offset
    saved = state.actuals.get(interval)
    if saved?.calls == count { continue }
    spec earlier = state.actuals.contents()
    match count {
      some(calls) => state.actuals.put(interval, Count {
        calls,
        by: tx.user_id,
        at: tx.now,
        first: saved?.first_calls(),
      })
      none => state.actuals.remove(interval)
    }

    proof one_count_changes(old state, earlier, state.actuals.contents(), interval)
  }

  state.counted_until = state.end_of_counts()
  prove every author: Text, measure: Measure {
    state.earnings(state.actuals.contents(), author, measure)
      == (old state).earnings(state.actuals.contents(), author, measure)
  }
}

fn own_count() -> error.Error {
  error.forbidden("nobody changes the counts for their own adjustment", code: "own_adjustment")
}

// Whether a count is new for an interval that this person's adjustments changed. That takes in the
// whole of a merge, even where they have no part in it.
fn changes_own_count(state: State, person: Str, period: Period, counts: [Calls]) -> Bool {
  require counts.size == period.size()
  claim result or every offset, calls in counts {
    state.added_at(:author(person), period.from + offset) == 0
      or state.actuals.row(period.from + offset)?.calls == calls
  }

  applied = state.applied_during(period)
  var changes = List.filled(period.size(), 0)
  spec var done = 0
  for _, adjustment in applied {
    invariant every offset, sum in changes {
      sum == added(applied.entry_list()[..done], :author(person), period.from + offset)
    }

    if adjustment.is_by(person) { adjustment.terms.spread.add_to(edit changes, period) }
    spec done += 1
  }

  for offset, calls in counts {
    if changes[offset] != 0 and state.actuals.get(period.from + offset)?.calls != calls {
      return true
    }
  }

  false
}

// Returns the new record of each author whom these counts affect. A counted interval's forecast
// is frozen as it stood before the calls, so an earlier score can be worked out again.
fn rescored(state: State, period: Period, counts: [Calls?]) -> Map<Text, Record> {
  require counts.size == period.size()
  claim every author: Text, measure: Measure {
    (result.get(author) else state.stored_record(author)).amount(measure)
      == state.stored_record(author).amount(measure)
        + recounted(state, author, measure, period, counts)
  }

  claim every author: Text {
    result.has(author) or is_unaffected(state, author, period, counts)
  }

  forecast = state.forecast(period)
  earlier_counts =
    List.filled_by(period.size(), offset => state.actuals.get(period.from + offset)?.calls)
  all_parts = parts_by_author(state, period)
  var records = Map<Text, Record>()
  for author, parts in all_parts {
    invariant every other: Text {
      _rest.has(other) or records.has(other) or is_unaffected(state, other, period, counts)
    }

    invariant every other: Text {
      if _rest.has(other) or not all_parts.has(other) { not records.has(other) }
    }

    invariant every other: Text, measure: Measure {
      if all_parts.has(other) and not _rest.has(other) {
        (records.get(other) else state.stored_record(other)).amount(measure)
          == state.stored_record(other).amount(measure)
            + recounted(state, other, measure, period, counts)
      }
    }

    var record = state.record_of(author), is_affected = false
    for offset, own in parts {
      invariant is_affected or is_unaffected(state, author, period, counts[..offset])
      invariant is_affected or record == state.stored_record(author)
      invariant every measure: Measure {
        record.amount(measure)
          == state.stored_record(author).amount(measure)
            + recounted(state, author, measure, period, counts[..offset])
      }

      if own == 0 or earlier_counts[offset] == counts[offset] { continue }
      baseline = state.baseline_under_adjustment(period.from + offset)
      earlier = earlier_counts[offset].map(calls => score(calls, baseline, forecast[offset], own))
      latest = counts[offset].map(calls => score(calls, baseline, forecast[offset], own))
      record.rescore(earlier else Record {}, latest else Record {})
      is_affected = true
    }

    if is_affected { records[author] = record }
  }

  records
}

// How far these counts, for the start of the period, move one of an author's totals.
spec fn recounted(
  state: State,
  author: Text,
  measure: Measure,
  period: Period,
  counts: [Calls?],
) -> Int {
  if not (0 < counts.size <= period.size()) { return 0 }
  last = counts.size - 1
  earlier = state.actuals.row(period.from + last)?.calls
  recounted(state, author, measure, period, counts[..last])
    + state.would_earn(author, measure, period.from + last, counts[last])
    - state.would_earn(author, measure, period.from + last, earlier)
}

// None of these counts is new for an interval in which the author has a part.
spec fn is_unaffected(state: State, author: Text, period: Period, counts: [Calls?]) -> Bool {
  counts.size <= period.size() and every offset, calls in counts {
    state.part_at(author, period.from + offset) == 0
      or state.actuals.row(period.from + offset)?.calls == calls
  }
}
