// The calls that really arrived, by which authors are scored.
import error
import server/saved_state { Tx }
import ./access { refuse_unless }
import ./erlang { Calls }
import ./parts { parts_by_author }
import ./period { Interval, Period, current_interval }
import ./scoring { Measure, Record, score }
import ./state { Count, State, one_count_changes }
import ./totals { added }

// A count that's sent again replaces the earlier one, and so does its score.
pub fn report(edit state: State, tx: Tx, period: Period, counts: [Calls]) {
  require counts.size == period.size()
  claim if succeeds and (old state).scores_fairly() { state.scores_fairly() }

  // Whoever reports a new count has no stake in it.
  claim if succeeds {
    every interval: Interval {
      state.actuals.row(interval) == (old state).actuals.row(interval)
        or (old state).is_impartial(tx.user_id, interval)
    }
  }

  // The counts that are saved are those that were sent.
  claim if succeeds {
    every offset, calls in counts { state.actuals.row(period.from + offset)?.calls == calls }
  }

  refuse_unless(tx, :planner)
  if period.to > current_interval(tx.now) {
    fail error.conflict("a half hour is counted once it has ended", code: "not_over")
  }

  if changes_own_count(state, tx.user_id, period, counts) { fail own_count() }
  records = rescored(state, period, counts)
  for author, record in records {
    invariant every other: Text {
      state.stored_record(other)
        == if records.get(other) is some(saved) and not _rest.has(other) {
          saved
        } else {
          (old state).stored_record(other)
        }
    }

    if author == tx.user_id { fail own_count() }
    state.records.put(author, record)
  }

  prove not records.has(tx.user_id)
  for offset, calls in counts {
    invariant every other: Interval {
      period.from <= other < period.from + offset
        or state.actuals.row(other) == (old state).actuals.row(other)
    }

    invariant every author: Text, measure: Measure {
      (old state).earnings(state.actuals.contents(), author, measure)
        == (old state).earnings((old state).actuals.contents(), author, measure)
          + recounted(old state, author, measure, period, counts[..offset])
    }

    interval = period.from + offset
    if state.actuals.get(interval)?.calls == calls { continue }
    spec earlier = state.actuals.contents()
    state.actuals.put(interval, Count { calls, by: tx.user_id, at: tx.now })
    proof one_count_changes(old state, earlier, state.actuals.contents(), interval)
  }

  state.counted_until = max(state.counted_until, period.to)
  prove every author: Text, measure: Measure {
    state.earnings(state.actuals.contents(), author, measure)
      == (old state).earnings(state.actuals.contents(), author, measure)
  }
}

fn own_count() -> error.Error {
  error.forbidden("nobody reports the counts for their own adjustment", code: "own_adjustment")
}

// Whether a count is new for an interval that this person's adjustments changed. That takes in the
// whole of a merge, even where they have no part in it.
fn changes_own_count(state: State, person: Str, period: Period, counts: [Calls]) -> Bool {
  require counts.size == period.size()
  claim result or every offset, calls in counts {
    state.added_at(:author(person), period.from + offset) == 0
      or state.actuals.row(period.from + offset)?.calls == calls
  }

  applied = state.applied_during(period)
  var changes = List.filled(period.size(), 0)
  spec var done = 0
  for _, adjustment in applied {
    invariant every offset, sum in changes {
      sum == added(applied.entry_list()[..done], :author(person), period.from + offset)
    }

    if adjustment.is_by(person) { adjustment.terms.spread.add_to(edit changes, period) }
    spec done += 1
  }

  for offset, calls in counts {
    if changes[offset] != 0 and state.actuals.get(period.from + offset)?.calls != calls {
      return true
    }
  }

  false
}

// Returns the new record of each author whom these counts affect. The period has ended, so its
// forecast is frozen as it stood before the calls, and an earlier score can be worked out again.
fn rescored(state: State, period: Period, counts: [Calls]) -> Map<Text, Record> {
  require counts.size == period.size()
  claim every author: Text, measure: Measure {
    (result.get(author) else state.stored_record(author)).amount(measure)
      == state.stored_record(author).amount(measure)
        + recounted(state, author, measure, period, counts)
  }

  claim every author: Text {
    result.has(author) or is_unaffected(state, author, period, counts)
  }

  forecast = state.forecast(period)
  earlier_counts =
    List.filled_by(period.size(), offset => state.actuals.get(period.from + offset)?.calls)
  all_parts = parts_by_author(state, period)
  var records = Map<Text, Record>()
  for author, parts in all_parts {
    invariant every other: Text {
      _rest.has(other) or records.has(other) or is_unaffected(state, other, period, counts)
    }

    invariant every other: Text {
      if _rest.has(other) or not all_parts.has(other) { not records.has(other) }
    }

    invariant every other: Text, measure: Measure {
      if all_parts.has(other) and not _rest.has(other) {
        (records.get(other) else state.stored_record(other)).amount(measure)
          == state.stored_record(other).amount(measure)
            + recounted(state, other, measure, period, counts)
      }
    }

    var record = state.record_of(author), is_affected = false
    for offset, own in parts {
      invariant is_affected or is_unaffected(state, author, period, counts[..offset])
      invariant is_affected or record == state.stored_record(author)
      invariant every measure: Measure {
        record.amount(measure)
          == state.stored_record(author).amount(measure)
            + recounted(state, author, measure, period, counts[..offset])
      }

      if own == 0 or earlier_counts[offset] == counts[offset] { continue }
      baseline = state.baseline_under_adjustment(period.from + offset)
      earlier = earlier_counts[offset].map(calls => score(calls, baseline, forecast[offset], own))
        else Record {}
      record.rescore(earlier, score(counts[offset], baseline, forecast[offset], own))
      is_affected = true
    }

    if is_affected { records[author] = record }
  }

  records
}

// How far these counts, for the start of the period, move one of an author's totals.
spec fn recounted(
  state: State,
  author: Text,
  measure: Measure,
  period: Period,
  counts: [Calls],
) -> Int {
  if not (0 < counts.size <= period.size()) { return 0 }
  last = counts.size - 1
  earlier = state.actuals.row(period.from + last)?.calls
  recounted(state, author, measure, period, counts[..last])
    + state.would_earn(author, measure, period.from + last, counts[last])
    - state.would_earn(author, measure, period.from + last, earlier)
}

// None of these counts is new for an interval in which the author has a part.
spec fn is_unaffected(state: State, author: Text, period: Period, counts: [Calls]) -> Bool {
  counts.size <= period.size() and every offset, calls in counts {
    state.part_at(author, period.from + offset) == 0
      or state.actuals.row(period.from + offset)?.calls == calls
  }
}
