// The calls that really arrived, by which authors are scored.
import error
import server/saved_state { Tx }
import ./access { refuse_unless }
import ./erlang { Calls }
import ./period { Period, current_interval }
import ./scoring { Record, score }
import ./state { Count, State }

// A count that's sent again replaces the earlier one, and so does its score.
pub fn report(edit state: State, tx: Tx, period: Period, counts: [Calls]) {
  require counts.size == period.size()

  refuse_unless(tx, :planner)
  if period.to > current_interval(tx.now) {
    fail error.conflict("a half hour is counted once it has ended", code: "not_over")
  }

  for author, record in rescored(state, period, counts) {
    if author == tx.user_id {
      fail error.forbidden(
        "nobody reports the counts that they're scored on",
        code: "own_adjustment",
      )
    }

    state.records.put(author, record)
  }

  for offset, calls in counts {
    interval = period.from + offset
    if state.actuals.get(interval)?.calls == calls { continue }
    state.actuals.put(interval, Count { calls, by: tx.user_id, at: tx.now })
  }

  state.counted_until = max(state.counted_until, period.to)
}

// Returns the new record of each author whom these counts affect. The period has ended, so its
// forecast is frozen as it stood before the calls, and an earlier score can be worked out again.
fn rescored(state: State, period: Period, counts: [Calls]) -> Map<Text, Record> {
  forecast = state.forecast(period)
  earlier_counts =
    List.filled_by(period.size(), offset => state.actuals.get(period.from + offset)?.calls)
  var records = Map<Text, Record>()
  for author, changes in changes_by_author(state, period) {
    for offset, own in changes {
      if own == 0 or earlier_counts[offset] == counts[offset] { continue }
      earlier = earlier_counts[offset].map(calls => score(calls, forecast[offset], own))
        else Record {}
      latest = score(counts[offset], forecast[offset], own)
      records.get_or_insert_by(author, () => state.record_of(author)).rescore(earlier, latest)
    }
  }

  records
}

// What each author's applied adjustments add to each of the period's intervals.
fn changes_by_author(state: State, period: Period) -> Map<Text, List<Int>> {
  var changes = Map<Text, List<Int>>()
  for _, adjustment in state.applied_during(period) {
    for author in adjustment.terms.authors {
      edit theirs = changes.get_or_insert_by(author, () => List.filled(period.size(), 0))
      adjustment.terms.spread.add_to(edit theirs, period)
    }
  }

  changes
}
