// The calls that really arrived.
import error
import server/saved_state { Tx }
import ./erlang { Calls }
import ./period { Period, current_interval }
import ./state { Count, State }

// A count that's sent again replaces the earlier one.
pub fn report(edit state: State, tx: Tx, period: Period, counts: [Calls]) {
  require counts.size == period.size()

  if period.to > current_interval(tx.now) {
    fail error.conflict("a half hour is counted once it has ended", code: "not_over")
  }

  for offset, calls in counts {
    interval = period.from + offset
    if state.actuals.get(interval)?.calls == calls { continue }
    state.actuals.put(interval, Count { calls, by: tx.user_id, at: tx.now })
  }

  state.counted_until = max(state.counted_until, period.to)
}
