// The baseline forecast, which planners load.
import error
import server/saved_state { Tx }
import ./access { acts_as, refuse_unless }
import ./erlang { Calls }
import ./period { Period }
import ./refusals { out_of_range, refuse_if_begun }
import ./state { State }

// Numbers that are unchanged are always accepted, so a whole week can be sent again on Wednesday.
pub fn set_baseline(edit state: State, tx: Tx, period: Period, counts: [Calls]) {
  require counts.size == period.size()

  refuse_unless(tx, :planner)
  for offset, calls in counts {
    interval = period.from + offset
    earlier = state.baselines.get(interval)
    if earlier == calls { continue }
    refuse_if_begun(state, interval, tx.now)
    if earlier is not none
        and state.policy.is_late(interval, tx.now)
        and not acts_as(tx, :manager) {
      fail error.forbidden("it takes a manager to replace a baseline late", code: "manager_needed")
    }

    state.baselines.put(interval, calls)
  }

  if not state.is_in_range(period) { fail out_of_range() }
}
