// Works out the staffing effect of a change to the stored forecast.
import ./adjustment { Adjustment }
import ./erlang { Calls }
import ./staffing { Assessment, Shift, agents_moved }
import ./state { State }

// The forecast for the adjustment's period, as it would be once the adjustment was applied.
pub fn forecast_after(state: State, adjustment: Adjustment) -> List<Int> {
  period = adjustment.period()
  var calls = state.forecast(period)
  adjustment.terms.spread.add_to(edit calls, period)
  calls
}

// Returns none if the change would take the forecast out of range.
pub fn assess(state: State, adjustment: Adjustment, now: Moment) -> Assessment? {
  period = adjustment.period()
  (before, after) = (state.forecast(period), forecast_after(state, adjustment))
  var shifts = List<Shift>()
  for offset in 0..period.size() {
    shifts.push(Shift {
      baseline: state.baseline_under_adjustment(period.from + offset),
      before: before[offset],
      after: try Calls.of(after[offset]),
    })
  }

  Assessment {
    agents_moved: agents_moved(shifts, state.policy.service),
    limit: state.policy.starting_limit,
    is_late: state.policy.is_late(period.from, now),
  }
}
