// Works out the staffing effect of a change to the stored forecast.
import ./adjustment { Adjustment }
import ./erlang { Calls }
import ./period { Period }
import ./staffing { Assessment, Shift, agents_moved }
import ./state { State }

pub type Step = apply | cancel

// The forecast for the adjustment's period, as it would be after the step.
pub fn forecast_after(state: State, adjustment: Adjustment, step: Step) -> List<Int> {
  period = adjustment.period()
  var calls = state.forecast(period)
  match step {
    :apply => {
      adjustment.terms.spread.add_to(edit calls, period)
      for source_id in adjustment.terms.replaces {
        source = state.source_of_merge(source_id)
        if source.status is :applied { source.terms.spread.add_to(edit calls, period, sign: -1) }
      }
    }
    :cancel => adjustment.terms.spread.add_to(edit calls, period, sign: -1)
  }

  calls
}

// The forecast if all that the authors are still asking for were applied. A merge is left out until
// it's applied, since its sources have the same calls.
pub fn forecast_with_every_claim(state: State, period: Period, now: Moment) -> List<Int> {
  var calls = state.forecast(period)
  for _, waiting in state.open_during(period) {
    if waiting.is_merge() or state.has_begun(waiting.period().from, now) { continue }
    waiting.terms.spread.add_to(edit calls, period)
  }

  calls
}

// Returns none if the change would take the forecast out of range.
pub fn assess(state: State, adjustment: Adjustment, step: Step, now: Moment) -> Assessment? {
  period = adjustment.period()
  (before, after) = (state.forecast(period), forecast_after(state, adjustment, step))
  var shifts = List<Shift>()
  for offset in 0..period.size() {
    shifts.push(Shift {
      baseline: state.baseline_under_adjustment(period.from + offset),
      before: before[offset],
      after: try Calls.of(after[offset]),
    })
  }

  Assessment {
    agents_moved: agents_moved(shifts, state.policy.service),
    limit: lowest_limit(state, adjustment.terms.authors),
    is_late: state.policy.is_late(period.from, now),
  }
}

fn lowest_limit(state: State, authors: [Text]) -> Size {
  authors.map(author => state.record_of(author).limit(state.policy)).min()
    else panic("an adjustment has an author")
}
