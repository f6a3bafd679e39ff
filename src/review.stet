// Works out the staffing effect of a change to the stored forecast.
import ./adjustment { Adjustment, Terms }
import ./erlang { Calls, agents_needed }
import ./period { Interval, Period }
import ./staffing { Assessment, Shift, agents_moved }
import ./state { State }
import ./totals { adds }

pub type Step = apply | cancel

// What a step adds to an interval. A merge or a revision takes the place of those of its sources
// that are applied.
spec fn added_by_step(state: State, terms: Terms, step: Step, interval: Int) -> Int {
  match step {
    :apply => terms.spread.calls_at(interval) - added_by_ids(state, terms.replaces, interval)
    :cancel => -terms.spread.calls_at(interval)
  }
}

spec fn added_by_ids(state: State, ids: [Text], interval: Int) -> Int {
  ids.sum(id => adds(state.adjustments.row(id), :everyone, interval))
}

// The intervals that a step may change. Applying a revision also changes those that it drops.
pub fn period_of_step(state: State, adjustment: Adjustment, step: Step) -> Period {
  claim result.from == adjustment.period().from and adjustment.period().to <= result.to
  claim if step is :apply and adjustment.terms.original_id() is some(id) {
    state.adjustments.row(id) is some(original) and original.period().to <= result.to
  }

  period = adjustment.period()
  (:apply, some(original_id)) = (step, adjustment.terms.original_id()) else return period
  Period { ..period, to: max(period.to, state.known_adjustment(original_id).period().to) }
}

// A step is late if this interval is too soon.
fn start_of_step(adjustment: Adjustment, step: Step) -> Interval {
  if step is :apply { adjustment.first_change() } else { adjustment.period().from }
}

// The forecast for the step's period, as it would be after the step.
pub fn forecast_after(state: State, adjustment: Adjustment, step: Step) -> List<Int> {
  claim result.size == period_of_step(state, adjustment, step).size()
  claim every offset, calls in result {
    interval = adjustment.period().from + offset
    calls == state.calls_at(interval) + added_by_step(state, adjustment.terms, step, interval)
  }

  period = period_of_step(state, adjustment, step)
  var calls = state.forecast(period)
  match step {
    :apply => {
      adjustment.terms.spread.add_to(edit calls, period)
      for done, source_id in adjustment.terms.replaces {
        invariant every offset, sum in calls {
          interval = period.from + offset
          sum
            == state.calls_at(interval)
              + adjustment.terms.spread.calls_at(interval)
              - added_by_ids(state, adjustment.terms.replaces[..done], interval)
        }

        source = state.known_adjustment(source_id)
        if source.status is :applied { source.terms.spread.add_to(edit calls, period, sign: -1) }
      }
    }
    :cancel => adjustment.terms.spread.add_to(edit calls, period, sign: -1)
  }

  calls
}

// The forecast if every waiting adjustment were applied. A merge or a revision is left out until
// it's applied, since what it replaces has the same calls.
pub fn combined_forecast(state: State, period: Period, now: Moment) -> List<Int> {
  var calls = state.forecast(period)
  for _, waiting in state.waiting_during(period, now) {
    if waiting.is_replacement() { continue }
    waiting.terms.spread.add_to(edit calls, period)
  }

  calls
}

// Returns none if the change would take the forecast out of range. The check on saving measures a
// change by this too, so these claims are what make that check right.
pub fn assess(state: State, adjustment: Adjustment, step: Step, now: Moment) -> Assessment? {
  // It's late, and its authors are limited, by the policy that's in force.
  claim if result is some(effect) {
    from = if step is :apply and adjustment.terms.changes_from is some(changes_from) {
      changes_from
    } else {
      adjustment.period().from
    }

    effect.is_late == state.policy.is_late(from, now) and every author in adjustment.terms.authors {
      effect.limit <= state.stored_record(author).limit(state.policy)
    }
  }

  // No half hour that it changes moves by more agents than it reports, under that policy's service.
  claim if result is some(effect) {
    every interval in adjustment.period().from..period_of_step(state, adjustment, step).to {
      every shift: Shift {
        if is_shift_at(shift, state, adjustment.terms, step, interval)
            and shift.after != shift.before {
          needed = agents_needed(shift.after, state.policy.service)
          (needed - agents_needed(shift.before, state.policy.service)).abs() <= effect.agents_moved
            and (needed - agents_needed(shift.baseline, state.policy.service)).abs()
              <= effect.agents_moved
        }
      }
    }
  }

  Assessment {
    agents_moved: agents_moved(try shifts_of(state, adjustment, step), state.policy.service),
    limit: lowest_limit(state, adjustment.terms.authors),
    is_late: state.policy.is_late(start_of_step(adjustment, step), now),
    undoes_signature: undoes_signature(state, adjustment, step),
  }
}

// A replacement is assessed only while its sources are live, so a signed one is in the forecast.
fn undoes_signature(state: State, adjustment: Adjustment, step: Step) -> Bool {
  match step {
    :apply => adjustment.terms.replaces.any(id => state.known_adjustment(id).signature is not none)
    :cancel => adjustment.signature is not none
  }
}

spec fn is_shift_at(
  shift: Shift,
  state: State,
  terms: Terms,
  step: Step,
  interval: Interval,
) -> Bool {
  state.baselines.row(interval) == shift.baseline
    and shift.before == state.calls_at(interval)
    and shift.after == shift.before + added_by_step(state, terms, step, interval)
}

fn shifts_of(state: State, adjustment: Adjustment, step: Step) -> List<Shift>? {
  claim if result is some(shifts) {
    shifts.size == period_of_step(state, adjustment, step).size()
      and every offset, shift in shifts {
        is_shift_at(shift, state, adjustment.terms, step, adjustment.period().from + offset)
      }
  }

  period = period_of_step(state, adjustment, step)
  (before, after) = (state.forecast(period), forecast_after(state, adjustment, step))
  var shifts = List<Shift>()
  for offset in 0..period.size() {
    shifts.push(Shift {
      baseline: state.baseline_under_adjustment(period.from + offset),
      before: before[offset],
      after: try Calls.of(after[offset]),
    })
  }

  shifts
}

fn lowest_limit(state: State, authors: [Text]) -> Size {
  authors.map(author => state.record_of(author).limit(state.policy)).min()
    else panic("an adjustment has an author")
}
