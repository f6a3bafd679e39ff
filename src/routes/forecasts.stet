// Loading the baseline and the actual counts, and reading the forecast.
import json { Json }
import time { Timestamp }
import server/http { Request, Response, Staff }
import server/verbs { Verbs }
import /src/access { Author, Planner }
import /src/actuals
import /src/erlang { Calls, agents_needed }
import /src/baselines
import /src/period { Interval, Period, period_between, period_of, timestamp_of }
import /src/state { State, database }

pub fn add_routes(edit router: http.Router<Text>) {
  router.write("PUT /baseline", set_baseline)
  router.write("PUT /actuals", report_actuals)
  router.write("POST /actuals/discard", discard_actuals)
  router.read("GET /forecast", show)
}

// The calls in each half hour, beginning at `from`.
data Counts is Json { from: Timestamp, calls: List<Calls> }

fn set_baseline(planner: Planner, request: Request, counts: Counts) -> Response {
  period = period_of(counts.from, counts.calls.size)
  database.write(request, planner.caller, (state, tx) => {
    baselines.set_baseline(edit state, tx, period, counts.calls)
    http.empty(204)
  })
}

fn report_actuals(planner: Planner, request: Request, counts: Counts) -> Response {
  period = period_of(counts.from, counts.calls.size)
  database.write(request, planner.caller, (state, tx) => {
    actuals.report(edit state, tx, period, counts.calls)
    http.empty(204)
  })
}

data NoFields is Json {}
data Discarded is Json { discarded: Int }

fn discard_actuals(admin: Staff<Text>, request: Request, _: NoFields) -> Response {
  database.write(request, admin, (state, tx) => {
    http.json_of(200, Discarded { discarded: actuals.discard(edit state, tx) })
  })
}

data Range is http.Query { from: Timestamp, to: Timestamp }

// An interval that has no baseline has no forecast either.
data IntervalView {
  start: Timestamp,
  baseline: Int?,
  calls: Int?,
  agents: Int?,
  actual: Int?,
  first_actual: Int?,
  counted_by: Text?,
  counted_at: Moment?,
}

IntervalView is Json { writes_null = true }

data ForecastView is Json { intervals: List<IntervalView> }

fn show(_: Author, request: Request, range: Range) -> ForecastView {
  period = period_between(range.from, range.to)
  database.read(request, state => ForecastView { intervals: interval_views(state, period) })
}

fn interval_views(state: State, period: Period) -> List<IntervalView> {
  claim result.size == period.size()

  // It shows the baseline plus each applied adjustment, staffed by the policy that's in force.
  claim every offset, view in result {
    if state.baselines.row(period.from + offset) is some(baseline) {
      view.baseline == baseline
        and view.calls is some(calls)
        and calls == state.calls_at(period.from + offset)
        and view.agents == agents_needed(calls, state.policy.service)
    }
  }

  totals = state.forecast(period)
  List.filled_by(period.size(), offset => {
    interval = Interval(period.from + offset)
    baseline = state.baselines.get(interval)
    count = state.actuals.get(interval)
    IntervalView {
      start: timestamp_of(interval),
      baseline,
      calls: baseline.map(_ => totals[offset]),
      agents: baseline.map(_ => agents_needed(totals[offset], state.policy.service)),
      actual: count?.calls,
      first_actual: count?.first_calls(),
      counted_by: count?.by,
      counted_at: count?.at,
    }
  })
}
