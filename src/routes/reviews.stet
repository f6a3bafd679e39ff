// What a planner or a manager looks at before deciding on an adjustment.
import error
import json { Json }
import time { Timestamp }
import server/http { Request }
import server/verbs { Verbs }
import /src/access { Author }
import /src/adjustment { Act, Adjustment, Status }
import /src/erlang { Calls, Service, agents_needed }
import /src/period { timestamp_of }
import /src/refusals { refuse_if_begun, refuse_if_not_live }
import /src/review { Step, assess, combined_forecast, forecast_after, period_of_step }
import /src/state { State, database }
import ./views { ActView, AssessmentView, act_view, assessment_view }

pub fn add_routes(edit router: http.Router<Text>) {
  router.read("GET /adjustments/:id/review", show)
}

// `agents` is left out if no forecast could have that many calls.
data Load is Json { calls: Int, agents: Int? }

fn load(calls: Int, service: Service) -> Load {
  Load { calls, agents: Calls.of(calls).map(in_range => agents_needed(in_range, service)) }
}

data IntervalReview is Json {
  start: Timestamp,
  share: Int,
  baseline: Load,
  before: Load,
  after: Load,
  combined: Load,
}

data Overlap is Json {
  id: Text,
  status: Status,
  authors: List<Text>,
  causes: List<Text>,
  calls: Int,
  needs_ruling: Bool,
  ruling: ActView?,
}

// `assessment` is left out if the step would take the forecast out of range.
data Review is Json {
  step: Step,
  assessment: AssessmentView?,
  overlaps: List<Overlap>,
  intervals: List<IntervalReview>,
}

fn show(_: Author, request: Request, id: Str) -> Review {
  now = Clock.now()
  database.read(request, state => review_of(state, id, now))
}

// Shows what applying it would do now, or canceling it if it's applied.
fn review_of(state: State, id: Str, now: Moment) -> Review {
  found = error.found(state.adjustments.get(id))
  refuse_if_not_live(found)
  if found.status.is_open {
    refuse_if_begun(state, found.first_change(), now)
    if not state.has_live_sources(found) {
      fail error.conflict("one of its sources has been dropped or replaced", code: "wrong_status")
    }
  }

  step: Step = if found.status is :applied { :cancel } else { :apply }
  Review {
    step,
    assessment: assess(state, found, step, now).map(assessment_view),
    overlaps: overlaps(state, id, found, now),
    intervals: intervals(state, found, step, now),
  }
}

fn overlaps(state: State, id: Str, adjustment: Adjustment, now: Moment) -> List<Overlap> {
  period = adjustment.period()
  live = state.applied_during(period).entry_list() + state.waiting_during(period, now).entry_list()
  rulings = state.rulings_for(id)

  // Many revisions of one adjustment may be waiting, so its ancestry is searched just once.
  var inherited = Map<Text, Act?>()
  live.filter_map((MapEntry { key: other_id, value: other }) => {
    if other_id == id { return none }
    ancestor = other.terms.original_id() else other_id
    ruling = rulings.get(other_id)
      else inherited.get_or_insert_by(ancestor, () => state.ruling_among(rulings, ancestor))

    // Nothing is in the forecast beside what it replaces, or beside another replacement of that.
    are_alternatives = other.terms.replaces.has(id) or adjustment.terms.replaces.any(source_id => {
      source_id == other_id or other.terms.replaces.has(source_id)
    })

    Overlap {
      id: other_id,
      status: other.status,
      authors: other.terms.authors,
      causes: other.terms.causes,
      calls: other.terms.spread.total,
      needs_ruling: adjustment.duplicates(other) and ruling is none and not are_alternatives,
      ruling: ruling.map(act_view),
    }
  })
}

fn intervals(
  state: State,
  adjustment: Adjustment,
  step: Step,
  now: Moment,
) -> List<IntervalReview> {
  (period, service) = (period_of_step(state, adjustment, step), state.policy.service)
  (before, after) = (state.forecast(period), forecast_after(state, adjustment, step))
  combined = combined_forecast(state, period, now)
  List.filled_by(period.size(), offset => IntervalReview {
    start: timestamp_of(period.from + offset),
    share: adjustment.terms.spread.share_at(period.from + offset),
    baseline: load(state.baseline_under_adjustment(period.from + offset), service),
    before: load(before[offset], service),
    after: load(after[offset], service),
    combined: load(combined[offset], service),
  })
}
