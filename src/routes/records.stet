// Each person's record, and their approval limit.
import error
import json { Json }
import server/http
import server/verbs { Verbs }
import /src/access { Author }
import /src/state { State, database }

pub fn add_routes(edit router: http.Router<Text>) { router.read("GET /people/:id/record", show) }

data RecordView is Json {
  intervals: Int,
  error_with: Int,
  error_without: Int,
  gain: Int,
  limit: Int,
}

fn show(_: Author, id: Str) -> RecordView {
  _ = error.found(database.members().get(id))
  record_view(database.state(), id)
}

fn record_view(state: State, id: Str) -> RecordView {
  // It shows what the frozen forecasts have earned, and the limit under the policy that's in force.
  claim if state.scores_fairly() {
    counts = state.actuals.contents()
    result.intervals == state.earnings(counts, id, :intervals)
      and result.error_with == state.earnings(counts, id, :error_with)
      and result.error_without == state.earnings(counts, id, :error_without)
      and result.gain == state.earnings(counts, id, :gain)
  }

  claim result.limit == state.stored_record(id).limit(state.policy)

  record = state.record_of(id)
  RecordView {
    intervals: record.intervals,
    error_with: record.error_with,
    error_without: record.error_without,
    gain: record.gain,
    limit: record.limit(state.policy),
  }
}
