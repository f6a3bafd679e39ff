// Each person's record, and their approval limit.
import error
import json { Json }
import server/http
import server/verbs { Verbs }
import /src/access { Author }
import /src/state { database }

pub fn add_routes(edit router: http.Router<Text>) { router.read("GET /people/:id/record", show) }

data RecordView is Json {
  intervals: Int,
  error_with: Int,
  error_without: Int,
  gain: Int,
  limit: Int,
}

fn show(_: Author, id: Str) -> RecordView {
  _ = error.found(database.members().get(id))
  state = database.state()
  record = state.record_of(id)
  RecordView {
    intervals: record.intervals,
    error_with: record.error_with,
    error_without: record.error_without,
    gain: record.gain(),
    limit: record.limit(state.policy),
  }
}
