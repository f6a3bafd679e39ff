// Works every record out again, when the server starts on data that was scored by earlier rules.
import server/rules
import ./parts { parts_by_author }
import ./period { Period, max_intervals }
import ./scoring { Record, score, scoring_version }
import ./state { State, database }

// It's one change, so a server that's stopped partway does it again from the start.
pub fn rescore_old_data() {
  if database.state().scored_by >= scoring_version { return }
  database.change(rules.no_caller(), (state, tx) => {
    tx.allow_when_full()
    rescore_all(edit state)
  })
}

pub fn rescore_all(edit state: State) {
  var records = Map<Text, Record>(), from = 0
  while from < state.counted_until {
    period = Period { from, to: min(from + max_intervals, state.counted_until) }
    add_scores(edit records, state, period)
    from = period.to
  }

  state.records.clear()
  for author, record in records { state.records.put(author, record) }
  state.scored_by = scoring_version
}

fn add_scores(edit records: Map<Text, Record>, state: State, period: Period) {
  all_parts = parts_by_author(state, period)
  if all_parts.is_empty() { return }
  forecast = state.forecast(period)
  for author, parts in all_parts {
    edit record = records.get_or_insert(author, Record {})
    for offset, own in parts {
      if own == 0 { continue }
      count = state.actuals.get(period.from + offset) else continue
      baseline = state.baseline_under_adjustment(period.from + offset)
      record.rescore(Record {}, score(count.calls, baseline, forecast[offset], own))
    }
  }
}
