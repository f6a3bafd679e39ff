// Works every record out again, when the server starts on data that was scored by earlier rules.
import server/rules
import ./parts { parts_by_author }
import ./period { Interval, Period, max_intervals }
import ./scoring { Measure, Record, score, scoring_version }
import ./state { State, database, earned_in_order }

// It's one change, so a server that's stopped partway does it again from the start.
pub fn rescore_old_data() {
  if database.state().scored_by >= scoring_version { return }
  database.change(rules.no_caller(), (state, tx) => {
    tx.allow_when_full()
    had_record = state.records.has(tx.user_id)
    rescore_all(edit state)
    if had_record or state.records.has(tx.user_id) { panic("an author's id is never empty") }
  })
}

pub fn rescore_all(edit state: State) {
  claim if (old state).can_be_scored() { state.scores_fairly() }

  var records = Map<Text, Record>(), from = 0
  while from < state.counted_until {
    invariant every author: Text, measure: Measure {
      (records.get(author) else Record {}).amount(measure)
        == state.earned_before(state.actuals.contents(), author, measure, from)
    }

    period = Period { from, to: min(from + max_intervals, state.counted_until) }
    add_scores(edit records, state, period)
    from = period.to
  }

  state.records.clear()
  for author, record in records {
    invariant every other: Text {
      state.stored_record(other)
        == if records.get(other) is some(saved) and not _rest.has(other) {
          saved
        } else {
          Record {}
        }
    }

    state.records.put(author, record)
  }

  state.scored_by = scoring_version
  prove every author: Text, measure: Measure {
    if (old state).can_be_scored() {
      state.stored_record(author).amount(measure)
        == (old state).earnings(state.actuals.contents(), author, measure)
    }
  } by {
    earned_in_order(old state, state.actuals.contents(), author, measure, state.counted_until)
  }
}

fn add_scores(edit records: Map<Text, Record>, state: State, period: Period) {
  claim every author: Text, measure: Measure {
    (records.get(author) else Record {}).amount(measure)
      == ((old records).get(author) else Record {}).amount(measure)
        + earned_during(state, author, measure, period.from, period.to)
  }

  all_parts = parts_by_author(state, period)
  prove every author: Text, measure: Measure {
    all_parts.has(author) or earned_during(state, author, measure, period.from, period.to) == 0
  } by {
    if not all_parts.has(author) {
      no_part_earns_nothing(state, author, measure, period.from, period.to)
    }
  }

  if all_parts.is_empty() { return }
  forecast = state.forecast(period)
  for author, parts in all_parts {
    invariant every other: Text, measure: Measure {
      (records.get(other) else Record {}).amount(measure)
        == ((old records).get(other) else Record {}).amount(measure)
          + if _rest.has(other) {
            0
          } else {
            earned_during(state, other, measure, period.from, period.to)
          }
    }

    var record = records.get(author) else Record {}
    spec earlier = record
    for offset, own in parts {
      invariant every measure: Measure {
        record.amount(measure)
          == earlier.amount(measure)
            + earned_during(state, author, measure, period.from, period.from + offset)
      }

      if own == 0 { continue }
      interval = Interval(period.from + offset)
      count = state.actuals.get(interval) else continue
      baseline = state.baseline_under_adjustment(interval)
      record.rescore(Record {}, score(count.calls, baseline, forecast[offset], own))
    }

    records[author] = record
  }
}

spec fn earned_during(
  state: State,
  author: Text,
  measure: Measure,
  from: Interval,
  to: Interval,
) -> Int {
  counts = state.actuals.contents()
  state.earned_before(counts, author, measure, to)
    - state.earned_before(counts, author, measure, from)
}

proof fn no_part_earns_nothing(
  state: State,
  author: Text,
  measure: Measure,
  from: Interval,
  to: Interval,
) {
  require from <= to, every interval in from..to { state.part_at(author, interval) == 0 }
  claim earned_during(state, author, measure, from, to) == 0
  decreases to

  if from < to { no_part_earns_nothing(state, author, measure, from, to - 1) }
}
