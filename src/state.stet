// The stored data, and how to look up one row. Each of its parts says at the top what it adds.
part rules, searches, forecast, quota, duplicates, past, earnings

import server/saved_state { Tx }
import server/store
import ./access { Role, acts_as }
import ./adjustment { Act, Adjustment, Note, Status, Terms }
import ./erlang { Calls }
import ./descent { ancestor_of, descends, descent_stays }
import ./period { Interval, Period, current_interval, max_intervals }
import ./policy { Policy, first_policy }
import ./review { Step, assess }
import ./scoring { Measure, Record, earning, scoring_version }
import ./totals {
  Whose, added, adds, adds_none_applied, has_every_source, has_true_requests, keeps_requests,
  keeps_terms, parts_agree, totals_agree, two_rows_change,
}

// A cause has one spelling, so that two adjustments for it can't pass as different.
pub type CauseName = Text
  where 1 <= it.size <= 64 and it.bytes.all(byte => byte is 'a'..='z' | '0'..='9' | '-'),
    "must be 1 to 64 lower-case letters, digits and hyphens"

// The calls that arrived in an interval, and who reported them. If this replaced another count,
// `first` is the earliest that's known.
pub data Count { calls: Calls, by: Text, at: Moment, first: Calls? = none }

pub fn Count.first_calls(self) -> Calls { @first else @calls }

pub const any_status = ""

pub data AdjustmentIndexes {
  status: store.Index<Text>,                    // Each is also under `any_status`.
  open_by_submitter: store.Index<(Text, Int)>,  // and then by first change
  submitted: store.Index<(Text, Moment)>,       // by whom and when
  open: store.Index<Int>,                       // by first interval, apart from revisions
  open_revisions: store.Index<Int>,             // by first change
  applied: store.Index<Int>,                    // by first interval
}

pub AdjustmentIndexes is store.Indexes<Text, Adjustment> {
  fn add_keys(edit self, _id: Text, adjustment: Adjustment) {
    from = adjustment.period().from
    @status.add(any_status)
    @status.add(adjustment.status.name)
    @submitted.add((adjustment.terms.submission.by, adjustment.terms.submission.at))
    if adjustment.status is :applied { @applied.add(from) }
    if adjustment.status.is_open {
      match adjustment.terms.changes_from {
        some(changes_from) => @open_revisions.add(changes_from)
        none => @open.add(from)
      }

      @open_by_submitter.add((adjustment.terms.submission.by, adjustment.first_change()))
    }
  }
}

pub data RulingIndexes { adjustment: store.Index<Text> }

pub RulingIndexes is store.Indexes<(Text, Text), Act> {
  fn add_keys(edit self, pair: (Text, Text), _ruling: Act) {
    @adjustment.add(pair.0)
    @adjustment.add(pair.1)
  }
}

pub type State {
  pub policy: Policy = first_policy,
  pub causes: store.Table<Text, Note> = store.Table(),  // descriptions, by name
  pub baselines: store.Table<Interval, Calls> = store.Table(),
  pub adjustments: store.Table<Text, Adjustment, store.InMemory, AdjustmentIndexes> = store.Table(),

  // Pairs of adjustments that a planner has ruled to be about different calls, in either order.
  pub rulings: store.Table<(Text, Text), Act, store.InMemory, RulingIndexes> = store.Table(),
  pub actuals: store.Table<Interval, Count> = store.Table(),
  pub records: store.Table<Text, Record> = store.Table(),  // by author

  // The end of the latest interval that has been counted. What's before it stays frozen even if the
  // clock is set back.
  pub counted_until: Interval = 0,
  pub scored_by: Int = 1,  // the `scoring_version` that the records were worked out by
}

pub State is store.Tables

pub const database = saved_state.Database<State>.new()

pub fn State.has_begun(self, interval: Interval, now: Moment) -> Bool {
  claim result == (interval * 1_800 <= now.seconds() or interval < @counted_until)

  interval <= current_interval(now) or interval < @counted_until
}

// The end of the latest interval that has a count.
pub fn State.end_of_counts(self) -> Int {
  claim every interval: Interval { @actuals.row(interval) is none or interval < result }
  claim result == 0 or @actuals.row(result - 1) is not none

  if @actuals.all().reversed().limit(1).keys().first() is some(last) { last + 1 } else { 0 }
}

pub fn State.baseline_under_adjustment(self, interval: Interval) -> Calls {
  @baselines.get(interval) else panic("an adjustment needs a baseline, and none is ever removed")
}

// This is for an id that stored data names. One from a request may be unknown, so that takes `get`.
pub fn State.known_adjustment(self, id: Str) -> Adjustment {
  @adjustments.get(id)
    else panic("only an adjustment that exists is named, and none is ever removed")
}

pub fn State.record_of(self, author: Str) -> Record { @records.get(author) else Record {} }
