// What each author's record has to be, given the forecasts and the counts. None of this runs.
part of state

pub type Counts = SpecMap<Interval, Count>

// Each record is the sum of its author's scores, one for each interval that has been counted. They
// come from the latest count, and from a forecast that `keeps_the_past` has frozen.
pub spec fn State.scores_fairly(self) -> Bool {
  @can_be_scored() and every author: Text, measure: Measure {
    @stored_record(author).amount(measure) == @earnings(@actuals.contents(), author, measure)
  }
}

// What's been counted is frozen, and each merge can be traced back to what its authors asked for.
pub spec fn State.can_be_scored(self) -> Bool {
  has_every_source(@adjustments.contents())
    and every interval: Interval { @actuals.row(interval) is none or interval < @counted_until }
}

pub proof fn a_new_server_scores_fairly() { claim State {}.scores_fairly() }

pub spec fn State.stored_record(self, author: Text) -> Record {
  @records.row(author) else Record {}
}

pub spec fn State.earnings(self, counts: Counts, author: Text, measure: Measure) -> Int {
  counts.entry_list().sum(count => @would_earn(author, measure, count.key, count.value.calls))
}

// What an interval would add to an author's record, if this were its count.
pub spec fn State.would_earn(
  self,
  author: Text,
  measure: Measure,
  interval: Interval,
  count: Calls?,
) -> Int {
  actual = count else return 0
  baseline = @baselines.row(interval) else 0
  earning(measure, actual, baseline, @calls_at(interval), @part_at(author, interval))
}

// Whatever anyone else did, a limit is above the starting one only if there's a counted interval
// where its author's part alone brought the baseline closer.
pub proof fn only_my_own_changes_raise_my_limit(state: State, author: Text) {
  require state.scores_fairly()
  require every interval: Interval {
    if state.actuals.row(interval) is some(count) {
      baseline = state.baselines.row(interval) else 0
      (count.calls - max(baseline + state.part_at(author, interval), 0)).abs()
        >= (count.calls - baseline).abs()
    }
  }

  claim state.stored_record(author).limit(state.policy) <= state.policy.starting_limit

  counts = state.actuals.contents()
  earned_in_order(state, counts, author, :gain, state.counted_until)
}

// The same as `earnings`, interval by interval.
pub spec fn State.earned_before(
  self,
  counts: Counts,
  author: Text,
  measure: Measure,
  end: Interval,
) -> Int {
  decreases end

  if end == 0 { return 0 }
  @earned_before(counts, author, measure, end - 1)
    + @would_earn(author, measure, end - 1, counts.get(end - 1)?.calls)
}

pub proof fn earned_in_order(
  state: State,
  counts: Counts,
  author: Text,
  measure: Measure,
  end: Interval,
) {
  require every interval: Interval { counts.get(interval) is none or interval < end }
  claim state.earnings(counts, author, measure) == state.earned_before(counts, author, measure, end)
  decreases end

  if end > 0 {
    earned_in_order(state, counts.without(end - 1), author, measure, end - 1)
    later_counts_are_ignored(state, counts, end - 1, author, measure, end - 1)
  }
}

proof fn later_counts_are_ignored(
  state: State,
  counts: Counts,
  later: Interval,
  author: Text,
  measure: Measure,
  end: Interval,
) {
  require end <= later
  claim state.earned_before(counts.without(later), author, measure, end)
    == state.earned_before(counts, author, measure, end)
  decreases end

  if end > 0 {
    later_counts_are_ignored(state, counts, later, author, measure, end - 1)
  }
}

// A new count takes the place of just its own interval's score.
pub proof fn one_count_changes(state: State, was: Counts, now: Counts, interval: Interval) {
  require every other: Interval {
    other == interval or identical(now.get(other), was.get(other))
  }

  claim every author: Text, measure: Measure {
    state.earnings(now, author, measure)
        - state.would_earn(author, measure, interval, now.get(interval)?.calls)
      == state.earnings(was, author, measure)
        - state.would_earn(author, measure, interval, was.get(interval)?.calls)
  } by {
    order_is_ignored(state, now.without(interval), was.without(interval), author, measure)
  }
}

proof fn order_is_ignored(
  state: State,
  one: Counts,
  other: Counts,
  author: Text,
  measure: Measure,
) {
  require every interval: Interval { identical(one.get(interval), other.get(interval)) }
  claim state.earnings(one, author, measure) == state.earnings(other, author, measure)
  decreases one.size() + other.size()

  if (one.entry_list() + other.entry_list()).first() is some(count) {
    order_is_ignored(state, one.without(count.key), other.without(count.key), author, measure)
  }
}

// So a change that reports no counts can't move anyone's score, or make a record stale.
proof fn the_past_keeps_its_scores(before: State, after: State, now: Moment) {
  claim if leaves_scoring_alone(before, after, now) and before.scores_fairly() {
    after.scores_fairly()
  }

  if leaves_scoring_alone(before, after, now) and before.scores_fairly() {
    prove every author: Text, measure: Measure {
      after.earnings(before.actuals.contents(), author, measure)
        == before.earnings(before.actuals.contents(), author, measure)
    } by {
      sum_same(
        before.actuals.contents().entry_list(),
        count => after.would_earn(author, measure, count.key, count.value.calls),
        count => before.would_earn(author, measure, count.key, count.value.calls),
      )
    }
  }
}

spec fn leaves_scoring_alone(before: State, after: State, now: Moment) -> Bool {
  keeps_the_past(before, after, now)
    and keeps_the_parts(before, after, now)
    and has_every_source(after.adjustments.contents())
    and identical(after.actuals, before.actuals)
    and identical(after.records, before.records)
    and after.counted_until == before.counted_until
}
