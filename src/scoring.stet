// How much an author's changes helped, and the approval limit that they earn by it.
import ./erlang { Calls }
import ./policy { Policy }

// Raise this when the way that a record is worked out changes, and rescoring.stet redoes them all.
pub const scoring_version = 2

// It's no larger than the errors, which are Sizes, so working out a limit can't overflow.
pub type Gain = Int where -(1 << 56) <= it <= 1 << 56

// Over the intervals that an author changed, how many calls the forecast was off by, and how many
// it would have been off by without them. `gain` adds up the differences, with each one capped.
pub data Record {
  intervals: Size = 0,
  error_with: Size = 0,
  error_without: Size = 0,
  gain: Gain = 0,
}

// A record's totals, so that a claim can speak of each in turn.
pub type Measure = intervals | error_with | error_without | gain

pub spec fn Record.amount(self, measure: Measure) -> Int {
  match measure {
    :intervals => @intervals
    :error_with => @error_with
    :error_without => @error_without
    :gain => @gain
  }
}

// What one counted interval is to add to a record, as README.md defines it.
pub spec fn earning(measure: Measure, actual: Int, baseline: Int, forecast: Int, own: Int) -> Int {
  if own == 0 { return 0 }
  error_with = (actual - forecast).abs()
  error_without = (actual - max(forecast - own, 0)).abs()
  match measure {
    :intervals => 1
    :error_with => error_with
    :error_without => error_without
    :gain => min(error_without - error_with, max(closer_alone(actual, baseline, own), 0))
  }
}

// How much closer to the count an author's part brings the baseline, with nobody else's changes.
pub spec fn closer_alone(actual: Int, baseline: Int, own: Int) -> Int {
  (actual - baseline).abs() - (actual - max(baseline + own, 0)).abs()
}

// Scores one interval. `own` is the author's part in its forecast, from all of their applied
// adjustments together, so that splitting a change, or undoing it with another, earns nothing.
pub fn score(actual: Calls, baseline: Calls, forecast: Calls, own: Int) -> Record {
  claim result.intervals == 1 and result.error_with == (actual - forecast).abs()
  claim if own <= forecast { result.error_without == (actual - (forecast - own)).abs() }

  claim every measure: Measure {
    if own != 0 {
      result.amount(measure) == earning(measure, actual, baseline, forecast, own)
    }
  }

  // Nobody gains by pushing the forecast away from the truth, or by being corrected.
  claim if result.gain > 0 {
    (actual - forecast).abs() < (actual - (forecast - own)).abs()
      and result.gain <= closer_alone(actual, baseline, own)
  }

  // The cap neither makes a loss nor hides one, and nobody is scored on more calls than they moved.
  claim min(result.gain, 0) == min(result.error_without - result.error_with, 0)
  claim result.gain.abs() <= own.abs()

  // Cuts may be more than the baseline, but no forecast would have been below 0.
  error_with = (actual - forecast).abs()
  error_without = (actual - max(forecast - own, 0)).abs()
  error_alone = (actual - max(baseline + own, 0)).abs()
  cap = max((actual - baseline).abs() - error_alone, 0)
  Record { intervals: 1, error_with, error_without, gain: min(error_without - error_with, cap) }
}

// Adds an interval's score, in place of its earlier one if its count has been corrected.
pub fn Record.rescore(edit self, earlier: Record, latest: Record) {
  claim every measure: Measure {
    @amount(measure)
      == (old self).amount(measure) - earlier.amount(measure) + latest.amount(measure)
  }

  @intervals += latest.intervals - earlier.intervals
  @error_with += latest.error_with - earlier.error_with
  @error_without += latest.error_without - earlier.error_without
  @gain += latest.gain - earlier.gain
}

// The most agents that this author's change may move without a manager's signature.
pub fn Record.limit(self, policy: Policy) -> Size {
  claim result <= policy.highest_limit
  claim if result > policy.starting_limit { @gain > 0 }
  claim if result < policy.starting_limit { @gain < 0 }

  // A whole step always counts, while there's room.
  claim if @gain >= policy.calls_per_step {
    result >= min(policy.starting_limit + 1, policy.highest_limit)
  }

  claim if @gain <= -policy.calls_per_step { result <= max(policy.starting_limit - 1, 0) }

  (policy.starting_limit + @gain / policy.calls_per_step).clamp(0, policy.highest_limit)
}

pub proof fn a_better_record_never_has_a_lower_limit(
  worse: Record,
  better: Record,
  policy: Policy,
) {
  require worse.gain <= better.gain
  claim worse.limit(policy) <= better.limit(policy)
}
