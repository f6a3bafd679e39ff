// The half hours that the forecast is made of.
import error
import time { Timestamp }

// A half hour, counted from the start of 1970 in UTC. The last is in the year 9999.
pub type Interval = Int where 0 <= it <= 140_779_055

pub const interval_seconds = 1_800
pub const max_intervals = 31 * 48

// The intervals from `from` up to `to`, which isn't included.
pub data Period { from: Interval, to: Interval } where from < to and to - from <= max_intervals

pub fn Period.size(self) -> Size { @to - @from }

pub fn Period.overlaps(self, other: Period) -> Bool {
  claim result == (max(@from, other.from) < min(@to, other.to))

  @from < other.to and other.from < @to
}

pub fn start_of(interval: Interval) -> Moment { Moment.from_seconds(interval * interval_seconds) }

pub fn timestamp_of(interval: Interval) -> Timestamp { Timestamp.of(start_of(interval)) }

// The interval that `now` is in. Those before it have ended, and those after it haven't begun.
pub fn current_interval(now: Moment) -> Int {
  claim result * 1_800 <= now.seconds() < (result + 1) * 1_800

  now.seconds().floor_div(interval_seconds)
}

fn interval_starting(start: Timestamp) -> Interval? {
  (seconds, nanos) = start.to_parts()
  if nanos != 0 or seconds % interval_seconds != 0 { return none }
  Interval.of(seconds / interval_seconds)
}

pub fn checked_interval(field: Str, start: Timestamp) -> Interval {
  error.check_field(field, interval_starting(start), "must be on the hour or half hour, since 1970")
}

// These read a request's period, and fail with 400.
pub fn period_between(from: Timestamp, to: Timestamp) -> Period {
  period_of(from, checked_interval("to", to) - checked_interval("from", from))
}

pub fn period_of(start: Timestamp, intervals: Int) -> Period {
  period_from(checked_interval("from", start), intervals)
}

pub fn period_from(from: Interval, intervals: Int) -> Period {
  claim if succeeds { result.from == from and result.size() == intervals }

  if not (1 <= intervals <= max_intervals) {
    fail error.bad_request("a period lasts from half an hour to 31 days", code: "bad_period")
  }

  to = Interval.of(from + intervals)
    else fail error.bad_request("a period has to end before the year 10000", code: "bad_period")
  Period { from, to }
}
