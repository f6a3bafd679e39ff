// A number of calls, divided among a period's intervals with none lost to rounding.
import server/store
import ./erlang { max_calls }
import ./period { Interval, Period, max_intervals }

const max_change = max_calls * max_intervals

// Calls added to the forecast, or taken from it if negative.
pub type Change = Int where -max_change <= it <= max_change

pub type Spread {
  pub readonly period: Period,
  pub readonly total: Int,  // A revision's is a Change on top of the calls that it keeps.
  pub readonly shares: List<Change>,
}
  claim @shares.size == @period.to - @period.from
  claim @shares.sum() == @total

pub Spread is store.Row

// Gives each interval a share in proportion to its weight, or an equal one if no weight is above 0.
pub fn Spread.new(period: Period, total: Change, weights: [Size]) -> Spread {
  require weights.size == period.size()
  claim result.period == period and result.total == total
  claim if total.abs() < weights.sum() {
    every index, share in result.shares { share.abs() <= weights[index] }
  }

  shares = if weights.sum() > 0 {
    divide(total, weights)
  } else {
    divide(total, List.filled(weights.size, 1))
  }

  Spread { period, total, shares }
}

// The same shares before `end`, and none from there on.
pub fn Spread.until(self, end: Interval) -> Spread {
  require @period.from < end <= @period.to
  claim every interval: Int {
    result.calls_at(interval) == if interval < end { @calls_at(interval) } else { 0 }
  }

  kept = @shares[..end - @period.from]
  Spread { period: Period { from: @period.from, to: end }, total: kept.sum(), shares: kept }
}

// The same shares until `rest` begins, and then just its own.
pub fn Spread.followed_by(self, rest: Spread) -> Spread {
  require @period.from <= rest.period.from <= @period.to
  claim every interval: Int {
    result.calls_at(interval)
      == if interval < rest.period.from { @calls_at(interval) } else { rest.calls_at(interval) }
  }

  kept = @shares[..rest.period.from - @period.from]
  Spread {
    period: Period { from: @period.from, to: rest.period.to },
    total: kept.sum() + rest.total,
    shares: kept + rest.shares,
  }
}

pub spec fn Spread.calls_at(self, interval: Int) -> Int {
  if @period.from <= interval < @period.to { @shares[interval - @period.from] } else { 0 }
}

pub fn Spread.share_at(self, interval: Interval) -> Change {
  claim result == @calls_at(interval)

  if @period.from <= interval < @period.to { @shares[interval - @period.from] } else { 0 }
}

pub fn Spread.matches_before(self, other: Spread, end: Interval) -> Bool {
  claim result == every interval in 0..end { @calls_at(interval) == other.calls_at(interval) }

  for interval in min(@period.from, other.period.from)..end {
    if @share_at(interval) != other.share_at(interval) { return false }
  }

  true
}

// What a spread adds to the intervals of its period comes to exactly its total.
pub proof fn shares_come_to_the_total(spread: Spread) {
  claim range_list(spread.period.from, spread.period.to).sum(interval => spread.calls_at(interval))
    == spread.total
}

pub type Sign = Int where it == 1 or it == -1

// Adds each share to its interval, or subtracts it. `calls` has a number for each of `period`'s.
pub fn Spread.add_to(self, edit calls: List<Int>, period: Period, sign: Sign = 1) {
  require calls.size == period.size()
  claim calls.size == period.size()
  claim every offset, sum in calls {
    sum == (old calls)[offset] + sign * @calls_at(period.from + offset)
  }

  for interval in max(period.from, @period.from)..min(period.to, @period.to) {
    calls[interval - period.from] += sign * @shares[interval - @period.from]
  }
}

// This rounds the running total and not each share, so the odd calls fall evenly through the period
// instead of all at its start.
fn divide(total: Change, weights: [Size]) -> List<Change> {
  require weights.sum() > 0
  claim result.size == weights.size and result.sum() == total

  // Each share is less than one call from its exact proportion.
  claim every index, share in result {
    (share * weights.sum() - total * weights[index]).abs() < weights.sum()
  }

  whole = weights.sum()
  var shares = List<Change>(), weight_so_far = 0, given = 0
  for index, weight in weights {
    invariant shares.size == index and shares.sum() == given
    invariant weight_so_far == weights[..index].sum() and given == total * weight_so_far / whole

    weight_so_far += weight
    due = total * weight_so_far / whole
    shares.push(due - given)
    given = due
  }

  shares
}
