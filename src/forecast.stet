// The forecast, as it's added up from the baseline and the applied adjustments.
part of state

// What their applied adjustments add to an interval. This reads every row, so it doesn't rest on an
// index.
pub spec fn State.added_at(self, whose: Whose, interval: Int) -> Int {
  added(@adjustments.contents().entry_list(), whose, interval)
}

// What they're scored on.
pub spec fn State.part_at(self, author: Text, interval: Int) -> Int {
  @added_at(:part(author, @adjustments.contents()), interval)
}

// They aren't scored on this interval, and the adjustments that name them leave it as it was.
pub spec fn State.is_impartial(self, person: Text, interval: Int) -> Bool {
  @part_at(person, interval) == 0 and @added_at(:author(person), interval) == 0
}

// An interval's forecast is its baseline, plus each applied adjustment's share exactly once.
pub spec fn State.calls_at(self, interval: Interval) -> Int {
  (@baselines.row(interval) else 0) + @added_at(:everyone, interval)
}

// The forecast isn't stored. It's always the baseline plus the adjustments that are applied. An
// interval that has no baseline has no adjustments either, and is 0 here.
pub fn State.forecast(self, period: Period) -> List<Int> {
  claim result.size == period.size()
  claim every offset, calls in result { calls == @calls_at(period.from + offset) }

  var calls =
    List.filled_by(period.size(), offset => Int(@baselines.get(period.from + offset) else 0))
  applied = @applied_during(period)
  spec var done = 0
  for _, adjustment in applied {
    invariant every offset, sum in calls {
      sum
        == (@baselines.row(period.from + offset) else 0)
          + added(applied.entry_list()[..done], :everyone, period.from + offset)
    }

    adjustment.terms.spread.add_to(edit calls, period)
    spec done += 1
  }

  calls
}

pub fn State.is_in_range(self, period: Period) -> Bool {
  claim result == every interval in period.from..period.to { 0 <= @calls_at(interval) <= 100_000 }

  @forecast(period).all(calls => Calls.of(calls) is not none)
}
