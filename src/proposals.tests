import ./direct { submit_as }

test "a person has at most 500 open adjustments, apart from those that have begun" {
  var state = State {}
  state.causes.put("bill-run", "")
  for interval in [1, 2] { state.baselines.put(interval, 100) }
  for _ in 0..500 { submit_as(edit state, "ann", from: 1) }

  expect submit_as(edit state, "ann", from: 2) fails error.Error { code: "too_many", .. }
  submit_as(edit state, "bo", from: 2)
  submit_as(edit state, "ann", from: 2, now: Moment.epoch() + 30m)
}

fn submit_and_withdraw(edit state: State, person: Str, now: Moment) {
  submit_as(edit state, person, from: 100, now: now)
  withdraw(edit state, saved_state.fake_tx(person, now), "{state.adjustments.size() - 1}", "")
}

test "a person submits at most 1,000 adjustments in any 24 hours, even if they withdraw them" {
  var state = State {}
  state.causes.put("bill-run", "")
  state.baselines.put(100, 100)
  submit_and_withdraw(edit state, "bo", Moment.epoch())
  for _ in 1..1_000 { submit_and_withdraw(edit state, "bo", Moment.epoch() + 1h) }

  next_day = Moment.epoch() + 24h
  expect submit_as(edit state, "bo", from: 100, now: next_day - 1ms) fails error.Error {
    code: "too_many",
    ..,
  }

  for other in ["ann", "cy"] { submit_as(edit state, other, from: 100, now: next_day - 1ms) }

  // Only the first is a day old.
  submit_as(edit state, "bo", from: 100, now: next_day)
  expect submit_as(edit state, "bo", from: 100, now: next_day) fails error.Error {
    code: "too_many",
    ..,
  }
}
