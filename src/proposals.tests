fn submit_as(edit state: State, person: Str, now: Moment, from: Int) {
  proposal = Proposal { cause: "bill-run", period: Period { from, to: from + 1 }, calls: 5 }
  id = "{state.adjustments.size()}"
  submit(edit state, saved_state.fake_tx(person, now), id, proposal)
}

test "a person has at most 500 adjustments waiting, apart from those that have begun" {
  var state = State {}
  state.causes.put("bill-run", "")
  for interval in [1, 2] { state.baselines.put(interval, 100) }
  for _ in 0..500 { submit_as(edit state, "ann", Moment.epoch(), 1) }

  expect submit_as(edit state, "ann", Moment.epoch(), 2) fails error.Error { code: "too_many", .. }
  submit_as(edit state, "bo", Moment.epoch(), 2)
  submit_as(edit state, "ann", Moment.epoch() + 30m, 2)
}

fn submit_and_withdraw(edit state: State, person: Str, now: Moment) {
  submit_as(edit state, person, now, 100)
  withdraw(edit state, saved_state.fake_tx(person, now), "{state.adjustments.size() - 1}", "")
}

test "a person submits at most 1,000 adjustments in any 24 hours, even if they withdraw them" {
  var state = State {}
  state.causes.put("bill-run", "")
  state.baselines.put(100, 100)
  submit_and_withdraw(edit state, "bo", Moment.epoch())
  for _ in 1..1_000 { submit_and_withdraw(edit state, "bo", Moment.epoch() + 1h) }

  next_day = Moment.epoch() + 24h
  expect submit_as(edit state, "bo", next_day - 1ms, 100) fails error.Error { code: "too_many", .. }
  for other in ["ann", "cy"] { submit_as(edit state, other, next_day - 1ms, 100) }

  // Only the first is a day old.
  submit_as(edit state, "bo", next_day, 100)
  expect submit_as(edit state, "bo", next_day, 100) fails error.Error { code: "too_many", .. }
}
