fn submit_as(edit state: State, person: Str, now: Moment, from: Int) {
  proposal = Proposal { cause: "sale", period: Period { from, to: from + 1 }, calls: 5 }
  id = "{state.adjustments.size()}"
  submit(edit state, saved_state.fake_tx(person, now), id, proposal)
}

test "a person has at most 500 adjustments waiting, apart from those that have begun" {
  var state = State {}
  state.causes.put("sale", "")
  for interval in [1, 2] { state.baselines.put(interval, 100) }
  for _ in 0..500 { submit_as(edit state, "ann", Moment.epoch(), 1) }

  expect submit_as(edit state, "ann", Moment.epoch(), 2) fails error.Error { code: "too_many", .. }
  submit_as(edit state, "bo", Moment.epoch(), 2)
  submit_as(edit state, "ann", Moment.epoch() + 30m, 2)
}
