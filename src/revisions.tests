import ./period { start_of }

// Ann's applied adjustment has the id "0", and these shares from interval 0 on.
fn state_with(shares: [Int]) -> State {
  spread =
    Spread(Period { from: 0, to: shares.size }, shares.sum(), shares.map(it => Size(it.abs())))
  submission = act(saved_state.fake_tx("ann", Moment.epoch()), "")
  terms = Terms { authors: ["ann"], causes: ["sale"], spread, submission }
  var state = State {}
  state.adjustments.put("0", Adjustment { terms, status: :applied })
  state
}

fn ask_to_end(edit state: State, now: Interval, from: Interval) -> Text {
  id = "{state.adjustments.size()}"
  revise(edit state, saved_state.fake_tx("ann", start_of(now)), id, "0", Revision {
    from,
    calls: 0,
  })

  id
}

test "a revision is one of a person's 500 that are waiting, until its changes begin" {
  var state = state_with([5, 5, 5])
  for _ in 0..500 { _ = ask_to_end(edit state, now: 0, from: 1) }
  expect ask_to_end(edit state, now: 0, from: 2) fails error.Error { code: "too_many", .. }
  _ = ask_to_end(edit state, now: 1, from: 2)
}

test "a revision is one of a person's 1,000 submissions in a day" {
  var state = state_with([5, 5, 5])
  for _ in 1..1_000 {
    id = ask_to_end(edit state, now: 0, from: 2)
    proposals.withdraw(edit state, saved_state.fake_tx("ann", Moment.epoch()), id, "")
  }

  expect ask_to_end(edit state, now: 0, from: 2) fails error.Error { code: "too_many", .. }
}
