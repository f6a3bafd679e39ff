import ./access { Role }
import ./period { start_of }

// Ann's applied adjustment has the id "0", and these shares from interval 0 on.
fn state_with(shares: [Int]) -> State {
  spread =
    Spread(Period { from: 0, to: shares.size }, shares.sum(), shares.map(it => Size(it.abs())))
  submission = act(saved_state.fake_tx("ann", Moment.epoch()), "")
  terms = Terms { authors: ["ann"], causes: ["bill-run"], spread, submission }
  var state = State {}
  state.adjustments.put("0", Adjustment { terms, status: :applied })
  state
}

fn ask_to_end(edit state: State, now: Interval, from: Interval) -> Text {
  id = "{state.adjustments.size()}"
  revise(edit state, saved_state.fake_tx("ann", start_of(now)), id, "0", Revision {
    from,
    calls: 0,
  })

  id
}

test "a revision is one of a person's 500 that are open, until its changes begin" {
  var state = state_with([5, 5, 5])
  for _ in 0..500 { _ = ask_to_end(edit state, now: 0, from: 1) }
  expect ask_to_end(edit state, now: 0, from: 2) fails error.Error { code: "too_many", .. }
  _ = ask_to_end(edit state, now: 1, from: 2)
}

test "a revision is one of a person's 1,000 submissions in a day" {
  var state = state_with([5, 5, 5])
  for _ in 1..1_000 {
    id = ask_to_end(edit state, now: 0, from: 2)
    proposals.withdraw(edit state, saved_state.fake_tx("ann", Moment.epoch()), id, "")
  }

  expect ask_to_end(edit state, now: 0, from: 2) fails error.Error { code: "too_many", .. }
}

test "a planner's cut leaves each share between 0 and the old one" (
  first: i16,
  rest: List<u16>,
  from: u8,
  calls: i16,
) {
  shares = [Int(first)] + rest.map(size => Int(size) * if first < 0 { -1 } else { 1 })
  var state = state_with(shares)
  revision = Revision { from: from % shares.size, calls }
  tx = saved_state.fake_tx("pat", Moment.epoch() - 1h, Role.planner.rank)
  revise(edit state, tx, "1", "0", revision) catch error.Error { code: "bad_revision", .. } {
    return
  }

  for interval, share in state.known_adjustment("1").terms.spread.shares {
    expect min(shares[interval], 0) <= share <= max(shares[interval], 0)
  }
}
