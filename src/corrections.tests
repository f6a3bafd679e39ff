import ./access { Role }
import ./adjustment { Status }
import ./direct { submit_as }
import ./proposals

fn as_planner(person: Str) -> Tx {
  saved_state.fake_tx(person, Moment.epoch(), Role.planner.rank)
}

// Ann's pending adjustment for "bill-run" has the id "0".
fn starting_state() -> State {
  var state = State {}
  for cause in ["bill-run", "outage", "price-rise"] { state.causes.put(cause, "") }
  state.baselines.put(1, 100)
  submit_as(edit state, "ann")
  state
}

test "it has to be pending, awaiting a manager or applied" {
  var state = starting_state()
  (status, tx) = (each(Status.all), as_planner("pat"))
  expect state.adjustments.update("0", row => { row.status = status })
  if status is :pending | :awaiting_manager | :applied {
    correct(edit state, tx, "0", "bill-run", "outage", "")
    expect state.known_adjustment("0").status == status
  } else {
    expect correct(edit state, tx, "0", "bill-run", "outage", "") fails error.Error {
      code: "wrong_status",
      ..,
    }
  }
}

test "corrections use up neither quota, and a full one doesn't stop them" {
  var state = starting_state()
  for id in 0..100 {
    for _ in 0..5 {
      correct(edit state, as_planner("pat"), "{id}", "bill-run", "outage", "")
      correct(edit state, as_planner("pat"), "{id}", "outage", "bill-run", "")
    }

    submit_as(edit state, "ann")
  }

  for _ in 0..500 {
    submit_as(edit state, "pat", "price-rise")
    proposals.withdraw(edit state, as_planner("pat"), "{state.adjustments.size() - 1}", "")
  }

  for _ in 0..500 { submit_as(edit state, "pat", "price-rise") }
  expect submit_as(edit state, "pat", "price-rise") fails error.Error { code: "too_many", .. }
  correct(edit state, as_planner("pat"), "100", "bill-run", "outage", "")
}

test "one that an earlier version gave more than ten keeps them, and gets no more" {
  var state = starting_state()
  earlier = Correction {
    old_cause: "outage",
    new_cause: "bill-run",
    act: act(as_planner("pat"), ""),
  }

  expect state.adjustments.update("0", row => { row.corrections = List.filled(12, earlier) })
  expect correct(edit state, as_planner("pat"), "0", "bill-run", "outage", "") fails error.Error {
    code: "too_many",
    ..,
  }

  expect state.known_adjustment("0").corrections.size == 12
}
