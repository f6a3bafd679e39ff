import server/scenarios { day, move_clock, power_loss, start, wait }
import /src/scene {
  Center, at, counts, decide, discarding, everyone_logged_in, logged_in, outcome, proposal, propose,
  revising, totals, with_bill_run, with_center,
}

with scenarios

test "the forecast has each half hour's baseline and agents" {
  with_center(center => {
    expect center.pat.put("/baseline", counts("10T09:00", [50, 0])).status() == 204
    shown = center.ann.get("/forecast?from={at("10T09:00")}&to={at("10T10:30")}")
    expect shown.text_at("intervals.1.start") == "2027-03-10T09:30:00Z"
    expect scene.column(shown, "baseline") == ["50", "0", "null"]
    expect scene.column(shown, "agents") == ["12", "0", "null"]
    expect center.pat.put("/baseline", counts("10T09:00", [])).status() == 400
    expect center.pat.put("/baseline", counts("10T09:00", [-1])).status() == 400
  })
}

test "replacing a baseline takes a manager when it's late, and nobody can once it has begun" {
  with_center(center => {
    expect center.pat.put("/baseline", counts("01T10:00", [50, 50])).status() == 204
    expect center.pat.put("/baseline", counts("01T10:00", [60])).text_at("error")
      == "manager_needed"
    expect center.meg.put("/baseline", counts("01T10:00", [60])).status() == 204

    wait(1h)
    expect center.meg.put("/baseline", counts("01T10:00", [70])).text_at("error") == "frozen"
    expect center.meg.put("/baseline", counts("01T09:30", [70])).text_at("error") == "frozen"
    expect center.meg.put("/baseline", counts("01T10:00", [60, 70])).status() == 204
  })
}

test "a half hour is counted once it has ended, and its count can be corrected" {
  with_center(center => {
    wait(8 * day + 1h)
    expect center.pat.put("/actuals", counts("09T09:00", [90, 80, 70])).text_at("error")
      == "not_over"
    expect center.pat.put("/actuals", counts("09T09:00", [90, 80])).status() == 204
    expect center.pat.put("/actuals", counts("09T09:30", [85])).status() == 204
    shown = center.ann.get("/forecast?from={at("09T09:00")}&to={at("09T10:30")}")
    expect scene.column(shown, "actual") == ["90", "85", "null"]
  })
}

// Sessions don't outlast such a jump of the clock, so everyone logs in again.
fn after_moving_clock(by: Duration) -> Center {
  move_clock(by)
  everyone_logged_in()
}

test "an admin discards the counts of a fast clock, and planning goes on" {
  with_bill_run(16, (_, _) => {
    ahead = after_moving_clock(366 * day)
    expect ahead.pat.put("/actuals", counts("09T09:00", [104, 104, 104, 104])).status() == 204
    expect ahead.pat.put("/actuals", `{"from":"2028-03-01T08:30:00Z","calls":[90]}`).status() == 204
    expect totals(ahead, "ann") == [4, 0, 16, 16, 3]

    center = after_moving_clock(-366 * day)
    expect outcome(center.bo.post("/adjustments", proposal("outage", 16))) == "frozen"
    refused = discarding(center.meg)
    expect refused.status() == 403 and outcome(refused) == "forbidden"
    expect discarding(logged_in("root")).body == `{"discarded":5}`
    expect discarding(logged_in("root")).body == `{"discarded":0}`

    power_loss()
    start([])
    expect totals(center, "ann") == [0, 0, 0, 0, 3]
    expect center.tuesday() == ["104", "104", "104", "104"]
    expect center.tuesday("actual") == ["null", "null", "null", "null"]
    expect decide(center.pat, "approve", propose(center.bo, "outage", 16)) == "applied"
    expect center.tuesday() == ["108", "108", "108", "108"]
  })
}

test "a discard keeps the counts that have ended, and frees only what hasn't begun" {
  with_bill_run(16, (center, id) => {
    move_clock(8 * day + 3h)
    expect center.pat.put("/actuals", counts("09T09:00", [104, 104, 104, 104])).status() == 204
    move_clock(-110m)
    expect discarding(logged_in("root")).body == `{"discarded":2}`
    expect center.tuesday("actual") == ["104", "104", "null", "null"]
    expect totals(center, "ann") == [2, 0, 8, 8, 3]
    expect outcome(revising(center.ann, id, "09T10:00", 1)) == "frozen"
    expect outcome(revising(center.ann, id, "09T10:30", 1)) == "pending"
  })
}
