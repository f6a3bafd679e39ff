import tasks
import server/scenarios { day, wait }
import /src/scene {
  counts, decide, id_of, last_half_hour, month_ends, proposal, propose, propose_month, with_center,
}

with scenarios

test "an adjustment needs a known cause, some calls, and a baseline that's still ahead" {
  with_center(center => {
    ann = center.ann
    made = ann.post("/adjustments", proposal("bill-run", 40))
    expect made.status() == 201 and made.text_at("status") == "pending"
    expect ann.get("/adjustments/{made.text_at("id")}").body == made.body

    expect ann.post("/adjustments", proposal("bill-runs", 40)).text_at("error") == "unknown_cause"
    expect ann.post("/adjustments", proposal("bill-run", 0)).status() == 400
    expect ann.post("/adjustments", proposal("bill-run", 40, to: "09T11:30")).text_at("error")
      == "no_baseline"

    wait(8 * day)
    expect ann.post("/adjustments", proposal("bill-run", 40)).text_at("error") == "frozen"
    expect ann.post("/adjustments", proposal("bill-run", 40, from: "09T09:30")).status() == 201
    expect ann.get("/adjustments/{made.text_at("id")}").json_at("is_frozen") == "true"
  })
}

test "its author can withdraw an adjustment, or a planner can reject it, once" {
  with_center(center => {
    ids = [10, 20, 30].map(calls => propose(center.ann, "bill-run", calls))
    expect decide(center.bo, "withdraw", ids[0]) == "not_yours"
    expect decide(center.ann, "withdraw", ids[0]) == "withdrawn"
    expect decide(center.pat, "reject", ids[0]) == "wrong_status"
    expect decide(center.pat, "reject", ids[1]) == "rejected"
    expect decide(center.pat, "reject", "nothing") == "not_found"

    pending = center.bo.get("/adjustments?status=pending")
    expect pending.int_at("items.size") == 1 and pending.text_at("items.0.id") == ids[2]
    first_page = center.bo.get("/adjustments?limit=2")
    expect center.bo.get("/adjustments?cursor={first_page.text_at("next")}").text_at("items.0.id")
      == ids[0]
  })
}

test "a planner's approval puts someone else's adjustment into the forecast, once" {
  with_center(center => {
    id = propose(center.pat, "bill-run", 22)
    expect center.tuesday() == ["100", "100", "100", "100"]
    expect decide(center.pat, "approve", id) == "own_adjustment"
    expect decide(center.quinn, "approve", id) == "applied"
    expect decide(center.quinn, "approve", id) == "wrong_status"
    expect decide(center.pat, "withdraw", id) == "wrong_status"
    expect center.tuesday() == ["105", "106", "105", "106"]

    // A new baseline leaves the shares as they were.
    expect center.pat.put("/baseline", counts("09T09:00", [0])).status() == 204
    expect center.tuesday() == ["5", "106", "105", "106"]
  })
}

test "it's too late to approve an adjustment whose period has begun" {
  with_center(center => {
    id = propose(center.ann, "bill-run", 4)
    wait(8 * day)
    expect decide(center.pat, "approve", id) == "frozen"
  })
}

test "neither an adjustment nor a new baseline takes the forecast below 0" {
  with_center(center => {
    expect decide(center.pat, "approve", propose(center.ann, "bill-run", -401)) == "out_of_range"
    expect decide(center.pat, "approve", propose(center.ann, "bill-run", -20)) == "applied"
    expect center.pat.put("/baseline", counts("09T09:00", [4])).text_at("error") == "out_of_range"
    expect center.tuesday() == ["95", "95", "95", "95"]
  })
}

test "a duplicate has the same cause and a half hour in common" {
  with_center(center => {
    expect decide(center.pat, "approve", propose(center.ann, "bill-run", 4, to: "09T10:00"))
      == "applied"
    expect decide(center.pat, "approve", propose(center.bo, "bill-run", 3, from: "09T09:30"))
      == "duplicate"
    expect decide(center.pat, "approve", propose(center.bo, "bill-run", 2, from: "09T10:00"))
      == "applied"
    expect decide(center.pat, "approve", propose(center.bo, "outage", 4)) == "applied"
    expect center.tuesday() == ["103", "103", "102", "102"]
  })
}

test "when two planners approve duplicates at the same time, only one is applied" {
  with_center(center => {
    planners = [center.pat, center.quinn]
    ids = [propose(center.ann, "bill-run", 8), propose(center.bo, "bill-run", 8)]
    outcomes =
      simulate(only: [], () => tasks.map_index(2, i => decide(planners[i], "approve", ids[i])))
    expect outcomes.sorted() == ["applied", "duplicate"]
    expect center.tuesday() == ["102", "102", "102", "102"]
  })
}

// 118 calls need 3 more agents than 100 do, and 120 need 4 more.
test "a change that's over its author's limit waits for a manager" {
  with_center(center => {
    (within, over) = (
      propose(center.ann, "bill-run", 18, to: "09T09:30"),
      propose(center.ann, "bill-run", 20, from: "09T10:30"),
    )
    expect decide(center.pat, "approve", within) == "applied"
    expect decide(center.meg, "sign", over) == "wrong_status"
    expect decide(center.pat, "approve", over) == "awaiting_manager"
    expect center.ann.get("/adjustments/{over}").json_at("assessment")
      == `{"agents_moved":4,"limit":3,"is_large":true,"is_late":false,"undoes_signature":false}`
    expect center.tuesday() == ["118", "100", "100", "100"]

    expect center.quinn.post("/adjustments/{over}/sign", `{}`).status() == 403
    expect decide(center.meg, "sign", over) == "applied"
    expect center.tuesday() == ["118", "100", "100", "120"]
  })
}

test "two small changes that are large together need a manager" {
  with_center(center => {
    expect decide(center.pat, "approve", propose(center.ann, "bill-run", 40)) == "applied"
    expect decide(center.pat, "approve", propose(center.bo, "outage", 40)) == "awaiting_manager"
  })
}

test "a change is late if it's approved late, whenever it was submitted" {
  with_center(center => {
    (first, second) = (propose(center.ann, "bill-run", 4), propose(center.ann, "outage", 4))
    wait(6 * day - 1m)
    expect decide(center.pat, "approve", first) == "applied"
    wait(1m)
    expect decide(center.pat, "approve", second) == "awaiting_manager"
    wait(2 * day)
    expect decide(center.meg, "sign", second) == "frozen"
  })
}

test "a manager may sign what they approved" {
  with_center(center => {
    id = propose(center.ann, "bill-run", 200)
    expect decide(center.meg, "approve", id) == "awaiting_manager"
    expect decide(center.meg, "sign", id) == "applied"
    for field in ["approval.by", "signature.by"] {
      expect center.show(id).text_at(field) == id_of(center, "meg")
    }

    expect center.tuesday() == ["150", "150", "150", "150"]
  })
}

test "a manager can't sign their own adjustment, or one that has become a duplicate" {
  with_center(center => {
    (by_meg, by_ann) = (propose(center.meg, "outage", 200), propose(center.ann, "bill-run", 200))
    for id in [by_meg, by_ann] {
      expect decide(center.pat, "approve", id) == "awaiting_manager"
    }

    expect decide(center.meg, "sign", by_meg) == "own_adjustment"
    expect decide(center.pat, "approve", propose(center.bo, "bill-run", 4)) == "applied"
    expect decide(center.meg, "sign", by_ann) == "duplicate"
  })
}

test "canceling takes an adjustment out again, and makes room for its duplicate" {
  with_center(center => {
    (first, second) = (propose(center.pat, "bill-run", 22), propose(center.bo, "bill-run", 8))
    expect decide(center.quinn, "cancel", first) == "wrong_status"
    expect decide(center.quinn, "approve", first) == "applied"
    expect decide(center.pat, "cancel", first) == "own_adjustment"
    expect decide(center.quinn, "cancel", first) == "canceled"
    expect center.tuesday() == ["100", "100", "100", "100"]

    expect decide(center.pat, "approve", second) == "applied"
    wait(8 * day)
    expect decide(center.meg, "cancel", second) == "frozen"
  })
}

test "a large cancellation takes a manager, and none takes the forecast below 0" {
  with_center(center => {
    (up, down) = (propose(center.ann, "bill-run", 400), propose(center.bo, "outage", -600))
    for id in [up, down] {
      expect decide(center.pat, "approve", id) == "awaiting_manager"
      expect decide(center.meg, "sign", id) == "applied"
    }

    expect decide(center.meg, "cancel", up) == "out_of_range"
    expect decide(center.pat, "cancel", down) == "manager_needed"
    expect decide(center.meg, "cancel", down) == "canceled"
  })
}

test "canceling what a manager signed takes a manager, even when it's neither large nor late" {
  with_center(center => {
    (first, second) = (propose(center.ann, "bill-run", 40), propose(center.bo, "outage", 40))
    expect decide(center.pat, "approve", first) == "applied"
    expect decide(center.pat, "approve", second) == "awaiting_manager"
    expect decide(center.meg, "sign", second) == "applied"
    expect center.pat.get("/adjustments/{second}/review").json_at("assessment")
      == `{"agents_moved":2,"limit":3,"is_large":false,"is_late":false,"undoes_signature":true}`
    expect decide(center.pat, "cancel", second) == "manager_needed"

    // An opposite adjustment leaves it in the forecast.
    expect decide(center.pat, "cancel", first) == "canceled"
    expect decide(center.pat, "approve", propose(center.ann, "bill-run", -40)) == "applied"
    expect decide(center.meg, "cancel", second) == "canceled"
  })
}

test "a month's adjustment is large, or out of range, if just its last half hour is" {
  with_center(center => {
    center.load_month()
    expect decide(
      center.pat,
      "approve",
      propose(center.bo, "outage", 18, last_half_hour, month_ends),
    ) == "applied"
    expect decide(center.pat, "approve", propose_month(center.ann, "bill-run", 2))
      == "awaiting_manager"

    cut = propose_month(center.ann, "bill-run", -20)
    expect center.pat.put("/baseline", counts(last_half_hour, [1])).status() == 204
    expect decide(center.pat, "approve", cut) == "out_of_range"
  })
}
