import tasks
import server/scenarios
import /src/scene { Center, decide, merging, outcome, propose, with_center }

with scenarios

test "a merge takes its sources' place, but not until it's signed" {
  with_center(center => {
    (first, second) = (propose(center.ann, "bill-run", 40), propose(center.bo, "bill-run", 200))
    expect decide(center.pat, "approve", first) == "applied"
    merged = merging(center.pat, [first, second], 200).text_at("id")
    expect decide(center.pat, "approve", merged) == "awaiting_manager"
    expect center.tuesday() == ["110", "110", "110", "110"]

    expect decide(center.meg, "sign", merged) == "applied"
    expect center.tuesday() == ["150", "150", "150", "150"]
    expect center.ann.get("/adjustments/{first}").text_at("merged_into") == merged
    expect decide(center.pat, "approve", second) == "wrong_status"
    expect decide(center.meg, "cancel", first) == "wrong_status"
  })
}

// Ann's 34 calls move 6 agents, and Meg has signed them. Returns Pat's merge of them down to 17.
fn merge_signed_down(center: Center) -> Text {
  signed = propose(center.ann, "bill-run", 34, to: "09T09:30")
  expect center.pat.post("/adjustments/{signed}/approve", `{}`).int_at("assessment.agents_moved")
    == 6
  expect decide(center.meg, "sign", signed) == "applied"
  merging(center.pat, [signed, propose(center.bo, "bill-run", 1, to: "09T09:30")], 17).text_at("id")
}

test "a planner can't undo what a manager signed by merging it down and canceling the merge" {
  with_center(center => {
    merged = merge_signed_down(center)
    approved = center.pat.post("/adjustments/{merged}/approve", `{}`)
    expect outcome(approved) == "awaiting_manager"
    expect approved.json_at("assessment")
      == `{"agents_moved":3,"limit":3,"is_large":false,"is_late":false,"undoes_signature":true}`
    expect center.tuesday()[0] == "134"
    expect decide(center.meg, "sign", merged) == "applied"
    expect center.tuesday()[0] == "117"

    refused = center.pat.post("/adjustments/{merged}/cancel", `{}`)
    expect refused.status() == 403 and outcome(refused) == "manager_needed"
    expect decide(center.meg, "cancel", merged) == "canceled"
    expect center.tuesday()[0] == "100"
  })
}

test "a merge is withdrawn by the planner who proposed it, and not by its authors" {
  with_center(center => {
    merged = merge_signed_down(center)
    refused = center.ann.post("/adjustments/{merged}/withdraw", `{}`)
    expect refused.status() == 403 and outcome(refused) == "not_yours"
    expect decide(center.pat, "withdraw", merged) == "withdrawn"
  })
}

test "a merge that's approved as its source is signed never takes out the signed one" {
  with_center(center => {
    ids = [propose(center.ann, "bill-run", 34, to: "09T09:30"), propose(center.bo, "bill-run", 1)]
    expect decide(center.pat, "approve", ids[0]) == "awaiting_manager"
    merged = merging(center.pat, copy ids, 17).text_at("id")
    outcomes = simulate(only: [], () => tasks.map_index(2, index => {
      if index == 0 {
        decide(center.meg, "sign", ids[0])
      } else {
        decide(center.pat, "approve", merged)
      }
    }))

    expect outcomes == ["applied", "awaiting_manager"] or outcomes == ["wrong_status", "applied"]
  })
}

test "a merge keeps its sources' shape, and each of their causes" {
  with_center(center => {
    rush = propose(center.ann, "bill-run", 20, from: "09T10:30")
    slight = propose(center.bo, "outage", 8)
    expect decide(center.pat, "approve", rush) == "awaiting_manager"
    expect decide(center.meg, "sign", rush) == "applied"
    merged = merging(center.pat, [rush, slight], 14).text_at("id")
    expect decide(center.pat, "approve", merged) == "awaiting_manager"
    expect decide(center.meg, "sign", merged) == "applied"
    expect center.tuesday() == ["101", "101", "101", "111"]
    for cause in ["bill-run", "outage"] {
      expect decide(center.pat, "approve", propose(center.ann, cause, 1)) == "duplicate"
    }
  })
}

test "a merge can't be applied once a source is gone" {
  with_center(center => {
    ids = [propose(center.ann, "bill-run", 8), propose(center.bo, "bill-run", 8)]
    merged = merging(center.pat, ids, 8).text_at("id")
    expect decide(center.bo, "withdraw", ids[1]) == "withdrawn"
    expect decide(center.pat, "approve", merged) == "wrong_status"
  })
}

test "a merge is of others' overlapping adjustments, and stays within what they asked for" {
  with_center(center => {
    early = propose(center.ann, "bill-run", 8, to: "09T10:00")
    late = propose(center.bo, "bill-run", 8, from: "09T10:00")
    (whole, fewer) = (propose(center.quinn, "bill-run", 8), propose(center.bo, "bill-run", -8))
    expect outcome(merging(center.quinn, [early, whole], 8)) == "own_adjustment"
    expect merging(center.pat, [early], 8).status() == 400
    for ids in [[early, early], [early, late], [early, fewer]] {
      expect outcome(merging(center.pat, copy ids, 8)) == "bad_merge"
    }

    for calls in [25, 0, -1] {
      expect outcome(merging(center.pat, [whole, early, late], calls)) == "bad_merge"
    }

    merged = merging(center.pat, [whole, early, late], 24).text_at("id")
    expect outcome(merging(center.pat, [merged, early], 8)) == "bad_merge"
    expect decide(center.quinn, "approve", merged) == "own_adjustment"
  })
}
