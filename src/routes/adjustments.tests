import server/scenarios { day, wait }
import /src/scene { decide, proposal, propose, with_center }

with scenarios

test "an adjustment needs a known cause, some calls, and a baseline that's still ahead" {
  with_center(center => {
    ann = center.ann
    made = ann.post("/adjustments", proposal("sale", 40))
    expect made.status() == 201 and made.text_at("status") == "pending"
    expect ann.get("/adjustments/{made.text_at("id")}").body == made.body

    expect ann.post("/adjustments", proposal("sales", 40)).text_at("error") == "unknown_cause"
    expect ann.post("/adjustments", proposal("sale", 0)).status() == 400
    expect ann.post("/adjustments", proposal("sale", 40, to: "09T11:30")).text_at("error")
      == "no_baseline"

    wait(8 * day)
    expect ann.post("/adjustments", proposal("sale", 40)).text_at("error") == "frozen"
    expect ann.post("/adjustments", proposal("sale", 40, from: "09T09:30")).status() == 201
    expect ann.get("/adjustments/{made.text_at("id")}").json_at("is_frozen") == "true"
  })
}

test "its author can withdraw an adjustment, or a planner can reject it, once" {
  with_center(center => {
    ids = [10, 20, 30].map(calls => propose(center.ann, "sale", calls))
    expect decide(center.bo, "withdraw", ids[0]) == "not_yours"
    expect decide(center.ann, "withdraw", ids[0]) == "withdrawn"
    expect decide(center.pat, "reject", ids[0]) == "wrong_status"
    expect decide(center.pat, "reject", ids[1]) == "rejected"
    expect decide(center.pat, "reject", "nothing") == "not_found"

    pending = center.bo.get("/adjustments?status=pending")
    expect pending.int_at("items.size") == 1 and pending.text_at("items.0.id") == ids[2]
    first_page = center.bo.get("/adjustments?limit=2")
    expect center.bo.get("/adjustments?cursor={first_page.text_at("next")}").text_at("items.0.id")
      == ids[0]
  })
}
