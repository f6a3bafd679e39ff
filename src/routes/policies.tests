import server/scenarios { day, wait }
import /src/scene {
  Center, at, column, counts, decide, hire, id_of, logged_in, outcome, proposal, propose, report,
  with_center, with_server,
}

with scenarios

test "a manager sets the policy, which decides the agents needed" {
  with_server(() => {
    admin = logged_in("root")
    (pat, meg) = (hire(admin, "pat", :planner).client, hire(admin, "meg", :manager).client)
    expect pat.get("/staffing?calls=100").int_at("agents") == 21
    expect pat.get("/staffing?calls=-1").status() == 400

    quicker = pat.get("/policy").body.replace(`"handle_seconds":300`, `"handle_seconds":180`)
    expect pat.put("/policy", quicker).status() == 403
    expect meg.put("/policy", quicker).status() == 200
    expect pat.get("/staffing?calls=100").int_at("agents") == 14

    upside_down = quicker.replace(`"highest_limit":20`, `"highest_limit":2`)
    expect meg.put("/policy", upside_down).status() == 400
  })
}

fn change_policy(center: Center, change: fn(edit Policy)) {
  var policy = json.decode<Policy>(center.meg.get("/policy").body)
  change(edit policy)
  expect center.meg.put("/policy", json.encode(policy)).status() == 200
}

// Going from 100 calls to 118 takes 3 more agents if a call lasts 5 minutes, and 6 more if it lasts
// 10. Going to 130 takes 6 more at 5 minutes, and 3 more at 3 minutes.
test "a change is measured by the service that's now in force" {
  with_center(center => {
    change_policy(center, policy => policy.service.handle_seconds = 600)
    slower = propose(center.ann, "bill-run", 18, to: "09T09:30")
    expect decide(center.pat, "approve", slower) == "awaiting_manager"
    expect center.ann.get("/adjustments/{slower}").int_at("assessment.agents_moved") == 6

    change_policy(center, policy => policy.service.handle_seconds = 180)
    quicker = propose(center.ann, "bill-run", 30, from: "09T10:30")
    expect decide(center.pat, "approve", quicker) == "applied"

    change_policy(center, policy => policy.service.handle_seconds = 600)
    expect decide(center.pat, "cancel", quicker) == "manager_needed"
  })
}

test "a new service restaffs reviews and the forecast, even its past, and undoes nothing" {
  with_center(center => {
    expect decide(center.pat, "approve", propose(center.ann, "bill-run", 10, to: "09T09:30"))
      == "applied"
    waiting = propose(center.bo, "outage", 20, to: "09T09:30")
    _ = propose(center.bo, "bill-run", 20, to: "09T09:30")
    change_policy(center, policy => policy.service.handle_seconds = 600)

    review = center.pat.get("/adjustments/{waiting}/review")
    loads = ["baseline", "before", "after", "combined"]
    expect loads.map(load => review.int_at("intervals.0.{load}.agents")) == [40, 43, 50, 57]
    expect review.int_at("assessment.agents_moved") == 10

    wait(9 * day)
    shown = center.ann.get("/forecast?from={at("09T09:00")}&to={at("09T10:00")}")
    expect column(shown, "calls") == ["110", "100"] and column(shown, "agents") == ["43", "40"]
  })
}

test "a new policy moves every limit at once, as it's shown and as it's used" {
  with_center(center => {
    scored = center.ann.post("/adjustments", proposal("bill-run", 40))
    record = "/people/{scored.text_at("authors.0")}/record"
    expect decide(center.pat, "approve", scored.text_at("id")) == "applied"
    wait(9 * day)
    report(center.pat, [110; 4])
    expect center.ann.get(record).int_at("gain") == 40

    // 30 more calls need 6 more agents.
    expect center.pat.put("/baseline", counts("23T09:00", [100])).status() == 204
    id = propose(center.ann, "bill-run", 30, "23T09:00", "23T09:30")
    for (starting, per_step, highest, limit) in [(1, 100, 20, 1), (1, 10, 20, 5), (1, 5, 4, 4)] {
      change_policy(center, policy => {
        (policy.starting_limit, policy.calls_per_step) = (starting, per_step)
        policy.highest_limit = highest
      })

      expect center.ann.get(record).int_at("limit") == limit
      approved = center.pat.post("/adjustments/{id}/approve", `{}`)
      expect outcome(approved) == "awaiting_manager"
        and approved.int_at("assessment.limit") == limit
    }

    change_policy(center, policy => policy.highest_limit = 6)
    expect decide(center.pat, "approve", id) == "applied"
  })
}

test "a higher limit applies nothing by itself, and a new approval replaces the old" {
  with_center(center => {
    id = propose(center.ann, "bill-run", 200)
    expect decide(center.pat, "approve", id) == "awaiting_manager"
    change_policy(center, policy => policy.starting_limit = 9)
    expect outcome(center.show(id)) == "awaiting_manager"
    expect center.tuesday() == ["100", "100", "100", "100"]

    expect decide(center.quinn, "approve", id) == "applied"
    expect center.tuesday() == ["150", "150", "150", "150"]
    expect center.show(id).text_at("approval.by") == id_of(center, "quinn")
    expect not center.show(id).contains(`"signature"`)
    expect decide(center.pat, "cancel", id) == "canceled"
  })
}

// Tuesday is eight days away.
test "what's late depends on the notice that's now in force" {
  with_center(center => {
    (applied, waiting) = (propose(center.ann, "bill-run", 4), propose(center.bo, "outage", 4))
    expect decide(center.pat, "approve", applied) == "applied"

    change_policy(center, policy => policy.notice_hours = 9 * 24)
    expect decide(center.pat, "approve", waiting) == "awaiting_manager"
    expect decide(center.pat, "cancel", applied) == "manager_needed"
    expect outcome(center.pat.put("/baseline", counts("09T09:00", [90]))) == "manager_needed"

    change_policy(center, policy => policy.notice_hours = 1)
    wait(7 * day)
    expect decide(center.pat, "approve", waiting) == "applied"
    expect decide(center.pat, "cancel", applied) == "canceled"
    expect center.pat.put("/baseline", counts("09T09:00", [90])).status() == 204
  })
}
