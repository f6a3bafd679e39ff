// Tests of every route at once. Those of one feature are beside its routes.
import tasks
import server/access_test { Customer }
import server/request_search
import server/scenarios { Reply, TestClient, day, move_clock, wait }
import ./scene {
  Center, at, column, correcting, counts, decide, discarding, hire, logged_in, merging, proposal,
  propose, revising, rule_on, with_center, with_server,
}

with scenarios

fn count_by_a_fast_clock(planner: TestClient) {
  move_clock(1h)
  expect planner.put("/actuals", counts("01T09:30", [90])).status() == 204
  move_clock(-1h)
}

// The access test sets up two customers on one server. Here they're colleagues, who share it all.
fn set_up(name: Str) -> Customer {
  admin = logged_in("root")
  manager = hire(admin, "{name}-manager", :manager).client
  planner = hire(admin, "{name}-planner", :planner).client
  author = hire(admin, "{name}-author", :author).client
  visitor = hire(admin, "{name}-visitor", :visitor).client
  expect planner.post("/causes", "\{\"name\":\"{name}\"}").status() == 201
  expect planner.put("/baseline", counts("09T09:00", [100, 100, 100, 100])).status() == 204
  expect author.get("/forecast?from={at("09T09:00")}&to={at("09T11:00")}").status() == 200
  expect decide(author, "withdraw", propose(author, name, 8)) == "withdrawn"
  expect decide(planner, "reject", propose(author, name, 8)) == "rejected"
  canceled = propose(author, name, 200)
  expect decide(planner, "approve", canceled) == "awaiting_manager"
  expect decide(manager, "sign", canceled) == "applied"
  expect decide(manager, "cancel", canceled) == "canceled"
  large = propose(author, name, 200)
  expect decide(planner, "approve", large) == "awaiting_manager"
  expect decide(manager, "sign", large) == "applied"
  expect rule_on(planner, propose(author, name, 8), large).status() == 201
  expect merging(planner, [large, propose(author, name, 8)], 200).status() == 201
  expect revising(author, large, "09T10:00", 8).status() == 201
  expect planner.post("/causes", "\{\"name\":\"{name}-other\"}").status() == 201
  expect correcting(planner, propose(author, name, 8), name, "{name}-other").status() == 200
  expect planner.put("/actuals", counts("01T08:00", [90])).status() == 204
  count_by_a_fast_clock(planner)
  expect discarding(admin).int_at("discarded") == 1
  count_by_a_fast_clock(planner)  // so that the search has one to discard
  passwords = "\{\"old_password\":\"{name}-spare password\",\"password\":\"a better one\"}"
  expect hire(admin, "{name}-spare", :author).client.post("/password", passwords).status() == 200
  Customer {
    people: [manager, planner, author, visitor],
    staff: [admin],
    staff_only: ["POST /people", "/people/:id/role", "POST /actuals/discard"],
    refused: [
      (visitor, "/* except /login /logout /password /healthz"),
      (planner, "PUT /policy"),
      (planner, "POST /adjustments/:id/sign"),
      (
        author,
        "POST PUT /* except /login /logout /password /adjustments /adjustments/:id/withdraw"
          + " /adjustments/:id/revisions",
      ),
    ],
  }
}

test "each role is kept to its own routes" {
  set_time_limit(5m)
  access_test.run(with_server, set_up, [:shared("/*")])
}

test "no sequence of requests breaks a rule or gets a 500" (seed: request_search.Seed) {
  set_time_limit(5m)

  // The search does send this route requests, but can't guess a password to make one succeed.
  request_search.run(with_server, seed, set_up, except: ["POST /password"])
}

// Each of these has its own idempotency key, so that it can be sent again.
fn approve_and_report(center: Center, id: Str) -> List<Reply> {
  tasks.map_index(2, index => {
    client = center.pat.with_header("idempotency-key", "key-{index}")
    if index == 0 { return client.post("/adjustments/{id}/approve", `{}`) }
    client.put("/actuals", counts("09T09:00", [110]))
  })
}

// This runs many times, with a crash, a power loss or a disk fault at each point in turn.
test "whatever fails, what was acknowledged is kept, and a retry applies and scores once" {
  set_time_limit(5m)
  with_center(center => {
    scored = center.ann.post("/adjustments", proposal("bill-run", 40))
    expect decide(center.pat, "approve", scored.text_at("id")) == "applied"
    record = "/people/{scored.text_at("authors.0")}/record"
    wait(9 * day)
    expect center.pat.put("/baseline", counts("23T09:00", [100])).status() == 204
    id = propose(center.bo, "bill-run", 5, "23T09:00", "23T09:30")
    forecast = "/forecast?from={at("23T09:00")}&to={at("23T09:30")}"

    replies = simulate(() => approve_and_report(center, id))
    if replies[0].end is :status(200) { expect column(center.bo.get(forecast), "calls") == ["105"] }
    if replies[1].end is :status(204) { expect center.ann.get(record).int_at("gain") == 10 }

    expect approve_and_report(center, id).map(reply => reply.status()) == [200, 204]
    expect column(center.bo.get(forecast), "calls") == ["105"]
    expect center.ann.get(record).int_at("gain") == 10
  })
}
