// Tests of every route at once. Those of one feature are beside its routes.
import server/access_test { Customer }
import server/request_search
import server/scenarios
import ./scene { at, counts, decide, hire, logged_in, merging, propose, rule_on, with_server }

with scenarios

// The access test sets up two customers on one server. Here they're colleagues, who share it all.
fn set_up(name: Str) -> Customer {
  admin = logged_in("root")
  manager = hire(admin, "{name}-manager", :manager).client
  planner = hire(admin, "{name}-planner", :planner).client
  author = hire(admin, "{name}-author", :author).client
  visitor = hire(admin, "{name}-visitor", :visitor).client
  expect planner.post("/causes", "\{\"name\":\"{name}\"}").status() == 201
  expect planner.put("/baseline", counts("09T09:00", [100, 100, 100, 100])).status() == 204
  expect author.get("/forecast?from={at("09T09:00")}&to={at("09T11:00")}").status() == 200
  expect decide(author, "withdraw", propose(author, name, 8)) == "withdrawn"
  expect decide(planner, "reject", propose(author, name, 8)) == "rejected"
  canceled = propose(author, name, 200)
  expect decide(planner, "approve", canceled) == "awaiting_manager"
  expect decide(manager, "sign", canceled) == "applied"
  expect decide(manager, "cancel", canceled) == "canceled"
  large = propose(author, name, 200)
  expect decide(planner, "approve", large) == "awaiting_manager"
  expect decide(manager, "sign", large) == "applied"
  expect rule_on(planner, propose(author, name, 8), large).status() == 201
  expect merging(planner, [large, propose(author, name, 8)], 200).status() == 201
  expect planner.put("/actuals", counts("01T08:00", [90])).status() == 204
  passwords = "\{\"old_password\":\"{name}-spare password\",\"password\":\"a better one\"}"
  expect hire(admin, "{name}-spare", :author).client.post("/password", passwords).status() == 200
  Customer {
    people: [manager, planner, author, visitor],
    staff: [admin],
    staff_only: ["/people/:id/role"],
    refused: [
      (visitor, "/* except /join /login /logout /password /healthz"),
      (planner, "PUT /policy"),
      (planner, "POST /adjustments/:id/sign"),
      (
        author,
        "POST PUT /* except /join /login /logout /password /adjustments /adjustments/:id/withdraw",
      ),
    ],
  }
}

test "each role is kept to its own routes" {
  set_time_limit(5m)
  access_test.run(with_server, set_up, [:shared("/*")])
}

test "no sequence of requests breaks a rule or gets a 500" (seed: request_search.Seed) {
  set_time_limit(5m)

  // The search does send this route requests, but can't guess a password to make one succeed.
  request_search.run(with_server, seed, set_up, except: ["POST /password"])
}
