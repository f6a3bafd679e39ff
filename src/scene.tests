// Helpers for tests that run the real server on a simulated network, disk and clock. A scene begins
// on Monday 2027-03-01, just after 09:00 UTC.
import json
import server/scenarios { Reply, TestClient, anonymous, as_user }
import ./access { Role }
import ./main

pub fn with_server(scene: fn()) {
  scenarios.run(main.main, settings: ["ADMIN_NAME=root", "ADMIN_PASSWORD=root password"], scene)
}

fn credentials(name: Str) -> Text { "name={name}&password={name}+password" }

pub fn logged_in(name: Str) -> TestClient {
  as_user(name).with_login(anonymous().post("/login", credentials(name), :form))
}

pub data Person { id: Text, client: TestClient }

pub fn hire(admin: TestClient, name: Str, role: Role) -> Person {
  id = admin.post("/people", credentials(name), :form).text_at("id")
  expect admin.put("/people/{id}/role", "\{\"role\":\"{role}\"}").status() == 200
  Person { id, client: logged_in(name) }
}

// Ann and Bo are authors, Pat and Quinn are planners, and Meg is a manager.
pub data Center {
  ann: TestClient,
  bo: TestClient,
  pat: TestClient,
  quinn: TestClient,
  meg: TestClient,
}

// Sessions expire, so a test calls this again after it has let a month or more pass.
pub fn everyone_logged_in() -> Center {
  Center {
    ann: logged_in("ann"),
    bo: logged_in("bo"),
    pat: logged_in("pat"),
    quinn: logged_in("quinn"),
    meg: logged_in("meg"),
  }
}

// The causes are "bill-run", "price-rise" and "outage". On Tuesday the 9th, the half hours from
// 09:00 have a baseline of 100 calls each, which need 21 agents.
pub fn with_center(half_hours: Size = 4, scene: fn(Center)) {
  with_server(() => {
    admin = logged_in("root")
    center = Center {
      ann: hire(admin, "ann", :author).client,
      bo: hire(admin, "bo", :author).client,
      pat: hire(admin, "pat", :planner).client,
      quinn: hire(admin, "quinn", :planner).client,
      meg: hire(admin, "meg", :manager).client,
    }

    for name in ["bill-run", "price-rise", "outage"] {
      expect center.pat.post("/causes", json.object().put("name", name).finish()).status() == 201
    }

    baseline = counts("09T09:00", List.filled(half_hours, 100))
    expect center.pat.put("/baseline", baseline).status() == 204
    scene(center)
  })
}

// The scene is also given the id of Ann's calls for "bill-run" from 09:00 to 11:00, which are
// applied.
pub fn with_bill_run(calls: Int = 40, half_hours: Size = 4, scene: fn(Center, Text)) {
  with_center(half_hours, center => {
    id = propose(center.ann, "bill-run", calls)
    expect decide(center.pat, "approve", id) == "applied"
    scene(center, id)
  })
}

// A time in March 2027, from its day and time, as in "09T14:30". Others have their month too.
pub fn at(time: Str) -> Text {
  if time.has('-') { "2027-{time}:00Z" } else { "2027-03-{time}:00Z" }
}

pub fn counts(from: Str, calls: [Int]) -> Text {
  json.object().put("from", at(from)).put("calls", copy calls).finish()
}

// One field of each of a reply's intervals, as JSON.
pub fn column(reply: Reply, field: Str) -> List<Text> {
  List.filled_by(
    reply.int_at("intervals.size"),
    index => reply.json_at("intervals.{index}.{field}"),
  )
}

pub fn proposal(cause: Str, calls: Int, from: Str = "09T09:00", to: Str = "09T11:00") -> Text {
  json.object()
    .put("cause", cause)
    .put("calls", calls)
    .put("from", at(from))
    .put("to", at(to))
    .finish()
}

// Returns the new adjustment's id.
pub fn propose(
  author: TestClient,
  cause: Str,
  calls: Int,
  from: Str = "09T09:00",
  to: Str = "09T11:00",
) -> Text {
  author.post("/adjustments", proposal(cause, calls, from, to)).text_at("id")
}

// Returns the adjustment's new status, or the code that the request was refused with.
pub fn outcome(reply: Reply) -> Text {
  reply.text_at(if reply.status() < 400 { "status" } else { "error" })
}

pub fn decide(person: TestClient, action: Str, id: Str) -> Text {
  outcome(person.post("/adjustments/{id}/{action}", `{"note":"as discussed"}`))
}

pub fn Center.approve_and_sign(self, id: Str) {
  expect decide(@pat, "approve", id) == "awaiting_manager"
  expect decide(@meg, "sign", id) == "applied"
}

pub fn Center.show(self, id: Str) -> Reply { @ann.get("/adjustments/{id}") }

// Reports the counts for the half hours from Tuesday at 09:00, which have to be accepted.
pub fn report(planner: TestClient, calls: [Int]) {
  expect planner.put("/actuals", counts("09T09:00", calls)).status() == 204
}

// The forecast for Tuesday's four half hours, or another of their fields.
pub fn Center.tuesday(self, field: Str = "calls") -> List<Text> {
  column(@ann.get("/forecast?from={at("09T09:00")}&to={at("09T11:00")}"), field)
}

pub fn id_of(center: Center, name: Str) -> Text {
  people = center.meg.get("/people")
  for index in 0..people.int_at("items.size") {
    if people.text_at("items.{index}.name") == name { return people.text_at("items.{index}.id") }
  }

  panic("nobody has that name")
}

pub fn record(center: Center, name: Str) -> Reply {
  center.meg.get("/people/{id_of(center, name)}/record")
}

// Their `intervals`, `error_with`, `error_without`, `gain` and `limit`.
pub fn totals(center: Center, name: Str) -> List<Int> {
  shown = record(center, name)
  ["intervals", "error_with", "error_without", "gain", "limit"].map(field => shown.int_at(field))
}

pub fn rule_on(planner: TestClient, id: Str, other_id: Str, note: Str = "two mailings") -> Reply {
  ruling = json.object().put("distinct_from", other_id).put("note", note).finish()
  planner.post("/adjustments/{id}/rulings", ruling)
}

pub fn merging(planner: TestClient, ids: List<Text>, calls: Int) -> Reply {
  planner.post(
    "/merges",
    json.object().put("adjustments", ids).put("calls", calls).put("note", "one rush").finish(),
  )
}

pub fn revising(person: TestClient, id: Str, from: Str, calls: Int, to: Str? = none) -> Reply {
  var body = json.object().put("from", at(from)).put("calls", calls).put("note", "plans changed")
  if to is some(end) { body = body.put("to", at(end)) }
  person.post("/adjustments/{id}/revisions", body.finish())
}

pub fn correcting(planner: TestClient, id: Str, old_cause: Str, new_cause: Str) -> Reply {
  body = json.object().put("old", old_cause).put("new", new_cause).finish()
  planner.post("/adjustments/{id}/corrections", body)
}

pub fn discarding(admin: TestClient) -> Reply { admin.post("/actuals/discard", `{}`) }

// The longest period, of 31 days, ends with the half hour at 08:30 on April 9th.
pub const month_ends = "04-09T09:00"
pub const last_half_hour = "04-09T08:30"

// Gives that whole period a baseline of 100 calls in each half hour.
pub fn Center.load_month(self) {
  expect @pat.put("/baseline", counts("09T09:00", List.filled(31 * 48, 100))).status() == 204
}

// Proposes the same calls in each of its half hours, and returns the new adjustment's id.
pub fn propose_month(author: TestClient, cause: Str, calls_each: Int) -> Text {
  propose(author, cause, calls_each * 31 * 48, to: month_ends)
}
