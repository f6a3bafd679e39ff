import server/scenarios { Reply, day, wait }
import /src/scene {
  Center, at, column, counts, decide, merging, month_ends, outcome, propose, propose_month,
  revising, with_center,
}

with scenarios

// Tuesday's six half hours from 09:00 have a baseline of 100 calls each.
fn with_morning(scene: fn(Center)) {
  with_center(center => {
    expect center.pat.put("/baseline", counts("09T11:00", [100, 100])).status() == 204
    scene(center)
  })
}

// The scene is also given the id of Ann's 40 calls for 09:00 to 11:00, which are applied.
fn with_campaign(scene: fn(Center, Text)) {
  with_morning(center => {
    id = propose(center.ann, "sale", 40)
    expect decide(center.pat, "approve", id) == "applied"
    scene(center, id)
  })
}

fn wait_until_ten_past_nine() { wait(8 * day + 10m) }

fn Center.show(self, id: Str) -> Reply { @ann.get("/adjustments/{id}") }

fn Center.approve_and_sign(self, id: Str) {
  expect decide(@pat, "approve", id) == "awaiting_manager"
  expect decide(@meg, "sign", id) == "applied"
}

test "a revision is pending, with the old start, authors and causes" {
  with_campaign((center, id) => {
    wait_until_ten_past_nine()
    revision = revising(center.pat, id, "09T10:00", 6)
    expect revision.status() == 201 and outcome(revision) == "pending"
    for field in ["from", "to", "authors", "causes"] {
      expect revision.json_at(field) == center.show(id).json_at(field)
    }

    expect revision.json_at("replaces") == "[\"{id}\"]" and revision.int_at("calls") == 26
    expect revision.text_at("changes_from") == at("09T10:00")
    expect revision.text_at("submission.note") == "plans changed"
    expect not center.show(id).contains("changes_from")

    expect decide(center.ann, "withdraw", revision.text_at("id")) == "not_yours"
    expect decide(center.pat, "withdraw", revision.text_at("id")) == "withdrawn"
    expect outcome(center.show(id)) == "applied"
  })
}

test "a revision that's someone else's, badly placed or too late is refused" {
  with_campaign((center, id) => {
    expect revising(center.bo, id, "09T10:00", 5).status() == 403
    expect outcome(revising(center.bo, id, "09T10:00", 5)) == "not_yours"
    for refused in [
      revising(center.ann, id, "09T10:00", -5),
      revising(center.ann, id, "09T09:00", 0),
      revising(center.ann, id, "09T11:00", 0),
      revising(center.ann, id, "09T10:00", 0, "09T11:00"),
      revising(center.ann, id, "09T08:30", 5),
      revising(center.ann, id, "09T11:30", 5, "09T12:00"),
      revising(center.pat, id, "09T10:00", 5, "09T10:30"),
      revising(center.pat, id, "09T10:00", 20),
      revising(center.pat, id, "09T10:00", -5),
    ] {
      expect refused.status() == 409 and outcome(refused) == "bad_revision"
    }

    expect outcome(revising(center.ann, id, "09T10:00", 5, "09T12:30")) == "no_baseline"
    for refused in [
      revising(center.ann, id, "09T10:00", 5, "09T10:00"),
      revising(center.ann, id, "09T11:00", 5),
      revising(center.ann, id, "09T11:00", 5, "04-09T09:30"),
    ] {
      expect refused.status() == 400 and outcome(refused) == "bad_period"
    }

    expect revising(center.ann, id, "09T10:10", 5).status() == 400
    expect revising(center.ann, "nothing", "09T10:00", 5).status() == 404
    expect outcome(revising(center.ann, propose(center.ann, "bills", 8), "09T10:00", 5))
      == "wrong_status"

    wait_until_ten_past_nine()
    expect outcome(revising(center.ann, id, "09T09:00", 5)) == "frozen"
  })
}

test "a planner who is one of several authors can't revise it" {
  with_campaign((center, id) => {
    merged = merging(center.pat, [id, propose(center.quinn, "sale", 8)], 40).text_at("id")
    expect decide(center.pat, "approve", merged) == "applied"
    expect outcome(revising(center.quinn, merged, "09T10:00", 5)) == "not_yours"
  })
}

test "a revision can't be merged until it's applied" {
  with_campaign((center, id) => {
    revision = revising(center.ann, id, "09T10:00", 5).text_at("id")
    expect outcome(merging(center.pat, [revision, propose(center.bo, "sale", 8)], 8)) == "bad_merge"
  })
}

test "a revision's total may be more than one request can ask for" {
  with_campaign((center, id) => {
    revision = revising(center.ann, id, "09T10:00", 148_800_000)
    expect revision.int_at("calls") == 148_800_020
    expect decide(center.pat, "approve", revision.text_at("id")) == "out_of_range"
  })
}
