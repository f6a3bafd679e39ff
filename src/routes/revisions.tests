import tasks
import server/scenarios { day, power_loss, start, wait }
import /src/scene {
  Center, at, column, counts, decide, everyone_logged_in, last_half_hour, merging, outcome, propose,
  propose_month, report, revising, rule_on, totals, with_bill_run, with_center,
}

with scenarios

fn wait_until_ten_past_nine() { wait(8 * day + 10m) }

// The forecast for Tuesday's six half hours from 09:00.
fn Center.morning(self) -> Text {
  column(@ann.get("/forecast?from={at("09T09:00")}&to={at("09T12:00")}"), "calls").join(" ")
}

test "a revision is pending, with the old start, authors and causes" {
  with_bill_run(half_hours: 6, (center, id) => {
    wait_until_ten_past_nine()
    revision = revising(center.pat, id, "09T10:00", 6)
    expect revision.status() == 201 and outcome(revision) == "pending"
    for field in ["from", "to", "authors", "causes"] {
      expect revision.json_at(field) == center.show(id).json_at(field)
    }

    expect revision.json_at("replaces") == "[\"{id}\"]" and revision.int_at("calls") == 26
    expect revision.text_at("changes_from") == at("09T10:00")
    expect revision.text_at("submission.note") == "plans changed"
    expect not center.show(id).contains("changes_from")

    expect decide(center.ann, "withdraw", revision.text_at("id")) == "not_yours"
    expect decide(center.pat, "withdraw", revision.text_at("id")) == "withdrawn"
    expect outcome(center.show(id)) == "applied"
  })
}

test "a revision that's someone else's, badly placed or too late is refused" {
  with_bill_run(half_hours: 6, (center, id) => {
    expect revising(center.bo, id, "09T10:00", 5).status() == 403
    expect outcome(revising(center.bo, id, "09T10:00", 5)) == "not_yours"
    for refused in [
      revising(center.ann, id, "09T10:00", -5),
      revising(center.ann, id, "09T09:00", 0),
      revising(center.ann, id, "09T11:00", 0),
      revising(center.ann, id, "09T10:00", 0, "09T11:00"),
      revising(center.ann, id, "09T08:30", 5),
      revising(center.ann, id, "09T11:30", 5, "09T12:00"),
      revising(center.pat, id, "09T10:00", 5, "09T10:30"),
      revising(center.pat, id, "09T10:00", 20),
      revising(center.pat, id, "09T10:00", -5),
    ] {
      expect refused.status() == 409 and outcome(refused) == "bad_revision"
    }

    expect outcome(revising(center.ann, id, "09T10:00", 5, "09T12:30")) == "no_baseline"
    for refused in [
      revising(center.ann, id, "09T10:00", 5, "09T10:00"),
      revising(center.ann, id, "09T11:00", 5),
      revising(center.ann, id, "09T11:00", 5, "04-09T09:30"),
    ] {
      expect refused.status() == 400 and outcome(refused) == "bad_period"
    }

    expect revising(center.ann, id, "09T10:10", 5).status() == 400
    expect revising(center.ann, "nothing", "09T10:00", 5).status() == 404
    expect outcome(revising(center.ann, propose(center.ann, "outage", 8), "09T10:00", 5))
      == "wrong_status"

    wait_until_ten_past_nine()
    expect outcome(revising(center.ann, id, "09T09:00", 5)) == "frozen"
  })
}

test "a planner who is one of several authors can't revise it" {
  with_bill_run(half_hours: 6, (center, id) => {
    merged = merging(center.pat, [id, propose(center.quinn, "bill-run", 8)], 40).text_at("id")
    expect decide(center.pat, "approve", merged) == "applied"
    expect outcome(revising(center.quinn, merged, "09T10:00", 5)) == "not_yours"
  })
}

test "a revision can't be merged until it's applied" {
  with_bill_run(half_hours: 6, (center, id) => {
    revision = revising(center.ann, id, "09T10:00", 5).text_at("id")
    expect outcome(merging(center.pat, [revision, propose(center.bo, "bill-run", 8)], 8))
      == "bad_merge"
  })
}

test "a revision's total may be more than one request can ask for" {
  with_bill_run(half_hours: 6, (center, id) => {
    revision = revising(center.ann, id, "09T10:00", 148_800_000)
    expect revision.int_at("calls") == 148_800_020
    expect decide(center.pat, "approve", revision.text_at("id")) == "out_of_range"
  })
}

test "an adjustment that's under way is ended early" {
  with_bill_run(half_hours: 6, (center, id) => {
    wait_until_ten_past_nine()
    asked = revising(center.ann, id, "09T10:00", 0)
    expect outcome(asked) == "pending" and asked.int_at("calls") == 20
    expect ["from", "to", "changes_from"].map(field => asked.text_at(field))
      == [at("09T09:00"), at("09T10:00"), at("09T10:00")]
    expect asked.json_at("is_frozen") == "false"

    revision = asked.text_at("id")
    expect decide(center.pat, "approve", revision) == "awaiting_manager"
    expect center.show(revision).int_at("assessment.agents_moved") == 2
    expect center.show(revision).json_at("assessment.is_late") == "true"
    expect center.morning() == "110 110 110 110 100 100"

    expect decide(center.meg, "sign", revision) == "applied"
    expect outcome(center.show(id)) == "revised"
    expect center.show(id).text_at("revised_into") == revision
    expect center.ann.get("/adjustments?status=revised").text_at("items.0.id") == id
    expect center.morning() == "110 110 100 100 100 100"
    expect decide(center.meg, "cancel", revision) == "frozen"

    wait(9 * day)
    report(center.pat, [110, 110, 100, 100])
    expect totals(center, "ann") == [2, 0, 20, 20, 3]
  })
}

test "an extension follows the current baseline, and canceling it brings nothing back" {
  with_bill_run(half_hours: 6, (center, id) => {
    expect center.pat.put("/baseline", counts("09T11:00", [200, 200])).status() == 204
    revision = revising(center.ann, id, "09T10:00", 30, "09T12:00")
    expect revision.int_at("calls") == 50
    expect decide(center.pat, "approve", revision.text_at("id")) == "applied"
    expect center.morning() == "110 110 105 105 210 210"

    expect decide(center.pat, "cancel", revision.text_at("id")) == "canceled"
    expect center.morning() == "100 100 100 100 200 200"
    expect outcome(center.show(id)) == "revised"
  })
}

test "a revision is measured by the half hours that it drops, and undoes a signature" {
  with_center(half_hours: 6, center => {
    id = propose(center.ann, "bill-run", 400)
    center.approve_and_sign(id)
    revision = revising(center.ann, id, "09T10:30", 0).text_at("id")
    expect decide(center.pat, "approve", revision) == "awaiting_manager"
    expect center.show(revision).json_at("assessment")
      == `{"agents_moved":18,"limit":3,"is_large":true,"is_late":false,"undoes_signature":true}`
    expect decide(center.meg, "sign", revision) == "applied"
    expect center.morning() == "200 200 200 100 100 100"

    // One call is neither large nor late, but that revision is signed too.
    center.approve_and_sign(revising(center.ann, revision, "09T10:30", 1, "09T11:00").text_at("id"))
    expect center.morning() == "200 200 200 101 100 100"
  })
}

test "a revision waits until its changes begin, or the old one stops being applied" {
  with_bill_run(half_hours: 6, (center, id) => {
    ids = ["09T09:30", "09T10:00", "09T10:30"].map(from => {
      revising(center.ann, id, from, 0).text_at("id")
    })

    wait(8 * day + 40m)
    expect center.show(ids[0]).json_at("is_frozen") == "true"
    expect decide(center.pat, "approve", ids[0]) == "frozen"
    center.approve_and_sign(ids[1])
    expect decide(center.pat, "approve", ids[2]) == "wrong_status"
    expect outcome(revising(center.ann, id, "09T10:30", 0)) == "wrong_status"
    expect decide(center.pat, "reject", ids[2]) == "rejected"
  })
}

test "a revision that's approved in time can't be signed once its changes have begun" {
  with_bill_run(half_hours: 6, (center, id) => {
    wait_until_ten_past_nine()
    revision = revising(center.ann, id, "09T09:30", 0).text_at("id")
    expect decide(center.pat, "approve", revision) == "awaiting_manager"
    wait(20m)
    expect decide(center.meg, "sign", revision) == "frozen"
  })
}

test "lateness is judged where the changes begin" {
  with_bill_run(half_hours: 6, (center, id) => {
    policy = center.meg.get("/policy").body.replace(`"notice_hours":48`, `"notice_hours":1`)
    expect center.meg.put("/policy", policy).status() == 200
    wait_until_ten_past_nine()
    revision = revising(center.ann, id, "09T10:30", 5).text_at("id")
    expect decide(center.pat, "approve", revision) == "applied"
    applied = center.show(revision)
    expect applied.json_at("assessment.is_late") == "false" and applied.int_at("calls") == 35
    expect applied.json_at("is_frozen") == "true"
    expect center.morning() == "110 110 110 105 100 100"
  })
}

test "a planner's cut follows the old shares, whichever way they go" {
  with_center(half_hours: 6, center => {
    id = propose(center.ann, "bill-run", -40)
    expect decide(center.pat, "approve", id) == "applied"
    expect center.pat.put("/baseline", counts("09T10:30", [300])).status() == 204
    expect outcome(revising(center.pat, id, "09T10:00", -21)) == "bad_revision"
    revision = revising(center.pat, id, "09T10:00", -16).text_at("id")
    expect decide(center.pat, "approve", revision) == "applied"
    expect center.morning() == "90 90 92 292 100 100"
  })
}

test "a half hour that's dropped can't be left below 0" {
  with_bill_run(half_hours: 6, (center, id) => {
    center.approve_and_sign(propose(center.bo, "outage", -105, from: "09T10:30"))
    revision = revising(center.ann, id, "09T10:00", 0).text_at("id")
    expect decide(center.pat, "approve", revision) == "out_of_range"
  })
}

test "a planner revises their own adjustment as its author, and can't approve that" {
  with_center(half_hours: 6, center => {
    id = propose(center.quinn, "bill-run", 8)
    expect decide(center.pat, "approve", id) == "applied"
    revision = revising(center.quinn, id, "09T09:00", 12, "09T10:00").text_at("id")
    expect decide(center.quinn, "approve", revision) == "own_adjustment"
    expect decide(center.pat, "approve", revision) == "applied"
    expect center.morning() == "106 106 100 100 100 100"
  })
}

test "a planner may reject a manager's cut of their own adjustment" {
  with_center(center => {
    id = propose(center.quinn, "bill-run", 400)
    center.approve_and_sign(id)
    cut = revising(center.meg, id, "09T10:00", 0).text_at("id")
    expect decide(center.pat, "approve", cut) == "awaiting_manager"
    expect decide(center.quinn, "reject", cut) == "rejected"
    expect decide(center.meg, "sign", cut) == "wrong_status"
    expect outcome(center.show(id)) == "applied"
    expect center.tuesday() == ["200", "200", "200", "200"]
  })
}

test "of two revisions, a merge and a cancellation at once, just one takes effect" {
  with_bill_run(half_hours: 6, (center, id) => {
    steps = [
      ("approve", revising(center.ann, id, "09T10:00", 0).text_at("id"), "110 110 100 100"),
      ("approve", revising(center.pat, id, "09T10:00", 8).text_at("id"), "110 110 104 104"),
      (
        "approve",
        merging(center.pat, [id, propose(center.bo, "bill-run", 8)], 48).text_at("id"),
        "112 112 112 112",
      ),
      ("cancel", id, "100 100 100 100"),
    ]
    outcomes = simulate(only: [], () => tasks.map_index(steps.size, index => {
      decide(if index % 2 == 0 { center.pat } else { center.quinn }, steps[index].0, steps[index].1)
    }))

    expect outcomes.count(it => it == "wrong_status") == 3
    expect outcomes.find_where(it => it != "wrong_status") is some(winner)
      and center.tuesday().join(" ") == steps[winner].2
  })
}

test "a waiting revision's review covers the old period and the new" {
  with_bill_run(half_hours: 6, (center, id) => {
    wait_until_ten_past_nine()
    ending = revising(center.ann, id, "09T10:00", 0).text_at("id")
    review = center.pat.get("/adjustments/{ending}/review")
    expect column(review, "share") == ["10", "10", "0", "0"]
    expect column(review, "after.calls") == ["110", "110", "100", "100"]
    expect column(review, "combined.calls") == ["110", "110", "110", "110"]
    expect review.int_at("overlaps.size") == 1 and review.text_at("overlaps.0.id") == id
    expect review.json_at("overlaps.0.needs_ruling") == "false"

    longer = revising(center.ann, id, "09T11:00", 6, "09T12:00").text_at("id")
    rivals = center.pat.get("/adjustments/{longer}/review")
    expect column(rivals, "share") == ["10", "10", "10", "10", "3", "3"]
    expect rivals.text_at("overlaps.1.id") == ending
    expect rivals.json_at("overlaps.1.needs_ruling") == "false"

    center.approve_and_sign(ending)
    expect column(center.pat.get("/adjustments/{ending}/review"), "share") == ["10", "10"]
    expect outcome(center.pat.get("/adjustments/{longer}/review")) == "wrong_status"
  })
}

test "a review finds a revision whose changes begin a month later, until they do" {
  with_center(center => {
    center.load_month()
    id = propose_month(center.ann, "bill-run", 5)
    expect decide(center.pat, "approve", id) == "applied"
    revision = revising(center.ann, id, last_half_hour, 7).text_at("id")
    first = propose(center.bo, "outage", 1, to: "09T09:30")
    expect center.pat.get("/adjustments/{first}/review").text_at("overlaps.1.id") == revision

    wait(39 * day - 1h)
    pat = everyone_logged_in().pat
    expect pat.get("/adjustments/{id}/review").text_at("overlaps.0.id") == revision
    wait(30m)
    expect pat.get("/adjustments/{id}/review").json_at("overlaps") == "[]"
    expect outcome(pat.get("/adjustments/{revision}/review")) == "frozen"
  })
}

test "in a planner's cut of a merge, each author has asked for no more than before" {
  with_center(half_hours: 6, center => {
    ids = [
      propose(center.ann, "bill-run", 400),
      propose(center.bo, "bill-run", 20, from: "09T10:30"),
    ]
    merged = merging(center.pat, copy ids, 420).text_at("id")
    center.approve_and_sign(merged)
    wait_until_ten_past_nine()
    expect outcome(revising(center.ann, merged, "09T10:00", 110)) == "not_yours"
    expect outcome(revising(center.pat, merged, "09T10:00", 220)) == "bad_revision"
    cut = revising(center.pat, merged, "09T10:00", 110)
    expect cut.int_at("calls") == 310
    center.approve_and_sign(cut.text_at("id"))
    expect center.morning() == "200 200 150 160 100 100"

    wait(9 * day)
    report(center.pat, [200, 200, 150, 160, 100, 100])
    expect totals(center, "ann") == [4, 0, 310, 310, 6]
    expect totals(center, "bo") == [1, 0, 20, 20, 3]
  })
}

test "a later merge goes by what was asked for in a revision" {
  with_bill_run(half_hours: 6, (center, id) => {
    (person, calls) = if each(true, false) { (center.ann, 30) } else { (center.pat, 4) }
    revision = revising(person, id, "09T10:00", calls).text_at("id")
    expect decide(center.pat, "approve", revision) == "applied"
    merged = merging(center.pat, [revision, propose(center.bo, "bill-run", 80)], 100 + calls)
    center.approve_and_sign(merged.text_at("id"))
    wait(9 * day)
    report(center.pat, [200, 200, 200, 200])
    expect totals(center, "ann")[3] == 20 + calls and totals(center, "bo")[3] == 80
  })
}

test "a revision leaves a counted half hour's score alone, and it can still be corrected" {
  with_bill_run(half_hours: 6, (center, id) => {
    wait(8 * day + 40m)
    expect center.pat.put("/actuals", counts("09T09:00", [108])).status() == 204
    center.approve_and_sign(revising(center.ann, id, "09T10:00", 200).text_at("id"))
    expect totals(center, "ann") == [1, 2, 8, 6, 3]

    power_loss()
    start([])
    wait(9 * day)
    report(center.pat, [110, 110, 200])
    expect totals(center, "ann") == [3, 0, 120, 120, 4]
  })
}

test "a ruling covers the revisions of both, and a new duplicate needs its own" {
  with_bill_run(half_hours: 6, (center, id) => {
    first = propose(center.bo, "bill-run", 8)
    second = propose(center.bo, "bill-run", 8, "09T11:00", "09T12:00")
    expect rule_on(center.pat, first, id).status() == 201
    for by_bo in [first, second] { expect decide(center.pat, "approve", by_bo) == "applied" }

    anns = revising(center.ann, id, "09T10:00", 10).text_at("id")
    expect decide(center.pat, "approve", anns) == "applied"
    bos = revising(center.bo, first, "09T10:00", 2).text_at("id")
    expect decide(center.pat, "approve", bos) == "applied"
    expect center.morning() == "112 112 106 106 104 104"
    expect outcome(rule_on(center.pat, anns, bos)) == "already_ruled"

    longer = revising(center.ann, anns, "09T11:00", 10, "09T12:00").text_at("id")
    review = center.pat.get("/adjustments/{longer}/review")
    expect [0, 1, 2].map(index => review.json_at("overlaps.{index}.needs_ruling"))
      == ["false", "false", "true"]
    expect review.text_at("overlaps.1.ruling.note") == "two mailings"
    expect decide(center.pat, "approve", longer) == "duplicate"
    expect rule_on(center.pat, longer, second).status() == 201
    expect decide(center.pat, "approve", longer) == "applied"
    expect center.show(longer).int_at("calls") == 40
    expect center.morning() == "112 112 106 106 109 109"
  })
}

test "a ruling on one half hour still covers a revision that shares four" {
  with_center(center => {
    anns = propose(center.ann, "bill-run", 4, to: "09T09:30")
    expect decide(center.pat, "approve", anns) == "applied"
    bos = propose(center.bo, "bill-run", 16)
    expect rule_on(center.pat, bos, anns).status() == 201
    expect decide(center.pat, "approve", bos) == "applied"
    expect center.tuesday() == ["108", "104", "104", "104"]

    longer = revising(center.ann, anns, "09T09:00", 16, "09T11:00").text_at("id")
    expect decide(center.pat, "approve", longer) == "applied"
    expect center.tuesday() == ["108", "108", "108", "108"]
  })
}

test "a ruling passes from an original to its waiting revisions, and not the other way" {
  with_bill_run(half_hours: 6, (center, id) => {
    twin = propose(center.bo, "bill-run", 8)
    ids = [4, 6].map(calls => revising(center.ann, id, "09T10:00", calls).text_at("id"))
    expect rule_on(center.pat, ids[0], twin).status() == 201
    expect decide(center.pat, "approve", twin) == "duplicate"
    review = center.pat.get("/adjustments/{twin}/review")
    expect [0, 1, 2].map(index => review.json_at("overlaps.{index}.needs_ruling"))
      == ["true", "false", "true"]

    expect rule_on(center.pat, id, twin).status() == 201
    for next in [twin, ids[1]] { expect decide(center.pat, "approve", next) == "applied" }
  })
}

test "a merge of a revision inherits no ruling" {
  with_bill_run(half_hours: 6, (center, id) => {
    twin = propose(center.bo, "bill-run", 8)
    expect rule_on(center.pat, id, twin).status() == 201
    revision = revising(center.ann, id, "09T10:00", 4).text_at("id")
    for next in [twin, revision] { expect decide(center.pat, "approve", next) == "applied" }
    merged = merging(center.pat, [revision, propose(center.bo, "outage", 4)], 24).text_at("id")
    expect decide(center.pat, "approve", merged) == "duplicate"
  })
}

test "nobody has a part in a share that goes against what they asked for" {
  with_bill_run(half_hours: 6, (center, id) => {
    // Ann has asked for 11 calls at 09:00, and is left with none, so she may then go either way.
    merged = merging(center.pat, [id, propose(center.ann, "bill-run", 4)], 1).text_at("id")
    expect decide(center.pat, "approve", merged) == "applied"
    ended = revising(center.ann, merged, "09T10:00", 0)
    expect ended.int_at("calls") == 0
    expect decide(center.pat, "approve", ended.text_at("id")) == "applied"
    turned = revising(center.ann, ended.text_at("id"), "09T09:30", -1).text_at("id")
    expect decide(center.pat, "approve", turned) == "applied"

    with_bos = merging(center.pat, [turned, propose(center.bo, "bill-run", -32)], -33).text_at("id")
    expect decide(center.pat, "approve", with_bos) == "applied"
    expect center.morning() == "92 91 92 92 100 100"
    wait(9 * day)
    report(center.pat, [92, 91])
    expect totals(center, "ann") == [1, 0, 1, 1, 3]
  })
}

test "a month's campaign is cut on its last day, and then scored whole" {
  with_center(center => {
    center.load_month()
    id = propose_month(center.ann, "bill-run", 5)
    expect decide(center.pat, "approve", id) == "applied"

    wait(39 * day - 1h)
    later = everyone_logged_in()
    later.approve_and_sign(revising(later.pat, id, last_half_hour, 2).text_at("id"))
    wait(9 * day)
    report(later.pat, List.filled(31 * 48, 105))
    expect totals(later, "ann") == [1_488, 3, 7_440, 7_437, 20]
  })
}
