import tasks
import server/scenarios { Reply, day, power_loss, start, wait }
import /src/scene {
  Center, correcting, decide, last_half_hour, merging, month_ends, outcome, propose, report,
  revising, rule_on, totals, with_bill_run, with_center,
}

with scenarios

fn expect_uncorrected(reply: Reply, causes: Str) {
  expect reply.json_at("causes") == causes and reply.json_at("corrections") == "[]"
}

test "a pending adjustment is corrected, and then approved" {
  with_center(center => {
    id = propose(center.ann, "bill-run", 40)
    expect_uncorrected(center.show(id), `["bill-run"]`)
    wait(1h)
    reply = center.pat.post(
      "/adjustments/{id}/corrections",
      `{"old":"bill-run","new":"price-rise","note":"wrong line"}`,
    )

    expect reply.status() == 200 and outcome(reply) == "pending" and reply.text_at("id") == id
    expect reply.json_at("causes") == `["price-rise"]` and reply.int_at("corrections.size") == 1
    expect ["old", "new", "note"].map(field => reply.text_at("corrections.0.{field}"))
      == ["bill-run", "price-rise", "wrong line"]
    expect reply.text_at("corrections.0.at").starts_with("2027-03-01T10:00:")

    expect decide(center.pat, "approve", id) == "applied"
    expect reply.text_at("corrections.0.by") == center.show(id).text_at("approval.by")
    expect center.tuesday() == ["110", "110", "110", "110"]
  })
}

test "corrections keep an approval and a signature, and outlast a restart" {
  with_center(center => {
    id = propose(center.ann, "bill-run", 400)
    expect decide(center.pat, "approve", id) == "awaiting_manager"
    expect outcome(correcting(center.pat, id, "bill-run", "outage")) == "awaiting_manager"
    expect decide(center.meg, "sign", id) == "applied"
    signed = center.show(id)
    corrected = correcting(center.pat, id, "outage", "price-rise")
    for field in [
      "status", "authors", "from", "to", "calls", "assessment", "approval", "signature",
    ] {
      expect corrected.json_at(field) == signed.json_at(field)
    }

    expect center.tuesday() == ["200", "200", "200", "200"]

    power_loss()
    start([])
    shown = center.show(id)
    expect shown.json_at("causes") == `["price-rise"]` and shown.int_at("corrections.size") == 2
    expect ["0.old", "0.new", "1.old", "1.new", "1.note"].map(
      it => shown.text_at("corrections.{it}")
    ) == ["bill-run", "outage", "outage", "price-rise", ""]
    expect center.ann.get("/adjustments").json_at("items.0") == shown.body
  })
}

test "correcting one that's been scored changes no record and no forecast" {
  with_bill_run((center, id) => {
    wait(9 * day)
    report(center.pat, [110; 4])
    expect totals(center, "ann") == [4, 0, 40, 40, 3]
    reply = correcting(center.pat, id, "bill-run", "outage")
    expect reply.status() == 200 and reply.json_at("is_frozen") == "true"
    expect totals(center, "ann") == [4, 0, 40, 40, 3]
    expect center.tuesday() == ["110", "110", "110", "110"]
  })
}

test "a merge's causes are corrected one at a time, and its sources keep theirs" {
  with_center(center => {
    ids = [propose(center.ann, "bill-run", 20), propose(center.bo, "price-rise", 20)]
    merged = merging(center.pat, copy ids, 40).text_at("id")
    expect decide(center.pat, "approve", merged) == "applied"
    expect correcting(center.pat, merged, "bill-run", "outage").json_at("causes")
      == `["outage","price-rise"]`
    expect correcting(center.pat, merged, "outage", "price-rise").json_at("causes")
      == `["price-rise"]`
    expect_uncorrected(center.show(ids[0]), `["bill-run"]`)
    expect outcome(correcting(center.pat, ids[0], "bill-run", "outage")) == "wrong_status"
  })
}

test "only a revision that's asked for afterward takes the corrected cause" {
  with_bill_run((center, id) => {
    first = revising(center.ann, id, "09T10:00", 10).text_at("id")
    expect outcome(correcting(center.pat, id, "bill-run", "outage")) == "applied"
    expect_uncorrected(revising(center.ann, id, "09T10:30", 5), `["outage"]`)
    expect_uncorrected(center.show(first), `["bill-run"]`)

    expect correcting(center.pat, first, "bill-run", "outage").json_at("causes") == `["outage"]`
    expect decide(center.pat, "approve", first) == "applied"
    expect center.tuesday() == ["110", "110", "105", "105"]
  })
}

test "only a merge that's asked for afterward takes the corrected cause" {
  with_bill_run((center, id) => {
    ids = [id, propose(center.bo, "price-rise", 8)]
    first = merging(center.pat, copy ids, 40).text_at("id")
    expect outcome(correcting(center.pat, id, "bill-run", "outage")) == "applied"
    expect_uncorrected(merging(center.pat, copy ids, 40), `["outage","price-rise"]`)
    expect decide(center.pat, "approve", first) == "cause_corrected"
    expect_uncorrected(center.show(first), `["bill-run","price-rise"]`)
    expect center.pat.get("/adjustments/{first}/review").status() == 200  // It's still waiting.
  })
}

test "an earlier revision isn't applied until it's corrected too" {
  with_bill_run(16, (center, id) => {
    revision = revising(center.ann, id, "09T10:30", 0).text_at("id")
    expect outcome(correcting(center.pat, id, "bill-run", "outage")) == "applied"
    refused = center.pat.post("/adjustments/{revision}/approve", `{}`)
    expect refused.status() == 409 and outcome(refused) == "cause_corrected"
    expect outcome(center.show(revision)) == "pending"
    expect center.tuesday() == ["104", "104", "104", "104"]

    expect outcome(correcting(center.pat, revision, "bill-run", "outage")) == "pending"
    expect decide(center.pat, "approve", revision) == "applied"
    expect center.tuesday() == ["104", "104", "104", "100"]
    expect decide(center.pat, "approve", propose(center.bo, "outage", 16)) == "duplicate"
  })
}

test "an earlier merge isn't signed until it's corrected too" {
  with_center(center => {
    ids = [propose(center.ann, "bill-run", 200), propose(center.bo, "price-rise", 200)]
    merged = merging(center.pat, copy ids, 400).text_at("id")
    expect decide(center.pat, "approve", merged) == "awaiting_manager"
    expect outcome(correcting(center.pat, ids[0], "bill-run", "outage")) == "pending"
    expect decide(center.meg, "sign", merged) == "cause_corrected"

    expect outcome(correcting(center.pat, merged, "bill-run", "outage")) == "awaiting_manager"
    expect decide(center.meg, "sign", merged) == "applied"
    expect center.tuesday() == ["200", "200", "200", "200"]
  })
}

test "a revision may drop its original's cause by a correction of its own" {
  with_bill_run(16, (center, id) => {
    other = propose(center.bo, "outage", 16)
    expect decide(center.pat, "approve", other) == "applied"
    revision = revising(center.bo, other, "09T10:00", 4).text_at("id")
    expect outcome(correcting(center.pat, revision, "outage", "bill-run")) == "pending"
    expect decide(center.pat, "approve", revision) == "duplicate"
    expect rule_on(center.pat, revision, id).status() == 201
    expect decide(center.pat, "approve", revision) == "applied"
    expect center.tuesday() == ["108", "108", "106", "106"]
  })
}

test "a correction gets the first refusal that applies, and changes nothing" {
  with_center(center => {
    id = propose(center.quinn, "bill-run", 40)
    expect correcting(center.pat, "nothing", "outage", "storm").status() == 404
    for (person, old_cause, new_cause, status, code) in [
      (center.ann, "bill-run", "outage", 403, "forbidden"),
      (center.quinn, "bill-run", "outage", 403, "own_adjustment"),
      (center.pat, "bill-run", "storm", 409, "unknown_cause"),
      (center.pat, "storm", "storm", 409, "unknown_cause"),
      (center.pat, "outage", "price-rise", 409, "bad_correction"),
      (center.pat, "storm", "price-rise", 409, "bad_correction"),
      (center.pat, "bill-run", "bill-run", 409, "bad_correction"),
    ] {
      refused = correcting(person, id, old_cause, new_cause)
      expect refused.status() == status and outcome(refused) == code
    }

    expect correcting(center.pat, id, "bill-run", "Not a name").status() == 400
    expect_uncorrected(center.show(id), `["bill-run"]`)

    expect decide(center.quinn, "withdraw", id) == "withdrawn"
    expect outcome(correcting(center.quinn, id, "bill-run", "outage")) == "own_adjustment"
    for new_cause in ["outage", "storm"] {
      refused = correcting(center.pat, id, "bill-run", new_cause)
      expect refused.status() == 409 and outcome(refused) == "wrong_status"
    }
  })
}

test "a planner can't correct away the cause that stands in the way of their own" {
  with_bill_run(16, (center, id) => {
    expect decide(center.pat, "approve", propose(center.quinn, "bill-run", 16)) == "duplicate"
    refused = correcting(center.quinn, id, "bill-run", "outage")
    expect refused.status() == 403 and outcome(refused) == "own_adjustment"
    expect_uncorrected(center.show(id), `["bill-run"]`)

    expect correcting(center.pat, id, "bill-run", "outage").status() == 200
    expect correcting(center.quinn, id, "outage", "price-rise").status() == 200
  })
}

test "nor once theirs is ruled on, applied or over, and that comes before the other refusals" {
  with_bill_run((center, id) => {
    theirs = propose(center.quinn, "bill-run", 2, from: "09T10:30")
    expect rule_on(center.pat, id, theirs).status() == 201
    expect outcome(correcting(center.quinn, id, "bill-run", "outage")) == "own_adjustment"
    expect decide(center.pat, "approve", theirs) == "applied"
    expect outcome(correcting(center.quinn, id, "bill-run", "storm")) == "own_adjustment"
    wait(9 * day)
    expect outcome(correcting(center.quinn, id, "bill-run", "outage")) == "own_adjustment"
  })
}

test "a planner who corrects first and submits afterward isn't stopped" {
  with_bill_run(16, (center, id) => {
    expect outcome(correcting(center.quinn, id, "bill-run", "outage")) == "applied"
    expect decide(center.pat, "approve", propose(center.quinn, "bill-run", 16)) == "applied"
    expect center.tuesday() == ["108", "108", "108", "108"]
    expect outcome(correcting(center.pat, id, "outage", "bill-run")) == "duplicate"
  })
}

test "one of theirs that's elsewhere, dropped or too late to apply doesn't stop a correction" {
  with_center(center => {
    id = propose(center.ann, "bill-run", 8, from: "09T10:00")
    _ = propose(center.quinn, "bill-run", 8, to: "09T10:00")
    expect decide(center.quinn, "withdraw", propose(center.quinn, "bill-run", 8)) == "withdrawn"
    _ = propose(center.quinn, "outage", 8)
    expect outcome(correcting(center.quinn, id, "bill-run", "outage")) == "pending"
    expect outcome(correcting(center.quinn, id, "outage", "bill-run")) == "own_adjustment"
    wait(8 * day)
    expect outcome(correcting(center.quinn, id, "outage", "bill-run")) == "pending"
  })
}

test "a waiting revision of theirs stops it, even where it only extends what's under way" {
  with_center(center => {
    center.load_month()
    id = propose(center.ann, "bill-run", 2, last_half_hour, month_ends)
    theirs = propose(center.quinn, "bill-run", 8)
    expect decide(center.pat, "approve", theirs) == "applied"
    wait(8 * day)
    expect revising(center.quinn, theirs, "09T10:00", 2_000, month_ends).status() == 201
    expect outcome(correcting(center.quinn, id, "bill-run", "outage")) == "own_adjustment"
  })
}

fn correct_ten_times(center: Center, id: Str) {
  for _ in 0..5 {
    expect correcting(center.pat, id, "bill-run", "price-rise").status() == 200
    expect correcting(center.pat, id, "price-rise", "bill-run").status() == 200
  }
}

test "an adjustment takes ten corrections, and no more" {
  with_center(center => {
    id = propose(center.ann, "bill-run", 16)
    correct_ten_times(center, id)
    refused = correcting(center.pat, id, "bill-run", "outage")
    expect refused.status() == 409 and outcome(refused) == "too_many"
    expect outcome(correcting(center.pat, id, "outage", "price-rise")) == "bad_correction"
    expect decide(center.pat, "approve", id) == "applied"
    expect center.show(id).int_at("corrections.size") == 10
  })
}

test "`too_many` comes before `duplicate`, and a revision starts afresh" {
  with_bill_run((center, id) => {
    correct_ten_times(center, id)
    expect decide(center.pat, "approve", propose(center.bo, "outage", 2)) == "applied"
    expect outcome(correcting(center.pat, id, "bill-run", "outage")) == "too_many"
    revision = revising(center.ann, id, "09T10:00", 10).text_at("id")
    expect outcome(correcting(center.pat, revision, "bill-run", "price-rise")) == "pending"
  })
}

test "a revision that needs a correction and has none left has to be asked for again" {
  with_bill_run(16, (center, id) => {
    stuck = revising(center.ann, id, "09T10:30", 0).text_at("id")
    correct_ten_times(center, stuck)
    expect outcome(correcting(center.pat, id, "bill-run", "outage")) == "applied"
    expect decide(center.pat, "approve", stuck) == "cause_corrected"
    expect outcome(correcting(center.pat, stuck, "bill-run", "outage")) == "too_many"
    expect outcome(center.show(stuck)) == "pending"

    again = revising(center.ann, id, "09T10:30", 0)
    expect again.json_at("causes") == `["outage"]`
    expect decide(center.pat, "approve", again.text_at("id")) == "applied"
    expect center.tuesday() == ["104", "104", "104", "100"]
  })
}

test "a correction can't leave two with the same cause and period applied, even once they're over" {
  with_bill_run((center, id) => {
    other = propose(center.bo, "outage", 2, from: "09T10:30")
    expect decide(center.pat, "approve", other) == "applied"
    if each(false, true) { wait(9 * day) }
    refused = correcting(center.pat, id, "bill-run", "outage")
    expect refused.status() == 409 and outcome(refused) == "duplicate"
    expect outcome(correcting(center.pat, id, "price-rise", "outage")) == "bad_correction"
    expect_uncorrected(center.show(id), `["bill-run"]`)
  })
}

test "a ruling still covers its pair, whatever they're corrected to" {
  with_bill_run((center, id) => {
    twin = propose(center.bo, "bill-run", 8)
    expect rule_on(center.pat, id, twin).status() == 201
    expect decide(center.pat, "approve", twin) == "applied"
    revision = revising(center.ann, id, "09T10:00", 10).text_at("id")
    expect decide(center.pat, "approve", revision) == "applied"
    for next in [twin, revision] {
      expect outcome(correcting(center.pat, next, "bill-run", "outage")) == "applied"
    }
  })
}

test "two that are applied come to share a cause by a ruling on a corrected revision" {
  with_bill_run((center, id) => {
    other = propose(center.bo, "outage", 8)
    expect decide(center.pat, "approve", other) == "applied"
    expect outcome(rule_on(center.pat, id, other)) == "not_duplicates"

    revision = revising(center.ann, id, "09T10:00", 20).text_at("id")
    expect outcome(correcting(center.pat, revision, "bill-run", "outage")) == "pending"
    expect decide(center.pat, "approve", revision) == "duplicate"
    expect rule_on(center.pat, revision, other).status() == 201
    expect decide(center.pat, "approve", revision) == "applied"
    expect center.tuesday() == ["112", "112", "112", "112"]
  })
}

test "reviews, approvals and signatures go by the corrected causes" {
  with_bill_run((center, id) => {
    (twin, large) = (propose(center.bo, "bill-run", 8), propose(center.bo, "outage", 400))
    expect decide(center.pat, "approve", twin) == "duplicate"
    expect decide(center.pat, "approve", large) == "awaiting_manager"
    expect outcome(correcting(center.pat, id, "bill-run", "outage")) == "applied"

    review = center.pat.get("/adjustments/{large}/review")
    expect review.json_at("overlaps.0.causes") == `["outage"]`
    expect review.json_at("overlaps.0.needs_ruling") == "true"
    expect decide(center.meg, "sign", large) == "duplicate"
    expect decide(center.pat, "approve", twin) == "applied"
  })
}

test "an earlier revision can't bring back a cause that another has since taken" {
  with_bill_run((center, id) => {
    revision = revising(center.ann, id, "09T10:00", 10).text_at("id")
    expect outcome(correcting(center.pat, id, "bill-run", "outage")) == "applied"
    expect decide(center.pat, "approve", propose(center.bo, "bill-run", 8)) == "applied"
    expect decide(center.pat, "approve", revision) == "cause_corrected"

    // Correcting it there and back gets past that refusal, but not past the next.
    expect outcome(correcting(center.pat, revision, "bill-run", "outage")) == "pending"
    expect outcome(correcting(center.pat, revision, "outage", "bill-run")) == "pending"
    expect decide(center.pat, "approve", revision) == "duplicate"
  })
}

test "a merge that has lost one source gets `wrong_status`, even if another was corrected" {
  with_bill_run((center, id) => {
    ids = [id, propose(center.bo, "price-rise", 8)]
    merged = merging(center.pat, copy ids, 40).text_at("id")
    expect outcome(correcting(center.pat, id, "bill-run", "outage")) == "applied"
    expect decide(center.bo, "withdraw", ids[1]) == "withdrawn"
    expect decide(center.pat, "approve", merged) == "wrong_status"
  })
}

test "of a correction and an earlier revision's approval at once, just one takes effect" {
  with_bill_run((center, id) => {
    revision = revising(center.ann, id, "09T10:30", 0).text_at("id")
    outcomes = simulate(only: [], () => tasks.map_index(2, index => match index {
      0 => outcome(correcting(center.pat, id, "bill-run", "outage"))
      else => decide(center.quinn, "approve", revision)
    }))

    expect outcomes == ["applied", "cause_corrected"] or outcomes == ["wrong_status", "applied"]
  })
}

test "of two corrections and an approval for one cause at once, just one takes effect" {
  with_bill_run((center, id) => {
    (other, waiting) = (propose(center.bo, "price-rise", 4), propose(center.bo, "outage", 4))
    expect decide(center.pat, "approve", other) == "applied"
    outcomes = simulate(only: [], () => tasks.map_index(3, index => match index {
      0 => outcome(correcting(center.pat, id, "bill-run", "outage"))
      1 => outcome(correcting(center.quinn, other, "price-rise", "outage"))
      else => decide(center.meg, "approve", waiting)
    }))

    expect outcomes.sorted() == ["applied", "duplicate", "duplicate"]
  })
}
