import server/scenarios { day, wait }
import /src/scene {
  counts, decide, everyone_logged_in, hire, last_half_hour, logged_in, merging, month_ends, outcome,
  propose, propose_month, record, report, rule_on, totals, with_center,
}

with scenarios

test "an author who was right gets more latitude, and one who was wrong gets less" {
  with_center(center => {
    center.approve_and_sign(propose(center.ann, "bill-run", 200, to: "09T10:00"))
    center.approve_and_sign(propose(center.bo, "outage", -100, from: "09T10:00"))
    wait(9 * day)
    report(center.pat, [190; 4])
    expect record(center, "ann").body
      == `{"intervals":2,"error_with":20,"error_without":180,"gain":160,"limit":4}`
    expect record(center, "bo").int_at("limit") == 2

    // 20 more calls need 4 more agents, and 18 need 3.
    expect center.pat.put("/baseline", counts("23T09:00", [100, 100])).status() == 204
    by_ann = propose(center.ann, "bill-run", 20, "23T09:00", "23T09:30")
    by_bo = propose(center.bo, "bill-run", 18, "23T09:30", "23T10:00")
    expect decide(center.pat, "approve", by_ann) == "applied"
    expect decide(center.pat, "approve", by_bo) == "awaiting_manager"

    // A merge is held to the lowest of its authors' limits.
    both = [by_bo, propose(center.ann, "bill-run", 18, "23T09:30", "23T10:00")]
    expect decide(center.pat, "approve", merging(center.pat, copy both, 18).text_at("id"))
      == "awaiting_manager"
  })
}

test "an author is scored against a baseline that was loaded after their change" {
  with_center(center => {
    center.approve_and_sign(propose(center.ann, "bill-run", 400))
    expect center.pat.put("/baseline", counts("09T09:00", [200; 4])).status() == 204
    expect center.tuesday() == ["300", "300", "300", "300"]
    wait(9 * day)
    report(center.pat, [200; 4])
    expect totals(center, "ann") == [4, 400, 0, -400, 0]
  })
}

test "a count is scored once, however often it's sent or corrected" {
  with_center(center => {
    center.approve_and_sign(propose(center.ann, "bill-run", 200))
    wait(9 * day)
    for calls in [150, 150, 100, 140] { report(center.pat, [calls; 4]) }
    expect record(center, "ann").int_at("intervals") == 4
    expect record(center, "ann").int_at("gain") == 120
  })
}

test "a change and its undoing earn nothing, and nor does one that wasn't applied" {
  with_center(center => {
    (up, down) = (propose(center.ann, "bill-run", 200), propose(center.ann, "bill-run", -200))
    expect rule_on(center.pat, up, down).status() == 201
    for id in [up, down] { center.approve_and_sign(id) }
    _ = propose(center.bo, "outage", 40)
    wait(9 * day)
    report(center.pat, [110; 4])
    for name in ["ann", "bo"] { expect record(center, name).int_at("intervals") == 0 }
  })
}

test "an author gains nothing by being corrected, and nor does whoever corrects them" {
  with_center(center => {
    center.approve_and_sign(propose(center.ann, "bill-run", 2_000))
    center.approve_and_sign(propose(center.bo, "outage", -2_000))
    wait(9 * day)
    report(center.pat, [100; 4])
    expect totals(center, "ann") == [4, 0, 400, 0, 3]
    expect totals(center, "bo") == [4, 0, 2_000, 0, 3]
  })
}

test "a gain is at most what the author's part would have gained alone, and a loss isn't capped" {
  with_center(center => {
    center.approve_and_sign(propose(center.ann, "bill-run", 200))
    center.approve_and_sign(propose(center.bo, "outage", -80))
    wait(9 * day)
    report(center.pat, [140; 4])
    expect totals(center, "ann") == [4, 40, 240, 120, 4]
    expect totals(center, "bo") == [4, 40, 40, 0, 3]

    report(center.pat, [160; 4])
    expect totals(center, "ann") == [4, 120, 320, 200, 5]
    expect totals(center, "bo") == [4, 120, 40, -80, 3]
  })
}

test "each author of a merge is scored on it, and can't report its counts" {
  with_center(center => {
    ids = [propose(center.ann, "bill-run", 40), propose(center.quinn, "bill-run", 40)]
    merged = merging(center.pat, copy ids, 40).text_at("id")
    expect decide(center.pat, "approve", merged) == "applied"
    wait(9 * day)
    expect center.quinn.put("/actuals", counts("09T09:00", [110])).text_at("error")
      == "own_adjustment"
    report(center.pat, [110; 4])
    for name in ["ann", "quinn"] { expect record(center, name).int_at("gain") == 40 }
    expect record(center, "pat").int_at("intervals") == 0
  })
}

test "an author who asked for one call of a merge is scored on one call" {
  with_center(center => {
    ids = [
      propose(center.ann, "bill-run", 2_000),
      propose(center.bo, "bill-run", 1, to: "09T09:30"),
    ]
    center.approve_and_sign(merging(center.pat, copy ids, 2_000).text_at("id"))
    wait(9 * day)
    report(center.pat, [600; 4])
    expect totals(center, "ann") == [4, 0, 2_000, 2_000, 20]
    expect totals(center, "bo") == [1, 0, 1, 1, 3]
  })
}

test "what an author asked for is followed through earlier merges" {
  with_center(center => {
    cy = hire(logged_in("root"), "cy", :author).client
    ids = [propose(center.ann, "bill-run", 400), propose(center.bo, "bill-run", 400)]
    first = merging(center.pat, copy ids, 400).text_at("id")
    center.approve_and_sign(first)
    center.approve_and_sign(
      merging(center.pat, [first, propose(cy, "bill-run", 40)], 440).text_at("id")
    )
    wait(9 * day)
    report(center.pat, [210; 4])
    for name in ["ann", "bo"] { expect totals(center, name) == [4, 0, 400, 400, 7] }
    expect totals(center, "cy") == [4, 0, 40, 40, 3]
  })
}

test "an author's part is all that they submitted, even if an earlier merge had cut it" {
  with_center(center => {
    ids = [propose(center.ann, "bill-run", 400), propose(center.bo, "bill-run", 400)]
    first = merging(center.pat, copy ids, 40).text_at("id")
    expect decide(center.pat, "approve", first) == "applied"
    center.approve_and_sign(
      merging(center.pat, [first, propose(center.bo, "bill-run", 760)], 800).text_at("id")
    )
    wait(9 * day)
    report(center.pat, [300; 4])
    expect totals(center, "ann") == [4, 0, 400, 400, 7]
    expect totals(center, "bo") == [4, 0, 800, 800, 11]
  })
}

test "an author of a merge can't report its counts, even where they have no part in it" {
  with_center(center => {
    ids = [
      propose(center.ann, "bill-run", 40),
      propose(center.quinn, "bill-run", 1, to: "09T09:30"),
    ]
    merged = merging(center.pat, copy ids, 40).text_at("id")
    expect decide(center.pat, "approve", merged) == "applied"
    wait(9 * day)
    expect outcome(center.quinn.put("/actuals", counts("09T10:30", [110]))) == "own_adjustment"

    // A count that's sent again unchanged isn't theirs.
    report(center.pat, [110; 4])
    expect center.quinn.put("/actuals", counts("09T10:30", [110, 90])).status() == 204
  })
}

test "a part in a merge adds to the author's other adjustments, and they can't report on the sum" {
  with_center(center => {
    ids = [propose(center.ann, "bill-run", 200), propose(center.quinn, "bill-run", 40)]
    center.approve_and_sign(merging(center.pat, copy ids, 200).text_at("id"))
    center.approve_and_sign(propose(center.quinn, "outage", -200))
    wait(9 * day)
    expect outcome(center.quinn.put("/actuals", counts("09T09:00", [70]))) == "own_adjustment"

    // Quinn's part is 10 less 50 in each half hour.
    report(center.pat, [70; 4])
    expect totals(center, "quinn") == [4, 120, 280, 80, 3]
  })
}

test "a month's campaign is scored to its last half hour, as each count comes in" {
  with_center(center => {
    center.load_month()
    campaign = propose_month(center.ann, "bill-run", 10)
    expect decide(center.pat, "approve", campaign) == "applied"
    anns = "/people/{center.ann.get("/adjustments/{campaign}").text_at("authors.0")}/record"

    wait(40 * day)
    pat = everyone_logged_in().pat
    for done, from in ["09T09:00", "11T09:00", "16T09:00", last_half_hour] {
      expect pat.put("/actuals", counts(from, [110])).status() == 204
      expect pat.get(anns).int_at("gain") == 10 * (done + 1)
    }

    expect pat.put("/actuals", counts(month_ends, [110])).status() == 204
    expect pat.get(anns).int_at("intervals") == 4

    // The whole month's counts correct those four.
    expect pat.put("/actuals", counts("09T09:00", List.filled(31 * 48, 107))).status() == 204
    expect pat.get(anns).body
      == `{"intervals":1488,"error_with":4464,"error_without":10416,"gain":5952,"limit":20}`
  })
}
