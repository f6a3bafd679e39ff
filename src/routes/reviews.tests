import random { Rng }
import server/saved_state
import server/scenarios { day, wait }
import /src/adjustment { Correction, act }
import /src/corrections { correct }
import /src/decisions
import /src/direct { as_manager, is_applied, put_in_forecast }
import /src/merges { Merge }
import /src/period { Period, start_of }
import /src/proposals { Proposal }
import /src/revisions { Revision, revise }
import /src/rulings { rule_distinct }
import /src/scene {
  column, decide, last_half_hour, merging, month_ends, outcome, propose, propose_month, rule_on,
  with_center,
}

with scenarios

test "a review spots the overlaps, and staffs their combined volume" {
  with_center(center => {
    bill_run = propose(center.ann, "bill-run", 80)
    outage = propose(center.bo, "outage", 60, to: "09T10:00")
    twin = propose(center.bo, "bill-run", 5, from: "09T10:30")
    expect decide(center.pat, "reject", propose(center.bo, "bill-run", 999)) == "rejected"

    review = center.pat.get("/adjustments/{bill_run}/review")
    expect review.int_at("assessment.agents_moved") == 4
    expect column(review, "share") == ["20", "20", "20", "20"]
    expect column(review, "before.agents") == ["21", "21", "21", "21"]
    expect column(review, "after.agents") == ["25", "25", "25", "25"]
    expect column(review, "combined.calls") == ["150", "150", "120", "125"]
    expect column(review, "combined.agents") == ["30", "30", "25", "26"]

    expect review.int_at("overlaps.size") == 2
    expect review.text_at("overlaps.0.id") == outage and review.text_at("overlaps.1.id") == twin
    expect review.json_at("overlaps.0.needs_ruling") == "false"
    expect review.json_at("overlaps.1.needs_ruling") == "true"

    expect rule_on(center.pat, twin, bill_run).status() == 201
    ruled = center.pat.get("/adjustments/{bill_run}/review")
    expect ruled.json_at("overlaps.1.needs_ruling") == "false"
    expect ruled.text_at("overlaps.1.ruling.note") == "two mailings"
  })
}

test "a review counts a merge's calls once, and shows what canceling would do" {
  with_center(center => {
    ids = [propose(center.ann, "bill-run", 40), propose(center.bo, "bill-run", 20)]
    expect decide(center.pat, "approve", ids[0]) == "applied"
    merged = merging(center.pat, copy ids, 48).text_at("id")
    review = center.pat.get("/adjustments/{merged}/review")
    expect ["before", "after", "combined"].map(field => review.int_at("intervals.0.{field}.calls"))
      == [110, 112, 115]

    expect decide(center.pat, "approve", merged) == "applied"
    applied = center.pat.get("/adjustments/{merged}/review")
    expect applied.text_at("step") == "cancel" and applied.int_at("intervals.0.after.calls") == 100
    expect center.pat.get("/adjustments/{ids[0]}/review").status() == 409
  })
}

test "the combined volume leaves out what can no longer be applied, and may be out of range" {
  with_center(center => {
    _ = propose(center.ann, "bill-run", 40)
    later = propose(center.bo, "outage", -150, from: "09T10:30")
    wait(8 * day)
    review = center.pat.get("/adjustments/{later}/review")
    expect column(review, "combined") == [`{"calls":-50}`]
    expect not review.contains("assessment")
  })
}

test "a review finds what began up to 31 days earlier, whether it's waiting or applied" {
  with_center(center => {
    center.load_month()
    (waiting, applied) =
      (propose_month(center.ann, "bill-run", 20), propose_month(center.ann, "outage", 5))
    expect decide(center.pat, "approve", applied) == "applied"

    last = propose(center.bo, "bill-run", 1, last_half_hour, month_ends)
    review = center.pat.get("/adjustments/{last}/review")
    expect review.int_at("overlaps.size") == 2
    expect review.text_at("overlaps.0.id") == applied and review.text_at("overlaps.1.id") == waiting
    expect review.json_at("overlaps.1.needs_ruling") == "true"
    expect column(review, "before.calls") == ["105"] and column(review, "combined.calls") == ["126"]

    // The long one's review finds the short one too, and a duplicate is refused that far on.
    expect center.pat.get("/adjustments/{waiting}/review").text_at("overlaps.1.id") == last
    expect decide(
      center.pat,
      "approve",
      propose(center.bo, "outage", 1, last_half_hour, month_ends),
    ) == "duplicate"
  })
}

test "a review leaves out an adjustment that missed its start" {
  with_center(center => {
    missed = propose(center.ann, "bill-run", 40)
    wait(8 * day)
    expect decide(center.pat, "approve", missed) == "frozen"

    rest = propose(center.bo, "bill-run", 30, from: "09T09:30")
    expect center.pat.get("/adjustments/{rest}/review").json_at("overlaps") == "[]"
    expect outcome(center.pat.get("/adjustments/{missed}/review")) == "frozen"
  })
}

test "two merges of the same calls need no ruling, and the one that loses isn't reviewed" {
  with_center(center => {
    ids = [propose(center.ann, "bill-run", 40), propose(center.bo, "bill-run", 40)]
    first = merging(center.pat, copy ids, 40).text_at("id")
    second = merging(center.pat, copy ids, 48).text_at("id")
    rivals = center.pat.get("/adjustments/{second}/review")
    expect rivals.text_at("overlaps.2.id") == first
    expect rivals.json_at("overlaps.2.needs_ruling") == "false"

    expect decide(center.pat, "approve", second) == "applied"
    expect center.pat.get("/adjustments/{second}/review").json_at("overlaps") == "[]"
    expect outcome(center.pat.get("/adjustments/{first}/review")) == "wrong_status"
  })
}

// The rest checks each review against what really happens when a manager tries to apply things.

fn covers(state: State, named: Str, id: Str) -> Bool {
  row = state.known_adjustment(id)
  named == id or (row.is_revision() and covers(state, named, row.terms.replaces[0]))
}

// Whether the two can be in the forecast together, given every ruling that doesn't cover them.
fn can_both_apply(state: State, id: Str, other_id: Str, now: Moment, is_ruled: Bool) -> Bool {
  var tried = copy state
  ids = state.adjustments.all().keys()
  for one in ids {
    for other in ids {
      is_this_pair = (covers(state, one, id) and covers(state, other, other_id))
        or (covers(state, one, other_id) and covers(state, other, id))
      if is_this_pair and not is_ruled { continue }
      tried.rulings.put((one, other), act(as_manager(now), ""))
    }
  }

  // A revision may have to go first, if its original has no ruling.
  can_apply_in_order(tried, id, other_id, now) or can_apply_in_order(tried, other_id, id, now)
}

fn can_apply_in_order(state: State, id: Str, other_id: Str, now: Moment) -> Bool {
  var tried = copy state
  for each_id in [id, other_id] {
    show_both_causes_corrected(edit tried, each_id, now)
    put_in_forecast(edit tried, each_id, now) catch _ { return false }
  }

  is_applied(tried, id) and is_applied(tried, other_id)
}

// One that would get `cause_corrected` is still waiting, since it can be corrected. This is as if
// it had been, there and back, which leaves its causes as the review saw them.
fn show_both_causes_corrected(edit state: State, id: Str, now: Moment) {
  by_meg = act(as_manager(now), "")
  expect state.adjustments.update(id, row => {
    row.corrections.push(Correction { old_cause: "bill-run", new_cause: "outage", act: by_meg })
    row.corrections.push(Correction { old_cause: "outage", new_cause: "bill-run", act: by_meg })
  })
}

// Every adjustment adds a few calls, so none is refused for being out of range.
fn random_change(edit state: State, edit rng: Rng, now: Moment) {
  size = state.adjustments.size()
  (id, other_id) = ("{rng.below(size + 1)}", "{rng.below(size + 1)}")
  from = 1 + rng.below(4)
  proposal = Proposal {
    cause: if rng.below(3) == 0 { "outage" } else { "bill-run" },
    period: Period { from, to: from + 1 + rng.below(4) },
    calls: 5,
  }

  tx = as_manager(now)
  match rng.below(21) {
    0..=2 => proposals.submit(edit state, saved_state.fake_tx("ann", now), "{size}", proposal)
    3..=6 => merges.merge(edit state, tx, "{size}", Merge { sources: [id, other_id], calls: 5 })
    7..=8 => put_in_forecast(edit state, id, now)
    9 => rule_distinct(edit state, tx, id, other_id, "")
    10 => proposals.reject(edit state, tx, id, "")
    11 => decisions.cancel(edit state, tx, id, "")
    12..=13 => put_in_forecast(edit state, "{size - 1}", now)
    14..=16 => {
      new_cause = if proposal.cause == "bill-run" { "outage" } else { "bill-run" }
      correct(edit state, tx, id, proposal.cause, new_cause, "")
    }
    else => {
      applied = state.adjustments.all_with_key(it => it.status, "applied").keys()
      revision = if rng.below(3) == 0 {
        Revision { from, calls: 0 }
      } else {
        Revision { from, calls: 5, to: proposal.period.to }
      }

      revise(
        edit state,
        saved_state.fake_tx("ann", now),
        "{size}",
        rng.choice(applied) else id,
        revision,
      )
    }
  }
}

fn expect_true_reviews(state: State, now: Moment) {
  rows = state.adjustments.all().to_map()
  possible = rows.filter((id, _) => can_both_apply(state, id, id, now, is_ruled: true))
  for id, adjustment in rows {
    if not possible.has(id) {
      expect review_of(state, id, now) fails error.Error { status: 409, .. }
      continue
    }

    shown = review_of(state, id, now).overlaps
    others = possible.filter((other_id, other) => {
      other_id != id and other.period().overlaps(adjustment.period())
    })

    expect shown.map(overlap => overlap.id).sorted() == others.keys().sorted()
    for overlap in shown {
      expect overlap.needs_ruling
        == (can_both_apply(state, id, overlap.id, now, is_ruled: true)
          and not can_both_apply(state, id, overlap.id, now, is_ruled: false))
    }
  }
}

test "a review shows just what can be applied, and asks for just the rulings that help" (
  seed: u32,
) {
  set_time_limit(120s)
  var state = State {}, rng = random.new(seed)
  for cause in ["bill-run", "outage"] { state.causes.put(cause, "") }
  for interval in 1..8 { state.baselines.put(interval, 100) }
  for interval in 0..3 {
    now = start_of(interval)
    for _ in 0..35 {
      var after = copy state
      random_change(edit after, edit rng, now) catch _ { continue }  // A refusal saves nothing.
      state = after
    }

    expect_true_reviews(state, now)
  }
}
