// These tests break each rule in `State.rules` on purpose. The routes never do, so nothing else
// would notice if a rule were weakened or removed.
import server/members
import ./adjustment { Act, Correction, Status, Terms }
import ./erlang { Service }
import ./period { Period }
import ./spread { Spread }

// It's the start of interval 1,000, so 1,001 to 1,095 are late.
fn now() -> Moment { Moment.from_seconds(1_000 * 1_800) }

fn act_by(person: Str) -> Act { Act { by: person, at: now(), note: "" } }

fn by_ann(from: Interval, calls: Int) -> Adjustment {
  spread = Spread(Period { from, to: from + 1 }, calls, [1])
  Adjustment {
    terms: Terms { authors: ["ann"], causes: ["bill-run"], spread, submission: act_by("ann") },
  }
}

fn starting_state() -> State {
  var state = State {}
  state.causes.put("bill-run", "")
  for interval in [1_000, 1_001, 1_096, 1_200, 1_300, 9_000] { state.baselines.put(interval, 100) }
  state.adjustments.put("small", by_ann(1_096, 5))
  apply(edit state, "begun", by_ann(1_000, 5))
  apply(edit state, "large", by_ann(1_200, 50))
  apply(edit state, "signed", Adjustment { ..by_ann(1_300, 1), signature: act_by("meg") })
  apply(edit state, "cut", by_ann(9_000, -10))
  state.adjustments.put("twin", by_ann(1_096, 5))
  state.rulings.put(("cut", "large"), act_by("meg"))
  state
}

// Returns the name of the rule that this edit breaks, or "" if it's allowed.
fn broken_by(
  role: Role,
  person: Str = "pat",
  before: State = starting_state(),
  make_edit: fn(edit State),
) -> Text {
  var after = copy before, tx = saved_state.fake_tx(person, now(), role.rank)
  make_edit(edit after)
  saved_state.run_rules(before, after, edit tx)
  if tx.broken_rule is some(rule) { "{rule.text()}" } else { "" }
}

fn expect_verdict(broken: Str, is_allowed: Bool, rule: Str) {
  expect if is_allowed { broken == "" } else { broken.contains(rule) }
}

// This changes the accounts, which are in the Tx and not in the State.
fn may_lower_al(role: Role, is_al: Bool) -> Bool {
  var setup = saved_state.fake_tx("", now())
  al = members.add_account(edit setup, "al", members.no_password(), database)
  var tx = saved_state.fake_tx(if is_al { al.id } else { "root" }, now(), role.rank)
  tx.members = setup.members
  members.set_role(edit tx, al.id, Role.manager.rank, members.allowed_by_app(), database)
  saved_state.run_rules(State {}, State {}, edit tx)
  tx.broken_rule is none
}

test "the roles" {
  expect may_lower_al(:admin, is_al: false)
  expect not may_lower_al(:admin, is_al: true)
  expect not may_lower_al(:manager, is_al: false)
}

test "the policy and the causes" {
  expect broken_by(:manager, state => state.policy.notice_hours = 1) == ""
  expect broken_by(:planner, state => state.policy.notice_hours = 1).contains("only a manager")
  expect broken_by(:planner, state => state.causes.put("outage", "")) == ""
  expect broken_by(:author, state => state.causes.put("outage", "")).contains("only a planner")
  expect broken_by(:admin, state => state.causes.remove("bill-run")).contains("never changed")
}

test "the baseline" {
  expect broken_by(:planner, state => state.baselines.put(1_096, 1)) == ""
  expect broken_by(:author, state => state.baselines.put(1_096, 1)).contains("takes a planner")
  expect broken_by(:manager, state => state.baselines.put(1_001, 1)) == ""
  expect broken_by(:planner, state => state.baselines.put(1_001, 1)).contains("a manager")
  expect broken_by(:admin, state => state.baselines.put(1_000, 1)).contains("frozen")
}

test "a baseline stays, and keeps the forecast in range" {
  expect broken_by(:admin, state => state.baselines.remove(1_096)).contains("never removed")

  // "large" adds 50 calls to 1,200, and "cut" takes 10 from 9,000.
  (interval, fits, too_far) = each((1_200, 99_950, 99_951), (9_000, 10, 9))

  // It's found among others, whether they're near or far, and whichever was put first.
  others = each(List<Interval>(), [1_199, 1_201, 8_999, 9_001], [90_000, 9_001, 1_096])
  for calls in [fits, too_far] {
    broken = broken_by(:planner, state => {
      for other in others { state.baselines.put(other, 7) }
      state.baselines.put(interval, calls)
    })

    expect_verdict(broken, is_allowed: calls == fits, "baseline leaves the forecast")
  }
}

test "an adjustment's terms" {
  expect broken_by(:admin, state => state.adjustments.put("small", by_ann(1_096, 6)))
    .contains("terms")
  expect broken_by(:admin, state => state.adjustments.remove("small")).contains("terms")
}

fn correction_to(new_cause: Str, person: Str = "pat") -> Correction {
  Correction { old_cause: "bill-run", new_cause, act: act_by(person) }
}

fn correct(edit state: State, id: Str, correction: Correction) {
  state.adjustments.put(id, state.known_adjustment(id).corrected(correction))
}

test "a correction is another planner's, in their own name" {
  id = each("small", "begun", "signed")
  expect broken_by(:planner, state => correct(edit state, id, correction_to("outage"))) == ""
  for broken in [
    broken_by(:author, state => correct(edit state, id, correction_to("outage"))),
    broken_by(:admin, state => correct(edit state, id, correction_to("outage", "meg"))),
    broken_by(:admin, "ann", state => correct(edit state, id, correction_to("outage", "ann"))),
  ] {
    expect broken.contains("another planner's correction")
  }
}

test "a correction is shown, says what changed, and changes nothing else" {
  (small, corrected) = (by_ann(1_096, 5), by_ann(1_096, 5).corrected(correction_to("outage")))
  (id, row) = each(
    ("small", Adjustment { ..corrected, corrections: [] }),
    ("small", Adjustment { ..corrected, corrections: [correction_to("price-rise")] }),
    ("small", Adjustment { ..corrected, terms: small.terms }),
    ("small", Adjustment { ..corrected, status: :applied }),
    ("new", corrected),
  )
  expect broken_by(:admin, state => state.adjustments.put(id, row))
    .contains("another planner's correction")
}

test "a correction stays as it was made" {
  var before = starting_state()
  correct(edit before, "small", correction_to("outage", "meg"))
  corrections = each(List<Correction>(), [correction_to("outage")])
  broken = broken_by(:admin, before: before, state => {
    expect state.adjustments.update("small", row => { row.corrections = corrections })
  })

  expect broken.contains("another planner's correction")
}

test "an adjustment gets no eleventh correction, but may keep more from an earlier version" {
  (saved, correction) = (each(9, 10, 12), correction_to("outage"))
  var before = starting_state()
  for _ in 0..saved { correct(edit before, "small", correction) }
  expect broken_by(:planner, before: before, state => approve(edit state, "pat")) == ""

  broken = broken_by(:planner, before: before, state => correct(edit state, "small", correction))
  expect_verdict(broken, is_allowed: saved == 9, "past 10")
}

fn add_withdrawn(edit state: State, count: Int) {
  for index in 0..count {
    state.adjustments.put("new-{index}", Adjustment { ..by_ann(1_096, 5), status: :withdrawn })
  }
}

// Ann has submitted six already.
test "a day's submissions, whatever their status" {
  expect broken_by(:author, "ann", state => add_withdrawn(edit state, 994)) == ""
  expect broken_by(:author, "ann", state => add_withdrawn(edit state, 995)).contains("quota")
}

test "a withdrawal, which for a merge isn't its author's" {
  terms = Terms { ..by_ann(1_096, 5).terms, submission: act_by("pat"), replaces: ["small"] }
  person = each("pat", "ann", "meg")
  broken = broken_by(:admin, person, state => {
    state.adjustments.put("merge", Adjustment { terms, status: :withdrawn })
  })

  expect_verdict(broken, is_allowed: person == "pat", "only its submitter")
}

fn apply(edit state: State, id: Str, adjustment: Adjustment) {
  state.adjustments.put(id, Adjustment { ..adjustment, status: :applied })
}

test "putting an adjustment into the forecast" {
  small = by_ann(1_096, 5)
  expect broken_by(:planner, state => apply(edit state, "small", small)) == ""
  expect broken_by(:author, state => apply(edit state, "small", small)).contains("only a planner")
  expect broken_by(:admin, "ann", state => apply(edit state, "small", small)).contains("their own")
  expect broken_by(:admin, state => apply(edit state, "new", by_ann(1_000, 5))).contains("frozen")
  expect broken_by(:admin, state => apply(edit state, "new", by_ann(1_096, -101))).contains("range")
  expect broken_by(:admin, state => for id in ["small", "new"] { apply(edit state, id, small) })
    .contains("twice")
}

test "a large or late change" {
  change = each(by_ann(1_096, 20), by_ann(1_001, 1))
  expect broken_by(:manager, state => apply(edit state, "new", change)) == ""
  expect broken_by(:planner, state => apply(edit state, "new", change)).contains("takes a manager")
}

test "large and late are judged by the policy that's in force" {
  policy = each(
    Policy { ..first_policy, service: Service { ..first_policy.service, handle_seconds: 3_600 } },
    Policy { ..first_policy, starting_limit: 0 },
    Policy { ..first_policy, notice_hours: 49 },
  )
  before = State { ..starting_state(), policy }
  expect broken_by(:planner, before: before, state => apply(edit state, "small", by_ann(1_096, 5)))
    .contains("takes a manager")
}

test "a late baseline is judged by it too" {
  before = State { ..starting_state(), policy: Policy { ..first_policy, notice_hours: 49 } }
  expect broken_by(:planner, before: before, state => state.baselines.put(1_096, 1))
    .contains("a manager")
}

fn apply_twins_by_ruling(edit state: State) {
  state.rulings.put(("small", "twin"), act_by("pat"))
  for id in ["small", "twin"] { apply(edit state, id, by_ann(1_096, 5)) }
}

test "a ruling" {
  pair = ("small", "twin")
  expect broken_by(:planner, state => apply_twins_by_ruling(edit state)) == ""
  expect broken_by(:author, state => state.rulings.put(pair, act_by("pat"))).contains("a planner")
  expect broken_by(:admin, "ann", state => state.rulings.put(pair, act_by("ann")))
    .contains("author")
  expect broken_by(:admin, state => state.rulings.put(pair, act_by("meg"))).contains("own name")
  expect broken_by(:admin, state => state.rulings.put(("cut", "large"), act_by("pat")))
    .contains("final")
  expect broken_by(:admin, state => state.rulings.remove(("cut", "large"))).contains("final")
}

fn approve(edit state: State, person: Str) {
  expect state.adjustments.update("small", adjustment => { adjustment.approval = act_by(person) })
}

fn sign(edit state: State, person: Str) {
  expect state.adjustments.update("small", adjustment => { adjustment.signature = act_by(person) })
}

test "an approval and a signature" {
  expect broken_by(:planner, state => approve(edit state, "pat")) == ""
  expect broken_by(:manager, state => sign(edit state, "pat")) == ""
  for broken in [
    broken_by(:author, state => approve(edit state, "pat")),
    broken_by(:planner, state => sign(edit state, "pat")),
    broken_by(:admin, state => approve(edit state, "meg")),
    broken_by(:admin, state => sign(edit state, "meg")),
    broken_by(:admin, "ann", state => approve(edit state, "ann")),
    broken_by(:admin, "ann", state => sign(edit state, "ann")),
  ] {
    expect broken.contains("another planner approves")
  }
}

fn cancel(edit state: State, id: Str) {
  expect state.adjustments.update(id, adjustment => { adjustment.status = :canceled })
}

test "taking an adjustment out of the forecast" {
  expect broken_by(:manager, state => cancel(edit state, "large")) == ""
  expect broken_by(:planner, state => cancel(edit state, "large")).contains("takes a manager")
  expect broken_by(:admin, state => cancel(edit state, "begun")).contains("frozen")
}

test "taking out a signed adjustment, however small" {
  expect broken_by(:manager, state => cancel(edit state, "signed")) == ""
  status = each(Status.all.filter(status => status is not :applied))
  broken = broken_by(:planner, state => {
    expect state.adjustments.update("signed", adjustment => { adjustment.status = status })
  })

  expect broken.contains("what was signed")
}

// Marks "large" as merged into a new adjustment, which has this status and these sources.
fn merge_large(edit state: State, calls: Int, status: Status, replaces: List<Text>) {
  terms = Terms { ..by_ann(1_200, calls).terms, replaces }
  state.adjustments.put("merge", Adjustment { terms, status })
  expect state.adjustments.update("large", source => {
    (source.status, source.merged_into) = (:merged, "merge")
  })
}

test "a merge is measured in place of its sources, but only if it really replaces them" {
  expect broken_by(:planner, state => merge_large(edit state, 50, :applied, ["large"])) == ""
  (calls, status, source) =
    each((5, Status.applied, "large"), (50, :pending, "large"), (50, :applied, "small"))
  expect broken_by(:planner, state => merge_large(edit state, calls, status, [source]))
    .contains("takes a manager")
}

test "a merge isn't applied beside its source" {
  terms = Terms { ..by_ann(1_200, 50).terms, replaces: ["large"] }
  expect broken_by(:admin, state => apply(edit state, "merge", Adjustment { terms }))
    .contains("twice")
}

// It has these shares from 1,000 on. "begun" has 5 calls there, and none in 1,001.
fn revision_of_begun(shares: [Size], changes_from: Interval = 1_001) -> Terms {
  spread = Spread(Period { from: 1_000, to: 1_002 }, shares.sum(), shares)
  Terms { ..by_ann(1_000, 5).terms, spread, replaces: ["begun"], changes_from }
}

fn mark_revised(edit state: State, id: Str) {
  expect state.adjustments.update(id, original => {
    (original.status, original.revised_into) = (:revised, "revision")
  })
}

fn revise(edit state: State, terms: Terms) {
  mark_revised(edit state, terms.replaces[0])
  apply(edit state, "revision", Adjustment { terms })
}

test "a revision of what's under way keeps its past" {
  terms = revision_of_begun([5, 1])
  expect broken_by(:manager, state => revise(edit state, terms)) == ""
  expect broken_by(:planner, state => revise(edit state, terms)).contains("takes a manager")
  expect broken_by(:admin, state => mark_revised(edit state, "begun")).contains("frozen")
  rewrite = each(revision_of_begun([6, 1]), revision_of_begun([6, 1], changes_from: 1_000), Terms {
    ..terms,
    authors: ["bo"],
  })

  expect broken_by(:admin, state => revise(edit state, rewrite)).contains("frozen")
}

test "a revision isn't applied beside its original, or beside another of the same" {
  terms = Terms { ..by_ann(1_200, 50).terms, replaces: ["large"], changes_from: 1_200 }
  expect broken_by(:planner, state => revise(edit state, terms)) == ""
  has_rival = each(false, true)
  broken = broken_by(:admin, state => {
    if has_rival { revise(edit state, terms) }
    apply(edit state, "new", Adjustment { terms })
  })

  expect broken.contains("replaces its original")
}

test "a merge or a revision has the causes of what it replaces, or shows where each went" {
  (causes, corrections, is_allowed) = each<(List<Text>, List<Correction>, Bool)>(
    (["outage", "bill-run"], [], true),
    (
      ["outage"],
      [
        correction_to("price-rise"),
        Correction { ..correction_to("outage"), old_cause: "price-rise" },
      ],
      true,
    ),
    (["outage"], [], false),
    (["outage"], [Correction { ..correction_to("outage"), old_cause: "price-rise" }], false),
  )
  changes_from: Interval? = each(none, 1_200)
  terms = Terms { ..by_ann(1_200, 50).terms, causes, replaces: ["large"], changes_from }
  var before = starting_state()
  before.adjustments.put("revision", Adjustment { terms, corrections })
  broken = broken_by(:admin, "meg", before, state => {
    apply(edit state, "revision", Adjustment { terms, corrections })
    mark_revised(edit state, "large")
    if changes_from is none {
      expect state.adjustments.update("large", source => { source.status = :merged })
    }
  })

  expect_verdict(broken, is_allowed, "drops a cause")
}

test "a revised adjustment doesn't come back" {
  var before = starting_state()
  mark_revised(edit before, "large")
  expect broken_by(:admin, "meg", before, state => apply(edit state, "large", by_ann(1_200, 50)))
    .contains("stays revised")
}

fn count(edit state: State, interval: Interval, until: Interval) {
  state.actuals.put(interval, Count { calls: 7, by: "pat", at: now() })
  state.counted_until = until
}

test "the actual counts" {
  expect broken_by(:planner, state => count(edit state, 999, 1_000)) == ""
  expect broken_by(:author, state => count(edit state, 999, 1_000)).contains("only a planner")
  expect broken_by(:admin, state => count(edit state, 1_000, 1_001)).contains("has ended")
  expect broken_by(:admin, state => count(edit state, 999, 999)).contains("stays frozen")
}

test "a count keeps the first one, and bears the name of whoever changed it" {
  var before = starting_state()
  before.actuals.put(999, Count { calls: 7, by: "meg", at: now() - 1m, first: 5 })
  before.counted_until = 1_000
  right = Count { calls: 8, by: "pat", at: now(), first: 5 }
  (interval, saved) = each(
    (999, right),
    (999, Count { ..right, first: none }),
    (999, Count { ..right, first: 7 }),
    (999, Count { ..right, by: "meg" }),
    (999, Count { ..right, at: now() - 1m }),
    (999, Count { ..right, calls: 7 }),
    (998, right),
  )
  broken = broken_by(:planner, before: before, state => state.actuals.put(interval, saved))
  expect_verdict(broken, is_allowed: interval == 999 and saved == right, "keeps the first")
}

// The half hours at 998, 999 and 1,000 have been counted, the last of them by a fast clock.
fn broken_by_removing(role: Role, intervals: [Interval], until: Interval) -> Text {
  var before = starting_state()
  for interval in 998..1_001 { count(edit before, interval, 1_001) }
  broken_by(role, before: before, state => {
    for interval in intervals { state.actuals.remove(interval) }
    state.counted_until = until
  })
}

test "removing a count" {
  expect broken_by_removing(:admin, [1_000], 1_000) == ""
  expect broken_by_removing(:manager, [1_000], 1_000).contains("only an admin removes")
  expect broken_by_removing(:admin, [999, 1_000], 999).contains("before it has ended")
  expect broken_by_removing(:admin, [998], 1_001).contains("before it has ended")
}

test "the forecast is frozen as far as the last count, and no further" {
  expect broken_by_removing(:admin, [1_000], each(999, 1_001)).contains("just as far")
  expect broken_by_removing(:admin, [], each(1_000, 1_002)).contains("just as far")
}

fn reward(edit state: State, author: Str) {
  state.records.put(author, Record { error_without: 900 })
}

test "the records" {
  expect broken_by(:admin, state => reward(edit state, "ann")).contains("when the counts do")
  expect broken_by(:admin, state => reward(edit state, "pat")).contains("their own record")
}

test "the records are worked out again only for the latest scoring" {
  version = each(0, scoring_version, scoring_version + 1)
  broken = broken_by(:visitor, "", state => {
    reward(edit state, "ann")
    state.scored_by = version
  })

  expect_verdict(broken, is_allowed: version == scoring_version, "or the scoring")
}
