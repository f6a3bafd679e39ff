// Plays random histories, and checks them against NOTES.md's rules by plain means: every row is
// scanned, and each interval's forecast is written down at the moment that it begins.
import random { Rng }
import server/saved_state
import ./access { Role }
import ./actuals
import ./corrections { correct }
import ./erlang { Calls, Service, agents_needed }
import ./baselines
import ./merges { Merge }
import ./period { Period }
import ./policy { Policy }
import ./proposals { Proposal }
import ./revisions { Revision, revise }
import ./rulings { rule_distinct }
import ./scoring { Record }

const people: List<Text> = ["ann", "bo", "pat", "meg"]
const intervals = 12

// One interval's forecast, what the adjustments that name each person add to it, and their parts.
data Snapshot { calls: Int, by_person: List<Int>, parts: List<Int> }

fn submitted(state: State, adjustment: Adjustment, person: Str, interval: Int) -> Int {
  if adjustment.terms.submission.by == person and not adjustment.is_replacement() {
    return adjustment.terms.spread.share_at(interval)
  }

  earlier = adjustment.terms.replaces.sum(id => {
    submitted(state, state.known_adjustment(id), person, interval)
  })

  if interval < (adjustment.terms.changes_from else return earlier) { return earlier }
  share = adjustment.terms.spread.share_at(interval)
  if adjustment.terms.submission.by == person and adjustment.is_by(person) { return share }
  up_to(share, earlier)
}

fn up_to(share: Int, asked: Int) -> Int { asked.clamp(min(share, 0), max(share, 0)) }

fn snapshot(state: State, interval: Int) -> Snapshot {
  var calls = Int(state.baselines.get(interval) else 0), by_person = List.filled(people.size, 0)
  var parts = List.filled(people.size, 0)
  for adjustment in state.adjustments.all().values() {
    if adjustment.status is not :applied { continue }
    share = adjustment.terms.spread.shares.get(interval - adjustment.period().from) else continue
    calls += share
    for index, person in people {
      if adjustment.terms.authors.has(person) { by_person[index] += share }
      parts[index] += up_to(share, submitted(state, adjustment, person, interval))
    }
  }

  Snapshot { calls, by_person, parts }
}

fn plain_record(state: State, frozen: [Snapshot], person: Int) -> Record {
  var record = Record {}
  for interval, stood in frozen {
    actual = state.actuals.get(interval)?.calls else continue
    if stood.parts[person] == 0 { continue }
    (baseline, part) = (state.baseline_under_adjustment(interval), stood.parts[person])
    (error_with, error_without) =
      ((actual - stood.calls).abs(), (actual - max(stood.calls - part, 0)).abs())
    cap = (actual - baseline).abs() - (actual - max(baseline + part, 0)).abs()
    score = error_without - error_with
    record.intervals += 1
    record.error_with += error_with
    record.error_without += error_without
    record.gain += if score > 0 { cap.clamp(0, score) } else { score }
  }

  record
}

// Mostly a recent one, since those are the likeliest to be live.
fn some_id(state: State, edit rng: Rng) -> Text { "{state.adjustments.size() - 1 - rng.below(3)}" }

fn other_cause(cause: Str) -> Text {
  if cause == "bill-run" { "outage" } else { "bill-run" }
}

fn random_step(edit state: State, tx: Tx, edit rng: Rng, now: Int) {
  (id, other_id) = (some_id(state, edit rng), some_id(state, edit rng))
  new_id = "{state.adjustments.size()}"
  from = now + rng.below(6)
  period = Period { from, to: from + 2 + rng.below(6) }
  calls =
    rng.below(if rng.below(4) == 0 { 400 } else { 40 }) * (if rng.below(5) == 0 { -1 } else { 1 })
  count = Calls(rng.below(200))
  past = rng.below(now + 1)
  cause = if rng.below(3) == 0 { "outage" } else { "bill-run" }
  asked = state.adjustments.get(id)?.terms.spread.total else calls
  match rng.below(23) {
    0..=2 => if tx.user_id is "ann" | "bo" {
      proposals.submit(edit state, tx, new_id, Proposal { cause, period, calls })
    }
    3..=5 => approve(edit state, tx, id, "")
    6..=8 => if acts_as(tx, :manager) { sign(edit state, tx, id, "") }
    9 => rule_distinct(edit state, tx, id, other_id, "")
    10..=12 => merges.merge(edit state, tx, new_id, Merge { sources: [id, other_id], calls: asked })
    13 => cancel(edit state, tx, id, "")
    14 => baselines.set_baseline(edit state, tx, Period { from, to: from + 1 }, [count])
    15 => actuals.report(edit state, tx, Period { from: past, to: past + 1 }, [count])
    16..=18 => {
      ids = state.adjustments.all_with_key(it => it.status, "applied").keys() + [id]
      correct(edit state, tx, ids[rng.below(ids.size)], cause, other_cause(cause), "")
    }
    else => {
      applied = state.adjustments.all_with_key(it => it.status, "applied").keys()
      revision = match rng.below(3) {
        0 => Revision { from, calls: 0 }
        1 => Revision { from, calls }
        else => Revision { from, calls, to: period.to }
      }

      revise(edit state, tx, new_id, rng.choice(applied) else id, revision)
    }
  }
}

// Each of its numbers differs from the first policy's.
fn random_policy(edit rng: Rng) -> Policy {
  Policy {
    service: Service {
      handle_seconds: 100 + 150 * rng.below(4),
      answer_percent: 70 + 20 * rng.below(2),
      answer_seconds: 10 + 20 * rng.below(2),
    },
    notice_hours: 1 + rng.below(2),
    starting_limit: 2 + 2 * rng.below(2),
    highest_limit: 4 + rng.below(8),
    calls_per_step: 5 + rng.below(10),
  }
}

// Without a manager, adjustments move no interval with less than the policy's notice, or by more
// agents than any of their authors may.
fn expect_small_and_early(before: State, after: State, now: Int) {
  for interval in 0..intervals + 12 {
    (earlier, later) = (snapshot(before, interval), snapshot(after, interval))
    baseline = before.baseline_under_adjustment(interval)
    if earlier.calls == later.calls or after.baselines.get(interval) != baseline { continue }
    expect interval - now >= 2 * before.policy.notice_hours
    agents = [baseline, earlier.calls, later.calls].map(
      calls => agents_needed(calls, before.policy.service)
    )
    for index, person in people {
      if earlier.by_person[index] == later.by_person[index] { continue }
      limit = before.record_of(person).limit(before.policy)
      expect (agents[2] - agents[0]).abs() <= limit and (agents[2] - agents[1]).abs() <= limit
    }
  }
}

// Each adjustment has the causes that it began with, as changed by the corrections that it shows.
fn expect_explained_causes(state: State, first_causes: Map<Text, List<Text>>) {
  for id, adjustment in state.adjustments.all().to_map() {
    var causes = copy first_causes[id]
    for correction in adjustment.corrections {
      expect not adjustment.terms.authors.has(correction.act.by)
      at = causes.find(correction.old_cause) else panic("that wasn't one of its causes")
      if causes.has(correction.new_cause) {
        _ = causes.remove(at)
      } else {
        causes[at] = correction.new_cause
      }
    }

    expect adjustment.terms.causes == causes
  }
}

// Each cause of what has been replaced is in what replaced it, or was corrected there.
fn expect_no_cause_lost(state: State) {
  for replaced in state.adjustments.all().values() {
    heir = state.known_adjustment(replaced.merged_into else replaced.revised_into else continue)
    known = Set.of(heir.terms.causes + heir.corrections.map(correction => correction.old_cause))
    expect known.has_all(Set.of(replaced.terms.causes))
  }
}

// A step takes from no adjustment a cause that it shared with a live one of that person's.
fn expect_no_way_cleared(before: State, after: State, person: Str, now: Int) {
  rows = before.adjustments.all().to_map()
  for id, was in rows {
    lost = was.terms.causes.filter(cause => not after.known_adjustment(id).terms.causes.has(cause))
    for cause in lost {
      for theirs in rows.values() {
        if not theirs.is_by(person) or not theirs.terms.causes.has(cause) { continue }
        is_waiting = theirs.status.is_open
          and theirs.first_change() > now
          and theirs.terms.replaces.all(source_id => rows[source_id].status.is_live())
        if theirs.status is :applied or is_waiting {
          expect not theirs.period().overlaps(was.period())
        }
      }
    }
  }
}

// Its own id, and those of all that it was revised from.
fn lineage(state: State, id: Str) -> List<Text> {
  row = state.known_adjustment(id)
  if row.is_revision() { lineage(state, row.terms.replaces[0]) + [id] } else { [id] }
}

fn expect_nothing_counted_twice(state: State) {
  applied = state.adjustments.all().to_map().filter((_, row) => row.status is :applied)
  for id, one in applied {
    for other_id, other in applied {
      if id == other_id or not one.period().overlaps(other.period()) { continue }
      if not Set.of(one.terms.causes).has_any(Set.of(other.terms.causes)) { continue }
      expect state.rulings.all().keys().any(pair => {
        lineage(state, id).any(it => it == pair.0 or it == pair.1)
          and lineage(state, other_id).any(it => it == pair.0 or it == pair.1)
      })
    }
  }
}

test "no history breaks a rule, and each record is what the frozen forecasts say" (seed: u32) {
  var state = State {}, rng = random.new(seed), frozen = List<Snapshot>()
  var first_causes = Map<Text, List<Text>>()
  state.policy.notice_hours = 1
  state.policy.calls_per_step = 10
  for cause in ["bill-run", "outage"] { state.causes.put(cause, "") }
  for interval in 0..intervals + 12 { state.baselines.put(interval, 100) }

  for now in 0..intervals {
    if now >= intervals / 2 { state.policy = random_policy(edit rng) }
    frozen.push(snapshot(state, now))
    for _ in 0..92 {
      person = people[rng.below(people.size)]
      role: Role = if person == "meg" { :manager } else { :planner }
      var after = copy state
      var tx = saved_state.fake_tx(person, Moment.from_seconds(now * 1_800), role.rank)
      random_step(edit after, tx, edit rng, now) catch _ { continue }  // A refusal saves nothing.
      saved_state.run_rules(state, after, edit tx)
      expect tx.broken_rule is none
      if role is not :manager { expect_small_and_early(state, after, now) }
      expect_no_way_cleared(state, after, person, now)
      new_id = "{state.adjustments.size()}"
      if after.adjustments.get(new_id) is some(new) { first_causes[new_id] = new.terms.causes }
      state = after
      expect_nothing_counted_twice(state)
    }

    expect_explained_causes(state, first_causes)
    expect_no_cause_lost(state)
    plain = List.filled_by(intervals + 12, interval => snapshot(state, interval).calls)
    expect state.forecast(Period { from: 0, to: plain.size }) == plain
    expect plain.all(calls => calls >= 0)
    for interval, stood in frozen { expect snapshot(state, interval) == stood }
    for index, person in people {
      expect state.record_of(person) == plain_record(state, frozen, index)
    }
  }
}
