import random { Rng }
import ./access { Role }
import ./decisions
import ./direct { as_manager, put_in_forecast }
import ./baselines { set_baseline }
import ./merges { Merge }
import ./period { max_intervals, start_of }
import ./proposals { Proposal }
import ./rescoring { rescore_all }
import ./revisions { Revision, revise }

test "a half hour that has been counted stays frozen if the clock is set back" {
  var state = State {}
  period = Period { from: 10, to: 11 }
  report(edit state, saved_state.fake_tx("pat", Moment.epoch() + 6h, Role.planner.rank), period, [
    70,
  ])

  earlier = saved_state.fake_tx("pat", Moment.epoch(), Role.planner.rank)
  expect set_baseline(edit state, earlier, period, [70]) fails error.Error { code: "frozen", .. }
  set_baseline(edit state, earlier, Period { from: 11, to: 12 }, [70])
}

// The rest crowds a few half hours with changes that undo, repeat, revise and merge with each
// other.

const authors: List<Text> = ["ann", "bo", "cy"]

// It spans two of the periods that `rescore_all` works through.
const rush = Period { from: max_intervals - 2, to: max_intervals + 2 }

fn random_change(edit state: State, edit rng: Rng) {
  (size, tx) = (state.adjustments.size(), as_manager(start_of(rush.from - 1)))
  (id, other_id) = ("{size - 1 - rng.below(4)}", "{size - 1 - rng.below(4)}")
  from = rush.from + rng.below(2)
  match rng.below(14) {
    0..=2 => {
      state.causes.put("cause-{size}", "")
      proposal = Proposal {
        cause: "cause-{size}",
        period: Period { from, to: from + 1 + rng.below(3) },
        calls: (1 + rng.below(if rng.below(4) == 0 { 3 } else { 200 })) * (2 * rng.below(2) - 1),
      }

      author = saved_state.fake_tx(authors[rng.below(authors.size)], tx.now)
      proposals.submit(edit state, author, "{size}", proposal)
    }
    3..=6 => {
      together = [id, other_id].sum(it => state.adjustments.get(it)?.terms.spread.total else 0)
      merge = Merge { sources: [id, other_id], calls: together / (1 + rng.below(3)) }
      merges.merge(edit state, tx, "{size}", merge)
      put_in_forecast(edit state, "{size}", tx.now)
    }
    7..=8 => put_in_forecast(edit state, id, tx.now)
    9 => decisions.cancel(edit state, tx, id, "")
    else => {
      original = error.found(state.adjustments.get(id))
      revision = Revision {
        from: from + rng.below(3),
        calls: original.terms.spread.total * rng.below(4) / 5,
        to: if rng.below(4) == 0 { rush.to } else { none },
      }

      by = if rng.below(2) == 0 { "meg" } else { original.terms.authors[0][..] }
      revise(edit state, saved_state.fake_tx(by, tx.now, Role.planner.rank), "{size}", id, revision)
      put_in_forecast(edit state, "{size}", tx.now)
    }
  }
}

// Each half hour ends up counted, and most are corrected.
fn random_rush(seed: u32) -> State {
  var state = State {}, rng = random.new(seed)
  for interval in rush.from..rush.to { state.baselines.put(interval, 20 + rng.below(150)) }
  for _ in 0..rng.below(84) {
    var after = copy state
    random_change(edit after, edit rng) catch _ { continue }  // A refusal saves nothing.
    state = after
  }

  for from in rush.from..rush.to {
    period = Period { from, to: rush.to }
    counts = List.filled_by(period.size(), _ => Calls(rng.below(250)))
    report(edit state, as_manager(start_of(rush.to)), period, counts)
  }

  state
}

fn count_at(state: State, interval: Int) -> Int {
  state.actuals.get(interval)?.calls else panic("the whole rush is counted")
}

// What they've asked for in each applied adjustment, found by replaying every submission in order.
fn standing_requests(state: State, author: Str, interval: Int) -> Map<Text, Int> {
  var requests = Map<Text, Int>()
  for index in 0..state.adjustments.size() {
    terms = state.known_adjustment("{index}").terms
    (share, earlier) = (terms.spread.share_at(interval), terms.replaces.sum(id => requests[id]))
    requests["{index}"] = match terms.changes_from {
      some(from) if interval < from => earlier
      _ if terms.submission.by == author => share
      some(_) => earlier.clamp(-share.abs(), share.abs())
      none => earlier
    }
  }

  requests.filter((id, _) => state.known_adjustment(id).status is :applied)
}

fn plain_part(state: State, author: Str, interval: Int) -> Int {
  var part = 0
  for id, asked in standing_requests(state, author, interval) {
    share = state.known_adjustment(id).terms.spread.share_at(interval)
    part += asked.clamp(-share.abs(), share.abs())
  }

  part
}

test "nobody gains more than their own changes brought the baseline closer" (seed: u32) {
  state = random_rush(seed)
  for author in authors {
    var closer = 0
    for interval in rush.from..rush.to {
      (actual, baseline) = (count_at(state, interval), state.baseline_under_adjustment(interval))
      theirs = max(baseline + plain_part(state, author, interval), 0)
      closer += max((actual - baseline).abs() - (actual - theirs).abs(), 0)
    }

    expect state.record_of(author).gain <= closer
  }
}

test "nobody gains or loses more calls than they asked for, or is scored where they asked for none" (
  seed: u32,
) {
  state = random_rush(seed)
  for author in authors {
    asked = List.filled_by(rush.size(), offset => {
      standing_requests(state, author, rush.from + offset).values().sum(calls => calls.abs())
    })

    record = state.record_of(author)
    expect record.gain.abs() <= asked.sum()
    expect record.intervals <= asked.count(calls => calls > 0)
  }
}

fn expect_scores_until(state: State, end: Int) {
  forecast = state.forecast(rush)
  for author in authors {
    var expected = Record {}
    for interval in rush.from..end {
      (actual, baseline) = (count_at(state, interval), state.baseline_under_adjustment(interval))
      part = plain_part(state, author, interval)
      if part == 0 { continue }
      expected.rescore(Record {}, score(actual, baseline, forecast[interval - rush.from], part))
    }

    expect state.record_of(author) == expected
  }
}

test "each record is the sum of the scores of its author's parts, before and after a discard" (
  seed: u32,
) {
  var state = random_rush(seed)
  expect_scores_until(state, rush.to)

  // This count is a month after the middle of the rush, so `discard` takes the rush in two parts.
  far = Period { from: rush.from + 1 + max_intervals, to: rush.from + 2 + max_intervals }
  report(edit state, as_manager(start_of(far.to)), far, [1])
  now = rush.from + Int(seed) % (rush.size() + 1)
  expect discard(edit state, saved_state.fake_tx("root", start_of(now), Role.admin.rank))
    == rush.to - now + 1
  expect_scores_until(state, now)
}

test "working the records out again gives the same, whatever had been saved" (seed: u32) {
  state = random_rush(seed)
  var redone = copy state
  redone.records.remove("ann")
  for person in ["bo", "meg"] {
    redone.records.put(person, Record { intervals: 9, gain: 900 })
  }

  rescore_all(edit redone)
  for person in ["ann", "bo", "cy", "meg"] {
    expect redone.record_of(person) == state.record_of(person)
  }
}
