import json
import tasks
import server/scenarios { day, move_clock, power_loss, start, wait }
import /src/scene {
  Center, at, column, counts, decide, discarding, everyone_logged_in, hire, id_of, logged_in,
  merging, outcome, proposal, propose, record, report, revising, totals, with_bill_run, with_center,
}

with scenarios

test "the forecast has each half hour's baseline and agents" {
  with_center(center => {
    expect center.pat.put("/baseline", counts("10T09:00", [50, 0])).status() == 204
    shown = center.ann.get("/forecast?from={at("10T09:00")}&to={at("10T10:30")}")
    expect shown.text_at("intervals.1.start") == "2027-03-10T09:30:00Z"
    expect scene.column(shown, "baseline") == ["50", "0", "null"]
    expect scene.column(shown, "agents") == ["12", "0", "null"]
    expect center.pat.put("/baseline", counts("10T09:00", [])).status() == 400
    expect center.pat.put("/baseline", counts("10T09:00", [-1])).status() == 400
  })
}

test "replacing a baseline takes a manager when it's late, and nobody can once it has begun" {
  with_center(center => {
    expect center.pat.put("/baseline", counts("01T10:00", [50, 50])).status() == 204
    expect center.pat.put("/baseline", counts("01T10:00", [60])).text_at("error")
      == "manager_needed"
    expect center.meg.put("/baseline", counts("01T10:00", [60])).status() == 204

    wait(1h)
    expect center.meg.put("/baseline", counts("01T10:00", [70])).text_at("error") == "frozen"
    expect center.meg.put("/baseline", counts("01T09:30", [70])).text_at("error") == "frozen"
    expect center.meg.put("/baseline", counts("01T10:00", [60, 70])).status() == 204
  })
}

test "a half hour is counted once it has ended, and its count can be corrected" {
  with_center(center => {
    wait(8 * day + 1h)
    expect center.pat.put("/actuals", counts("09T09:00", [90, 80, 70])).text_at("error")
      == "not_over"
    expect center.pat.put("/actuals", counts("09T09:00", [90, 80])).status() == 204
    expect center.pat.put("/actuals", counts("09T09:30", [85])).status() == 204
    shown = center.ann.get("/forecast?from={at("09T09:00")}&to={at("09T10:30")}")
    expect scene.column(shown, "actual") == ["90", "85", "null"]
  })
}

fn expect_uncounted(center: Center) {
  for field in ["actual", "first_actual", "counted_by", "counted_at"] {
    expect center.tuesday(field) == ["null", "null", "null", "null"]
  }
}

test "a count that's been replaced shows the first one, and who set it when" {
  with_center(center => {
    center.approve_and_sign(propose(center.ann, "bill-run", 400))
    wait(9 * day)
    expect_uncounted(center)
    report(center.pat, [200; 4])
    expect record(center, "ann").int_at("limit") == 7
    for calls in [150, 100] {
      wait(1m)
      report(center.quinn, [calls; 4])
    }

    wait(1m)
    report(center.pat, [100; 4])

    power_loss()
    start([])
    expect center.tuesday("actual") == ["100", "100", "100", "100"]
    expect center.tuesday("first_actual") == ["200", "200", "200", "200"]
    expect center.tuesday("counted_by") == List.filled(4, json.quote(id_of(center, "quinn")))
    expect center.tuesday("counted_at").all(time => time.starts_with(`"2027-03-10T09:02:`))
    expect totals(center, "ann") == [4, 400, 0, -400, 0]
  })
}

test "an admin discards the counts of a fast clock, and planning goes on" {
  with_bill_run(16, (_, _) => {
    move_clock(366 * day)
    ahead = everyone_logged_in()
    report(ahead.pat, [104; 4])
    expect ahead.pat.put("/actuals", `{"from":"2028-03-01T08:30:00Z","calls":[90]}`).status() == 204
    expect totals(ahead, "ann") == [4, 0, 16, 16, 3]

    move_clock(-366 * day)
    center = everyone_logged_in()
    expect outcome(center.bo.post("/adjustments", proposal("outage", 16))) == "frozen"
    refused = discarding(center.meg)
    expect refused.status() == 403 and outcome(refused) == "forbidden"
    expect discarding(logged_in("root")).body == `{"discarded":5}`
    expect discarding(logged_in("root")).body == `{"discarded":0}`

    power_loss()
    start([])
    expect totals(center, "ann") == [0, 0, 0, 0, 3]
    expect center.tuesday() == ["104", "104", "104", "104"]
    expect_uncounted(center)
    expect decide(center.pat, "approve", propose(center.bo, "outage", 16)) == "applied"
    expect center.tuesday() == ["108", "108", "108", "108"]
  })
}

test "what a discard unfreezes is waiting again" {
  with_center(first => {
    (anns, bos) = (propose(first.ann, "bill-run", 16), propose(first.bo, "bill-run", 16))
    move_clock(366 * day)
    report(everyone_logged_in().pat, [104; 4])
    move_clock(-366 * day)
    center = everyone_logged_in()
    expect center.show(anns).json_at("is_frozen") == "true"
    expect decide(center.pat, "approve", anns) == "frozen"

    expect discarding(logged_in("root")).int_at("discarded") == 4
    expect center.show(anns).json_at("is_frozen") == "false"
    review = center.pat.get("/adjustments/{anns}/review")
    expect review.text_at("overlaps.0.id") == bos
    expect review.json_at("overlaps.0.needs_ruling") == "true"
    expect decide(center.pat, "approve", anns) == "applied"
    expect center.tuesday() == ["104", "104", "104", "104"]
  })
}

test "a discard keeps the counts that have ended, and frees only what hasn't begun" {
  with_bill_run(16, (center, id) => {
    move_clock(8 * day + 3h)
    report(center.pat, [104; 4])
    move_clock(-110m)
    expect discarding(logged_in("root")).body == `{"discarded":2}`
    expect center.tuesday("actual") == ["104", "104", "null", "null"]
    expect totals(center, "ann") == [2, 0, 8, 8, 3]
    expect outcome(revising(center.ann, id, "09T10:00", 1)) == "frozen"
    expect outcome(revising(center.ann, id, "09T10:30", 1)) == "pending"
  })
}

test "an admin who's scored on one of those counts can't discard any" {
  with_center(center => {
    admin = logged_in("root")
    expect decide(center.pat, "approve", propose(admin, "outage", 4, "09T10:00", "09T10:30"))
      == "applied"
    move_clock(366 * day)
    ahead = everyone_logged_in()
    report(ahead.pat, [102; 4])
    expect ahead.pat.put("/actuals", counts("12-25T09:00", [90])).status() == 204

    move_clock(-358 * day + 1h)
    later = everyone_logged_in()
    refused = discarding(logged_in("root"))
    expect refused.status() == 403 and outcome(refused) == "own_adjustment"
    expect totals(later, "root") == [1, 2, 2, 0, 3]

    // Their own half hour has now ended.
    wait(30m)
    expect discarding(logged_in("root")).body == `{"discarded":2}`
    expect later.tuesday("actual") == ["102", "102", "102", "null"]
  })
}

test "an admin may discard a merge's count where they have no part, and so no score" {
  with_center(center => {
    admin = logged_in("root")
    ids = [propose(center.ann, "bill-run", 16), propose(admin, "bill-run", 1, to: "09T09:30")]
    expect decide(center.pat, "approve", merging(center.pat, copy ids, 16).text_at("id"))
      == "applied"
    move_clock(8 * day + 3h)
    expect center.pat.put("/actuals", counts("09T10:30", [104])).status() == 204
    move_clock(-3h)
    expect discarding(admin).body == `{"discarded":1}`
  })
}

test "of two discards at once, one removes the counts, and no score is taken away twice" {
  with_bill_run(16, (center, _) => {
    admins = [logged_in("root"), hire(logged_in("root"), "al", :admin).client]
    move_clock(8 * day + 3h)
    report(center.pat, [104; 4])
    move_clock(-110m)
    discarded = simulate(only: [], () => {
      tasks.map_index(2, index => discarding(admins[index]).int_at("discarded"))
    })

    expect discarded.sorted() == [0, 2]
    expect totals(center, "ann") == [2, 0, 8, 8, 3]
  })
}

// The rest sets the clock back and forth over Tuesday's first eight half hours from 09:00. Ann's
// adjustment adds 4 calls to each of the first four.

type HalfHour = Int where 0 <= it < 8
type Action = count(HalfHour, Volume) | discard
type Volume = as_baseline | as_adjusted | quiet
data Step { clock: HalfHour, action: Action }
type Steps = List<Step> where it.size <= 12

table calls_in(volume: Volume) -> Int {
  :as_baseline => 100
  :as_adjusted => 104
  :quiet       => 0
}

fn time_of(half_hour: Int) -> Text {
  "09T{(9 + half_hour / 2).zero_pad(2)}:{(half_hour % 2 * 30).zero_pad(2)}"
}

fn as_column(by_half_hour: Map<Int, Int>) -> List<Text> {
  List.filled_by(8, it => by_half_hour.get(it).map(calls => "{calls}") else "null")
}

test "wherever the clock has been, the counts that remain are all that's scored and frozen" (
  steps: Steps,
) {
  with_bill_run(16, (center, _) => {
    admin = logged_in("root")
    move_clock(8 * day)
    var now = 0, model = Map<Int, Int>(), firsts = Map<Int, Int>()
    for done, step in steps {
      move_clock((step.clock - now) * 30m)
      now = step.clock
      match step.action {
        :count(half_hour, volume) => {
          reply = center.pat.put("/actuals", counts(time_of(half_hour), [calls_in(volume)]))
          expect reply.status() == if half_hour < now { 204 } else { 409 }
          if half_hour < now {
            if not model.has(half_hour) { firsts[half_hour] = calls_in(volume) }
            model[half_hour] = calls_in(volume)
          }
        }
        :discard => {
          expect discarding(admin).int_at("discarded") == model.count((it, _) => it >= now)
          model.retain((it, _) => it < now)
          firsts.retain((it, _) => it < now)
        }
      }

      shown = center.ann.get("/forecast?from={at(time_of(0))}&to={at(time_of(8))}")
      expect column(shown, "actual") == as_column(model)
      expect column(shown, "first_actual") == as_column(firsts)
      scores =
        model.filter_map((it, calls) => if it >= 4 { none } else if calls == 104 { 4 } else { -4 })
      anns = record(center, "ann")
      expect anns.int_at("intervals") == scores.size and anns.int_at("gain") == scores.sum()
      for half_hour in 4..8 {
        is_frozen = half_hour <= now or model.any((it, _) => it >= half_hour)
        reply = center.meg.put("/baseline", counts(time_of(half_hour), [done]))
        expect reply.status() == if is_frozen { 409 } else { 204 }
      }
    }
  })
}
