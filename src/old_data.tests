// Starts the server on data that an earlier version saved.
import json
import server/scenarios { day, move_clock, power_loss, start }
import ./main
import ./scene { Center, correcting, everyone_logged_in, id_of, outcome, report, revising, totals }

with scenarios

// A scene on the first version of the scoring saved these files. It applied Ann's 200 calls and
// Bo's -80 on Tuesday, and counted 140 in each half hour. It also merged Cy's 2,000 calls on May
// 4th with Quinn's 1, and counted 600 in each. Their gains were: Ann 200, Bo 0, Cy 2,000 and Quinn
// 2,000. Last, Meg signed 34 calls of Ann's on June 1st.
const first_scoring = embed "../test/first_scoring/"

fn with_old_data(scene: fn(Center)) {
  paths = first_scoring.map(((name, _)) => "data/{name}")
  files = List.filled_by(paths.size, index => (paths[index][..], first_scoring[index].1))
  scenarios.run(main.main, files: files, () => {
    move_clock(70 * day)
    scene(everyone_logged_in())
  })
}

test "records that were saved before gains were capped and merges shared are worked out again" {
  with_old_data(center => {
    expect totals(center, "ann") == [4, 40, 240, 120, 4]
    expect totals(center, "bo") == [4, 40, 40, 0, 3]
    expect totals(center, "cy") == [4, 0, 2_000, 2_000, 20]
    expect totals(center, "quinn") == [1, 0, 1, 1, 3]

    report(center.pat, [160; 4])
    power_loss()
    start([])
    expect totals(center, "ann") == [4, 120, 320, 200, 5]
    expect totals(center, "bo") == [4, 120, 40, -80, 3]
  })
}

test "a count that was saved before first counts were kept is taken as the first" {
  with_old_data(center => {
    expect center.tuesday("first_actual") == ["140", "140", "140", "140"]
    expect center.tuesday("counted_by") == List.filled(4, json.quote(id_of(center, "pat")))
    report(center.pat, [160; 4])
    expect center.tuesday("first_actual") == ["140", "140", "140", "140"]
  })
}

test "an assessment that was saved then undoes no signature, and a signature from then counts" {
  with_old_data(center => {
    signed = center.pat.get("/adjustments?limit=1")
    expect signed.json_at("items.0.assessment.undoes_signature") == "false"
    review = center.pat.get("/adjustments/{signed.text_at("items.0.id")}/review")
    expect review.json_at("assessment.undoes_signature") == "true"
  })
}

test "an adjustment that was saved before there were revisions can be revised" {
  with_old_data(center => {
    signed = center.pat.get("/adjustments?limit=1")
    expect not signed.contains("changes_from") and not signed.contains("revised_into")
    revision = revising(center.ann, signed.text_at("items.0.id"), "06-01T09:00", 5).text_at("id")
    center.approve_and_sign(revision)
    expect outcome(center.pat.get("/adjustments/{signed.text_at("items.0.id")}")) == "revised"
  })
}

test "an adjustment that was saved before there were corrections has none, and can be corrected" {
  with_old_data(center => {
    signed = center.pat.get("/adjustments?limit=1")
    expect signed.json_at("items.0.corrections") == "[]"
    expect center.pat.post("/causes", `{"name":"outage"}`).status() == 201
    corrected = correcting(
      center.pat,
      signed.text_at("items.0.id"),
      signed.text_at("items.0.causes.0"),
      "outage",
    )
    expect outcome(corrected) == "applied" and corrected.json_at("causes") == `["outage"]`
  })
}
