import server/scenarios { day, wait }
import /src/scene { at, counts, with_center }

with scenarios

test "the forecast has each half hour's baseline and agents" {
  with_center(center => {
    expect center.pat.put("/baseline", counts("10T09:00", [50, 0])).status() == 204
    shown = center.ann.get("/forecast?from={at("10T09:00")}&to={at("10T10:30")}")
    expect shown.text_at("intervals.1.start") == "2027-03-10T09:30:00Z"
    expect scene.column(shown, "baseline") == ["50", "0", "null"]
    expect scene.column(shown, "agents") == ["12", "0", "null"]
    expect center.pat.put("/baseline", counts("10T09:00", [])).status() == 400
    expect center.pat.put("/baseline", counts("10T09:00", [-1])).status() == 400
  })
}

test "replacing a baseline takes a manager when it's late, and nobody can once it has begun" {
  with_center(center => {
    expect center.pat.put("/baseline", counts("01T10:00", [50, 50])).status() == 204
    expect center.pat.put("/baseline", counts("01T10:00", [60])).text_at("error")
      == "manager_needed"
    expect center.meg.put("/baseline", counts("01T10:00", [60])).status() == 204

    wait(1h)
    expect center.meg.put("/baseline", counts("01T10:00", [70])).text_at("error") == "frozen"
    expect center.meg.put("/baseline", counts("01T09:30", [70])).text_at("error") == "frozen"
    expect center.meg.put("/baseline", counts("01T10:00", [60, 70])).status() == 204
  })
}

test "a half hour is counted once it has ended, and its count can be corrected" {
  with_center(center => {
    wait(8 * day + 1h)
    expect center.pat.put("/actuals", counts("09T09:00", [90, 80, 70])).text_at("error")
      == "not_over"
    expect center.pat.put("/actuals", counts("09T09:00", [90, 80])).status() == 204
    expect center.pat.put("/actuals", counts("09T09:30", [85])).status() == 204
    shown = center.ann.get("/forecast?from={at("09T09:00")}&to={at("09T10:30")}")
    expect scene.column(shown, "actual") == ["90", "85", "null"]
  })
}
