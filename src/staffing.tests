import ./policy { first_policy }

// 80 calls need 18 agents, 100 need 21, 110 need 23, 120 need 25, and 150 need 30.
fn moved(rows: List<(Calls, Calls, Calls)>) -> Int {
  shifts = rows.map(((baseline, before, after)) => Shift { baseline, before, after })
  agents_moved(shifts, first_policy.service)
}

test "the half hour that moves most decides, in either direction" {
  expect moved([(100, 100, 110), (100, 100, 120)]) == 4
  expect moved([(100, 100, 110), (100, 100, 80)]) == 3
}

test "a small change on top of another counts as both" { expect moved([(100, 110, 120)]) == 4 }

test "undoing a large change is large" { expect moved([(100, 150, 100)]) == 9 }

test "a half hour that it leaves alone doesn't count" { expect moved([(100, 150, 150)]) == 0 }
