fn shares(total: Change, weights: [Size]) -> List<Change> {
  Spread(Period { from: 0, to: weights.size }, total, weights).shares
}

test "calls follow the weights" {
  expect shares(60, [100, 0, 200, 300]) == [10, 0, 20, 30]
  expect shares(100, [5, 5, 5]) == [33, 33, 34]
  expect shares(-100, [5, 5, 5]) == [-33, -33, -34]
}

test "a few calls fall evenly, even where none were expected" {
  expect shares(2, [9, 9, 9, 9, 9, 9]) == [0, 0, 1, 0, 0, 1]
  expect shares(2, [0, 0, 0, 0]) == [0, 1, 0, 1]
}

test "the largest change fits the largest baseline" {
  expect shares(-max_change, List.filled(max_intervals, max_calls))
    .all(share => share == -max_calls)
}

test "no share goes against its total" (total: Change, first: u16, rest: List<u16>) {
  weights: List<Size> = ([first] + rest).map(weight => Size(weight))
  expect shares(total, weights).all(share => share * total >= 0)
}
