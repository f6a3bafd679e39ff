import ./policy { first_policy }

test "a change gains the error that it removed" {
  expect score(actual: 150, baseline: 100, forecast: 140, own: 40).gain == 40
  expect score(actual: 120, baseline: 100, forecast: 140, own: 40).gain == 0
  expect score(actual: 110, baseline: 100, forecast: 140, own: 40).gain == -20
  expect score(actual: 50, baseline: 100, forecast: 60, own: -40).gain == 40
  expect score(actual: 50, baseline: 0, forecast: 50, own: 60).gain == 40
  expect score(actual: 50, baseline: 0, forecast: 50, own: 100).error_without == 50
}

test "a gain is capped by what the change would have gained alone, but never turned into a loss" {
  expect score(actual: 140, baseline: 100, forecast: 130, own: 50).gain == 30
  expect score(actual: 100, baseline: 100, forecast: 100, own: 500).gain == 0
  expect score(actual: 160, baseline: 100, forecast: 130, own: -20).gain == -20

  // Alone, this cut would have left 0 calls, and not -100.
  expect score(actual: 10, baseline: 100, forecast: 10, own: -200).gain == 80
}

test "a limit moves by one agent for each 100 calls, from 0 to 20" {
  (gain, limit) =
    each((0, 3), (99, 3), (100, 4), (250, 5), (9_000, 20), (-99, 3), (-100, 2), (-900, 0))
  expect Record { gain }.limit(first_policy) == limit
}
