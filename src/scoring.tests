import ./policy { first_policy }

test "a change gains the error that it removed" {
  expect score(actual: 150, forecast: 140, own: 40).gain() == 40
  expect score(actual: 120, forecast: 140, own: 40).gain() == 0
  expect score(actual: 110, forecast: 140, own: 40).gain() == -20
  expect score(actual: 50, forecast: 60, own: -40).gain() == 40
  expect score(actual: 50, forecast: 50, own: 100).gain() == 50
}

test "a limit moves by one agent for each 100 calls, from 0 to 20" {
  (gain, limit) =
    each((0, 3), (99, 3), (100, 4), (250, 5), (9_000, 20), (-99, 3), (-100, 2), (-900, 0))
  expect Record { error_with: 1_000, error_without: 1_000 + gain }.limit(first_policy) == limit
}
