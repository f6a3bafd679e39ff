fn between(from: Str, to: Str) -> Period {
  period_between(Timestamp.parse(from), Timestamp.parse(to))
}

test "a period is a whole number of half hours, in any time zone" {
  expect between("1970-01-01T02:30:00+01:00", "1970-01-02T00:00:00Z") == Period { from: 3, to: 48 }
  expect between("2027-03-01T00:00:00Z", "2027-04-01T00:00:00Z").size() == max_intervals
  expect between("9999-12-31T23:00:00Z", "9999-12-31T23:30:00Z").size() == 1
}

test "any other period is refused" {
  (from, to) = each(
    ("2027-03-01T09:15:00Z", "2027-03-01T10:00:00Z"),
    ("2027-03-01T09:00:00Z", "2027-03-01T10:00:00.000000001Z"),
    ("2027-03-01T09:00:00Z", "2027-03-01T09:00:00Z"),
    ("2027-03-01T10:00:00Z", "2027-03-01T09:00:00Z"),
    ("2027-03-01T00:00:00Z", "2027-04-01T00:30:00Z"),
    ("1969-12-31T23:30:00Z", "1970-01-01T00:30:00Z"),
  )
  expect between(from, to) fails error.Error { status: 400, .. }
}

expect period_of(Timestamp.parse("9999-12-31T23:30:00Z"), 2) fails error.Error { status: 400, .. }
