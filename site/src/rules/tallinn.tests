import ./helpers { hour, january }

test "one moment may be spelled in many ways" {
  text = each(
    "2027-01-11 14:00",
    "2027-01-11T14:00:00",
    "2027-01-11T12:00Z",
    "2027-01-11 13:00+01:00",
    "11.01.2027 14:00",
    "11.01.2027 14:00:00",
  )
  expect parse(text) == hour(14)
}

expect parse("2027-01-11") == hour(0)
expect parse("2027-01-11 24:00") == hour(24)
expect parse("2027-07-01 12:00") == parse("2027-07-01T09:00Z")
expect parse("2027-10-31 03:30") fails BadTime.ambiguous
expect parse("2027-03-28 03:30") fails BadTime.skipped
expect parse("2027-02-30 10:00") fails BadTime.unreadable
expect parse("0027-01-11 14:00") fails BadTime.unreadable
expect parse("11.01.27 14:00") fails BadTime.unreadable

// At one in the morning it's still the day before in UTC.
expect date(hour(1)) == january(11)

// The claims about blackouts take this date on trust.
test "a day begins at 22:00 UTC in winter, and at 21:00 in summer" {
  (start, day) = each(
    ("2027-03-27T22:00Z", "2027-03-28"),
    ("2027-03-28T21:00Z", "2027-03-29"),
    ("2027-10-30T21:00Z", "2027-10-31"),
    ("2027-10-31T22:00Z", "2027-11-01"),
  )

  expect date(parse(start)) == Date.parse(day)
  expect date(parse(start) - 1ms).plus_days(1) == Date.parse(day)
}

test "every half hour of a year reads back as it was written" {
  for half_hours in 0..366 * 48 {
    moment = hour(0) + 30m * half_hours
    expect parse(write(moment)) == moment
  }
}

test "a time between minutes reads back exactly" (ms: u32) {
  moment = hour(0) + Duration.from_ms(ms)
  expect parse(write_exactly(moment)) == moment
}
