import ./helpers { hour, hours, ledger_of, reading }

test "the line is level wherever a period straddles the start, has a gap or is absent" {
  periods = ledger_of(
    helpers.traffic(hours(0, 2), 500, 1, 1)
      + helpers.traffic(hours(2, 3), 10, 1, 1)
      + helpers.traffic(hours(4, 5), 20, 1, 1)
      + [reading(hours(5, 6), (:card, :update), 700, 0)]
  ).periods

  expect progress(periods, hour(1), :card).map(it => (it.at, it.sign_ins)) == [
    (hour(1), 0.0), (hour(2), 0.0), (hour(3), 10.0),
    (hour(4), 10.0), (hour(5), 30.0), (hour(6), 30.0),
  ]

  expect gaps(periods, hour(1)) == [hours(1, 2), hours(3, 4), hours(5, 6)]
}

test "a window has its nights, and ticks at round times" {
  expect nights(hours(8, 48)) == [hours(23, 31), hours(47, 55)]
  expect ticks(hours(8, 20)) == [9, 12, 15, 18].map(hour)
  expect ticks(hours(8, 100)) == [24, 48, 72, 96].map(hour)
}

test "no window has too many ticks for a phone" (length: u16) {
  expect 1 <= ticks(hours(5, 12 + Int(length))).size <= 5
}
