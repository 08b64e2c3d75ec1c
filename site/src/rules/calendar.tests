import ./helpers { january }

// The 11th is a Monday.
fn blackout(first: Int, last: Int) -> Blackout {
  Blackout { reason: "From the {first}th", first: january(first), last: january(last) }
}

test "a blackout includes both its ends" {
  calendar = Calendar { blackouts: [blackout(12, 14)] }
  expect calendar.first_open_day(january(11)) == january(11)
  expect calendar.first_open_day(january(each(12, 13, 14, 15))) == january(15)
}

test "blackouts that are unsorted, nested or joined by a weekend are all crossed" {
  blackouts: List<Blackout> = [blackout(18, 19), blackout(13, 13), blackout(12, 15)]
  expect Calendar { blackouts }.first_open_day(january(13)) == january(16)
  expect Calendar { blackouts, skips_weekends: true }.first_open_day(january(13)) == january(20)
}

test "each closed day says why" {
  calendar = Calendar { blackouts: [blackout(14, 16)], lead_days: 2, skips_weekends: true }
  expect calendar.closure(january(11)) is none
  expect calendar.closure(january(12)) == :lead_up("From the 14th")
  expect calendar.closure(january(16)) == :blackout("From the 14th")
  expect calendar.closure(january(17)) == :weekend
}

test "a blackout to the end of time leaves no day" {
  freeze = Blackout { ..blackout(11, 11), last: Date { year: 9999, month: 12, day: 31 } }
  expect Calendar { blackouts: [freeze] }.first_open_day(january(11)) is none
}
