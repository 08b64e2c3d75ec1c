import ./helpers { hour, hours, ledger_of, reading, whole_period }

test "each method and version is added up by itself" {
  ledger = ledger_of(
    whole_period(hours(0, 1), 100, 1) + [
      reading(hours(1, 2), (:card, :stable), 10, 2),
      reading(hours(1, 2), (:card, :update), 20, 3),
      reading(hours(1, 2), (:phone, :stable), 30, 4),
      reading(hours(1, 2), (:phone, :update), 40, 5),
      reading(hours(1, 2), (:app, :stable), 50, 6),
      reading(hours(1, 2), (:app, :update), 60, 7),
    ]
  )

  // The failures that are expected are 101 × 1/101 and 45 × 4/34.
  expect sample(ledger.periods, hour(0), :phone) == Sample {
    stable: Tally { successes: 130, failures: 5 },
    update: Tally { successes: 140, failures: 6 },
    expected: 6_294_117_647_058_823_530,
  }
}

test "one missing count takes the whole period out, for every method" {
  ledger = ledger_of(whole_period(hours(0, 1), 9, 1) + whole_period(hours(1, 2), 500, 7)[1..])
  method = each(Method.all)
  expect sample(ledger.periods, hour(0), method).update.sign_ins() == 10
}

test "periods before the stage, or across its start, aren't its evidence" {
  spans = [hours(0, 2), hours(2, 4), hours(4, 6)]
  ledger = ledger_of(spans.flat_map(span => whole_period(span, 9, 1)))
  expect sample(ledger.periods, hour(2), :app).update.sign_ins() == 20
  expect sample(ledger.periods, hour(3), :app).update.sign_ins() == 10
}
