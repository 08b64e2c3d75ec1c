import ./helpers { hours, ledger_of, reading, whole_period }

test "a period that's pasted twice is kept once" {
  report = whole_period(hours(0, 1), 90, 10)
  var ledger = Ledger()
  expect ledger.paste(report) == List.filled(6, Outcome.added)
  expect ledger.paste(report) == List.filled(6, Outcome.repeated)
  expect ledger == ledger_of(report)
}

test "different counts for a known period don't replace the first" {
  first = reading(hours(0, 1), (:card, :update), 90, 10)
  var ledger = ledger_of([first])
  expect ledger.record(reading(hours(0, 1), (:card, :update), 100, 0)) == :conflicting
  expect ledger == ledger_of([first])
}

test "a period that shares any time with a known one is refused" {
  (from, to) = each((1, 3), (2, 3), (3, 4), (4, 6), (0, 24))
  var ledger = ledger_of(whole_period(hours(2, 5), 9, 1))
  expect ledger.record(reading(hours(from, to), (:app, :stable), 1, 1)) == :overlapping
  expect ledger.periods.size == 1
}

test "periods are kept in order, and may touch" {
  spans = [hours(4, 5), hours(0, 2), hours(2, 4)]
  ledger = ledger_of(spans.flat_map(span => whole_period(span, 1, 0)))
  expect ledger.periods.map(it => it.span) == [hours(0, 2), hours(2, 4), hours(4, 5)]
}

test "a blank count leaves a period incomplete until it's reported, even as zero" {
  report = whole_period(hours(0, 1), 0, 0)
  late = each(0..6)
  var ledger = ledger_of(report.filter(it => it != report[late]))
  expect ledger.record(Reading { ..report[late], counts: none }) == :blank
  expect not ledger.periods[0].is_complete()
  expect ledger.record(report[late]) == :added
  expect ledger.periods[0].is_complete()
}

test "a removed period can be pasted afresh" {
  var ledger = ledger_of(whole_period(hours(0, 1), 5, 0) + whole_period(hours(1, 2), 7, 0))
  ledger.remove(hours(0, 1))
  expect ledger == ledger_of(whole_period(hours(1, 2), 7, 0))
  expect ledger.record(reading(hours(0, 1), (:card, :stable), 6, 0)) == :added
}

test "removing a period that isn't there leaves those that it overlaps" {
  report = whole_period(hours(0, 1), 5, 0) + whole_period(hours(1, 2), 7, 0)
  var ledger = ledger_of(report)
  ledger.remove(hours(0, 2))
  expect ledger == ledger_of(report)
}
