import ./helpers { down, hour, hours, ledger_of, periods_of, reading, traffic }
import ./period { Reading }

fn cards(readings: [Reading]) -> Pattern { learn(ledger_of(readings).periods, :card) }

// Monday had 10 card sign-ins an hour until 08:00, and then 1,000 an hour.
fn monday() -> List<Reading> {
  traffic(hours(0, 8), 8, 1, 1) + traffic(hours(8, 24), 1600, 1, 1)
}

test "tomorrow's night is as quiet as today's" {
  pattern = cards(monday())
  expect [pattern.rate(hour(24 + 7)), pattern.rate(hour(24 + 8))] == [10.0, 1000.0]
  expect pattern.has_seen_every_hour()
}

test "a weekend is like a weekday until one has been seen" {
  sunday_noon = hour(6 * 24 + 12)
  expect cards(monday()).rate(sunday_noon) == 1000.0
  pattern = cards(monday() + traffic(hours(5 * 24, 6 * 24), 480, 1, 1))
  expect [pattern.rate(sunday_noon), pattern.rate(sunday_noon + 24h)] == [200.0, 1000.0]
}

test "an hour that was never seen gets the average" {
  pattern = cards(traffic(hours(9, 10), 10, 1, 1) + traffic(hours(10, 12), 50, 1, 1))
  expect pattern.rate(hour(20)) == 200.0 and not pattern.has_seen_every_hour()
  expect cards([]).rate(hour(20)) == 0.0
}

test "incomplete periods and old ones teach nothing" {
  gappy = reading(hours(24 + 12, 24 + 13), (:card, :stable), 5, 0)
  expect cards(monday() + [gappy]).rate(hour(12)) == 1000.0
  expect cards(monday() + traffic(hours(15 * 24, 16 * 24), 24, 1, 1)).rate(hour(12)) == 10.0
}

test "a period that's set aside teaches nothing of that method, and doesn't age the others" {
  late = hours(15 * 24, 16 * 24)
  periods = periods_of(monday() + traffic(late, 24, 24, 24), [down(:card, late)])
  expect [Method.card, Method.app].map(it => learn(periods, it).rate(hour(12))) == [1000.0, 10.0]
}
