import ./evidence { Tally }
import ./helpers { card_hour, hour, hours, ledger_of, old_cards_down, reading, traffic }
import ./period { Period, Reading, Version }
import ./plan { Stage }

const stage = Stage { share: 10, card: 1000, phone: 2000, app: 3000 }
const standard = Standard { tolerance: 1, confidence: :ninety_five }

fn trial_of(periods: [Period]) -> Trial { Trial { periods, since: hour(0), stage, standard } }

fn verdict_on(readings: [Reading]) -> Verdict {
  assess(trial_of(ledger_of(readings).periods)).verdict
}

test "a stage passes at exactly its minimums" {
  expect verdict_on(traffic(hours(0, 1), 1000, 2000, 3000)) == :widen
}

test "no surplus in two methods makes up for one sign-in too few in the third" {
  (card, phone, app) = each((999, 90_000, 90_000), (90_000, 1999, 90_000), (90_000, 90_000, 2999))
  expect verdict_on(traffic(hours(0, 1), card, phone, app)) == :hold
}

test "a quiet week without a failure doesn't pass" {
  expect verdict_on([]) == :hold
  expect verdict_on(traffic(hours(0, 168), 3, 5, 8)) == :hold
}

// The ledger keeps the first counts that it's given, so these take the place of those in `traffic`.
fn with_card(successes: Int, failures: Int) -> List<Reading> {
  [reading(hours(0, 1), (:card, :update), successes, failures)]
    + traffic(hours(0, 1), 1000, 2000, 3000)
}

test "the minimums aren't enough while an interval crosses the tolerance" {
  // Against no failures, 3 in 1,003 is at most 0.88 points, and 17 in 1,017 is at least 1.04.
  expect verdict_on(with_card(1000, 3)) == :widen
  expect verdict_on(with_card(1000, 4)) == :hold
  expect verdict_on(with_card(1000, 16)) == :hold
  expect verdict_on(with_card(1000, 17)) == :retreat
}

test "a retreat needs five failures, but no minimum" {
  expect verdict_on(with_card(0, 4)) == :hold
  expect verdict_on(with_card(0, 5)) == :retreat
}

test "a version with no sign-ins leaves a method unclear, however well the other did" {
  silent = reading(hours(0, 1), (:phone, each(Version.all)), 0, 0)
  periods = ledger_of([silent] + traffic(hours(0, 1), 9000, 9000, 9000)).periods
  found = assess(trial_of(periods))
  expect found.findings.map(it => it.risk) == [:within, :unsure, :within] and found.verdict == :hold
}

test "an outage that hits both versions alike isn't blamed on the update" {
  half_failed = Tally { successes: 50_000, failures: 50_000 }
  expect risk(Sample { stable: half_failed, update: half_failed }, standard) == :within
}

test "a rise that's exactly at the tolerance passes like with like, though thirds don't add up" {
  // Each hour expects 1,000/3 failures, and the tolerance allows 30 more in all.
  failures = each(1030, 1031)
  thirds = [1, 2].flat_map(at => card_hour(at, (2, 1), (660, 340)))
    + card_hour(3, (2, 1), (1680 - failures, failures - 680))
  expect verdict_on(old_cards_down(0) + thirds) == if failures == 1030 { :widen } else { :hold }
}

test "a period with no old attempts expects no failures" {
  failures = each(10, 11)
  alone = card_hour(1, (0, 0), (1000, failures))
  expect verdict_on(old_cards_down(0) + alone) == if failures == 10 { :widen } else { :hold }
}

test "like with like agrees with a plain model" (counts: List<(u8, u8, u8, u8)>) {
  var readings = List<Reading>(), excess = 0.0, attempts = 0.0
  for at, (old_good, old_bad, new_good, new_bad) in counts {
    readings.append(card_hour(at, (old_good, old_bad), (new_good, new_bad)))
    old_rate = if old_bad == 0 { 0.0 } else { F64(old_bad) / (F64(old_good) + F64(old_bad)) }
    attempts += F64(new_good) + F64(new_bad)
    excess += F64(new_bad) - (F64(new_good) + F64(new_bad)) * old_rate
  }

  card = assess(trial_of(ledger_of(readings).periods)).findings[0]
  expect card.is_within_like_with_like == (excess <= attempts * 0.01 + 1e-9)
}
