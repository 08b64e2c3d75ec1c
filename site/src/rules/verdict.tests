import ./evidence { Tally }
import ./helpers { fault, hour, hours, ledger_of, reading, traffic, whole_period }
import ./period { Reading, Version }

const stage = Stage { share: 10, card: 1000, phone: 2000, app: 3000 }
const standard = Standard { tolerance: 1, confidence: :ninety_five }

fn verdict_on(readings: [Reading]) -> Verdict {
  assess(ledger_of(readings).periods, hour(0), stage, standard).verdict
}

test "a stage passes at exactly its minimums" {
  expect verdict_on(traffic(hours(0, 1), 1000, 2000, 3000)) == :widen
}

test "no surplus in two methods makes up for one sign-in too few in the third" {
  (card, phone, app) = each((999, 90_000, 90_000), (90_000, 1999, 90_000), (90_000, 90_000, 2999))
  expect verdict_on(traffic(hours(0, 1), card, phone, app)) == :hold
}

test "a quiet week without a failure doesn't pass" {
  expect verdict_on([]) == :hold
  expect verdict_on(traffic(hours(0, 168), 3, 5, 8)) == :hold
}

// The ledger keeps the first counts that it's given, so these take the place of those in `traffic`.
fn with_card(successes: Int, failures: Int) -> List<Reading> {
  [reading(hours(0, 1), (:card, :update), successes, failures)]
    + traffic(hours(0, 1), 1000, 2000, 3000)
}

test "the minimums aren't enough while an interval crosses the tolerance" {
  // Against no failures, 3 in 1,000 is at most 0.88 points, and 17 is at least 1.06.
  expect verdict_on(with_card(997, 3)) == :widen
  expect verdict_on(with_card(996, 4)) == :hold
  expect verdict_on(with_card(984, 16)) == :hold
  expect verdict_on(with_card(983, 17)) == :retreat
}

test "a retreat needs five failures, but no minimum" {
  expect verdict_on(with_card(0, 4)) == :hold
  expect verdict_on(with_card(0, 5)) == :retreat
}

test "a version with no sign-ins leaves a method unclear, however well the other did" {
  silent = reading(hours(0, 1), (:phone, each(Version.all)), 0, 0)
  periods = ledger_of([silent] + traffic(hours(0, 1), 9000, 9000, 9000)).periods
  found = assess(periods, hour(0), stage, standard)
  expect found.findings.map(it => it.risk) == [:within, :unsure, :within] and found.verdict == :hold
}

test "an outage that hits both versions alike isn't blamed on the update" {
  half_failed = Tally { successes: 50_000, failures: 50_000 }
  expect risk(Sample { stable: half_failed, update: half_failed }, standard) == :within
}

test "failures in an incomplete period raise a warning, and leave the verdict alone" {
  healthy = traffic(hours(0, 1), 1000, 2000, 3000)
  readings = healthy + [reading(hours(1, 2), (:phone, :update), 100, 400)]
  expect verdict_on(readings) == :widen
  expect suspects(ledger_of(readings).periods, hour(0), standard) == [:phone]
  expect suspects(ledger_of(healthy[1..]).periods, hour(0), standard) == []
}

test "there's no warning for failures before the stage, or for those that both versions share" {
  earlier = fault(hours(-1, 0), :card)[..6]
  expect suspects(ledger_of(earlier).periods, hour(-1), standard) == [:card]
  expect suspects(ledger_of(earlier).periods, hour(0), standard) == []

  shared = whole_period(hours(0, 1), 500, 500)[1..]
  expect suspects(ledger_of(shared).periods, hour(0), standard) == []
}

fn worsening_in(readings: [Reading]) -> List<Method> {
  worsening(ledger_of(readings).periods, hour(0), standard)
}

fn quiet(from: Int, to: Int) -> List<Reading> { traffic(hours(from, to), 10, 10, 10) }

test "a method is worsening until three more hours have been counted" {
  method = each(Method.all)
  expect worsening_in(fault(hours(0, 1), method) + quiet(1, 3)) == [method]
  expect worsening_in(fault(hours(0, 1), method) + quiet(1, 4)) == []
}

test "hours that have missing data, or were never pasted, don't wait out a fault" {
  outage = if each(true, false) { quiet(1, 6)[1..] } else { [] }
  readings = fault(hours(0, 1), :phone) + outage
  expect worsening_in(readings) == [:phone]
  expect worsening_in(readings + quiet(6, 8)) == [:phone]
  expect worsening_in(readings + quiet(6, 9)) == []
}

test "good days before a gap don't hide a fault after it" {
  good_days = traffic(hours(0, 100), 900_000, 900_000, 900_000)
  expect worsening_in(good_days + fault(hours(102, 103), :app)) == [:app]
}

test "a fault from before the stage, or in an incomplete period, isn't worsening" {
  expect worsening_in([]) == []
  expect worsening_in(fault(hours(-1, 1), :card) + quiet(1, 2)) == []
  expect worsening_in(quiet(0, 1) + fault(hours(1, 2), :card)[..6]) == []
}
