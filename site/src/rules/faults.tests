import ./helpers {
  card_hour, down, fault, hour, hours, ledger_of, old_cards_down, periods_of, reading, traffic,
  whole_period,
}
import ./outage { Outage }
import ./period { Count, Period, Reading }
import ./plan { Stage, Standard }

const stage = Stage { share: 10, card: 1000, phone: 2000, app: 3000 }
const standard = Standard { tolerance: 1, confidence: :ninety_five }

fn trial_of(periods: [Period]) -> Trial { Trial { periods, since: hour(0), stage, standard } }

test "an outage on the old version doesn't clear a fault" {
  failures = each(0, 12)
  since_then = old_cards_down(5) + card_hour(6, (9000, 0), (1000, failures))
  expect worsening_in(fault(hours(0, 1), :card) + since_then).is_empty() == (failures == 0)
}

fn warned_of(readings: [Reading], since: Int = 0) -> List<Method> {
  periods = ledger_of(readings).periods
  with_uncounted_fault(Trial { periods, since: hour(since), stage, standard })
}

test "failures in an incomplete period are a fault, but never call for a retreat" {
  healthy = traffic(hours(0, 1), 1000, 2000, 3000)
  readings = healthy + [reading(hours(1, 2), (:phone, :update), 100, 400)]
  expect verdict.assess(trial_of(ledger_of(readings).periods)).verdict == :widen
  expect warned_of(readings) == [:phone] and worsening_in(readings) == [:phone]
  expect warned_of(healthy[1..]) == []
}

test "there's no warning for failures before the stage, or for those that both versions share" {
  earlier = fault(hours(-1, 0), :card)[..6]
  expect warned_of(earlier, since: -1) == [:card]
  expect warned_of(earlier) == []
  expect warned_of(whole_period(hours(0, 1), 500, 500)[1..]) == []
}

// An hour in which only cards were reported.
fn cards_only(at: Int, stable: (Count, Count), update: (Count, Count)) -> List<Reading> {
  card_hour(at, stable, update)[..2]
}

fn uncounted_fault(at: Int) -> List<Reading> { cards_only(at, (900, 0), (70, 30)) }

fn enough_cards(at: Int) -> List<Reading> { card_hour(at, (9000, 0), (1000, 0)) }

test "no other uncounted periods clear harm, before it or after" (
  others: List<(u16, u16, u16, u16)>,
  place: u8,
) {
  var readings = enough_cards(0) + uncounted_fault(2 * Int(place) + 1)
  for i, (old_good, old_bad, new_good, new_bad) in others {
    readings.append(cards_only(2 * i + 2, (old_good, old_bad), (new_good, new_bad)))
  }

  expect warned_of(readings) == [:card] and worsening_in(readings) == [:card]
}

test "harm that's spread over uncounted periods is a fault, which dates from the last of them" {
  first = enough_cards(0) + cards_only(1, (90, 0), (0, 3))
  spread = first + enough_cards(2) + cards_only(3, (90, 0), (0, 0)) + cards_only(4, (90, 0), (0, 3))
  expect worsening_in(first) == []
  expect worsening_in(spread + cards_only(5, (9000, 0), (9000, 0))) == [:card]
  expect worsening_in(spread + enough_cards(5)) == []
}

test "a healthy uncounted period doesn't renew harm, even with a chance failure" {
  healthy = cards_only(2, (900, 0), each((0, 0), (10, 0), (9, 1), (9000, 5)))
  expect worsening_in(uncounted_fault(0) + enough_cards(1) + healthy) == []
  expect worsening_in(uncounted_fault(0) + enough_cards(1) + uncounted_fault(2)) == [:card]
}

test "an outage on the old version doesn't excuse harm, even where its old counts are missing" {
  expect warned_of(old_cards_down(0) + uncounted_fault(1)) == [:card]
  expect warned_of(enough_cards(0) + uncounted_fault(1)[1..] + old_cards_down(2)) == [:card]
  expect warned_of(uncounted_fault(0)[1..] + cards_only(1, (9000, 0), (9000, 0))) == [:card]
}

test "later harm doesn't clear an earlier fault of either kind" {
  earlier = if each(true, false) { uncounted_fault(0) } else { fault(hours(0, 1), :card) }
  unclear = card_hour(5, (9000, 0), (1000, 14))
  expect worsening_in(uncounted_fault(6) + enough_cards(7)) == []
  expect worsening_in(earlier + quiet(1, 5) + unclear + uncounted_fault(6) + enough_cards(7))
    == [:card]
}

test "a counted fault neither ends the warning early nor brings it back" {
  is_cleared = each(true, false)
  between = if is_cleared { enough_cards(1) } else { quiet(1, 2) }
  readings = uncounted_fault(0) + between + fault(hours(2, 3), :card)
  expect worsening_in(readings) == [:card]
  expect warned_of(readings).is_empty() == is_cleared
}

type Row = Int where 0 <= it <= 5

test "no healthy hours before it, whole or not, hide harm in an incomplete period" (
  method: Method,
  earlier: List<(u16, Row?)>,
  quiet_hours: Row,
) {
  var readings = List<Reading>()
  for at, (sign_ins, missing) in earlier {
    var report = traffic(hours(at, at + 1), sign_ins, sign_ins, sign_ins)
    if missing is some(row) { _ = report.remove(row) }
    readings.append(report)
  }

  end = earlier.size + 1
  var latest = fault(hours(end - 1, end), method)
  for at in end..end + quiet_hours { latest.append(quiet(at, at + 1)) }
  unreported = if method == :app { Method.card } else { Method.app }
  readings.append(latest.filter(it => it.cell.0 != unreported))
  expect warned_of(readings) == [method]
}

fn worsening_in(readings: [Reading]) -> List<Method> {
  worsening(trial_of(ledger_of(readings).periods)).map(it => it.method)
}

fn quiet(from: Int, to: Int) -> List<Reading> { traffic(hours(from, to), 10, 10, 10) }

test "a method is worsening until it has had its own minimum since the fault" {
  (method, card, phone, app) =
    each((Method.card, 999, 0, 0), (Method.phone, 0, 1999, 0), (Method.app, 0, 0, 2999))
  one_short = fault(hours(0, 1), method) + traffic(hours(1, 100), card, phone, app)
  expect worsening_in(one_short) == [method]
  expect worsening_in(one_short + traffic(hours(100, 101), 1, 1, 1)) == []
}

test "only successes count toward the minimum that clears a fault" {
  successes = each(999, 1000)
  since_then =
    [reading(hours(1, 5), (:card, :update), successes, 1)] + traffic(hours(1, 5), 1000, 0, 0)
  expect worsening_in(fault(hours(0, 1), :card) + since_then).is_empty() == (successes == 1000)
}

test "a fault isn't cleared by sign-ins that are unclear, or that came before another fault" {
  first = fault(hours(0, 1), :card)
  healthy = traffic(hours(1, 4), 1000, 0, 0)
  expect worsening_in(first + healthy) == []
  expect worsening_in(first + [reading(hours(1, 4), (:card, :update), 1000, 4)] + healthy)
    == [:card]
  expect worsening_in(first + healthy + fault(hours(9, 10), :card) + quiet(10, 20)) == [:card]
}

test "hours that have missing data, or were never pasted, don't wait out a fault" {
  gap = if each(true, false) { traffic(hours(1, 6), 9000, 9000, 9000)[1..] } else { [] }
  readings = fault(hours(0, 1), :phone) + gap
  expect worsening_in(readings) == [:phone]
  expect worsening_in(readings + quiet(6, 8)) == [:phone]
  expect worsening_in(readings + traffic(hours(6, 9), 0, 2000, 0)) == []
}

test "a gap doesn't split a fault into halves that are too small to count" {
  halves = [hours(0, 1), hours(9, 10)].map(span => {
    [reading(span, (:app, :update), 0, 3)] + traffic(span, 100, 100, 100)
  })

  expect worsening_in(halves[0]) == [] and worsening_in(halves[1]) == []
  expect worsening_in(halves[0] + halves[1]) == [:app]
}

test "good days before a gap don't hide a fault after it" {
  good_days = traffic(hours(0, 100), 900_000, 900_000, 900_000)
  expect worsening_in(good_days + fault(hours(102, 103), :app)) == [:app]
}

test "a fault is worsening if it straddles the stage's start, but not if it ended by then" {
  expect worsening_in([]) == []
  expect worsening_in(fault(hours(-1, 0), :card) + quiet(1, 2)) == []
  expect worsening_in(fault(hours(-1, 1), :card) + quiet(1, 2)) == [:card]
}

test "a period that's set aside doesn't clear a fault of either kind" {
  earlier = if each(true, false) { uncounted_fault(0) } else { fault(hours(0, 1), :card) }
  method = each(Method.card, Method.phone)
  periods = periods_of(earlier + traffic(hours(5, 8), 1000, 0, 0), [down(method, hours(5, 6))])
  expect worsening(trial_of(periods)).is_empty() == (method == :phone)
}

// The methods that are warned of when card is set aside in these hours.
fn warned_of_with(readings: [Reading], set_aside: [Int]) -> List<Method> {
  outages = set_aside.map(it => down(:card, hours(it, it + 1)))
  with_uncounted_fault(trial_of(periods_of(enough_cards(0) + readings, outages)))
}

fn both_down(at: Int) -> List<Reading> { card_hour(at, (1000, 9000), (300, 2700)) }

fn three_failures(at: Int) -> List<Reading> { cards_only(at, (90, 0), (0, 3)) }

test "a period that's set aside is held against its own old counts, or the stage's if it has none" {
  expect warned_of_with(both_down(1), [1]) == []
  expect warned_of_with(card_hour(1, (1000, 9000), (0, 3000)), [1]) == [:card]
  expect warned_of_with(card_hour(1, (0, 0), (300, 2700)), [1]) == [:card]
  expect warned_of_with(both_down(1) + card_hour(2, (0, 0), (300, 2700)), [1, 2]) == [:card]
}

test "harm that's spread over two uncounted periods is a fault, whichever of them is set aside" {
  set_aside: List<Int> = each([], [1], [3], [1, 3])
  between = if each(true, false) { enough_cards(2) } else { cards_only(2, (90, 0), (0, 0)) }
  expect warned_of_with(three_failures(1) + between, set_aside) == []
  expect warned_of_with(three_failures(1) + between + three_failures(3), set_aside) == [:card]
}

test "a period of the other kind doesn't dilute spread harm" {
  expect warned_of_with(three_failures(1) + both_down(2) + three_failures(3), [2]) == [:card]
  healthy = cards_only(2, (9000, 0), (9000, 0))
  expect warned_of_with(three_failures(1) + healthy + three_failures(3), [1, 3]) == [:card]
}

test "an outage's failures aren't held against the old counts of an uncounted period beside it" {
  (outage_at, other_at) = each((1, 2), (2, 1))
  by_chance = cards_only(other_at, (9800, 200), (96, 4))
  expect warned_of_with(both_down(outage_at) + by_chance, [outage_at]) == []
}

test "no other periods that are set aside hide harm in one" (
  others: List<(u16, u16, u16, u16)>,
  place: u8,
) {
  var readings = card_hour(2 * Int(place) + 1, (500, 500), (100, 900))
  for i, (old_good, old_bad, new_good, new_bad) in others {
    readings.append(card_hour(2 * i + 2, (old_good, old_bad), (new_good, new_bad)))
  }

  periods =
    periods_of(enough_cards(0) + readings, [Outage { ..down(:card, hours(1, 2)), to: none }])
  expect with_uncounted_fault(trial_of(periods)) == [:card]
}
