import time
import ./ledger { Ledger }
import ./outage { Outage }
import ./period { Cell, Count, Counts, Method, Period, Reading, Span, all_cells }
import ./report

// Hours from midnight in Tallinn on Monday 11 January 2027.
pub fn hour(hours: Int) -> Moment {
  (time.parse("2027-01-11T00:00:00+02:00") else panic("that's a time")) + 1h * hours
}

pub fn hours(from: Int, to: Int) -> Span { Span { from: hour(from), to: hour(to) } }

pub fn reading(span: Span, cell: Cell, successes: Count, failures: Count) -> Reading {
  Reading { span, cell, counts: Counts { successes, failures } }
}

// All six readings of a period, each with the same counts.
pub fn whole_period(span: Span, successes: Count, failures: Count) -> List<Reading> {
  all_cells.map(cell => reading(span, cell, successes, failures))
}

pub fn ledger_of(readings: [Reading]) -> Ledger { Ledger().after_pasting(readings) }

pub fn january(day: Int) -> time.Date {
  time.Date.of(2027, 1, day) else panic("January has that day")
}

// A whole period with these sign-ins on the update, none of which failed, and nine times as many on
// the stable version.
pub fn traffic(span: Span, card: Int, phone: Int, app: Int) -> List<Reading> {
  [(Method.card, card), (Method.phone, phone), (Method.app, app)].flat_map(((method, count)) => [
    reading(span, (method, :stable), count * 9, 0),
    reading(span, (method, :update), count, 0),
  ])
}

// A whole period in which half of a method's 100 sign-ins on the update failed. The ledger keeps
// the first counts that it's given, so these take the place of those in `traffic`.
pub fn fault(span: Span, method: Method) -> List<Reading> {
  [reading(span, (method, :update), 50, 50)] + traffic(span, 100, 100, 100)
}

pub fn down(method: Method, span: Span) -> Outage {
  Outage { methods: [method], reason: "Down", from: span.from, to: span.to }
}

pub fn periods_of(readings: [Reading], outages: [Outage]) -> List<Period> {
  outage.set_aside(ledger_of(readings).periods, outages)
}

// An hour with these card counts, in which the other methods are healthy.
pub fn card_hour(at: Int, stable: (Count, Count), update: (Count, Count)) -> List<Reading> {
  span = hours(at, at + 1)
  [
    reading(span, (:card, :stable), stable.0, stable.1),
    reading(span, (:card, :update), update.0, update.1),
  ] + traffic(span, 0, 2000, 3000)
}

// This makes any update look good in the totals.
pub fn old_cards_down(at: Int) -> List<Reading> { card_hour(at, (0, 1_000_000), (0, 0)) }

// What is read of a report at the end of 11 January, and why any of its lines is refused.
pub fn readings_in(text: Str) -> List<Reading> {
  report.parse(text, hour(24)).lines.map(it => it.reading)
}

pub fn refusals_in(text: Str) -> List<Text> {
  report.parse(text, hour(24)).refused.map(it => "{it.number}: {it.explanation}")
}
