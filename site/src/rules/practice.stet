// A made-up service with a clock of its own, on which the page can be tried without waiting.
import random
import time { Date }
import ./calendar { Blackout, Calendar }
import ./period { Cell, Counts, Method, Reading, Span, all_cells }
import ./rollout { Rollout }
import ./tallinn

pub data Practice {
  rollout: Rollout,
  now: Moment,
  breaks_phones: Bool = false,
  are_cards_down: Bool = false,
}

table busiest_hour(method: Method) -> F64 {
  :card  => 2600.0
  :phone => 5200.0
  :app   => 16_000.0
}

table usual_failure_rate(method: Method) -> F64 {
  :card  => 0.018
  :phone => 0.024
  :app   => 0.011
}

// Each hour's traffic, as a percentage of the busiest hour's.
const daily_rhythm: List<Int> = [
  5, 2, 1, 1, 1, 3, 10, 30, 68, 94, 100, 97, 88, 92, 90, 83, 70, 56, 48, 45, 42, 34, 21, 11,
]

// It opens on a Friday morning, after the second stage's first night.
pub fn Practice.new() -> Practice {
  var practice = Practice { rollout: Rollout("Sign-in service 4.2"), now: february(8, 9) }
  practice.rollout.calendar = busy_spring()
  {
    practice.rollout.start(practice.now, practice.now)
    practice.skip(85)
    practice.rollout.widen(practice.now, practice.now)
    practice.skip(11)
  } catch _ {
    panic("the example's first stage passes")
  }

  practice
}

fn busy_spring() -> Calendar {
  blackouts = [
    Blackout { reason: "Tax returns open", first: day(2, 15), last: day(2, 17) },
    Blackout { reason: "Independence Day", first: day(2, 24), last: day(2, 24) },
    Blackout { reason: "Riigikogu elections", first: day(3, 1), last: day(3, 7) },
  ]

  Calendar { blackouts, lead_days: 3, skips_weekends: true }
}

fn day(month: Int, number: Int) -> Date { Date.of(2027, month, number) else panic("that's a date") }

fn february(number: Int, hour: Int) -> Moment { tallinn.midnight(day(2, number)) + 1h * hour }

// Each hour's report is pasted as the next hour goes by, so the newest is left for the person.
pub fn Practice.skip(edit self, hours: Int) {
  for _ in 0..hours {
    if @rollout.steps.any(it => it.at < @now) { _ = @rollout.ledger.paste(@report()) }
    @now += 1h
  }
}

pub fn Practice.report(self, hours_ago: Int = 0) -> List<Reading> {
  to = @now - 1h * hours_ago
  span = Span { from: to - 1h, to }
  hour_number = span.from.ms() / 1h.ms()
  var rng = random.new(hour_number)
  all_cells.map(cell => {
    var counts = draw(edit rng, @expected_sign_ins(span.from, cell), @failure_rate(cell))
    if @are_cards_down and cell.0 == :card {
      counts = Counts { successes: 0, failures: counts.successes + counts.failures }
    }

    // Now and then, the phone operator's figures don't arrive.
    is_lost = cell.0 == :phone and hour_number % 41 == 13
    Reading { span, cell, counts: if is_lost { none } else { counts } }
  })
}

fn Practice.expected_sign_ins(self, at: Moment, cell: Cell) -> F64 {
  audience = @rollout.steps.last_where(it => it.at <= at)?.to else :nobody
  updated = F64(audience.percent()) / 100.0
  local = tallinn.local(at)
  bustle =
    F64(daily_rhythm[local.time.hour]) / (if local.date.weekday() > 5 { 200.0 } else { 100.0 })
  busiest_hour(cell.0) * bustle * (if cell.1 == :update { updated } else { 1.0 - updated })
}

fn Practice.failure_rate(self, cell: Cell) -> F64 {
  if @breaks_phones and cell == (:phone, :update) { 0.08 } else { usual_failure_rate(cell.0) }
}

fn draw(edit rng: random.Rng, expected: F64, failure_rate: F64) -> Counts {
  sign_ins = near(edit rng, expected, 1_000_000)
  failures = near(edit rng, F64(sign_ins) * failure_rate, sign_ins)
  Counts { successes: sign_ins - failures, failures }
}

// A count that varies round its mean about as much as real ones do.
fn near(edit rng: random.Rng, mean: F64, most: Int) -> Int {
  (mean + mean.sqrt() * rng.normal()).round().to_int_clamped(0, most)
}
