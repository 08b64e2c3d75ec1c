// The periods that make up the last three hours. One that's partly in them is taken whole.
import ./period { Period }

const window = 3h

fn counted_ms(period: Period) -> Int {
  if period.is_complete() { period.span.to.ms() - period.span.from.ms() } else { 0 }
}

spec fn has_three_counted_hours(periods: [Period]) -> Bool {
  periods.sum(it => if it.is_complete() { it.span.to.ms() - it.span.from.ms() } else { 0 })
    >= 3 * 60 * 60 * 1000
}

// Goes back just far enough to take in three hours of complete periods.
pub fn counted_hours(periods: [Period]) -> [Period] {
  claim result.size <= periods.size and identical(result, periods[periods.size - result.size..])
  claim result.size == periods.size or has_three_counted_hours(result)
  claim result.is_empty() or not has_three_counted_hours(result[1..])

  var start: Int = periods.size, total = 0
  while start > 0 and total < window.ms() {
    start -= 1
    total += counted_ms(periods[start])
  }

  periods[start..]
}

// Goes back three hours by the clock, from the end of the last complete period.
pub fn clock_hours(periods: [Period]) -> List<Period> {
  claim if periods.last_where(it => it.is_complete()) is some(last) {
    identical(result, periods.filter(it => it.span.to > last.span.to - 3h))
  } else {
    result.is_empty()
  }

  latest = periods.last_where(it => it.is_complete()) else return []
  periods.filter(it => it.span.to > latest.span.to - window)
}
