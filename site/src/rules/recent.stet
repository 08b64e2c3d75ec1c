// The three hours up to the end of each period. One that's partly in them is taken whole.
import ./period { Method, Period }

const length = 3h

// The periods `start..end` of a list.
pub data Window { start: Int, end: Int }

// Each period that speaks for the method ends a window. If there's a gap it may end two, since the
// hours are measured in both ways. So a gap can't split a fault, and good counts before it can't
// hide one after it.
pub fn windows(periods: [Period], method: Method) -> List<Window> {
  claim every it: Window {
    result.has(it)
      == (0 <= it.start < it.end <= periods.size
        and periods[it.end - 1].speaks_for(method)
        and (it.start == starts_by_count(periods, method)[it.end - 1]
          or it.start == starts_by_clock(periods)[it.end - 1]))
  }

  by_count = starts_by_count(periods, method)
  by_clock = starts_by_clock(periods)
  var found = List<Window>()
  for last, period in periods {
    invariant every it: Window {
      found.has(it)
        == (0 <= it.start < it.end <= last
          and periods[it.end - 1].speaks_for(method)
          and (it.start == by_count[it.end - 1] or it.start == by_clock[it.end - 1]))
    }

    if not period.speaks_for(method) { continue }
    found.push(Window { start: by_count[last], end: last + 1 })
    if by_clock[last] != by_count[last] {
      found.push(Window { start: by_clock[last], end: last + 1 })
    }
  }

  found
}

fn counted_ms(period: Period, method: Method) -> Int {
  if period.speaks_for(method) { period.span.to.ms() - period.span.from.ms() } else { 0 }
}

spec fn total_ms(periods: [Period], method: Method) -> Int {
  periods.sum(it => if it.speaks_for(method) { it.span.to.ms() - it.span.from.ms() } else { 0 })
}

spec fn is_start_by_count(periods: [Period], method: Method, start: Int, last: Int) -> Bool {
  0 <= start <= last < periods.size
    and (start == 0 or total_ms(periods[start..last + 1], method) >= 3 * 60 * 60 * 1000)
    and total_ms(periods[start + 1..last + 1], method) < 3 * 60 * 60 * 1000
}

// From each period, goes back just far enough to take in three hours that speak for the method.
fn starts_by_count(periods: [Period], method: Method) -> List<Int> {
  claim result.size == periods.size
  claim every last, start in result { is_start_by_count(periods, method, start, last) }

  var starts = List<Int>(), start = 0, total = 0
  for last, period in periods {
    invariant 0 <= start <= last and total == total_ms(periods[start..last], method)
    invariant start == 0 or total >= length.ms()

    total += counted_ms(period, method)
    while start < last and total - counted_ms(periods[start], method) >= length.ms() {
      invariant 0 <= start <= last and total == total_ms(periods[start..last + 1], method)

      total -= counted_ms(periods[start], method)
      start += 1
    }

    starts.push(start)
  }

  starts
}

spec fn is_start_by_clock(periods: [Period], start: Int, last: Int) -> Bool {
  0 <= start <= last < periods.size
    and periods[start].span.to > periods[last].span.to - 3h
    and (start == 0 or periods[start - 1].span.to <= periods[last].span.to - 3h)
}

// From each period's end, goes back three hours by the clock.
fn starts_by_clock(periods: [Period]) -> List<Int> {
  spec are_in_order = every i in 1..periods.size { periods[i - 1].span.to <= periods[i].span.from }
  claim result.size == periods.size
  claim every last, start in result {
    0 <= start <= last and if are_in_order { is_start_by_clock(periods, start, last) }
  }

  var starts = List<Int>(), start = 0
  for last, period in periods {
    while start < last and periods[start].span.to <= period.span.to - length {
      invariant if are_in_order and start > 0 {
        periods[start - 1].span.to <= period.span.to - length
      }

      start += 1
    }

    starts.push(start)
  }

  starts
}
