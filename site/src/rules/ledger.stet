// Every period that has been pasted. This is where nothing gets counted twice.
import json { Json }
import ./period { Period, Reading, Span }

// What became of a reading. Only `added` puts counts in the ledger.
pub type Outcome = added | blank | repeated | conflicting | overlapping

pub type Ledger { pub readonly periods: List<Period> = [] }
  // Each period ends before the next begins.
  claim every i in 1..@periods.size { @periods[i - 1].span.to <= @periods[i].span.from }

pub Ledger is Json

pub fn Ledger.new() -> Ledger { Ledger {} }

// Whether the ledger has nothing more to learn from a reading.
pub spec fn Ledger.has_heard(self, reading: Reading) -> Bool {
  any period in @periods {
    period.span.overlaps(reading.span)
      and (period.span != reading.span or reading.counts is none or period.cells.has(reading.cell))
  }
}

pub spec fn Ledger.holds(self, reading: Reading) -> Bool {
  reading.counts is not none and any period in @periods {
    period.span == reading.span and period.cells.get(reading.cell) == reading.counts
  }
}

// Whether a ledger has room for only one of two readings.
spec fn competes(a: Reading, b: Reading) -> Bool {
  a.span.overlaps(b.span) and (a.span != b.span or a.cell == b.cell)
}

pub fn Ledger.record(edit self, reading: Reading) -> Outcome {
  claim @has_heard(reading)
  claim if old @has_heard(reading) { identical(self, old self) and result != :added }
  claim every other: Reading {
    if old @has_heard(other) { @has_heard(other) }
  }

  claim if not old @has_heard(reading) and reading.counts is not none { result == :added }
  claim every other: Reading {
    if other.counts is not none and not competes(reading, other) {
      @has_heard(other) == old @has_heard(other)
    }
  }

  // The ledger keeps every count that it had, and gains this one only if it says so.
  claim every other: Reading {
    @holds(other) == (old @holds(other) or (result == :added and other == reading))
  }

  at = @periods.partition_point(period => period.span.to <= reading.span.from)
  if at == @periods.size or reading.span.to <= @periods[at].span.from {
    @periods.insert(at, Period { span: reading.span })
  }

  if @periods[at].span != reading.span { return :overlapping }
  fill_in(edit @periods[at], reading)
}

// A count that's already there is neither added to nor replaced.
fn fill_in(edit period: Period, reading: Reading) -> Outcome {
  claim every cell, counts in old period.cells { period.cells.get(cell) == counts }

  counts = reading.counts else return :blank
  if period.cells.get(reading.cell) is some(known) {
    return if known == counts { :repeated } else { :conflicting }
  }

  period.cells[reading.cell] = counts
  :added
}

// Whether a line has counts whose place is taken neither in the ledger nor by an earlier line.
spec fn Ledger.is_news(self, readings: [Reading], line: Int) -> Bool {
  reading = readings.get(line) else return false
  reading.counts is not none
    and not @has_heard(reading)
    and every i in 0..line { not competes(readings[i], reading) }
}

pub fn Ledger.paste(edit self, readings: [Reading]) -> List<Outcome> {
  claim result.size == readings.size
  claim every reading in readings { @has_heard(reading) }
  claim every other: Reading {
    if old @has_heard(other) { @has_heard(other) }
  }

  // No count is lost or replaced, and each new one is just as some line gave it.
  claim every other: Reading {
    if old @holds(other) { @holds(other) }
  }

  claim every other: Reading {
    if @holds(other) { old @holds(other) or readings.has(other) }
  }

  claim if every reading in readings { old @has_heard(reading) } { identical(self, old self) }

  // No line of new counts is dropped.
  claim every i, reading in readings {
    if old @is_news(readings, i) { @holds(reading) }
  }

  var outcomes = List<Outcome>()
  for at, reading in readings {
    invariant every i, it in readings {
      if old @is_news(readings, i) {
        if i < at { @holds(it) } else { not @has_heard(it) }
      }
    }

    outcomes.push(@record(reading))
  }

  outcomes
}

pub fn Ledger.remove(edit self, span: Span) {
  // That period goes, and the others stay, in order and with all of their counts.
  claim identical(@periods, (old @periods).filter(it => it.span != span))

  at = @periods.find_where(period => period.span == span) else return
  _ = @periods.remove(at)
}

// No moment is in two periods, so no sign-in is.
pub proof fn periods_never_overlap(ledger: Ledger, earlier: Int, later: Int) {
  require 0 <= earlier < later < ledger.periods.size
  claim ledger.periods[earlier].span.to <= ledger.periods[later].span.from

  if earlier + 1 < later { periods_never_overlap(ledger, earlier, later - 1) }
}

pub fn Ledger.after_pasting(take self, readings: [Reading]) -> Ledger {
  _ = @paste(readings)
  self
}

// Pasting any of a report's lines again changes nothing, whatever else was pasted in between.
pub proof fn pasting_again_changes_nothing(
  ledger: Ledger,
  report: [Reading],
  between: [Reading],
  again: [Reading],
) {
  require every reading in again { report.has(reading) }

  spec pasted = ledger.after_pasting(report).after_pasting(between)
  claim identical(pasted.after_pasting(again), pasted)
}
