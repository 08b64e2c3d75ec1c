// The lines that a report leaves out because nobody signed in.
import ./ledger { Ledger }
import ./period { Counts, Period, Reading, Span, all_cells }
import ./refusals { RefusedLine }

const no_sign_ins = Counts { successes: 0, failures: 0 }

// What becomes of the lines that a report leaves out. Those that aren't taken as zero stay missing,
// either since they may be among those refused, or since the report has only part of their period.
pub data Zeros { taken: List<Reading> = [], maybe_refused: Int = 0, in_partial_report: Int = 0 }

// `before` and `after` are the ledger on either side of pasting the report's own readings.
pub fn choose(before: Ledger, after: Ledger, readings: [Reading], refused: [RefusedLine]) -> Zeros {
  claim every zero: Reading {
    result.taken.has(zero)
      == (is_left_out(zero, after, readings)
        and repeats_known_counts(zero.span, before, readings)
        and every it in refused {
          if it.clue is some(clue) { not refusals.may_be(clue, zero) }
        })
  }

  gaps = left_out(after, readings)

  // A line that was refused isn't left out, and a zero in its place would hide its failures.
  clues = refused.filter_map(it => it.clue)
  unrefused = gaps.filter(gap => not clues.any(clue => refusals.may_be(clue, gap)))

  // Finding these goes through the whole ledger, so it's only done if there's a zero to give.
  partial = if unrefused.is_empty() { Set<Span>() } else { partly_reported(before, readings) }
  taken = unrefused.filter(gap => not partial.has(gap.span))
  Zeros {
    maybe_refused: gaps.size - unrefused.size,
    in_partial_report: unrefused.size - taken.size,
    taken,
  }
}

// Whether a reading is 0/0 for a gap in one of a report's periods, and the report has no line
// there.
pub spec fn is_left_out(zero: Reading, ledger: Ledger, readings: [Reading]) -> Bool {
  has_period_but_no_line(zero, readings)
    and any period in ledger.periods { fills_gap(zero, period) }
}

spec fn has_period_but_no_line(zero: Reading, readings: [Reading]) -> Bool {
  (any it in readings { it.span == zero.span })
    and every it in readings { it.span != zero.span or it.cell != zero.cell }
}

spec fn fills_gap(zero: Reading, period: Period) -> Bool {
  zero.counts == Counts { successes: 0, failures: 0 }
    and zero.span == period.span
    and not period.cells.has(zero.cell)
}

// Whether a report repeats every count that the ledger has for a period, other than 0/0. If not,
// it's only a part of that period's report, and what it leaves out needn't be zero.
pub spec fn repeats_known_counts(span: Span, ledger: Ledger, readings: [Reading]) -> Bool {
  every known: Reading {
    if known.span == span and ledger.holds(known) {
      known.counts == Counts { successes: 0, failures: 0 } or readings.has(known)
    }
  }
}

// The periods of which a report is only a part. It hasn't been pasted into `ledger` yet.
fn partly_reported(ledger: Ledger, readings: [Reading]) -> Set<Span> {
  claim every span: Span {
    result.has(span) != repeats_known_counts(span, ledger, readings)
  }

  given = Set.of(readings)
  var found = Set<Span>()
  for at, period in ledger.periods {
    invariant every span: Span {
      found.has(span) == any i in 0..at {
        ledger.periods[i].span == span and not is_all_given(ledger.periods[i], given)
      }
    }

    if not is_all_given(period, given) { found.add(period.span) }
  }

  found
}

fn is_all_given(period: Period, given: Set<Reading>) -> Bool {
  claim result == every known: Reading {
    if known.span == period.span
        and known.counts is not none
        and period.cells.get(known.cell) == known.counts {
      known.counts == no_sign_ins or given.has(known)
    }
  }

  all_cells.all(cell => {
    counts = period.cells.get(cell) else return true
    counts == no_sign_ins or given.has(Reading { span: period.span, cell, counts })
  })
}

// A zero for each gap in the report's periods that it has no line for, not even a blank one. The
// report has been pasted into `ledger` already, so a period that was refused isn't there.
fn left_out(ledger: Ledger, readings: [Reading]) -> List<Reading> {
  claim every zero: Reading { result.has(zero) == is_left_out(zero, ledger, readings) }

  spans = Set.of(readings.map(it => it.span))
  given = Set.of(readings.map(it => (it.span, it.cell)))
  found = gaps_in(ledger.periods.filter(it => spans.has(it.span)))
  found.filter(it => not given.has((it.span, it.cell)))
}

fn gaps_in(periods: [Period]) -> List<Reading> {
  claim every zero: Reading {
    result.has(zero) == any period in periods { fills_gap(zero, period) }
  }

  var found = List<Reading>()
  for period in periods { found.append(zeros_for(period)) }

  found
}

fn zeros_for(period: Period) -> List<Reading> {
  claim every zero: Reading { result.has(zero) == fills_gap(zero, period) }

  all_cells
    .filter(cell => not period.cells.has(cell))
    .map(cell => Reading { span: period.span, cell, counts: no_sign_ins })
}
