// What pasting a report would do, which is found by pasting it into a copy of the ledger.
import ./ledger { Ledger, Outcome }
import ./period { Reading, Span }
import ./refusals { RefusedLine }
import ./report { Line }
import ./zeros

// `readings` is what to paste: the report's own lines, and then those that are taken as zero.
// `held_back` counts those that would be too, but for a refused line, and `unrepeated` those that
// would be if the report repeated their periods' known counts.
// `periods` counts those that would be new or changed, and `incomplete` those of them with a gap.
pub data Preview {
  readings: List<Reading>,
  added: Int,
  repeated: Int,
  taken_as_zero: Int,
  held_back: Int,
  unrepeated: Int,
  periods: Int,
  incomplete: Int,
  refused: List<RefusedLine>,
  needs_header: Bool,
}

pub fn of(ledger: Ledger, text: Str, now: Moment, leaves_out_zeros: Bool = false) -> Preview {
  spec own = report.parse(text, now).lines.map(it => it.reading)
  claim result.readings.size == own.size + result.taken_as_zero
  claim result.readings[..own.size] == own
  claim if not leaves_out_zeros {
    result.readings == own and result.held_back == 0 and result.unrepeated == 0
  }

  claim every zero in result.readings[own.size..] {
    zeros.is_left_out(zero, ledger.after_pasting(own), own)
  }

  // No zero hides a line that couldn't be read.
  claim every zero in result.readings[own.size..] {
    every it in report.parse(text, now).refused {
      if it.clue is some(clue) { not refusals.may_be(clue, zero) }
    }
  }

  // A report that leaves out a period's known sign-ins gives that period no zeros.
  claim every zero in result.readings[own.size..] { zeros.is_repeated(zero.span, ledger, own) }

  claim if leaves_out_zeros and result.refused.is_empty() {
    every zero: Reading {
      if zeros.is_left_out(zero, ledger.after_pasting(own), own)
          and zeros.is_repeated(zero.span, ledger, own) {
        result.readings.has(zero)
      }
    }
  }

  parsed = report.parse(text, now)
  readings = parsed.lines.map(it => it.reading)
  var trial = copy ledger
  outcomes = trial.paste(readings)
  refused = parsed.refused + clashes(parsed.lines, outcomes)
  clues = refused.filter_map(it => it.clue)
  gaps: List<Reading> = if leaves_out_zeros { zeros.left_out(trial, readings) } else { [] }

  // A line that was refused isn't left out, and a zero in its place would hide its failures.
  omitted = gaps.filter(gap => not clues.any(clue => refusals.may_be(clue, gap)))
  partial = if omitted.is_empty() { Set<Span>() } else { zeros.unrepeated(ledger, readings) }
  taken = omitted.filter(gap => not partial.has(gap.span))
  _ = trial.paste(taken)

  known = Map.of(ledger.periods, it => (it.span, it.cells.size))
  changed = trial.periods.filter(it => known.get(it.span) != it.cells.size)
  Preview {
    readings: readings + taken,
    added: outcomes.count(it => it == :added),
    repeated: outcomes.count(it => it == :repeated),
    taken_as_zero: taken.size,
    held_back: gaps.size - omitted.size,
    unrepeated: omitted.size - taken.size,
    periods: changed.size,
    incomplete: changed.count(it => not it.is_complete()),
    refused: refused.sorted_by(it => it.number),
    needs_header: parsed.needs_header,
  }
}

fn clashes(lines: [Line], outcomes: [Outcome]) -> List<RefusedLine> {
  var found = List<RefusedLine>()
  for i, line in lines {
    if refusals.for_clash(line.number, line.reading, outcomes[i]) is some(it) { found.push(it) }
  }

  found
}
