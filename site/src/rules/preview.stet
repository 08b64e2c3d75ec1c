// What pasting a report would do, which is found by pasting it into a copy of the ledger.
import ./ledger { Ledger, Outcome }
import ./period { Reading }
import ./refusals { RefusedLine }
import ./report { Line }
import ./zeros { Zeros }

// `readings` is what to paste: the report's own lines, and then those that are taken as zero.
// `added` and `seen_before` count the report's own lines.
// `periods` counts those that would be new or changed, and `incomplete` those of them with a gap.
pub data Preview {
  readings: List<Reading>,
  added: Int,
  seen_before: Int,
  zeros: Zeros,
  periods: Int,
  incomplete: Int,
  refused: List<RefusedLine>,
  needs_header: Bool,
}

pub fn of(ledger: Ledger, text: Str, now: Moment, leaves_out_zeros: Bool = false) -> Preview {
  spec own = report.parse(text, now).lines.map(it => it.reading)
  claim result.readings == own + result.zeros.taken
  claim if not leaves_out_zeros { result.zeros == Zeros {} }

  claim every zero in result.zeros.taken { zeros.is_left_out(zero, ledger.after_pasting(own), own) }

  // No zero hides a line that couldn't be read.
  claim every zero in result.zeros.taken {
    every it in report.parse(text, now).refused {
      if it.clue is some(clue) { not refusals.may_be(clue, zero) }
    }
  }

  // A report that leaves out a period's known sign-ins gives that period no zeros.
  claim every zero in result.zeros.taken { zeros.repeats_known_counts(zero.span, ledger, own) }

  claim if leaves_out_zeros and result.refused.is_empty() {
    every zero: Reading {
      if zeros.is_left_out(zero, ledger.after_pasting(own), own)
          and zeros.repeats_known_counts(zero.span, ledger, own) {
        result.readings.has(zero)
      }
    }
  }

  parsed = report.parse(text, now)
  readings = parsed.lines.map(it => it.reading)
  var pasted = copy ledger
  outcomes = pasted.paste(readings)
  refused = parsed.refused + clashes(parsed.lines, outcomes)
  chosen = if leaves_out_zeros { zeros.choose(ledger, pasted, readings, refused) } else { Zeros {} }
  _ = pasted.paste(chosen.taken)

  known = Map.of(ledger.periods, it => (it.span, it.cells.size))
  changed = pasted.periods.filter(it => known.get(it.span) != it.cells.size)
  Preview {
    readings: readings + chosen.taken,
    added: outcomes.count(it => it == :added),
    seen_before: outcomes.count(it => it == :repeated),
    zeros: chosen,
    periods: changed.size,
    incomplete: changed.count(it => not it.is_complete()),
    refused: refused.sorted_by(it => it.number),
    needs_header: parsed.needs_header,
  }
}

fn clashes(lines: [Line], outcomes: [Outcome]) -> List<RefusedLine> {
  var found = List<RefusedLine>()
  for i, line in lines {
    if refusals.for_clash(line.number, line.reading, outcomes[i]) is some(it) { found.push(it) }
  }

  found
}
