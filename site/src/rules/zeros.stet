// The lines that a report leaves out because nobody signed in.
import ./ledger { Ledger }
import ./period { Cell, Counts, Reading, Span, all_cells }
import ./report { Clue }

const no_sign_ins = Counts { successes: 0, failures: 0 }

// A zero for each gap in the report's periods that it has no line for, not even a blank one. The
// report has been pasted into `ledger` already, so a period that was refused isn't there.
pub fn left_out(ledger: Ledger, readings: [Reading]) -> List<Reading> {
  spans = Set.of(readings.map(it => it.span))
  given = Set.of(readings.map(it => (it.span, it.cell)))
  ledger.periods
    .filter(period => spans.has(period.span))
    .flat_map(period => {
      all_cells
        .filter(cell => not period.cells.has(cell) and not given.has((period.span, cell)))
        .map(cell => Reading { span: period.span, cell, counts: no_sign_ins })
    })
}

// Drops each zero that may stand for a refused line, whose failures it would hide.
pub fn beyond_doubt(ledger: Ledger, gaps: [Reading], clues: [Clue]) -> List<Reading> {
  var doubted = Set<(Span, Cell)>()
  for clue in Set.of(clues) {
    cells = all_cells.filter(cell => may_be_for(clue, cell))
    (first, end) = if clue.span is some(span) {
      (
        ledger.periods.partition_point(it => it.span.to <= span.from),
        ledger.periods.partition_point(it => it.span.from < span.to),
      )
    } else {
      (0, ledger.periods.size)
    }

    for i in first..end {
      for cell in cells { doubted.add((ledger.periods[i].span, cell)) }
    }
  }

  gaps.filter(it => not doubted.has((it.span, it.cell)))
}

fn may_be_for(clue: Clue, cell: Cell) -> Bool {
  (clue.method is none or clue.method == cell.0) and (clue.version is none or clue.version == cell.1)
}
