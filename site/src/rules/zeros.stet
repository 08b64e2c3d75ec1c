// The lines that a report leaves out because nobody signed in.
import ./ledger { Ledger }
import ./period { Counts, Reading, all_cells }

const no_sign_ins = Counts { successes: 0, failures: 0 }

// A zero for each gap in the report's periods that it has no line for, not even a blank one. The
// report has been pasted into `ledger` already, so a period that was refused isn't there.
pub fn left_out(ledger: Ledger, readings: [Reading]) -> List<Reading> {
  spans = Set.of(readings.map(it => it.span))
  given = Set.of(readings.map(it => (it.span, it.cell)))
  ledger.periods
    .filter(period => spans.has(period.span))
    .flat_map(period => {
      all_cells
        .filter(cell => not period.cells.has(cell) and not given.has((period.span, cell)))
        .map(cell => Reading { span: period.span, cell, counts: no_sign_ins })
    })
}
