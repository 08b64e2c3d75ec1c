import ./helpers { hour, hours, ledger_of, reading, whole_period }
import ./period { Span }

const now = hour(24)

// Five lines, with none for new card.
fn short(span: Span) -> List<Reading> {
  whole_period(span, 90, 10).filter(it => it.cell != (:card, :update))
}

fn card_zero(span: Span) -> Reading { reading(span, (:card, :update), 0, 0) }

fn ticked(ledger: Ledger, text: Str) -> Preview { of(ledger, text, now, leaves_out_zeros: true) }

fn Preview.zeros(self) -> List<Reading> { @readings[@readings.size - @taken_as_zero..] }

test "a line that's left out is a zero only if the report is said to leave them out" {
  lines = short(hours(9, 10))
  plain = of(Ledger(), report.write(lines), now)
  expect plain.readings == lines
  expect (plain.added, plain.taken_as_zero, plain.periods, plain.incomplete) == (5, 0, 1, 1)

  filled = ticked(Ledger(), report.write(lines))
  expect filled.readings == lines + [card_zero(hours(9, 10))]
  expect (filled.added, filled.taken_as_zero, filled.periods, filled.incomplete) == (5, 1, 1, 0)
}

test "zeros go only into the report's own periods, whatever the order of its lines" {
  ledger = ledger_of(short(hours(7, 8)) + short(hours(8, 9)))
  lines = (short(hours(8, 9)) + short(hours(10, 11))).sorted_by(it => it.cell.0.name).reversed()
  expect ticked(ledger, report.write(lines)).zeros()
    == [card_zero(hours(8, 9)), card_zero(hours(10, 11))]
}

test "a blank line isn't left out" {
  blank = Reading { ..card_zero(hours(9, 10)), counts: none }
  effect = ticked(Ledger(), report.write(short(hours(9, 10)) + [blank]))
  expect (effect.taken_as_zero, effect.incomplete) == (0, 1)
}

test "a period that overlaps another gets no zeros, and no more complaints" {
  effect = ticked(ledger_of(short(hours(9, 11))), report.write(short(hours(9, 10))))
  expect (effect.taken_as_zero, effect.periods, effect.refused.size) == (0, 0, 5)
}

test "an empty report has no zeros" {
  effect = ticked(ledger_of(short(hours(9, 10))), each("", report.write([])))
  expect (effect.taken_as_zero, effect.periods) == (0, 0)
}
