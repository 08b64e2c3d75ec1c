import ./helpers { hour, hours, ledger_of, reading, whole_period }
import ./period { Span }

const now = hour(24)

// Five lines, with none for new card.
fn short(span: Span) -> List<Reading> {
  whole_period(span, 90, 10).filter(it => it.cell != (:card, :update))
}

fn card_zero(span: Span) -> Reading { reading(span, (:card, :update), 0, 0) }

fn ticked(ledger: Ledger, text: Str) -> Preview { of(ledger, text, now, leaves_out_zeros: true) }

fn Preview.pasted_zeros(self) -> List<Reading> { @readings[@readings.size - @zeros.taken.size..] }

test "a line that's left out is a zero only if the report is said to leave them out" {
  lines = short(hours(9, 10))
  plain = of(Ledger(), report.write(lines), now)
  expect plain.readings == lines
  expect (plain.added, plain.zeros.taken.size, plain.periods, plain.incomplete) == (5, 0, 1, 1)

  filled = ticked(Ledger(), report.write(lines))
  expect filled.readings == lines + [card_zero(hours(9, 10))]
  expect (filled.added, filled.zeros.taken.size, filled.periods, filled.incomplete) == (5, 1, 1, 0)
}

test "zeros go only into the report's own periods, whatever the order of its lines" {
  ledger = ledger_of(short(hours(7, 8)) + short(hours(8, 9)))
  lines = (short(hours(8, 9)) + short(hours(10, 11))).sorted_by(it => it.cell.0.name).reversed()
  expect ticked(ledger, report.write(lines)).pasted_zeros()
    == [card_zero(hours(8, 9)), card_zero(hours(10, 11))]
}

test "a blank line isn't left out" {
  blank = Reading { ..card_zero(hours(9, 10)), counts: none }
  effect = ticked(Ledger(), report.write(short(hours(9, 10)) + [blank]))
  expect (effect.zeros.taken.size, effect.incomplete) == (0, 1)
}

test "a period that overlaps another gets no zeros, and no more complaints" {
  effect = ticked(ledger_of(short(hours(9, 11))), report.write(short(hours(9, 10))))
  expect (effect.zeros.taken.size, effect.periods, effect.refused.size) == (0, 0, 5)
}

test "an empty report has no zeros" {
  effect = ticked(ledger_of(short(hours(9, 10))), each("", report.write([])))
  expect (effect.zeros.taken.size, effect.periods) == (0, 0)
}

const nine_to_ten = "2027-01-11 09:00,2027-01-11 10:00"

// Two hours that have no line for new card, and then one that's refused.
fn with_refused(line: Str) -> Preview {
  effect = ticked(Ledger(), report.write(short(hours(8, 9)) + short(hours(9, 10))) + line)
  expect not effect.refused.is_empty() and effect.zeros.taken.size + effect.zeros.maybe_refused == 2
  effect
}

test "a refused line isn't taken as zero, and other periods' lines still are" {
  line = each(
    "{nine_to_ten},card,new,1,200,900",
    "{nine_to_ten},card,new,1O,900",
    "{nine_to_ten},crad,new,10,900",
    "{nine_to_ten},card,nwe,10,900",
    "{nine_to_ten},new,10,900",
    "{nine_to_ten},ca",
    "2027-01-11 09:00,2027-01-11 09:30,card,new,10,900",
    "2027-01-11 09:00,2027-11-11 10:00,card,new,10,900",
  )
  expect with_refused(line).pasted_zeros() == [card_zero(hours(8, 9))]
}

test "a refused line whose period can't be told holds back a zero in every period" {
  line = each(
    "2027-01-11 9h,2027-01-11 10:00,card,new,10,900",
    "2027-01-11 09:00,2027-01-11 01:00,card,new,10,900",
    "2027-01-11 10:00,card,new,10,900",
    ",,card,new,10,900",
    "2027-01-11 0",
    "{nine_to_ten},\"card,new,10,900",
    "{nine_to_ten},card,new,10,900".replace(",", ";"),
    "{nine_to_ten},app,old,90,10{nine_to_ten},card,new,10,900",
    "from,to,kind,version,successes,failures\n{nine_to_ten},card,new,10,900",
    "Sign-ins\n{nine_to_ten},app,old,10,900",
    "Sign-ins\n,,card,new,10,900",
    ",,card,new,,",
  )
  expect with_refused(line).pasted_zeros() == []
}

test "a refused line holds back no zero that it can't stand for" {
  line = each(
    "Sign-ins,Monday,,,,",
    "Card",
    "Total,all,all,all,9000,1",
    "(10 rows)",
    "{nine_to_ten},phone,new,1,200,3",
    "{nine_to_ten},phone,new,91,10",
    "{nine_to_ten},bank,old,1,2",
    "noon,2027-01-11 10:00,app,new,1,2",
    "2027-01-11 07:00,2027-01-11 08:00,card,new,x,2",
    "2027-01-11 10:00,2027-01-12 01:00,card,new,1,2",
  )
  expect with_refused(line).zeros.maybe_refused == 0
}

test "a refused line is read by its header" {
  header = "version,method,to,from,failures,successes\n"
  expect with_refused("{header}new,card,2027-01-11 10:00,2027-01-11 09:00,900,x").pasted_zeros()
    == [card_zero(hours(8, 9))]
}

type Place = Int where 0 <= it <= 999
type Slip = drop | double | swap_for(Place)

test "a slip that gets a line refused never turns its counts into zeros" (at: Place, slip: Slip) {
  line = "{nine_to_ten},card,new,10,900"
  i = at % line.size
  typed = match slip {
    :drop => ""
    :double => line[i..i + 1].repeat(2)
    :swap_for(key) => "{Char(u8(32 + key % 95))}"
  }

  effect = ticked(Ledger(), report.write(short(hours(9, 10))) + line[..i] + typed + line[i + 1..])
  if not effect.refused.is_empty() { expect effect.pasted_zeros() == [] }
}

// What the page has for a line, and what a later report has for it.
type Earlier = nothing | blank | zero | only_failures | counted
type Later = left_out | the_same | different | blanked

test "a period gets its zeros exactly when the report repeats its known sign-ins" (
  lines: List<(Earlier, Later)>,
) {
  span = hours(9, 10)
  var known = List<Reading>(), given = List<Reading>(), gaps = List<Reading>(), is_whole = true
  for i, cell in period.all_cells {
    (earlier, later) = lines.get(i) else (Earlier.nothing, Later.left_out)
    line = match earlier {
      :nothing | :counted => reading(span, cell, 90, 10)
      :blank => Reading { span, cell, counts: none }
      :zero => reading(span, cell, 0, 0)
      :only_failures => reading(span, cell, 0, 300)
    }

    if earlier != :nothing { known.push(line) }
    if earlier is :only_failures | :counted and later != :the_same { is_whole = false }
    match later {
      :left_out => if earlier is :nothing | :blank { gaps.push(reading(span, cell, 0, 0)) }
      :the_same => given.push(line)
      :different => given.push(reading(span, cell, 91, 10))
      :blanked => given.push(Reading { span, cell, counts: none })
    }
  }

  // The hour before is new, so it gets its zero whatever becomes of this one.
  effect = ticked(ledger_of(known), report.write(short(hours(8, 9)) + given))
  if given.is_empty() { gaps.clear() }
  expect effect.zeros.maybe_refused + effect.zeros.in_partial_report
    == if is_whole { 0 } else { gaps.size }
  if not is_whole { gaps.clear() }
  expect effect.pasted_zeros() == [card_zero(hours(8, 9))] + gaps
}
