// The proofs begin once text has become readings. This follows pasted text all the way to the
// counts that the board judges, beside a plain model that shares no code with the ledger.
import ./helpers { down, hour, hours }
import ./period { Method }
import ./preview
import ./rollout { Rollout }
import ./status

// With so few hours, reports often repeat, overlap, conflict and fill each other's gaps.
type Start = Int where 2 <= it <= 7
type Length = Int where 1 <= it <= 2
type Row = Int where 0 <= it <= 5
type Spelling = local | dotted | utc

data Report {
  from: Start,
  length: Length,
  base: u8,
  blank: Row?,
  left_out: (Row?, Row?),
  is_ticked: Bool,
  spelling: Spelling,
}

data Mark { from: Start, length: Length, method: Method }

const rows: List<Text> = ["card,old", "card,new", "phone,old", "phone,new", "app,old", "app,new"]
const stage_start = 3

fn spelled(at: Int, spelling: Spelling) -> Text {
  match spelling {
    :local => "2027-01-11 0{at}:00"
    :dotted => "11.01.2027 0{at}:00"
    :utc => "2027-01-11T0{at - 2}:00Z"
  }
}

// Each row has its own successes and failures, so that a mix-up shows.
fn Report.counts(self, row: Int) -> (Int, Int) { (Int(@base) * 100 + row, Int(@base) + row * 7) }

fn Report.leaves_out(self, row: Int) -> Bool { @left_out.0 == row or @left_out.1 == row }

fn Report.text(self) -> Text {
  times = "{spelled(@from, @spelling)},{spelled(@from + @length, @spelling)}"
  var text = ""
  for row, name in rows {
    if @leaves_out(row) { continue }
    (successes, failures) = @counts(row)
    text.add(
      if @blank == row { "{times},{name},,\n" } else { "{times},{name},{successes},{failures}\n" }
    )
  }

  text
}

// The first report to name an hour decides its period, and the first count for a row stands. Only a
// report that repeats a period's counts, other than 0/0, gives it zeros.
fn expected_totals(reports: [Report], marks: [Mark]) -> List<(Int, Int)> {
  var periods = Map<(Int, Int), Map<Int, (Int, Int)>>()
  for report in reports {
    (from, to) = (Int(report.from), Int(report.from) + report.length)
    if periods.any((span, _) => span != (from, to) and span.0 < to and from < span.1) { continue }
    edit known = periods.get_or_insert((from, to), Map())
    repeats_all = known.all((row, counts) => {
      is_given = not report.leaves_out(row) and report.blank != row
      counts == (0, 0) or (is_given and report.counts(row) == counts)
    })

    for row in 0..6 {
      if known.has(row) { continue }
      if report.leaves_out(row) {
        if report.is_ticked and repeats_all { known[row] = (0, 0) }
      } else if report.blank != row {
        known[row] = report.counts(row)
      }
    }
  }

  periods.retain((span, known) => span.0 >= stage_start and known.size == 6)
  List.filled_by(6, row => {
    var total = (0, 0)
    for (from, to), known in periods {
      is_set_aside = marks.any(it => {
        rows[row].starts_with(it.method.name) and max(from, it.from) < min(to, it.from + it.length)
      })

      if not is_set_aside { total = (total.0 + known[row].0, total.1 + known[row].1) }
    }

    total
  })
}

test "the board's counts agree with a plain model after every paste" (
  reports: List<Report>,
  marks: List<Mark>,
) {
  now = hour(24)
  var running = Rollout("4.2")
  running.start(hour(stage_start), now)
  for i, report in reports {
    // An outage is marked before every other paste, so it may come before its periods or after.
    marked = marks[..min((i + 1) / 2, marks.size)]
    running.outages = marked.map(it => down(it.method, hours(it.from, it.from + it.length)))
    effect = preview.of(running.ledger, report.text(), now, leaves_out_zeros: report.is_ticked)
    _ = running.ledger.paste(effect.readings)
    board = status.of(running, now) else panic("a stage is running")
    tallies = board.assessment.findings.flat_map(it => [it.sample.stable, it.sample.update])
    expect tallies.map(it => (it.successes, it.failures))
      == expected_totals(reports[..i + 1], marked)
  }
}
