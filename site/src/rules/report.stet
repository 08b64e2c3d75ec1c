// The text that the operator pastes: one line for each method and version in each period.
import ./headers { Column, Header, Kind, is_under_bad_header, separator_in }
import ./period { Count, Counts, Method, Reading, Span, Version }
import ./refusals { RefusedLine }
import ./tallinn

pub data Line { number: Int, reading: Reading }

// `needs_header` is whether any line was refused for the header above it.
pub data Report {
  lines: List<Line> = [],
  refused: List<RefusedLine> = [],
  needs_header: Bool = false,
}

const words_for_missing: List<Text> = ["", "-", "–", "—", "?", "na", "n/a", "null"]

type Fate = skipped | read(Reading) | refused(explanation: Text)

data BadLine { explanation: Text }

// A mistake in a line of counts doesn't hold up the others. One in a header stops every line under
// it, since a guess at their order could take failures for successes.
pub fn parse(text: Str, now: Moment) -> Report {
  spec all = text.lines()
  claim every it in result.lines {
    1 <= it.number <= all.size and not is_under_bad_header(all, it.number, separator_in(text))
  }

  separator = separator_in(text)
  var header = Header.usual(), report = Report {}
  for index, line in text.lines() {
    invariant (header.bad_line is not none) == is_under_bad_header(all, index, separator)

    number = index + 1
    kind = headers.kind_of(line, separator)
    header.move_to(number, kind)
    if kind is :row(_) and header.bad_line is not none { report.needs_header = true }
    match fate_of(kind, header, now) {
      :skipped => {}
      :read(reading) => report.lines.push(Line { number, reading })
      :refused(explanation) => {
        clue = refusals.clue_in(number, line, separator, header)
        report.refused.push(RefusedLine { number, explanation, clue })
      }
    }
  }

  report
}

fn fate_of(kind: Kind, header: Header, now: Moment) -> Fate {
  claim if result is :read(_) { header.bad_line is none }

  match kind {
    :blank | :good_header(_) => :skipped
    :bad_header(explanation) | :garbled(explanation) => :refused(explanation)
    :row(_) if header.bad_line is some(above) =>
      :refused("It's under the header on line {above}, which can't be read.")
    :row(cells) => Fate.read(parse_row(header, cells, now)) catch e { :refused(e.explanation) }
  }
}

fn parse_row(header: Header, cells: [Text], now: Moment) -> Reading {
  // An extra cell is usually the comma in a number such as 1,200, which shifts the counts along.
  if cells.size != header.names.size {
    found = cells.size.with_noun("column", "columns")
    fail BadLine { explanation: "It has {found}, and should have {header.names.size}." }
  }

  row = Map.of(Column.all, column => (column, cells[header.place_of(column)]))
  Reading {
    span: parse_span(row[:from], row[:to], now),
    cell: (parse_method(row[:method]), parse_version(row[:version])),
    counts: parse_counts(row[:successes], row[:failures]),
  }
}

fn parse_span(start: Str, end: Str, now: Moment) -> Span {
  from = parse_time(start)
  to = parse_time(end)
  if to <= from {
    fail BadLine { explanation: "The period has to end after it begins." }
  }

  if to > now { fail BadLine { explanation: "The period hasn't ended yet." } }
  span = Span { from, to }
  if span.is_too_long_for_a_period() {
    fail BadLine { explanation: "The period is longer than a week." }
  }

  span
}

fn parse_time(text: Str) -> Moment {
  tallinn.parse(text) catch e { fail BadLine { explanation: "“{text}” {e.explanation}." } }
}

fn parse_method(text: Str) -> Method {
  Method.named(text) else fail BadLine { explanation: "“{text}” isn't card, phone or app." }
}

fn parse_version(text: Str) -> Version {
  Version.named(text) else fail BadLine { explanation: "“{text}” isn't old or new." }
}

// One count without the other gives no failure rate, so the pair is missing.
fn parse_counts(successes: Str, failures: Str) -> Counts? {
  (good, bad) = (parse_count(successes), parse_count(failures))
  Counts { successes: try good, failures: try bad }
}

fn parse_count(text: Str) -> Count? {
  if words_for_missing.has(text.lower_ascii()) { return none }

  // In Estonia, thousands are set apart by spaces.
  digits = text.replace(" ", "").replace("\u{a0}", "").replace("\u{202f}", "")
  if digits.parse_digits(10) is some(number) and Count.of(number) is some(count) { return count }
  fail BadLine { explanation: "“{text}” isn't a whole number from 0 to a billion." }
}

// Writes readings as a report. Each time has its offset, so that none can be read in two ways.
pub fn write(readings: [Reading]) -> Text {
  var text = Column.all.map(it => it.name).join(",") + "\n"
  for reading in readings {
    (method, version) = reading.cell
    times = [reading.span.from, reading.span.to].map(it => tallinn.format("%FT%T%:z", it))
    counts = reading.counts.map(it => "{it.successes},{it.failures}") else ","
    text.add("{times.join(",")},{method.name},{version.label},{counts}\n")
  }

  text
}
