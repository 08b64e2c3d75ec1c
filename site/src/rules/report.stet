// The text that the operator pastes: one line for each method and version in each period.
import csv
import unicode
import ./period { Count, Counts, Method, Reading, Span, Version }
import ./tallinn

pub data Line { number: Int, reading: Reading }
pub data Mistake { key number: Int, explanation: Text }

// What can be told of a refused line. A part that's none couldn't be read, so it may be anything.
pub data Clue { span: Span? = none, method: Method? = none, version: Version? = none }

pub data Report { lines: List<Line> = [], mistakes: List<Mistake> = [], clues: List<Clue> = [] }

// This is their order in a report that has no header.
type Column = from | to | method | version | successes | failures

const words_for_missing: List<Text> = ["", "-", "–", "—", "?", "na", "n/a", "null"]

data BadLine { explanation: Text }

// A mistake in a line of counts doesn't hold up the others. One in a header stops every line under
// it, since a guess at their order could take failures for successes.
pub fn parse(text: Str, now: Moment) -> Report {
  claim result.clues.size <= result.mistakes.size

  // Under a line of words, nothing is counted until there has been a good header.
  spec all = text.lines()
  claim every it in result.lines {
    1 <= it.number <= all.size and every above in 0..it.number - 1 {
      if has_letters_but_no_digit(all[above]) {
        any i in above..it.number - 1 { gives_six_names(all[i], csv.guess_separator(text)) }
      }
    }
  }

  separator = csv.guess_separator(text)
  var header: List<Text> = Column.all.map(it => it.name)
  var report = Report {}
  for index, line in text.lines() {
    number = index + 1
    {
      cells = split(line, separator)
      names = cells.map(it => it.lower_ascii())
      if is_header(names) {
        header = names
        check_header(header)
      } else if cells.any(it => not it.is_empty()) {
        report.lines.push(Line { number, reading: parse_row(header, cells, now) })
      }
    } catch e {
      report.mistakes.push(Mistake { number, explanation: e.explanation })
      clue = clue_in(line, separator, header)

      // A title or a total has none of these.
      if clue != Clue {} or has_date_or_time(line) { report.clues.push(clue) }
    }
  }

  report
}

fn split(line: Str, separator: csv.Separator) -> List<Text> {
  rows = csv.rows(line, separator) catch _ { fail BadLine { explanation: "A quote is misplaced." } }
  cells = rows.first() else return []
  cells.map(it => unicode.trim(it))
}

spec fn has_letters_but_no_digit(line: Str) -> Bool {
  not line.chars.any(unicode.is_digit) and line.chars.any(unicode.is_letter)
}

spec fn gives_six_names(line: Str, separator: csv.Separator) -> Bool {
  names = (split(line, separator) catch _ { return false }).map(it => it.lower_ascii())
  every column: Column { names.count(it => it == column.name) == 1 }
}

// A header in other words is known by having more cells than a title, and no method, count or time.
fn is_header(names: [Text]) -> Bool {
  if names.has(Column.successes.name) and names.has(Column.failures.name) { return true }
  names.count(it => not it.is_empty()) >= 5 and not names.any(it => is_data(it))
}

fn is_data(cell: Str) -> Bool {
  if method_named(cell) is not none or cell.to_int() is not none { return true }
  _ = tallinn.parse(cell) catch _ { return false }
  true
}

fn check_header(header: [Text]) {
  column = Column.all.first_where(it => header.count(name => name == it.name) != 1) else return
  fail BadLine { explanation: "The header needs exactly one column named “{column.name}”." }
}

fn parse_row(header: [Text], cells: [Text], now: Moment) -> Reading {
  check_header(header)

  // An extra cell is usually the comma in a number such as 1,200, which shifts the counts along.
  if cells.size != header.size {
    found = cells.size.with_noun("column", "columns")
    fail BadLine { explanation: "It has {found}, and should have {header.size}." }
  }

  row = Map.of(Column.all, column => (column, cells[column.place_in(header)]))
  Reading {
    span: parse_span(row[:from], row[:to], now),
    cell: (parse_method(row[:method]), parse_version(row[:version])),
    counts: parse_counts(row[:successes], row[:failures]),
  }
}

fn clue_in(line: Str, separator: csv.Separator, header: [Text]) -> Clue {
  check_header(header) catch _ { return Clue {} }
  cells = split(line, separator) catch _ { return Clue {} }

  // With this many cells, two lines may have run together.
  if cells.size >= 2 * header.size - 1 { return Clue {} }
  row = Map.of(Column.all, column => (column, cells.get(column.place_in(header)) else ""))
  Clue {
    span: span_between(row[:from], row[:to]),
    method: method_named(row[:method]),
    version: version_named(row[:version]),
  }
}

fn Column.place_in(self, header: [Text]) -> Int {
  header.find(@name) else panic("a header names every column")
}

fn span_between(start: Str, end: Str) -> Span? {
  (from, to) = (tallinn.parse(start), tallinn.parse(end)) catch _ { return none }
  if from < to { Span { from, to } } else { none }
}

fn has_date_or_time(line: Str) -> Bool {
  for i in 2..line.size {
    if line[i - 2].is_digit() and line[i - 1] is '-' | '.' | '/' | ':' and line[i].is_digit() {
      return true
    }
  }

  false
}

fn parse_span(start: Str, end: Str, now: Moment) -> Span {
  from = parse_time(start)
  to = parse_time(end)
  if to <= from {
    fail BadLine { explanation: "The period has to end after it begins." }
  }

  if to > now { fail BadLine { explanation: "The period hasn't ended yet." } }
  span = Span { from, to }
  if span.is_too_long_for_a_period() {
    fail BadLine { explanation: "The period is longer than a week." }
  }

  span
}

fn parse_time(text: Str) -> Moment {
  tallinn.parse(text) catch e { fail BadLine { explanation: "“{text}” {e.explanation}." } }
}

fn method_named(text: Str) -> Method? {
  Method.all.first_where(it => [it.label, it.product].any(name => text.equals_no_case_ascii(name)))
}

fn parse_method(text: Str) -> Method {
  method_named(text) else fail BadLine { explanation: "“{text}” isn't card, phone or app." }
}

fn version_named(text: Str) -> Version? {
  Version.all.first_where(it => text.equals_no_case_ascii(it.label))
}

fn parse_version(text: Str) -> Version {
  version_named(text) else fail BadLine { explanation: "“{text}” isn't old or new." }
}

// One count without the other gives no failure rate, so the pair is missing.
fn parse_counts(successes: Str, failures: Str) -> Counts? {
  (good, bad) = (parse_count(successes), parse_count(failures))
  Counts { successes: try good, failures: try bad }
}

fn parse_count(text: Str) -> Count? {
  if words_for_missing.has(text.lower_ascii()) { return none }

  // In Estonia, thousands are set apart by spaces.
  digits = text.replace(" ", "").replace("\u{a0}", "").replace("\u{202f}", "")
  if digits.parse_digits(10) is some(number) and Count.of(number) is some(count) { return count }
  fail BadLine { explanation: "“{text}” isn't a whole number from 0 to a billion." }
}

// Writes readings as a report. Each time has its offset, so that none can be read in two ways.
pub fn write(readings: [Reading]) -> Text {
  var text = Column.all.map(it => it.name).join(",") + "\n"
  for reading in readings {
    (method, version) = reading.cell
    times = [reading.span.from, reading.span.to].map(it => tallinn.format("%FT%T%:z", it))
    counts = reading.counts.map(it => "{it.successes},{it.failures}") else ","
    text.add("{times.join(",")},{method.name},{version.label},{counts}\n")
  }

  text
}
