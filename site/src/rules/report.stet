// The text that the operator pastes: one line for each method and version in each period.
import csv
import unicode
import ./period { Count, Counts, Method, Reading, Span, Version }
import ./tallinn

pub data Line { number: Int, reading: Reading }
pub data Mistake { key number: Int, explanation: Text }

// What can be told of a refused line. A part that's none couldn't be read, so it may be anything.
pub data Clue { span: Span? = none, method: Method? = none, version: Version? = none }

// `needs_header` is whether any line was refused for the header above it.
pub data Report {
  lines: List<Line> = [],
  mistakes: List<Mistake> = [],
  clues: List<Clue> = [],
  needs_header: Bool = false,
}

// This is their order in a report that has no header.
type Column = from | to | method | version | successes | failures

const words_for_missing: List<Text> = ["", "-", "–", "—", "?", "na", "n/a", "null"]

// The last good header's names, and the line of a bad one if that has come since.
data Header { names: List<Text>, bad_line: Int? = none }

data BadLine { explanation: Text }

// A mistake in a line of counts doesn't hold up the others. One in a header stops every line under
// it, since a guess at their order could take failures for successes.
pub fn parse(text: Str, now: Moment) -> Report {
  claim result.clues.size <= result.mistakes.size

  spec all = text.lines()
  claim every it in result.lines {
    1 <= it.number <= all.size and not is_under_bad_header(all, it.number, separator_in(text))
  }

  separator = separator_in(text)
  var header = Header { names: Column.all.map(it => it.name) }
  var report = Report {}
  for index, line in text.lines() {
    invariant (header.bad_line is not none) == is_under_bad_header(all, index, separator)
    invariant every it in report.lines {
      1 <= it.number <= all.size and not is_under_bad_header(all, it.number, separator)
    }

    number = index + 1
    {
      cells = header.read(number, line, separator)
      if cells.all(it => it.is_empty()) { continue }
      if header.bad_line is some(above) {
        report.needs_header = true
        fail BadLine { explanation: "It's under the header on line {above}, which can't be read." }
      }

      report.lines.push(Line { number, reading: parse_row(header.names, cells, now) })
    } catch e {
      report.mistakes.push(Mistake { number, explanation: e.explanation })
      clue = clue_in(line, separator, header.names)

      // A title or a total has none of these. Under a bad header, no column can be trusted.
      if clue != Clue {} or has_date_or_time(line) {
        is_below = header.bad_line is some(above) and above < number
        report.clues.push(if is_below { Clue {} } else { clue })
      }
    }
  }

  report
}

// Whether the nearest header at or above a line is a bad one.
spec fn is_under_bad_header(lines: [Str], number: Int, separator: csv.Separator) -> Bool {
  1 <= number <= lines.size
    and (is_bad_header(lines[number - 1], separator)
      else is_under_bad_header(lines, number - 1, separator))
}

// Whether a header fails to give each of the six names once. It's none for any other line.
spec fn is_bad_header(line: Str, separator: csv.Separator) -> Bool? {
  cells = split(line, separator) catch _ {
    return if has_letters_but_no_digit(line) { true } else { none }
  }

  names = cells.map(it => it.lower_ascii())
  if not has_letters_but_no_digit(line) and not names_columns(names) { return none }
  any column: Column { names.count(it => it == column.name) != 1 }
}

// Takes in a line that's a header, and gives the cells of any other.
fn Header.read(edit self, number: Int, line: Str, separator: csv.Separator) -> List<Text> {
  claim (@bad_line is not none) == (is_bad_header(line, separator) else (old @bad_line is not none))

  // A header is bad until it has been read, since even splitting it may fail.
  is_words = has_letters_but_no_digit(line)
  if is_words { @bad_line = number }
  cells = split(line, separator)
  names = cells.map(it => it.lower_ascii())
  if not is_words and not names_columns(names) { return cells }

  @bad_line = number
  check_header(names)
  self = Header { names }
  []
}

// If the guess would split none of the counts, a title or a bad header has misled it.
fn separator_in(text: Str) -> csv.Separator {
  guess = csv.guess_separator(text)
  counts = text.lines().filter(it => not it.is_blank() and not has_letters_but_no_digit(it))
  if counts.is_empty() or counts.any(it => it.has(guess)) { return guess }
  csv.guess_separator(counts.join("\n"))
}

fn split(line: Str, separator: csv.Separator) -> List<Text> {
  rows = csv.rows(line, separator) catch _ { fail BadLine { explanation: "A quote is misplaced." } }
  cells = rows.first() else return []
  cells.map(it => unicode.trim(it))
}

// Such a line may only be a title, but there's no telling that from a header that's mistyped.
fn has_letters_but_no_digit(line: Str) -> Bool {
  not line.chars.any(unicode.is_digit) and line.chars.any(unicode.is_letter)
}

// A header with a digit in it is known by the counts' two names, or by having more cells than a
// title, and no method, count or time.
fn names_columns(names: [Text]) -> Bool {
  if names.has(Column.successes.name) and names.has(Column.failures.name) { return true }
  names.count(it => not it.is_empty()) >= 5 and not names.any(it => is_data(it))
}

fn is_data(cell: Str) -> Bool {
  if method_named(cell) is not none or cell.to_int() is not none { return true }
  _ = tallinn.parse(cell) catch _ { return false }
  true
}

fn check_header(header: [Text]) {
  column = Column.all.first_where(it => header.count(name => name == it.name) != 1) else return
  fail BadLine {
    explanation: "It's taken for a header, but doesn't have exactly one column named “{column.name}”.",
  }
}

fn parse_row(header: [Text], cells: [Text], now: Moment) -> Reading {
  // An extra cell is usually the comma in a number such as 1,200, which shifts the counts along.
  if cells.size != header.size {
    found = cells.size.with_noun("column", "columns")
    fail BadLine { explanation: "It has {found}, and should have {header.size}." }
  }

  row = Map.of(Column.all, column => (column, cells[column.place_in(header)]))
  Reading {
    span: parse_span(row[:from], row[:to], now),
    cell: (parse_method(row[:method]), parse_version(row[:version])),
    counts: parse_counts(row[:successes], row[:failures]),
  }
}

fn clue_in(line: Str, separator: csv.Separator, header: [Text]) -> Clue {
  cells = split(line, separator) catch _ { return Clue {} }

  // With this many cells, two lines may have run together.
  if cells.size >= 2 * header.size - 1 { return Clue {} }
  row = Map.of(Column.all, column => (column, cells.get(column.place_in(header)) else ""))
  Clue {
    span: span_between(row[:from], row[:to]),
    method: method_named(row[:method]),
    version: version_named(row[:version]),
  }
}

fn Column.place_in(self, header: [Text]) -> Int {
  header.find(@name) else panic("a header names every column")
}

fn span_between(start: Str, end: Str) -> Span? {
  (from, to) = (tallinn.parse(start), tallinn.parse(end)) catch _ { return none }
  if from < to { Span { from, to } } else { none }
}

fn has_date_or_time(line: Str) -> Bool {
  for i in 2..line.size {
    if line[i - 2].is_digit() and line[i - 1] is '-' | '.' | '/' | ':' and line[i].is_digit() {
      return true
    }
  }

  false
}

fn parse_span(start: Str, end: Str, now: Moment) -> Span {
  from = parse_time(start)
  to = parse_time(end)
  if to <= from {
    fail BadLine { explanation: "The period has to end after it begins." }
  }

  if to > now { fail BadLine { explanation: "The period hasn't ended yet." } }
  span = Span { from, to }
  if span.is_too_long_for_a_period() {
    fail BadLine { explanation: "The period is longer than a week." }
  }

  span
}

fn parse_time(text: Str) -> Moment {
  tallinn.parse(text) catch e { fail BadLine { explanation: "“{text}” {e.explanation}." } }
}

fn method_named(text: Str) -> Method? {
  Method.all.first_where(it => [it.label, it.product].any(name => text.equals_no_case_ascii(name)))
}

fn parse_method(text: Str) -> Method {
  method_named(text) else fail BadLine { explanation: "“{text}” isn't card, phone or app." }
}

fn version_named(text: Str) -> Version? {
  Version.all.first_where(it => text.equals_no_case_ascii(it.label))
}

fn parse_version(text: Str) -> Version {
  version_named(text) else fail BadLine { explanation: "“{text}” isn't old or new." }
}

// One count without the other gives no failure rate, so the pair is missing.
fn parse_counts(successes: Str, failures: Str) -> Counts? {
  (good, bad) = (parse_count(successes), parse_count(failures))
  Counts { successes: try good, failures: try bad }
}

fn parse_count(text: Str) -> Count? {
  if words_for_missing.has(text.lower_ascii()) { return none }

  // In Estonia, thousands are set apart by spaces.
  digits = text.replace(" ", "").replace("\u{a0}", "").replace("\u{202f}", "")
  if digits.parse_digits(10) is some(number) and Count.of(number) is some(count) { return count }
  fail BadLine { explanation: "“{text}” isn't a whole number from 0 to a billion." }
}

// Writes readings as a report. Each time has its offset, so that none can be read in two ways.
pub fn write(readings: [Reading]) -> Text {
  var text = Column.all.map(it => it.name).join(",") + "\n"
  for reading in readings {
    (method, version) = reading.cell
    times = [reading.span.from, reading.span.to].map(it => tallinn.format("%FT%T%:z", it))
    counts = reading.counts.map(it => "{it.successes},{it.failures}") else ","
    text.add("{times.join(",")},{method.name},{version.label},{counts}\n")
  }

  text
}
