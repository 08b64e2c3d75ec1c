// The lines of a report that are refused: why, and what can still be told of them.
import csv
import ./headers { Column, Header }
import ./ledger { Outcome }
import ./period { Method, Reading, Span, Version }
import ./tallinn

// A line has no clue if it can't have been a line of counts, as with a title or a total.
pub data RefusedLine { key number: Int, explanation: Text, clue: Clue? }

// What can be told of a refused line. A part that's none couldn't be read, so it may be anything.
pub data Clue { span: Span? = none, method: Method? = none, version: Version? = none }

// Refuses a line that was read, if the ledger had no room for it.
pub fn for_clash(number: Int, reading: Reading, outcome: Outcome) -> RefusedLine? {
  explanation = match outcome {
    :conflicting => "Different counts were pasted before. To correct them, remove the period."
    :overlapping => "It overlaps another period, so some sign-ins would be counted twice."
    :added | :blank | :repeated => return none
  }

  Reading { span, cell, .. } = reading
  RefusedLine { number, explanation, clue: Clue { span, method: cell.0, version: cell.1 } }
}

// The clue in a line that couldn't be read.
pub fn clue_in(number: Int, line: Str, separator: csv.Separator, header: Header) -> Clue? {
  clue = legible_parts(line, separator, header)
  if clue == Clue {} and not has_date_or_time(line) { return none }

  // Under a bad header, no column can be trusted.
  if header.bad_line is some(above) and above < number { Clue {} } else { clue }
}

fn legible_parts(line: Str, separator: csv.Separator, header: Header) -> Clue {
  cells = headers.split(line, separator) else return Clue {}

  // With this many cells, two lines may have run together.
  if cells.size >= 2 * header.names.size - 1 { return Clue {} }
  row = Map.of(Column.all, column => (column, cells.get(header.place_of(column)) else ""))
  Clue {
    span: span_between(row[:from], row[:to]),
    method: Method.named(row[:method]),
    version: Version.named(row[:version]),
  }
}

fn span_between(start: Str, end: Str) -> Span? {
  (from, to) = (tallinn.parse(start), tallinn.parse(end)) catch _ { return none }
  if from < to { Span { from, to } } else { none }
}

fn has_date_or_time(line: Str) -> Bool {
  for i in 2..line.size {
    if line[i - 2].is_digit() and line[i - 1] is '-' | '.' | '/' | ':' and line[i].is_digit() {
      return true
    }
  }

  false
}

// Whether nothing that could be read of a refused line tells it apart from this one.
pub fn may_be(clue: Clue, reading: Reading) -> Bool {
  claim result
    == ((if clue.span is some(it) { it.from < reading.span.to and reading.span.from < it.to })
      and (if clue.method is some(it) { it == reading.cell.0 })
      and (if clue.version is some(it) { it == reading.cell.1 }))

  if clue.span is some(span) and not span.overlaps(reading.span) { return false }
  (clue.method is none or clue.method == reading.cell.0)
    and (clue.version is none or clue.version == reading.cell.1)
}
