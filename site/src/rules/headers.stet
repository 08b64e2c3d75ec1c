// Which lines of a report are headers, and which header each of the others is under.
import csv
import unicode
import ./period { Method }
import ./tallinn

// This is their order in a report that has no header.
pub type Column = from | to | method | version | successes | failures

// What a line is, going by that line alone. A bad header is one that doesn't give each of the six
// names once. A line that's garbled is no header, and can't be split into cells.
pub type Kind =
  | blank
  | good_header(names: List<Text>)
  | bad_header(explanation: Text)
  | garbled(explanation: Text)
  | row(cells: List<Text>)

const misplaced_quote = "A quote is misplaced."

pub fn kind_of(line: Str, separator: csv.Separator) -> Kind {
  claim (result is :bad_header(_)) == (is_bad_header(line, separator) == true)
  claim (result is :good_header(_)) == (is_bad_header(line, separator) == false)

  is_words = has_letters_but_no_digit(line)
  cells = split(line, separator) else {
    return if is_words { :bad_header(misplaced_quote) } else { :garbled(misplaced_quote) }
  }

  names = cells.map(it => it.lower_ascii())
  if is_words or names_columns(names) { return header_of(names) }
  if cells.all(it => it.is_empty()) { :blank } else { :row(cells) }
}

fn header_of(take names: List<Text>) -> Kind {
  column = Column.all.first_where(it => names.count(name => name == it.name) != 1)
    else return :good_header(names)
  :bad_header("It's taken for a header, but doesn't have exactly one column named “{column.name}”.")
}

// Such a line may only be a title, but there's no telling that from a header that's mistyped.
fn has_letters_but_no_digit(line: Str) -> Bool {
  not line.chars.any(unicode.is_digit) and line.chars.any(unicode.is_letter)
}

// A header with a digit in it is known by the counts' two names, or by having more cells than a
// title, and no method, count or time.
fn names_columns(names: [Text]) -> Bool {
  if names.has(Column.successes.name) and names.has(Column.failures.name) { return true }
  names.count(it => not it.is_empty()) >= 5 and not names.any(it => is_data(it))
}

fn is_data(cell: Str) -> Bool {
  if Method.named(cell) is not none or cell.to_int() is not none { return true }
  _ = tallinn.parse(cell) catch _ { return false }
  true
}

// The last good header's names, and the line of a bad one if that has come since.
pub data Header { names: List<Text>, bad_line: Int? = none }

pub fn Header.usual() -> Header { Header { names: Column.all.map(it => it.name) } }

// Moves down to the next line, which takes over if it's a header.
pub fn Header.move_to(edit self, number: Int, kind: Kind) {
  match kind {
    :good_header(names) => self = Header { names }
    :bad_header(_) => @bad_line = number
    :blank | :garbled(_) | :row(_) => {}
  }
}

pub fn Header.place_of(self, column: Column) -> Int {
  @names.find(column.name) else panic("a header names every column")
}

// If the guess would split none of the counts, a title or a bad header has misled it.
pub fn separator_in(text: Str) -> csv.Separator {
  guess = csv.guess_separator(text)
  counts = text.lines().filter(it => not it.is_blank() and not has_letters_but_no_digit(it))
  if counts.is_empty() or counts.any(it => it.has(guess)) { return guess }
  csv.guess_separator(counts.join("\n"))
}

// A line's cells, or none if a quote is misplaced.
pub fn split(line: Str, separator: csv.Separator) -> List<Text>? {
  rows = csv.rows(line, separator) catch _ { return none }
  cells = rows.first() else return List<Text>()
  cells.map(it => unicode.trim(it))
}

// Whether the nearest header at or above a line is a bad one.
pub spec fn is_under_bad_header(lines: [Str], number: Int, separator: csv.Separator) -> Bool {
  1 <= number <= lines.size
    and (is_bad_header(lines[number - 1], separator)
      else is_under_bad_header(lines, number - 1, separator))
}

// Whether a header fails to give each of the six names once. It's none for any other line.
spec fn is_bad_header(line: Str, separator: csv.Separator) -> Bool? {
  cells = split(line, separator) else {
    return if has_letters_but_no_digit(line) { true } else { none }
  }

  names = cells.map(it => it.lower_ascii())
  if not has_letters_but_no_digit(line) and not names_columns(names) { return none }
  any column: Column { names.count(it => it == column.name) != 1 }
}
