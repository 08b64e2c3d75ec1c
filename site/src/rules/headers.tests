import ./helpers { hour, hours, reading, readings_in, refusals_in }
import ./report { parse, write }

const now = hour(24)
const nine_to_ten = "2027-01-11 09:00,2027-01-11 10:00"

test "a header may reorder the columns, add others and come again" {
  header = "Failures;Successes;note;Version;Method;To;From\r\n"
  line = "7;1 200;fine;OLD;Smart-ID;11.01.2027 10:00;11.01.2027 09:00\r\n"
  expected = reading(hours(9, 10), (:app, :stable), 1200, 7)
  expect readings_in("\u{feff}{header}{line}\r\n{header}{line}") == [expected, expected]
  expect refusals_in("\u{feff}{header}{line}\r\n{header}{line}") == []
}

test "a bad header stops its lines, as far as the next good one" {
  row = "{nine_to_ten},card,new,1,2"
  text = "from,to,method,version,failed,successes\n{row}\n{write([])}{row}"
  expect parse(text, now).lines.map(it => it.number) == [4]
  expect refusals_in(text) == [
    "1: It's taken for a header, but doesn't have exactly one column named “failures”.",
    "2: It's under the header on line 1, which can't be read.",
  ]
}

test "a title, a total or a bad line is taken for a header only if it has letters and no digit" {
  (other, counted) = each(
    ("Sign-ins,Monday,,,,", 0),
    ("a,b,app,c,-,-", 0),
    ("Sign-ins,1 March,,,,", 1),
    ("Total,all,all,all,9,1", 1),
    ("{nine_to_ten},fax,new,-,-", 1),
    ("-----", 1),
  )
  expect readings_in("{other}\n{nine_to_ten},card,new,1,2").size == counted
}

test "the separator is that of the counts, whatever stands above them" {
  separator = each(";", "\t", "|")
  above = each("Sign-ins", "\"Sign-ins", "a,b\nc,d\ne,f")
  text = "{write([])}{nine_to_ten},card,new,1,2".replace(",", separator)
  expect readings_in("{above}\n{text}") == [reading(hours(9, 10), (:card, :update), 1, 2)]
}

test "a new header is asked for only if a line was refused for the one above it" {
  row = "{nine_to_ten},card,new,1,2\n"
  expect parse("{write([])}{row.replace(",", ";")}", now).needs_header
  expect not parse("Sign-ins\n{write([])}{row}End of report\n\n", now).needs_header
  expect refusals_in(write([]).replace(",", ";")) == []
}

type Position = Int where 0 <= it <= 5
type Naming = usual | shouted | synonym | estonian | twice

// Each column's name, two other names for it, and its cell.
const columns: List<(Text, Text, Text, Text)> = [
  ("from", "start", "algus", "2027-01-11 09:00"),
  ("to", "end", "lõpp", "2027-01-11 10:00"),
  ("method", "kind", "meetod", "card"),
  ("version", "build", "versioon", "new"),
  ("successes", "2xx", "õnnestunud", "900"),
  ("failures", "5xx", "vead", "100"),
]

test "whatever its header, a line is read as it was meant or not at all" (
  swaps: List<(Position, Position)>,
  naming: Naming,
  exceptions: List<(Position, Naming)>,
) {
  var order = copy columns
  if each(false, true) { order.swap(4, 5) }
  for (a, b) in swaps { order.swap(a, b) }
  var namings = List.filled(6, naming)
  for (at, other) in exceptions { namings[at] = other }

  var names = List<Text>(), cells = List<Text>()
  for at, (name, synonym, estonian, cell) in order {
    names.push(match namings[at] {
      :usual => name
      :shouted => name.upper_ascii()
      :synonym => synonym
      :estonian => estonian
      :twice => "{name},{name}"
    })

    cells.push(if namings[at] == :twice { "0,{cell}" } else { cell })
  }

  found = readings_in("{names.join(",")}\n{cells.join(",")}")
  if namings.all(it => it is :usual | :shouted) {
    expect found == [reading(hours(9, 10), (:card, :update), 900, 100)]
  } else {
    expect found == []
  }
}

type Separator = comma | semicolon | tab

table Separator.text(self) -> Str {
  :comma     => ","
  :semicolon => ";"
  :tab       => "\t"
}

// What may stand above some counts. Each but the first is a header that can't be read.
type Heading =
  | good
  | separated_by(Separator)
  | spaced
  | quote_before(Position)
  | renamed(Position)
  | on_two_lines
  | title(Position)

const other_words: List<Text> = ["app", "Sign-ins by method", "Входы", "õ", "new", "n/a"]

fn Heading.text(self, names: [Text], separator: Str) -> Text {
  var cells: List<Text> = copy names
  match self {
    :good => {}
    :separated_by(other) => return names.join(other.text())
    :spaced => return names.join(" ")
    :quote_before(at) => cells[at] = "\"{names[at]}"
    :renamed(at) => cells[at] = other_words[at]
    :on_two_lines =>
      return "{names[..4].join(separator)}\n{separator.repeat(4)}{names[4..].join(separator)}"
    :title(which) => return other_words[which]
  }

  cells.join(separator)
}

test "counts are read as their own header means them if it's good, and otherwise not at all" (
  separator: Separator,
  sections: List<(Heading, Bool, Position)>,
) {
  var text = "", expected = 0
  for (heading, is_swapped, rows) in sections {
    var order = copy columns
    if is_swapped { order.swap(4, 5) }
    text.add("{heading.text(order.map(it => it.0), separator.text())}\n")
    text.add("{order.map(it => it.3).join(separator.text())}\n".repeat(rows))
    if heading == :good or heading == :separated_by(separator) { expected += rows }
  }

  expect readings_in(text)
    == List.filled(expected, reading(hours(9, 10), (:card, :update), 900, 100))
}
