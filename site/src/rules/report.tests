import ./helpers { hour, hours, reading }
import ./period { Cell }

const now = hour(24)
const nine_to_ten = "2027-01-11 09:00,2027-01-11 10:00"

fn readings(text: Str) -> List<Reading> { parse(text, now).lines.map(it => it.reading) }

fn mistakes(text: Str) -> List<Text> {
  parse(text, now).mistakes.map(it => "{it.number}: {it.explanation}")
}

test "commas, semicolons and a spreadsheet's tabs all separate columns" {
  line = "{nine_to_ten},phone,new,980,20".replace(",", each(",", ";", "\t", " , "))
  expect readings(line) == [reading(hours(9, 10), (:phone, :update), 980, 20)]
}

test "a header may reorder the columns, add others and come again" {
  header = "Failures;Successes;note;Version;Method;To;From\r\n"
  line = "7;1 200;fine;OLD;Smart-ID;11.01.2027 10:00;11.01.2027 09:00\r\n"
  expected = reading(hours(9, 10), (:app, :stable), 1200, 7)
  expect readings("\u{feff}{header}{line}\r\n{header}{line}") == [expected, expected]
  expect mistakes("\u{feff}{header}{line}\r\n{header}{line}") == []
}

test "a bad header stops its lines, as far as the next good one" {
  row = "{nine_to_ten},card,new,1,2"
  text = "from,to,method,version,failed,successes\n{row}\n{write([])}{row}"
  expect parse(text, now).lines.map(it => it.number) == [4]
  expect mistakes(text) == [
    "1: It's taken for a header, but doesn't have exactly one column named “failures”.",
    "2: It's under the header on line 1, which can't be read.",
  ]
}

test "a title, a total or a bad line is taken for a header only if it has letters and no digit" {
  (other, counted) = each(
    ("Sign-ins,Monday,,,,", 0),
    ("a,b,app,c,-,-", 0),
    ("Sign-ins,1 March,,,,", 1),
    ("Total,all,all,all,9,1", 1),
    ("{nine_to_ten},fax,new,-,-", 1),
    ("-----", 1),
  )
  expect readings("{other}\n{nine_to_ten},card,new,1,2").size == counted
}

test "the separator is that of the counts, whatever stands above them" {
  separator = each(";", "\t", "|")
  above = each("Sign-ins", "\"Sign-ins", "a,b\nc,d\ne,f")
  text = "{write([])}{nine_to_ten},card,new,1,2".replace(",", separator)
  expect readings("{above}\n{text}") == [reading(hours(9, 10), (:card, :update), 1, 2)]
}

test "a new header is asked for only if a line was refused for the one above it" {
  row = "{nine_to_ten},card,new,1,2\n"
  expect parse("{write([])}{row.replace(",", ";")}", now).needs_header
  expect not parse("Sign-ins\n{write([])}{row}End of report\n\n", now).needs_header
  expect mistakes(write([]).replace(",", ";")) == []
}

test "a blank count is missing, but zero is a count" {
  expect readings("{nine_to_ten},card,new,{each(",", "5,", ",5", "-,-", "N/A,0")}")
    == [Reading { span: hours(9, 10), cell: (:card, :update), counts: none }]
  expect readings("{nine_to_ten},card,new,0,0") == [reading(hours(9, 10), (:card, :update), 0, 0)]
}

test "each mistake is explained by its line, and the good line is still read" {
  text = """
    {nine_to_ten},card,new,1,200,3
    {nine_to_ten},bank,new,1,2

    {nine_to_ten},card,beta,1,2
    {nine_to_ten},card,new,-1,2
    {nine_to_ten},card,new,,1.5
    {nine_to_ten},card,new,1000000001,0
    {nine_to_ten},"card,new,1,2
    {nine_to_ten},card,new,1,2
    noon,2027-01-11 10:00,card,new,1,2
    2027-01-11 10:00,2027-01-11 10:00,card,new,1,2
    2027-01-11 23:00,2027-01-12 00:01,card,new,1,2
    2026-01-11 09:00,2027-01-11 10:00,card,new,1,2
    """

  expect parse(text, now).lines.map(it => it.number) == [9]
  expect mistakes(text) == [
    "1: It has 7 columns, and should have 6.",
    "2: “bank” isn't card, phone or app.",
    "4: “beta” isn't old or new.",
    "5: “-1” isn't a whole number from 0 to a billion.",
    "6: “1.5” isn't a whole number from 0 to a billion.",
    "7: “1000000001” isn't a whole number from 0 to a billion.",
    "8: A quote is misplaced.",
    "10: “noon” isn't a time like 2027-01-11 14:00.",
    "11: The period has to end after it begins.",
    "12: The period hasn't ended yet.",
    "13: The period is longer than a week.",
  ]
}

test "a period may be a week long, even when the clocks go back, and no longer" {
  lines = ["00:00", "00:01"].map(end => "2026-10-19 00:00,2026-10-26 {end},app,new,1,2")
  expect mistakes(lines.join("\n")) == ["2: The period is longer than a week."]
}

test "a period is the same however its times are spelled" {
  expect readings("2027-01-11T07:00:00Z,2027-01-11T09:00+01:00,app,new,1,2")
    == readings("{nine_to_ten},app,new,1,2")
}

test "what is written reads back the same, in any season" (rows: List<(u16, Cell, Counts?)>) {
  written = rows.map(((start, cell, counts)) => {
    Reading { span: hours(start, Int(start) + 1), cell, counts }
  })

  expect parse(write(written), hour(70_000)).lines.map(it => it.reading) == written
}

type Position = Int where 0 <= it <= 5
type Naming = usual | shouted | synonym | estonian | twice

// Each column's name, two other names for it, and its cell.
const columns: List<(Text, Text, Text, Text)> = [
  ("from", "start", "algus", "2027-01-11 09:00"),
  ("to", "end", "lõpp", "2027-01-11 10:00"),
  ("method", "kind", "meetod", "card"),
  ("version", "build", "versioon", "new"),
  ("successes", "2xx", "õnnestunud", "900"),
  ("failures", "5xx", "vead", "100"),
]

test "whatever its header, a line is read as it was meant or not at all" (
  swaps: List<(Position, Position)>,
  naming: Naming,
  exceptions: List<(Position, Naming)>,
) {
  var order = copy columns
  if each(false, true) { order.swap(4, 5) }
  for (a, b) in swaps { order.swap(a, b) }
  var namings = List.filled(6, naming)
  for (at, other) in exceptions { namings[at] = other }

  var names = List<Text>(), cells = List<Text>()
  for at, (name, synonym, estonian, cell) in order {
    names.push(match namings[at] {
      :usual => name
      :shouted => name.upper_ascii()
      :synonym => synonym
      :estonian => estonian
      :twice => "{name},{name}"
    })

    cells.push(if namings[at] == :twice { "0,{cell}" } else { cell })
  }

  found = readings("{names.join(",")}\n{cells.join(",")}")
  if namings.all(it => it is :usual | :shouted) {
    expect found == [reading(hours(9, 10), (:card, :update), 900, 100)]
  } else {
    expect found == []
  }
}

type Separator = comma | semicolon | tab

table Separator.text(self) -> Str {
  :comma     => ","
  :semicolon => ";"
  :tab       => "\t"
}

// What may stand above some counts. Each but the first is a header that can't be read.
type Heading =
  | good
  | separated_by(Separator)
  | spaced
  | quote_before(Position)
  | renamed(Position)
  | on_two_lines
  | title(Position)

const other_words: List<Text> = ["app", "Sign-ins by method", "Входы", "õ", "new", "n/a"]

fn Heading.text(self, names: [Text], separator: Str) -> Text {
  var cells: List<Text> = copy names
  match self {
    :good => {}
    :separated_by(other) => return names.join(other.text())
    :spaced => return names.join(" ")
    :quote_before(at) => cells[at] = "\"{names[at]}"
    :renamed(at) => cells[at] = other_words[at]
    :on_two_lines =>
      return "{names[..4].join(separator)}\n{separator.repeat(4)}{names[4..].join(separator)}"
    :title(which) => return other_words[which]
  }

  cells.join(separator)
}

test "counts are read as their own header means them if it's good, and otherwise not at all" (
  separator: Separator,
  sections: List<(Heading, Bool, Position)>,
) {
  var text = "", expected = 0
  for (heading, is_swapped, rows) in sections {
    var order = copy columns
    if is_swapped { order.swap(4, 5) }
    text.add("{heading.text(order.map(it => it.0), separator.text())}\n")
    text.add("{order.map(it => it.3).join(separator.text())}\n".repeat(rows))
    if heading == :good or heading == :separated_by(separator) { expected += rows }
  }

  expect readings(text) == List.filled(expected, reading(hours(9, 10), (:card, :update), 900, 100))
}
