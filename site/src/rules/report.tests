import ./helpers { hour, hours, reading, readings_in, refusals_in }
import ./period { Cell }

const now = hour(24)
const nine_to_ten = "2027-01-11 09:00,2027-01-11 10:00"

test "commas, semicolons and a spreadsheet's tabs all separate columns" {
  line = "{nine_to_ten},phone,new,980,20".replace(",", each(",", ";", "\t", " , "))
  expect readings_in(line) == [reading(hours(9, 10), (:phone, :update), 980, 20)]
}

test "a blank count is missing, but zero is a count" {
  expect readings_in("{nine_to_ten},card,new,{each(",", "5,", ",5", "-,-", "N/A,0")}")
    == [Reading { span: hours(9, 10), cell: (:card, :update), counts: none }]
  expect readings_in("{nine_to_ten},card,new,0,0")
    == [reading(hours(9, 10), (:card, :update), 0, 0)]
}

test "each mistake is explained by its line, and the good line is still read" {
  text = """
    {nine_to_ten},card,new,1,200,3
    {nine_to_ten},bank,new,1,2

    {nine_to_ten},card,beta,1,2
    {nine_to_ten},card,new,-1,2
    {nine_to_ten},card,new,,1.5
    {nine_to_ten},card,new,1000000001,0
    {nine_to_ten},"card,new,1,2
    {nine_to_ten},card,new,1,2
    noon,2027-01-11 10:00,card,new,1,2
    2027-01-11 10:00,2027-01-11 10:00,card,new,1,2
    2027-01-11 23:00,2027-01-12 00:01,card,new,1,2
    2026-01-11 09:00,2027-01-11 10:00,card,new,1,2
    """

  expect parse(text, now).lines.map(it => it.number) == [9]
  expect refusals_in(text) == [
    "1: It has 7 columns, and should have 6.",
    "2: “bank” isn't card, phone or app.",
    "4: “beta” isn't old or new.",
    "5: “-1” isn't a whole number from 0 to a billion.",
    "6: “1.5” isn't a whole number from 0 to a billion.",
    "7: “1000000001” isn't a whole number from 0 to a billion.",
    "8: A quote is misplaced.",
    "10: “noon” isn't a time like 2027-01-11 14:00.",
    "11: The period has to end after it begins.",
    "12: The period hasn't ended yet.",
    "13: The period is longer than a week.",
  ]
}

test "a period may be a week long, even when the clocks go back, and no longer" {
  lines = ["00:00", "00:01"].map(end => "2026-10-19 00:00,2026-10-26 {end},app,new,1,2")
  expect refusals_in(lines.join("\n")) == ["2: The period is longer than a week."]
}

test "a period is the same however its times are spelled" {
  expect readings_in("2027-01-11T07:00:00Z,2027-01-11T09:00+01:00,app,new,1,2")
    == readings_in("{nine_to_ten},app,new,1,2")
}

test "what is written reads back the same, in any season" (rows: List<(u16, Cell, Counts?)>) {
  written = rows.map(((start, cell, counts)) => {
    Reading { span: hours(start, Int(start) + 1), cell, counts }
  })

  expect parse(write(written), hour(70_000)).lines.map(it => it.reading) == written
}
