// What the forecast says that a method's interval needs.
import test_tabs { BrowserTab, css }
import ./page_helpers { advice, monday_hour, on_monday, paste, report_of, save_plan, started }
import ./rules/tallinn

with test_tabs

fn forecast(tab: BrowserTab) -> List<Text> {
  tab.texts(css("#arrival dt + dd, #method-card .outlook"))
}

fn two_days_before_ten() -> Text {
  changes = ["card,old,4900,100", "phone,old,49000,1000", "app,old,98000,2000"]
    + ["card", "phone", "app"].map(it => "{it},new,0,0")
  first = tallinn.parse("2027-02-27 10:00")
  List
    .filled_by(48, i => first + 1h * i)
    .map(from => report_of(tallinn.write(from), tallinn.write(from + 1h), changes))
    .join("")
}

test "before a stage has counts, the forecast allows for the interval" {
  (tolerance, attempts, time) =
    each(("1.5", "1,005", "Mon 1 Mar, 21:00"), ("0.2", "36,316", "Tue 16 Mar, 14:00"))
  tab = started(on_monday(10))
  if tolerance != "1.5" {
    save_plan(tab, "Tolerated rise in failures", tolerance)
    tab.click("Overview")
  }

  paste(tab, two_days_before_ten())
  expected = [
    "About {time}",
    "The interval needs about {attempts} attempts. Expect that by {time}.",
  ]
  expect forecast(tab) == expected

  // An hour of just the expected traffic changes nothing.
  paste(tab, monday_hour(10, ["card,old,4802,98", "card,new,98,2"]))
  expect forecast(tab)[1] == expected[1]
}

test "a method that lacks only its minimum is told and forecast by that alone" {
  tab = started(on_monday(10))
  paste(tab, monday_hour(10, ["card,new,399,0"]))
  expect advice(tab) == "Hold"
  expect forecast(tab)
    == ["About Mon 1 Mar, 12:00", "It needs 1 more. Expect that by Mon 1 Mar, 12:00."]
}
