// The board points out a possible outage, and offers to mark it.
import test_tabs { BrowserTab, css }
import ./page_helpers { advice, mark, monday_hour, on_monday, paste, report_of, started }

with test_tabs

const offer = "Mark it: card outage, Mon 1 Mar, 09:00–10:00"

fn sightings(tab: BrowserTab) -> List<Text> { tab.texts(css("#sightings span")) }

test "it takes 50 old attempts and a quarter failing, and never changes the advice" {
  (counts, expected) = each(("39,13", 1), ("38,12", 0), ("36,13", 0), ("37,13", 1))
  tab = started(at: on_monday(10))
  paste(tab, monday_hour(10, ["app,old,{counts}"]))
  expect sightings(tab).size == expected and advice(tab) == "Widen"
}

test "it's no longer pointed out once it's marked" {
  tab = started(at: on_monday(9))
  paste(tab, monday_hour(9, ["card,old,1000,9000", "card,new,300,2700"]) + monday_hour(10))
  expect sightings(tab) == [
    "Possible card outage, Mon 1 Mar, 09:00–10:00. A quarter or more failed on the old version.",
  ]
  mark(tab, "Card", "09:20", "09:40")
  expect sightings(tab) == []
}

test "the offer fills in the method and times, and leaves the reason to the operator" {
  tab = started(at: on_monday(9))
  paste(
    tab,
    monday_hour(9, ["card,old,0,5000", "card,new,92,8"])
      + monday_hour(10, ["card,old,9900,100", "card,new,920,80"]),
  )

  tab.click(offer)
  expect advice(tab) == "Widen" and tab.is_focused("Reason")
  tab.type("Reason", "Certificates")
  tab.click("Save the outage")
  expect tab.texts(css("#outages small")) == ["For card, Mon 1 Mar, 09:00–10:00"]
  tab.click("Overview")
  expect tab.texts(css(".board h2, #method-card .count")) == ["Retreat", "920 of 400 sign-ins"]
}

test "the offer covers just its own periods, even if they begin between minutes" {
  (from, to) = ("2027-03-01 09:00:30", "2027-03-01 10:00:30")
  tab = started()
  paste(
    tab,
    report_of(on_monday(8), from)
      + report_of(from, to, ["card,old,0,5000"])
      + report_of(to, on_monday(11)),
  )

  tab.click(offer)
  tab.type("Reason", "Certificates")
  for button in ["Save the outage", "Periods"] { tab.click(button) }
  expect tab.texts(css("tbody .badge")) == ["Counted", "Partly counted", "Counted"]
}

test "in Practice, cards can be taken down, and the outage marked" {
  tab = test_tabs.open_tab("/")
  for button in ["Take card sign-ins down", "Skip 3 hours"] { tab.click(button) }
  tab.click("Mark it: card outage, Fri 12 Feb, 08:00–11:00")
  tab.type("Reason", "Certificates")
  for button in ["Save the outage", "Overview"] { tab.click(button) }
  expect tab.texts(css("#method-card .badge, #method-card .set-aside"))
    == ["Waiting", "3 periods are set aside in this stage."]
  expect sightings(tab) == [] and tab.stored(:local, "rollout") is none
}
