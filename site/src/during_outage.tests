// There's no widening during an outage.
import test_tabs { BrowserTab, css, open_tab }
import ./page_helpers {
  advice, end_outage, mark, monday_hour, on_monday, on_monday_at, paste, started, submit_step,
}

with test_tabs

const going_on = "An outage is going on: “Provider down” (app, since Mon 1 Mar, 10:15)."

fn passed() -> BrowserTab {
  tab = started(at: on_monday(9))
  paste(tab, monday_hour(9))
  expect advice(tab) == "Widen"
  tab
}

test "a stage that has passed holds with no dates, and can be withdrawn and started again" {
  tab = passed()
  mark(tab, "App", "10:15", "")
  tab.click("Overview")
  expect tab.texts(css(".board h2, .board p, .board dd")) == [
    "Hold",
    "There's no widening during an outage.",
    going_on,
    "No date",
    "Nothing is forecast until the outage has ended.",
    "No date",
  ]
  expect not tab.is_visible("Widen to 10%") and tab.count(css(".day.step")) == 0

  tab.click("Withdraw the update")
  expect submit_step(tab, at: on_monday_at("10:20")) == []
  expect tab.texts(css(".board h2, .going-on, #next-step dt + dd"))
    == ["Withdrawn", going_on, "Today"]
  tab.click("Start at 2%")
  expect submit_step(tab, at: on_monday_at("10:30")) == [] and advice(tab) == "Hold"
}

test "a widening isn't recorded during an outage, nor later dated inside it" {
  tab = passed()
  tab.click("Widen to 10%")
  other = open_tab("/")
  mark(other, "App", "10:15", "")
  expect submit_step(tab, at: on_monday_at("10:05")) == ["Hold for now. {going_on}"]

  end_outage(other, "10:45")
  expect advice(tab) == "Widen" and tab.count(css(".going-on")) == 0
  for time in ["10:15", "10:44"] {
    expect submit_step(tab, at: on_monday_at(time))
      == ["That time is inside an outage: “Provider down” (app, Mon 1 Mar, 10:15–10:45)."]
  }

  expect submit_step(tab, at: on_monday_at(each("10:14", "10:45"))) == []
  expect tab.texts(css("#track [aria-current]")) == ["10% of users, now"]
}

test "a step stands when an outage is marked over it" {
  tab = passed()
  tab.click("Widen to 10%")
  expect submit_step(tab, at: on_monday_at("10:30")) == []
  mark(tab, "App", "09:00", "")
  tab.reload()
  expect tab.texts(css("#track [aria-current]")) == ["10% of users, now"]
}
