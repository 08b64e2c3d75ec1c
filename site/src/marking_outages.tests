// Marking, ending and removing an outage, and keeping it with the rollout.
import test_tabs { BrowserTab, css, open_tab, wait }
import ./page_helpers { end_outage, mark, started }

with test_tabs

fn listed(tab: BrowserTab) -> List<Text> {
  tab.click("Outages")
  tab.texts(css("#outages small"))
}

test "an outage needs a method, a reason, and times that have come and are in order" {
  tab = started()
  saved = tab.stored(:local, "rollout")
  for (method, reason, from, to, problem) in [
    ("Card", "Down", "10:00", "10:00", "Its end has to be after its start."),
    ("Card", "Down", "10:00", "09:59", "Its end has to be after its start."),
    ("Card", "Down", "10:00", "11:01", "That time hasn't come yet."),
    ("Card", "Down", "11:01", "", "That time hasn't come yet."),
    ("", "Down", "10:00", "11:00", "Choose at least one method."),
    ("Card", "", "10:00", "11:00", "Give a reason."),
    ("Card", " \u{a0}", "10:00", "11:00", "Give a reason."),
    ("Card", "Down", "", "11:00", "Its start isn't a time like 2027-01-11 14:00."),
    ("Card", "Down", "10:00", "soon", "Its end isn't a time like 2027-01-11 14:00."),
  ] {
    mark(tab, method, from, to, reason: reason)
    expect tab.texts(css("#new-outage .alert")) == [problem]
    tab.click("Discard")
  }

  expect tab.stored(:local, "rollout") == saved and tab.is_visible("No outages have been marked.")
}

test "outages may overlap, are listed once with the latest first, and can be removed" {
  tab = started()
  mark(tab, "App", "09:30", "", reason: "Smart-ID")
  for _ in 0..2 { mark(tab, "Phone Card", "09:00", "11:00") }
  both: List<Text> = [
    "For app, since Mon 1 Mar, 09:30",
    "For card and phone, Mon 1 Mar, 09:00–11:00",
  ]
  expect listed(tab) == both and not tab.is_visible("End Provider down")
  tab.click("Remove Smart-ID")
  expect listed(tab) == both[1..]
  tab.click("Undo")
  tab.reload()
  expect listed(tab) == both
}

test "an outage is ended after its start, and not in the future" {
  tab = started()
  mark(tab, "App", "10:15", "")
  for (time, problem) in [
    ("10:15", "Its end has to be after its start."),
    ("11:01", "That time hasn't come yet."),
    ("late", "“2027-03-01 late” isn't a time like 2027-01-11 14:00."),
  ] {
    end_outage(tab, time)
    expect tab.texts(css("dialog .alert")) == [problem]
    tab.click("Cancel")
  }

  end_outage(tab, "10:45")
  expect listed(tab) == ["For app, Mon 1 Mar, 10:15–10:45"]
}

test "a time that has just come is taken, before the page has read the clock again" {
  _ = test_tabs.open_blank_tab()
  wait(55s)
  tab = started()
  wait(10s)
  mark(tab, "App", "11:01", "")
  expect listed(tab) == ["For app, since Mon 1 Mar, 11:01"]
}

test "a tab can't end an outage that another has ended or removed meanwhile" {
  tab = started()
  mark(tab, "App", "10:15", "")
  tab.click("End Provider down")
  other = open_tab("/")
  other.click("Outages")
  if each(true, false) { end_outage(other, "10:45") } else { other.click("Remove Provider down") }
  saved = tab.stored(:local, "rollout")
  tab.click("End the outage")
  expect tab.is_visible("That outage has been ended or removed since you began.")
  expect tab.stored(:local, "rollout") == saved
}

test "the next rollout keeps only the outages that are still going on" {
  tab = started()
  mark(tab, "Card", "09:00", "11:00")
  mark(tab, "App", "10:15", "")
  for button in ["File", "Begin the next rollout", "Clear and begin"] { tab.click(button) }
  expect listed(tab) == ["For app, since Mon 1 Mar, 10:15"]
}

test "a double click removes just one outage" {
  set_time_limit(120s)
  tab = started()
  for hour in 6..=8 {
    mark(tab, "Card", "0{hour}:00", "09:00", reason: "Hour {hour}")
  }

  // Asking for boxes moves the test to a browser with layout, where rows really move.
  expect tab.bounding_boxes(css("#outages li")).size == 3
  tab.double_click("Remove Hour 7")
  expect tab.count(css("#outages li")) == 2
}
