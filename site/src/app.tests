import test_tabs { css, open_tab }
import ./page_helpers { advice, reason, record, started }

with test_tabs

test "the practice rollout holds after a quiet night, and steers round the tax blackout" {
  tab = open_tab("/")
  expect advice(tab) == "Hold"
  expect reason(tab) == "The new version needs more card, phone and app sign-ins."
  expect tab.texts(css("#next-step > *")) == [
    "Next step, to 25%",
    "Thu 18 Feb",
    "Fri 12 Feb is too close to the blackout for “Tax returns open”.",
  ]

  for _ in 0..5 {
    tab.click("Skip a day")
    expect advice(tab) == "Hold"
    expect reason(tab) == "The stage has passed, but today is closed to steps."
    expect tab.count(css(".lit")) == 1 and tab.count(css(".lit.hold")) == 1
  }

  tab.click("Skip a day")
  expect advice(tab) == "Widen" and tab.count(css(".lit.widen")) == 1
  expect tab.texts(css("#next-step dd")) == ["Today", "No blackout is in the way."]
}

test "breaking phone sign-ins brings a retreat" {
  tab = open_tab("/")
  tab.click("Break phone sign-ins")
  tab.click("Skip 3 hours")
  expect advice(tab) == "Retreat"
  expect reason(tab) == "Failures of phone sign-ins have risen by more than you tolerate."
  expect tab.texts(css("#next-step dd")) == ["No date"]
}

test "widening is only offered once it's advised, and begins the wait again" {
  tab = open_tab("/")
  for _ in 0..6 {
    expect not tab.is_visible("Widen to 25%")
    tab.click("Skip a day")
  }

  record(tab, "Widen to 25%")
  expect tab.texts(css("#track .behind")) == ["2%", "10%"]
  expect tab.texts(css("#track [aria-current], .board h2")) == ["25% of users, now", "Hold"]
}

test "my rollout outlasts a reload, and practice leaves it alone" {
  tab = started()
  mine = tab.stored(:local, "rollout")
  tab.click("Practice")
  expect tab.is_disabled("Undo")
  record(tab, "Withdraw the update")
  tab.click("Reset")
  expect advice(tab) == "Hold" and tab.stored(:local, "rollout") == mine
  tab.reload()
  expect tab.texts(css("h1, #track [aria-current]")) == ["Our next update", "2% of users, now"]
}

test "the page keeps Tallinn's time wherever it's opened" {
  tab = test_tabs.open_blank_tab()
  tab.set_time_zone("Asia/Tokyo")
  tab.visit("/")
  tab.click("My rollout")
  test_tabs.wait(90m + 30s)
  expect tab.is_visible("It's Mon 1 Mar, 12:30 in Tallinn.")
}

test "a saved rollout that can't be read is reported" {
  tab = started()
  tab.store(:local, "rollout", "[1, 2")
  tab.reload()
  expect advice(tab) == "Not started" and tab.has_text(css(".alert"), "couldn't be read")
}

test "every section fits a phone" {
  set_time_limit(120s)
  tab = open_tab("/")
  tab.resize(360, 740)
  for section in ["Overview", "Periods", "Outages", "Steps", "Plan", "My rollout"] {
    tab.click(section)
    expect not tab.overflows_horizontally(css("html"))
  }
}

test "after a reload from the foot of a longer section, the page keeps its place but isn't stuck" {
  set_time_limit(120s)
  tab = started()
  tab.click("Plan")
  tab.resize(1280, 600)
  tab.scroll_by(css("html"), 0, 5000)
  tab.reload()
  expect tab.bounding_box("Paste counts").y < 0 and tab.bounding_box(css("html")).height < 2000
  tab.click("Paste counts")
  expect tab.is_visible("Paste a report")
}
