// Counts that are past the age limit are stale, and hold the stage.
import test_tabs { BrowserTab, css, open_tab, wait }
import ./page_helpers {
  advice, badges, counts, expect_all_passed, monday_hour, on_monday, on_monday_at, on_sunday, paste,
  reason, report_of, save_plan, started, submit_step,
}

with test_tabs

// Its only period ended 25 hours ago.
fn a_day_behind() -> BrowserTab {
  tab = started(at: on_sunday(9))
  paste(tab, report_of(on_sunday(9), on_sunday(10)))
  tab
}

test "counts that are past the age limit hold the stage, until each method has a newer success" {
  tab = a_day_behind()
  expect advice(tab) == "Hold" and badges(tab) == ["Stale", "Stale", "Stale"]
  expect reason(tab)
    == "The last successful card, phone and app sign-ins are past the age limit, so paste newer counts."
  expect tab.texts(css("#arrival dd")) == ["Due by now", "Paste the latest counts to find out."]
  expect not tab.is_visible("Widen to 10%")

  save_plan(tab, "Age limit for counts", "25")
  expect_all_passed(tab)
  expect tab.is_visible("Widen to 10%")

  save_plan(tab, "Age limit for counts", "24")
  paste(tab, monday_hour(10, ["card,new,0,0"]))
  expect advice(tab) == "Hold" and badges(tab) == ["Stale", "Passed", "Passed"]
  expect reason(tab)
    == "The last successful card sign-ins are past the age limit, so paste newer counts."
  expect tab.texts(css("#method-card .count, #method-card .outlook")) == [
    "2,940 of 400 sign-ins",
    "It needs a successful sign-in within the age limit. Expect that by Mon 1 Mar, 12:00.",
  ]
}

test "a widening is refused once the counts go stale, even before the board has noticed" {
  tab = a_day_behind()
  save_plan(tab, "Age limit for counts", "25")
  tab.click("Widen to 10%")
  wait(10s)
  expect advice(tab) == "Widen"
  expect submit_step(tab).any(it => it.contains("so paste newer counts."))
  expect tab.texts(css("#track [aria-current], .board h2")) == ["2% of users, now", "Hold"]
}

test "the age limit is from 1 to 720 whole hours" {
  tab = started()
  for (typed, saved) in [("0", 24), ("721", 24), ("1.5", 24), ("", 24), ("1", 1), ("720", 720)] {
    save_plan(tab, "Age limit for counts", typed)
    other = open_tab("/")
    other.click("Plan")
    expect other.value("Age limit for counts") == "{saved}"
    other.close()
  }
}

test "a widening can't be dated to a time when the counts were past the age limit" {
  tab = started(on_monday(7))
  save_plan(tab, "Age limit for counts", "1")
  paste(tab, monday_hour(7) + monday_hour(10))
  expect advice(tab) == "Widen"

  tab.click("Widen to 10%")
  expect submit_step(tab, at: on_monday_at("09:01"))
    == ["At that time, the last successful card, phone and app sign-ins were past the age limit."]
  expect submit_step(tab, at: on_monday(9)) == []
  expect advice(tab) == "Hold" and badges(tab) == ["Passed", "Waiting", "Waiting"]
  expect counts(tab)
    == ["2,940 of 2,500 sign-ins", "2,940 of 4,000 sign-ins", "2,940 of 10,000 sign-ins"]
}
