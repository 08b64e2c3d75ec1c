// A fault holds the stage, even where it doesn't show in the totals.
import test_tabs { BrowserTab, css, open_tab }
import ./page_helpers {
  advice, against_1_percent, badges, expect_all_passed, line, monday_hour, on_monday, on_sunday,
  paste, reason, report_of, started, submit_step, warns_of,
}

with test_tabs

test "a fresh fault stops a widening, though a week of good counts hides it in the totals" {
  tab = open_tab("/")
  for _ in 0..6 { tab.click("Skip a day") }
  tab.click("Break phone sign-ins")
  tab.click("Skip 3 hours")
  expect tab.texts(css("#method-phone .badge")) == ["Worsening"]
  expect tab.texts(css(".board h2, #reason, #next-step dt + dd"))
    == ["Hold", "Too many phone sign-ins failed within a few hours.", "Fri 19 Feb"]
}

fn expect_phone_is_worsening(tab: BrowserTab) {
  expect advice(tab) == "Hold" and badges(tab) == ["Passed", "Worsening", "Passed"]
  expect reason(tab) == "Too many phone sign-ins failed within a few hours."
}

fn harmed_with_missing_data() -> BrowserTab {
  tab = started(at: on_monday(6))
  paste(tab, monday_hour(6) + monday_hour(7, ["card,old,,", "phone,new,0,300"]))
  tab
}

test "harm in a period with missing data holds the stage, until counted sign-ins clear it" {
  tab = harmed_with_missing_data()
  expect_phone_is_worsening(tab)
  expect warns_of(tab, "phone")
  expect tab.texts(css("#arrival dt + dd, #next-step dt + dd")) == ["Due by now", "Today"]
  paste(tab, monday_hour(8, ["card,old,,", "phone,new,98000,2000"]))
  expect_phone_is_worsening(tab)
  expect warns_of(tab, "phone")
  paste(tab, monday_hour(9))
  expect_all_passed(tab)
  expect not warns_of(tab, "phone")
}

test "a harmful period is judged as usual once it's complete" {
  tab = harmed_with_missing_data()
  paste(tab, line(7, "card,old,9800,200"))
  expect advice(tab) == "Retreat" and badges(tab) == ["Passed", "Failing", "Passed"]
  expect reason(tab) == "Failures of phone sign-ins have risen by more than you tolerate."
  expect not warns_of(tab, "phone")
}

test "harm in a period that straddles the stage's start holds it too" {
  tab = started(at: on_sunday(10))
  paste(tab, report_of(on_sunday(0), on_monday(0), ["phone,new,0,900"]))
  expect advice(tab) == "Hold" and badges(tab) == ["Waiting", "Worsening", "Waiting"]
  expect reason(tab) == "Too many phone sign-ins failed within a few hours."
  expect warns_of(tab, "phone")
  paste(tab, monday_hour(10))
  expect_all_passed(tab)
  expect not warns_of(tab, "phone")
}

test "harm in a period that was left out gets a warning" {
  tab = started()
  paste(tab, monday_hour(8, against_1_percent("100,0", "500,500", ",")))
  expect advice(tab) == "Hold" and tab.has_text(css(".board .alert"), "Look into phone sign-ins.")
}

test "the warning is given however long the data has been missing" {
  tab = started()
  healthy =
    [8, 9].map(hour => monday_hour(hour, against_1_percent("100,0", "20000,0", ","))).join("")
  paste(tab, healthy + monday_hour(10, against_1_percent("100,0", "500,500", ",")))
  expect warns_of(tab, "phone")
}

test "once a fault is cleared, a widening can't be dated to before that" {
  tab = started(on_monday(7))
  paste(tab, monday_hour(7) + monday_hour(8, ["phone,new,0,300", "app,old,,"]) + monday_hour(9))
  expect advice(tab) == "Widen"
  expect tab.texts(css("#arrival > *"))
    == ["Enough evidence", "It's here", "Counts run to Mon 1 Mar, 10:00."]

  tab.click("Widen to 10%")
  expect submit_step(tab, at: on_monday(9))
    == ["Too many phone sign-ins had failed, and that wasn't cleared by then."]
  expect submit_step(tab, at: on_monday(10)) == []
  expect tab.texts(css("#track [aria-current]")) == ["10% of users, now"]
}
