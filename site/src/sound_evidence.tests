// Ways in which a harmful update could look as if it had passed.
import test_tabs { BrowserTab, css, open_tab, wait }
import ./page_helpers {
  advice, badges, expect_all_passed, line, monday_hour, on_monday, on_sunday, paste, reason,
  report_of, save_plan, started, submit_step, warns_of,
}

with test_tabs

fn expect_card_lacks_successes(tab: BrowserTab) {
  expect advice(tab) == "Hold" and badges(tab) == ["Waiting", "Passed", "Passed"]
  expect reason(tab)
    == "The new version needs more card sign-ins. Only successful card sign-ins count toward a minimum."
}

test "cards that are down on both versions make no progress, and are promised none" {
  tab = started(at: on_monday(10))
  paste(tab, monday_hour(10, ["card,old,0,40000", "card,new,0,900"]))
  expect_card_lacks_successes(tab)
  expect tab.texts(css("#method-card .count")) == ["0 of 400 sign-ins"]
  expect tab.attribute(css("#method-card .gauge div"), "style") == "width: 0%;"
  expect tab.attribute(css(".by-card .seen"), "points") == "0,-0 14.29,-0"
  expect tab.texts(css("#arrival dd"))
    == ["Can't tell yet", "At these failure rates, card sign-ins won't pass."]
}

test "a failed sign-in doesn't make up the last of a minimum" {
  successes = each(399, 400)
  tab = started(at: on_monday(10))
  paste(tab, monday_hour(10, ["card,new,{successes},1"]))
  expect tab.texts(css("#method-card .count")) == ["{successes} of 400 sign-ins"]
  if successes == 400 { expect_all_passed(tab) } else { expect_card_lacks_successes(tab) }
}

// Ten failures are expected in 1,000 attempts, and the tolerance allows 15 more.
test "an outage on the old version alone doesn't pass an update that fails more" {
  failures = each(80, 26, 25, 24)
  tab = started(at: on_monday(9))
  paste(
    tab,
    monday_hour(9, ["card,old,0,5000", "card,new,0,0"])
      + monday_hour(10, ["card,old,9900,100", "card,new,{1000 - failures},{failures}"]),
  )

  if failures <= 25 {
    expect_all_passed(tab)
  } else {
    expect advice(tab) == "Hold" and badges(tab) == ["Unclear", "Passed", "Passed"]
    expect reason(tab) == "Compared like with like, card failures are over your tolerance."
    expect tab.texts(css("#method-card .outlook, #next-step dd"))
      == ["No date", "Like with like, period by period, its failures are over your tolerance."]
  }
}

// Its only period ended 25 hours ago.
fn a_day_behind() -> BrowserTab {
  tab = started(at: on_sunday(9))
  paste(tab, report_of(on_sunday(9), on_sunday(10)))
  tab
}

test "counts that are past the age limit hold the stage, until each method has a newer success" {
  tab = a_day_behind()
  expect advice(tab) == "Hold" and badges(tab) == ["Stale", "Stale", "Stale"]
  expect reason(tab)
    == "The last successful card, phone and app sign-ins are past the age limit, so paste newer counts."
  expect tab.texts(css("#arrival dd")) == ["Due by now", "Paste the latest counts to find out."]
  expect not tab.is_visible("Widen to 10%")

  save_plan(tab, "Age limit for counts", "25")
  expect_all_passed(tab)
  expect tab.is_visible("Widen to 10%")

  save_plan(tab, "Age limit for counts", "24")
  paste(tab, monday_hour(10, ["card,new,0,0"]))
  expect advice(tab) == "Hold" and badges(tab) == ["Stale", "Passed", "Passed"]
  expect reason(tab)
    == "The last successful card sign-ins are past the age limit, so paste newer counts."
  expect tab.texts(css("#method-card .count, #method-card .outlook")) == [
    "2,940 of 400 sign-ins",
    "It needs a successful sign-in within the age limit. Expect that by Mon 1 Mar, 12:00.",
  ]
}

test "a widening is refused once the counts go stale, even before the board has noticed" {
  tab = a_day_behind()
  save_plan(tab, "Age limit for counts", "25")
  tab.click("Widen to 10%")
  wait(10s)
  expect advice(tab) == "Widen"
  expect submit_step(tab).any(it => it.contains("so paste newer counts."))
  expect tab.texts(css("#track [aria-current], .board h2")) == ["2% of users, now", "Hold"]
}

test "the age limit is from 1 to 720 whole hours" {
  tab = started()
  for (typed, saved) in [("0", 24), ("721", 24), ("1.5", 24), ("", 24), ("1", 1), ("720", 720)] {
    save_plan(tab, "Age limit for counts", typed)
    other = open_tab("/")
    other.click("Plan")
    expect other.value("Age limit for counts") == "{saved}"
    other.close()
  }
}

fn expect_phone_is_worsening(tab: BrowserTab) {
  expect advice(tab) == "Hold" and badges(tab) == ["Passed", "Worsening", "Passed"]
  expect reason(tab) == "Too many phone sign-ins failed within a few hours."
}

fn harmed_with_missing_data() -> BrowserTab {
  tab = started(at: on_monday(6))
  paste(tab, monday_hour(6) + monday_hour(7, ["card,old,,", "phone,new,0,300"]))
  tab
}

test "harm in a period with missing data holds the stage, until counted sign-ins clear it" {
  tab = harmed_with_missing_data()
  expect_phone_is_worsening(tab)
  expect warns_of(tab, "phone")
  expect tab.texts(css("#arrival dt + dd, #next-step dt + dd")) == ["Due by now", "Today"]
  paste(tab, monday_hour(8, ["card,old,,", "phone,new,98000,2000"]))
  expect_phone_is_worsening(tab)
  expect warns_of(tab, "phone")
  paste(tab, monday_hour(9))
  expect_all_passed(tab)
  expect not warns_of(tab, "phone")
}

test "a harmful period is judged as usual once it's complete" {
  tab = harmed_with_missing_data()
  paste(tab, line(7, "card,old,9800,200"))
  expect advice(tab) == "Retreat" and badges(tab) == ["Passed", "Failing", "Passed"]
  expect reason(tab) == "Failures of phone sign-ins have risen by more than you tolerate."
  expect not warns_of(tab, "phone")
}

test "harm in a period that straddles the stage's start holds it too" {
  tab = started(at: on_sunday(10))
  paste(tab, report_of(on_sunday(0), on_monday(0), ["phone,new,0,900"]))
  expect advice(tab) == "Hold" and badges(tab) == ["Waiting", "Worsening", "Waiting"]
  expect reason(tab) == "Too many phone sign-ins failed within a few hours."
  expect warns_of(tab, "phone")
  paste(tab, monday_hour(10))
  expect_all_passed(tab)
  expect not warns_of(tab, "phone")
}
